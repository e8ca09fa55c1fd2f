import test_tabs { BrowserTab, css, wait }
import ./helpers {
  aim, awards, items_in, launch, news, open_phone, open_quietly, orders, places, pushes, put,
  saved_acorns, set_sliders, settle, shelf, spots, take_turn, weights,
}

with test_tabs

fn buttons(tab: BrowserTab) -> Size { tab.count(css(".bring-back")) }

fn has_chosen_the_focus(tab: BrowserTab) -> Bool {
  tab.is_focused(css(".choice[aria-pressed=true]"))
}

test "a row shows how its basket was sent, whatever is set afterward, until it's brought back" {
  tab = open_quietly("/?puzzle=2")
  expect pushes(tab) == ["", ""] and buttons(tab) == 0
  take_turn(tab, "bread", notch: 12, strength: 72)
  set_sliders(tab, notch: 3, strength: 10)
  expect spots(tab) == [2991] and pushes(tab) == ["", "notch 12, strength 72"]
  tab.reload()
  expect pushes(tab) == ["", "notch 12, strength 72"] and buttons(tab) == 1
  tab.click("Bring back Hazel's bread")
  expect spots(tab) == [] and aim(tab) == ["notch 12", "strength 72", "Hazel's bread"]
  expect pushes(tab) == ["", ""] and buttons(tab) == 0
}

test "a lost round's basket comes back by keys alone, and it costs the acorn for taking none back" {
  tab = open_quietly("/?puzzle=2")
  tab.click("Spyglass")
  take_turn(tab, "bread", notch: 12, strength: 72)
  take_turn(tab, "honey", notch: 11, strength: 30)
  expect spots(tab) == [2991, 739] and orders(tab)[0] == "Fern's honey too short"
  for _ in 0..3 { tab.press("shift+tab") }
  expect tab.is_focused("Bring back Fern's honey")
  tab.press(each("enter", "space"))
  expect has_chosen_the_focus(tab)
  for _ in 0..2 {
    expect aim(tab) == ["notch 11", "strength 30", "Fern's honey"]
    expect spots(tab) == [2991] and spots(tab, of: ".outline") == [2991, 739]
    tab.reload()
  }

  take_turn(tab, "honey", notch: 11, strength: 44)
  expect spots(tab) == [2991, 1408] and awards(tab) == ["Every order in reach", "Judged by eye"]
}

test "a basket that's brought back as it rolls leaves no outline" {
  tab = open_quietly("/")
  tab.click("Spyglass")
  launch(tab, notch: 16, strength: 50)
  wait(300ms)
  expect tab.count(css(".rolling")) == 1
  tab.click("Bring back Sid's apples")
  wait(5s)
  expect spots(tab) == [] and places(tab, ".outline") == []
  expect aim(tab) == ["notch 16", "strength 50", "Sid's apples"]
}

test "bringing a basket back opens a won round again, and loses no acorn" {
  tab = open_quietly("/")
  take_turn(tab, "apples", notch: 16, strength: 66)
  expect spots(tab) == [2185] and awards(tab).size == 2
  tab.click("Bring back Sid's apples")
  expect has_chosen_the_focus(tab)
  for _ in 0..2 {
    expect spots(tab) == [] and aim(tab) == ["notch 16", "strength 66", "Sid's apples"]
    expect awards(tab) == [] and saved_acorns(tab, 1) == 2
    tab.reload()
  }

  take_turn(tab, "apples", notch: 16, strength: 66)
  expect awards(tab) == ["Every order in reach"] and saved_acorns(tab, 1) == 2
}

test "the row of a packed basket that has gone lists its orders and its sand, or says it's empty" {
  set_time_limit(120s)
  tab = open_quietly("/?puzzle=14")
  put(tab, ["Otis's eggs", "Otis's bread", "sack 1"], 1)
  put(tab, ["Pip's cheese", "Fern's berries", "Hazel's apples"], 2)
  take_turn(tab, "Basket 3", notch: 5, strength: 60)
  take_turn(tab, "Basket 1", notch: 10, strength: 60)
  expect spots(tab) == [2786, 1972] and weights(tab) == ["7 kg", "9 kg", "1 kg", "1 kg"]
  expect [1, 3].map(row => tab.texts(css(":nth-child({row} of .berth) .cargo > span")))
    == [["Otis's eggs too short", "Otis's bread too short", "1 sack of sand"], ["Empty"]]
  expect pushes(tab) == ["notch 10, strength 60", "", "notch 5, strength 60", ""]
}

fn send_two_of_ballast() -> BrowserTab {
  tab = open_quietly("/?puzzle=12")
  for i, item in ["Otis's carrots", "Pip's eggs", "Hazel's bread"] { put(tab, [item], i + 1) }
  take_turn(tab, "Basket 1", notch: 14, strength: 78)
  put(tab, ["sack 1", "sack 2", "sack 3"], 2)
  take_turn(tab, "Basket 2", notch: 10, strength: 80)
  expect spots(tab) == [3354, 2616]
  tab
}

test "a basket comes back with the packing that there was at its push" {
  set_time_limit(120s)
  tab = send_two_of_ballast()
  put(tab, ["Hazel's bread"], 0)
  (basket, expected, row, hanging): (Int, List<Text>, Text, List<Int>) = each(
    (2, ["notch 10", "strength 80"], "Basket 2 11 kg", [3354]),
    (1, ["notch 14", "strength 78"], "Basket 1 3 kg", []),
  )

  tab.click("Bring back basket {basket}")
  expect aim(tab) == expected and tab.texts(css(".choice[aria-pressed=true] > span")) == [row]
  expect has_chosen_the_focus(tab) and spots(tab) == hanging
  expect items_in(tab, 3) == ["Hazel's bread"]
    and shelf(tab).size == if basket == 1 { 3 } else { 0 }
}

test "an item that's dropped on the button is refused, and one in hand doesn't stop it working" {
  set_time_limit(120s)
  tab = send_two_of_ballast()
  tab.drag("Move Hazel's bread", "Bring back basket 2")
  expect spots(tab) == [3354, 2616] and news(tab).starts_with("That basket has already gone.")
  tab.click("Move Hazel's bread")
  expect tab.count(css(".items [aria-pressed=true]")) == 1
  tab.click("Bring back basket 2")
  expect spots(tab) == [3354] and news(tab).starts_with("It has clamped on.")
  expect weights(tab) == ["3 kg", "11 kg", "3 kg"] and has_chosen_the_focus(tab)
  expect tab.count(css(".items [aria-pressed=true]")) == 0
}

test "on a phone, each row has its own numbers, and a tap brings its basket back" {
  set_time_limit(120s)
  tab = open_phone("/?puzzle=6", 390, 800)
  take_turn(tab, "bread", notch: 1, strength: 73)
  take_turn(tab, "eggs", notch: 20, strength: 54)
  take_turn(tab, "Sandbag", notch: 7, strength: 78)
  expect pushes(tab) == ["notch 1, strength 73", "notch 20, strength 54", "notch 7, strength 78"]
  tab.tap("Bring back the sandbag")
  expect spots(tab) == [3208, 1896] and aim(tab) == ["notch 7", "strength 78", "Sandbag"]
  expect has_chosen_the_focus(tab)
  expect orders(tab) == ["Otis's bread in reach", "Hazel's eggs too high", "Sandbag"]
  tab.type("Tighten the line", "20")
  expect orders(tab) == ["Otis's bread too high", "Hazel's eggs too high", "Sandbag"]
}

test "the baskets that were sent after it come back too, even one that's rolling, as its tip says" {
  set_time_limit(120s)
  tab = open_quietly("/?puzzle=10")
  tab.click("Spyglass")
  take_turn(tab, "bread", notch: 13, strength: 79)
  take_turn(tab, "melon", notch: 14, strength: 77)
  hung = places(tab, ".rider")
  take_turn(tab, "berries", notch: 4, strength: 34)
  for (name, tip) in [
    ("Otis's bread", "Bring back, with the 2 baskets sent after it"),
    ("Hazel's melon", "Bring back, with the basket sent after it"),
    ("Pip's berries and Sid's eggs", "Bring back"),
  ] {
    tab.hover("Bring back {name}")
    wait(500ms)
    expect tab.texts(css("[role=tooltip]")) == [tip]
  }

  launch(tab, notch: 20, strength: 34)
  if each(false, true) { settle(tab) }
  tab.click("Bring back Hazel's melon")
  expect has_chosen_the_focus(tab)
  for _ in 0..2 {
    expect spots(tab) == [3432] and places(tab, ".outline") == hung
    expect aim(tab) == ["notch 14", "strength 77", "Hazel's melon"]
    expect pushes(tab) == ["", "", "notch 13, strength 79", "", ""] and buttons(tab) == 1
    tab.reload()
  }

  tab.press("z")
  expect spots(tab) == [] and aim(tab) == ["notch 13", "strength 79", "Otis's bread"]
}

// The game wrote this before rows had numbers.
test "a market's round from before shows how its basket was sent, and that can be brought back" {
  tab = open_quietly("/")
  written = `{"choices":{"moves":[{"basket":0,"tension":7,"push":73}],"tension":7,"chosen":1,"push":73,"effort":{"has_taken_back":false,"has_peeked":true}}}`
  tab.store(:local, "treetop-zip.round.market-17", written)
  tab.visit("/?market=17")
  expect spots(tab) == [3130] and pushes(tab) == ["notch 7, strength 73", "", ""]
  tab.click("Bring back Pip's carrots")
  expect spots(tab) == [] and aim(tab) == ["notch 7", "strength 73", "Pip's carrots"]
}

// The game wrote this one too, with sand added between two pushes and a third taken back.
test "a packed round from before shows each push, and can be brought back to its first packing" {
  tab = open_quietly("/")
  written = `{"choices":{"moves":[{"basket":0,"tension":14,"push":78,"packing":[2,1,0,null,null,null]},{"basket":1,"tension":10,"push":80,"packing":[2,1,0,1,1,1]}],"tension":20,"chosen":2,"push":1,"last_try":{"basket":2,"tension":20,"push":1,"packing":[2,1,0,1,1,1]},"effort":{"has_taken_back":true,"has_peeked":true},"packing":[2,1,0,1,1,1]}}`
  tab.store(:local, "treetop-zip.round.puzzle-12", written)
  tab.visit("/?puzzle=12")
  expect spots(tab) == [3354, 2616]
  expect pushes(tab) == ["notch 14, strength 78", "notch 10, strength 80", ""]
  tab.click("Bring back basket 1")
  expect spots(tab) == [] and weights(tab) == ["3 kg", "2 kg", "3 kg"]
}
