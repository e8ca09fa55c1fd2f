import test_tabs { BrowserTab, css, open_tab }
import ./helpers {
  awards, choose, news, open_quietly, orders, places, saved_acorns, solve, spots, take_turn,
}
import ./rules/puzzle { Puzzle }

with test_tabs

test "a market's address gives a friend the same village" {
  mine = open_tab("/")
  mine.click("Market")
  theirs = open_tab(mine.address(), browser: "friend")
  expect mine.texts(css("h2"))[0].starts_with("Market no. ")
  expect theirs.texts(css("h2")) == mine.texts(css("h2")) and orders(theirs) == orders(mine)
  expect places(theirs, "g:has(> .nameplate)") == places(mine, "g:has(> .nameplate)")
}

// Market 3 shares its number with a puzzle.
test "a market can be won, takes no puzzle's acorns, and leads to the next, or round to the first" {
  (number, next) = each((3, 4), (999, 1))
  tab = open_quietly("/?market={number}")
  solve(tab, market.generate(number))
  expect news(tab) == "Everybody can reach their shopping!"
  expect tab.count(css("nav .earned")) == 2 and market_acorns(tab) == 2
  tab.click("Another market")
  expect tab.texts(css("h2")) == ["Market no. {next}"]
}

test "puzzle 10 is marked on the trail, with its acorns, and leads on to packing" {
  tab = open_quietly("/?puzzle=10")
  expect tab.texts(css("nav [aria-current=page]")) == ["10"]
  expect tab.attribute("10. Harvest feast", "aria-description") == "0 of 3 acorns"
  solve(tab, puzzles[9])
  expect tab.attribute("10. Harvest feast", "aria-description") == "2 of 3 acorns"
  tab.click("Next puzzle")
  expect tab.texts(css("nav [aria-current=page]")) == ["11"]
}

// The rules' own tests run as native code, so this checks that a browser makes the same village.
test "a link to market 500 shows the village that it always did" {
  tab = open_tab("/?market=500")
  expect tab.texts(css("h2")) == ["Market no. 500"]
  expect orders(tab) == ["Pip's cheese", "Fern's apples", "Hazel's melon"]

  // These are at 1201, 666, at 3157, 762 and at 2117, 890.
  rings = ["mouse", "frog", "squirrel"].map(owner => {
    ["cx", "cy"].map(name => tab.attribute(css(".ring.of-{owner}"), name) else "").join(",")
  })

  expect rings == ["390.2,293.2", "781.4,312.4", "573.4,338"]
}

test "an address that names no market gives the first puzzle" {
  tab = open_tab("/?market={each("0", "1000", "-1", "x", "", "99999999999999999999")}")
  expect tab.texts(css("h2")) == ["First delivery"]
}

const opening_news =
  "Set the line and choose a basket. Then press Push, or drag left on the picture and let go."

test "the news says if there's no such puzzle or market, and only then" {
  (address, preface) = each(
    ("/?market=1000", "There's no such market, so this is puzzle 1. "),
    ("/?market=0", "There's no such market, so this is puzzle 1. "),
    ("/?puzzle=15", "There's no such puzzle, so this is puzzle 1. "),
    ("/?puzzle=-1", "There's no such puzzle, so this is puzzle 1. "),
    ("/?puzzle=x", "There's no such puzzle, so this is puzzle 1. "),
    ("/?puzzle=1", ""),
    ("/?puzzle=", ""),
    ("/", ""),
  )

  tab = open_tab("/?market=1000")
  tab.visit(address)
  expect tab.texts(css("h2")) == ["First delivery"] and news(tab) == preface + opening_news
  tab.click(each("1. First delivery", "Market"))
  expect news(tab) == opening_news
  if address != "/?puzzle=1" {
    tab.back()
    expect news(tab) == preface + opening_news
  }
}

test "a market in the address comes before a puzzle, which opens if there's no such market" {
  (address, title, preface) = each(
    ("/?market=17&puzzle=3", "Market no. 17", ""),
    ("/?market=17&puzzle=99", "Market no. 17", ""),
    (
      "/?market=0&puzzle=3",
      "That sinking feeling",
      "There's no such market, so this is puzzle 3. ",
    ),
    ("/?market=&puzzle=3", "That sinking feeling", ""),
  )

  tab = open_tab(address)
  expect tab.texts(css("h2")) == [title] and news(tab) == preface + opening_news
}

test "a wrong address is still reported after the spyglass and the hint, but not after a deed" {
  tab = open_quietly("/?puzzle=3")
  take_turn(tab, "eggs", notch: 3, strength: 68)
  tab.visit("/?market=0&puzzle=3")
  expect spots(tab) == [3099]
  for control in ["Spyglass", "Spyglass", "Hint", "Back to the cable"] { tab.click(control) }
  expect news(tab).starts_with("There's no such market")
  match each("choose", "next basket", "bring back") {
    "choose" => choose(tab, "Sid's pumpkin")
    "next basket" => tab.press("b")
    else => tab.click("Bring back Otis's eggs")
  }

  expect not news(tab).contains("no such")
}

test "a wrong address is reported over a kept round too, until the player plays on" {
  tab = open_quietly("/")
  take_turn(tab, "apples", notch: 16, strength: 20)
  tab.visit("/?puzzle=15")
  expect news(tab).starts_with("There's no such puzzle, so this is puzzle 1. 0 of 1 order")
  tab.press(each("up", "right", "p", "z", "r"))
  expect not news(tab).contains("no such")
}

test "a puzzle that Back leads to looks as it does in a new tab, whatever was done in the last" {
  set_time_limit(120s)
  address = each("/?puzzle=10", "/?market=3")
  tab = open_quietly(address)
  tab.click("Spyglass")
  tab.click("3. That sinking feeling")
  match each("aim", "take back", "hint") {
    "aim" => for key in ["up", "b", "right"] { tab.press(key) }
    "take back" => {
      take_turn(tab, "eggs", notch: 3, strength: 68)
      tab.click("Take back")
    }
    else => tab.click("Hint")
  }

  tab.back()
  expect tab.screen() == open_tab(address).screen()
}

fn market_acorns(tab: BrowserTab) -> Size { tab.count(css("nav .market .earned")) }

test "a market's acorns outlast a reload, and show on its link while it's open" {
  tab = open_quietly("/?market=3")
  for (basket, strength) in [("apples", 84), ("bread", 58), ("carrots", 41), ("melon", 22)] {
    take_turn(tab, basket, notch: 11, strength)
  }

  tab.reload()
  expect market_acorns(tab) == 2 and saved_acorns(tab, 3) == 0
  expect tab.attribute("Market", "aria-description") == "2 of 3 acorns"
  tab.visit(each("/?market=4", "/?puzzle=3"))
  expect tab.count(css("nav .earned")) == 0
}

fn acorns_at(address: Str) -> Size {
  open_quietly(address).count(css("nav [aria-current=page] .earned"))
}

// The first win has nothing taken back, and the second is by eye, so each has an acorn of its own.
test "every acorn that a win shows is kept, under its own puzzle or market and no other" {
  set_time_limit(120s)
  venues: List<(Text, Puzzle)> = [
    ("/?puzzle=4", puzzles[3]),
    ("/?market=4", market.generate(4)),
    ("/?market=5", market.generate(5)),
  ]

  var shown = List.filled(venues.size, Set<Text>())
  tabs = [open_quietly("/"), open_quietly("/")]
  tabs[0].store(:local, "treetop-zip.progress", `{"by_puzzle":[[5,{"by_eye":true}]]}`)
  for turn, tab in tabs {
    place = each(0..venues.size)
    tab.visit(venues[place].0)
    if turn == 1 {
      tab.click("Spyglass")
      for key in ["p", "z"] { tab.press(key) }
    }

    solve(tab, venues[place].1)
    expect awards(tab).size == 2
    for acorn in awards(tab) { shown[place].add(acorn) }
  }

  expect venues.map(((address, _)) => acorns_at(address)) == shown.map(acorns => acorns.size)
  expect acorns_at("/?puzzle=5") == 1
}

test "\"Market\" stays in a market, and leads back to it from a puzzle" {
  set_time_limit(120s)
  tab = open_quietly("/?market=3")
  expect tab.is_visible("Another market")
  take_turn(tab, "apples", notch: 11, strength: 84)
  tab.click("Market")
  expect tab.texts(css("h2")) == ["Market no. 3"] and spots(tab) == [3300]
  tab.click("1. First delivery")
  tab.reload()
  tab.click("Market")
  expect tab.texts(css("h2")) == ["Market no. 3"] and spots(tab) == [3300]
  for (basket, strength) in [("bread", 58), ("carrots", 41), ("melon", 22)] {
    take_turn(tab, basket, notch: 11, strength)
  }

  expect tab.is_focused("Another market")
  tab.reload()
  expect market_acorns(tab) == 2 and saved_acorns(tab, 3) == 0
  tab.click("Another market")
  expect tab.texts(css("h2")) == ["Market no. 4"] and market_acorns(tab) == 0
}

test "\"Market\" doesn't throw anyone out of market 17" {
  tab = open_quietly("/?market=17")
  tab.click("Push")
  tab.click("Market")
  expect tab.texts(css("h2")) == ["Market no. 17"] and spots(tab).size == 1
}

type Way = to_puzzle | to_market_17 | market_link | another_market | reload

// Two tabs take turns, so one may be in a market that isn't the last to have been opened.
test "however two tabs get about, \"Market\" leads to the open market, or else the last opened" {
  set_time_limit(120s)
  tabs = [open_quietly("/?market=5"), open_quietly("/?puzzle=2")]
  var markets: List<Int?> = [5, none], last_opened = 5
  first_way = Way.all[each(0..Way.all.size)]
  for turn, way in Way.all.flat_map(next => [first_way, next, next]) {
    (tab, was_in) = (tabs[turn % 2], markets[turn % 2])
    var now_in = was_in
    match way {
      :to_puzzle => {
        tab.click("2. No overtaking")
        now_in = none
      }
      :to_market_17 => {
        tab.visit("/?market=17")
        now_in = 17
      }
      :market_link => {
        tab.click("Market")
        now_in = was_in else last_opened
      }
      :another_market => if was_in is some(number) {
        tab.click("Another market")
        now_in = number + 1
      }
      :reload => tab.reload()
    }

    markets[turn % 2] = now_in
    if now_in != was_in or way is :reload | :to_market_17 { last_opened = now_in else last_opened }
    for i, shown in tabs {
      expect shown.attribute("Market", "href") == "?market={markets[i] else last_opened}"
      expect shown.is_visible("Another market") == (markets[i] is not none)
    }
  }
}
