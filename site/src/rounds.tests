import test_tabs { BrowserTab, css, wait }
import ./helpers {
  aim, awards, launch, open_quietly, orders, places, put, saved_acorns, settle, shelf, sliders,
  spots, take_turn, weights,
}

with test_tabs

test "a half-played round outlasts a reload, with all that can be taken back" {
  set_time_limit(120s)
  tab = open_quietly("/?puzzle=10")
  take_turn(tab, "bread", notch: 13, strength: 79)
  take_turn(tab, "melon", notch: 14, strength: 77)
  take_turn(tab, "berries", notch: 4, strength: 34)
  tab.reload()
  expect spots(tab) == [3432, 2638, 1861]
  expect aim(tab) == ["notch 4", "strength 34", "Fern's honey"]
  if each(false, true) {
    tab.click("Take back")
    expect spots(tab) == [3432, 2638]
    expect aim(tab) == ["notch 4", "strength 34", "Pip's berries", "Sid's eggs"]
    tab.click("Take back")
    expect spots(tab) == [3432] and aim(tab) == ["notch 14", "strength 77", "Hazel's melon"]
  } else {
    take_turn(tab, "honey", notch: 20, strength: 34)
    take_turn(tab, "Sandbag", notch: 6, strength: 58)
    expect awards(tab) == ["Every order in reach", "No basket taken back"]
  }
}

test "a lost round is kept with what counts against its acorns, and a won one isn't" {
  tab = open_quietly("/")
  take_turn(tab, "apples", notch: 16, strength: 20)
  tab.reload()
  expect orders(tab) == ["Sid's apples too short"] and tab.count(css(".rolling")) == 0
  tab.click("Take back")
  tab.reload()
  take_turn(tab, "apples", notch: 16, strength: 66)
  expect awards(tab) == ["Every order in reach"]
  tab.reload()
  expect spots(tab) == [] and aim(tab) == ["notch 5", "strength 40", "Sid's apples"]
  expect saved_acorns(tab, 1) == 1
}

test "a round by eye reopens without the spyglass, and a rolling basket wins once it's reopened" {
  tab = open_quietly("/?puzzle=2")
  tab.click("Spyglass")
  take_turn(tab, "bread", notch: 12, strength: 72)
  tab.click("1. First delivery")
  tab.click("Spyglass")
  launch(tab, notch: 16, strength: 66)
  wait(300ms)
  tab.click("2. No overtaking")
  expect not tab.is_checked("Spyglass") and spots(tab) == [2991]
  take_turn(tab, "honey", notch: 11, strength: 44)
  expect awards(tab).size == 3 and saved_acorns(tab, 1) == 0
  tab.click("1. First delivery")
  expect saved_acorns(tab, 1) == 0
  settle(tab)
  expect spots(tab) == [2185] and saved_acorns(tab, 1) == 2
}

test "two tabs on one puzzle play on separately, and the round that was changed last is kept" {
  (first, second) = (open_quietly("/?puzzle=2"), open_quietly("/?puzzle=2"))
  take_turn(first, "bread", notch: 12, strength: 72)
  take_turn(second, "honey", notch: 11, strength: 44)
  third = open_quietly("/?puzzle=2")
  sent = css(".choice:disabled .weight")
  expect [first, second, third].map(tab => tab.texts(sent).join(", ")) == ["3 kg", "4 kg", "4 kg"]
  third.click("Start over")
  third.reload()
  expect [first, second, third].map(tab => spots(tab).size) == [1, 1, 0]
}

test "a rolling basket goes on from where it was left" {
  tab = open_quietly("/")
  launch(tab, notch: 16, strength: 66)
  wait(800ms)
  left_at = spots(tab)[0]
  if each(false, true) {
    tab.reload()
  } else {
    tab.click("2. No overtaking")
    tab.back()
  }

  expect 0 < left_at <= spots(tab)[0] < 2185 and saved_acorns(tab, 1) == 0
  settle(tab)
  expect spots(tab) == [2185] and saved_acorns(tab, 1) == 2
  tab.reload()
  expect spots(tab) == []
}

test "a tab that makes no change to its round doesn't replace the one that was changed last" {
  (first, second) = (open_quietly("/?puzzle=2"), open_quietly("/?puzzle=2"))
  deed = each("land", "leave", "reload", "push in vain", "aim before pushing")
  if deed != "aim before pushing" { launch(first, notch: 11, strength: 44) }
  first.hide()
  take_turn(second, "bread", notch: 12, strength: 72)
  first.show()
  match deed {
    "land" => settle(first)
    "leave" => first.click("1. First delivery")
    "reload" => first.reload()
    "push in vain" => first.press("p")
    else => first.press("up")
  }

  expect spots(open_quietly("/?puzzle=2")) == [2991]
}

test "a round that one tab dropped is kept again once it's changed in another" {
  first = open_quietly("/?puzzle=2")
  take_turn(first, "bread", notch: 12, strength: 72)
  open_quietly("/?puzzle=2").press("r")
  first.press("up")
  first.reload()
  expect spots(first) == [2991] and aim(first) == ["notch 13", "strength 72", "Fern's honey"]
}

test "each puzzle and market has its own round, and starting over drops just that one" {
  set_time_limit(120s)
  addresses = ["/?puzzle=3", "/?market=3", "/?puzzle=10", "/?market=1"]
  tab = open_quietly("/")
  for i, address in addresses {
    tab.visit(address)
    launch(tab, notch: 10 + i, strength: 60)
  }

  dropped = each(0, 1)
  tab.visit(addresses[dropped])
  tab.press("r")
  tab.close()
  for i, address in addresses {
    later = open_quietly(address)
    expect (spots(later).size, aim(later)[0])
      == if i == dropped { (0, "notch 5") } else { (1, "notch {10 + i}") }
  }
}

test "reopening a round by eye shows no forecast, and isn't taken for a choice of the spyglass" {
  tab = open_quietly("/?puzzle=2")
  tab.click("Spyglass")
  take_turn(tab, "bread", notch: 12, strength: 72)
  open_quietly("/").click("Spyglass")
  tab.reload()
  expect not tab.is_checked("Spyglass") and places(tab, ".outline") == []
  expect open_quietly("/").is_checked("Spyglass")
  take_turn(tab, "honey", notch: 11, strength: 44)
  expect awards(tab).size == 3
}

const second_puzzle = "treetop-zip.round.puzzle-2"

// Rounds have been kept in this form, so it has to go on being read.
const bread_sent = `{"choices":{"moves":[{"basket":1,"tension":12,"push":72}],"tension":9,"chosen":0,"push":30,"effort":{"has_taken_back":false,"has_peeked":true}}}`

test "a kept round that can't be read, or couldn't have been played, opens afresh" {
  tab = open_quietly("/?puzzle=2")
  tab.store(:local, second_puzzle, bread_sent)
  tab.reload()
  expect spots(tab) == [2991] and aim(tab) == ["notch 9", "strength 30", "Fern's honey"]
  damaged = each(
    "",
    "[3]",
    bread_sent.first_bytes(60),
    bread_sent.replace(`"tension":12`, `"tension":21`),
    bread_sent.replace(`"basket":1`, `"basket":2`),
    bread_sent.replace(`"chosen":0`, `"chosen":1`),
    bread_sent.replace(`,"has_peeked":true`, ""),
  )

  tab.store(:local, second_puzzle, damaged)
  tab.reload()
  expect spots(tab) == [] and aim(tab) == ["notch 5", "strength 40", "Fern's honey"]
  take_turn(tab, "bread", notch: 12, strength: 72)
  tab.reload()
  expect spots(tab) == [2991]
}

test "if the browser can't save, the game still plays" {
  tab = open_quietly("/?puzzle=2")
  tab.set_storage_full(true)
  tab.click("Spyglass")
  take_turn(tab, "bread", notch: 12, strength: 72)
  take_turn(tab, "honey", notch: 11, strength: 20)
  tab.click("Take back")
  take_turn(tab, "honey", notch: 11, strength: 44)
  expect awards(tab) == ["Every order in reach", "Judged by eye"]
}

test "a round still reopens from a full browser, but not as it was before a change that was lost" {
  tab = open_quietly("/?puzzle=2")
  take_turn(tab, "bread", notch: 12, strength: 72)
  tab.set_storage_full(true)
  for _ in 0..2 { tab.reload() }
  expect spots(tab) == [2991]
  take_turn(tab, "honey", notch: 11, strength: 20)
  tab.click("Take back")
  tab.reload()
  expect spots(tab) == []
}

// The game wrote both of these before it had packing.
test "acorns and a round from before packing are still there, and that round can't be repacked" {
  tab = open_quietly("/")
  tab.store(
    :local,
    "treetop-zip.progress",
    `{"by_puzzle":[[1,{"delivered":true,"first_try":true,"by_eye":false}]]}`,
  )
  written = `{"choices":{"moves":[{"basket":1,"tension":12,"push":72}],"tension":12,"chosen":0,"push":72,"effort":{"has_taken_back":false,"has_peeked":true}}}`
  tab.store(:local, second_puzzle, written)
  tab.visit("/?puzzle=11")
  expect tab.is_visible("Move Fern's honey") and tab.count(css(".shelf")) == 1
  tab.visit("/?puzzle=2")
  expect saved_acorns(tab, 1) == 2 and spots(tab) == [2991]
  expect not tab.is_visible("Move Fern's honey") and tab.count(css(".shelf")) == 0
  tab.press("up")
  tab.press("down")
  expect tab.stored(:local, second_puzzle) == written
  take_turn(tab, "honey", notch: 11, strength: 44)
  expect saved_acorns(tab, 2) == 2
}

test "an item that's packed and put back has the round kept, with its notch and its look" {
  tab = open_quietly("/?puzzle=11")
  is_put_back = each(true, false)
  if is_put_back {
    for place in [1, 0] { put(tab, ["Otis's melon"], place) }
  }

  tab.press("up")
  tab.click("Spyglass")
  tab.reload()
  expect sliders(tab)[0] == if is_put_back { "notch 6" } else { "notch 5" }
  put(tab, ["Otis's melon"], 1)
  put(tab, ["Fern's honey", "Sid's apples"], 2)
  take_turn(tab, "Basket 1", notch: 10, strength: 84)
  take_turn(tab, "Basket 2", notch: 13, strength: 48)
  expect awards(tab)[..2] == ["Every order in reach", "No basket taken back"]
  expect awards(tab).size == if is_put_back { 2 } else { 3 }
}

test "a kept round with an impossible packing opens afresh" {
  (packing, expected): (Str, List<Text>) = each(
    ("[null,0,0]", ["11 kg", "1 kg"]),
    ("[0,0,0]", ["1 kg", "1 kg"]),
    ("[2,0,0]", ["1 kg", "1 kg"]),
    ("[-1,0,0]", ["1 kg", "1 kg"]),
    ("[1,0]", ["1 kg", "1 kg"]),
    ("[1,0,0,1]", ["1 kg", "1 kg"]),
  )

  tab = open_quietly("/?puzzle=11")
  before = `{"choices":{"moves":[],"tension":5,"chosen":0,"push":40,"effort":{"has_taken_back":false,"has_peeked":true},"packing":`
  tab.store(:local, "treetop-zip.round.puzzle-11", before + packing + "}}")
  tab.reload()
  expect weights(tab) == expected
}

// A page in the back/forward cache stands still while later loads of the game are played. A test's
// own Back always loads the page anew, so a hidden tab stands in for that one.
fn while_cached(tab: BrowserTab, meanwhile: fn()) {
  tab.fire_event(css("body"), "pagehide")
  tab.hide()
  meanwhile()
  tab.show()
  tab.fire_event(css("body"), "pageshow")
}

// These are for puzzle 11.
type Deed = wind | aim | look | unpack | push_as_hinted | take_back | start_over | win

fn carry_out(tab: BrowserTab, deed: Deed) {
  match deed {
    :wind => tab.press("up")
    :aim => tab.press("right")
    :look => for _ in 0..2 { tab.click("Spyglass") }
    :unpack => if tab.is_visible("Move Fern's honey") {
      put(tab, ["Fern's honey"], if shelf(tab).has("Fern's honey") { 2 } else { 0 })
    }
    :push_as_hinted => {
      for item in shelf(tab) {
        put(tab, [item], if item == "Otis's melon" { 1 } else { 2 })
      }

      if [("Basket 1", 10, 84), ("Basket 2", 13, 48)].get(spots(tab).size) is some(move) {
        take_turn(tab, move.0, move.1, move.2)
      }
    }
    :take_back => tab.press("z")
    :start_over => tab.press("r")
    :win => for _ in 0..2 { carry_out(tab, :push_as_hinted) }
  }
}

fn on_show(tab: BrowserTab) -> List<Text> {
  tab.texts(css(".news, h3, .item, .weight, .sent-with, .choice[aria-pressed=true], .forecast"))
    + awards(tab)
    + places(tab, ".rider")
    + places(tab, ".outline")
}

test "a cached page comes back with the round as it was last changed, and the same acorns to win" {
  set_time_limit(120s)
  key = "treetop-zip.round.puzzle-11"
  first = open_quietly("/?puzzle=11")
  first.click("Spyglass")
  carry_out(first, each(Deed.wind, Deed.unpack, Deed.push_as_hinted, Deed.win))
  deed = Deed.all[each(0..Deed.all.size)]
  as_left = on_show(first)
  var kept: Text? = none, has_ended = false
  while_cached(first, () => {
    later = open_quietly("/?puzzle=11")
    carry_out(later, deed)
    has_ended = deed == :start_over or not awards(later).is_empty()
    later.close()
    kept = first.stored(:local, key)
  })

  expect first.stored(:local, key) == kept
  if kept is none and not has_ended {
    expect on_show(first) == as_left
    return
  }

  fresh = open_quietly("/?puzzle=11")
  if fresh.is_checked("Spyglass") { fresh.click("Spyglass") }
  expect on_show(first) == on_show(fresh)
  for tab in [first, fresh] { carry_out(tab, :win) }
  expect awards(first) == awards(fresh) and not awards(first).is_empty()
}

test "a cached page comes back with a trip as far on as it has since got" {
  first = open_quietly("/")
  launch(first, notch: 16, strength: 66)
  var left_at = 0
  while_cached(first, () => {
    later = open_quietly("/")
    wait(800ms)
    left_at = spots(later)[0]
    later.close()
  })

  expect 500 < left_at <= spots(first)[0] < 2185
}

test "a cached page comes back with a round that another tab changed before it was left" {
  (first, second) = (open_quietly("/?puzzle=2"), open_quietly("/?puzzle=2"))
  take_turn(first, "honey", notch: 11, strength: 44)
  take_turn(second, "bread", notch: 12, strength: 72)
  while_cached(first, () => {})
  expect spots(first) == [2991]
}

test "a cached page keeps a round that the browser couldn't save" {
  tab = open_quietly("/?puzzle=2")
  tab.set_storage_full(true)
  take_turn(tab, "bread", notch: 12, strength: 72)
  while_cached(tab, () => {})
  expect spots(tab) == [2991]
}
