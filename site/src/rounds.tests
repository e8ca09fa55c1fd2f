import test_tabs { css, wait }
import ./helpers {
  aim, awards, launch, open_quietly, orders, places, saved_acorns, settle, spots, take_turn,
  weights,
}

with test_tabs

test "a half-played round outlasts a reload, with all that can be taken back" {
  set_time_limit(120s)
  tab = open_quietly("/?puzzle=10")
  take_turn(tab, "bread", notch: 13, strength: 79)
  take_turn(tab, "melon", notch: 14, strength: 77)
  take_turn(tab, "berries", notch: 4, strength: 34)
  tab.reload()
  expect spots(tab) == [3432, 2638, 1861]
  expect aim(tab) == ["notch 4", "strength 34", "Fern's honey"]
  if each(false, true) {
    tab.click("Take back")
    expect spots(tab) == [3432, 2638]
    expect aim(tab) == ["notch 4", "strength 34", "Pip's berries", "Sid's eggs"]
    tab.click("Take back")
    expect spots(tab) == [3432] and aim(tab) == ["notch 14", "strength 77", "Hazel's melon"]
  } else {
    take_turn(tab, "honey", notch: 20, strength: 34)
    take_turn(tab, "Sandbag", notch: 6, strength: 58)
    expect awards(tab) == ["Every order in reach", "No basket taken back"]
  }
}

test "a lost round is kept with what counts against its acorns, and a won one isn't" {
  tab = open_quietly("/")
  take_turn(tab, "apples", notch: 16, strength: 20)
  tab.reload()
  expect orders(tab) == ["Sid's apples too short"] and tab.count(css(".rolling")) == 0
  tab.click("Take back")
  tab.reload()
  take_turn(tab, "apples", notch: 16, strength: 66)
  expect awards(tab) == ["Every order in reach"]
  tab.reload()
  expect spots(tab) == [] and aim(tab) == ["notch 5", "strength 40", "Sid's apples"]
  expect saved_acorns(tab, 1) == 1
}

test "a round by eye reopens without the spyglass, and a rolling basket wins once it's reopened" {
  tab = open_quietly("/?puzzle=2")
  tab.click("Spyglass")
  take_turn(tab, "bread", notch: 12, strength: 72)
  tab.click("1. First delivery")
  tab.click("Spyglass")
  launch(tab, notch: 16, strength: 66)
  wait(300ms)
  tab.click("2. No overtaking")
  expect not tab.is_checked("Spyglass") and spots(tab) == [2991]
  take_turn(tab, "honey", notch: 11, strength: 44)
  expect awards(tab).size == 3 and saved_acorns(tab, 1) == 0
  tab.click("1. First delivery")
  expect saved_acorns(tab, 1) == 0
  settle(tab)
  expect spots(tab) == [2185] and saved_acorns(tab, 1) == 2
}

test "two tabs on one puzzle play on separately, and the round that was changed last is kept" {
  (first, second) = (open_quietly("/?puzzle=2"), open_quietly("/?puzzle=2"))
  take_turn(first, "bread", notch: 12, strength: 72)
  take_turn(second, "honey", notch: 11, strength: 44)
  third = open_quietly("/?puzzle=2")
  sent = css(".choice:disabled .weight")
  expect [first, second, third].map(tab => tab.texts(sent).join(", ")) == ["3 kg", "4 kg", "4 kg"]
  third.click("Start over")
  third.reload()
  expect [first, second, third].map(tab => spots(tab).size) == [1, 1, 0]
}

test "a rolling basket goes on from where it was left" {
  tab = open_quietly("/")
  launch(tab, notch: 16, strength: 66)
  wait(800ms)
  left_at = spots(tab)[0]
  if each(false, true) {
    tab.reload()
  } else {
    tab.click("2. No overtaking")
    tab.back()
  }

  expect 0 < left_at <= spots(tab)[0] < 2185 and saved_acorns(tab, 1) == 0
  settle(tab)
  expect spots(tab) == [2185] and saved_acorns(tab, 1) == 2
  tab.reload()
  expect spots(tab) == []
}

test "a tab that makes no change to its round doesn't replace the one that was changed last" {
  (first, second) = (open_quietly("/?puzzle=2"), open_quietly("/?puzzle=2"))
  deed = each("land", "leave", "reload", "push in vain", "aim before pushing")
  if deed != "aim before pushing" { launch(first, notch: 11, strength: 44) }
  first.hide()
  take_turn(second, "bread", notch: 12, strength: 72)
  first.show()
  match deed {
    "land" => settle(first)
    "leave" => first.click("1. First delivery")
    "reload" => first.reload()
    "push in vain" => first.press("p")
    else => first.press("up")
  }

  expect spots(open_quietly("/?puzzle=2")) == [2991]
}

test "a round that one tab dropped is kept again once it's changed in another" {
  first = open_quietly("/?puzzle=2")
  take_turn(first, "bread", notch: 12, strength: 72)
  open_quietly("/?puzzle=2").press("r")
  first.press("up")
  first.reload()
  expect spots(first) == [2991] and aim(first) == ["notch 13", "strength 72", "Fern's honey"]
}

test "each puzzle and market has its own round, and starting over drops just that one" {
  set_time_limit(120s)
  addresses = ["/?puzzle=3", "/?market=3", "/?puzzle=10", "/?market=1"]
  tab = open_quietly("/")
  for i, address in addresses {
    tab.visit(address)
    launch(tab, notch: 10 + i, strength: 60)
  }

  dropped = each(0, 1)
  tab.visit(addresses[dropped])
  tab.press("r")
  tab.close()
  for i, address in addresses {
    later = open_quietly(address)
    expect (spots(later).size, aim(later)[0])
      == if i == dropped { (0, "notch 5") } else { (1, "notch {10 + i}") }
  }
}

test "reopening a round by eye shows no forecast, and isn't taken for a choice of the spyglass" {
  tab = open_quietly("/?puzzle=2")
  tab.click("Spyglass")
  take_turn(tab, "bread", notch: 12, strength: 72)
  open_quietly("/").click("Spyglass")
  tab.reload()
  expect not tab.is_checked("Spyglass") and places(tab, ".outline") == []
  expect open_quietly("/").is_checked("Spyglass")
  take_turn(tab, "honey", notch: 11, strength: 44)
  expect awards(tab).size == 3
}

const second_puzzle = "treetop-zip.round.puzzle-2"

// Rounds have been kept in this form, so it has to go on being read.
const bread_sent = `{"choices":{"moves":[{"basket":1,"tension":12,"push":72}],"tension":9,"chosen":0,"push":30,"effort":{"has_taken_back":false,"has_peeked":true}}}`

test "a kept round that can't be read, or couldn't have been played, opens afresh" {
  tab = open_quietly("/?puzzle=2")
  tab.store(:local, second_puzzle, bread_sent)
  tab.reload()
  expect spots(tab) == [2991] and aim(tab) == ["notch 9", "strength 30", "Fern's honey"]
  damaged = each(
    "",
    "[3]",
    bread_sent.first_bytes(60),
    bread_sent.replace(`"tension":12`, `"tension":21`),
    bread_sent.replace(`"basket":1`, `"basket":2`),
    bread_sent.replace(`"chosen":0`, `"chosen":1`),
    bread_sent.replace(`,"has_peeked":true`, ""),
  )

  tab.store(:local, second_puzzle, damaged)
  tab.reload()
  expect spots(tab) == [] and aim(tab) == ["notch 5", "strength 40", "Fern's honey"]
  take_turn(tab, "bread", notch: 12, strength: 72)
  tab.reload()
  expect spots(tab) == [2991]
}

test "if the browser can't save, the game still plays" {
  tab = open_quietly("/?puzzle=2")
  tab.set_storage_full(true)
  tab.click("Spyglass")
  take_turn(tab, "bread", notch: 12, strength: 72)
  take_turn(tab, "honey", notch: 11, strength: 20)
  tab.click("Take back")
  take_turn(tab, "honey", notch: 11, strength: 44)
  expect awards(tab) == ["Every order in reach", "Judged by eye"]
}

test "a round still reopens from a full browser, but not as it was before a change that was lost" {
  tab = open_quietly("/?puzzle=2")
  take_turn(tab, "bread", notch: 12, strength: 72)
  tab.set_storage_full(true)
  for _ in 0..2 { tab.reload() }
  expect spots(tab) == [2991]
  take_turn(tab, "honey", notch: 11, strength: 20)
  tab.click("Take back")
  tab.reload()
  expect spots(tab) == []
}

// The game wrote both of these before it had packing.
test "acorns and a round from before packing are still there, and that round can't be repacked" {
  tab = open_quietly("/")
  tab.store(
    :local,
    "treetop-zip.progress",
    `{"by_puzzle":[[1,{"delivered":true,"first_try":true,"by_eye":false}]]}`,
  )
  written = `{"choices":{"moves":[{"basket":1,"tension":12,"push":72}],"tension":12,"chosen":0,"push":72,"effort":{"has_taken_back":false,"has_peeked":true}}}`
  tab.store(:local, second_puzzle, written)
  tab.visit("/?puzzle=11")
  expect tab.is_visible("Move Fern's honey") and tab.count(css(".shelf")) == 1
  tab.visit("/?puzzle=2")
  expect saved_acorns(tab, 1) == 2 and spots(tab) == [2991]
  expect not tab.is_visible("Move Fern's honey") and tab.count(css(".shelf")) == 0
  tab.press("up")
  tab.press("down")
  expect tab.stored(:local, second_puzzle) == written
  take_turn(tab, "honey", notch: 11, strength: 44)
  expect saved_acorns(tab, 2) == 2
}

test "a kept round with an impossible packing opens afresh" {
  (packing, expected): (Str, List<Text>) = each(
    ("[null,0,0]", ["11 kg", "1 kg"]),
    ("[0,0,0]", ["1 kg", "1 kg"]),
    ("[2,0,0]", ["1 kg", "1 kg"]),
    ("[-1,0,0]", ["1 kg", "1 kg"]),
    ("[1,0]", ["1 kg", "1 kg"]),
    ("[1,0,0,1]", ["1 kg", "1 kg"]),
  )

  tab = open_quietly("/?puzzle=11")
  before = `{"choices":{"moves":[],"tension":5,"chosen":0,"push":40,"effort":{"has_taken_back":false,"has_peeked":true},"packing":`
  tab.store(:local, "treetop-zip.round.puzzle-11", before + packing + "}}")
  tab.reload()
  expect weights(tab) == expected
}
