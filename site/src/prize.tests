import test_tabs { BrowserTab, css, open_tab, wait }
import ./helpers { awards, launch, open_quietly, saved_acorns, set_sliders, settle, take_turn }

with test_tabs

fn win_first(tab: BrowserTab) { take_turn(tab, "apples", notch: 16, strength: 66) }

test "acorns from different attempts add up, and outlast a reload" {
  tab = open_tab("/")
  win_first(tab)
  expect awards(tab) == ["Every order in reach", "No basket taken back"]
  expect saved_acorns(tab, 1) == 2 and saved_acorns(tab, 2) == 0
  tab.click("Spyglass")
  tab.click("Start over")
  take_turn(tab, "apples", notch: 16, strength: 20)
  tab.click("Take back")
  win_first(tab)
  expect awards(tab) == ["Every order in reach", "Judged by eye"]
  tab.reload()
  expect saved_acorns(tab, 1) == 3
}

test "a look through the spyglass between pushes isn't by eye, but one after the win is" {
  tab = open_tab("/?puzzle=2")
  tab.click("Spyglass")
  take_turn(tab, "bread", notch: 12, strength: 72)
  peeks = each(false, true)
  if peeks {
    for _ in 0..2 { tab.click("Spyglass") }
  }

  take_turn(tab, "honey", notch: 11, strength: 44)
  tab.click("Spyglass")
  expect awards(tab).has("Judged by eye") == not peeks
  expect saved_acorns(tab, 2) == if peeks { 2 } else { 3 }
}

test "a push that was aimed with the spyglass isn't by eye, even if it's off by then" {
  tab = open_tab("/")
  set_sliders(tab, notch: 16, strength: 66)
  tab.click("Spyglass")
  tab.click("Push")
  settle(tab)
  expect awards(tab) == ["Every order in reach", "No basket taken back"]
  expect saved_acorns(tab, 1) == 2
}

test "the spyglass's opening view is free, but any other costs the acorn until you start over" {
  tab = open_quietly("/?puzzle=2")
  look = each("none", "winch", "basket", "strength", "check an aim")
  match look {
    "winch" => tab.press("up")
    "basket" => tab.press("b")
    "strength" => tab.press("right")
    "check an aim" => {
      tab.click("Spyglass")
      tab.type("Give it a push", "72")
      tab.click("Spyglass")
    }
    else => {}
  }

  tab.click("Spyglass")
  starts_over = each(false, true)
  if starts_over { tab.click("Start over") }
  take_turn(tab, "bread", notch: 12, strength: 72)
  take_turn(tab, "honey", notch: 11, strength: 44)
  expect saved_acorns(tab, 2) == if look == "none" or starts_over { 3 } else { 2 }
}

test "a look after the winch has been moved and put back isn't by eye" {
  tab = open_quietly("/")
  tab.click("Spyglass")
  for key in ["up", "down"] { tab.press(key) }
  for _ in 0..2 { tab.click("Spyglass") }
  win_first(tab)
  expect awards(tab) == ["Every order in reach", "No basket taken back"]
}

test "a look at one puzzle doesn't count against the next" {
  tab = open_tab("/?puzzle=2")
  tab.press("up")
  tab.click("1. First delivery")
  tab.click("Spyglass")
  win_first(tab)
  expect saved_acorns(tab, 1) == 3
}

test "a miss earns nothing, and nor does a good push that's abandoned" {
  tab = open_tab("/")
  take_turn(tab, "apples", notch: 16, strength: 20)
  expect awards(tab).is_empty()
  tab.click("Start over")
  launch(tab, notch: 16, strength: 66)
  tab.click("2. No overtaking")
  wait(5s)
  expect tab.count(css(".earned")) == 0
}

test "two tabs that win at once keep each other's acorns" {
  set_time_limit(120s)
  (first, second) = (open_tab("/"), open_tab("/?puzzle=2"))
  take_turn(second, "bread", notch: 12, strength: 72)
  launch(first, notch: 16, strength: 66)
  launch(second, notch: 11, strength: 44)
  settle(first)
  settle(second)
  first.reload()
  expect saved_acorns(first, 1) == 2 and saved_acorns(first, 2) == 2
}

test "a win adds to the acorns that an earlier visit saved, and takes none away" {
  tab = open_tab("/")
  tab.store(
    :local,
    "treetop-zip.progress",
    `{"by_puzzle":[[1,{"by_eye":true}],[7,{"delivered":true}]]}`,
  )
  tab.reload()
  expect saved_acorns(tab, 1) == 1 and saved_acorns(tab, 7) == 1
  win_first(tab)
  expect awards(tab) == ["Every order in reach", "No basket taken back"]
  tab.reload()
  expect saved_acorns(tab, 1) == 3 and saved_acorns(tab, 7) == 1
  expect tab.count(css("nav .earned")) == 4
}

test "saved acorns that can't be read don't stop new ones from being kept" {
  tab = open_tab("/")
  tab.store(:local, "treetop-zip.progress", each("", "[3]", `{"by_puzzle":[[1,`))
  tab.reload()
  expect saved_acorns(tab, 1) == 0
  win_first(tab)
  tab.reload()
  expect saved_acorns(tab, 1) == 2
}

test "a win leads on to the next puzzle" {
  tab = open_tab("/")
  win_first(tab)
  tab.click("Next puzzle")
  expect tab.texts(css("h2")) == ["No overtaking"] and tab.count(css(".rider")) == 0
}
