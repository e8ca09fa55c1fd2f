// Push stays put. steady.stet keeps the room of the words around it, and each row keeps its own.
import test_tabs { BrowserTab, css, wait }
import ./helpers {
  aim_as_hinted, choose, launch, news, open_each_kind_of_row, open_phone, open_quietly,
  pack_as_hinted, put, set_sliders, settle, spots, take_turn,
}
import ./rules/market
import ./rules/village

with test_tabs

// This is how far Push is from each of four edges. If none of that changes, Push stays put however
// far the page has been scrolled.
data Bearings { window_top: F64, panel_top: F64, page_top: F64, page_foot: F64 }

fn bearings(tab: BrowserTab) -> Bearings {
  (push, page) = (tab.bounding_box("Push"), tab.bounding_box(css(".page")))
  Bearings {
    window_top: push.y,
    panel_top: push.y - tab.bounding_box(css(".panel")).y,
    page_top: push.y - page.y,
    page_foot: page.y + page.height - push.y,
  }
}

// Returns the most that any bearing has changed.
fn drift(before: Bearings, now: Bearings) -> F64 {
  max(
    max((now.window_top - before.window_top).abs(), (now.panel_top - before.panel_top).abs()),
    max((now.page_top - before.page_top).abs(), (now.page_foot - before.page_foot).abs()),
  )
}

// Taps Push near its top edge, and returns its greatest drift until the basket stops.
fn drift_during_trip(tab: BrowserTab) -> F64 {
  before = bearings(tab)
  tab.finger_down("Push", 40.0, 5.0)
  tab.finger_up()
  expect tab.count(css(".rolling")) == 1
  var greatest = 0.0
  while tab.count(css(".rolling")) > 0 {
    greatest = max(greatest, drift(before, bearings(tab)))
    wait(400ms)
  }

  greatest
}

fn scroll_to_foot(tab: BrowserTab) {
  tab.scroll_by(css(".news"), 0.0, 2000.0)
  wait(300ms)
}

test "the Push button stays under the pointer, so a double click doesn't take the basket back" {
  tab = open_quietly("/?puzzle=12")
  put(tab, ["Pip's eggs", "sack 1", "sack 2", "sack 3"], 1)
  put(tab, ["Hazel's bread", "Otis's carrots"], 2)
  choose(tab, each("Basket 1", "Basket 2", "Basket 3"))
  tab.hover("Push")
  before = bearings(tab)
  tab.double_click("Push")
  expect drift(before, bearings(tab)) < 1.0 and spots(tab).size == 1
}

// The news may change its height once a basket has stopped, so this goes by the panel alone.
test "on a phone either way up, Push stays put in the panel as each row's basket goes and stops" {
  set_time_limit(120s)
  tab = open_each_kind_of_row()
  before = bearings(tab).panel_top
  for _ in 0..tab.count(css(".berth")) {
    launch(tab, notch: 20, strength: 100)
    expect (bearings(tab).panel_top - before).abs() < 0.5
    settle(tab)
    expect (bearings(tab).panel_top - before).abs() < 0.5
  }
}

test "on a phone, Push stays under the finger when the page is scrolled to its foot" {
  set_time_limit(120s)
  (width, height) = each((390, 800), (844, 390))
  tab = open_phone("/?puzzle=10", width, height)
  take_turn(tab, "bread", notch: 13, strength: 79)
  take_turn(tab, "melon", notch: 14, strength: 77)
  take_turn(tab, "berries", notch: 4, strength: 34)
  choose(tab, "honey")
  set_sliders(tab, notch: 20, strength: 34)
  scroll_to_foot(tab)
  expect drift_during_trip(tab) <= 1.0
  expect spots(tab) == [3432, 2638, 1861, 775]
}

// The first address has a complaint in its news, and puzzle 11 is given a refusal in its own.
test "on a phone, no push of any puzzle's solution moves Push, however long the words around it" {
  set_time_limit(120s)
  (width, height) = each((390, 800), (844, 390))
  number = each(0..=16)
  (address, puzzle) = match number {
    0 => ("/?puzzle=99", village.puzzles[0])
    15 => ("/?market=17", market.generate(17))
    16 => ("/?market=999", market.generate(999))
    else => ("/?puzzle={number}", village.puzzles[number - 1])
  }

  tab = open_phone(address, width, height)
  pack_as_hinted(tab, puzzle)
  for turn, move in puzzle.solution {
    if number > 0 { aim_as_hinted(tab, puzzle, move) }
    if number == 11 and turn == 0 { put(tab, ["Otis's melon"], 2) }
    expect news(tab).starts_with("No room") == (number == 11 and turn == 0)
    scroll_to_foot(tab)
    expect drift_during_trip(tab) <= 1.0
  }
}
