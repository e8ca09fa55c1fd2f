import test_tabs { BrowserTab, css, open_tab, wait }
import ./helpers { aim, chosen, open_phone, open_quietly, orders, pushes, settle, sliders, spots }

with test_tabs

// Moves the mouse to a place that's given in the picture's units.
fn point(tab: BrowserTab, x: F64, y: F64) {
  scale = tab.bounding_box(css(".sling")).width / 1040.0
  tab.point_at(css(".sling"), x * scale, y * scale)
}

// This is a pull of 14 + 66 × 2.8.
fn pull_back(tab: BrowserTab) {
  point(tab, 700.0, 450.0)
  tab.pointer_down()
  point(tab, 501.2, 450.0)
}

fn strength(tab: BrowserTab) -> Text { sliders(tab)[1] }

test "dragging back aims, and letting go pushes" {
  tab = open_tab("/")
  tab.type("Tighten the line", "16")
  pull_back(tab)
  expect strength(tab) == "strength 66" and tab.texts(css(".band text")) == ["66"]
  expect tab.count(css(".rider")) == 0
  tab.pointer_up()
  settle(tab)
  expect orders(tab) == ["Sid's apples delivered"] and tab.count(css(".band")) == 0
}

test "a drag that's called off sends nothing, and leaves the strength as it was" {
  tab = open_tab("/")
  pull_back(tab)
  match each("escape", "drag forward", "pointercancel", "contextmenu", "leave") {
    "escape" => tab.press("escape")
    "drag forward" => point(tab, 720.0, 450.0)
    "leave" => tab.hide()
    interruption => tab.fire_event(css(".sling"), interruption)
  }

  tab.show()
  tab.pointer_up()
  expect strength(tab) == "strength 40" and tab.count(css(".rider")) == 0
}

test "a key that pushes in the middle of a drag ends the drag" {
  tab = open_tab("/?puzzle=3")
  pull_back(tab)
  tab.press("p")
  settle(tab)
  tab.pointer_up()
  expect tab.count(css(".rider")) == 1
}

// This pull is 3 across for every 4 down, and 14 + 50 × 2.8 long.
test "a slanting pull counts at its full length" {
  tab = open_tab("/")
  point(tab, 700.0, 300.0)
  tab.pointer_down()
  point(tab, 607.6, 423.2)
  expect strength(tab) == "strength 50"
}

test "a drag can't begin while a basket rolls, and doesn't carry over to another puzzle" {
  tab = open_tab("/?puzzle=2")
  tab.click("3. That sinking feeling")
  is_rolling = each(true, false)
  if is_rolling { tab.click("Push") }
  pull_back(tab)
  if is_rolling { settle(tab) } else { tab.back() }
  tab.pointer_up()
  expect strength(tab) == "strength 40"
    and tab.count(css(".rider")) == if is_rolling { 1 } else { 0 }
}

test "clicking a spare basket chooses it, and sends nothing" {
  tab = open_tab("/?puzzle=3")
  point(tab, 60.0, 215.0)
  tab.pointer_down()
  tab.pointer_up()
  expect chosen(tab) == ["Otis's eggs"]
  expect tab.count(css(".rider")) == 0
}

// This pull is 30 across, and 14 + 58 × 2.8 long.
test "one drag from a spare basket chooses it and sends it" {
  tab = open_quietly("/?puzzle=3")
  tab.resize(1280, 900)
  point(tab, 60.0, 215.0)
  tab.pointer_down()
  for y in [215.0, 388.8] { point(tab, 30.0, y) }
  expect aim(tab) == ["notch 5", "strength 58", "Otis's eggs"]
  tab.pointer_up()
  settle(tab)
  expect pushes(tab) == ["", "", "notch 5, strength 58"] and spots(tab) == [2449]
}

test "a finger can push on a phone, where the page fits" {
  tab = open_phone("/?puzzle=10", 360, 740)
  expect not tab.overflows_horizontally(css("html"))
  tab.finger_down(css(".sling"), 300.0, 150.0)
  for x in [280.0, 250.0, 220.0] { tab.finger_move(css(".sling"), x, 150.0) }
  tab.finger_up()
  wait(100ms)
  expect tab.count(css(".rider")) == 1
}

test "a tap on a spare basket that slips a little on a phone chooses it, and sends nothing" {
  tab = open_phone("/?puzzle=3", 360, 740)
  tab.finger_down(css(".sling"), 21.0, 71.0)
  tab.finger_move(css(".sling"), 16.0, 71.0)
  tab.finger_up()
  expect tab.count(css(".rider")) == 0
  expect chosen(tab) == ["Otis's eggs"]
}

// Phones count a touch that moves by up to about ten pixels as a tap.
test "on a screen of any size, a tap sends nothing, and a pull runs from gentlest to hardest" {
  set_time_limit(120s)
  tab = open_phone("/?puzzle=3", each(320, 412, 700, 900, 1600), 900)
  for (across, down) in [(-10.0, 0.0), (-7.0, -7.0), (-7.0, 7.0), (10.0, 0.0)] {
    tab.finger_down(css(".sling"), 200.0, 100.0)
    tab.finger_move(css(".sling"), 200.0 + across, 100.0 + down)
    tab.finger_up()
    expect strength(tab) == "strength 40" and tab.count(css(".rider")) == 0
  }

  middle = tab.bounding_box(css(".sling")).width / 2.0
  tab.point_at(css(".sling"), middle, 100.0)
  tab.pointer_down()
  var pull = 0.0
  while tab.count(css(".band")) == 0 and pull < 30.0 {
    pull += 1.0
    tab.point_at(css(".sling"), middle - pull, 100.0)
  }

  expect strength(tab) == "strength 1"
  tab.point_at(css(".sling"), 1.0, 100.0)
  expect strength(tab) == "strength 100"
}

test "starting over in the middle of the first drag ends the drag" {
  tab = open_tab("/?puzzle=3")
  pull_back(tab)
  tab.press("r")
  tab.pointer_up()
  expect tab.count(css(".rider")) == 0 and strength(tab) == "strength 40"
}

test "a drag that's overtaken by a push, a take-back or a new start changes nothing more" {
  set_time_limit(120s)
  tab = open_quietly("/?puzzle=3")
  (sent, key) = each((0, "p"), (0, "r"), (1, "p"), (1, "z"), (1, "r"))
  for _ in 0..sent { tab.press("p") }
  settle(tab)
  tab.type("Give it a push", "90")
  pull_back(tab)
  tab.press(key)
  settle(tab)
  overtaken = tab.screen()
  expect tab.count(css(".band")) == 0
  point(tab, 450.0, 450.0)
  if each(false, true) { tab.press("escape") }
  tab.pointer_up()
  expect tab.screen() == overtaken
}
