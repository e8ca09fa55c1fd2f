import test_tabs { css, open_tab, wait }
import ./helpers { orders, settle, sliders }

with test_tabs

test "a puzzle can be won by the keys alone" {
  tab = open_tab("/?puzzle=2")
  for key in ["up", "up", "down", "b"] { tab.press(key) }
  for _ in 0..31 { tab.press("right") }
  expect sliders(tab) == ["notch 6", "strength 71"]
  tab.press("p")
  settle(tab)
  for _ in 0..30 { tab.press("left") }
  tab.press("p")
  settle(tab)
  expect orders(tab) == ["Fern's honey delivered", "Hazel's bread delivered"]
  expect tab.is_focused("Next puzzle")
  tab.press("z")
  expect tab.count(css(".rider")) == 1
  tab.press("r")
  expect tab.count(css(".rider")) == 0
}

test "the winch stops at its ends, and is locked during a trip" {
  tab = open_tab("/?puzzle=2")
  for _ in 0..6 { tab.press("down") }
  tab.press("p")
  tab.press("up")
  expect sliders(tab)[0] == "notch 1"
}

test "a held key sends one basket" {
  tab = open_tab("/?puzzle=3")
  tab.key_down("p")
  wait(5s)
  tab.key_repeat("p")
  expect tab.count(css(".rider")) == 1
}

test "a slider with the focus keeps its arrow keys" {
  tab = open_tab("/")
  tab.press_in("Tighten the line", "right")
  expect sliders(tab) == ["notch 6", "strength 40"]
}

test "the picture that stays at the top of a narrow window doesn't hide the focused basket" {
  tab = open_tab("/?puzzle=10")
  tab.resize(640, 700)
  tab.focus("Spyglass")
  for _ in 0..6 { tab.press("shift+tab") }
  expect tab.texts(css(":focus .order")) == ["Pip's berries", "Sid's eggs"]
  expect not tab.bounding_box(css(":focus")).overlaps(tab.bounding_box(css(".stage")))
}

test "every control is in sight when Tab reaches it, in a window of any shape" {
  set_time_limit(120s)
  (width, height) = each((320, 480), (390, 660), (640, 700), (790, 800), (740, 360), (1280, 500))
  tab = open_tab("/?puzzle={each(10, 14)}")
  tab.resize(width, height)
  tab.focus("How to play")
  for (key, last) in [("tab", "Spyglass"), ("shift+tab", "1. First delivery")] {
    while not tab.is_focused(last) {
      tab.press(key)
      control = tab.bounding_box(css(":focus"))
      expect 0.0 < control.y + control.height / 2.0 < F64(height)
      expect not control.overlaps(tab.bounding_box(css(".stage")))
    }
  }
}
