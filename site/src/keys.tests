import test_tabs { css, open_tab, wait }
import ./helpers { orders, settle, sliders }

with test_tabs

test "a puzzle can be won by the keys alone" {
  tab = open_tab("/?puzzle=2")
  for key in ["up", "up", "down", "b"] { tab.press(key) }
  for _ in 0..31 { tab.press("right") }
  expect sliders(tab) == ["notch 6", "strength 71"]
  tab.press("p")
  settle(tab)
  for _ in 0..30 { tab.press("left") }
  tab.press("p")
  settle(tab)
  expect orders(tab) == ["Fern's honey delivered", "Hazel's bread delivered"]
  expect tab.is_focused("Next puzzle")
  tab.press("z")
  expect tab.count(css(".rider")) == 1
  tab.press("r")
  expect tab.count(css(".rider")) == 0
}

test "the winch stops at its ends, and is locked during a trip" {
  tab = open_tab("/?puzzle=2")
  for _ in 0..6 { tab.press("down") }
  tab.press("p")
  tab.press("up")
  expect sliders(tab)[0] == "notch 1"
}

test "a held key sends one basket" {
  tab = open_tab("/?puzzle=3")
  tab.key_down("p")
  wait(5s)
  tab.key_repeat("p")
  expect tab.count(css(".rider")) == 1
}

test "a slider with the focus keeps its arrow keys" {
  tab = open_tab("/")
  tab.press_in("Tighten the line", "right")
  expect sliders(tab) == ["notch 6", "strength 40"]
}
