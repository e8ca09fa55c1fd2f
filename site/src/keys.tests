import test_tabs { BrowserTab, css, open_tab, wait }
import ./helpers { chosen, open_quietly, orders, settle, sliders, spots, take_turn }

with test_tabs

test "a puzzle can be won by the keys alone" {
  tab = open_tab("/?puzzle=2")
  for key in ["up", "up", "down", "b"] { tab.press(key) }
  for _ in 0..31 { tab.press("right") }
  expect sliders(tab) == ["notch 6", "strength 71"]
  tab.press("p")
  settle(tab)
  for _ in 0..30 { tab.press("left") }
  tab.press("p")
  settle(tab)
  expect orders(tab) == ["Fern's honey delivered", "Hazel's bread delivered"]
  expect tab.is_focused("Next puzzle")
  tab.press("z")
  expect tab.count(css(".rider")) == 1
  tab.press("r")
  expect tab.count(css(".rider")) == 0
}

test "the key for the next basket skips one that has gone, and comes round to the first" {
  tab = open_quietly("/?puzzle=10")
  take_turn(tab, "bread", notch: 13, strength: 79)
  expect chosen(tab) == ["Fern's honey"]
  for next in ["Hazel's melon", "Pip's berries, Sid's eggs", "Sandbag", "Fern's honey"] {
    tab.press("b")
    expect chosen(tab).join(", ") == next
  }
}

test "the winch stops at its ends, and is locked during a trip" {
  tab = open_tab("/?puzzle=2")
  for _ in 0..6 { tab.press("down") }
  tab.press("p")
  tab.press("up")
  expect sliders(tab)[0] == "notch 1"
}

test "a held key sends one basket" {
  tab = open_tab("/?puzzle=3")
  tab.key_down("p")
  wait(5s)
  tab.key_repeat("p")
  expect tab.count(css(".rider")) == 1
}

fn hold(tab: BrowserTab, key: Str, repeats: Int) {
  tab.key_down(key)
  for _ in 0..repeats { tab.key_repeat(key) }
  tab.key_up(key)
}

test "a held key takes one basket back, but a held arrow runs to the end of its slider" {
  tab = open_quietly("/?puzzle=3")
  take_turn(tab, "eggs", notch: 3, strength: 68)
  take_turn(tab, "carrots", notch: 1, strength: 52)
  expect spots(tab) == [3099, 2215]
  hold(tab, "z", repeats: 5)
  expect spots(tab) == [3099]
  hold(tab, "up", repeats: 25)
  hold(tab, "right", repeats: 55)
  expect sliders(tab) == ["notch 20", "strength 100"]
  hold(tab, "left", repeats: 105)
  expect sliders(tab) == ["notch 20", "strength 1"]
}

test "a slider with the focus keeps its arrow keys" {
  tab = open_tab("/")
  tab.press_in("Tighten the line", "right")
  expect sliders(tab) == ["notch 6", "strength 40"]
}
