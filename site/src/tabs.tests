// Playing in several tabs at once.
import test_tabs { BrowserTab, css, wait }
import ./helpers { awards, open_quietly, take_turn }

with test_tabs

test "the spyglass in another tab doesn't cost an acorn" {
  first = open_quietly("/?puzzle=2")
  first.click("Spyglass")
  take_turn(first, "bread", notch: 12, strength: 72)
  second = open_quietly("/?puzzle=1")
  expect not second.is_checked("Spyglass")
  second.click("Spyglass")
  expect second.is_checked("Spyglass") and not first.is_checked("Spyglass")
  take_turn(first, "honey", notch: 11, strength: 44)
  expect awards(first).size == 3
}
