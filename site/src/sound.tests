import test_tabs { open_tab }
import ./helpers { launch, settle }

type Silent {}

Silent is Speaker {
  fn play(self, _pitch: F64, _seconds: F64, _slide_to: F64, _delay: F64) {}
}

// The winch clicks, the basket zips and clamps on, and the cheer has four notes.
test "a win has its sounds, unless they're turned off" with test_tabs, Speaker = Silent {} {
  tab = open_tab("/")
  (switches, notes) = each((0, 7), (1, 0), (2, 7))
  for label in ["Turn sound off", "Turn sound on"][..switches] { tab.click(label) }
  launch(tab, notch: 16, strength: 66)
  settle(tab)
  expect tab.is_visible("All delivered!")
  expect Speaker.play.calls.size == notes
}

test "a reopened trip that ends before any click still wins, with the sound on" with test_tabs {
  left = open_tab("/")
  launch(left, notch: 16, strength: 66)
  left.close()
  tab = open_tab("/")
  settle(tab)
  expect tab.is_visible("All delivered!") and tab.is_visible("Turn sound off")
}

test "sound stays off after a reload" with test_tabs {
  tab = open_tab("/")
  tab.click("Turn sound off")
  tab.reload()
  expect tab.is_visible("Turn sound on")
}
