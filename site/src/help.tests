import test_tabs { css, open_tab }
import ./helpers { news, take_turn }

with test_tabs

test "following the solution in the hint wins the puzzle" {
  set_time_limit(120s)
  tab = open_tab("/?puzzle={each(1..=10)}")
  tab.set_frame_rate(20)
  tab.click("Turn sound off")  // Sound would move this test to a real browser, which is slower.
  tab.click("Hint")
  tab.click("Show me a whole solution")
  steps = tab.texts(css("ol li"))
  tab.click("Back to the cable")
  for step in steps {
    // A step reads like "At notch 16, push Sid's apples with strength 66."
    parts = step.replace(",", "").replace(".", "").split(' ').list()
    basket = if parts[5] == "sandbag" { "Sandbag" } else { "{parts[4]} {parts[5]}" }
    (some(notch), some(strength)) =
      (parts[2].to_int(), parts[parts.size - 1].to_int()) else panic("no numbers")
    take_turn(tab, basket, notch, strength)
  }

  expect news(tab) == "Everybody can reach their shopping!"
}

test "the game's keys do nothing while the rules are open" {
  tab = open_tab("/")
  tab.click("How to play")
  tab.press("p")
  tab.press("escape")
  expect tab.count(css(".rider")) == 0
  tab.press("p")
  expect tab.count(css(".rider")) == 1
}

test "going back with a solution open doesn't give away another puzzle's" {
  tab = open_tab("/?puzzle=10")
  tab.click("1. First delivery")
  tab.click("Hint")
  tab.click("Show me a whole solution")
  expect tab.texts(css("ol li")) == ["At notch 16, push Sid's apples with strength 66."]
  tab.back()
  expect tab.texts(css("ol li")) == []
}
