import test_tabs { css, wait }
import ./helpers {
  aim, awards, launch, open_quietly, orders, saved_acorns, settle, spots, take_turn,
}

with test_tabs

test "a half-played round outlasts a reload, with all that can be taken back" {
  set_time_limit(120s)
  tab = open_quietly("/?puzzle=10")
  take_turn(tab, "bread", notch: 13, strength: 79)
  take_turn(tab, "melon", notch: 14, strength: 77)
  take_turn(tab, "berries", notch: 4, strength: 34)
  tab.reload()
  expect spots(tab) == [3432, 2638, 1861]
  expect aim(tab) == ["notch 4", "strength 34", "Fern's honey"]
  if each(false, true) {
    tab.click("Take back")
    expect spots(tab) == [3432, 2638]
    expect aim(tab) == ["notch 4", "strength 34", "Pip's berries", "Sid's eggs"]
    tab.click("Take back")
    expect spots(tab) == [3432] and aim(tab) == ["notch 14", "strength 77", "Hazel's melon"]
  } else {
    take_turn(tab, "honey", notch: 20, strength: 34)
    take_turn(tab, "Sandbag", notch: 6, strength: 58)
    expect awards(tab) == ["Every order in reach", "No basket taken back"]
  }
}

test "a lost round is kept with what counts against its acorns, and a won one isn't" {
  tab = open_quietly("/")
  take_turn(tab, "apples", notch: 16, strength: 20)
  tab.reload()
  expect orders(tab) == ["Sid's apples too short"] and tab.count(css(".rolling")) == 0
  tab.click("Take back")
  tab.reload()
  take_turn(tab, "apples", notch: 16, strength: 66)
  expect awards(tab) == ["Every order in reach"]
  tab.reload()
  expect spots(tab) == [] and aim(tab) == ["notch 5", "strength 40", "Sid's apples"]
  expect saved_acorns(tab, 1) == 1
}

test "a round by eye reopens without the spyglass, and a rolling basket wins once it's reopened" {
  tab = open_quietly("/?puzzle=2")
  tab.click("Spyglass")
  take_turn(tab, "bread", notch: 12, strength: 72)
  tab.click("1. First delivery")
  tab.click("Spyglass")
  launch(tab, notch: 16, strength: 66)
  wait(300ms)
  tab.click("2. No overtaking")
  expect not tab.is_checked("Spyglass") and spots(tab) == [2991]
  take_turn(tab, "honey", notch: 11, strength: 44)
  expect awards(tab).size == 3 and saved_acorns(tab, 1) == 0
  tab.click("1. First delivery")
  expect saved_acorns(tab, 1) == 0
  settle(tab)
  expect spots(tab) == [2185] and saved_acorns(tab, 1) == 2
}

test "two tabs on one puzzle play on separately, and the round that was changed last is kept" {
  (first, second) = (open_quietly("/?puzzle=2"), open_quietly("/?puzzle=2"))
  take_turn(first, "bread", notch: 12, strength: 72)
  take_turn(second, "honey", notch: 11, strength: 44)
  third = open_quietly("/?puzzle=2")
  sent = css(".choice:disabled .weight")
  expect [first, second, third].map(tab => tab.texts(sent).join(", ")) == ["3 kg", "4 kg", "4 kg"]
  third.click("Start over")
  third.reload()
  expect [first, second, third].map(tab => spots(tab).size) == [1, 1, 0]
}
