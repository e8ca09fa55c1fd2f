import test_tabs { css, open_tab }
import ./helpers { news, open_quietly, put, take_turn }

with test_tabs

test "following the solution in the hint wins the puzzle" {
  set_time_limit(120s)
  tab = open_quietly("/?puzzle={each(1..=10)}")
  tab.click("Hint")
  tab.click("Show me a whole solution")
  steps = tab.texts(css("ol li"))
  tab.click("Back to the cable")
  for step in steps {
    // A step reads like "At notch 16, push Sid's apples with strength 66."
    parts = step.replace(",", "").replace(".", "").split(' ').list()
    basket = if parts[5] == "sandbag" { "Sandbag" } else { "{parts[4]} {parts[5]}" }
    (some(notch), some(strength)) =
      (parts[2].to_int(), parts[parts.size - 1].to_int()) else panic("no numbers")
    take_turn(tab, basket, notch, strength)
  }

  expect news(tab) == "Everybody can reach their shopping!"
}

test "following the solution in the hint packs a puzzle, and wins it" {
  set_time_limit(120s)
  tab = open_quietly("/?puzzle={each(11..=14)}")
  tab.click("Hint")
  tab.click("Show me a whole solution")
  steps = tab.texts(css("ol li"))
  tab.click("Back to the cable")
  for step in steps {
    numbers = step.replace(",", "").replace(".", "").words().list().filter_map(it => it.to_int())
    if step.starts_with("At notch") {
      take_turn(tab, "Basket {numbers[1]}", numbers[0], numbers[2])
    }

    // This reads like "Put Otis's eggs, Otis's bread and 2 sacks of sand in basket 1."
    load = step.strip_prefix("Put ")?.cut_text(" in basket").0 else continue
    for name in load.replace(" and ", ", ").split_text(", ") {
      sacks = if name.ends_with("of sand") { numbers[0] } else { 0 }
      items = if sacks > 0 { List.filled_by(sacks, i => "sack {i + 1}") } else { [name] }
      for item in items { put(tab, [item], numbers[numbers.size - 1]) }
    }
  }

  expect news(tab) == "Everybody can reach their shopping!"
}

test "a solution says how to pack every basket, and the rules explain packing" {
  tab = open_tab("/?puzzle=14")
  tab.click("Hint")
  tab.click("Show me a whole solution")
  expect tab.texts(css("ol li"))[..5] == [
    "Put Otis's eggs, Otis's bread and 2 sacks of sand in basket 1.",
    "Put Fern's berries and Hazel's apples in basket 2.",
    "Put Pip's cheese in basket 3.",
    "Leave basket 4 empty.",
    "At notch 10, push basket 1 with strength 95.",
  ]

  tab.click("Back to the cable")
  tab.click("How to play")
  expect tab.is_visible(
    "A basket holds up to 10 kg, besides its own 1 kg. A sack of sand weighs 3 kg."
  )
}

test "the rules mention bringing a basket back" {
  tab = open_tab("/")
  tab.click("How to play")
  expect tab.texts(css("dialog li")).count(rule => rule.contains("“Bring back” button")) == 1
}

test "the rules say that a swipe doesn't push while the page is pinched larger" {
  tab = open_tab("/")
  tab.click("How to play")
  expect tab.has_text(css("dialog"), "pinched larger, a finger's swipe only moves the view")
}

test "the game's keys do nothing while the rules are open" {
  tab = open_tab("/")
  tab.click("How to play")
  tab.press("p")
  tab.press("escape")
  expect tab.count(css(".rider")) == 0
  tab.press("p")
  expect tab.count(css(".rider")) == 1
}

test "going back with a solution open doesn't give away another puzzle's" {
  tab = open_tab("/?puzzle=10")
  tab.click("1. First delivery")
  tab.click("Hint")
  tab.click("Show me a whole solution")
  expect tab.texts(css("ol li")) == ["At notch 16, push Sid's apples with strength 66."]
  tab.back()
  expect tab.texts(css("ol li")) == []
}
