import test_tabs { css, open_tab, wait }
import ./helpers { choose, open_quietly, orders, places, set_sliders, settle, solve, take_turn }
import ./rules/level
import ./rules/village

with test_tabs

test "the spyglass shows where every basket will really end up" {
  set_time_limit(120s)
  tab = open_tab("/?puzzle=3")
  take_turn(tab, "eggs", notch: 3, strength: 68)
  choose(tab, "pumpkin")
  set_sliders(tab, notch: 6, strength: 37)
  expect tab.texts(css(".forecast"))
    == ["After this push: Sid's pumpkin in reach, Otis's eggs in reach."]
  expect tab.count(css(".ring.promised")) == 2 and tab.count(css(".ring.filled")) == 0
  (before, foreseen) = (places(tab, ".rider"), places(tab, ".outline"))
  line = tab.attribute(css(".outlines polyline"), "points") else panic("no cable is outlined")
  tab.click("Push")
  settle(tab)
  expect tab.attribute(css("polyline.cable"), "points") == line
  expect places(tab, ".rider") == foreseen and foreseen[0] != before[0]
}

test "with the spyglass off, only a try that was taken back is outlined" {
  tab = open_tab("/")
  expect tab.count(css(".outline")) == 1
  tab.click("Spyglass")
  expect tab.count(css(".outline")) == 0
  take_turn(tab, "apples", notch: 5, strength: 40)
  tab.click("Take back")
  tab.type("Give it a push", "90")
  expect places(tab, ".outline") == ["translate(405,229.8)"]
  tab.click(each("Push", "Start over"))
  expect tab.count(css(".outline")) == 0
  tab.reload()
  expect not tab.is_checked("Spyglass")
}

test "the outline of the last try is where it ended, even if the winch was worked afterward" {
  tab = open_quietly("/?puzzle=3")
  tab.click("Spyglass")
  take_turn(tab, "eggs", notch: 3, strength: 68)
  ended = places(tab, ".rider")
  tab.type("Tighten the line", "20")
  tab.click("Take back")
  expect tab.texts(css(".forecast")) == ["The outline shows where your last try ended."]
  expect places(tab, ".outline") == ended
}

test "a basket that's taken back while it rolls leaves no outline, since it never stopped" {
  tab = open_tab("/")
  tab.click("Spyglass")
  tab.click("Push")
  wait(300ms)
  tab.click("Take back")
  expect tab.count(css(".outline")) == 0
  expect tab.texts(css(".forecast")) == ["You're playing by eye."]
}

test "the forecast for a sandbag that goes first says so" {
  tab = open_tab("/?puzzle=6")
  choose(tab, "Sandbag")
  expect tab.texts(css(".forecast")) == ["After this push: only the sandbag on the line."]
}

test "a ring that only an outline has reached holds no real tag" {
  tab = open_quietly("/?puzzle=10")
  take_turn(tab, "bread", notch: 13, strength: 79)
  take_turn(tab, "melon", notch: 14, strength: 77)
  take_turn(tab, "berries", notch: 4, strength: 34)
  tab.type("Tighten the line", "8")
  expect orders(tab)[1] == "Hazel's melon too high"
  expect tab.count(css(".ring.of-squirrel.promised")) == 1
  expect tab.count(css(".sling .tag.of-squirrel")) == 1
  expect tab.count(css(".outline .of-squirrel")) == 1
}

// Between them, these puzzles have every villager, a shared basket and a sandbag.
test "an outline says whose it is, and is drawn with no part of a real basket" {
  set_time_limit(120s)
  (number, is_by_eye) = (each(4, 10), each(false, true))
  made = village.puzzles[number - 1]
  tab = open_quietly("/?puzzle={number}")
  solve(tab, made)
  if is_by_eye { tab.click("Spyglass") }
  tab.click("Take back")
  for i, move in made.solution {
    outline = ":nth-child({i + 1} of .outline)"
    owners = made.level.contents(move.basket).map(order => order.platform.villager)
    for villager in level.Villager.all {
      expect tab.count(css("{outline} .of-{villager.name}")) == owners.count(it => it == villager)
    }
  }

  for part in [".tag", ".tag-rim", ".wicker", ".pulley", "circle"] {
    expect tab.count(css(".rider {part}")) > 0 and tab.count(css(".outline {part}")) == 0
  }
}
