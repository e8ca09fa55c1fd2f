import test_tabs { BrowserTab, css, open_tab, wait }
import ./helpers { choose, launch, news, open_quietly, orders, places, settle, sliders, take_turn }

with test_tabs

test "a villager's ring is as wide as their reach" {
  tab = open_tab("/")
  expect tab.texts(css(".name")) == ["Sid"]
  expect ["cx", "cy", "r"].map(name => tab.attribute(css(".ring"), name) else "")
    == ["590", "256", "36"]
}

// At notch 5, 5 kg pushed with 40 stops where 291 - 0.425 x + 0.289 x (1 - x / 4000) = 0, which is
// at 1274.5. The cable is 159 + 365 deep there.
test "a pushed basket rolls, and clamps on in its own dip" {
  tab = open_tab("/")
  tab.click("Push")
  wait(500ms)
  expect tab.count(css(".rolling")) == 1
  wait(5s)
  expect tab.count(css(".rolling")) == 0
  expect tab.attribute(css(".rider"), "transform") == "translate(405,229.8)"
  expect (tab.attribute(css("polyline.cable"), "points") else "").contains(" 405,229.8 ")
}

test "a basket clamps on at the same spot on a slow screen and a fast one" {
  tab = open_quietly("/")
  tab.set_frame_rate(each(4, 30, 240))
  take_turn(tab, "apples", notch: 5, strength: 40)
  expect places(tab, ".rider") == ["translate(405,229.8)"]
}

test "a basket in the ring is delivered, but not before it has stopped" {
  tab = open_tab("/")
  expect tab.texts(css(".weight")) == ["5 kg"]
  launch(tab, notch: 16, strength: 66)
  expect sliders(tab) == ["notch 16", "strength 66"]
  expect news(tab) == "There it goes…" and orders(tab) == ["Sid's apples"]
  expect tab.is_disabled("Tighten the line")
  settle(tab)
  expect news(tab) == "Everybody can reach their shopping!"
  expect orders(tab) == ["Sid's apples delivered"]
  expect tab.count(css(".ring.filled")) == 1 and tab.count(css(".happy")) == 1
}

test "a miss says which way it missed, and the winch can't mend it afterward" {
  (notch, strength, miss) = each((1, 55, "too low"), (16, 50, "too short"), (16, 80, "too far"))
  tab = open_tab("/")
  take_turn(tab, "apples", notch, strength)
  expect orders(tab) == ["Sid's apples {miss}"]
  expect news(tab) == "0 of 1 order delivered. Take a basket back, and try again."
  expect tab.count(css(".ring.filled")) == 0 and tab.count(css(".sad")) == 1
  expect tab.count(css(".standing")) == 1 and tab.count(css(".standing.good")) == 0
  expect tab.is_disabled("Tighten the line")
}

// At notch 6 the sag is the bending moment over 20 kg. The bread, 3 kg, stops where
// 1120.2 - 0.425 x + 0.225 x (1 - x / 4000) = 0, at 3026. Alone, it's 378.3 + 221.1 deep there. The
// honey, 4 kg, stops where 336.2 - 0.3885 x + 0.25 x (1 - x / 4000) = 0, at 1463, and adds 71.2 to
// that. The honey itself is 182.9 + 324.8 + 53.4 deep.
test "a second basket is drawn lowering the first, and the cable runs through both" {
  tab = open_tab("/?puzzle=2")
  take_turn(tab, "bread", notch: 6, strength: 71)
  expect places(tab, ".rider") == ["translate(755.2,244.8)"]
  take_turn(tab, "honey", notch: 6, strength: 41)
  expect places(tab, ".rider") == ["translate(755.2,259)", "translate(442.6,237.2)"]
  points = (tab.attribute(css("polyline.cable"), "points") else "").split(' ').list()
  expect points.first() == "150,125" and points.last() == "950,225"
  expect points.has("755.2,259") and points.has("442.6,237.2")
}

test "the dip travels with a rolling basket" {
  tab = open_tab("/")
  launch(tab, notch: 5, strength: 90)
  var seen = Set<Text>()
  for _ in 0..4 {
    wait(300ms)
    place = places(tab, ".rider")[0].replace("translate(", " ").replace(")", " ")
    expect (tab.attribute(css("polyline.cable"), "points") else "").contains(place)
    expect seen.add(place)
  }
}

// Returns the space between each of these and the next one sent, in the picture's units.
fn gaps(tab: BrowserTab, selector: Str) -> List<F64> {
  scale = 1040.0 / tab.bounding_box(css(".sling")).width
  boxes = tab.bounding_boxes(css(selector))
  List.filled_by(boxes.size - 1, i => (boxes[i].x - boxes[i + 1].x - boxes[i + 1].width) * scale)
}

// Between them, these puzzles have every good, a shared basket and a sandbag.
test "baskets that touch are drawn side by side, and so are their outlines" {
  set_time_limit(120s)
  (number, heaviest, count) = each((3, "pumpkin", 3), (4, "apples", 2), (10, "melon", 5))
  tab = open_tab("/?puzzle={number}")
  tab.set_frame_rate(20)
  tab.set_reduced_motion(true)  // Otherwise a basket swings for a moment after it clamps on.

  // A heavier one might not catch up with the first.
  choose(tab, heaviest)
  for _ in 1..count {
    launch(tab, notch: 1, strength: 100)
    settle(tab)
  }

  foreseen = gaps(tab, ".outline")
  expect foreseen.size == count - 1 and foreseen.all(gap => 0.0 <= gap <= 7.0)
  tab.click("Push")
  settle(tab)
  drawn = gaps(tab, ".rider")
  expect drawn.size == count - 1 and drawn.all(gap => 0.0 <= gap <= 4.0)
}

test "the next basket isn't hooked on top of one that blocks the station" {
  (strength, hooked) = each((12, 0), (40, 1))
  tab = open_tab("/?puzzle=2")
  take_turn(tab, "honey", 20, strength)
  expect tab.count(css(".hooked")) == hooked and tab.count(css(".spare")) == 1 - hooked
}

// The basket hangs at 1274.5, 524, as above, and Sid's ring is around 2200, 480.
test "a tag is drawn as far from the ring's middle as the rules say that it is" {
  tab = open_tab("/")
  tab.set_reduced_motion(true)
  take_turn(tab, "apples", notch: 5, strength: 40)
  (tag, ring) = (tab.bounding_box(css(".rider .tag-rim")), tab.bounding_box(css(".ring")))
  centimeters = 5.0 * 1040.0 / tab.bounding_box(css(".sling")).width
  across = (tag.x + tag.width / 2.0 - ring.x - ring.width / 2.0) * centimeters
  down = (tag.y + tag.height / 2.0 - ring.y - ring.height / 2.0) * centimeters
  expect (across.round(), down.round()) == (1275.0 - 2200.0, 524.0 - 480.0)
}

// Only the pumpkin is drawn with an ellipse 15 wide, and only the eggs with one 5 wide.
test "each deck has its own name and wish, and each basket its own shopping" {
  tab = open_tab("/?puzzle=3")
  owners = ["squirrel", "sloth", "owl"]
  expect owners.flat_map(owner => tab.texts(css(".of-{owner} .name"))) == ["Hazel", "Sid", "Otis"]
  for (shape, expected) in [("ellipse[rx='15']", [0, 1, 0]), ("ellipse[rx='5']", [0, 0, 2])] {
    expect owners.map(owner => tab.count(css(".of-{owner} .board ~ g {shape}"))) == expected
    expect owners.map(owner => tab.count(css(".choice:has(.of-{owner}) {shape}"))) == expected
  }
}

test "nobody celebrates before the last basket has settled, and leaves only fall for a win" {
  tab = open_quietly("/?puzzle=2")
  take_turn(tab, "bread", notch: 12, strength: 72)
  expect tab.count(css(".squirrel.hopeful")) == 1 and tab.count(css(".frog.waiting")) == 1
  (strength, happy, leaves) = each((44, 2, 36), (100, 1, 0))
  take_turn(tab, "honey", 11, strength)
  expect tab.count(css(".happy")) == happy and tab.count(css(".standing.good")) == happy
  expect tab.count(css("path[d^='M0 -9q10 9']")) == leaves
}

test "nothing that someone does at random breaks the page" {
  set_time_limit(120s)
  tab = open_tab("/?puzzle={each(1, 4, 10, 14)}")
  tab.run_random_steps(60)
}
