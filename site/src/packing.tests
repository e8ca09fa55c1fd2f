import test_tabs { BoundingBox, BrowserTab, css, wait }
import ./helpers {
  awards, items_in, launch, list_in, news, open_phone, open_quietly, orders, places, put, settle,
  shelf, sliders, spots, take_turn, weights,
}

with test_tabs

test "a basket isn't overfilled, and nothing is pushed or forecast while an order is on the shelf" {
  tab = open_quietly("/?puzzle=11")
  expect shelf(tab) == ["Fern's honey", "Sid's apples", "Otis's melon"]
  expect weights(tab) == ["1 kg", "1 kg"]
  expect news(tab) == "Still to pack: Fern's honey, Sid's apples and Otis's melon."
  put(tab, ["Otis's melon", "Sid's apples", "Fern's honey"], 1)
  expect weights(tab) == ["11 kg", "1 kg"] and shelf(tab) == ["Fern's honey"]
  expect news(tab)
    == "No room for Fern's honey: basket 1 holds at most 10 kg. Still to pack: Fern's honey."
  tab.click("Push")
  tab.press("p")
  tab.point_at(css(".sling"), 500.0, 300.0)
  tab.pointer_down()
  tab.point_at(css(".sling"), 300.0, 300.0)
  tab.pointer_up()
  expect spots(tab) == [] and places(tab, ".outline") == []
  expect news(tab).ends_with("Still to pack: Fern's honey.")
  expect tab.texts(css(".forecast")) == ["It shows nothing until every order is packed."]
  put(tab, ["Fern's honey"], 2)
  expect news(tab).starts_with("Set the line") and places(tab, ".outline").size == 1
}

test "the news forgets a refusal at the next change, and a blocked station doesn't hide the shelf" {
  tab = open_quietly("/?puzzle=12")
  put(tab, ["Hazel's bread", "Pip's eggs", "Otis's carrots", "sack 1", "sack 2"], 2)
  expect news(tab).starts_with("No room for the sand: basket 2 holds at most 10 kg. Set the line")
  tab.press("up")
  expect news(tab).starts_with("Set the line")
  expect tab.texts(css(".forecast")) == ["After this push: no shopping on the line."]
  take_turn(tab, "Basket 1", notch: 20, strength: 1)
  put(tab, ["Pip's eggs"], 0)
  expect news(tab)
    == "That one is blocking the station. Take it back, and push harder. Still to pack: Pip's eggs."
}

test "the outline of the last try stays where it ended, however the baskets are repacked" {
  tab = open_quietly("/?puzzle=11")
  tab.click("Spyglass")
  put(tab, ["Otis's melon"], 1)
  put(tab, ["Fern's honey", "Sid's apples"], 2)
  take_turn(tab, "Basket 1", notch: 10, strength: 84)
  tab.click("Take back")
  put(tab, ["Sid's apples"], 1)
  expect spots(tab, of: ".outline") == [3010] and weights(tab) == ["11 kg", "4 kg"]
  tab.reload()
  expect spots(tab, of: ".outline") == [3010] and weights(tab) == ["11 kg", "4 kg"]
  tab.click("Spyglass")
  expect spots(tab, of: ".outline") == [2665]
  put(tab, ["Otis's melon"], 0)
  expect spots(tab, of: ".outline") == []
  tab.click("Spyglass")
  expect spots(tab, of: ".outline") == [3010]
}

test "packing day can be won by eye, unless the spyglass saw the first item packed" {
  tab = open_quietly("/?puzzle=11")
  is_by_eye = each(true, false)
  if is_by_eye { tab.click("Spyglass") }
  put(tab, ["Otis's melon"], 1)
  if not is_by_eye { tab.click("Spyglass") }
  put(tab, ["Fern's honey", "Sid's apples"], 2)
  expect weights(tab) == ["7 kg", "8 kg"] and shelf(tab) == []
  take_turn(tab, "Basket 1", notch: 10, strength: 84)
  take_turn(tab, "Basket 2", notch: 13, strength: 48)
  expect spots(tab) == [3010, 1466]
  expect awards(tab).size == if is_by_eye { 3 } else { 2 }
  expect awards(tab).has("Judged by eye") == is_by_eye
}

test "sand can be added between pushes, and taking back returns it to the shelf" {
  set_time_limit(120s)
  tab = open_quietly("/?puzzle=12")
  for i, item in ["Otis's carrots", "Pip's eggs", "Hazel's bread"] { put(tab, [item], i + 1) }
  launch(tab, notch: 14, strength: 78)
  put(tab, ["sack 1"], 2)
  expect tab.count(css(".rolling")) == 1 and weights(tab) == ["3 kg", "2 kg", "3 kg"]
  expect news(tab) == "Nothing can be moved while a basket rolls. There it goes…"
  settle(tab)
  expect items_in(tab, 1) == [] and not tab.is_visible("Move Otis's carrots")
  put(tab, ["sack 1", "sack 2", "sack 3"], 2)
  expect weights(tab) == ["3 kg", "11 kg", "3 kg"] and spots(tab) == [3354]
  if each(false, true) {
    tab.click("Take back")
    expect spots(tab) == [] and shelf(tab) == ["Sand", "Sand", "Sand"]
    expect sliders(tab) == ["notch 14", "strength 78"]
    expect tab.texts(css(".choice[aria-pressed=true] > span")) == ["Basket 1 3 kg"]
    expect tab.is_visible("Move Otis's carrots")
  } else {
    take_turn(tab, "Basket 2", notch: 10, strength: 80)
    take_turn(tab, "Basket 3", notch: 5, strength: 18)
    expect spots(tab) == [3354, 2616, 1456] and awards(tab).has("No basket taken back")
    expect tab.texts(css(".cargo span:not(.order, .standing)")) == ["3 sacks of sand"]
  }
}

test "Sid's big shop has to be split, and the cheese only arrives if it goes before the pumpkin" {
  set_time_limit(120s)
  tab = open_quietly("/?puzzle=13")
  put(tab, ["Otis's eggs"], 1)
  put(tab, ["Sid's pumpkin", "Pip's cheese"], 3)
  expect shelf(tab) == ["Sid's apples", "Pip's cheese"] and items_in(tab, 3) == ["Sid's pumpkin"]
  put(tab, ["Pip's cheese", "Sid's apples"], 2)
  take_turn(tab, "Basket 1", notch: 6, strength: 70)
  if each(false, true) {
    take_turn(tab, "Basket 2", notch: 10, strength: 63)
    take_turn(tab, "Basket 3", notch: 12, strength: 43)
    expect spots(tab) == [3188, 2072, 1848] and awards(tab).size == 2
  } else {
    take_turn(tab, "Basket 3", notch: 10, strength: 65)
    take_turn(tab, "Basket 2", notch: 12, strength: 60)
    expect spots(tab) == [3188, 2074, 1854] and awards(tab) == []
    expect orders(tab).filter(line => not line.ends_with("delivered")) == ["Pip's cheese too short"]
  }
}

test "a packing outlasts a reload, an empty basket has to go too, and sand may stay behind" {
  set_time_limit(120s)
  tab = open_quietly("/?puzzle=14")
  put(tab, ["Otis's eggs", "Otis's bread", "sack 1", "sack 2"], 1)
  tab.reload()
  expect items_in(tab, 1) == ["Otis's eggs", "Otis's bread", "Sand", "Sand"]
  expect weights(tab) == ["10 kg", "1 kg", "1 kg", "1 kg"]
  put(tab, ["Fern's berries", "Hazel's apples"], 2)
  put(tab, ["Pip's cheese"], 3)
  take_turn(tab, "Basket 1", notch: 10, strength: 95)
  take_turn(tab, "Basket 2", notch: 6, strength: 49)
  take_turn(tab, "Basket 3", notch: 20, strength: 39)
  expect awards(tab) == [] and tab.attribute("Push", "aria-disabled") != "true"
  take_turn(tab, "Basket 4", notch: 5, strength: 30)
  expect spots(tab) == [3156, 2184, 1026, 806] and awards(tab).size == 2 and shelf(tab) == ["Sand"]
  tab.click("On to the market")
  expect tab.texts(css("nav [aria-current=page]")) == ["Market"]
}

test "starting over returns everything to the shelf, even an item that's in hand" {
  tab = open_quietly("/?puzzle=11")
  put(tab, ["Otis's melon", "Sid's apples"], 1)
  tab.click("Move Sid's apples")
  tab.press("r")
  expect tab.count(css(".items [aria-pressed=true]")) == 0
  if each(false, true) { tab.reload() }
  expect shelf(tab) == ["Fern's honey", "Sid's apples", "Otis's melon"]
  expect weights(tab) == ["1 kg", "1 kg"]
}

test "what's dropped on a basket that has gone stays where it was, and the news says why" {
  tab = open_quietly("/?puzzle=12")
  for i, item in ["Otis's carrots", "Pip's eggs", "Hazel's bread"] { put(tab, [item], i + 1) }
  take_turn(tab, "Basket 1", notch: 14, strength: 78)
  expect tab.screen().contains("Dropped Hazel's bread, 1 of 1 in basket 3.")
  item = each("sack 1", "Hazel's bread")
  if each(false, true) { tab.drag("Move {item}", list_in(1)) } else { put(tab, [item], 1) }
  expect weights(tab) == ["3 kg", "2 kg", "3 kg"]
  expect news(tab).starts_with("That basket has already gone. It has clamped on.")
}

test "an item in hand goes with its basket, if that's pushed" {
  tab = open_quietly("/?puzzle=12")
  for i, item in ["Otis's carrots", "Pip's eggs", "Hazel's bread"] { put(tab, [item], i + 1) }
  tab.press_in("Move Otis's carrots", "space")
  for key in ["down", "p"] { tab.press(key) }
  settle(tab)
  expect tab.count(css(".lifted")) == 0 and orders(tab)[0].starts_with("Otis's carrots")
  put(tab, ["sack 1"], 2)
  expect weights(tab) == ["3 kg", "5 kg", "3 kg"]
}

const where_items_go = "Items go on a basket's row, or on the shelf."

fn middle(box: BoundingBox) -> (F64, F64) { (box.x + box.width / 2.0, box.y + box.height / 2.0) }

// Drags an item with the mouse to a point in the window.
fn hold_at(tab: BrowserTab, item: Str, point: (F64, F64)) {
  tab.hover("Move {item}")
  tab.pointer_down()
  stage = tab.bounding_box(css(".stage"))
  for short in [8.0, 0.0] {
    tab.point_at(css(".stage"), point.0 - stage.x - short, point.1 - stage.y)
  }
}

fn drop_at(tab: BrowserTab, item: Str, point: (F64, F64)) {
  hold_at(tab, item, point)
  tab.pointer_up()
  wait(500ms)
}

test "an item that's let go on the picture stays where it was, and the news says where items go" {
  set_time_limit(120s)
  (width, height) = each((1280, 900), (1920, 1080))
  tab = open_quietly("/?puzzle=12")
  tab.resize(width, height)
  drop_at(tab, "Pip's eggs", middle(tab.bounding_boxes(css(".spare"))[1]))
  expect shelf(tab).has("Pip's eggs") and weights(tab) == ["1 kg", "1 kg", "1 kg"]
  expect news(tab).starts_with(where_items_go)
  drop_at(tab, "Pip's eggs", middle(tab.bounding_boxes(css(".berth"))[1]))
  expect weights(tab) == ["1 kg", "2 kg", "1 kg"] and news(tab).starts_with("Still to pack")
  for box in [tab.bounding_boxes(css(".spare"))[2], tab.bounding_box(css(".sling"))] {
    drop_at(tab, "Pip's eggs", middle(box))
    expect items_in(tab, 2) == ["Pip's eggs"] and news(tab).starts_with(where_items_go)
    tab.press("up")
    expect news(tab).starts_with("Still to pack")
  }

  tab.reload()
  expect items_in(tab, 2) == ["Pip's eggs"] and weights(tab) == ["1 kg", "2 kg", "1 kg"]
}

test "an item that's let go on the picture costs no acorn, and leaves no round to come back to" {
  tab = open_quietly("/?puzzle=11")
  drop_at(tab, "Otis's melon", middle(tab.bounding_boxes(css(".spare"))[1]))
  expect tab.stored(:local, "treetop-zip.round.puzzle-11") is none
  tab.click("Spyglass")
  put(tab, ["Otis's melon"], 1)
  put(tab, ["Fern's honey", "Sid's apples"], 2)
  take_turn(tab, "Basket 1", notch: 10, strength: 84)
  take_turn(tab, "Basket 2", notch: 13, strength: 48)
  expect awards(tab).size == 3
}

test "off the rows, only the shelf takes a drop, and a refused drop doesn't upset the next click" {
  set_time_limit(120s)
  tab = open_quietly("/?puzzle=12")
  tab.resize(1280, 900)
  put(tab, ["Pip's eggs"], 2)
  drop_at(tab, "Pip's eggs", middle(tab.bounding_box("Push")))
  expect items_in(tab, 2) == ["Pip's eggs"] and spots(tab) == []
  expect news(tab).starts_with(where_items_go)
  drop_at(tab, "Pip's eggs", middle(tab.bounding_box(css("#tension"))))
  expect shelf(tab).has("Pip's eggs") and sliders(tab)[0] == "notch 5"
  drop_at(tab, "Pip's eggs", middle(tab.bounding_box(css(".sling"))))
  expect shelf(tab).has("Pip's eggs") and news(tab).starts_with(where_items_go)
  put(tab, ["Pip's eggs"], 3)
  expect items_in(tab, 3) == ["Pip's eggs"] and news(tab).starts_with("Still to pack")
}

// Returns 0 if the eggs are on the shelf, or else their basket's number.
fn place_of_eggs(tab: BrowserTab) -> Int { weights(tab).find("2 kg").map(row => row + 1) else 0 }

// On an upright phone that has been scrolled, the picture hides the shelf and part of a row.
test "wherever an item is let go, it lands in no basket but the one whose row is seen there" {
  set_time_limit(120s)
  (width, height, scrolled) = each((1280, 900, 0.0), (390, 800, 420.0), (844, 390, 330.0))
  part = each(".berth", ".shelf, .stage, #push, #send")
  tab = open_quietly("/?puzzle=12")
  tab.set_reduced_motion(true)
  tab.resize(width, height)
  put(tab, ["Pip's eggs"], 2)
  tab.scroll_by(css(".sling"), 0.0, scrolled + tab.bounding_box(css("html")).y)
  wait(500ms)
  points = tab.bounding_boxes(css(part)).flat_map(box => {
    (x, y) = middle(box)
    foot = box.y + box.height
    [(x, y), (box.x + 9.0, box.y + 3.0), (box.x + box.width - 9.0, foot - 3.0), (x, foot + 2.5)]
  })

  for (x, y) in points.filter(point => 0.0 < point.1 < F64(height)) {
    before = place_of_eggs(tab)
    hold_at(tab, "Pip's eggs", (x, y))
    pointer = BoundingBox { x, y, width: 0.1, height: 0.1 }
    is_on_picture = tab.bounding_box(css(".stage")).overlaps(pointer)
    row = tab.bounding_boxes(css(".shelf, .berth")).find_where(box => box.overlaps(pointer))
    tab.pointer_up()
    wait(100ms)
    after = place_of_eggs(tab)
    if is_on_picture {
      expect after == before and news(tab).starts_with(where_items_go)
    } else if row is some(place) {
      expect after == place
    } else {
      expect after == before or after == 0
    }
  }
}

type Way = drag | click | finger | tap | keys

fn middle_of(tab: BrowserTab, target: Str) -> (F64, F64) {
  (box, panel) = (tab.bounding_box(target), tab.bounding_box(css(".packer")))
  (box.x + box.width / 2.0 - panel.x, box.y + box.height / 2.0 - panel.y)
}

// The pointer goes to where a basket's button, or the shelf, was before the item was picked up.
fn carry(tab: BrowserTab, way: Way, item: Str, basket: Int) {
  (handle, packer) = ("Move {item}", css(".packer"))
  (x, y) = middle_of(tab, handle)
  (to_x, to_y) = middle_of(
    tab,
    if basket == 0 { list_in(0) } else { css(".choice", showing: "Basket {basket}") },
  )
  path = [0.25, 0.5, 0.75, 1.0].map(part => (x + (to_x - x) * part, y + (to_y - y) * part))
  match way {
    :drag => {
      tab.point_at(packer, x, y)
      tab.pointer_down()
      for (across, down) in path { tab.point_at(packer, across, down) }
      tab.pointer_up()
    }
    :click => {
      tab.click(handle)
      tab.point_at(packer, to_x, to_y)
      tab.pointer_down()
      tab.pointer_up()
    }
    :finger => {
      tab.finger_down(packer, x, y)
      for (across, down) in path { tab.finger_move(packer, across, down) }
      tab.finger_up()
    }
    :tap => {
      tab.tap(handle)
      tab.finger_down(packer, to_x, to_y)
      tab.finger_up()
    }
    :keys => {
      key = if to_y > y { "down" } else { "up" }
      tab.press_in(handle, "space")
      arrival = if basket == 0 { " in the shelf." } else { " in basket {basket}." }
      for _ in 0..10 {
        tab.press(key)
        if tab.screen().contains(arrival) { break }
      }

      tab.press("space")
      expect tab.is_focused(handle)
    }
  }

  wait(500ms)
}

// The shelf loses a row on the way, and the sack passes over a basket whose row is full.
test "an item goes where it's put, by mouse, by touch or by keys, and nothing else changes" {
  set_time_limit(120s)
  way = Way.all[each(0..Way.all.size)]
  tab = open_phone("/?puzzle=14", 390, 1100, has_touch: way is :finger | :tap)
  for (item, basket, expected) in [
    ("Otis's eggs", 2, "1 2 1 1"),
    ("Otis's bread", 2, "1 4 1 1"),
    ("sack 2", 3, "1 4 4 1"),
    ("Otis's eggs", 4, "1 3 4 2"),
    ("sack 2", 1, "4 3 1 2"),
    ("Otis's bread", 0, "4 1 1 2"),
  ] {
    carry(tab, way, item, basket)
    expect weights(tab).join(" ").replace(" kg", "") == expected
  }

  expect sliders(tab) == ["notch 5", "strength 40"]
  expect tab.texts(css(".choice[aria-pressed=true] > span")) == ["Basket 1 4 kg"]
}

// Only the eggs are drawn with an ellipse 5 wide, and they have two.
test "the picture and the forecast show each basket's goods, sand and tags, as items come and go" {
  set_time_limit(120s)
  tab = open_quietly("/?puzzle=14")
  expect tab.texts(css(".spare .numeral")) == ["1", "2", "3", "4"]
  expect tab.count(css(".spare .wicker")) == 8 and tab.count(css(".spare :is(.tag, .sack)")) == 0
  put(tab, ["Pip's cheese", "Fern's berries", "Otis's eggs", "Otis's bread", "sack 3"], 1)
  put(tab, ["Hazel's apples"], 2)
  owners = ["mouse", "frog", "squirrel", "owl"]
  for (item, basket, sacks, eggs, tags) in [
    ("sack 1", 2, 1, 2, [1, 1, 0, 1]),
    ("Otis's bread", 3, 1, 2, [1, 1, 0, 1]),
    ("sack 3", 0, 0, 2, [1, 1, 0, 1]),
    ("Hazel's apples", 1, 0, 2, [1, 1, 1, 1]),
    ("Otis's eggs", 4, 0, 0, [1, 1, 1, 0]),
  ] {
    put(tab, [item], basket)
    expect tab.count(css(".hooked .ballast")) == sacks
    expect tab.count(css(".hooked ellipse[rx='5']")) == eggs
    expect owners.map(owner => tab.count(css(".hooked .tag.of-{owner}"))) == tags
    expect owners.map(owner => tab.count(css(".outline .of-{owner}"))) == tags
  }
}

test "however full a basket is, nothing in it is drawn wider than the room that it has" {
  set_time_limit(120s)
  (number, items): (Int, List<Str>) = each(
    (13, ["Sid's pumpkin", "Otis's eggs"]),
    (11, ["Otis's melon", "Sid's apples"]),
    (14, ["Fern's berries", "Otis's eggs", "Otis's bread", "sack 1", "sack 2"]),
  )

  tab = open_quietly("/?puzzle={number}")
  put(tab, items, 1)
  scale = 0.8 * tab.bounding_box(css(".sling")).width / 1040.0
  (box, pulley) =
    (tab.bounding_boxes(css(".spare"))[0], tab.bounding_boxes(css(".spare .pulley"))[0])
  middle = pulley.x + pulley.width / 2.0
  expect middle - box.x <= 22.0 * scale and box.x + box.width - middle <= 22.0 * scale
}
