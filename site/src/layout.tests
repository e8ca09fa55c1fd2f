// What fits and stays in sight, in windows of every shape. That Push stays put is in steady.tests.
import test_tabs { BoundingBox, BrowserTab, becomes_true, css, open_tab, wait }
import ./helpers { launch, news, open_each_kind_of_row, pushes, put, settle }

with test_tabs

// The pixel to spare is for rounding.
fn fits(box: BoundingBox, window: (Int, Int)) -> Bool {
  box.x >= -1.0
    and box.x + box.width <= F64(window.0) + 1.0
    and box.y >= -1.0
    and box.y + box.height <= F64(window.1) + 1.0
}

fn expect_picture_beside(tab: BrowserTab, control: BoundingBox, window: (Int, Int)) {
  needed = tab.bounding_boxes(css("polyline.cable, .ring, .news"))
  expect needed.size == 7 and needed.all(box => fits(box, window))
  expect not control.overlaps(tab.bounding_box(css(".stage")))
}

test "on a phone on its side, the cable stays in sight while you scroll to Push and the spyglass" {
  window = (844, 390)
  tab = open_tab("/?puzzle=10")
  tab.resize(window.0, window.1)
  for control in ["Push", "Spyglass"] {
    while not fits(tab.bounding_box(control), window) {
      before = tab.bounding_box(control)
      tab.scroll_by(css(".sling"), 0.0, 100.0)
      expect becomes_true(2s, () => tab.bounding_box(control) != before)
    }

    expect_picture_beside(tab, tab.bounding_box(control), window)
  }
}

// Puzzle 10 has the longest panel, and the news that it opens with is the longest too.
test "in a window of any shape, the picture is in sight whenever a control in the panel is" {
  set_time_limit(120s)
  window = each(
    (844, 390),
    (568, 320),
    (667, 375),
    (932, 430),
    (1280, 400),
    (800, 600),
    (810, 580),
    (1024, 580),
    (1366, 650),
    (390, 660),
    (820, 1100),
  )

  tab = open_tab("/?puzzle=10")
  tab.resize(window.0, window.1)
  expect not tab.overflows_horizontally(css("html"))
  selector = css(".panel :is(input, button)")
  var reached = Set<Int>()
  loop {
    (controls, stage) = (tab.bounding_boxes(selector), tab.bounding_box(css(".stage")))
    for i, control in controls {
      if fits(control, window) and not control.overlaps(stage) {
        expect_picture_beside(tab, control, window)
        reached.add(i)
      }
    }

    tab.scroll_by(css(".sling"), 0.0, 90.0)
    if not becomes_true(1s, () => tab.bounding_boxes(selector) != controls) { break }
  }

  expect reached.size == 11
}

test "on a phone, a nameplate is high enough to read, and hides no other, nor any wish" {
  set_time_limit(120s)
  window = each((390, 800), (360, 740), (844, 390))
  tab = open_tab("/")
  tab.resize(window.0, window.1)
  for number in 1..=14 {
    tab.visit("/?puzzle={number}")
    (plates, names) = (tab.bounding_boxes(css(".nameplate")), tab.bounding_boxes(css(".name")))
    signs = plates + tab.bounding_boxes(css(".board"))
    expect not plates.is_empty() and signs.all(sign => fits(sign, window))
    for i, plate in plates {
      expect plate.height >= 11.0 and names[i].width <= plate.width
      expect signs.count(sign => sign.overlaps(plate)) == 1
    }
  }
}

// Puzzle 14 has the most to pack, and the news of a refusal in it is the longest there is.
test "on a phone either way up, the cable, the news and the item in hand stay in sight as you pack" {
  set_time_limit(120s)
  window = each((390, 800), (390, 660), (320, 568), (844, 390), (932, 430), (667, 375), (568, 320))
  tab = open_tab("/?puzzle=14")
  tab.set_reduced_motion(true)
  tab.resize(window.0, window.1)
  put(tab, ["sack 1", "sack 2", "sack 3", "Hazel's apples"], 4)
  expect news(tab).starts_with("No room") and not tab.overflows_horizontally(css("html"))
  tab.press_in("Move Pip's cheese", "space")
  for key in ["down", "up"] {
    for _ in 0..8 {
      tab.press(key)
      wait(100ms)
      held = tab.bounding_box(css(":focus"))
      expect fits(held, window) and not held.overlaps(tab.bounding_box(css(".stage")))
      expect tab.bounding_boxes(css("polyline.cable, .ring, .news")).all(box => fits(box, window))
    }
  }
}

test "the picture that stays at the top of a narrow window doesn't hide the focused basket" {
  tab = open_tab("/?puzzle=10")
  tab.resize(640, 700)
  tab.focus("Spyglass")
  for _ in 0..6 { tab.press("shift+tab") }
  expect tab.texts(css(":focus .order")) == ["Pip's berries", "Sid's eggs"]
  expect not tab.bounding_box(css(":focus")).overlaps(tab.bounding_box(css(".stage")))
}

test "every control is in sight when Tab reaches it, in a window of any shape" {
  set_time_limit(120s)
  (width, height) = each((320, 480), (390, 660), (640, 700), (790, 800), (740, 360), (1280, 500))
  tab = open_tab("/?puzzle={each(10, 14)}")
  tab.resize(width, height)
  tab.focus("How to play")
  for (key, last) in [("tab", "Spyglass"), ("shift+tab", "1. First delivery")] {
    while not tab.is_focused(last) {
      tab.press(key)
      control = tab.bounding_box(css(":focus"))
      expect 0.0 < control.y + control.height / 2.0 < F64(height)
      expect not control.overlaps(tab.bounding_box(css(".stage")))
    }
  }
}

test "on a phone, every link on the trail is in sight, and wide enough to tap" {
  (width, height) = each((390, 800), (320, 480), (844, 390), (568, 320))
  tab = open_tab("/")
  tab.resize(width, height)
  links = tab.bounding_boxes(css("nav a"))
  expect links.size == 15 and links.all(link => link.width >= 28.0)
  expect links.all(link => link.x >= 0.0 and link.x + link.width <= F64(width))
  expect links.all(link => link.y >= 0.0 and link.y + link.height <= F64(height))
}

test "on a phone either way up, a row's numbers and button have room" {
  set_time_limit(120s)
  tab = open_each_kind_of_row()
  rows = tab.count(css(".berth"))
  for _ in 0..rows {
    launch(tab, notch: 20, strength: 100)
    settle(tab)
  }

  expect pushes(tab) == List.filled(rows, "notch 20, strength 100")
  expect not tab.overflows_horizontally(css("html"))
  words = tab.bounding_boxes(css(".order, .weight, .cargo > span, .choice svg"))
  for numbers in tab.bounding_boxes(css(".sent-with")) {
    expect numbers.height >= 12.0 and not words.any(box => box.overlaps(numbers))
  }

  taken = words + tab.bounding_boxes(css(".sent-with"))
  buttons = tab.bounding_boxes(css(".bring-back"))
  expect buttons.size == rows and buttons.all(button => {
    button.width >= 28.0 and button.height >= 28.0 and not taken.any(box => box.overlaps(button))
  })
}
