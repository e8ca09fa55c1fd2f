import test_tabs { BrowserTab, css }
import ./helpers { launch, open_quietly, pushes, put, settle, spots, take_turn }

with test_tabs

test "a row shows how its basket was sent, whatever is set afterward, and after a reload" {
  tab = open_quietly("/?puzzle=2")
  expect pushes(tab) == ["", ""]
  take_turn(tab, "bread", notch: 12, strength: 72)
  tab.type("Tighten the line", "3")
  tab.type("Give it a push", "10")
  expect spots(tab) == [2991] and pushes(tab) == ["", "notch 12, strength 72"]
  tab.reload()
  expect pushes(tab) == ["", "notch 12, strength 72"]
}

// The game wrote this before rows had numbers.
test "a market's round from before shows how its basket was sent" {
  tab = open_quietly("/")
  written = `{"choices":{"moves":[{"basket":0,"tension":7,"push":73}],"tension":7,"chosen":1,"push":73,"effort":{"has_taken_back":false,"has_peeked":true}}}`
  tab.store(:local, "treetop-zip.round.market-17", written)
  tab.visit("/?market=17")
  expect spots(tab) == [3130] and pushes(tab) == ["notch 7, strength 73", "", ""]
}

// Returns how far Push is below the top of the panel, which scrolling doesn't change.
fn place_of_push(tab: BrowserTab) -> F64 {
  tab.bounding_box("Push").y - tab.bounding_box(css(".panel")).y
}

// Between them, these have a shared basket, a sandbag, an empty basket and rows of one to four
// lines.
test "on a phone either way up, a row's numbers are clear of its words, and Push stays put" {
  set_time_limit(120s)
  (width, height) = each((390, 800), (844, 390), (320, 568))
  (number, loads): (Int, List<List<Str>>) = each(
    (10, []),
    (
      14,
      [
        ["Fern's berries", "Hazel's apples"],
        ["Otis's eggs", "Otis's bread", "Pip's cheese", "sack 1"],
      ],
    ),
    (12, [["Otis's carrots"], ["Pip's eggs", "Hazel's bread", "sack 1"]]),
  )

  tab = open_quietly("/?puzzle={number}")
  tab.resize(width, height)
  for i, load in loads { put(tab, load, i + 1) }
  before = place_of_push(tab)
  rows = tab.count(css(".berth"))
  for _ in 0..rows {
    launch(tab, notch: 20, strength: 100)
    expect (place_of_push(tab) - before).abs() < 0.5
    settle(tab)
    expect (place_of_push(tab) - before).abs() < 0.5
  }

  expect pushes(tab) == List.filled(rows, "notch 20, strength 100")
  expect not tab.overflows_horizontally(css("html"))
  words = tab.bounding_boxes(css(".order, .weight, .cargo > span, .choice svg"))
  for numbers in tab.bounding_boxes(css(".sent-with")) {
    expect numbers.height >= 12.0 and not words.any(box => box.overlaps(numbers))
  }
}
