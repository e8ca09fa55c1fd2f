// The steps and the questions that the page tests share.
import test_tabs { BrowserTab, css, open_blank_tab, open_tab, wait }
import ./rules/puzzle { Move, Puzzle }
import ./words

// Sound would move a test to a real browser, and more frames would only make it slower.
pub fn open_quietly(address: Str) -> BrowserTab {
  tab = open_tab(address)
  tab.set_frame_rate(20)
  if tab.is_visible("Turn sound off") { tab.click("Turn sound off") }
  tab
}

// The look has larger words on a touch screen, which has to be there before the page loads.
pub fn open_phone(address: Str, width: Int, height: Int, has_touch: Bool = true) -> BrowserTab {
  tab = open_blank_tab()
  if has_touch { tab.add_touch_screen() }
  tab.set_frame_rate(20)
  tab.resize(width, height)
  tab.visit(address)
  tab
}

pub fn choose(tab: BrowserTab, basket: Str) { tab.click(css(".choice", showing: basket)) }

pub fn set_sliders(tab: BrowserTab, notch: Int, strength: Int) {
  tab.type("Tighten the line", "{notch}")
  tab.type("Give it a push", "{strength}")
}

// Sends the chosen basket, and doesn't wait for it.
pub fn launch(tab: BrowserTab, notch: Int, strength: Int) {
  set_sliders(tab, notch, strength)
  tab.click("Push")
}

pub fn settle(tab: BrowserTab) {
  while tab.count(css(".rolling")) > 0 { wait(500ms) }
}

pub fn take_turn(tab: BrowserTab, basket: Str, notch: Int, strength: Int) {
  choose(tab, basket)
  launch(tab, notch, strength)
  settle(tab)
}

// Packs the baskets as the solution does, unless they come packed.
pub fn pack_as_hinted(tab: BrowserTab, puzzle: Puzzle) {
  wanted = puzzle.level.orders
  for i, place in puzzle.solution[0].packing else [] {
    item = wanted.get(i).map(words.order_name) else "sack {i - wanted.size + 1}"
    if place is some(basket) { put(tab, [item], basket + 1) }
  }
}

// Gets a move of the solution ready, and leaves Push to the caller.
pub fn aim_as_hinted(tab: BrowserTab, puzzle: Puzzle, move: Move) {
  name: Text = if puzzle.level.comes_packed {
    puzzle.level.contents(move.basket).first().map(words.order_name) else "Sandbag"
  } else {
    "Basket {move.basket + 1}"
  }

  choose(tab, name)
  set_sliders(tab, move.tension, move.push)
}

pub fn solve(tab: BrowserTab, puzzle: Puzzle) {
  pack_as_hinted(tab, puzzle)
  for move in puzzle.solution {
    aim_as_hinted(tab, puzzle, move)
    tab.click("Push")
    settle(tab)
  }
}

pub fn news(tab: BrowserTab) -> Text { tab.texts(css(".news")).join("") }

pub fn orders(tab: BrowserTab) -> List<Text> { tab.texts(css(".order")) }

pub fn awards(tab: BrowserTab) -> List<Text> { tab.texts(css("li:has(.earned)")) }

pub fn saved_acorns(tab: BrowserTab, number: Int) -> Size {
  tab.count(css("nav a[href='?puzzle={number}'] .earned"))
}

// Returns where each of these things is drawn.
pub fn places(tab: BrowserTab, selector: Str) -> List<Text> {
  List.filled_by(tab.count(css(selector)), i => {
    tab.attribute(css(":nth-child({i + 1} of {selector})"), "transform") else ""
  })
}

// Returns how far each basket is from the top station, in centimeters.
pub fn spots(tab: BrowserTab, of: Str = ".rider") -> List<Int> {
  places(tab, of).map(place => {
    x = place.replace("translate(", "").cut(',').0.to_float() else panic("no number in {place}")
    ((x - 150.0) * 5.0).round().to_int() else panic("no spot at {x}")
  })
}

// Returns the notch and the strength. A win leaves only the notch.
pub fn sliders(tab: BrowserTab) -> List<Text> { tab.texts(css("h3 b")) }

// Returns the shopping in the chosen basket, if it came packed.
pub fn chosen(tab: BrowserTab) -> List<Text> { tab.texts(css(".choice[aria-pressed=true] .order")) }

pub fn aim(tab: BrowserTab) -> List<Text> { sliders(tab) + chosen(tab) }

// Returns the target for the list of what's on the shelf, which is 0 here, or in a basket.
pub fn list_in(basket: Int) -> Text {
  css(if basket == 0 { "[aria-label='the shelf']" } else { "[aria-label='basket {basket}']" })
}

// Clicks each item, and then its new place.
pub fn put(tab: BrowserTab, items: [Str], basket: Int) {
  for item in items {
    tab.click("Move {item}")
    tab.click(list_in(basket))
  }
}

// A test that calls this runs once for each phone and puzzle. Between them, the puzzles have a
// shared basket, a sandbag, an empty basket and rows of one to four lines.
pub fn open_each_kind_of_row() -> BrowserTab {
  (width, height) = each((390, 800), (844, 390), (320, 568))
  (number, loads): (Int, List<List<Str>>) = each(
    (10, []),
    (
      14,
      [
        ["Fern's berries", "Hazel's apples"],
        ["Otis's eggs", "Otis's bread", "Pip's cheese", "sack 1"],
      ],
    ),
    (12, [["Otis's carrots"], ["Pip's eggs", "Hazel's bread", "sack 1"]]),
  )

  tab = open_phone("/?puzzle={number}", width, height)
  for i, load in loads { put(tab, load, i + 1) }
  tab
}

pub fn shelf(tab: BrowserTab) -> List<Text> { tab.texts(css(".shelf .item")) }

pub fn items_in(tab: BrowserTab, basket: Int) -> List<Text> {
  tab.texts(css("[aria-label='basket {basket}'] .item"))
}

pub fn weights(tab: BrowserTab) -> List<Text> { tab.texts(css(".weight")) }

// Returns what each basket's row says of its push, which is "" if it says nothing.
pub fn pushes(tab: BrowserTab) -> List<Text> {
  List.filled_by(tab.count(css(".berth")), i => {
    tab.texts(css(":nth-child({i + 1} of .berth) .sent-with")).join("")
  })
}
