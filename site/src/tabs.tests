// Playing in several tabs at once.
import test_tabs { BrowserTab, css }
import ./helpers { awards, open_quietly, places, settle, take_turn }

with test_tabs

test "the spyglass in another tab doesn't cost an acorn" {
  first = open_quietly("/?puzzle=2")
  first.click("Spyglass")
  take_turn(first, "bread", notch: 12, strength: 72)
  second = open_quietly("/?puzzle=1")
  expect not second.is_checked("Spyglass")
  second.click("Spyglass")
  expect second.is_checked("Spyglass") and not first.is_checked("Spyglass")
  take_turn(first, "honey", notch: 11, strength: 44)
  expect awards(first).size == 3
}

type Deed = wind | aim | next_basket | push | take_back | start_over | spyglass | reload | move_on

fn carry_out(tab: BrowserTab, deed: Deed) {
  match deed {
    :wind => tab.press("up")
    :aim => tab.press("right")
    :next_basket => tab.press("b")
    :push => tab.press("p")
    :take_back => tab.press("z")
    :start_over => tab.press("r")
    :spyglass => tab.click("Spyglass")
    :reload => tab.reload()
    :move_on => tab.click("1. First delivery")
  }

  settle(tab)
}

fn round_on_show(tab: BrowserTab) -> List<Text> {
  tab.texts(css("main"))
    + places(tab, ".rider")
    + places(tab, ".outline")
    + tab.texts(css(".choice[aria-pressed=true]"))
}

test "nothing that's done in one tab changes the round in another" {
  set_time_limit(120s)
  (is_by_eye, first_deed) = (each(false, true), Deed.all[each(0..Deed.all.size)])
  (mine, other) = (open_quietly("/?puzzle=2"), open_quietly("/?puzzle=2"))
  if is_by_eye { mine.click("Spyglass") }
  take_turn(mine, "bread", notch: 12, strength: 72)
  before = round_on_show(mine)

  // Between them, the runs have each deed followed by every other.
  for deed in Deed.all.flat_map(next => [first_deed, next]) {
    carry_out(other, deed)
    expect round_on_show(mine) == before and mine.is_checked("Spyglass") == not is_by_eye
  }

  take_turn(mine, "honey", notch: 11, strength: 44)
  expect awards(mine).size == if is_by_eye { 3 } else { 2 }
}

test "a page that's opened or reloaded starts with the spyglass as it was last chosen in any tab" {
  tabs = [open_quietly("/"), open_quietly("/?puzzle=2")]
  var last_choice = true
  for _ in 0..3 {
    tab = tabs[each(0, 1)]
    last_choice = not tab.is_checked("Spyglass")
    tab.click("Spyglass")
  }

  expect open_quietly("/?market=3").is_checked("Spyglass") == last_choice
  for tab in tabs {
    tab.reload()
    expect tab.is_checked("Spyglass") == last_choice
  }
}
