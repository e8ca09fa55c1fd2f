import test_tabs { BrowserTab, css, open_tab, wait }
import ./helpers {
  awards, chosen, launch, news, open_quietly, orders, places, pushes, settle, sliders, take_turn,
}
import ./picture/frame
import ./rules/cable
import ./rules/puzzle { Move, play }
import ./rules/round { Round }
import ./rules/village { puzzles }

with test_tabs

test "the near basket, sent first, bars the way to the far platform" {
  tab = open_tab("/?puzzle=2")
  take_turn(tab, "honey", notch: 11, strength: 46)
  expect news(tab) == "It has clamped on. With 1 basket to go, the line has further to sink."
  take_turn(tab, "bread", notch: 11, strength: 100)
  expect orders(tab) == ["Fern's honey delivered", "Hazel's bread too short"]
  expect news(tab) == "1 of 2 orders delivered. Take a basket back, and try again."
}

test "baskets that hang too high are brought into reach by a later one" {
  set_time_limit(120s)
  tab = open_tab("/?puzzle=3")
  take_turn(tab, "eggs", notch: 3, strength: 68)
  take_turn(tab, "carrots", notch: 1, strength: 52)
  tab.type("Tighten the line", "6")
  expect orders(tab) == ["Hazel's carrots too high", "Sid's pumpkin", "Otis's eggs too high"]
  take_turn(tab, "pumpkin", notch: 6, strength: 26)
  expect orders(tab)
    == ["Hazel's carrots delivered", "Sid's pumpkin delivered", "Otis's eggs delivered"]
}

test "a basket that was in reach isn't delivered if a later one drags it out" {
  tab = open_tab("/?puzzle=6")
  take_turn(tab, "bread", notch: 1, strength: 73)
  expect orders(tab)[0] == "Otis's bread in reach"
  take_turn(tab, "Sandbag", notch: 1, strength: 100)
  expect news(tab).starts_with("It stopped against the basket ahead.")
  take_turn(tab, "eggs", notch: 1, strength: 100)
  expect orders(tab) == ["Otis's bread too low", "Hazel's eggs too far", "Sandbag"]
}

test "taking a basket back restores the winch, the choice and the push" {
  tab = open_tab("/?puzzle=3")
  take_turn(tab, "eggs", notch: 3, strength: 68)
  take_turn(tab, "pumpkin", notch: 9, strength: 30)
  tab.type("Tighten the line", "20")
  tab.click("Take back")
  expect sliders(tab) == ["notch 9", "strength 30"] and tab.count(css(".rider")) == 1
  expect chosen(tab) == ["Sid's pumpkin"]
  tab.click("Take back")
  expect sliders(tab) == ["notch 3", "strength 68"] and tab.count(css(".rider")) == 0
  expect tab.attribute("Take back", "aria-disabled") == "true"
}

test "a trip can be interrupted, and leaves nothing behind" {
  tab = open_tab("/?puzzle=2")
  launch(tab, notch: 10, strength: 70)
  wait(500ms)
  expect tab.count(css(".rider")) == 1
  tab.click(each("Take back", "Start over", "3. That sinking feeling"))
  wait(5s)
  expect tab.count(css(".rider")) == 0 and tab.attribute("Take back", "aria-disabled") == "true"
}

test "a basket that has gone can't be chosen again" {
  tab = open_tab("/?puzzle=2")
  take_turn(tab, "bread", notch: 12, strength: 72)
  expect tab.texts(css(".choice:disabled .order")) == ["Hazel's bread in reach"]
  expect chosen(tab) == ["Fern's honey"]
}

test "a trip that was out of sight goes on from where it was" {
  tab = open_quietly("/")
  launch(tab, notch: 5, strength: 40)
  wait(200ms)
  tab.hide()
  wait(1m)
  tab.show()
  wait(100ms)
  expect tab.count(css(".rolling")) == 1
  settle(tab)
  expect places(tab, ".rider") == ["translate(405,229.8)"]
}

test "a double click sends one basket" {
  tab = open_tab("/?puzzle=3")
  tab.double_click("Push")
  settle(tab)
  expect tab.count(css(".rider")) == 1
}

test "a basket that blocks the station says so" {
  tab = open_tab("/?puzzle=2")
  take_turn(tab, "honey", notch: 20, strength: 5)
  expect news(tab) == "That one is blocking the station. Take it back, and push harder."
  expect tab.attribute("Push", "aria-disabled") == "true"
}

// The carrots stop at 271, so no push takes the eggs past 51.
test "a basket that blocks the station from behind another isn't the only one to take back" {
  tab = open_tab("/?puzzle=3")
  take_turn(tab, "carrots", notch: 20, strength: 21)
  take_turn(tab, "eggs", notch: 20, strength: 100)
  expect news(tab) == "That one is blocking the station. Take 2 baskets back, and push harder."
}

test "the address chooses the puzzle, and a wrong one gives the first" {
  tab = open_tab("/?puzzle={each("0", "15", "x", "")}")
  expect tab.texts(css("h2")) == ["First delivery"]
  tab.click("4. Good neighbors")
  expect orders(tab) == ["Pip's cheese", "Fern's berries", "Hazel's apples"]
  expect tab.texts(css(".weight")) == ["4 kg", "6 kg"]
  tab.back()
  expect orders(tab) == ["Sid's apples"]
}

test "a basket that reaches the bottom station says so" {
  tab = open_tab("/?puzzle=2")
  take_turn(tab, "bread", notch: 5, strength: 100)
  expect news(tab).starts_with("It ran to the end of the line.")
}

test "a villager with two orders isn't content with one" {
  set_time_limit(120s)
  tab = open_tab("/?puzzle=7")
  take_turn(tab, "berries", notch: 12, strength: 68)
  take_turn(tab, "carrots", notch: 7, strength: 48)
  take_turn(tab, "melon", notch: 7, strength: 25)
  expect orders(tab)
    == ["Sid's carrots delivered", "Sid's melon too short", "Pip's berries delivered"]
  expect tab.count(css(".sloth.sad")) == 1 and tab.count(css(".mouse.happy")) == 1
  expect tab.count(css(".ring.filled")) == 1
}

test "tags have their owners' colors, and each deck shows its own orders" {
  tab = open_tab("/?puzzle=4")
  take_turn(tab, "berries", notch: 11, strength: 76)
  owners = ["mouse", "frog", "squirrel"]
  expect owners.map(owner => tab.count(css(".rider .tag.of-{owner}"))) == [0, 1, 1]
  expect owners.map(owner => tab.count(css(".hooked .tag.of-{owner}"))) == [1, 0, 0]
  expect owners.map(owner => tab.count(css(".of-{owner} .board ~ g"))) == [1, 1, 1]
}

type Step =
  | wind(Tension)
  | aim(Push)
  | next_basket
  | push
  | push_as_hinted
  | push_and_take_back
  | take_back
  | bring_back(Shopping)
  | start_over
  | switch_spyglass
  | reload
  | push_and_reload
  | leave_and_return

// These are in the order of puzzle 2's baskets.
type Shopping = honey | bread

type Steps = List<Step> where it.size <= 8

const opening = Move { basket: 0, tension: 5, push: 40 }

// This is puzzle 2 as README.md describes it. It keeps only the pushes that stand, and replays them
// to see where the baskets are.
data Model {
  sent: List<Move> = [],
  aim: Move = opening,
  has_spyglass: Bool = true,
  last_choice_of_spyglass: Bool = true,
  has_begun: Bool = false,
  has_peeked: Bool = false,
  has_taken_back: Bool = false,
  last_try: Round? = none,
  saved: Set<Text> = Set(),
}

fn Model.round(self) -> Round {
  play(puzzles[1].level, @sent) else panic("a push was refused")
}

fn Model.outlined(self) -> Round? {
  if @has_spyglass { play(puzzles[1].level, @sent + [@aim]) } else { @last_try }
}

fn Model.acorns(self) -> List<Text> {
  if not @round().is_won() { return [] }
  var acorns: List<Text> = ["Every order in reach"]
  if not @has_taken_back { acorns.push("No basket taken back") }
  if not @has_peeked { acorns.push("Judged by eye") }
  acorns
}

fn Model.notice(edit self) {
  if @aim != opening { @has_begun = true }
  if @has_spyglass and @has_begun and @sent.size < 2 { @has_peeked = true }
}

// Returns false if the page should refuse the push.
fn Model.push(edit self) -> Bool {
  if play(puzzles[1].level, @sent + [@aim]) is none { return false }
  @has_begun = true
  @notice()
  @sent.push(@aim)
  @last_try = none
  @aim.basket = 1 - @aim.basket
  true
}

fn Model.take_back(edit self, is_rolling: Bool = false) {
  ended = @round()
  @aim = @sent.pop() else return
  @last_try = if is_rolling { none } else { some(ended) }
  @has_taken_back = true
}

fn Model.bring_back(edit self, turn: Size) {
  @last_try = play(puzzles[1].level, @sent[..turn + 1])
  @aim = @sent[turn]
  @sent.truncate(turn)
  @has_taken_back = true
}

fn Model.start_over(edit self) {
  self = Model {
    has_spyglass: @has_spyglass,
    last_choice_of_spyglass: @last_choice_of_spyglass,
    saved: @saved,
  }
}

fn Model.reopen(edit self, is_rolling: Bool = false) {
  has_pushed = not @sent.is_empty() or @has_taken_back
  if not has_pushed or (@round().is_won() and not is_rolling) { return @start_over() }
  if not @has_peeked { @has_spyglass = false }
}

fn take_step(tab: BrowserTab, edit model: Model, step: Step) {
  match step {
    :wind(tension) => if model.sent.size < 2 {
      tab.type("Tighten the line", "{tension}")
      model.aim.tension = tension
    }
    :aim(strength) => if not model.round().is_won() {
      tab.type("Give it a push", "{strength}")
      model.aim.push = strength
    }
    :next_basket => {
      tab.press("b")
      if model.sent.is_empty() { model.aim.basket = 1 - model.aim.basket }
    }
    :push => {
      tab.press("p")
      settle(tab)
      _ = model.push()
    }
    :push_as_hinted => if puzzles[1].solution.get(model.sent.size) is some(move) {
      if model.aim.basket != move.basket { take_step(tab, edit model, :next_basket) }
      for part in [Step.wind(move.tension), :aim(move.push), :push] {
        take_step(tab, edit model, part)
      }
    }
    :push_and_take_back => {
      tab.press("p")
      wait(10ms)
      is_rolling = tab.count(css(".rolling")) > 0  // The shortest trips are over by now.
      tab.press("z")
      _ = model.push()
      model.take_back(is_rolling: is_rolling)
    }
    :take_back => {
      tab.press("z")
      model.take_back()
    }
    :bring_back(shopping) => {
      button = if shopping == :honey {
        "Bring back Fern's honey"
      } else {
        "Bring back Hazel's bread"
      }

      turn = model.sent.find_where(move => move.basket == Int(shopping))
      expect tab.is_visible(button) == (turn is not none)
      if turn is some(it) {
        tab.click(button)
        model.bring_back(it)
      }
    }
    :start_over => {
      tab.press("r")
      model.start_over()
    }
    :reload | :push_and_reload => {
      if step == :push_and_reload { tab.press("p") }
      is_rolling = step == :push_and_reload and model.push()
      tab.reload()
      settle(tab)
      model.has_spyglass = model.last_choice_of_spyglass
      model.reopen(is_rolling: is_rolling)
    }
    :leave_and_return => {
      tab.click("1. First delivery")
      tab.back()
      model.reopen()
    }
    :switch_spyglass => {
      tab.click("Spyglass")
      model.has_spyglass = not model.has_spyglass
      model.last_choice_of_spyglass = model.has_spyglass
    }
  }

  model.notice()
  for acorn in model.acorns() { model.saved.add(acorn) }
}

fn hung_places(played: Round, tension: Tension) -> List<Text> {
  line = cable.Cable { ..played.cable(), tension }
  played.riders.map(rider => "translate({frame.point(line, rider.at)})")
}

fn compare_with_model(is_by_eye: Bool, steps: List<Step>) {
  tab = open_quietly("/?puzzle=2")
  var model = Model {}
  if is_by_eye { take_step(tab, edit model, :switch_spyglass) }

  // The last steps go for a win, which shows what the earlier ones have cost.
  for step in steps + [:push_as_hinted, :push_as_hinted] {
    take_step(tab, edit model, step)
    played = model.round()
    expect places(tab, ".rider") == hung_places(played, model.aim.tension)
    expect pushes(tab) == [0, 1].map(basket => {
      sent = model.sent.first_where(move => move.basket == basket) else return ""
      "notch {sent.tension}, strength {sent.push}"
    })

    outlines = model.outlined().map(it => hung_places(it, it.tension)) else []
    expect places(tab, ".outline") == outlines
    expect sliders(tab)[0] == "notch {model.aim.tension}"
    if not played.is_won() { expect tab.value("Give it a push") == "{model.aim.push}" }
    expect tab.is_checked("Spyglass") == model.has_spyglass
    expect awards(tab) == model.acorns()
    expect tab.count(css("nav .earned")) == model.saved.size
  }
}

test "the page agrees with a plain model of a game" (is_by_eye: Bool, steps: Steps) {
  set_time_limit(120s)
  compare_with_model(is_by_eye, steps)
}

// Generated steps seldom lead back to the opening aim.
test "the page agrees with the model on a look before, during or after a change that's undone" {
  set_time_limit(120s)
  (change, reverse_it) = each(
    (Step.wind(6), Step.wind(5)),
    (Step.aim(41), Step.aim(40)),
    (Step.next_basket, Step.next_basket),
    (Step.push, Step.take_back),
    (Step.wind(6), Step.start_over),
  )

  var steps: List<Step> = [change, reverse_it]
  look_at = each(0..=2)
  for _ in 0..2 { steps.insert(look_at, :switch_spyglass) }
  compare_with_model(is_by_eye: true, steps)
}

test "the page agrees with the model, whatever comes between a push and its take-back" {
  set_time_limit(120s)
  between: List<Step> = each(
    [:wind(20)],
    [:aim(1)],
    [:switch_spyglass, :switch_spyglass],
    [:aim(1), :push_and_take_back],
    [:wind(1), :push_and_take_back],
    [:wind(1), :push, :take_back],
  )

  compare_with_model(is_by_eye: true, [Step.push] + between + [:take_back])
}

test "the page agrees with the model on bringing back either basket of a won or a lost round" {
  set_time_limit(120s)
  last: List<Step> = each([:push_as_hinted], [:wind(3), :aim(20), :push])
  back = Step.bring_back(each(Shopping.honey, Shopping.bread))
  compare_with_model(is_by_eye: true, [Step.push_as_hinted] + last + [back, :reload])
}

test "the page agrees with the model on a trip so short that it ends before it's taken back" {
  compare_with_model(is_by_eye: true, [:aim(1), :push_and_take_back])
}

test "the page agrees with the model on a round that's reopened at any stage" {
  set_time_limit(120s)
  before: List<Step> = each(
    [:wind(9), :switch_spyglass],
    [:push_as_hinted, :wind(9), :aim(9)],
    [:push_as_hinted, :switch_spyglass, :switch_spyglass],
    [:push, :take_back, :next_basket, :wind(9)],
    [:push, :push, :switch_spyglass],
    [:push_as_hinted, :wind(11), :aim(44)],
    [:push_as_hinted, :push_as_hinted],
    [:push_as_hinted, :push_as_hinted, :take_back],
    [:push, :start_over],
  )

  reopening = each(Step.reload, Step.push_and_reload, Step.leave_and_return)
  compare_with_model(is_by_eye: true, before + [reopening, :reload, :take_back])
}
