// Generated games of the puzzles that the player packs, beside a plain model of README.md's rules.
import json
import ./attempt { Attempt, Kept, reopen }
import ./cable { Cable, Tension }
import ./run { Push }
import ./village { puzzles }

type Number = Int where 11 <= it <= 14

// The baskets are numbered from 1 here, and 0 is the shelf. No puzzle has a fifth.
type Berth = Int where 0 <= it <= 5

type Step =
  | put(item: u8, to: Berth)
  | pack_in_turn
  | push(Berth, Tension, Push)
  | settle
  | take_back
  | bring_back(Berth)
  | reload

// `ended` is the cable as it hung once the basket had stopped.
data Sent { basket: Int, tension: Tension, push: Push, places: List<Int>, ended: Cable? = none }

// The orders come first in each list, and then the sacks.
data Model {
  baskets: Int,
  orders: Int,
  kilos: List<Int>,
  places: List<Int>,
  sent: List<Sent> = [],
  is_rolling: Bool = false,
  has_put_an_item: Bool = false,
  has_taken_back: Bool = false,
  last_try: Cable? = none,
}

fn model_of(number: Number) -> Model {
  (baskets, goods, sacks): (Int, List<Int>, Size) = match number {
    11 => (2, [3, 4, 6], 0)
    12 => (3, [2, 1, 2], 3)
    13 => (3, [9, 4, 3, 1], 0)
    else => (4, [3, 1, 4, 1, 2], 3)
  }

  kilos = goods + List.filled(sacks, 3)
  Model { baskets, orders: goods.size, kilos, places: List.filled(kilos.size, 0) }
}

fn Model.load(self, basket: Int) -> Int {
  List.filled_by(@kilos.size, i => if @places[i] == basket { @kilos[i] } else { 0 }).sum()
}

fn Model.is_open(self, place: Int) -> Bool {
  not @is_rolling and place <= @baskets and @sent.all(sent => sent.basket != place)
}

fn Model.put(edit self, item: Size, to: Int) {
  if to == @places[item] or not @is_open(to) or not @is_open(@places[item]) { return }
  if to > 0 and @load(to) + @kilos[item] > 10 { return }
  @places[item] = to
  @has_put_an_item = true
}

fn put_in_both(edit game: Attempt, edit model: Model, item: Size, to: Int) {
  before = game.round.cable()
  game.put(game.round.level.items()[item], Size.of(to - 1))
  model.put(item, to)
  expect game.round.cable() == before
}

fn take_step(edit game: Attempt, edit model: Model, number: Number, step: Step) {
  match step {
    :put(item, to) => put_in_both(edit game, edit model, item % model.kilos.size, to)
    // Few games would get to a push without this.
    :pack_in_turn => for item in 0..model.orders {
      for turn in 0..model.baskets {
        to = 1 + (item + turn) % model.baskets
        if model.places[item] == 0 { put_in_both(edit game, edit model, item, to) }
      }
    }
    :push(basket, tension, push) => {
      game.choose(Size.of(basket - 1) else 0)
      game.wind(tension)
      game.aim(push)
      has_room = game.round.barrier() is not none
      is_due = not model.is_rolling and model.sent.size < model.baskets and has_room
      chosen = game.chosen
      has_gone = game.send()
      expect has_gone == (is_due and not model.places[..model.orders].has(0))
      if has_gone and chosen is some(index) {
        model.sent.push(Sent { basket: index + 1, tension, push, places: model.places })
        model.is_rolling = true
        model.last_try = none
      }
    }
    :settle => {
      while game.round.is_rolling() { game.roll_for(1.0) }
      if model.is_rolling { model.sent[model.sent.size - 1].ended = game.round.cable() }
      model.is_rolling = false
    }
    :bring_back(basket) => {
      game.bring_back(Size.of(basket - 1) else return)
      turn = model.sent.find_where(sent => sent.basket == basket) else return
      sent = copy model.sent[turn]
      expect (game.chosen, game.round.tension, game.push)
        == (Size.of(basket - 1), sent.tension, sent.push)
      model.sent.truncate(turn)
      model.places = sent.places
      model.last_try = sent.ended
      model.has_taken_back = true
      model.is_rolling = false
    }
    :take_back => {
      ended = game.round.cable()
      game.take_back()
      sent = model.sent.pop() else return
      model.places = sent.places
      model.has_taken_back = true
      if model.is_rolling { model.last_try = none }
      if not model.is_rolling {
        model.last_try = Cable { ..ended, tension: game.round.tension }
      }

      model.is_rolling = false
    }
    :reload => if game.kept() is some(kept) {
      stored = json.decode<Kept>(json.encode(kept))
      game = reopen(puzzles[number - 1].level, stored) else panic("it didn't reopen")
    }
  }
}

fn compare_with_model(number: Number, starts_packed: Bool, steps: [Step]) {
  var game = Attempt(puzzles[number - 1].level), model = model_of(number)
  if starts_packed { take_step(edit game, edit model, number, :pack_in_turn) }
  for step in steps {
    take_step(edit game, edit model, number, step)
    level = game.round.level
    expect level.packing() == model.places.map(place => Size.of(place - 1))
    for basket in 1..=model.baskets { expect level.weight(basket - 1) == 1 + model.load(basket) }
    expect game.round.riders.map(rider => rider.basket + 1) == model.sent.map(sent => sent.basket)
    for basket in 1..=model.baskets {
      expect game.sent_with(basket - 1).map(move => (move.tension, move.push))
        == model.sent.first_where(sent => sent.basket == basket).map(it => (it.tension, it.push))
    }

    expect game.last_outcome()?.cable() == model.last_try
    expect game.effort.has_taken_back == model.has_taken_back
    expect (game.kept() is not none) == (model.has_put_an_item and not game.round.is_won())
  }
}

test "packing agrees with a plain model" (number: Number, starts_packed: Bool, steps: List<Step>) {
  compare_with_model(number, starts_packed, steps)
}

// Generated steps seldom leave several baskets on the cable, each with a packing of its own.
test "the model agrees on bringing back each of three baskets, with sand moved between them" {
  pushes: List<Step> = [
    :push(3, 14, 90),
    :settle,
    :put(3, 1),
    :push(1, 10, 70),
    :settle,
    :put(4, 2),
    :push(2, 5, 30),
  ]

  pause = each(Step.settle, Step.reload)
  compare_with_model(12, starts_packed: true, pushes + [pause, :bring_back(each(1, 2, 3)), :reload])
}
