import json
import ./level { Order, Platform, Sack }
import ./market
import ./village { puzzles }

type Step =
  | choose(Basket)
  | wind(Tension)
  | aim(Push)
  | put(item: u8, to: Basket?)
  | pack_as_hinted
  | send
  | send_as_hinted
  | roll_a_little
  | settle
  | take_back
  | bring_back(Basket)
  | look

type Basket = Int where 0 <= it <= 5

// The two that follow the fourteen puzzles are markets.
type Venue = Int where 0 <= it < 16

fn puzzle_at(venue: Venue) -> puzzle.Puzzle {
  if venue < 14 { puzzles[venue] } else { market.generate(venue) }
}

fn pack_as_hinted(edit attempt: Attempt, solution: [Move]) {
  packing = solution[0].packing else return
  for i, item in attempt.round.level.items() { attempt.put(item, packing[i]) }
}

fn take_step(edit attempt: Attempt, solution: [Move], step: Step) {
  match step {
    :choose(basket) => attempt.choose(basket)
    :wind(tension) => attempt.wind(tension)
    :aim(push) => attempt.aim(push)
    :put(item, to) => {
      items = attempt.round.level.items()
      attempt.put(items[item % items.size], to)
    }
    :pack_as_hinted => pack_as_hinted(edit attempt, solution)
    :send => _ = attempt.send()
    :send_as_hinted => if solution.get(attempt.moves.size) is some(move) {
      pack_as_hinted(edit attempt, solution)
      attempt.replay(move)
    }
    :roll_a_little => attempt.roll_for(0.05)
    :settle => attempt.round.roll(span)
    :take_back => attempt.take_back()
    :bring_back(basket) => attempt.bring_back(basket)
    :look => attempt.look()
  }
}

fn read_back(attempt: Attempt) -> Attempt? {
  text = json.encode(try attempt.kept())
  reopen(attempt.round.level, try json.try_decode<Kept>(text))
}

// This compares whole attempts, so it also covers a field that's added later.
test "from its first push or packed item until it's won, an attempt reopens as the very same" (
  venue: Venue,
  steps: List<Step>,
) {
  made = puzzle_at(venue)
  var attempt = Attempt(made.level), is_under_way = false
  for step in steps {
    take_step(edit attempt, made.solution, step)
    if attempt.round.is_rolling() or attempt.round.level != made.level { is_under_way = true }
    expect read_back(attempt)
      == if is_under_way and not attempt.round.is_won() { some(attempt) } else { none }
  }
}

test "a winning push reopens at each frame of its trip, until it has won" {
  made = puzzle_at(each(0..16))
  var attempt = Attempt(made.level)
  for _ in made.solution { take_step(edit attempt, made.solution, :send_as_hinted) }
  while attempt.round.is_rolling() {
    expect read_back(attempt) == attempt
    attempt.roll_for(0.1)
  }

  expect attempt.round.is_won() and attempt.kept() is none
}

test "a basket that has no room to leave the station reopens before its trip ends, and after" {
  var attempt = Attempt(puzzles[7].level)
  first = Move { basket: 0, tension: 20, push: 18 }
  attempt.replay(first)
  attempt.round.roll(span)
  expect attempt.round.barrier() == 0
  attempt.replay(Move { ..first, basket: 1 })
  expect attempt.round.is_rolling() and read_back(attempt) == attempt
  attempt.roll_for(0.05)
  expect not attempt.round.is_rolling() and read_back(attempt) == attempt
}

test "bringing back any basket of a solution undoes its push and the later ones, and no more" {
  made = puzzle_at(each(0..16))
  var attempt = Attempt(made.level)
  for _ in made.solution { take_step(edit attempt, made.solution, :send_as_hinted) }
  is_rolling = each(false, true)
  if not is_rolling { attempt.round.roll(span) }
  for turn, move in made.solution {
    var retried = copy attempt
    retried.bring_back(move.basket)
    expect retried.round.riders == attempt.round.riders[..turn] and not retried.round.is_rolling()
    expect (retried.chosen, retried.round.tension, retried.push)
      == (move.basket, move.tension, move.push)
    for i, other in made.solution {
      expect retried.sent_with(other.basket) == if i < turn { some(other) } else { none }
    }

    had_stopped = not is_rolling or turn < made.solution.size - 1
    expect retried.last_outcome()
      == if had_stopped { play(made.level, made.solution[..turn + 1]) } else { none }
    expect retried.effort.has_taken_back and read_back(retried) == retried

    // It's waiting now, so there's nothing more to bring back.
    before = copy retried
    retried.bring_back(move.basket)
    expect retried == before
  }
}

// In puzzle 2, the bread stops at 2991, and the honey then wins.
const bread = Move { basket: 1, tension: 12, push: 72 }
const honey = Move { basket: 0, tension: 11, push: 44 }

test "a round that couldn't have been played isn't reopened" {
  clean = Effort { has_taken_back: false, has_peeked: false }
  retried = Effort { ..clean, has_taken_back: true }
  good = Choices { moves: [bread], tension: 12, chosen: 0, push: 72, last_try: none, effort: clean }
  both = Choices { ..good, moves: [bread, honey], tension: 11, chosen: none }
  playable: List<(Choices, Spot?)> = [
    (good, none),
    (good, 2990),
    (both, 100),
    (Choices { ..good, last_try: honey, effort: retried }, none),
  ]

  for (choices, rolling_at) in playable {
    expect reopen(puzzles[1].level, Kept { choices, rolling_at }) is not none
  }

  unplayable: List<(Choices, Spot?)> = [
    (Choices { ..good, moves: [] }, none),
    (Choices { ..good, moves: [], effort: retried }, 0),
    (Choices { ..good, moves: [bread, bread] }, none),
    (Choices { ..good, moves: [Move { ..bread, basket: 2 }] }, none),
    (Choices { ..both, moves: [Move { basket: 1, tension: 20, push: 1 }, honey] }, none),
    (Choices { ..good, chosen: 1 }, none),
    (Choices { ..good, chosen: 2 }, none),
    (Choices { ..good, chosen: none }, none),
    (Choices { ..good, tension: 13 }, 100),
    (Choices { ..good, last_try: honey }, none),
    (Choices { ..good, last_try: bread, effort: retried }, none),
    (Choices { ..good, last_try: honey, effort: retried }, 100),
    (good, 2991),
    (both, none),
    (Choices { ..both, moves: [bread, Move { ..honey, push: 100 }], tension: 12 }, none),
  ]

  for (choices, rolling_at) in unplayable {
    expect reopen(puzzles[1].level, Kept { choices, rolling_at }) is none
  }
}

test "whatever was stored, it's refused or can be played on" (
  venue: Venue,
  kept: Kept,
  steps: List<Step>,
) {
  made = puzzle_at(venue)

  // Little that's generated could have been played, so it's also tried with a real first push.
  first = made.solution[0]
  choices = Choices { ..kept.choices, moves: [first], last_try: none, packing: first.packing }
  for stored in [kept, Kept { ..kept, choices }] {
    var attempt = reopen(made.level, stored) else continue
    for step in steps { take_step(edit attempt, made.solution, step) }
    expect attempt.round.is_won() or read_back(attempt) == attempt
  }
}

const fern = Platform { villager: :frog, at: 1400, depth: 600 }

// The pumpkin and the melon fill a basket each, so they can only swap by way of the shelf.
const heavy = Level {
  baskets: [level.Basket {}, level.Basket {}, level.Basket {}],
  orders: [
    Order { good: :pumpkin, platform: fern, basket: none },
    Order { good: :melon, platform: fern, basket: none },
  ],
  sacks: [Sack { basket: none }],
  comes_packed: false,
}

fn packed_heavily() -> Attempt {
  var attempt = Attempt(heavy)
  attempt.put(:order(0), 0)
  attempt.put(:order(1), 1)
  attempt
}

test "taking back restores the packing, and the last try is as it was, however it's repacked" {
  var attempt = packed_heavily()
  before = copy attempt.round
  expect attempt.send()
  attempt.round.roll(span)
  ended = copy attempt.round
  attempt.put(:sack(0), 1)
  attempt.take_back()
  expect attempt.round == before
  swap: List<(Size, Place)> = [(0, none), (1, 0), (0, 1)]
  for (order, to) in swap {
    attempt.put(:order(order), to)
    expect attempt.last_outcome() == ended and read_back(attempt) == attempt
  }

  expect attempt.choices().packing == [1, 0, none]
}

test "an item that's moved begins an attempt, even if it's put back, and one that stays doesn't" {
  var attempt = Attempt(heavy)
  for to in [none, some(3)] { attempt.put(:sack(0), to) }
  expect attempt == Attempt(heavy) and attempt.kept() is none
  for to in [some(2), none] { attempt.put(:sack(0), to) }
  expect attempt.would_look_cost() and not attempt.effort.has_taken_back
  expect read_back(attempt) == attempt
}

test "a round with an impossible packing isn't reopened" {
  var attempt = packed_heavily()
  expect attempt.send()
  attempt.round.roll(span)
  good = attempt.choices()
  expect reopen(heavy, Kept { choices: good, rolling_at: none }) == attempt
  never_possible: List<Packing?> = [
    none,
    [],
    [0, 1],
    [0, 1, none, none],
    [0, 3, none],
    [0, 0, none],
    [0, 1, 0],
  ]

  // These take the pumpkin out of the basket that has gone, or push with the melon on the shelf.
  for packing in never_possible + [[2, 1, none], [none, 1, none]] {
    expect reopen(heavy, Kept { choices: Choices { ..good, packing }, rolling_at: none }) is none
  }

  for packing in never_possible + [[0, none, none]] {
    choices = Choices { ..good, moves: [Move { ..good.moves[0], packing }] }
    expect reopen(heavy, Kept { choices, rolling_at: none }) is none
  }

  repacked = Choices { ..good, packing: [0, 1, 2] }
  expect reopen(heavy, Kept { choices: repacked, rolling_at: none }) is not none
  expect reopen(heavy, Kept { choices: repacked, rolling_at: 100 }) is none
}
