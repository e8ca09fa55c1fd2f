// A round, with all that the player has chosen in it and all that counts against its acorns.
import json { Json }
import ./acorns { Effort }
import ./cable { Spot, Tension, span }
import ./level { Item, Level, Packing, Place }
import ./puzzle { Move, play, starting_tension }
import ./round { Round }
import ./run { Push }

const starting_push = 40

pub type Attempt {
  pub readonly round: Round,
  // These are the pushes that stand, in the order in which they were made.
  moves: List<Move> = [],
  // This is none once every basket has gone.
  pub readonly chosen: Size?,
  pub readonly push: Push = starting_push,
  // This is the push that was last taken back, if it had ended and there has been none since.
  last_try: Move? = none,
  // An attempt has still begun if the change that began it is undone.
  has_begun: Bool = false,
  has_put_an_item: Bool = false,
  pub readonly effort: Effort = Effort { has_taken_back: false, has_peeked: false },
}
  claim @moves.size == @round.riders.size
  // Each basket on the cable has its own push noted. That's the one which its trip is run by, and
  // it's never rewritten while the basket is out.
  claim every i, move in @moves { move.basket == @round.riders[i].basket }
  claim if @round.trip is some(trip) {
    @moves[@moves.size - 1].tension == trip.run.cable.tension
      and @moves[@moves.size - 1].push == trip.run.push
  }
  claim every method {
    every i in 0..min(@moves.size, old @moves.size) { @moves[i] == (old @moves)[i] }
  }
  // A take-back is noted just when a basket leaves the cable, and nothing that's noted is
  // forgotten.
  claim every method {
    @effort.has_taken_back
      == (old @effort.has_taken_back or @round.riders.size < old @round.riders.size)
  }
  claim every method { @effort.has_peeked or not old @effort.has_peeked }

pub fn Attempt.new(level: Level) -> Attempt {
  claim not result.effort.has_taken_back and not result.effort.has_peeked
  claim result.round.level == level and result.round.riders.is_empty()

  round = Round(level, starting_tension)
  Attempt { round, chosen: round.waiting().first() }
}

pub fn Attempt.choose(edit self, basket: Size) {
  if @chosen == basket or not @round.waiting().has(basket) { return }
  @chosen = basket
  @has_begun = true
}

pub fn Attempt.wind(edit self, tension: Tension) {
  if @round.tension != tension { @has_begun = true }
  @round.wind(tension)
}

pub fn Attempt.aim(edit self, push: Push) {
  if @push != push { @has_begun = true }
  @push = push
}

pub fn Attempt.put(edit self, item: Item, to: Place) {
  from = @round.level.place_of(item)
  @round.put(item, to)
  if @round.level.place_of(item) == from { return }
  @has_begun = true
  @has_put_an_item = true
}

// Returns false if the push is refused. Otherwise the first basket that's left is chosen next.
pub fn Attempt.send(edit self) -> Bool {
  claim if result {
    @round.is_rolling()
      and old @chosen is some(sent)
      and @sent_with(sent) is some(move)
      and move.tension == old @round.tension
      and move.push == old @push
  }

  basket = @chosen else return false
  if not @round.send(basket, @push) { return false }
  @moves.push(Move {
    basket,
    tension: @round.tension,
    push: @push,
    packing: @round.level.packing(),
  })

  @chosen = @round.waiting().first()
  @last_try = none
  @has_begun = true
  true
}

pub fn Attempt.roll_for(edit self, seconds: F64) { @round.roll_for(seconds) }

pub fn Attempt.can_take_back(self) -> Bool { not @moves.is_empty() }

// Restores the packing, the winch, the choice and the strength, so that the push can be tried with
// one change.
pub fn Attempt.take_back(edit self) {
  claim if (old @moves).last() is some(undone) {
    @moves.size == old @moves.size - 1
      and not @round.is_rolling()
      and @chosen == undone.basket
      and @round.tension == undone.tension
      and @push == undone.push
  }

  move = @moves.pop() else return
  @last_try = if @round.is_rolling() { none } else { some(move) }
  @round = play(copy @round.level, @moves) else panic("these pushes have been made")
  @round.repack(move.packing)
  @round.wind(move.tension)
  @chosen = move.basket
  @push = move.push
  @effort.has_taken_back = true
}

// Returns the push that a basket left the station with, or none if it's waiting.
pub fn Attempt.sent_with(self, basket: Size) -> Move? {
  claim (result is not none) == @round.is_sent(basket)
  claim every i, rider in @round.riders {
    if rider.basket == basket { result == @moves[i] }
  }

  @moves.first_where(move => move.basket == basket)
}

// Baskets can't pass each other, so those that were sent after this one come back first.
pub fn Attempt.bring_back(edit self, basket: Size) {
  claim if old @sent_with(basket) is some(move) {
    not @round.is_sent(basket)
      and not @round.is_rolling()
      and @chosen == basket
      and @round.tension == move.tension
      and @push == move.push
      and @effort.has_taken_back
  } else {
    identical(self, old self)
  }

  // It takes no earlier basket with it, and leaves no later one out.
  claim every i, rider in old @round.riders {
    if rider.basket == basket { @round.riders.size == i }
  }

  turn = @moves.find_where(move => move.basket == basket) else return
  while @moves.size > turn {
    invariant every i, move in @moves { move == (old @moves)[i] }
    invariant @effort.has_taken_back
      == (old @effort.has_taken_back or @moves.size < old @moves.size)
    invariant if @moves.size == turn {
      spec undone = (old @moves)[turn]
      not @round.is_rolling()
        and @chosen == basket
        and @round.tension == undone.tension
        and @push == undone.push
    }

    @take_back()
  }
}

// Returns how the push that was taken back had ended, for someone who's aiming by eye.
pub fn Attempt.last_outcome(self) -> Round? { (try @last_try).made_in(copy @round) }

// The spyglass is on to begin with, so the view that a puzzle opens with is free. It counts from
// the first change to the aim or the packing, until the last push has ended.
pub fn Attempt.would_look_cost(self) -> Bool {
  @has_begun and not @round.is_over() and not @effort.has_peeked
}

pub fn Attempt.look(edit self) {
  if @would_look_cost() { @effort.has_peeked = true }
}

// This is all of an attempt that only the player changes.
pub data Choices {
  moves: List<Move>,
  tension: Tension,
  chosen: Size?,
  push: Push,
  last_try: Move?,
  effort: Effort,
  packing: Packing? = none,
}

Choices is Json

pub data Kept { choices: Choices, rolling_at: Spot? }
Kept is Json { is_saved = true }

pub fn Attempt.choices(self) -> Choices {
  Choices {
    moves: @moves,
    tension: @round.tension,
    chosen: @chosen,
    push: @push,
    last_try: @last_try,
    effort: @effort,
    packing: @round.level.packing(),
  }
}

// Returns what it takes to reopen this. That's none until something has been moved or pushed, and
// once it's won.
pub fn Attempt.kept(self) -> Kept? {
  claim (result is none)
    == (@round.is_won()
      or (@round.riders.is_empty() and not @effort.has_taken_back and not @has_put_an_item))

  is_under_way = @has_put_an_item or not @moves.is_empty() or @effort.has_taken_back
  if @round.is_won() or not is_under_way { return none }
  Kept {
    choices: @choices(),
    rolling_at: if @round.is_rolling() { @round.riders.last()?.at } else { none },
  }
}

// Plays what was kept over again, and returns none unless that leads to just what was kept.
pub fn reopen(level: Level, kept: Kept) -> Attempt? {
  // Whatever was stored, reopening never hands out a win, or lets off what counted against it.
  claim if result is some(attempt) {
    not attempt.round.is_won() and attempt.effort == kept.choices.effort
  }

  choices = kept.choices
  var attempt = Attempt(level)
  for move in choices.moves { attempt.replay(move) }
  if choices.last_try is some(move) {
    attempt.replay(move)
    attempt.round.roll(span)
    attempt.take_back()
  }

  // Even no distance would end the trip of a basket that has no room to leave the station.
  if kept.rolling_at != 0 { attempt.round.roll(kept.rolling_at else span) }
  attempt.round.repack(choices.packing)
  attempt.wind(choices.tension)
  if choices.chosen is some(basket) { attempt.choose(basket) }
  attempt.aim(choices.push)

  // Neither of these is saved, since both follow from being kept. Where the player packs, nothing
  // is kept until an item has left the shelf, though they may all be back there by now.
  attempt.has_begun = true
  attempt.has_put_an_item = not level.comes_packed
  if choices.effort.has_taken_back { attempt.effort.has_taken_back = true }
  attempt.effort.has_peeked = choices.effort.has_peeked
  if attempt.kept() == kept { attempt } else { none }
}

// Lets any trip end, and then makes this push if it can be made.
fn Attempt.replay(edit self, move: Move) {
  @round.roll(span)
  @round.repack(move.packing)
  @wind(move.tension)
  @choose(move.basket)
  @aim(move.push)
  _ = @send()
}
