// A round, with all that the player has chosen in it and all that counts against its acorns.
import ./acorns { Effort }
import ./cable { Tension }
import ./level { Level }
import ./puzzle { Move, play, starting_tension }
import ./round { Round }
import ./run { Push }

const starting_push = 40

pub type Attempt {
  pub readonly round: Round,
  // These are the pushes that stand, in the order in which they were made.
  moves: List<Move> = [],
  // This is none once every basket has gone.
  pub readonly chosen: Size?,
  pub readonly push: Push = starting_push,
  // This is the push that was last taken back, if it had ended and there has been none since.
  last_try: Move? = none,
  // An attempt has still begun if the change that began it is undone.
  has_begun: Bool = false,
  pub readonly effort: Effort = Effort {},
}
  claim @moves.size == @round.riders.size
  // No basket leaves the cable without that being noted, and nothing that's noted is forgotten.
  claim every method {
    if @round.riders.size < old @round.riders.size { @effort.has_taken_back }
  }
  claim every method {
    (@effort.has_taken_back or not old @effort.has_taken_back)
      and (@effort.has_peeked or not old @effort.has_peeked)
  }

pub fn Attempt.new(level: Level) -> Attempt {
  claim result.effort == Effort {} and result.round.riders.is_empty()

  round = Round(level, starting_tension)
  Attempt { round, chosen: round.waiting().first() }
}

pub fn Attempt.choose(edit self, basket: Size) {
  if @chosen == basket or not @round.waiting().has(basket) { return }
  @chosen = basket
  @has_begun = true
}

pub fn Attempt.wind(edit self, tension: Tension) {
  if @round.tension != tension { @has_begun = true }
  @round.wind(tension)
}

pub fn Attempt.aim(edit self, push: Push) {
  if @push != push { @has_begun = true }
  @push = push
}

// Returns false if the push is refused. Otherwise the first basket that's left is chosen next.
pub fn Attempt.send(edit self) -> Bool {
  basket = @chosen else return false
  if not @round.send(basket, @push) { return false }
  @moves.push(Move { basket, tension: @round.tension, push: @push })
  @chosen = @round.waiting().first()
  @last_try = none
  @has_begun = true
  true
}

pub fn Attempt.roll_for(edit self, seconds: F64) { @round.roll_for(seconds) }

pub fn Attempt.can_take_back(self) -> Bool { not @moves.is_empty() }

// Restores the winch, the choice and the strength, so that the push can be tried with one change.
pub fn Attempt.take_back(edit self) {
  move = @moves.pop() else return
  @last_try = if @round.is_rolling() { none } else { some(move) }
  @round = play(@round.level, @moves) else panic("these pushes have been made")
  @round.wind(move.tension)
  @chosen = move.basket
  @push = move.push
  @effort.has_taken_back = true
}

// Returns how the push that was taken back had ended, for someone who's aiming by eye.
pub fn Attempt.last_outcome(self) -> Round? {
  move = try @last_try
  var tried = copy @round
  tried.wind(move.tension)
  tried.after(move.basket, move.push)
}

// The spyglass is on to begin with, so the view that a puzzle opens with is free. It counts from
// the first change to the aim, until the last push has ended.
pub fn Attempt.would_look_cost(self) -> Bool {
  @has_begun and not @round.is_over() and not @effort.has_peeked
}

pub fn Attempt.look(edit self) {
  if @would_look_cost() { @effort.has_peeked = true }
}
