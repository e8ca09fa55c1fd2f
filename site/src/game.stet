// The state of the game that's being played.
import extra/undo
import ./route
import ./rules/cable { Tension }
import ./rules/puzzle { starting_tension }
import ./rules/round { Round }
import ./rules/run { Push }

// Baskets run a little faster than they really would, so that nobody has to wait long.
const playback_rate = 1.3

// Taking a basket back restores all of this, so that the push can be tried again with one change.
data Turn { round: Round, picked: Size = 0, push: Push = 40 }

var turn = first_turn()
var history = undo.History<Turn>.new()

pub live round = @turn.round
pub live push = @turn.push

// Once the basket that was picked has gone, the first that's left takes its place.
pub live chosen = if @round.is_sent(@turn.picked) {
  @round.waiting().first()
} else {
  some(@turn.picked)
}

pub live can_send = @chosen is some(basket) and @round.can_send(basket)
pub live can_take_back = @history.can_undo()

fn first_turn() -> Turn { Turn { round: Round(route.puzzle.level, starting_tension) } }

pub fn start_over() {
  @turn = first_turn()
  @history.clear()
}

task follow_route {
  restart on route.stop

  start_over()
}

pub fn choose(basket: Size) {
  if @round.waiting().has(basket) { @turn.picked = basket }
}

pub fn wind(tension: Tension) { @turn.round.wind(tension) }

pub fn aim(strength: Push) { @turn.push = strength }

pub fn send() {
  basket = @chosen else return
  before = Turn { ..@turn, picked: basket }
  if @turn.round.send(basket, @push) { @history.record(before) }
}

pub fn take_back() { @history.undo(edit @turn) }

task roll {
  run while @round.is_rolling()

  var last_frame = await Window.next_frame()
  loop {
    now = await Window.next_frame()

    // A hidden tab gets no frames, so a long gap counts as a short one.
    @turn.round.roll_for(min(now - last_frame, 50.0) / 1000.0 * playback_rate)
    last_frame = now
  }
}
