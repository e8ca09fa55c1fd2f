// The state of the game that's being played.
import ./rules/cable { Tension }
import ./rules/puzzle { starting_tension }
import ./rules/round { Round }
import ./rules/run { Push }
import ./rules/village { puzzles }

const starting_push = 40

// Baskets run a little faster than they really would, so that nobody has to wait long.
const playback_rate = 1.3

pub var puzzle = puzzles[0]
pub var round = Round(puzzles[0].level, starting_tension)
pub var push: Push = starting_push
var picked: Size = 0

// Once the basket that was picked has gone, the first that's left takes its place.
pub live chosen = if @round.is_sent(@picked) { @round.waiting().first() } else { some(@picked) }

pub live can_send = @chosen is some(basket) and @round.can_send(basket)

pub fn choose(basket: Size) {
  if @round.waiting().has(basket) { @picked = basket }
}

pub fn wind(tension: Tension) { @round.wind(tension) }

pub fn aim(strength: Push) { @push = strength }

pub fn send() {
  basket = @chosen else return
  _ = @round.send(basket, @push)
}

task roll {
  run while @round.is_rolling()

  var last_frame = await Window.next_frame()
  loop {
    now = await Window.next_frame()

    // A hidden tab gets no frames, so a long gap counts as a short one.
    @round.roll_for(min(now - last_frame, 50.0) / 1000.0 * playback_rate)
    last_frame = now
  }
}
