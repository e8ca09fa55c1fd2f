// The state of the game that's being played.
import extra/undo
import ./progress
import ./route
import ./rules/acorns { Effort }
import ./rules/cable { Tension }
import ./rules/puzzle { starting_tension }
import ./rules/round { Round }
import ./rules/run { Push }
import ./settings
import ./sound

// Baskets run a little faster than they really would, so that nobody has to wait long.
const playback_rate = 1.3

const starting_push = 40

// Taking a basket back restores all of this, so that the push can be tried again with one change.
data Turn { round: Round, picked: Size = 0, push: Push = starting_push }

var turn = first_turn()
var history = undo.History<Turn>.new()
var effort = Effort {}
var has_begun = false

// This counts new starts, whether of the same puzzle or of another.
pub var attempts = 0

// This is how the push that was taken back had ended, for someone who's aiming by eye.
pub var last_try: Round? = none

pub live round = @turn.round
pub live push = @turn.push

// Once the basket that was picked has gone, the first that's left takes its place.
pub live chosen = if @round.is_sent(@turn.picked) {
  @round.waiting().first()
} else {
  some(@turn.picked)
}

pub live can_send = @chosen is some(basket) and @round.can_send(basket)
pub live can_take_back = @history.can_undo()
pub live earned = acorns.earned(@round, @effort)

live outcome = if @chosen is some(basket) { @round.after(basket, @push) } else { none }
pub live forecast = if settings.has_spyglass { @outcome } else { none }

fn first_turn() -> Turn { Turn { round: Round(route.puzzle.level, starting_tension) } }

pub fn start_over() {
  @attempts += 1
  @turn = first_turn()
  @history.clear()
  @effort = Effort {}
  @has_begun = false
  @last_try = none
}

task follow_route {
  restart on route.stop

  start_over()
}

pub fn choose(basket: Size) {
  if @round.waiting().has(basket) { @turn.picked = basket }
}

pub fn choose_next() {
  current = @chosen else return
  waiting = @round.waiting()
  choose(waiting.first_where(basket => basket > current) else waiting[0])
}

pub fn wind(tension: Tension) {
  @turn.round.wind(tension)
  if @round.tension == tension { sound.ratchet(tension) }
}

pub fn aim(strength: Push) { @turn.push = strength }

pub fn send() {
  basket = @chosen else return
  before = copy @turn
  if not @turn.round.send(basket, @push) { return }
  @history.record(before)
  @effort.pushes += 1
  sound.zip(@push)
  @last_try = none
}

pub fn take_back() {
  if not @can_take_back { return }
  has_stopped = not @round.is_rolling()
  @history.undo(edit @turn)

  // The push is played again, since the winch may have been worked after it.
  @last_try = if has_stopped { @outcome } else { none }
}

task roll {
  run while @round.is_rolling()

  var last_frame = await Window.next_frame()
  loop {
    now = await Window.next_frame()

    // A hidden tab gets no frames, so a long gap counts as a short one.
    @turn.round.roll_for(min(now - last_frame, 50.0) / 1000.0 * playback_rate)
    last_frame = now
    if not @round.is_rolling() { end_trip() }
  }
}

fn end_trip() {
  sound.clamp()
  if not @round.is_won() { return }
  sound.cheer()
  if route.stop is :village(number) { progress.award(number, @round, @effort) }
}

live is_opening_view = @effort.pushes == 0
  and @round.tension == starting_tension
  and @turn.picked == 0
  and @push == starting_push

// An attempt has still begun if the change that began it is undone.
task notice_beginning {
  run while not @is_opening_view

  @has_begun = true
}

// The spyglass is on to begin with, so the view that a puzzle opens with is free. It counts from
// the first change to the aim, until the last push has ended.
task notice_spyglass {
  run while settings.has_spyglass and @has_begun and not @round.is_over()

  @effort.has_peeked = true
}
