// The state of the game that's being played.
import router
import ./progress
import ./rounds
import ./route
import ./rules/acorns
import ./rules/attempt { Attempt }
import ./rules/cable { Tension }
import ./rules/level { Item, Place }
import ./rules/puzzle { Move }
import ./rules/run { Push }
import ./settings
import ./sound
import ./words

// Baskets run a little faster than they really would, so that nobody has to wait long.
const playback_rate = 1.3

// This is where the attempt belongs, which is still needed once the address has moved on.
var stop = route.stop
var attempt = Attempt(route.puzzle.level)

// This counts the times that another attempt has taken over, whether new or reopened.
pub var attempts = 0

// This heads the news until the player's next deed. It's about the address, or a refused move.
var notice: Text? = none

pub live round = @attempt.round
pub live chosen = @attempt.chosen
pub live push = @attempt.push
pub live last_try = @attempt.last_outcome()

pub live can_send = @chosen is some(basket) and @round.can_send(basket)
pub live can_take_back = @attempt.can_take_back()
pub live earned = acorns.earned(@round, @attempt.effort)

pub live forecast = if settings.has_spyglass and @chosen is some(basket) {
  @round.after(basket, @push)
} else {
  none
}

// With the spyglass on, an outline of the last try would be taken for a forecast.
pub live outlined = if settings.has_spyglass { @forecast } else { @last_try }

pub live news = [@notice, words.news(@round)].filter_map(it => it).join(" ")

pub fn sent_with(basket: Size) -> Move? { @attempt.sent_with(basket) }

pub fn start_over() {
  @notice = none
  rounds.drop(@stop)
  @attempts += 1
  @attempt = Attempt(route.puzzle.level)
}

task follow_route {
  restart on route.stop

  rounds.note_trip(@stop, @attempt)
  @stop = route.stop
  reopen()
}

// Back or Forward can show a page just as it was left, though the game has since been played on.
task catch_up_on_returning {
  loop {
    await Window.wait_for(["pageshow"])
    if rounds.has_changed_elsewhere(@stop) {
      @notice = none
      reopen()
    }
  }
}

fn reopen() {
  @attempts += 1
  reopened = rounds.reopen(@stop, route.puzzle.level)
  if reopened is some(kept) and not kept.effort.has_peeked { settings.put_spyglass_away() }
  @attempt = reopened else Attempt(route.puzzle.level)
}

task keep_each_change {
  restart on @attempt.choices()

  rounds.keep(@stop, @attempt)
}

task check_address {
  restart on router.url

  @notice = route.complaint
}

// A phone may close a hidden tab without telling it.
task note_trip_on_leaving {
  loop {
    await Window.wait_for(["pagehide", "visibilitychange"])
    rounds.note_trip(@stop, @attempt)
  }
}

pub fn choose(basket: Size) {
  @notice = none
  @attempt.choose(basket)
}

pub fn choose_next() {
  current = @chosen else return
  waiting = @round.waiting()
  choose(waiting.first_where(basket => basket > current) else waiting[0])
}

pub fn wind(tension: Tension) {
  @notice = none
  @attempt.wind(tension)
  if @round.tension == tension { sound.ratchet(tension) }
}

pub fn aim(strength: Push) {
  @notice = none
  @attempt.aim(strength)
}

pub fn move(item: Item, to: Place) {
  if @round.level.place_of(item) == to { return }
  @notice = @round.refusal(item, to).map(why => words.refusal(@round.level, item, why))
  @attempt.move(item, to)
}

pub fn refuse_stray_drop() { @notice = words.stray_drop }

pub fn send() {
  @notice = none
  if @attempt.send() { sound.zip(@push) }
}

pub fn take_back() {
  @notice = none
  @attempt.take_back()
}

pub fn bring_back(basket: Size) {
  @notice = none
  @attempt.bring_back(basket)
}

task roll {
  run while @round.is_rolling()

  var last_frame = await Window.next_frame()
  loop {
    now = await Window.next_frame()

    // A hidden tab gets no frames, so a long gap counts as a short one.
    @attempt.roll_for(min(now - last_frame, 50.0) / 1000.0 * playback_rate)
    last_frame = now
    if not @round.is_rolling() { end_trip() }
  }
}

fn end_trip() {
  sound.clamp()
  if @round.is_won() {
    sound.cheer()
    progress.award(@stop, @round, @attempt.effort)
  }

  rounds.note_trip(@stop, @attempt)
}

task notice_spyglass {
  run while settings.has_spyglass and @attempt.would_look_cost()

  @attempt.look()
}
