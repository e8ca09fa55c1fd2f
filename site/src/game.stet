// What the page shows of the open attempt, and the player's deeds. session.stet holds the attempt.
import ./notice
import ./progress
import ./rules/acorns
import ./rules/cable { Tension }
import ./rules/level { Item, Place }
import ./rules/puzzle { Move }
import ./rules/run { Push }
import ./session
import ./settings
import ./sound
import ./words

// Baskets run a little faster than they really would, so that nobody has to wait long.
const playback_rate = 1.3

pub live round = session.attempt.round
pub live chosen = session.attempt.chosen
pub live push = session.attempt.push
pub live last_try = session.attempt.last_outcome()

pub live can_send = @chosen is some(basket) and @round.can_send(basket)
pub live can_take_back = session.attempt.can_take_back()
pub live earned = acorns.earned(@round, session.attempt.effort)

pub live forecast = if settings.has_spyglass and @chosen is some(basket) {
  @round.after(basket, @push)
} else {
  none
}

// With the spyglass on, an outline of the last try would be taken for a forecast.
pub live outlined = if settings.has_spyglass { @forecast } else { @last_try }

pub live news = [notice.text, words.news(@round)].filter_map(it => it).join(" ")

pub fn sent_with(basket: Size) -> Move? { session.attempt.sent_with(basket) }

pub fn choose(basket: Size) { session.play(attempt => attempt.choose(basket)) }

pub fn choose_next() {
  current = @chosen else return
  waiting = @round.waiting()
  choose(waiting.first_where(basket => basket > current) else waiting[0])
}

pub fn wind(tension: Tension) {
  session.play(attempt => attempt.wind(tension))
  if @round.tension == tension { sound.ratchet(tension) }
}

pub fn aim(strength: Push) { session.play(attempt => attempt.aim(strength)) }

pub fn put(item: Item, to: Place) {
  if @round.level.place_of(item) == to { return }
  refusal = @round.refusal(item, to)
  session.play(attempt => attempt.put(item, to))
  if refusal is some(why) { notice.show(words.refusal(@round.level, item, why)) }
}

pub fn refuse_stray_drop() { notice.show(words.stray_drop) }

pub fn send() {
  session.play(attempt => if attempt.send() { sound.zip(attempt.push) })
}

pub fn take_back() { session.play(attempt => attempt.take_back()) }

pub fn bring_back(basket: Size) { session.play(attempt => attempt.bring_back(basket)) }

pub fn start_over() { session.start_over() }

task roll {
  run while @round.is_rolling()

  var last_frame = await Window.next_frame()
  loop {
    now = await Window.next_frame()

    // A hidden tab gets no frames, so a long gap counts as a short one.
    session.roll_for(min(now - last_frame, 50.0) / 1000.0 * playback_rate)
    last_frame = now
    if not @round.is_rolling() { end_trip() }
  }
}

fn end_trip() {
  sound.clamp()
  if @round.is_won() {
    sound.cheer()
    progress.award(session.venue, @round, session.attempt.effort)
  }

  session.note_trip()
}

task charge_for_spyglass {
  run while settings.has_spyglass and session.attempt.would_look_cost()

  session.count_look()
}
