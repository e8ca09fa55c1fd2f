// The attempt that's open in this page, and when it's kept, dropped and reopened.
import ./notice
import ./rounds
import ./route
import ./rules/attempt { Attempt }
import ./settings

// This is where the attempt belongs, which is still needed once the address has moved on.
pub var venue = route.venue
pub var attempt = Attempt(route.puzzle.level)

// This counts the times that another attempt has taken over, whether new or reopened.
pub var attempts = 0

// A deed has no other way to change the attempt, so none can forget to end the notice.
pub fn play(deed: fn(edit Attempt)) {
  notice.clear()
  deed(edit @attempt)
}

pub fn start_over() {
  rounds.drop(@venue)
  @attempts += 1
  play(it => it = Attempt(route.puzzle.level))
}

// These two happen by themselves, so they aren't deeds.
pub fn roll_for(seconds: F64) { @attempt.roll_for(seconds) }

pub fn count_look() { @attempt.look() }

pub fn note_trip() { rounds.note_trip(@venue, @attempt) }

fn reopen() {
  @attempts += 1
  reopened = rounds.reopen(@venue, route.puzzle.level)
  if reopened is some(kept) and not kept.effort.has_peeked { settings.put_spyglass_away() }
  @attempt = reopened else Attempt(route.puzzle.level)
}

task follow_route {
  restart on route.venue

  note_trip()
  @venue = route.venue
  reopen()
}

// Back or Forward can show a page just as it was left, though the game has since been played on.
task catch_up_on_returning {
  loop {
    await Window.wait_for(["pageshow"])
    if rounds.has_changed_elsewhere(@venue) {
      notice.clear()
      reopen()
    }
  }
}

task keep_each_change {
  restart on @attempt.choices()

  rounds.keep(@venue, @attempt)
}

// A phone may close a hidden tab without telling it.
task note_trip_on_leaving {
  loop {
    await Window.wait_for(["pagehide", "visibilitychange"])
    note_trip()
  }
}
