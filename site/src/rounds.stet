// The half-played rounds, which are kept in the browser. Each has a key of its own, so that no tab
// can undo what another has kept elsewhere. Slots wouldn't do, since a slot's key never changes.
import json
import page
import ./route { Stop }
import ./rules/attempt { Attempt, Kept }
import ./rules/level { Level }

// A round is stored in two parts. The ending is a mark that changes each time that it's dropped. A
// page that had nothing kept couldn't otherwise tell that a whole round has since come and gone.
pub type Part = round | ending

data Stored { round: Text?, ending: Text? }

// This is what was stored of the open round when this page last opened, saved or dropped it.
var last_seen: Stored? = none

pub fn reopen(stop: Stop, level: Level) -> Attempt? {
  note_as_seen(stop)
  attempt.reopen(level, try read(stop))
}

pub fn has_changed_elsewhere(stop: Stop) -> Bool { stored(stop) != @last_seen }

// This is for a change that the player has made, which replaces whatever any tab has kept.
pub fn keep(stop: Stop, changed: Attempt) {
  kept = changed.kept() else return
  if read(stop) == kept { return }

  // An older round mustn't stand in for this one, since it could earn an acorn that this has lost.
  if not save(stop, kept) { drop(stop) }
}

// Notes how far a trip has got, and drops the round if it has won. A trip goes on by itself, so it
// doesn't count as a change, and leaves alone a round that another page has since changed, or
// rolled further.
pub fn note_trip(stop: Stop, rolled: Attempt) {
  kept = read(stop) else return
  noted_at = kept.rolling_at else return
  is_behind = rolled.kept()?.rolling_at is some(at) and at < noted_at
  if kept.choices != rolled.choices() or is_behind { return }
  if rolled.kept() is some(further_on) { _ = save(stop, further_on) } else { drop(stop) }
}

// Removes the round, and marks its ending for other pages to see.
pub fn drop(stop: Stop) {
  _ = write(stop, :round, none)
  _ = write(stop, :ending, page.uuid())
  note_as_seen(stop)
}

// Returns false if the browser can't save.
fn save(stop: Stop, kept: Kept) -> Bool {
  is_saved = write(stop, :round, json.encode(kept))
  note_as_seen(stop)
  is_saved
}

fn read(stop: Stop) -> Kept? {
  json.try_decode<Kept>(try Storage.get(:local, key_for(stop, :round)))
}

fn note_as_seen(stop: Stop) { @last_seen = stored(stop) }

fn stored(stop: Stop) -> Stored {
  Stored {
    round: Storage.get(:local, key_for(stop, :round)),
    ending: Storage.get(:local, key_for(stop, :ending)),
  }
}

// This is only public so that the claim in app.stet can name it.
pub fn write(stop: Stop, part: Part, text: Text?) -> Bool {
  // No acorn or setting is saved under such a key.
  claim before Storage.set(_, key, _) { key.starts_with("treetop-zip.round.") }

  Storage.set(:local, key_for(stop, part), text)
}

fn key_for(stop: Stop, part: Part) -> Text {
  key: Text = match stop {
    :village(number) => "treetop-zip.round.puzzle-{number}"
    :market(number) => "treetop-zip.round.market-{number}"
  }

  if part == :ending { "{key}.ending" } else { key }
}
