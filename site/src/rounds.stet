// The half-played rounds, which are kept in the browser. Each has a key of its own, so that no tab
// can undo what another has kept elsewhere. Slots wouldn't do, since a slot's key never changes.
import json
import page
import ./route { Stop }
import ./rules/attempt { Attempt, Kept }
import ./rules/level { Level }

// This is what was stored of the open round when this page last opened or wrote it.
var seen: List<Text?> = []

pub fn reopen(stop: Stop, level: Level) -> Attempt? {
  @seen = stored(stop)
  attempt.reopen(level, try read(stop))
}

pub fn has_changed_elsewhere(stop: Stop) -> Bool { stored(stop) != @seen }

// This is for a change that the player has made, which replaces whatever any tab has kept.
pub fn keep(stop: Stop, changed: Attempt) {
  kept = changed.kept() else return
  if read(stop) == kept { return }

  // An older round mustn't stand in for this one, since it could earn an acorn that this has lost.
  if not write(stop, kept) { drop(stop) }
}

// Notes how far a trip has got, and drops the round if it has won. A trip goes on by itself, so it
// doesn't count as a change, and leaves alone a round that another page has since changed, or
// rolled further.
pub fn note_trip(stop: Stop, rolled: Attempt) {
  kept = read(stop) else return
  noted_at = kept.rolling_at else return
  is_behind = rolled.kept()?.rolling_at is some(at) and at < noted_at
  if kept.choices == rolled.choices() and not is_behind { _ = write(stop, rolled.kept()) }
}

pub fn drop(stop: Stop) { _ = write(stop, none) }

fn read(stop: Stop) -> Kept? {
  json.try_decode<Kept>(try Storage.get(:local, key_for(stop)))
}

fn stored(stop: Stop) -> List<Text?> {
  [Storage.get(:local, key_for(stop)), Storage.get(:local, ending_key_for(stop))]
}

// Returns false if the browser can't save.
pub fn write(stop: Stop, kept: Kept?) -> Bool {
  // No acorn or setting is saved under such a key.
  claim before Storage.set(_, key, _) { key.starts_with("treetop-zip.round.") }

  is_saved = Storage.set(:local, key_for(stop), kept.map(it => json.encode(it)))
  if kept is none { _ = Storage.set(:local, ending_key_for(stop), page.uuid()) }
  @seen = stored(stop)
  is_saved
}

fn key_for(stop: Stop) -> Text {
  match stop {
    :village(number) => "treetop-zip.round.puzzle-{number}"
    :market(number) => "treetop-zip.round.market-{number}"
  }
}

// What's here changes each time that a round is dropped. A page that had nothing kept couldn't
// otherwise tell that a whole round has since come and gone.
fn ending_key_for(stop: Stop) -> Text { "{key_for(stop)}.ending" }
