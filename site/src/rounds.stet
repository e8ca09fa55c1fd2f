// The half-played rounds, which are kept in the browser. Each has a key of its own, so that no tab
// can undo what another has kept elsewhere. Slots wouldn't do, since a slot's key never changes.
import json
import page
import ./route { Venue }
import ./rules/attempt { Attempt, Kept }
import ./rules/level { Level }

// A round is stored in two parts. The ending is a mark that changes each time that it's dropped. A
// page that had nothing kept couldn't otherwise tell that a whole round has since come and gone.
pub type Part = round | ending

data Stored { round: Text?, ending: Text? }

// This is what was stored of the open round when this page last opened, saved or dropped it.
var last_seen: Stored? = none

pub fn reopen(venue: Venue, level: Level) -> Attempt? {
  note_as_seen(venue)
  attempt.reopen(level, try read(venue))
}

pub fn has_changed_elsewhere(venue: Venue) -> Bool { stored(venue) != @last_seen }

// This is for a change that the player has made, which replaces whatever any tab has kept.
pub fn keep(venue: Venue, changed: Attempt) {
  kept = changed.kept() else return
  if read(venue) == kept { return }

  // An older round mustn't stand in for this one, since it could earn an acorn that this has lost.
  if not save(venue, kept) { drop(venue) }
}

// Notes how far a trip has got, and drops the round if it has won. A trip goes on by itself, so it
// doesn't count as a change, and leaves alone a round that another page has since changed, or
// rolled further.
pub fn note_trip(venue: Venue, rolled: Attempt) {
  kept = read(venue) else return
  noted_at = kept.rolling_at else return
  is_behind = rolled.kept()?.rolling_at is some(at) and at < noted_at
  if kept.choices != rolled.choices() or is_behind { return }
  if rolled.kept() is some(further_on) { _ = save(venue, further_on) } else { drop(venue) }
}

// Removes the round, and marks its ending for other pages to see.
pub fn drop(venue: Venue) {
  _ = write(venue, :round, none)
  _ = write(venue, :ending, page.uuid())
  note_as_seen(venue)
}

// Returns false if the browser can't save.
fn save(venue: Venue, kept: Kept) -> Bool {
  is_saved = write(venue, :round, json.encode(kept))
  note_as_seen(venue)
  is_saved
}

fn read(venue: Venue) -> Kept? {
  json.try_decode<Kept>(try Storage.get(:local, key_for(venue, :round)))
}

fn note_as_seen(venue: Venue) { @last_seen = stored(venue) }

fn stored(venue: Venue) -> Stored {
  Stored {
    round: Storage.get(:local, key_for(venue, :round)),
    ending: Storage.get(:local, key_for(venue, :ending)),
  }
}

// This is only public so that the claim in app.stet can name it.
pub fn write(venue: Venue, part: Part, text: Text?) -> Bool {
  // No acorn or setting is saved under such a key.
  claim before Storage.set(_, key, _) { key.starts_with("treetop-zip.round.") }

  Storage.set(:local, key_for(venue, part), text)
}

fn key_for(venue: Venue, part: Part) -> Text {
  key: Text = match venue {
    :village(number) => "treetop-zip.round.puzzle-{number}"
    :market(number) => "treetop-zip.round.market-{number}"
  }

  if part == :ending { "{key}.ending" } else { key }
}
