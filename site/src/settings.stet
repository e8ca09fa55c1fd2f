// The player's choices, which are kept in the browser.
import storage

live spyglass = storage.slot("treetop-zip.spyglass", true)
live sound = storage.slot("treetop-zip.sound", true)

// Each tab has its own switch, which starts at the last choice that was made in any.
pub var has_spyglass = @spyglass.value
pub live has_sound = @sound.value

pub fn set_spyglass(is_on: Bool) {
  @has_spyglass = is_on
  @spyglass.set(is_on)
}

// This isn't the player's choice, so it isn't saved.
pub fn put_spyglass_away() { @has_spyglass = false }

pub fn set_sound(is_on: Bool) { @sound.set(is_on) }
