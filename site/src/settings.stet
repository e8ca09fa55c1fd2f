// The player's choices, which are kept in the browser.
import storage

live spyglass = storage.slot("treetop-zip.spyglass", true)
live sound = storage.slot("treetop-zip.sound", true)

pub live has_spyglass = @spyglass.value
pub live has_sound = @sound.value

pub fn set_spyglass(is_on: Bool) { @spyglass.set(is_on) }

pub fn set_sound(is_on: Bool) { @sound.set(is_on) }
