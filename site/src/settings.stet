// The player's choices, which are kept in the browser.
import storage

live spyglass = storage.slot("treetop-zip.spyglass", true)

pub live has_spyglass = @spyglass.value

pub fn set_spyglass(is_on: Bool) { @spyglass.set(is_on) }
