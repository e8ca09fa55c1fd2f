// What heads the news until the player's next deed. It's about the address, or an item that was
// refused.
import router
import ./route

pub var text: Text? = none

pub fn show(words: Str) { @text = words }

pub fn clear() { @text = none }

task check_address {
  restart on router.url

  @text = route.complaint
}
