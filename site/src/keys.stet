// Playing by the keyboard.
import widgets/shortcuts { Command }
import ./game
import ./rules/cable { Tension }
import ./rules/run { Push }

pub type Action = tighten | slacken | next_basket | harder | gentler | send | take_back | start_over

pub const commands: List<Command<Action>> = [
  Command { id: :tighten, label: "Tighten the line", keys: "up" },
  Command { id: :slacken, label: "Slacken the line", keys: "down" },
  Command { id: :next_basket, label: "Choose the next basket", keys: "b" },
  Command { id: :harder, label: "Push harder", keys: "right" },
  Command { id: :gentler, label: "Push more gently", keys: "left" },
  Command { id: :send, label: "Push", keys: "p" },
  Command { id: :take_back, label: "Take a basket back", keys: "z" },
  Command { id: :start_over, label: "Start over", keys: "r" },
]

var listener = shortcuts.Listener()

pub fn press(event: KeyEvent) {
  wanted = @listener.press(event, commands) else return
  match wanted {
    :tighten => wind_by(1)
    :slacken => wind_by(-1)
    :harder => aim_by(1)
    :gentler => aim_by(-1)
    // A key that's held down mustn't send every basket, or take them all back.
    _ if event.repeat => return
    :next_basket => game.choose_next()
    :send => game.send()
    :take_back => game.take_back()
    :start_over => game.start_over()
  }
}

// A slider that has the focus keeps the arrow keys for itself.
pub fn keep_arrows(event: KeyEvent) {
  if event.key.starts_with("Arrow") { event.stop_propagation() }
}

fn wind_by(notches: Int) {
  if Tension.of(game.round.tension + notches) is some(tension) { game.wind(tension) }
}

fn aim_by(change: Int) {
  if Push.of(game.push + change) is some(push) { game.aim(push) }
}
