// Words that keep their room while a basket rolls. If they shrank, Push would move from under the
// finger: up if they're above it, or down if they're below and the page is scrolled to its foot.
import ./game

pub view Steady(words: Str) {
  var before_push = ""

  task remember {
    run while not game.round.is_rolling()
    restart on words

    @before_push = words
  }

  <span class="steady" data-room={if game.round.is_rolling() { @before_push }}>
    <span>{words}</span>
  </span>
}
