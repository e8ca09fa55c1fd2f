// The three steps of a turn: tighten, choose and push.
import icons { Icon }
import ./game
import ./keys
import ./packing { Packer }
import ./row { Row }
import ./rules/cable { slackest, tightest }
import ./rules/run { gentlest, hardest }
import ./session

pub view Winch() {
  <section>
    <h3><label for="tension">"Tighten the line"</label><b>"notch {game.round.tension}"</b></h3>
    <input
      id="tension"
      type="range"
      min={slackest}
      max={tightest}
      disabled={game.round.is_rolling() or game.round.is_over()}
      value={game.round.tension}
      on.input={game.wind(value)}
      on.keydown={keys.keep_arrows(event)}
    />
    <p class="ends" aria-hidden="true"><span>"slack"</span><span>"tight"</span></p>
  </section>
}

pub view Baskets() {
  live comes_packed = game.round.level.comes_packed

  <section>
    <h3 id="baskets">
      if @comes_packed { "Choose a basket" } else { "Pack, and choose a basket" }
    </h3>
    <div class="baskets" role="group" aria-labelledby="baskets">
      if @comes_packed {
        for basket in 0..game.round.level.baskets.size { <Row basket={basket}/> }
      } else {
        // An item that's in hand doesn't carry over to another attempt.
        <Packer key={session.attempts}/>
      }
    </div>
  </section>
}

pub view Pusher() {
  <section>
    <h3><label for="push">"Give it a push"</label><b>"strength {game.push}"</b></h3>
    <input
      id="push"
      type="range"
      min={gentlest}
      max={hardest}
      value={game.push}
      on.input={game.aim(value)}
      on.keydown={keys.keep_arrows(event)}
    />
    <p class="ends" aria-hidden="true"><span>"gentle"</span><span>"hard"</span></p>

    // A button that's really disabled would lose the keyboard's focus during each trip.
    <button id="send" class="primary send" aria-disabled={not game.can_send} on.click={game.send()}>
      "Push"
    </button>
  </section>
}

pub view Retries() {
  <div class="retries">
    <button aria-disabled={not game.can_take_back} on.click={game.take_back()}>
      <Icon name={icons.undo_2}/>"Take back"
    </button>
    <button on.click={game.start_over()}><Icon name={icons.rotate_ccw}/>"Start over"</button>
  </div>
}
