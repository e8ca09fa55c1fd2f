// The foot of a basket's row, once the basket has left the station.
import icons { Icon }
import ./game
import ./words

// This is the id of the button that chooses a basket.
pub fn choice_id(basket: Size) -> HtmlName { "basket-{basket}" }

fn bring_back(basket: Size) {
  game.bring_back(basket)
  Window.focus(choice_id(basket))
}

pub view Dispatch(basket: Size) {
  if game.sent_with(basket) is some(move) {
    <div class="dispatch">
      <span class="sent-with">"notch {move.tension}, strength {move.push}"</span>
      <button
        class="icon bring-back"
        aria-label="Bring back {words.basket_name(game.round.level, basket)}"
        data-tip={words.bringing_back(game.round, basket)}
        on.click={bring_back(basket)}
      >
        <Icon name={icons.undo_2}/>
      </button>
    </div>
  }
}
