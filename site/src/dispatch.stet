// The foot of a basket's row, once the basket has left the station.
import ./game

pub view Dispatch(basket: Size) {
  if game.sent_with(basket) is some(move) {
    <div class="dispatch">
      <span class="sent-with">"notch {move.tension}, strength {move.push}"</span>
    </div>
  }
}
