// The switch for the forecast, and the forecast in words.
import ./game
import ./settings
import ./steady { Steady }
import ./words

live caption: Text = if game.forecast is some(forecast) {
  words.forecast(forecast)
} else if settings.has_spyglass and not game.round.level.is_packed() {
  "It shows nothing until every order is packed."
} else if settings.has_spyglass {
  "It shows where the next push will end."
} else if game.last_try is not none {
  "The outline shows where your last try ended."
} else {
  "You're playing by eye."
}

pub view Spyglass() {
  <div class="spyglass">
    <label>
      <input
        type="checkbox"
        role="switch"
        checked={settings.has_spyglass}
        on.change={settings.set_spyglass(checked)}
      />
      "Spyglass"
    </label>
    <p class="forecast"><Steady words={@caption}/></p>
  </div>
}
