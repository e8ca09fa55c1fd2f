// The hint for a puzzle, and the rules of the game.
import icons { Icon }
import widgets/dialog { Dialog }
import widgets/shortcuts
import ./keys
import ./route
import ./rules/level { capacity, sack_kilos }
import ./words

pub view HintButton() {
  var is_open = false

  <button class="ghost" on.click={@is_open = true}><Icon name={icons.lightbulb}/>"Hint"</button>
  if @is_open {
    <Dialog aria-label="Hint" on.close={@is_open = false}>
      <h2>{route.puzzle.title}</h2>
      <p class="hint">{route.puzzle.hint}</p>
      <details>
        <summary>"Show me a whole solution"</summary>
        <ol>
          for i, step in words.solution(route.puzzle) key i { <li>{step}</li> }
        </ol>
      </details>
      <button class="primary close" autofocus on.click={@is_open = false}>
        "Back to the cable"
      </button>
    </Dialog>
  }
}

pub view RulesButton() {
  var is_open = false

  <button class="ghost" on.click={@is_open = true}>
    <Icon name={icons.book_open}/>"How to play"
  </button>
  if @is_open {
    <Dialog aria-label="How to play" on.close={@is_open = false}>
      <h2 tabindex="-1" autofocus>"How to play"</h2>
      <ul>
        <li>
          "Send every basket. Each clamps on where it first stops, and none can pass another."
        </li>
        <li>
          "Each basket deepens the sag. That lowers the earlier ones, and lets the next run further."
        </li>
        <li>
          "To push, use the button, or drag left anywhere on the picture and let go. Escape calls a drag off. While the page is pinched larger, a finger's swipe only moves the view, so use the button."
        </li>
        <li>"You can work the winch between pushes, but it locks when you make the last one."</li>
        <li>
          "An order is delivered if the middle of its basket's tag is in the ring of the same color, once the last basket has settled."
        </li>
        <li>
          "A sent basket's row shows its notch and strength. Its “Bring back” button, the curved arrow, returns it to try again, along with any sent after it. That counts as taking back."
        </li>
        <li>
          "A win earns an acorn. You get another for taking nothing back, and a third for playing without the spyglass, so switch that off before you pack or aim."
        </li>
      </ul>
      <h3>"Packing"</h3>
      <ul>
        <li>
          "In puzzles 11 to 14, you pack the baskets. Drag an item between the shelf and a waiting basket's row, or click or tap it and then its new place. With the keys, Tab to it, press Space, move it with the arrows, and press Space again."
        </li>
        <li>
          "A basket holds up to {capacity} kg, besides its own 1 kg. A sack of sand weighs {sack_kilos} kg."
        </li>
        <li>
          "Every order has to be packed before you push. Sand may stay behind, but even an empty basket has to go."
        </li>
        <li>
          "You can repack the waiting baskets between pushes. Taking a basket back restores the packing as it was at that push."
        </li>
      </ul>
      <h3>"Keys"</h3>
      <shortcuts.Sheet commands={keys.commands}/>
      <button class="primary close" on.click={@is_open = false}>"Back to the cable"</button>
    </Dialog>
  }
}
