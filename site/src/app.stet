import ./game
import ./picture/scene { Scene }

view Page() {
  <main>
    <Scene round={game.round} chosen={game.chosen}/>
    <button on.click={game.send()}>"Push"</button>
  </main>
}
