import ./controls { Baskets, Pusher, Winch }
import ./game
import ./picture/scene { Scene }
import ./words

view Page() {
  <div class="page">
    <header>
      <h1>"Treetop Zip Deliveries"</h1>
    </header>
    <main>
      <hgroup>
        <h2>{game.puzzle.title}</h2>
        <p>{game.puzzle.story}</p>
      </hgroup>
      <div class="stage">
        <Scene round={game.round} chosen={game.chosen}/>
        <p class="news" role="status">{words.news(game.round)}</p>
      </div>
      <div class="panel">
        <Winch/>
        <Baskets/>
        <Pusher/>
      </div>
    </main>
  </div>
}
