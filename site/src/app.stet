import widgets/tooltips { Tooltips }
import ./controls { Baskets, Pusher, Retries, Winch }
import ./drop_zones
import ./game
import ./help { HintButton, RulesButton }
import ./keys
import ./picture/scene { Scene }
import ./prize { Prize }
import ./progress
import ./rounds
import ./route { AnotherMarket, Trail }
import ./settings
import ./sling { Sling }
import ./sound { SoundButton, Speaker, WebAudio }
import ./spyglass { Spyglass }
import ./steady { Steady }

with Speaker = WebAudio {}

// Only these write to storage, so nothing else can erase an acorn.
claim never uses Storage.set except [
  progress.award,
  rounds.write,
  route.note_market,
  settings.set_spyglass,
  settings.set_sound,
]

view Page() {
  <div class="page" on.keydown={keys.press(event)} on.keydown.escape={sling.cancel()}>
    <header>
      <h1>"Treetop Zip Deliveries"</h1>
      <Trail/>
      <SoundButton/>
    </header>
    <main>
      <div class="heading">
        <h2>{route.puzzle.title}</h2>
        <HintButton key={route.puzzle.title}/>
        <RulesButton/>
        <p>{route.puzzle.story}</p>
      </div>
      <div class="stage" data-drop-zone={drop_zones.mark(:picture)}>
        <Sling>
          <Scene
            round={game.round}
            chosen={game.chosen}
            outlined={game.outlined}
            is_pinched={sling.is_pinched}
            on.choose={game.choose(value)}
          />
        </Sling>
        <p class="news" role="status"><Steady words={game.news}/></p>
      </div>
      <div class="panel">
        <Winch/>
        <Baskets/>
        if game.round.is_won() { <Prize/> } else { <Pusher/> }
        <Retries/>
        if not game.round.is_won() { <AnotherMarket/> }
        <Spyglass/>
      </div>
    </main>
    <Tooltips/>
  </div>
}
