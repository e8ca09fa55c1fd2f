// The whole picture of a round.
import ../rules/cable { Tension, drop, span }
import ../rules/round { Round }
import ./animals { Badger }
import ./baskets { Basket, Outline }
import ./confetti { Confetti }
import ./forest { Backdrop, Foliage, Hut, Trunk }
import ./frame
import ./platforms { Deck, Planks, Ring }

// `outlined` is another state of the same round, to be drawn in outline.
pub view Scene(round: Round, chosen: Size?, outlined: Round?, is_pinched: Bool, on.choose: Size) {
  live platforms = round.level.platforms()

  <svg viewBox="0 0 {frame.width} {frame.height}" role="img" aria-label="The cable and the village">
    <Backdrop/>
    for i, platform in @platforms key i { <Trunk x={frame.villager_x(platform)}/> }
    <Trunk x={62.0} girth={2.2}/>
    <Trunk x={1000.0} girth={2.0}/>
    <Foliage/>
    <Stations tension={round.tension}/>
    for i, platform in @platforms key i { <Deck round={round} platform={platform}/> }
    for i, platform in @platforms key i {
      <Ring
        platform={platform}
        is_filled={round.is_served(platform)}
        is_promised={outlined?.is_served(platform) else false}
      />
    }
    if outlined is some(outcome) { <Outlines round={outcome}/> }
    <Line round={round}/>
    <Waiting
      round={round}
      chosen={if chosen is some(basket) and round.can_send(basket) { chosen } else { none }}
      is_pinched={is_pinched}
      on.choose={on.choose(value)}
    />
    if round.is_won() { <Confetti/> }
  </svg>
}

view Line(round: Round) {
  live line = round.cable()

  <polyline class="cable" points={frame.cable_points(@line)}/>
  for rider in round.riders key rider.basket {
    <g class="rider" transform="translate({frame.point(@line, rider.at)})">
      <g class={if round.rolling_basket() == rider.basket { "rolling" } else { "clamped" }}>
        <Basket level={round.level} basket={rider.basket}/>
      </g>
    </g>
  }
}

view Outlines(round: Round) {
  live line = round.cable()

  <g class="outlines">
    <polyline points={frame.cable_points(@line)}/>
    for rider in round.riders key rider.basket {
      <g class="outline" transform="translate({frame.point(@line, rider.at)})">
        <Outline level={round.level} basket={rider.basket}/>
      </g>
    }
  </g>
}

// The chosen basket is hooked on the cable if it's free to go, and the rest hang under the station.
// On a page that's pinched larger, a finger may only be moving the view, so it has to tap.
view Waiting(round: Round, chosen: Size?, is_pinched: Bool, on.choose: Size) {
  for place, basket in round.waiting().filter(it => it != chosen) key basket {
    <g
      class="spare"
      role="presentation"
      transform="translate({24 + 36 * place} {frame.y(0) + 63.0}) scale(0.8)"
      on.pointerdown={if not (is_pinched and event.touch) { on.choose(basket) }}
      on.click={if is_pinched { on.choose(basket) }}
    >
      <Basket level={round.level} basket={basket}/>
    </g>
  }
  if chosen is some(basket) {
    <g class="hooked" transform="translate({frame.x(0)} {frame.y(0)})">
      <Basket level={round.level} basket={basket}/>
    </g>
  }
}

view Stations(tension: Tension) {
  (top, bottom) = (frame.y(0), frame.y(drop))

  <path class="cable" d="M62 {top}H{frame.x(0)}M{frame.x(span)} {bottom}H1000"/>

  // A bracket holds each end of the span.
  <path class="bracket" d="M{frame.x(0)} {top}v-16H80M{frame.x(span)} {bottom}h20"/>
  <Hut x={52.0} y={top + 52.0}/>
  <g transform="translate(62 {top + 52.0})"><Planks from={-56.0} to={112.0}/></g>
  <g transform="translate(106 {top + 52.0})"><Badger/></g>
  <g class="winch" style.translate="72px {top + 8.0}px" style.rotate="{tension * -25}deg">
    <circle r="11"/>
    <path d="M-15 0h30M0 -15v30M-10.5 -10.5l21 21M-10.5 10.5l21 -21"/>
  </g>
  <Hut x={992.0} y={bottom + 52.0}/>
  <g transform="translate(1000 {bottom + 52.0})"><Planks from={-56.0} to={38.0}/></g>
}
