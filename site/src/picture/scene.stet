// The whole picture of a round.
import ../rules/cable { drop, span }
import ../rules/round { Round }
import ./animals { Badger }
import ./forest { Backdrop, Foliage, Hut, Trunk }
import ./frame
import ./platforms { Deck, Planks, Ring }

pub view Scene(round: Round) {
  live platforms = round.level.platforms()

  <svg viewBox="0 0 {frame.width} {frame.height}" role="img" aria-label="The cable and the village">
    <Backdrop/>
    for i, platform in @platforms key i { <Trunk x={frame.villager_x(platform)}/> }
    <Trunk x={62.0} girth={2.2}/>
    <Trunk x={1000.0} girth={2.0}/>
    <Foliage/>
    <Stations/>
    for i, platform in @platforms key i { <Ring platform={platform} is_filled={false}/> }
    for i, platform in @platforms key i { <Deck platform={platform} mood={:waiting}/> }
    <polyline class="cable" points={frame.outline(round.cable())}/>
  </svg>
}

view Stations() {
  (top, bottom) = (frame.y(0), frame.y(drop))

  <path class="cable" d="M62 {top}H{frame.x(0)}M{frame.x(span)} {bottom}H1000"/>
  <Hut x={56.0} y={top + 52.0}/>
  <g transform="translate(62 {top + 52.0})"><Planks from={-56.0} to={112.0}/></g>
  <g transform="translate(104 {top + 52.0})"><Badger/></g>
  <Hut x={992.0} y={bottom + 52.0}/>
  <g transform="translate(1000 {bottom + 52.0})"><Planks from={-56.0} to={38.0}/></g>
}
