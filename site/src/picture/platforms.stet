// A villager's platform, and the ring that shows how far they can reach.
import ../rules/level { Platform }
import ./animals { Animal, Mood }
import ./frame

pub view Deck(platform: Platform, mood: Mood) {
  reach = frame.length(platform.villager.reach)
  toward = frame.direction(platform)

  <g
    class="of-{platform.villager.name}"
    transform="translate({frame.villager_x(platform)} {frame.deck_y(platform)})"
  >
    <g transform="scale({toward} 1)">
      <Planks from={-1.6 * reach - 34.0} to={30.0}/>
      <g transform="scale(1.15)"><Animal villager={platform.villager} mood={mood}/></g>
    </g>
    <rect class="nameplate" x="-27" y="11" width="54" height="20" rx="5"/>
    <text class="name" y="26">{platform.villager.title}</text>
  </g>
}

// The planks are braced against a trunk at the origin.
pub view Planks(from: F64, to: F64) {
  <path class="brace" d="M{from * 0.7} 6L0 48L{to * 0.7} 6"/>
  <rect class="planks" x={from} width={to - from} height="8" rx="3"/>
}

pub view Ring(platform: Platform, is_filled: Bool) {
  <circle
    class="ring of-{platform.villager.name}"
    class.filled={is_filled}
    cx={frame.x(platform.at)}
    cy={frame.ring_y(platform)}
    r={frame.length(platform.villager.reach)}
  />
}
