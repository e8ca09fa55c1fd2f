// A villager's platform, and the ring that shows how far they can reach.
import ../rules/level { Order, Platform }
import ../rules/round { Round }
import ./animals { Animal, Mood }
import ./baskets { Goods, spread }
import ./frame

pub view Deck(round: Round, platform: Platform) {
  reach = frame.length(platform.villager.reach)

  <g
    class="of-{platform.villager.name}"
    transform="translate({frame.villager_x(platform)} {frame.deck_y(platform)})"
  >
    <g transform="scale({frame.direction(platform)} 1)">
      <Planks from={-2.0 * reach - 30.0} to={30.0}/>
      <g transform="scale(1.15)">
        <Animal villager={platform.villager} mood={mood(round, platform)}/>
      </g>
    </g>
    <rect class="nameplate" x="-27" y="11" width="54" height="20" rx="5"/>
    <text class="name" y="26">{platform.villager.title}</text>
    <Wishes orders={round.level.orders_for(platform)}/>
  </g>
}

fn mood(round: Round, platform: Platform) -> Mood {
  if round.is_over() {
    return if round.is_served(platform) { :happy } else { :sad }
  }

  if round.is_served(platform) { :hopeful } else { :waiting }
}

// The wishes hang under the deck, where they aren't mistaken for a basket.
view Wishes(orders: [Order]) {
  half = 5.0 + 14.0 * F64(orders.size)

  <g class="wishes" transform="translate(0 50)">
    <path class="cord" d="M-8 -19v5M8 -19v5"/>
    <rect class="board" x={-half} y="-15" width={2.0 * half} height="28" rx="7"/>
    for i, order in orders key i {
      <g transform="translate({spread(i, orders.size, 27.0)} 0)"><Goods good={order.good}/></g>
    }
  </g>
}

// The planks are braced against a trunk at the origin.
pub view Planks(from: F64, to: F64) {
  <path class="brace" d="M{from * 0.7} 6L0 48L{to * 0.7} 6"/>
  <rect class="planks" x={from} width={to - from} height="8" rx="3"/>
}

// A ring is filled by its real baskets, and promised by their outlines.
pub view Ring(platform: Platform, is_filled: Bool, is_promised: Bool) {
  <circle
    class="ring of-{platform.villager.name}"
    class.filled={is_filled}
    class.promised={is_promised}
    cx={frame.x(platform.at)}
    cy={frame.ring_y(platform)}
    r={frame.length(platform.villager.reach)}
  />
}
