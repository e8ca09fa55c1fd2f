// A basket and the shopping in it, drawn with its pulley at the origin.
import ../rules/level { Good, Level, Order, Villager }
import ./frame

const tub = "M-19 24h38l-4 20q-1 3 -4 3h-22q-3 0 -4 -3Z"
const sack = "M-7 11h14l-3 7q16 10 16 21q0 8 -9 8h-22q-9 0 -9 -8q0 -11 16 -21Z"
const whole_tag = "M0 -6a6 6 0 0 1 0 12a6 6 0 0 1 0 -12"
const whole_cross = "M-8 0h16M0 -8v16"

// Each further owner of a basket colors a smaller part of its cross, over the last one's.
const cross_parts: List<Text> = [whole_cross, "M0 -8v16", "M0 0v-8", "M0 0h-8", "M0 0h0"]

pub view Basket(level: Level, basket: Size) {
  if level.is_sandbag(basket) {
    <Sandbag/>
  } else {
    <path class="rope" d="M-18 24L0 3L18 24"/>
    <Pile orders={level.contents(basket)} sacks={level.sacks_in(basket)}/>
    <path class="wicker" d={tub}/>
    <path class="weave" d="M-17 32h34M-15 40h30M-9 25l1 21M9 25l-1 21"/>
    <rect class="wicker" x="-21" y="22" width="42" height="5" rx="2.5"/>
    if not level.comes_packed { <text class="numeral" x="-12" y="40">"{basket + 1}"</text> }
    <Tag owners={level.owners(basket)}/>
  }
  <circle class="pulley" r="5"/>
}

view Pile(orders: [Order], sacks: Size) {
  count = sacks + orders.size
  is_crowded = count > 2 or (count == 2 and orders.any(order => order.good == :pumpkin))

  for i in 0..sacks {
    <g transform={place_in_pile(i, count, is_crowded)}><Sand/></g>
  }
  for i, order in orders key i {
    <g transform={place_in_pile(sacks + i, count, is_crowded)}><Goods good={order.good}/></g>
  }
}

// What wouldn't fit side by side is drawn smaller, with the last three in front of the rest.
fn place_in_pile(index: Size, count: Size, is_crowded: Bool) -> Text {
  if not is_crowded { return "translate({spread(index, count, 16.0)} 20)" }
  behind = max(count - 3, 0)
  if index < behind {
    return "translate({spread(index, behind, 13.0)} 10) scale(0.7)"
  }

  "translate({spread(index - behind, count - behind, 11.5)} 19) scale(0.7)"
}

pub view Outline(level: Level, basket: Size) {
  if level.is_sandbag(basket) {
    <path class="faint" d="M0 0v11{sack}"/>
  } else {
    <path class="faint" d="M-19 24L0 0L19 24{tub}"/>
    <Crosshair owners={level.owners(basket)}/>
  }
}

// This marks where the middle of a tag would be. It's a cross, so that it's never taken for one.
view Crosshair(owners: [Villager]) {
  if owners.is_empty() { return }
  <g transform="translate(0 {frame.tag_drop})">
    <path class="crosshair-rim" d={whole_cross}/>
    for i, owner in owners key i {
      <path class="crosshair of-{owner.name}" d={cross_parts[i]}/>
    }
  </g>
}

// A shared basket has one tag in all its owners' colors, so that it still has just one middle.
view Tag(owners: [Villager]) {
  if owners.is_empty() { return }
  <g transform="translate(0 {frame.tag_drop})">
    for i, owner in owners key i {
      <path class="tag of-{owner.name}" d={tag_part(i, owners.size)}/>
    }
    <circle class="tag-rim" r="6.5"/>
    <circle r="1.5" fill="#fff"/>
  </g>
}

// Each part runs clockwise from the top, and leaves one slice of the part under it showing.
fn tag_part(index: Size, count: Size) -> Text {
  if index == 0 { return whole_tag }
  turn = F64(count - index) / F64(count)
  angle = (360.0 * turn).to_radians()
  "M0 0v-6A6 6 0 {if turn > 0.5 { 1 } else { 0 }} 1 {6.0 * angle.sin()} {-6.0 * angle.cos()}Z"
}

// Returns where to put one of several things in a row that's centered on zero.
pub fn spread(index: Size, count: Size, gap: F64) -> F64 {
  (F64(index) - F64(count - 1) / 2.0) * gap
}

view Sandbag() {
  <path class="rope" d="M0 0v16"/>
  <path class="sack" d={sack}/>
  <path class="rope" d="M-5 18h10"/>
  <text class="stencil" y="40">"SAND"</text>
}

// This is a sack that can be packed, which is drawn at the size of the goods.
pub view Sand() {
  <path class="sack ballast" d={sack} transform="translate(0 -22) scale(0.65)"/>
}

pub view Goods(good: Good) {
  match good {
    :berries => {
      for (x, y) in [(-6, 1), (6, 1), (0, 2), (-3, -4), (3, -5)] key x {
        <circle cx={x} cy={y} r="4" fill="#4a55b8" stroke="#2e3578"/>
      }
    }
    :eggs => {
      for x in [-4, 4] {
        <ellipse cx={x} cy="-1" rx="5" ry="7" fill="#fffaf0" stroke="#bba987"/>
      }
    }
    :bread => {
      <ellipse cy="-1" rx="13" ry="7.5" fill="#d9933f" stroke="#96591c"/>
      <path d="M-7 -1l3 -4M-1 -1l3 -5M5 -1l3 -4" stroke="#fbe3b3" stroke-width="2"/>
    }
    :carrots => {
      <path d="M-5 -5l-4 -7M-5 -5l1 -8M5 -5l-1 -8M5 -5l4 -7" stroke="#3f9142" stroke-width="2"/>
      <path d="M-9 -5q4 -3 8 0l-3 14ZM1 -5q4 -3 8 0l-5 14Z" fill="#f5801f"/>
    }
    :honey => {
      <rect x="-8" y="-8" width="16" height="16" rx="5" fill="#f5b01f" stroke="#a9700a"/>
      <rect x="-7" y="-11" width="14" height="4" rx="1.5" fill="#c5442f"/>
    }
    :cheese => {
      <path d="M-11 7v-9l16 -8q6 2 6 8v9Z" fill="#ffd84d" stroke="#b98f0e"/>
      <path d="M-4 0h.1M4 -4h.1M6 2h.1" stroke="#d9a514" stroke-width="3.5" stroke-linecap="round"/>
    }
    :apples => {
      for x in [-5, 5] {
        <circle cx={x} cy="-1" r="6.5" fill="#dc3b32" stroke="#96201a"/>
      }
      <path d="M-5 -7v-3M5 -7q1 -5 6 -4" fill="none" stroke="#3c7a2f" stroke-width="2"/>
    }
    :melon => {
      <ellipse cy="-2" rx="13" ry="10" fill="#7cc25a" stroke="#2c6e2e"/>
      <path
        d="M-6 -10q-5 8 0 16M0 -12v20M6 -10q5 8 0 16"
        fill="none"
        stroke="#2c6e2e"
        stroke-width="2"
      />
    }
    :pumpkin => {
      <path d="M0 -11l2 -5" stroke="#3c7a2f" stroke-width="3"/>
      for rx in [15, 7] {
        <ellipse cy="-2" rx={rx} ry="10.5" fill="#f5861f" stroke="#b3540a"/>
      }
    }
  }
}
