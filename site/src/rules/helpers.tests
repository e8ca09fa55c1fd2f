import ./level { Level, Platform }

// Says all that makes one village differ from another, in words that a change of layout won't
// alter.
pub fn describe(level: Level) -> List<Text> {
  orders = level.orders.map(order => {
    Platform { villager, at, depth, side } = order.platform
    place = if order.basket is some(basket) { "in {basket}" } else { "from the shelf" }
    "{order.good.label} {place} to {villager.title} at {at}, {depth}, {side.name}"
  })

  orders + ["sand {level.baskets.map(basket => "{basket.sand}").join(" ")}"]
}
