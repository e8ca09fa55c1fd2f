// What the page says about a round.
import ./rules/level { Item, Level, Order, Verdict, capacity }
import ./rules/puzzle { Puzzle, play }
import ./rules/round { Refusal, Round, basket_width, end_of_line }

pub fn order_name(order: Order) -> Text { "{order.platform.villager.title}'s {order.good.label}" }

// This suits the middle of a sentence.
pub fn basket_name(level: Level, basket: Size) -> Text {
  if not level.comes_packed { return "basket {basket + 1}" }
  contents = level.contents(basket)
  if contents.is_empty() { "the sandbag" } else { contents.map(order_name).join(" and ") }
}

// Warns of the baskets that would have to come back with this one.
pub fn bringing_back(round: Round, basket: Size) -> Text {
  turn = round.riders.find_where(rider => rider.basket == basket) else panic("it hasn't gone")
  match round.riders.size - 1 - turn {
    0 => "Bring back"
    1 => "Bring back, with the basket sent after it"
    later => "Bring back, with the {later} baskets sent after it"
  }
}

// A basket can't be repacked once it has gone, so the last push's packing does for them all.
pub fn solution(puzzle: Puzzle) -> List<Text> {
  level = play(puzzle.level, puzzle.solution)?.level else panic("the solution was refused")
  pushes = puzzle.solution.map(move => {
    "At notch {move.tension}, push {basket_name(level, move.basket)} with strength {move.push}."
  })

  if level.comes_packed { return pushes }
  List.filled_by(level.baskets.size, basket => packing_step(level, basket)) + pushes
}

fn packing_step(level: Level, basket: Size) -> Text {
  var names = level.contents(basket).map(order_name)
  if level.sacks_in(basket) > 0 { names.push(sand(level.sacks_in(basket))) }
  if names.is_empty() { return "Leave basket {basket + 1} empty." }
  "Put {listed(names)} in basket {basket + 1}."
}

pub fn sand(sacks: Size) -> Text { "{sacks.with_noun("sack", "sacks")} of sand" }

table verdict_name(verdict: Verdict) -> Str {
  :in_reach  => "in reach"
  :too_high  => "too high"
  :too_low   => "too low"
  :too_short => "too short"
  :too_far   => "too far"
}

// Returns how things stand for an order, or none until its basket has clamped on.
pub fn standing(round: Round, order: Order) -> Text? {
  if round.is_delivered(order) { return "delivered" }
  verdict_name(try round.verdict(order))
}

// Lists how the orders on the cable would stand after a push.
pub fn forecast(round: Round) -> Text {
  standings = round.level.orders.filter_map(order => {
    some("{order_name(order)} {verdict_name(try round.verdict(order))}")
  })

  if not standings.is_empty() { return "After this push: {standings.join(", ")}." }
  load = if round.level.comes_packed { "only the sandbag" } else { "no shopping" }
  "After this push: {load} on the line."
}

// Joins names as in "eggs, bread and honey".
fn listed(names: [Text]) -> Text {
  last = names.size - 1
  if last == 0 { names[0] } else { "{names[..last].join(", ")} and {names[last]}" }
}

// Says why an item stayed where it was.
pub fn refusal(level: Level, item: Item, why: Refusal) -> Text {
  name = if item is :order(i) { order_name(level.orders[i]) } else { "the sand" }
  match why {
    :overfills(basket) => "No room for {name}: basket {basket + 1} holds at most {capacity} kg."
    :rolling => "Nothing can be moved while a basket rolls."
    :not_waiting => "That basket has already gone."
    :comes_packed => "These baskets come packed."
  }
}

pub const stray_drop = "Items go on a basket's row, or on the shelf."

pub fn news(round: Round) -> Text {
  if round.is_won() { return "Everybody can reach their shopping!" }
  if round.is_over() {
    wanted = round.level.orders.size.with_noun("order", "orders")
    return "{round.delivered_count()} of {wanted} delivered. Take a basket back, and try again."
  }

  if round.is_rolling() { return "There it goes…" }
  if not round.level.is_packed() {
    unpacked = "Still to pack: {listed(round.level.contents(none).map(order_name))}."
    return if round.barrier() is none { "{unblocking(round)} {unpacked}" } else { unpacked }
  }

  if round.riders.is_empty() {
    return "Set the line and choose a basket. Then press Push, or drag left on the picture and let go."
  }

  if round.barrier() is none { return unblocking(round) }
  left = round.waiting().size.with_noun("basket", "baskets")
  "{how_it_stopped(round)} With {left} to go, the line has further to sink."
}

fn unblocking(round: Round) -> Text {
  count = baskets_in_the_way(round)
  which = if count == 1 { "it" } else { "{count} baskets" }
  "That one is blocking the station. Take {which} back, and push harder."
}

// Counts back to the first basket that left too little room for all that were to follow it.
fn baskets_in_the_way(round: Round) -> Int {
  for i, rider in round.riders {
    followers = round.level.baskets.size - 1 - i
    if rider.at < followers * basket_width { return round.riders.size - i }
  }

  panic("the station is blocked")
}

fn how_it_stopped(round: Round) -> Str {
  at = round.riders[round.riders.size - 1].at
  if at == end_of_line { return "It ran to the end of the line." }
  is_touching = round.riders.any(rider => rider.at == at + basket_width)
  if is_touching { "It stopped against the basket ahead." } else { "It has clamped on." }
}
