// Makes up a puzzle from a number. It sends some baskets first, and then builds the platforms under
// the places where they ended up, so the pushes that it made are a solution.
//
// People share a market by its number, so a number has to give the same village for good. That's
// why this only draws on the calls of Rng whose results Stet keeps from one release to the next.
import random { Rng }
import ./cable { Spot, Tension }
import ./level { Basket, Good, Level, Order, Platform, Villager }
import ./puzzle { Move, Puzzle }
import ./round { Round }
import ./run { Push, gentlest, hardest }

pub const count = 999
pub type Number = Int where 1 <= it <= count

// These keep the platforms clear of each other and of the stations, and the baskets in the picture.
const nearest = 600
const furthest = 3350
const least_gap = 680
const deepest = 1350
pub const most_kilos = 26

pub fn generate(number: Number) -> Puzzle {
  claim result.is_solution_right()

  var rng = random.new(number)
  loop {
    (level, solution) = draft(edit rng) else continue
    made = Puzzle {
      title: "Market no. {number}",
      story: "Everyone has moved house for market day. Send a friend this page's address, and they can try it too.",
      hint: "Serve them from far to near. The last push can be made at notch {solution[0].tension}.",
      level,
      solution,
    }

    if is_roomy(level) and made.is_solution_right() { return made }
  }
}

fn draft(edit rng: Rng) -> (Level, List<Move>)? {
  shopping = go_shopping(edit rng)
  tension = Tension.of(2 + rng.below(10)) else panic("that's a notch")
  var played = Round(shopping, tension), moves = List<Move>()
  for place, basket in sending_order(edit rng, shopping) {
    step = (furthest - nearest) / shopping.baskets.size
    push = push_toward(played, basket, furthest - place * (step + 100) - rng.below(300))
    played = try played.after(basket, push)
    moves.push(Move { basket, tension, push })
  }

  var orders = copy shopping.orders
  for edit order in orders {
    at = (try played.riders.first_where(rider => rider.basket == order.basket)).at
    order.platform.at = try Spot.of(at + rng.below(81) - 40)
    order.platform.depth = played.cable().depth(at) + rng.below(81) - 40
  }

  (Level { baskets: shopping.baskets, orders }, moves)
}

// The platforms have yet to be placed.
fn go_shopping(edit rng: Rng) -> Level {
  size = 3 + rng.below(2)
  goods = rng.sample(Good.all, size)
  var baskets = List.filled(size, Basket {}), orders = List<Order>()
  for basket, villager in rng.sample(Villager.all, size) {
    orders.push(Order {
      good: goods[basket],
      platform: Platform { villager, at: 0, depth: 0 },
      basket,
    })
  }

  if rng.float() < 0.6 { baskets.push(Basket { sand: 3 + rng.below(6) }) }
  Level { baskets, orders }
}

fn sending_order(edit rng: Rng, level: Level) -> List<Size> {
  var baskets = Round(level, 1).waiting()
  rng.shuffle(edit baskets)
  baskets
}

// A harder push never stops sooner, so the gentlest that gets far enough can be found by halving.
fn push_toward(round: Round, basket: Size, target: Int) -> Push {
  var low: Push = gentlest, high: Push = hardest
  while low < high {
    middle = (low + high) / 2
    stop = round.after(basket, middle)?.riders.last()?.at else 0
    if stop >= target { high = middle } else { low = middle + 1 }
  }

  low
}

fn is_roomy(level: Level) -> Bool {
  platforms = level.platforms().sorted_by(platform => platform.at)
  for i in 1..platforms.size {
    if platforms[i].at - platforms[i - 1].at < least_gap { return false }
  }

  level.total_weight() <= most_kilos
    and platforms.all(platform => nearest <= platform.at <= furthest and platform.depth <= deepest)
}
