// What a level asks for: who is waiting on which platform, and what each basket holds.
import ./cable { Kilos, Spot }

const wicker_kilos = 1

pub table Good | label: Str | kilos: Kilos {
  berries      | "berries"  | 1
  eggs         | "eggs"     | 1
  bread        | "bread"    | 2
  carrots      | "carrots"  | 2
  honey        | "honey"    | 3
  cheese       | "cheese"   | 3
  apples       | "apples"   | 4
  melon        | "melon"    | 6
  pumpkin      | "pumpkin"  | 9
}

pub table Villager | title: Str | reach: Int {
  squirrel         | "Hazel"    | 130
  owl              | "Otis"     | 115
  sloth            | "Sid"      | 180
  frog             | "Fern"     | 150
  mouse            | "Pip"      | 100
}

// A villager can reach anything in a ring. `at` and `depth` give its center, and the deck lies just
// below it, on the `side` of which the villager stands.
pub type Side = left | right
pub data Platform { villager: Villager, at: Spot, depth: Int, side: Side = :right }

// An order names its basket, so there's no way to write one that's in two baskets or in none.
pub data Order { good: Good, platform: Platform, basket: Size }

// A basket that no order names is a sandbag, which is only there for its weight.
pub data Basket { sand: Kilos = 0 }

pub data Level { baskets: List<Basket>, orders: List<Order> }
  where orders.all(order => order.basket < baskets.size)

pub fn Level.contents(self, basket: Size) -> List<Order> {
  claim every order in @orders { result.has(order) == (order.basket == basket) }
  claim every order in result { @orders.has(order) }

  @orders.filter(order => order.basket == basket)
}

pub fn Level.weight(self, basket: Size) -> Kilos {
  // Even an empty basket weighs something, and an order adds to its own basket and to no other.
  claim result > 0
  claim result
    == wicker_kilos
      + @baskets[basket].sand
      + @orders.filter(order => order.basket == basket).sum(order => order.good.kilos)

  wicker_kilos + @baskets[basket].sand + @contents(basket).sum(order => order.good.kilos)
}

pub fn Level.total_weight(self) -> Kilos {
  List.filled_by(@baskets.size, basket => @weight(basket)).sum()
}

pub fn Level.orders_for(self, platform: Platform) -> List<Order> {
  @orders.filter(order => order.platform == platform)
}

// A platform that has several orders is listed once.
pub fn Level.platforms(self) -> List<Platform> {
  claim every order in @orders { result.has(order.platform) }
  claim every platform in result {
    any order in @orders { order.platform == platform }
  }

  claim every later in 0..result.size {
    every earlier in 0..later { result[earlier] != result[later] }
  }

  var platforms = List<Platform>()
  for order in @orders {
    if not platforms.has(order.platform) { platforms.push(order.platform) }
  }

  platforms
}

// Where a basket is, as its platform's villager sees it.
pub type Verdict = in_reach | too_high | too_low | too_short | too_far

// A miss is named after the direction in which it's furthest out.
pub fn Platform.judge(self, at: Spot, depth: Int) -> Verdict {
  spec reach = @villager.reach
  claim (result == :in_reach)
    == ((at - @at) * (at - @at) + (depth - @depth) * (depth - @depth) <= reach * reach)
  claim if result == :in_reach {
    (at - @at).abs() <= reach and (depth - @depth).abs() <= reach
  }

  claim if result == :too_high { depth < @depth }
  claim if result == :too_low { depth > @depth }
  claim if result == :too_short { at < @at }
  claim if result == :too_far { at > @at }
  claim if result != :in_reach {
    (result is :too_short | :too_far) == ((at - @at).abs() >= (depth - @depth).abs())
  }

  (across, down) = (at - @at, depth - @depth)
  if across * across + down * down <= @villager.reach * @villager.reach { return :in_reach }
  if across.abs() >= down.abs() {
    return if across < 0 { :too_short } else { :too_far }
  }

  if down < 0 { :too_high } else { :too_low }
}
