// What a level asks for: who is waiting on which platform, and what each basket holds.
import ./cable { Kilos, Spot }

const wicker_kilos = 1
pub const sack_kilos = 3

// A basket holds at most this many kilos, besides its own.
pub const capacity = 10

pub table Good | label: Str | kilos: Kilos {
  berries      | "berries"  | 1
  eggs         | "eggs"     | 1
  bread        | "bread"    | 2
  carrots      | "carrots"  | 2
  honey        | "honey"    | 3
  cheese       | "cheese"   | 3
  apples       | "apples"   | 4
  melon        | "melon"    | 6
  pumpkin      | "pumpkin"  | 9
}

pub table Villager | title: Str | reach: Int {
  squirrel         | "Hazel"    | 130
  owl              | "Otis"     | 115
  sloth            | "Sid"      | 180
  frog             | "Fern"     | 150
  mouse            | "Pip"      | 100
}

// A villager can reach anything in a ring. `at` and `depth` give its center, and the deck lies just
// below it, on the `side` of which the villager stands.
pub type Side = left | right
pub data Platform { villager: Villager, at: Spot, depth: Int, side: Side = :right }

// This is a basket's position in the level's list, or none for the shelf.
pub type Place = Size?

// An order or a sack names its place, so there's no way to write one that's in two or in none.
pub data Order { good: Good, platform: Platform, basket: Place }
pub data Sack { basket: Place }

// The player can move these. Each is known by its position in the level's list.
pub type Item = order(Size) | sack(Size)

// This has each item's place, with the orders first and then the sacks.
pub type Packing = List<Place>

// A basket with sand of its own is a sandbag, which is only there for its weight.
pub data Basket { sand: Kilos = 0 }

pub data Level {
  baskets: List<Basket>,
  orders: List<Order>,
  sacks: List<Sack> = [],
  comes_packed: Bool = true,
}
  where orders.all(order => is_among(order.basket, baskets))
    and sacks.all(sack => is_among(sack.basket, baskets))

fn is_among(place: Place, baskets: [Basket]) -> Bool {
  if place is some(basket) { basket < baskets.size } else { true }
}

pub fn Level.contents(self, basket: Place) -> List<Order> {
  claim every order in @orders { result.has(order) == (order.basket == basket) }
  claim every order in result { @orders.has(order) }

  @orders.filter(order => order.basket == basket)
}

pub fn Level.is_sandbag(self, basket: Size) -> Bool { @baskets[basket].sand > 0 }

// Returns everyone who has an order in a basket, once each.
pub fn Level.owners(self, basket: Size) -> List<Villager> {
  var owners = List<Villager>()
  for order in @contents(basket) {
    if not owners.has(order.platform.villager) { owners.push(order.platform.villager) }
  }

  owners
}

pub fn Level.sacks_in(self, basket: Size) -> Size { @sacks.count(sack => sack.basket == basket) }

// Returns the weight of what's in a basket.
pub fn Level.load(self, basket: Size) -> Kilos {
  goods = @contents(basket).sum(order => order.good.kilos)
  @baskets[basket].sand + sack_kilos * @sacks_in(basket) + goods
}

// An item adds to its own basket and to no other.
pub spec fn Level.true_weight(self, basket: Size) -> Int {
  wicker_kilos
    + @baskets[basket].sand
    + sack_kilos * @sacks.count(sack => sack.basket == basket)
    + @orders.filter(order => order.basket == basket).sum(order => order.good.kilos)
}

pub fn Level.weight(self, basket: Size) -> Kilos {
  // Even an empty basket weighs something.
  claim result > 0
  claim result == @true_weight(basket)

  wicker_kilos + @load(basket)
}

// Sand may stay on the shelf.
pub fn Level.is_packed(self) -> Bool { @orders.all(order => order.basket is not none) }

pub fn Level.items(self) -> List<Item> {
  List.filled_by(@orders.size, i => Item.order(i)) + List.filled_by(@sacks.size, i => Item.sack(i))
}

// The shelf comes first.
pub fn Level.places(self) -> List<Place> {
  [none] + List.filled_by(@baskets.size, basket => some(basket))
}

pub fn Level.place_of(self, item: Item) -> Place {
  match item {
    :order(i) => @orders[i].basket
    :sack(i) => @sacks[i].basket
  }
}

pub fn Level.kilos_of(self, item: Item) -> Kilos {
  match item {
    :order(i) => @orders[i].good.kilos
    :sack(_) => sack_kilos
  }
}

// Returns none if the level comes packed, since the player then has no say in it.
pub fn Level.packing(self) -> Packing? {
  if @comes_packed { none } else { some(@items().map(item => @place_of(item))) }
}

// This puts the item there whatever the rules say. Round.put is what applies them.
pub fn Level.put(edit self, item: Item, to: Place) {
  // Its weight goes with it, and no other basket's changes.
  spec kilos = old @kilos_of(item)
  claim every basket in 0..@baskets.size {
    spec gained = if to == basket { kilos } else { 0 }
    spec lost = if old @place_of(item) == basket { kilos } else { 0 }
    @true_weight(basket) == (old self).true_weight(basket) + gained - lost
  }

  match item {
    :order(i) => @orders[i].basket = to
    :sack(i) => @sacks[i].basket = to
  }
}

pub fn Level.total_weight(self) -> Kilos {
  List.filled_by(@baskets.size, basket => @weight(basket)).sum()
}

pub fn Level.orders_for(self, platform: Platform) -> List<Order> {
  @orders.filter(order => order.platform == platform)
}

// A platform that has several orders is listed once.
pub fn Level.platforms(self) -> List<Platform> {
  claim every order in @orders { result.has(order.platform) }
  claim every platform in result {
    any order in @orders { order.platform == platform }
  }

  claim every later in 0..result.size {
    every earlier in 0..later { result[earlier] != result[later] }
  }

  var platforms = List<Platform>()
  for order in @orders {
    if not platforms.has(order.platform) { platforms.push(order.platform) }
  }

  platforms
}

// Where a basket is, as its platform's villager sees it.
pub type Verdict = in_reach | too_high | too_low | too_short | too_far

// A miss is named after the direction in which it's furthest out.
pub fn Platform.judge(self, at: Spot, depth: Int) -> Verdict {
  spec reach = @villager.reach
  claim (result == :in_reach)
    == ((at - @at) * (at - @at) + (depth - @depth) * (depth - @depth) <= reach * reach)

  claim if result == :too_high { depth < @depth }
  claim if result == :too_low { depth > @depth }
  claim if result == :too_short { at < @at }
  claim if result == :too_far { at > @at }
  claim if result != :in_reach {
    (result is :too_short | :too_far) == ((at - @at).abs() >= (depth - @depth).abs())
  }

  (across, down) = (at - @at, depth - @depth)
  if across * across + down * down <= @villager.reach * @villager.reach { return :in_reach }
  if across.abs() >= down.abs() {
    return if across < 0 { :too_short } else { :too_far }
  }

  if down < 0 { :too_high } else { :too_low }
}
