// How a level stands: the winch, the packing and the baskets on the cable. Nothing outside this
// file can move a basket. What the player has chosen, and what it has cost, is in attempt.stet.
import ./cable { Cable, Load, Spot, Tension, span }
import ./level { Item, Level, Order, Packing, Place, Platform, Verdict, capacity }
import ./run { Push, Run }

// Two baskets touch when their pulleys are this far apart.
pub const basket_width = 220

// A basket that gets this far meets the bottom station.
pub const end_of_line = span - 140

// A basket that has left the station. `basket` is its position in the level's list.
pub data Rider { basket: Size, at: Spot }

pub data Trip { run: Run, stop: Spot }

// Why an item can't be moved.
pub type Refusal = comes_packed | rolling | not_waiting | overfills(basket: Size)

pub type Round {
  pub readonly level: Level,
  pub readonly tension: Tension,
  // These are in the order in which they were sent.
  pub readonly riders: List<Rider>,
  // While there's a trip, the last rider is still rolling.
  pub readonly trip: Trip?,
}
  // Baskets never pass or overlap each other, even in the middle of a trip.
  claim every later in 0..@riders.size {
    every earlier in 0..later { @riders[later].at + basket_width <= @riders[earlier].at }
  }
  // No basket is on the cable twice.
  claim every later in 0..@riders.size {
    every earlier in 0..later { @riders[later].basket != @riders[earlier].basket }
  }
  claim every rider in @riders {
    rider.basket < @level.baskets.size and rider.at <= end_of_line
  }
  claim if @trip is some(trip) {
    @riders.size > 0
      and @riders[@riders.size - 1].at <= trip.stop <= end_of_line
      and every earlier in 0..@riders.size - 1 { trip.stop + basket_width <= @riders[earlier].at }
  }
  // These hold for whichever method the page calls, even one that's added later.
  claim every method except [put, repack] { identical(@level, old @level) }
  claim every method {
    if old (@level.comes_packed or @is_rolling()) { identical(@level, old @level) }
  }
  claim every method { has_the_same_items(old @level, @level) }
  claim every method { nothing_is_overfilled(old @level, @level) }
  claim every method { sent_baskets_keep_their_loads(old self, @level) }
  claim every method { clamped_baskets_stay(old self, self) }
  claim every method { trip_starts_at_a_push(old self, self) }
  claim every method { trip_ends_at_its_stop(old self, self) }
  claim every method {
    if old (@is_rolling() or @is_over()) { @tension == old @tension }
  }

// Nothing is lost, copied or readdressed. Only its place can change.
spec fn has_the_same_items(before: Level, after: Level) -> Bool {
  after.baskets == before.baskets
    and after.comes_packed == before.comes_packed
    and after.sacks.size == before.sacks.size
    and after.orders.size == before.orders.size
    and every i, order in before.orders {
      after.orders[i].good == order.good and after.orders[i].platform == order.platform
    }
}

// A basket weighs 1 kg and holds 10, so none that was within that ever goes over it.
spec fn nothing_is_overfilled(before: Level, after: Level) -> Bool {
  every basket in 0..before.baskets.size {
    after.true_weight(basket) <= max(11, before.true_weight(basket))
  }
}

spec fn sent_baskets_keep_their_loads(before: Round, after: Level) -> Bool {
  every rider in before.riders {
    after.true_weight(rider.basket) == before.level.true_weight(rider.basket)
      and every i, order in before.level.orders {
        (after.orders[i].basket == rider.basket) == (order.basket == rider.basket)
      }
      and every i, sack in before.level.sacks {
        (after.sacks[i].basket == rider.basket) == (sack.basket == rider.basket)
      }
  }
}

spec fn clamped_baskets_stay(before: Round, after: Round) -> Bool {
  clamped = before.riders.size - if before.trip is none { 0 } else { 1 }
  after.riders.size >= clamped and every i in 0..clamped { after.riders[i] == before.riders[i] }
}

// A basket only gets on the cable at the top station, with every order packed, and bound for the
// place where it will first stop.
spec fn trip_starts_at_a_push(before: Round, after: Round) -> Bool {
  if before.trip is not none { return true }
  trip = after.trip else return after.riders.size == before.riders.size
  barrier = before.barrier() else return false
  after.riders.size == before.riders.size + 1
    and every order in after.level.orders { order.basket is not none }
    and after.tension == before.tension
    and after.riders[before.riders.size].at == 0
    and trip.run.cable == before.cable()
    and trip.run.weight == after.level.weight(after.riders[before.riders.size].basket)
    and trip.stop == trip.run.stop(barrier)
}

// A rolling basket never goes back, and clamps on nowhere but at its trip's stop.
spec fn trip_ends_at_its_stop(before: Round, after: Round) -> Bool {
  trip = before.trip else return true
  last = before.riders.size - 1
  after.riders.size == before.riders.size
    and after.riders[last].basket == before.riders[last].basket
    and after.riders[last].at >= before.riders[last].at
    and if after.trip is none {
      after.riders[last].at == trip.stop
    } else {
      after.trip == some(trip)
    }
}

pub fn Round.new(level: Level, tension: Tension) -> Round {
  claim result.level == level and result.tension == tension and result.riders.is_empty()

  Round { level, tension, riders: [], trip: none }
}

pub fn Round.cable(self) -> Cable {
  claim result.tension == @tension and result.loads.size == @riders.size
  claim every i, rider in @riders {
    result.loads[i] == Load { at: rider.at, weight: @level.weight(rider.basket) }
  }

  loads = @riders.map(rider => Load { at: rider.at, weight: @level.weight(rider.basket) })
  Cable { tension: @tension, loads }
}

pub fn Round.is_sent(self, basket: Size) -> Bool {
  claim result == any i in 0..@riders.size { @riders[i].basket == basket }

  @riders.any(rider => rider.basket == basket)
}

pub fn Round.is_rolling(self) -> Bool {
  claim result == (@trip is not none)

  @trip is not none
}

pub fn Round.rolling_basket(self) -> Size? {
  claim result == if @trip is none { none } else { some(@riders[@riders.size - 1].basket) }

  if @is_rolling() { @riders.last()?.basket } else { none }
}

pub fn Round.waiting(self) -> List<Size> {
  claim every basket: Size {
    result.has(basket) == (basket < @level.baskets.size and not @is_sent(basket))
  }

  var waiting = List<Size>()
  for basket in 0..@level.baskets.size {
    if not @is_sent(basket) { waiting.push(basket) }
  }

  waiting
}

pub fn Round.is_over(self) -> Bool {
  claim result == (@trip is none and every basket in 0..@level.baskets.size { @is_sent(basket) })

  not @is_rolling() and @waiting().is_empty()
}

// Returns the furthest that the next basket can go, or none if the last one left it no room.
pub fn Round.barrier(self) -> Spot? {
  // A basket is only ever cut short by touching another, or the bottom station.
  claim if result is some(spot) {
    spot == end_of_line or any rider in @riders { rider.at == spot + basket_width }
  }

  claim if result is some(spot) {
    spot <= end_of_line and every rider in @riders { spot + basket_width <= rider.at }
  }

  claim (result is none) == any rider in @riders { rider.at < basket_width }

  last = @riders.last() else return end_of_line
  Spot.of(last.at - basket_width)
}

// The winch is locked while a basket rolls, and once the last has settled.
pub fn Round.wind(edit self, tension: Tension) {
  claim identical(self, Round { ..old self, tension: @tension })
  claim @tension == if old @is_rolling() or old @is_over() { old @tension } else { tension }

  if not @is_rolling() and not @is_over() { @tension = tension }
}

spec fn Round.is_at_the_station(self, place: Place) -> Bool {
  if place is some(basket) { @waiting().has(basket) } else { true }
}

// Returns why this item can't be moved there, or none if it can.
pub fn Round.refusal(self, item: Item, to: Place) -> Refusal? {
  spec from = @level.place_of(item)
  claim (result is none)
    == (not @level.comes_packed
      and @trip is none
      and @is_at_the_station(from)
      and @is_at_the_station(to)
      and if to is some(basket) and from != to {
        @level.true_weight(basket) + @level.kilos_of(item) <= 11
      })

  if @level.comes_packed { return :comes_packed }
  if @is_rolling() { return :rolling }
  source = @level.place_of(item)
  if source is some(basket) and @is_sent(basket) { return :not_waiting }
  target = to else return none
  if not @waiting().has(target) { return :not_waiting }
  if source != to and @level.load(target) + @level.kilos_of(item) > capacity {
    return :overfills(target)
  }

  none
}

// Puts an item in another place. If that's refused, nothing changes.
pub fn Round.put(edit self, item: Item, to: Place) {
  claim if old @refusal(item, to) is none {
    @level.place_of(item) == to
  } else {
    identical(self, old self)
  }

  claim every other in old @level.items() {
    other == item or @level.place_of(other) == (old @level).place_of(other)
  }

  // No basket that's hanging moves, along the cable or down.
  claim identical(self, Round { ..old self, level: @level }) and @cable() == old @cable()

  if @refusal(item, to) is none { @level.put(item, to) }
}

// Gets as near to a packing as the rules allow. Everything goes by way of the shelf, so that two
// full baskets can swap their loads.
pub fn Round.repack(edit self, packing: Packing?) {
  claim identical(self, Round { ..old self, level: @level }) and @cable() == old @cable()

  places = packing else return
  items = @level.items()
  for item in items { @put(item, none) }
  for i, item in items { @put(item, places.get(i) else break) }
}

pub fn Round.can_send(self, basket: Size) -> Bool {
  claim result
    == (@trip is none
      and every order in @level.orders { order.basket is not none }
      and basket < @level.baskets.size
      and every rider in @riders { rider.basket != basket and rider.at >= basket_width })

  not @is_rolling() and @level.is_packed() and @waiting().has(basket) and @barrier() is not none
}

// Returns false if the basket has already gone, another is rolling, an order is on the shelf, or
// there's no room.
pub fn Round.send(edit self, basket: Size, push: Push) -> Bool {
  claim result
    == old (not @is_rolling()
      and @level.is_packed()
      and @waiting().has(basket)
      and @barrier() is not none)
  claim if not result { identical(self, old self) }
  claim identical(@level, old @level) and @tension == old @tension
  claim if result { @riders == old @riders + [Rider { basket, at: 0 }] }
  claim if result {
    @trip is some(trip)
      and old @barrier() is some(barrier)
      and trip.run == Run { cable: old @cable(), weight: @level.weight(basket), push }
      and trip.stop == trip.run.stop(barrier)
  }

  if not @can_send(basket) { return false }
  barrier = @barrier() else panic("can_send found room")
  run = Run { cable: @cable(), weight: @level.weight(basket), push }
  @trip = Trip { run, stop: run.stop(barrier) }
  @riders.push(Rider { basket, at: 0 })
  true
}

// Moves the rolling basket on. However a trip is cut up into frames, it ends at the same spot.
pub fn Round.roll(edit self, distance: Spot) {
  claim identical(@level, old @level) and @tension == old @tension
  claim if old @trip is none { identical(self, old self) }
  claim @riders.size == old @riders.size
  claim every i, rider in old @riders {
    @riders[i].basket == rider.basket and if i < @riders.size - 1 { @riders[i].at == rider.at }
  }

  claim if old @trip is some(trip) {
    spec last = @riders.size - 1
    @riders[last].at == min((old @riders)[last].at + distance, trip.stop)
      and @trip == if @riders[last].at == trip.stop { none } else { some(trip) }
  }

  stop = @trip?.stop else return
  last = @riders.size - 1
  at = min(@riders[last].at + distance, stop)
  @riders[last].at = at
  if at == stop { @trip = none }
}

// Rolls on for as far as the basket's present speed takes it, and always for some way.
pub fn Round.roll_for(edit self, seconds: F64) {
  // Every frame gains a centimeter or ends the trip, so no frame rate leaves a basket rolling.
  claim if old @trip is none { identical(self, old self) }
  claim if @trip is some(trip) {
    spec last = @riders.size - 1
    (old @riders)[last].at < @riders[last].at < trip.stop
  }

  (some(trip), some(rider)) = (@trip, @riders.last()) else return
  @roll((trip.run.speed(rider.at) * seconds).round().to_int_clamped(1, span))
}

// Returns the round as it would be once this push had played out, or none if it would be refused.
pub fn Round.after(self, basket: Size, push: Push) -> Round? {
  claim (result is not none) == @can_send(basket)
  claim if result is some(next) and @barrier() is some(barrier) {
    spec stop = Run { cable: @cable(), weight: @level.weight(basket), push }.stop(barrier)
    not next.is_rolling() and next.riders == @riders + [Rider { basket, at: stop }]
  }

  claim if result is some(next) { identical(next.level, @level) and next.tension == @tension }

  var next = copy self
  if not next.send(basket, push) { return none }
  next.roll(span)
  next
}

// Returns how things stand for an order, or none until its basket has clamped on.
pub fn Round.verdict(self, order: Order) -> Verdict? {
  claim (result is not none)
    == (order.basket is some(basket) and @is_sent(basket) and @rolling_basket() != basket)
  claim every rider in @riders {
    if rider.basket == order.basket and result is some(verdict) {
      verdict == order.platform.judge(rider.at, @cable().depth(rider.at))
    }
  }

  position = try @riders.find_where(rider => rider.basket == order.basket)
  if @is_rolling() and position == @riders.size - 1 { return none }
  at = @riders[position].at
  order.platform.judge(at, @cable().depth(at))
}

// Returns whether all of a platform's orders are in reach for now. They may not stay there.
pub fn Round.is_served(self, platform: Platform) -> Bool {
  claim result == every order in @level.orders {
    if order.platform == platform { @verdict(order) == :in_reach }
  }

  @level.orders_for(platform).all(order => @verdict(order) == :in_reach)
}

pub fn Round.is_delivered(self, order: Order) -> Bool {
  claim result
    == (@is_over() and any rider in @riders {
      rider.basket == order.basket
        and order.platform.judge(rider.at, @cable().depth(rider.at)) == :in_reach
    })

  @is_over() and @verdict(order) == :in_reach
}

pub fn Round.delivered_count(self) -> Size {
  claim result == @level.orders.count(order => @is_delivered(order))

  // Nothing counts while a basket is rolling or has yet to be sent.
  claim if not @is_over() { result == 0 }

  @level.orders.count(order => @is_delivered(order))
}

pub fn Round.is_won(self) -> Bool {
  claim result == (@is_over() and every order in @level.orders { @is_delivered(order) })

  @is_over() and @level.orders.all(order => @is_delivered(order))
}

// Plays a push as the page does, with frames that last this long, and returns none if it's refused
// or hasn't ended. This is only here for its claims: every trip ends, and ends as it was forecast.
pub fn Round.after_frames(self, basket: Size, push: Push, frames: [F64]) -> Round? {
  claim if @can_send(basket) and frames.size > end_of_line { result is not none }
  claim if result is some(played) {
    @after(basket, push) is some(forecast)
      and played.riders == forecast.riders
      and played.tension == forecast.tension
  }

  var played = copy self
  if not played.send(basket, push) { return none }
  spec sent = played
  for done, seconds in frames {
    invariant clamped_baskets_stay(sent, played) and trip_ends_at_its_stop(sent, played)
    invariant if played.trip is not none { played.riders[played.riders.size - 1].at >= done }

    played.roll_for(seconds)
  }

  if played.is_rolling() { none } else { some(played) }
}

// Each order is on the shelf or in just one basket, which is either at the station or at one place
// on the cable.
pub proof fn each_order_is_carried_once(round: Round, order: Order) {
  require round.level.orders.has(order)
  claim every place: Place {
    round.level.contents(place).has(order) == (place == order.basket)
  }

  claim if order.basket is some(basket) { round.waiting().has(basket) != round.is_sent(basket) }
}

pub proof fn a_finished_round_has_one_rider_for_each_basket(round: Round) {
  require round.is_over()
  claim round.riders.size == round.level.baskets.size

  pigeonhole_in_range(round.riders, rider => rider.basket, 0, round.level.baskets.size)
  pigeonhole(
    range_list(0, round.level.baskets.size),
    basket => basket,
    round.riders.map(rider => Int(rider.basket)),
  )
}

// A basket that's sent lowers every earlier one, unless it has no room to leave the station.
pub proof fn sending_lowers_the_earlier_baskets(round: Round, basket: Size, push: Push) {
  claim if round.after(basket, push) returns some(next) {
    every i, rider in round.riders {
      next.riders[i] == rider
        and next.cable().depth(rider.at) >= round.cable().depth(rider.at)
        and if next.riders[round.riders.size].at > 0 {
          next.cable().depth_in_hairs(rider.at) > round.cable().depth_in_hairs(rider.at)
        }
    }
  }
}
