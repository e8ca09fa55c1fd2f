import ./level { Basket, Platform, Sack }

// With a push of 40 at notch 6, the 4 kg basket of honey stops at 1261 on an empty cable. It hangs
// 460 deep there, and the sandbag, hanging right behind it, adds 285 to that.
const honey = Order {
  good: :honey,
  platform: Platform { villager: :squirrel, at: 1261, depth: 660 },
  basket: 0,
}

const errand = Level { baskets: [Basket {}, Basket { sand: 7 }], orders: [honey] }

fn Round.then(self, basket: Size, push: Push) -> Round {
  @after(basket, push) else panic("the push was refused")
}

test "a later basket brings an earlier one down into reach" {
  first = Round(errand, 6).then(0, 40)
  expect first.riders == [Rider { basket: 0, at: 1261 }]
  expect first.verdict(honey) == :too_high
  second = first.then(1, 15)
  expect second.riders[0].at == 1261
  expect second.is_delivered(honey) and second.is_won() and second.delivered_count() == 1
}

test "a basket that's in reach doesn't count until the last has settled" {
  var round = Round(errand, 6).then(0, 40)
  round.wind(1)
  expect round.verdict(honey) == :in_reach and not round.is_delivered(honey)
  round.wind(6)
  expect round.send(1, 100)
  round.roll(900)
  expect round.verdict(honey) == :in_reach and not round.is_delivered(honey)
}

test "a basket that's pushed too hard stops against the one ahead" {
  expect Round(errand, 6).then(0, 40).then(1, 100).riders.map(rider => rider.at) == [1261, 1041]
  expect Round(errand, 1).then(0, 100).riders[0].at == 3860
}

test "a basket that's left at the station's door blocks the line" {
  round = Round(errand, 20).then(0, 1)
  expect round.barrier() is none and round.after(1, 50) is none and not round.is_over()
}

// The honey hangs 459.8 deep by itself. The 8 kg sandbag stops against it, at 1041, and lowers it
// by 8 × 1041 × (4000 - 1261) / 4000 / 20 = 285.1.
test "sending a basket lowers the earlier one by what its weight and place call for" {
  first = Round(errand, 6).then(0, 40)
  expect first.cable().depth(1261) == 459
  expect first.then(1, 100).cable().depth(1261) == 744
}

type Step = wind(Tension) | send(Choice, Push) | roll(Spot)
type Choice = Int where 0 <= it <= 4

test "the way that a trip is cut into frames doesn't matter" (steps: List<Step>) {
  var round = Round(
    Level { baskets: [Basket {}, Basket { sand: 3 }, Basket { sand: 9 }, Basket {}], orders: [] },
    10,
  )
  var forecast = round
  for step in steps {
    match step {
      :wind(tension) => round.wind(tension)
      :send(basket, push) => {
        next = round.after(basket, push)
        expect round.send(basket, push) == (next is not none)
        forecast = next else forecast
      }
      :roll(distance) => round.roll(distance)
    }

    if not round.is_rolling() { expect round.riders == forecast.riders }
  }
}

test "a frame of any length, or of none, moves a basket on and no further than its stop" {
  var round = Round(errand, 6)
  expect round.send(0, 40)

  // The push is worth a climb of 320 cm, so the basket sets off at √(2 × 981 × 320) = 792 cm/s.
  (seconds, at) = each((0.1, 79), (0.0001, 1), (0.0, 1), (-1.0, 1), (F64.nan(), 1), (3600.0, 1261))
  round.roll_for(seconds)
  expect round.riders == [Rider { basket: 0, at }] and round.is_rolling() == (at < 1261)
}

const pumpkin = Order { ..honey, good: :pumpkin, basket: none }

const unpacked = Level {
  baskets: [Basket {}, Basket {}],
  orders: [pumpkin, Order { ..pumpkin, good: :eggs }, Order { ..pumpkin, good: :berries }],
  sacks: [Sack { basket: none }],
  comes_packed: false,
}

fn Round.places(self) -> List<Place> { @level.items().map(item => @level.place_of(item)) }

test "a basket takes ten kilos, and not a kilo more" {
  var round = Round(unpacked, 6)
  for item in round.level.items() { round.put(item, 0) }
  expect round.places() == [0, 0, none, none] and round.level.weight(0) == 11
  expect round.refusal(:order(2), 0) == :overfills(0) and round.refusal(:order(1), 0) is none
  round.put(:order(1), 1)
  round.put(:order(2), 0)
  expect round.places() == [0, 1, 0, none]
}

test "nothing is sent while an order is on the shelf, but sand may stay there" {
  var round = Round(unpacked, 6)
  round.put(:order(0), 0)
  round.put(:order(1), 1)
  expect not round.send(0, 40) and round.after(1, 40) is none
  round.put(:order(2), 1)
  expect round.then(0, 90).then(1, 40).is_over()
}

test "nothing is moved during a trip, into or out of a basket that has gone, or if it came packed" {
  var round = Round(unpacked, 6)
  for (order, basket) in [(0, 0), (1, 1), (2, 1)] { round.put(:order(order), basket) }
  expect round.send(0, 90)
  expect round.refusal(:sack(0), 1) == :rolling
  round.roll(span)
  expect round.refusal(:sack(0), 1) is none and round.refusal(:order(1), none) is none
  barred: List<(Size, Place)> = [(0, none), (1, 0), (1, 2)]
  for (order, to) in barred { expect round.refusal(:order(order), to) == :not_waiting }
  expect Round(errand, 6).refusal(:order(0), none) == :comes_packed
}
