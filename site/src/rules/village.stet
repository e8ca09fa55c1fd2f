// The village's puzzles, from the easiest to the hardest.
import ./cable { Kilos, Spot, Tension }
import ./level { Basket, Good, Level, Order, Packing, Platform, Sack, Side, Villager }
import ./puzzle { Move, Puzzle }
import ./run { Push }

pub const puzzles: List<Puzzle> = [
  Puzzle {
    title: "First delivery",
    story: "Sid wants apples, and won't be hurried. Stop the basket with its tag inside Sid's ring.",
    hint: "The line is too slack, so the basket hangs below the ring. Tighten it first.",
    level: packed([[order(:apples, :sloth, 2200, 480)]]),
    solution: [move(0, 16, 66)],
  },
  Puzzle {
    title: "No overtaking",
    story: "There are two orders and one cable, and baskets can't pass each other.",
    hint: "Whoever lives furthest away has to be served first.",
    level: packed([
      [order(:honey, :frog, 1400, 430, side: :left)],
      [order(:bread, :squirrel, 3000, 600)],
    ]),
    solution: [move(1, 12, 72), move(0, 11, 44)],
  },
  Puzzle {
    title: "That sinking feeling",
    story: "Sid's pumpkin will drag the whole line down, and everyone else's shopping with it.",
    hint: "Let the first two baskets hang too high. The pumpkin will bring them down.",
    level: packed([
      [order(:carrots, :squirrel, 2200, 900)],
      [order(:pumpkin, :sloth, 1300, 800, side: :left)],
      [order(:eggs, :owl, 3100, 790)],
    ]),
    solution: [move(2, 3, 68), move(0, 1, 52), move(1, 6, 26)],
  },
  Puzzle {
    title: "Good neighbors",
    story: "Fern and Hazel share a basket, so it has to end up where both can reach it.",
    hint: "Stop the shared basket where the two rings overlap, and set its height with the last push.",
    level: packed([
      [order(:cheese, :mouse, 1200, 480)],
      [order(:berries, :frog, 2640, 720, side: :left), order(:apples, :squirrel, 2790, 740)],
    ]),
    solution: [move(1, 11, 76), move(0, 9, 34)],
  },
  Puzzle {
    title: "The long haul",
    story: "The heaviest basket has the furthest to go, and everyone lives high up.",
    hint: "A slack line carries a heavy basket further. You can tighten it again afterward.",
    level: packed([
      [order(:berries, :mouse, 2100, 470, side: :left)],
      [order(:pumpkin, :owl, 3480, 600, side: :left)],
      [order(:bread, :squirrel, 900, 250)],
    ]),
    solution: [move(1, 1, 100), move(0, 10, 50), move(2, 17, 35)],
  },
  Puzzle {
    title: "Dead weight",
    story: "Nobody ordered the sandbag, but it has to go down the line too. Make it useful.",
    hint: "Hazel's basket is too light to sink that far. Hang the sandbag right beside it.",
    level: packed(
      [[order(:bread, :owl, 3200, 720)], [order(:eggs, :squirrel, 1900, 960)]],
      sand: 8,
    ),
    solution: [move(0, 1, 73), move(1, 20, 54), move(2, 7, 78)],
  },
  Puzzle {
    title: "Second helpings",
    story: "Sid has ordered twice, and both baskets have to fit in the one ring.",
    hint: "Stop one of Sid's baskets at the far side of the ring, and run the other up against it.",
    level: packed([
      [order(:carrots, :sloth, 1700, 800)],
      [order(:melon, :sloth, 1700, 800)],
      [order(:berries, :mouse, 3000, 760)],
    ]),
    solution: [move(2, 12, 68), move(0, 7, 48), move(1, 7, 82)],
  },
  Puzzle {
    title: "Sand in the gears",
    story: "Pip lives low down, and the others live high up. When should the sandbag go?",
    hint: "Sent last, the sandbag pulls down the wrong end. It belongs next to Pip's basket.",
    level: packed(
      [
        [order(:eggs, :mouse, 2500, 980)],
        [order(:bread, :owl, 1650, 720, side: :left)],
        [order(:honey, :squirrel, 850, 400, side: :left)],
      ],
      sand: 9,
    ),
    solution: [move(0, 1, 58), move(3, 2, 68), move(1, 4, 5), move(2, 11, 9)],
  },
  Puzzle {
    title: "Runaway",
    story: "Everyone lives so low that the line must end up slack, and then nothing stops by Pip's.",
    hint: "Park a basket by Pip's while the line is tight. Then slacken it, and send the last one into it.",
    level: packed(
      [
        [order(:melon, :owl, 2900, 1260)],
        [order(:pumpkin, :squirrel, 2000, 1420)],
        [order(:cheese, :mouse, 700, 720, side: :left)],
      ],
      sand: 2,
    ),
    solution: [move(0, 5, 79), move(1, 6, 45), move(2, 16, 23), move(3, 2, 41)],
  },
  Puzzle {
    title: "Harvest feast",
    story: "The whole village is cooking tonight. You'll need everything that you've learned.",
    hint: "Serve them from far to near, and let the sandbag come to rest against Fern's basket.",
    level: packed(
      [
        [order(:honey, :frog, 800, 530)],
        [order(:melon, :squirrel, 2620, 1030)],
        [order(:bread, :owl, 3400, 740)],
        [order(:berries, :mouse, 1880, 1000), order(:eggs, :sloth, 1730, 985, side: :left)],
      ],
      sand: 5,
    ),
    solution: [move(2, 13, 79), move(1, 14, 77), move(3, 4, 34), move(0, 20, 34), move(4, 6, 58)],
  },
  Puzzle {
    title: "Packing day",
    story: "Today you decide what rides where. There are three orders, and only two baskets.",
    hint: "Fern and Sid are neighbors, so their orders can share a basket. Send Otis's melon first.",
    level: unpacked(
      [
        order(:honey, :frog, 1400, 600, side: :left),
        order(:apples, :sloth, 1550, 620),
        order(:melon, :owl, 3000, 740),
      ],
      baskets: 2,
    ),
    solution: packed_as([1, 1, 0], [move(0, 10, 84), move(1, 13, 48)]),
  },
  Puzzle {
    title: "Ballast",
    story: "The shopping is light, and everyone lives low down. Luckily, there's sand on the shelf.",
    hint: "Pip lives lowest of all, so put the sand in with Pip's eggs.",
    level: unpacked(
      [
        order(:bread, :squirrel, 1450, 800),
        order(:eggs, :mouse, 2600, 1140),
        order(:carrots, :owl, 3350, 870),
      ],
      baskets: 3,
      sacks: 3,
    ),
    solution: packed_as([2, 1, 0, 1, 1, 1], [move(0, 14, 78), move(1, 10, 80), move(2, 5, 18)]),
  },
  Puzzle {
    title: "Sid's big shop",
    story: "Sid has ordered more than one basket can hold, and Pip next door is waiting for cheese.",
    hint: "The apples can ride with the cheese. Stop them where the two rings overlap, and the pumpkin just behind.",
    level: unpacked(
      [
        order(:pumpkin, :sloth, 1960, 960, side: :left),
        order(:apples, :sloth, 1960, 960, side: :left),
        order(:cheese, :mouse, 2130, 980),
        order(:eggs, :owl, 3200, 760),
      ],
      baskets: 3,
    ),
    solution: packed_as([2, 1, 1, 0], [move(0, 6, 70), move(1, 10, 63), move(2, 12, 43)]),
  },
  Puzzle {
    title: "Winter stores",
    story: "Snow is coming, and everyone is stocking up. Every basket has to go, whatever is in it.",
    hint: "Weigh Otis's basket down with sand, and let Fern and Hazel share. The spare basket can go last, empty.",
    level: unpacked(
      [
        order(:cheese, :mouse, 1050, 710),
        order(:berries, :frog, 2100, 1150, side: :left),
        order(:apples, :squirrel, 2250, 1150),
        order(:eggs, :owl, 3200, 1100),
        order(:bread, :owl, 3200, 1100),
      ],
      baskets: 4,
      sacks: 3,
    ),
    solution: packed_as(
      [2, 1, 1, 0, 0, 0, 0, none],
      [move(0, 10, 95), move(1, 6, 49), move(2, 20, 39), move(3, 5, 30)],
    ),
  },
]

data Wish { good: Good, platform: Platform }

fn order(good: Good, villager: Villager, at: Spot, depth: Int, side: Side = :right) -> Wish {
  Wish { good, platform: Platform { villager, at, depth, side } }
}

// Each inner list goes in one basket. If there's any sand, a sandbag comes last.
fn packed(wishes: List<List<Wish>>, sand: Kilos = 0) -> Level {
  var baskets = List<Basket>(), orders = List<Order>()
  for basket, contents in wishes {
    baskets.push(Basket {})
    for wish in contents {
      orders.push(Order { good: wish.good, platform: wish.platform, basket })
    }
  }

  if sand > 0 { baskets.push(Basket { sand }) }
  Level { baskets, orders }
}

// The baskets are empty, and everything is on the shelf.
fn unpacked(wishes: List<Wish>, baskets: Size = 1, sacks: Size = 0) -> Level {
  Level {
    baskets: List.filled(baskets, Basket {}),
    orders: wishes.map(wish => Order { good: wish.good, platform: wish.platform, basket: none }),
    sacks: List.filled(sacks, Sack { basket: none }),
    comes_packed: false,
  }
}

// These solutions pack everything before the first push.
fn packed_as(packing: Packing, moves: List<Move>) -> List<Move> {
  moves.map(made => Move { ..made, packing })
}

fn move(basket: Size, tension: Tension, push: Push) -> Move { Move { basket, tension, push } }
