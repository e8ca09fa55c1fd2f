const fern = Platform { villager: :frog, at: 2000, depth: 600 }

test "a basket weighs its wicker, its sand and its own orders and sacks" {
  level = Level {
    baskets: [Basket {}, Basket { sand: 7 }, Basket {}],
    orders: [
      Order { good: :apples, platform: fern, basket: 2 },
      Order { good: :eggs, platform: fern, basket: 0 },
      Order { good: :bread, platform: fern, basket: 2 },
    ],
  }

  expect [0, 1, 2].map(basket => level.weight(basket)) == [2, 8, 7]
  sacks: List<Sack> = [Sack { basket: 0 }, Sack { basket: none }, Sack { basket: 0 }]
  var repacked = Level { ..level, sacks }
  repacked.put(:order(0), none)
  expect [0, 1, 2].map(basket => repacked.weight(basket)) == [8, 8, 3]
}

test "reach is a ring, and its edge counts" {
  expect fern.judge(2090, 720) == :in_reach
  expect fern.judge(2090, 721) == :too_low
  expect fern.judge(1850, 600) == :in_reach
  expect fern.judge(1849, 600) == :too_short
  expect fern.judge(2140, 470) == :too_far
  expect fern.judge(2130, 460) == :too_high
}

// README.md lists these figures, and every puzzle and shared market was built around them.
test "each villager reaches just so far, in every direction" {
  reaches = [("Hazel", 130), ("Otis", 115), ("Sid", 180), ("Fern", 150), ("Pip", 100)]
  expect Villager.all.size == reaches.size
  for (title, reach) in reaches {
    villager = Villager.all.first_where(it => it.title == title) else panic("nobody has that name")
    platform = Platform { villager, at: 2000, depth: 600 }
    for (across, down) in [(1, 0), (-1, 0), (0, 1), (0, -1)] {
      expect platform.judge(2000 + across * reach, 600 + down * reach) == :in_reach
      expect platform.judge(2000 + across * (reach + 1), 600 + down * (reach + 1)) != :in_reach
    }
  }
}

test "each good weighs what it always has" {
  expect Good.all.map(good => "{good.label} {good.kilos}").join(", ")
    == "berries 1, eggs 1, bread 2, carrots 2, honey 3, cheese 3, apples 4, melon 6, pumpkin 9"
}
