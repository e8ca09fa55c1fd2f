const fern = Platform { villager: :frog, at: 2000, depth: 600 }

test "a basket weighs its wicker, its sand and its own orders" {
  level = Level {
    baskets: [Basket {}, Basket { sand: 7 }, Basket {}],
    orders: [
      Order { good: :apples, platform: fern, basket: 2 },
      Order { good: :eggs, platform: fern, basket: 0 },
      Order { good: :bread, platform: fern, basket: 2 },
    ],
  }

  expect [0, 1, 2].map(basket => level.weight(basket)) == [2, 8, 7]
}

test "reach is a ring, and its edge counts" {
  expect fern.judge(2090, 720) == :in_reach
  expect fern.judge(2090, 721) == :too_low
  expect fern.judge(1850, 600) == :in_reach
  expect fern.judge(1849, 600) == :too_short
  expect fern.judge(2140, 470) == :too_far
  expect fern.judge(2130, 460) == :too_high
}
