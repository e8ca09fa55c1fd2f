test "every market gets made, and no two are alike" {
  set_time_limit(120s)
  var seen = Set<List<(Int, Int)>>(), sizes = Set<Int>()
  for number in 1..=count {
    made = generate(number).level
    seen.add(made.orders.map(order => (Int(order.platform.at), order.platform.depth)))
    sizes.add(made.baskets.size)
  }

  expect seen.size == count
  expect [3, 4, 5].all(size => sizes.has(size))
}
