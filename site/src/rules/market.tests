import codec
import sha256
import ./helpers { describe }
import ./puzzle { play }

test "every market gets made, and no two are alike" {
  set_time_limit(120s)
  var seen = Set<List<(Int, Int)>>(), sizes = Set<Int>()
  for number in 1..=count {
    made = generate(number).level
    seen.add(made.orders.map(order => (Int(order.platform.at), order.platform.depth)))
    sizes.add(made.baskets.size)
  }

  expect seen.size == count
  expect [3, 4, 5].all(size => sizes.has(size))
}

test "market 1 is the village that it always was" {
  expect describe(generate(1).level) == [
    "eggs in 0 to Sid at 1711, 653, right",
    "bread in 1 to Fern at 2400, 781, right",
    "cheese in 2 to Hazel at 3114, 765, right",
    "sand 0 0 0 5",
  ]
}

// Links to markets have been shared. If this fails, they'd show other villages, so undo the change
// or give the new markets an address of their own. Don't just paste in the new digest.
test "every market is the village that it always was" {
  set_time_limit(120s)
  villages = List.filled_by(count, i => describe(generate(i + 1).level).join("; "))
  expect villages.size == 999
  expect codec.hex(sha256.sha256(villages.join("\n")))
    == "eee05645bd7e75d47a4ad222c30bac7996aa2dc9bfbe3592f339deab5f666b79"
}

test "every market's hint is true of a solution that wins" {
  set_time_limit(120s)
  for number in 1..=count {
    made = generate(number)
    won = play(made.level, made.solution) else panic("a push was refused")
    expect won.is_won() and made.title == "Market no. {number}"
    expect made.hint
      == "Serve them from far to near. The last push can be made at notch {won.tension}."
    served = made.solution.flat_map(move => made.level.contents(move.basket))
    expect served == made.level.orders.sorted_by(order => -order.platform.at)
  }
}

test "every market has room for its platforms, and asks for each order once" {
  set_time_limit(120s)
  for number in 1..=count {
    made = generate(number).level
    expect Set.of(made.orders.map(order => order.platform.villager)).size == made.orders.size
    spots = made.orders.map(order => order.platform.at).sorted()
    expect spots[0] >= 600 and spots[spots.size - 1] <= 3350
    for i in 1..spots.size { expect spots[i] - spots[i - 1] >= 680 }

    for basket in 0..made.baskets.size { expect made.load(basket) <= 10 }

    // frame.tests shows that this much can't sag out of the picture.
    kilos = made.baskets.sum(basket => 1 + basket.sand) + made.orders.sum(order => order.good.kilos)
    expect kilos == made.total_weight() and kilos <= most_kilos
  }
}
