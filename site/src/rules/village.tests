import ./cable { slackest, tightest }
import ./helpers { describe }
import ./puzzle { play, starting_tension }
import ./round { basket_width }
import ./run { hardest }

test "every puzzle can be won" { expect puzzles[each(0..puzzles.size)].is_solution_right() }

test "a solution that misses, stops short or is refused isn't right" {
  var moves: List<Move> = [move(1, 12, 72)]
  if each(some(move(0, 11, 100)), none, some(move(1, 11, 44))) is some(second) {
    moves.push(second)
  }

  expect not Puzzle { ..puzzles[1], solution: moves }.is_solution_right()
}

test "swapping two pushes of a solution spoils it" {
  index = each(1..puzzles.size)
  (errand, solution) = (puzzles[index].level, puzzles[index].solution)
  for later in 1..solution.size {
    var swapped = copy solution
    swapped.swap(later - 1, later)
    expect not (play(errand, swapped)?.is_won() else false)
  }
}

test "the long haul can't be made at a tension that would win it" {
  for tension in 13..=tightest {
    played = play(puzzles[4].level, [move(1, tension, hardest)]) else panic("refused")
    expect played.riders[0].at < 3480 - Villager.owl.reach
  }
}

test "the runaway doesn't stop by Pip's on a slack line, however gently it's pushed" {
  moves = puzzles[8].solution[..2] + [move(2, slackest, 1)]
  played = play(puzzles[8].level, moves) else panic("refused")
  expect played.riders[2].at > 700 + Villager.mouse.reach
}

test "the runaway can be won with the cheese well short of Pip" {
  moves = [move(0, 5, 79), move(1, 6, 45), move(2, 16, 22), move(3, 2, 41)]
  played = play(puzzles[8].level, moves) else panic("refused")
  expect played.riders[2].at == 660 and played.is_won()
}

test "the first delivery can't be made without tightening the line, as its hint says" {
  for tension in slackest..=starting_tension {
    for push in 1..=hardest {
      expect play(puzzles[0].level, [move(0, tension, push)])?.is_won() == false
    }
  }
}

// Each row has a puzzle's number, the shopping in the basket ahead, and the basket behind it.
test "where a hint says to hang one basket against another, the solution does" {
  (number, ahead, behind) = each(
    (6, Good.eggs, 2),
    (7, Good.carrots, 1),
    (8, Good.eggs, 3),
    (9, Good.cheese, 3),
    (10, Good.honey, 4),
  )

  errand = puzzles[number - 1]
  played = play(errand.level, errand.solution) else panic("refused")
  place = played.riders.find_where(rider => rider.basket == behind) else panic("never sent")
  neighbor = played.riders[place - 1]
  expect errand.level.contents(neighbor.basket)[0].good == ahead
  expect neighbor.at - played.riders[place].at == basket_width
}

// Acorns are saved under a puzzle's number, so a new puzzle can only go at the end.
test "each puzzle keeps its number" {
  expect puzzles[..14].map(puzzle => puzzle.title) == [
    "First delivery", "No overtaking", "That sinking feeling", "Good neighbors", "The long haul",
    "Dead weight", "Second helpings", "Sand in the gears", "Runaway", "Harvest feast",
    "Packing day", "Ballast", "Sid's big shop", "Winter stores",
  ]
}

// A kept round is played again from its pushes, so it relies on all of this. If this fails, undo
// the change, or add the new puzzle at the end.
test "each puzzle keeps its platforms, its shopping and its baskets" {
  expected: List<List<Text>> = [
    ["apples in 0 to Sid at 2200, 480, right", "sand 0"],
    [
      "honey in 0 to Fern at 1400, 430, left",
      "bread in 1 to Hazel at 3000, 600, right",
      "sand 0 0",
    ],
    [
      "carrots in 0 to Hazel at 2200, 900, right",
      "pumpkin in 1 to Sid at 1300, 800, left",
      "eggs in 2 to Otis at 3100, 790, right",
      "sand 0 0 0",
    ],
    [
      "cheese in 0 to Pip at 1200, 480, right",
      "berries in 1 to Fern at 2640, 720, left",
      "apples in 1 to Hazel at 2790, 740, right",
      "sand 0 0",
    ],
    [
      "berries in 0 to Pip at 2100, 470, left",
      "pumpkin in 1 to Otis at 3480, 600, left",
      "bread in 2 to Hazel at 900, 250, right",
      "sand 0 0 0",
    ],
    [
      "bread in 0 to Otis at 3200, 720, right",
      "eggs in 1 to Hazel at 1900, 960, right",
      "sand 0 0 8",
    ],
    [
      "carrots in 0 to Sid at 1700, 800, right",
      "melon in 1 to Sid at 1700, 800, right",
      "berries in 2 to Pip at 3000, 760, right",
      "sand 0 0 0",
    ],
    [
      "eggs in 0 to Pip at 2500, 980, right",
      "bread in 1 to Otis at 1650, 720, left",
      "honey in 2 to Hazel at 850, 400, left",
      "sand 0 0 0 9",
    ],
    [
      "melon in 0 to Otis at 2900, 1260, right",
      "pumpkin in 1 to Hazel at 2000, 1420, right",
      "cheese in 2 to Pip at 700, 720, left",
      "sand 0 0 0 2",
    ],
    [
      "honey in 0 to Fern at 800, 530, right",
      "melon in 1 to Hazel at 2620, 1030, right",
      "bread in 2 to Otis at 3400, 740, right",
      "berries in 3 to Pip at 1880, 1000, right",
      "eggs in 3 to Sid at 1730, 985, left",
      "sand 0 0 0 0 5",
    ],
    [
      "honey from the shelf to Fern at 1400, 600, left",
      "apples from the shelf to Sid at 1550, 620, right",
      "melon from the shelf to Otis at 3000, 740, right",
      "sand 0 0",
    ],
    [
      "bread from the shelf to Hazel at 1450, 800, right",
      "eggs from the shelf to Pip at 2600, 1140, right",
      "carrots from the shelf to Otis at 3350, 870, right",
      "sand 0 0 0",
    ],
    [
      "pumpkin from the shelf to Sid at 1960, 960, left",
      "apples from the shelf to Sid at 1960, 960, left",
      "cheese from the shelf to Pip at 2130, 980, right",
      "eggs from the shelf to Otis at 3200, 760, right",
      "sand 0 0 0",
    ],
    [
      "cheese from the shelf to Pip at 1050, 710, right",
      "berries from the shelf to Fern at 2100, 1150, left",
      "apples from the shelf to Hazel at 2250, 1150, right",
      "eggs from the shelf to Otis at 3200, 1100, right",
      "bread from the shelf to Otis at 3200, 1100, right",
      "sand 0 0 0 0",
    ],
  ]

  index = each(0..14)
  errand = puzzles[index].level
  expect describe(errand) == expected[index] and errand.comes_packed == (index < 10)
  expect errand.sacks == List.filled(if index is 11 | 13 { 3 } else { 0 }, Sack { basket: none })
}

// An Order can't name two baskets, but a puzzle could still list the same shopping in both.
test "no puzzle packs the same order twice, or gives a villager two platforms" {
  errand = puzzles[each(0..puzzles.size)].level
  wishes = Set.of(errand.orders.map(order => (order.platform.villager, order.good)))
  expect wishes.size == errand.orders.size and wishes.size > 0
  homes = errand.platforms()
  expect Set.of(homes.map(platform => platform.villager)).size == homes.size

  // A sandbag shows no orders, and only a basket that the player packs can be empty.
  for basket, packing in errand.baskets {
    expect errand.load(basket) <= 10
    expect (packing.sand > 0) == (errand.comes_packed and errand.contents(basket).is_empty())
  }
}
