import ./cable { slackest, tightest }
import ./puzzle { play }
import ./run { hardest }

test "every puzzle can be won" { expect puzzles[each(0..puzzles.size)].is_solution_right() }

test "swapping two pushes of a solution spoils it" {
  index = each(1..puzzles.size)
  (errand, solution) = (puzzles[index].level, puzzles[index].solution)
  for later in 1..solution.size {
    var swapped = copy solution
    swapped.swap(later - 1, later)
    expect not (play(errand, swapped)?.is_won() else false)
  }
}

test "the long haul can't be made at a tension that would win it" {
  for tension in 13..=tightest {
    played = play(puzzles[4].level, [move(1, tension, hardest)]) else panic("refused")
    expect played.riders[0].at < 3480 - Villager.owl.reach
  }
}

test "the runaway doesn't stop by Pip's on a slack line, however gently it's pushed" {
  moves = puzzles[8].solution[..2] + [move(2, slackest, 1)]
  played = play(puzzles[8].level, moves) else panic("refused")
  expect played.riders[2].at > 700 + Villager.mouse.reach
}
