import ./rules/cable { Tension }
import ./rules/puzzle { Move, Puzzle, play }
import ./rules/run { hardest }
import ./rules/village { puzzles }

type Gentle = Int where 1 <= it <= 45

// Returns whether every basket can still be sent after these moves. The hardest push leaves the
// most room behind it.
fn can_finish(puzzle: Puzzle, moves: [Move]) -> Bool {
  var played = play(puzzle.level, moves) else panic("a push was refused")
  played.repack(puzzle.solution[0].packing)
  while played.waiting().first() is some(basket) {
    played = played.after(basket, hardest) else return false
  }

  true
}

fn baskets_to_take_back(advice: Str) -> Int {
  if advice.contains("Take it back") { return 1 }
  advice.words().list().filter_map(word => word.to_int()).first() else panic("there's no count")
}

test "the advice at a blocked station takes back enough baskets, and no more" (
  tension: Tension,
  pushes: List<Gentle>,
) {
  for puzzle in puzzles {
    var moves = List<Move>()
    for basket, push in pushes {
      moves.push(Move { basket, tension, push, packing: puzzle.solution[0].packing })
      played = play(puzzle.level, moves) else break
      is_blocked = not played.is_over() and not played.can_send(basket + 1)
      expect news(played).contains("blocking the station") == is_blocked
      if not is_blocked { continue }
      kept = moves.size - baskets_to_take_back(news(played))
      expect can_finish(puzzle, moves[..kept])
      expect not can_finish(puzzle, moves[..kept + 1])
    }
  }
}
