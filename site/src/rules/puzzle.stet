// A level, with the words that go with it and one way to win it.
import json { Json }
import ./cable { Tension }
import ./level { Level, Packing }
import ./round { Round }
import ./run { Push }

pub const starting_tension = 5

// A move is one push of a basket. `packing` is where everything was at the push, or none in a level
// that comes packed.
pub data Move { basket: Size, tension: Tension, push: Push, packing: Packing? = none }
Move is Json

pub data Puzzle { title: Text, story: Text, hint: Text, level: Level, solution: List<Move> }

// Returns the round that these moves lead to, or none if one of them is refused.
pub fn play(level: Level, moves: [Move]) -> Round? {
  claim if result is some(round) {
    not round.is_rolling()
      and round.level.baskets == level.baskets
      and round.riders.size == moves.size
      and every i, move in moves { round.riders[i].basket == move.basket }
  }

  var played = Round(level, starting_tension)
  for move in moves { played = try move.made_in(played) }

  played
}

// Returns the round once this push has played out, or none if it or its packing is refused.
pub fn Move.made_in(self, take round: Round) -> Round? {
  round.repack(@packing)
  if round.level.packing() != @packing { return none }
  round.wind(@tension)
  round.after(@basket, @push)
}

pub fn Puzzle.is_solution_right(self) -> Bool { play(@level, @solution)?.is_won() else false }
