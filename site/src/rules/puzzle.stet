// A level, with the words that go with it and one way to win it.
import json { Json }
import ./cable { Tension }
import ./level { Level }
import ./round { Round }
import ./run { Push }

pub const starting_tension = 5

pub data Move { basket: Size, tension: Tension, push: Push }
Move is Json

pub data Puzzle { title: Text, story: Text, hint: Text, level: Level, solution: List<Move> }

// Returns the round that these moves lead to, or none if one of them is refused.
pub fn play(level: Level, moves: [Move]) -> Round? {
  var played = Round(level, starting_tension)
  for move in moves {
    played.wind(move.tension)
    played = try played.after(move.basket, move.push)
  }

  played
}

pub fn Puzzle.is_solution_right(self) -> Bool { play(@level, @solution)?.is_won() else false }
