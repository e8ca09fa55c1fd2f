// The acorns that a puzzle can earn. They needn't all be earned in the same attempt.
import json { Json }
import ./round { Round }

pub data Acorns { delivered: Bool = false, first_try: Bool = false, by_eye: Bool = false }
Acorns is Json

type Kind = delivered | first_try | by_eye

spec fn Acorns.has(self, kind: Kind) -> Bool {
  match kind {
    :delivered => @delivered
    :first_try => @first_try
    :by_eye => @by_eye
  }
}

spec fn holds(saved: Map<Int, Acorns>, puzzle: Int, kind: Kind) -> Bool {
  saved.get(puzzle) is some(acorns) and acorns.has(kind)
}

pub data Effort { has_taken_back: Bool, has_peeked: Bool }
Effort is Json

pub fn earned(round: Round, effort: Effort) -> Acorns {
  claim result.delivered == round.is_won()
  claim result.first_try == (round.is_won() and not effort.has_taken_back)
  claim result.by_eye == (round.is_won() and not effort.has_peeked)

  if not round.is_won() { return Acorns {} }
  Acorns { delivered: true, first_try: not effort.has_taken_back, by_eye: not effort.has_peeked }
}

pub fn Acorns.merged(self, other: Acorns) -> Acorns {
  // Playing again never costs an acorn.
  claim every kind: Kind { result.has(kind) == (@has(kind) or other.has(kind)) }

  Acorns {
    delivered: @delivered or other.delivered,
    first_try: @first_try or other.first_try,
    by_eye: @by_eye or other.by_eye,
  }
}

// Adds what an attempt has earned to the acorns that are saved by puzzle's or market's number.
pub fn award(edit saved: Map<Int, Acorns>, number: Int, round: Round, effort: Effort) {
  claim every kind: Kind {
    holds(saved, number, kind)
      == (holds(old saved, number, kind) or earned(round, effort).has(kind))
  }

  // No saved acorn is ever lost or swapped, and none appears but for a win, under this number.
  claim every puzzle: Int {
    every kind: Kind {
      if holds(saved, puzzle, kind) != holds(old saved, puzzle, kind) {
        holds(saved, puzzle, kind) and puzzle == number and round.is_won()
      }
    }
  }

  saved[number] = earned(round, effort).merged(saved.get(number) else Acorns {})
}

pub fn Acorns.count(self) -> Size {
  claim result == Kind.all.count(kind => @has(kind))

  [@delivered, @first_try, @by_eye].count(it => it)
}
