// The acorns that a puzzle can earn. They needn't all be earned in the same attempt.
import json { Json }
import ./round { Round }

pub data Acorns { delivered: Bool = false, first_try: Bool = false, by_eye: Bool = false }
Acorns is Json

// `pushes` counts those that were taken back too.
pub data Effort { pushes: Int = 0, has_peeked: Bool = false }

pub fn earned(round: Round, effort: Effort) -> Acorns {
  claim if not round.is_won() { result.count() == 0 }

  if not round.is_won() { return Acorns {} }
  Acorns {
    delivered: true,
    first_try: effort.pushes == round.riders.size,
    by_eye: not effort.has_peeked,
  }
}

pub fn Acorns.merged(self, other: Acorns) -> Acorns {
  // Playing again never costs an acorn.
  claim result.count() >= max(@count(), other.count())

  Acorns {
    delivered: @delivered or other.delivered,
    first_try: @first_try or other.first_try,
    by_eye: @by_eye or other.by_eye,
  }
}

pub fn Acorns.count(self) -> Size { [@delivered, @first_try, @by_eye].count(it => it) }
