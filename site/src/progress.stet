// The acorns that have been earned so far, which are kept in the browser.
import json { Json }
import storage
import ./rules/acorns { Acorns, Effort }
import ./rules/round { Round }

data Progress { by_puzzle: Map<Int, Acorns> = Map() }
Progress is Json

live saved = storage.slot("treetop-zip.progress", Progress {})

pub fn acorns_for(number: Int) -> Acorns { @saved.value.by_puzzle.get(number) else Acorns {} }

pub fn award(number: Int, round: Round, effort: Effort) {
  @saved.change(it => acorns.award(edit it.by_puzzle, number, round, effort))
}
