// The acorns that have been earned so far, which are kept in the browser.
import json { Json }
import storage
import ./rules/acorns { Acorns }

data Progress { by_puzzle: Map<Int, Acorns> = Map() }
Progress is Json

live saved = storage.slot("treetop-zip.progress", Progress {})

pub fn acorns_for(number: Int) -> Acorns { @saved.value.by_puzzle.get(number) else Acorns {} }

pub fn award(number: Int, earned: Acorns) {
  @saved.change(it => it.by_puzzle[number] = earned.merged(it.by_puzzle.get(number) else Acorns {}))
}
