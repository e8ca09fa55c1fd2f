// The acorns that have been earned so far, which are kept in the browser.
import json { Json }
import storage
import ./route { Venue }
import ./rules/acorns { Acorns, Effort }
import ./rules/round { Round }

data Progress { by_puzzle: Map<Int, Acorns> = Map() }
Progress is Json

live saved = storage.slot("treetop-zip.progress", Progress {})

// These have a key of their own, since a tab that still runs an older page would drop a new field.
live by_market = storage.slot("treetop-zip.market-progress", Map<Int, Acorns>())

pub fn acorns_for(venue: Venue) -> Acorns {
  match venue {
    :village(number) => @saved.value.by_puzzle.get(number) else Acorns {}
    :market(number) => @by_market.value.get(number) else Acorns {}
  }
}

pub fn award(venue: Venue, round: Round, effort: Effort) {
  match venue {
    :village(number) => @saved.change(it => acorns.award(edit it.by_puzzle, number, round, effort))
    :market(number) => @by_market.change(it => acorns.award(edit it, number, round, effort))
  }
}
