// The shape of the cable. Lengths are whole centimeters, so a push ends the same way on every
// machine. A spot is measured across from the top station, and a depth is measured down from it.

pub const span = 4000
pub const slackest = 1
pub const tightest = 20

// The bottom station is this much lower than the top one.
pub const drop = 500

const cable_kilos = 6

// A sag is exact in "hairs", of which this many make a centimeter. The number also sets how far the
// cable sags, and was chosen so that the dips are easy to see.
pub const hairs_per_cm = 400 * span

pub type Spot = Int where 0 <= it <= span
pub type Kilos = Int where it >= 0
pub type Tension = Int where slackest <= it <= tightest

pub data Load { at: Spot, weight: Kilos }
pub data Cable { tension: Tension, loads: List<Load> = [] }

pub fn Cable.depth(self, at: Spot) -> Int { @depth_in_hairs(at) / hairs_per_cm }

// A taut cable sags by the sum of what each weight would do to it alone.
pub fn Cable.depth_in_hairs(self, at: Spot) -> Int {
  own_weight = cable_kilos * leverage(at, at) / 2
  straight = at * drop * (hairs_per_cm / span)
  straight + sag(@tension, own_weight + @loads.sum(load => load.pull(at)))
}

pub fn Cable.carrying(self, load: Load) -> Cable {
  claim result.tension == @tension and result.loads == @loads + [load]

  Cable { tension: @tension, loads: @loads + [load] }
}

// Returns how deep a dip the load makes at its own spot.
pub fn Cable.dip_in_hairs(self, load: Load) -> Int { sag(@tension, load.pull(load.at)) }

fn Load.pull(self, at: Spot) -> Int { @weight * leverage(@at, at) }

// One weight bends the cable into a V, which is deepest under it and fades toward each station.
fn leverage(a: Spot, b: Spot) -> Int { min(a, b) * (span - max(a, b)) }

// Each notch of the winch takes out the same amount of sag, and the last still leaves some.
fn sag(tension: Tension, pull: Int) -> Int { pull * (tightest + 6 - tension) }

pub proof fn a_load_never_lifts_the_cable(cable: Cable, load: Load, at: Spot) {
  claim cable.carrying(load).depth(at) >= cable.depth(at)
}

pub proof fn a_load_deepens_the_whole_sag(cable: Cable, load: Load, at: Spot) {
  require load.weight > 0 and 0 < load.at < span and 0 < at < span
  claim cable.carrying(load).depth_in_hairs(at) > cable.depth_in_hairs(at)

  // The load has some leverage on every such spot, so it pulls on each.
  prove leverage(load.at, at) > 0
  prove load.pull(at) > 0
}

pub proof fn tightening_never_lowers_the_cable(cable: Cable, tighter: Tension, at: Spot) {
  require tighter >= cable.tension
  claim Cable { ..cable, tension: tighter }.depth(at) <= cable.depth(at)
}

pub proof fn the_ends_stay_at_the_stations(cable: Cable) {
  claim cable.depth(0) == 0 and cable.depth(span) == drop
}
