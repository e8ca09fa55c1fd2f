// Turns the rules' centimeters into the picture's units.
import ../rules/cable { Cable, Spot, span }
import ../rules/level { Platform }

pub const width = 1040.0
pub const height = 600.0

// A basket's tag hangs this far below its pulley. Rings are drawn lower by the same amount, so that
// a basket is in reach just when the middle of its tag is in the ring.
pub const tag_drop = 35.0

pub fn length(centimeters: Int) -> F64 { F64(centimeters) / 5.0 }

pub fn x(at: Int) -> F64 { 150.0 + length(at) }

pub fn y(depth: Int) -> F64 { 125.0 + length(depth) }

pub fn point(line: Cable, at: Spot) -> Text { "{x(at)},{y(line.depth(at))}" }

// Between loads the cable is gently curved, and at each load it has a corner.
pub fn cable_points(line: Cable) -> Text {
  var spots = line.loads.map(load => load.at)
  for at in 0..=span by 100 { spots.push(at) }
  spots.sorted().map(at => point(line, at)).join(" ")
}

pub fn ring_y(platform: Platform) -> F64 { y(platform.depth) + tag_drop }

// The deck clears a basket at the very bottom of the ring.
pub fn deck_y(platform: Platform) -> F64 {
  ring_y(platform) + length(platform.villager.reach) + 15.0
}

// This is 1 if the villager stands to the right of the ring, and -1 if they stand to its left.
pub fn direction(platform: Platform) -> F64 {
  if platform.side == :right { 1.0 } else { -1.0 }
}

pub fn villager_x(platform: Platform) -> F64 {
  x(platform.at) + direction(platform) * (length(platform.villager.reach) + 30.0)
}
