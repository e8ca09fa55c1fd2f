// One basket's run down the cable, from the push to the place where it clamps on.
import ./cable { Cable, Kilos, Load, Spot, hairs_per_cm }

pub const gentlest = 1
pub const hardest = 100

const gravity = 981.0

// The pulley drags so much that a basket only gains speed where the cable falls by more than this.
const drag_percent = 55

pub type Push = Int where gentlest <= it <= hardest

// The cable here has only the earlier baskets on it.
pub data Run { cable: Cable, weight: Kilos, push: Push }

// Returns the basket's energy as it passes a spot, as the height in hairs that it could climb with
// it. In whole centimeters, rounding alone would stop a slow basket that should be gaining speed.
pub fn Run.energy(self, at: Spot) -> Int {
  // The basket sinks into its own dip, but half of that fall goes into bending the cable.
  fall = @cable.depth_in_hairs(at) + @cable.dip_in_hairs(Load { at, weight: @weight }) / 2
  @energy_of_push() + fall - at * drag_percent * (hairs_per_cm / 100)
}

// The same push does less for a heavier basket.
fn Run.energy_of_push(self) -> Int { 2 * hairs_per_cm * @push * @push / (@weight + 6) }

// Returns the first spot at which the basket has no energy left, or the barrier if that's sooner.
pub fn Run.stop(self, barrier: Spot) -> Spot {
  claim result <= barrier
  claim every at: Spot {
    if at < result { @energy(at) > 0 }
  }

  claim result == barrier or @energy(result) <= 0

  for at in 0..barrier {
    if @energy(at) <= 0 { return at }
  }

  barrier
}

// Returns the basket's speed as it passes a spot, in centimeters a second.
pub fn Run.speed(self, at: Spot) -> F64 {
  height = F64(max(@energy(at), 0)) / F64(hairs_per_cm)
  (2.0 * gravity * height).sqrt()
}

// Only a basket of thousands of tonnes is too heavy for the gentlest push to move.
pub proof fn a_basket_leaves_the_station_if_it_has_room(run: Run, barrier: Spot) {
  require run.weight <= 3_000_000 and barrier > 0
  claim run.energy(0) > 0 and run.stop(barrier) > 0
}

pub proof fn a_harder_push_never_stops_sooner(run: Run, harder: Push, barrier: Spot) {
  require harder >= run.push

  spec pushed = Run { ..run, push: harder }
  spec stop = pushed.stop(barrier)
  claim pushed.energy(stop) >= run.energy(stop) and stop >= run.stop(barrier)

  prove harder * harder >= run.push * run.push
}

pub proof fn a_hanging_basket_never_shortens_a_run(run: Run, load: Load, barrier: Spot) {
  spec drawn_on = Run { ..run, cable: run.cable.carrying(load) }
  spec stop = drawn_on.stop(barrier)
  claim drawn_on.energy(stop) >= run.energy(stop) and stop >= run.stop(barrier)
}
