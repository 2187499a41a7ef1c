// Tells a hand that's pressing into a force from one that's resting on it.
//
// A single tick's motion can't. A sensor that flickers between two counts would switch a force on
// just before each step outward, and off just before each step back, so it would buzz and leak
// energy. This goes by distance over many ticks, which noise doesn't add up to.

must only panic explicitly

import ./polar { max_force }
import ./settings { ForceSize, Speed }
import ./vector { Vector }

// Depths are in thousandths of a unit, so that a slow press into a slanted force isn't rounded
// away.
const fine = 1000

// The depth wears off over about this many ticks, so a hand that stops soon counts as resting.
const memory = 128

// How far the handle has lately moved against the force, up to one tick's travel at top speed.
pub type Press { depth: Int = 0 } where 0 <= depth <= 1_000_000 * fine

pub fn Press.new() -> Press { Press {} }

pub fn Press.follow(edit self, force: Vector, motion: Vector, max_speed: Speed) {
  require force.fits(max_force)

  inward = -force.dot(motion) * fine / max(force.size(), 1)
  @depth = (@depth - @depth.ceil_div(memory) + inward).clamp(0, max_speed * fine)
}

// Returns the share of `full` that the press has earned. It grows with the depth, as a spring's
// force does, but the first eighth earns nothing, since that could be noise.
pub fn Press.share_of(self, full: ForceSize, max_speed: Speed) -> ForceSize {
  slack = max_speed * fine / 8
  min((full * max(@depth - slack, 0)).ceil_div(7 * slack), full)
}
