// Splits the way to a force into even steps, even if each is less than a unit.
//
// A command is a whole number, so what's rounded off one step is carried over to the next.

must only panic explicitly

import ./polar { max_force }
import ./vector { Component, Vector }

// A unit has this many parts. The longest return has 2^31 steps, and each loses less than a part.
const parts = 1 << 40

type Fraction = Int where -parts < it < parts

// How far the exact force is beyond the command, on each axis.
pub type Carry { x: Fraction = 0, y: Fraction = 0, z: Fraction = 0 }

pub fn Carry.new() -> Carry { Carry {} }

// Returns the first of `steps` even steps across `gap`.
pub fn Carry.step(edit self, gap: Vector, steps: Int) -> Vector {
  require gap.fits(max_force), steps >= 1
  claim result.is_part_of(gap)

  Vector {
    x: step_axis(edit @x, gap.x, steps),
    y: step_axis(edit @y, gap.y, steps),
    z: step_axis(edit @z, gap.z, steps),
  }
}

fn step_axis(edit carried: Fraction, gap: Component, steps: Int) -> Component {
  require -max_force <= gap <= max_force, steps >= 1
  claim if gap >= 0 { 0 <= result <= gap } else { gap <= result <= 0 }

  exact = carried + (gap * parts - carried) / steps
  carried = exact % parts
  exact / parts
}
