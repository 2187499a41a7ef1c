// Packs a force as a size and a direction, in 31 bits.
//
// The size is a small float. Codes below 256 are exact, and each later run of 128 codes doubles the
// step, so the error grows with the force, as the player's tolerance does.
//
// The direction is a point on the octahedron |x| + |y| + |z| = 511. Its upper half is stored as
// (x, y), and its lower half is folded out into the corners of the same square. The axes are exact,
// so a wall that's square to one never pushes sideways.

must only panic explicitly

import ./lemmas { root_bounds }
import ./vector { Component, Vector }

// The largest force that's sent in full, and the highest force limit. In millinewtons it's 1 kN.
pub const max_force = 1_000_000

// No code unpacks to more than this on any axis, even one that a sender would never write.
pub const max_unpacked = 1 << 22

pub const radius = 511

pub type SizeCode = Int where 0 <= it < 2048
pub type Coordinate = Int where -radius <= it <= radius

pub data Polar { size: SizeCode, u: Coordinate, v: Coordinate }

pub const zero = Polar { size: 0, u: 0, v: 0 }

// A simulated force, as it's compared with the guess.
pub spec fn capped(force: Vector) -> Vector { force.limited(max_force) }

// Packs a force of any size. One that's over `max_force` gets the first size that's over it too, so
// that the receiver's limit still acts on it, and is recorded.
pub fn pack_any(force: Vector) -> Polar {
  if force.is_within(max_force) { return pack(force) }
  Polar { ..pack(force.limited(max_force)), size: size_code(max_force) + 1 }
}

pub fn pack(force: Vector) -> Polar {
  require force.fits(max_force)

  span = force.span()
  if span == 0 { return zero }
  u = project(force.x, span)
  v = project(force.y, span)
  nearest_size = ((4 * force.dot(force)).isqrt() + 1) / 2
  size = size_code(nearest_size)
  if force.z >= 0 { Polar { size, u, v } } else { Polar { size, u: fold(u, v), v: fold(v, u) } }
}

pub fn Polar.unpack(self) -> Vector {
  claim result.fits(max_unpacked)

  z = radius - @u.abs() - @v.abs()
  (x, y) = if z >= 0 { (@u, @v) } else { (fold(@u, @v), fold(@v, @u)) }

  // The length has ten extra bits, so that its rounding doesn't add to the size's error.
  length = ((x * x + y * y + z * z) * 1024 * 1024).isqrt()

  // No axis is longer than the whole.
  proof root_bounds(x * 1024, length)
  proof root_bounds(y * 1024, length)
  proof root_bounds(z * 1024, length)
  size = size_of(@size)
  Vector {
    x: stretch(x * 1024, length, size),
    y: stretch(y * 1024, length, size),
    z: stretch(z * 1024, length, size),
  }
}

fn size_code(size: Int) -> SizeCode {
  require 0 <= size < 1 << 21

  exponent = max(size.bit_width() - 8, 0)

  // A mantissa that rounds up to 256 gives the first code of the next exponent, which is right.
  exponent * 128 + divide_rounded(size, 1 << exponent)
}

fn size_of(code: SizeCode) -> Int {
  claim 0 <= result <= max_unpacked

  if code < 256 { code } else { (128 + code % 128) << (code / 128 - 1) }
}

// Returns one coordinate of the point where a force's line meets the octahedron.
fn project(axis: Component, span: Int) -> Coordinate {
  require 1 <= span <= 3 * max_force, -span <= axis <= span

  divide_rounded(axis * radius, span)
}

// Mirrors one coordinate across the edge of the upper half. Folding twice gives the same point.
fn fold(own: Coordinate, other: Coordinate) -> Coordinate {
  if own >= 0 { radius - other.abs() } else { other.abs() - radius }
}

// Returns one axis of a direction, when the direction's length is changed to `size`.
fn stretch(axis: Int, length: Int, size: Int) -> Component {
  require 1 <= length <= 1 << 20, -length <= axis <= length, 0 <= size <= max_unpacked
  claim result.abs() <= size

  divide_rounded(axis * size, length)
}

// Rounds halves away from zero, so that opposite forces get opposite results.
fn divide_rounded(n: Int, divisor: Int) -> Int {
  require -(1 << 48) <= n <= 1 << 48, 1 <= divisor <= 1 << 48

  (if n >= 0 { n + divisor / 2 } else { n - divisor / 2 }) / divisor
}
