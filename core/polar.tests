import random

type Axis = Int where -max_force <= it <= max_force

fn is_close(force: Vector) -> Bool {
  error = pack(force).unpack().minus(force)
  F64(error.dot(error)).sqrt() <= 0.006 * F64(force.size()) + 1.5
}

test "forces are packed to the codes that were worked out by hand" {
  expect pack(Vector {}) == Polar { size: 0, u: 0, v: 0 }
  expect pack(Vector { z: 200 }) == Polar { size: 200, u: 0, v: 0 }
  expect pack(Vector { z: -200 }) == Polar { size: 200, u: 511, v: 511 }

  // The size is 250 << 1, and the direction is 3/7 and -4/7 of 511.
  expect pack(Vector { x: 300, y: -400 }) == Polar { size: 128 + 250, u: 219, v: -292 }
  expect Polar { size: 128 + 250, u: 219, v: -292 }.unpack() == Vector { x: 300, y: -400 }
}

test "a small force along an axis is packed exactly" {
  for n in -256..=256 {
    for force in [Vector { x: n }, Vector { y: n }, Vector { z: n }] {
      expect pack(force).unpack() == force
    }
  }
}

test "a packed force comes back within 0.6% and a unit and a half" (x: Axis, y: Axis, z: Axis) {
  expect is_close(Vector { x, y, z })
}

test "a packed force is close in all directions, at every scale" {
  var rng = random.new(1)
  for bits in 0..=20 {
    top = min(1 << bits, max_force)
    for _ in 0..5000 {
      (x, y, z) = (rng.between(-top, top), rng.between(-top, top), rng.between(-top, top))
      expect is_close(Vector { x, y, z })
    }
  }
}

test "every size has its own code, in order" {
  for code in 1..2048 { expect size_of(code - 1) < size_of(code) }
  for code in 0..1920 { expect size_code(size_of(code)) == code }
}

test "any code unpacks to its size" (polar: Polar) {
  size = size_of(polar.size)
  expect (polar.unpack().size() - size).abs() <= 2 + size / 100_000
}
