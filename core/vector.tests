expect Vector { x: 3, y: -4, z: 12 }.size() == 13
expect Vector { x: 300, y: -400 }.limited(50) == Vector { x: 30, y: -40 }
expect Vector { x: 7, y: -7, z: 1 }.scaled(1, 2) == Vector { x: 3, y: -3 }
expect Vector { x: 7, y: -8, z: 1 }.limited(1) == Vector { y: -1 }
expect Vector { x: 7, y: -8, z: 9 }.limited(1) == Vector { z: 1 }

test "a limit applies to the length, and not to each axis" {
  diagonal = Vector { x: 100, y: 100, z: 100 }
  expect diagonal.fits(100) and not diagonal.is_within(173) and diagonal.is_within(174)
  expect diagonal.limited(100) == Vector { x: 57, y: 57, z: 57 }
}

test "limiting keeps the direction, and takes off no more than it must" (v: Vector, n: Component) {
  limit = n.abs()
  result = v.limited(limit)
  length = F64(v.dot(v)).sqrt()
  share = if length <= F64(limit) { 1.0 } else { F64(limit) / length }
  expect result.is_within(limit)
  for (actual, full) in [(result.x, v.x), (result.y, v.y), (result.z, v.z)] {
    expect (F64(actual) - F64(full) * share).abs() < 2.0
  }
}

test "no length is within a negative limit" { expect not Vector { x: 3 }.is_within(-5) }

test "cut work is never over the exact amount, and is short by only its rounding" (
  force: Vector,
  motion: Vector,
  n: Component,
) {
  limit = n.abs()
  length = F64(force.dot(force)).sqrt()
  exact = F64(force.dot(motion)) * if length <= F64(limit) { 1.0 } else { F64(limit) / length }
  shortfall = exact - F64(cut_work(force, motion, limit))
  float_error = 4.0 * F64.epsilon() * exact.abs()
  expect -float_error <= shortfall <= 1.0 + exact.abs() / max(length.floor(), 1.0) + float_error
}
