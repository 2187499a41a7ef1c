type Axis = Int where -max_force <= it <= max_force

test "each step of a return, however long, is within a unit and a 512th of the line" (
  x: Axis,
  y: Axis,
  z: Axis,
  length: u16,
) {
  (end, steps) = (Vector { x, y, z }, each(Int(length) + 1, (1 << 31) + 1))
  var carry = Carry.new(), force = Vector {}
  for done in 0..min(steps, 10_000) {
    force = force.plus(carry.step(end.minus(force), steps - done))
    for (actual, whole) in [(force.x, x), (force.y, y), (force.z, z)] {
      expect (actual * steps - whole * (done + 1)).abs() <= steps + steps / 512
    }
  }

  if steps <= 10_000 { expect force == end }
}
