// Integer vectors, for forces and for the handle's motion.

must only panic explicitly

import ./lemmas { Point, square_grows }

// At this bound, a dot product of any two vectors still fits in an Int.
pub const max_component = 1_000_000_000

pub type Component = Int where -max_component <= it <= max_component

pub data Vector { x: Component = 0, y: Component = 0, z: Component = 0 }

pub const zero = Vector {}

pub fn Vector.dot(self, other: Vector) -> Int { @x * other.x + @y * other.y + @z * other.z }

// Returns the length, rounded down.
pub fn Vector.size(self) -> Int {
  claim result >= 0
  claim result * result <= @x * @x + @y * @y + @z * @z < (result + 1) * (result + 1)

  @dot(self).isqrt()
}

// Returns the sum of the axes' sizes.
internal fn Vector.span(self) -> Int { @x.abs() + @y.abs() + @z.abs() }

// Returns the largest of the axes' sizes.
internal fn Vector.peak(self) -> Int { max(@x.abs(), max(@y.abs(), @z.abs())) }

// Says whether the exact length is at most `limit`.
pub fn Vector.is_within(self, limit: Component) -> Bool {
  claim result == @is_near(zero, limit)

  limit >= 0 and @dot(self) <= limit * limit
}

// Says whether the exact distance to the other vector is at most `limit`.
pub spec fn Vector.is_near(self, other: Vector, limit: Int) -> Bool {
  (x, y, z) = (@x - other.x, @y - other.y, @z - other.z)
  limit >= 0 and x * x + y * y + z * z <= limit * limit
}

// The distance to the other vector, rounded down. It's overstated for vectors that are too large to
// subtract, which no force is.
internal spec fn Vector.distance(self, other: Vector) -> Int {
  if @fits(max_component / 2) and other.fits(max_component / 2) {
    @minus(other).size()
  } else {
    1 << 62
  }
}

spec fn Vector.point(self) -> Point { Point { x: @x, y: @y, z: @z } }

// Says whether each axis, taken alone, is at most `limit` from zero.
pub fn Vector.fits(self, limit: Int) -> Bool {
  claim result == (-limit <= @x <= limit and -limit <= @y <= limit and -limit <= @z <= limit)

  @x.abs() <= limit and @y.abs() <= limit and @z.abs() <= limit
}

internal fn Vector.plus(self, other: Vector) -> Vector {
  require @fits(max_component / 2), other.fits(max_component / 2)

  Vector { x: @x + other.x, y: @y + other.y, z: @z + other.z }
}

internal fn Vector.minus(self, other: Vector) -> Vector {
  require @fits(max_component / 2), other.fits(max_component / 2)

  Vector { x: @x - other.x, y: @y - other.y, z: @z - other.z }
}

// Says whether each axis is between zero and the other vector's.
pub spec fn Vector.is_part_of(self, other: Vector) -> Bool {
  is_between_zero_and(@x, other.x)
    and is_between_zero_and(@y, other.y)
    and is_between_zero_and(@z, other.z)
}

spec fn is_between_zero_and(n: Int, end: Int) -> Bool { 0 <= n <= end or end <= n <= 0 }

// Returns the longest vector that's part of both.
internal fn Vector.shared_with(self, other: Vector) -> Vector {
  claim result.is_part_of(self) and result.is_part_of(other)

  Vector { x: overlap(@x, other.x), y: overlap(@y, other.y), z: overlap(@z, other.z) }
}

fn overlap(a: Component, b: Component) -> Component { a.clamp(min(b, 0), max(b, 0)) }

// Says whether this is the first of `steps` even steps from `start` to `end`. An axis may be off by
// up to a unit, but it doesn't overshoot, and at least one of them moves.
pub spec fn Vector.is_on_way(self, start: Vector, end: Vector, steps: Int) -> Bool {
  (self != start or start == end)
    and is_share(@x - start.x, end.x - start.x, steps)
    and is_share(@y - start.y, end.y - start.y, steps)
    and is_share(@z - start.z, end.z - start.z, steps)
}

spec fn is_share(n: Int, whole: Int, shares: Int) -> Bool {
  size = max(n, -n)
  is_between_zero_and(n, whole) and (size - 1) * shares < max(whole, -whole) < (size + 1) * shares
}

// The most work that this force can do over the part of `motion` that's beyond `speed` on each
// axis.
pub spec fn Vector.work_beyond(self, motion: Vector, speed: Int) -> Int {
  claim result >= 0

  @x.abs() * max(motion.x.abs() - speed, 0)
    + @y.abs() * max(motion.y.abs() - speed, 0)
    + @z.abs() * max(motion.z.abs() - speed, 0)
}

// Shrinks the vector to `part / whole` of itself. It rounds toward zero, so that scaling a force to
// meet a limit never leaves it just over.
internal fn Vector.scaled(self, part: Int, whole: Int) -> Vector {
  require 0 <= part <= whole, 1 <= whole <= 1 << 33
  claim result.is_part_of(self)
  claim result.span() * whole <= @span() * part

  Vector { x: scale(@x, part, whole), y: scale(@y, part, whole), z: scale(@z, part, whole) }
}

fn scale(n: Component, part: Int, whole: Int) -> Component {
  require 0 <= part <= whole, 1 <= whole <= 1 << 33
  claim if n >= 0 { 0 <= result <= n } else { n <= result <= 0 }
  claim result.abs() * whole <= n.abs() * part < (result.abs() + 1) * whole

  n * part / whole
}

// Returns one unit along the vector's largest axis, or zero for zero.
internal fn Vector.nearest_unit(self) -> Vector {
  claim result.is_part_of(self) and result.span() == min(@span(), 1)

  if @x.abs() == @peak() {
    Vector { x: @x.sign() }
  } else if @y.abs() == @peak() {
    Vector { y: @y.sign() }
  } else {
    Vector { z: @z.sign() }
  }
}

// Shortens the vector to `limit` if it's longer, and keeps its direction. It's inline because a
// tick calls it many times, and most calls have nothing to cut.
internal inline fn Vector.limited(self, limit: Component) -> Vector {
  require limit >= 0
  claim result.x * result.x + result.y * result.y + result.z * result.z <= limit * limit
  claim result.fits(limit) and result.is_part_of(self)
  claim if @is_within(limit) { result == self }
  claim if result == zero { self == zero or limit == 0 }

  if @is_within(limit) { return self }

  // Scaling would round every axis of a slanted vector to zero.
  if limit == 1 { return @nearest_unit() }
  size_rounded_up = (@dot(self) - 1).isqrt() + 1
  shorter = @scaled(limit, size_rounded_up)
  proof square_shrinks(@x, shorter.x, limit, size_rounded_up)
  proof square_shrinks(@y, shorter.y, limit, size_rounded_up)
  proof square_shrinks(@z, shorter.z, limit, size_rounded_up)
  proof ratio_bounds(
    shorter.dot(shorter),
    @dot(self),
    limit * limit,
    size_rounded_up * size_rounded_up,
  )
  proof size_is_near_peak(self, size_rounded_up)
  shorter
}

// Returns the work that `force` does over `motion` if it's cut to `limit`, rounded down. It cuts
// the work, since `limited` turns a slanted force slightly, which a hand could gain from by
// sliding.
pub fn cut_work(force: Vector, motion: Vector, limit: Component) -> Int {
  require limit >= 0
  claim result.abs() <= limit * motion.span()

  // It's the work times the limit over the force's length, apart from rounding.
  spec whole = force.dot(motion) * limit
  spec length = force.size()
  claim if force.is_within(limit) {
    result == force.dot(motion)
  } else {
    min(result * length, result * (length + 1)) <= whole
      and whole < max((result + 1) * length, (result + 1) * (length + 1))
  }

  work = force.dot(motion)
  if force.is_within(limit) {
    proof work_is_within(force, motion, limit)
    return work
  }

  // The length is rounded whichever way gives the player less.
  size = if work < 0 { force.size() } else { (force.dot(force) - 1).isqrt() + 1 }
  proof work_is_within(force, motion, size)
  proof lemmas.product_grows(work.abs(), size * motion.span(), limit)
  work.mul_div(limit, size, :floor) else never
}

proof fn work_is_within(force: Vector, motion: Vector, size: Int) {
  require size >= 0, force.dot(force) < (size + 1) * (size + 1)
  claim force.dot(motion).abs() <= size * motion.span()

  // No axis of the force is over its size, so the bound holds on each axis by itself.
  lemmas.root_bounds(force.x, size)
  lemmas.root_bounds(force.y, size)
  lemmas.root_bounds(force.z, size)
  lemmas.product_grows(force.x.abs(), size, motion.x.abs())
  lemmas.product_grows(force.y.abs(), size, motion.y.abs())
  lemmas.product_grows(force.z.abs(), size, motion.z.abs())
}

// Says whether the exact length is at least `limit`.
internal fn Vector.reaches(self, limit: Component) -> Bool {
  require limit >= 0
  claim result == (@size() >= limit)

  @dot(self) >= limit * limit
}

// Cutting the end of a step to the limit adds at most three units to the step, and leaves it within
// three of the limit.
internal proof fn limiting_is_gentle(start: Vector, end: Vector, limit: Component, step: Int) {
  require limit >= 0, start.is_within(limit), end.is_near(start, step)
  claim end.limited(limit).is_near(start, step + 3)
  claim end.is_within(limit) or not end.limited(limit).is_near(zero, limit - 3)

  if not end.is_within(limit) and limit != 1 {
    size = (end.dot(end) - 1).isqrt() + 1
    short = end.scaled(limit, size).point()
    lemmas.cut_stays_near(end.point(), short, limit, size, start.point(), step)
    lemmas.cut_reaches_limit(end.point(), short, limit, size)
  }
}

internal proof fn part_is_shorter(part: Vector, whole: Vector) {
  require part.is_part_of(whole)
  claim part.dot(part) <= whole.dot(whole)
}

proof fn size_is_near_peak(v: Vector, size: Int) {
  require size >= 1, (size - 1) * (size - 1) < v.dot(v)
  claim size <= 2 * v.peak()

  // No axis has a larger square than the peak does.
  square_grows(v.x.abs(), v.peak())
}

proof fn square_shrinks(before: Int, after: Int, part: Int, whole: Int) {
  require part >= 0, whole >= 1, max(after, -after) * whole <= max(before, -before) * part
  claim (after * after) * (whole * whole) <= (before * before) * (part * part)

  square_grows(max(after, -after) * whole, max(before, -before) * part)
}

proof fn ratio_bounds(after: Int, before: Int, part: Int, whole: Int) {
  require part >= 0, whole >= 1, before <= whole, after * whole <= before * part
  claim after <= part
}

internal proof fn work_is_bounded(force: Vector, motion: Vector, speed: Int) {
  claim force.dot(motion) <= force.span() * speed + force.work_beyond(motion, speed)

  // The bound holds on each axis by itself.
  axis_work_is_bounded(force.x, motion.x, speed)
  axis_work_is_bounded(force.y, motion.y, speed)
  axis_work_is_bounded(force.z, motion.z, speed)
}

proof fn axis_work_is_bounded(force: Component, motion: Component, speed: Int) {
  claim force * motion <= force.abs() * speed + force.abs() * max(motion.abs() - speed, 0)
}
