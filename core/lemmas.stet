// Facts about products and lengths, which the prover doesn't find by itself.

pub proof fn product_grows(low: Int, high: Int, factor: Int) {
  require low <= high, factor >= 0
  claim low * factor <= high * factor
}

pub proof fn square_grows(low: Int, high: Int) {
  require 0 <= low <= high
  claim low * low <= high * high
}

pub proof fn root_bounds(n: Int, root: Int) {
  require root >= 0, n * n < (root + 1) * (root + 1)
  claim -root <= n <= root
}

pub proof fn span_bounds(x: Int, y: Int, z: Int, length: Int) {
  require length >= 0, x * x + y * y + z * z <= length * length
  claim x + y + z <= 2 * length

  // These add up to say that the sum's square is at most three times the length's.
  square_is_positive(x - y)
  square_is_positive(y - z)
  square_is_positive(z - x)
}

proof fn square_is_positive(n: Int) { claim n * n >= 0 }

// A vector whose axes have no bounds.
pub spec data Point { x: Int, y: Int, z: Int }

pub spec fn Point.square(self) -> Int { @x * @x + @y * @y + @z * @z }

pub spec fn Point.is_within(self, radius: Int) -> Bool {
  radius >= 0 and @square() <= radius * radius
}

pub spec fn Point.minus(self, other: Point) -> Point {
  Point { x: @x - other.x, y: @y - other.y, z: @z - other.z }
}

spec fn Point.times(self, n: Int) -> Point { Point { x: @x * n, y: @y * n, z: @z * n } }

// Says whether `short` is `long` cut to `limit`, to within a unit on each axis. `size` is the
// length of `long`, rounded up.
pub spec fn is_cut(long: Point, short: Point, limit: Int, size: Int) -> Bool {
  lost = short.times(size).minus(long.times(limit))
  0 <= limit < size
    and (size - 1) * (size - 1) < long.square()
    and -size <= lost.x <= size
    and -size <= lost.y <= size
    and -size <= lost.z <= size
}

// An exact cut would bring a point nearer to all that's within the limit. Rounding can undo three
// units of that.
pub proof fn cut_stays_near(
  long: Point,
  short: Point,
  limit: Int,
  size: Int,
  inside: Point,
  gap: Int,
) {
  require is_cut(long, short, limit, size),
    inside.is_within(limit),
    long.minus(inside).is_within(gap)
  claim short.minus(inside).is_within(gap + 3)

  exact = inside.times(size).minus(long.times(limit))
  expand_cut(long, inside, limit, size)
  cut_terms_are_small(long.square(), inside.square(), long.minus(inside).square(), limit, size, gap)
  lost = short.times(size).minus(long.times(limit))
  triangle(lost, exact, 2 * size, (gap + 1) * size)
  scaling_keeps_within(
    short.minus(inside),
    lost.minus(exact),
    gap + 3,
    2 * size + (gap + 1) * size,
    size,
  )
}

pub proof fn cut_reaches_limit(long: Point, short: Point, limit: Int, size: Int) {
  require is_cut(long, short, limit, size)
  claim not short.is_within(limit - 3)

  if short.is_within(limit - 3) {
    lost = short.times(size).minus(long.times(limit))
    scaling_keeps_within(short, short.times(size), limit - 3, (limit - 3) * size, size)
    triangle(short.times(size), lost, (limit - 3) * size, 2 * size)
    scaling_keeps_within(long, short.times(size).minus(lost), size - 1, (size - 1) * limit, limit)
  }
}

proof fn expand_cut(long: Point, inside: Point, limit: Int, size: Int) {
  claim inside.times(size).minus(long.times(limit)).square()
    == long.minus(inside).square() * (limit * size)
      + (inside.square() * size - long.square() * limit) * (size - limit)
}

// The first three are the squares of lengths.
proof fn cut_terms_are_small(
  long: Int,
  inside: Int,
  between: Int,
  limit: Int,
  size: Int,
  gap: Int,
) {
  require 0 <= limit < size, (size - 1) * (size - 1) < long, inside <= limit * limit
  require gap >= 0, between <= gap * gap
  claim between * (limit * size) + (inside * size - long * limit) * (size - limit)
    <= ((gap + 1) * size) * ((gap + 1) * size)

  prove (inside * size - long * limit) * (size - limit) <= size * size by {
    if size > limit + 1 { product_grows(inside * size - long * limit, 0, size - limit) }
  }
}

proof fn scaling_keeps_within(small: Point, large: Point, radius: Int, large_radius: Int, n: Int) {
  require n >= 1, radius >= 0, large == small.times(n), large_radius == radius * n
  claim small.is_within(radius) == large.is_within(large_radius)

  // Both squares are multiplied by n * n, which keeps their order.
  if small.is_within(radius) {
    product_grows(small.square(), radius * radius, n * n)
  } else {
    product_grows(radius * radius + 1, small.square(), n * n)
  }
}

pub proof fn triangle(a: Point, b: Point, a_radius: Int, b_radius: Int) {
  require a.is_within(a_radius), b.is_within(b_radius)
  claim a.minus(b).is_within(a_radius + b_radius)

  // The dot product is at most the product of the radii.
  cauchy_schwarz(a, b)
  product_grows(a.square(), a_radius * a_radius, b.square())
  product_grows(b.square(), b_radius * b_radius, a_radius * a_radius)
  root_bounds(a.x * b.x + a.y * b.y + a.z * b.z, a_radius * b_radius)
}

proof fn cauchy_schwarz(a: Point, b: Point) {
  spec dot = a.x * b.x + a.y * b.y + a.z * b.z
  claim dot * dot <= a.square() * b.square()

  square_is_positive(a.x * b.y - a.y * b.x)
  square_is_positive(a.y * b.z - a.z * b.y)
  square_is_positive(a.z * b.x - a.x * b.z)
}
