// Facts about products and lengths, which the prover doesn't find by itself.

pub proof fn product_grows(low: Int, high: Int, factor: Int) {
  require low <= high, factor >= 0
  claim low * factor <= high * factor
}

pub proof fn square_grows(low: Int, high: Int) {
  require 0 <= low <= high
  claim low * low <= high * high
}

pub proof fn root_bounds(n: Int, root: Int) {
  require root >= 0, n * n < (root + 1) * (root + 1)
  claim -root <= n <= root

  if max(n, -n) > root { square_grows(root + 1, max(n, -n)) }
}

pub proof fn span_bounds(x: Int, y: Int, z: Int, length: Int) {
  require length >= 0, x * x + y * y + z * z <= length * length
  claim x + y + z <= 2 * length

  square_is_positive(x - y)
  square_is_positive(y - z)
  square_is_positive(z - x)
  root_bounds(x + y + z, 2 * length)
}

proof fn square_is_positive(n: Int) { claim n * n >= 0 }
