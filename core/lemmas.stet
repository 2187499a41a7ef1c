// Facts about products and lengths, which the prover doesn't find by itself.

pub proof fn product_grows(low: Int, high: Int, factor: Int) {
  require low <= high, factor >= 0
  claim low * factor <= high * factor
}

pub proof fn square_grows(low: Int, high: Int) {
  require 0 <= low <= high
  claim low * low <= high * high
}

pub proof fn root_bounds(n: Int, root: Int) {
  require root >= 0, n * n < (root + 1) * (root + 1)
  claim -root <= n <= root

  if max(n, -n) > root { square_grows(root + 1, max(n, -n)) }
}
