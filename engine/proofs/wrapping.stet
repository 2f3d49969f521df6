// Wrapping arithmetic gives the low 64 bits of the exact answer.

pub spec fn is_int(n: Int) -> Bool { -(1 << 63) <= n < 1 << 63 }

// Says that two integers have the same low 64 bits.
pub spec fn wraps_to(exact: Int, low: Int) -> Bool { (exact - low) % (1 << 64) == 0 }

pub proof fn product(a: Int, x: Int, b: Int, y: Int) {
  require is_int(x), is_int(y), wraps_to(a, x), wraps_to(b, y)
  claim wraps_to(a * b, x *% y)
}

pub proof fn remainder(n: Int, x: Int, q: Int, g: Int, d: Int, y: Int) {
  require is_int(x), is_int(g), is_int(y), wraps_to(n, x), wraps_to(q, g), wraps_to(d, y)
  claim wraps_to(n - q * d, x -% g *% y)
}

pub proof fn sum(a: Int, x: Int, b: Int, y: Int) {
  require is_int(x), is_int(y), wraps_to(a, x), wraps_to(b, y)
  claim wraps_to(a + b, x +% y) and wraps_to(a - b, x -% y)
}

// Adds a number where one mask is set, and subtracts it where the other is.
pub proof fn masked(a: Int, x: Int, b: Int, y: Int, down: Int, up: Int) {
  require is_int(x), is_int(y), wraps_to(a, x), wraps_to(b, y), -1 <= down <= 0, -1 <= up <= 0
  claim wraps_to(a - (down - up) * b, x +% (down & y) -% (up & y))
  claim wraps_to(a + (down - up) * b, x -% (down & y) +% (up & y))
}
