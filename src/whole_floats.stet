// The vector loops keep whole numbers of cents in floats. These are the words and the facts that
// their proofs share.

// A float holds any of these exactly, with digits to spare.
const most_whole = 100_000_000_000_000

// The whole number that a float holds.
pub spec fn whole(x: F64) -> Int { x.to_int_clamped(-most_whole, most_whole) }

pub spec fn is_whole(x: F64) -> Bool { x == F64(whole(x)) }

pub proof fn floor_is(x: F64, n: Int) {
  require -most_whole < n < most_whole, x.floor() > F64(n - 1), x < F64(n + 1)
  claim x.floor() == F64(n)

  prove -1e14 <= x.floor() <= x
  prove F64(x.floor().to_int_clamped()) == x.floor()
}

pub proof fn negation_is(x: F64, n: Int) {
  require -most_whole <= n <= most_whole, x == F64(n)
  claim -x == F64(-n)

  prove F64(n) + F64(-n) == 0.0
}

pub proof fn successor_is(x: F64, n: Int) {
  require -most_whole <= n <= most_whole, x == F64(n)
  claim x + 1.0 == F64(n + 1)

  prove F64(n) + F64(1) == F64(n + 1)
}

pub proof fn sum_is(x: F64, m: Int, y: F64, n: Int) {
  require -most_whole <= m <= most_whole, -most_whole <= n <= most_whole, x == F64(m), y == F64(n)
  claim x + y == F64(m + n)

  prove F64(m) + F64(n) == F64(m + n)
}

pub proof fn difference_is(x: F64, m: Int, y: F64, n: Int) {
  require -most_whole <= m <= most_whole, -most_whole <= n <= most_whole, x == F64(m), y == F64(n)
  claim x - y == F64(m - n)

  prove F64(m) - F64(n) == F64(m - n)
}
