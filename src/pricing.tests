import random
import ./tables { Band }
import ./values

// The plain version: one policy at a time, in exact integers.
fn plain_price(plan: Plan, details: [Column<i32>], policy: Row) -> Int? {
  var cents = i128(plan.base)
  for at, each in plan.tables {
    value = details[at][policy]
    band = try each.bands.first_where(band => band.low <= value <= band.high)
    product = cents * band.factor
    cents = product / 10_000 + if product % 10_000 >= 5000 { 1 } else { 0 }
    if cents < 1 or cents > 99_999_999_999 { return none }
  }

  Int(cents)
}

// Each table's details are in the column that has its number.
fn price(plan: Plan, details: [Column<i32>]) -> PriceList {
  pricer = Pricer([Formula { plan, columns: List<Size>.filled_by(plan.tables.size, at => at) }])
  var prices = PriceList(pricer)
  prices.fill(pricer, details)
  prices
}

// Prices one policy, which gets each of these factors in turn.
fn price_with(base: Premium, factors: [Factor]) -> Premium? {
  var plan = Plan { base, tables: [] }, details = List<Column<i32>>()
  for at, factor in factors {
    var only = Table.new("{at}")
    only.add(Band { low: 0, high: 0, factor })
    plan.tables.push(only)
    details.push([0; batch_size])
  }

  result = price(plan, details).price_of(0, 0)
  expect result == plain_price(plan, details, 0)
  result
}

test "each factor is rounded half up, so their order matters" {
  expect price_with(100_00, []) == 100_00
  expect price_with(1, [15_000]) == 2 and price_with(1, [14_999]) == 1
  expect price_with(5, [5000]) == 3
  expect price_with(101, [5000, 20_000]) == 102 and price_with(101, [20_000, 5000]) == 101
}

test "a price that leaves the range doesn't come back" {
  expect price_with(max_premium, [one]) == max_premium
  expect price_with(max_premium, [one + 1, 5000]) is none
  expect price_with(max_premium, [999_999_999, 1]) is none
  expect price_with(1, [4999, 999_999_999]) is none
  expect price_with(1, [5000]) == 1
}

test "floats give the exact cent at every remainder, on the largest prices" {
  for base in max_premium - one..=max_premium {
    expect multiply(F64(base), multiplier(9999)) == F64((base * 9999 + 5000) / 10_000)
  }
}

// For each number that's prime to 10,000, one whose product with it ends in 0001.
const inverses = List.filled_by(one, n => {
  var inverse = n % 10 * (n % 10) * (n % 10) % 10
  for _ in 0..2 { inverse = (inverse * (2 - n * inverse)).floor_mod(one) }
  inverse
})

test "every factor's product is exact on the largest prices, at half a cent and just under it" {
  for factor in 1..3 * one {
    // A price that ends in 5000 gives half a cent with any odd factor.
    top = min(max_premium * one / factor, max_premium) / one * one - one
    nearly_half = inverses[factor % one] * 4999 % one
    for base in [top + 5000, top + nearly_half] {
      expect multiply(F64(base), multiplier(factor)) == F64((base * factor + 5000) / one)
    }
  }
}

test "any base and factors match the plain version" (base: Premium, a: Factor, b: Factor) {
  _ = price_with(base, [a, b])
}

// Returns a table with bands and gaps that are a few values wide, around 0.
fn random_table(name: Str, edit rng: random.Rng) -> Table {
  var made = Table.new(name), low = -8
  for _ in 0..1 + min(rng.below(20), 15) {
    low += rng.below(4) / 3
    high = low + rng.below(3)
    made.add(Band { low: i32(low), high: i32(high), factor: 1 + rng.below(3 * one) })
    low = high + 1
  }

  made
}

test "every lane and band matches the plain version" (base: Premium, seed: u32) {
  var rng = random.new(seed)
  var plan = Plan { base, tables: [] }, details = List<Column<i32>>()
  for name in ["a", "b"] {
    made = random_table(name, edit rng)
    reach = made.bands[made.bands.size - 1].high + 12
    var column: Column<i32> = [0; batch_size]
    for edit value in column { value = i32(rng.below(reach) - 9) }
    details.push(column)
    plan.tables.push(made)
  }

  prices = price(plan, details)
  for policy in 0..batch_size {
    expect prices.price_of(0, policy) == plain_price(plan, details, policy)
  }
}

test "the largest value isn't sorted into an unused slot" {
  var ages = Table.new("age")
  ages.add(Band { low: 5, high: values.huge, factor: 2 * one })
  var column: Column<i32> = [4; batch_size]
  column[0] = values.huge
  prices = price(Plan { base: 100, tables: [ages] }, [column])
  expect prices.price_of(0, 0) == 200 and prices.price_of(0, 1) is none
}
