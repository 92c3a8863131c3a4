import random
import ./money { Factor }
import ./tables { Band }

// The plain version: one policy at a time, in exact integers.
fn plain_price(plan: Plan, details: Details, policy: Size) -> Int? {
  var cents = i128(plan.base)
  for each in plan.tables {
    value = details.column(each.name)[policy]
    band = try each.bands.first_where(band => band.low <= value <= band.high)
    product = cents * band.factor
    cents = product / 10_000 + if product % 10_000 >= 5000 { 1 } else { 0 }
    if cents < 1 or cents > 99_999_999_999 { return none }
  }

  Int(cents)
}

// Prices one policy, which gets each of these factors in turn.
fn price_with(base: Premium, factors: [Factor]) -> Premium? {
  var plan = Plan { base, tables: [] }, details = Details { size: 1, columns: Map() }
  for at, factor in factors {
    var only = Table.new("{at}")
    only.add(Band { low: 0, high: 0, factor })
    plan.tables.push(only)
    details.columns["{at}"] = [0]
  }

  result = price(plan, details).price_of(0)
  expect result == plain_price(plan, details, 0)
  result
}

test "each factor is rounded half up, so their order matters" {
  expect price_with(100_00, []) == 100_00
  expect price_with(1, [15_000]) == 2 and price_with(1, [14_999]) == 1
  expect price_with(5, [5000]) == 3
  expect price_with(101, [5000, 20_000]) == 102 and price_with(101, [20_000, 5000]) == 101
}

test "a price that leaves the range doesn't come back" {
  expect price_with(max_premium, [one]) == max_premium
  expect price_with(max_premium, [one + 1, 5000]) is none
  expect price_with(max_premium, [999_999_999, 1]) is none
  expect price_with(1, [4999, 999_999_999]) is none
  expect price_with(1, [5000]) == 1
}

test "floats give the exact cent at every remainder, on the largest prices" {
  for base in max_premium - one..=max_premium {
    expect multiply(F64(base), 9999.0) == F64((base * 9999 + 5000) / 10_000)
  }
}

test "any base and factors match the plain version" (base: Premium, a: Factor, b: Factor) {
  _ = price_with(base, [a, b])
}

// Returns a table with bands and gaps that are a few values wide, around 0.
fn random_table(name: Str, edit rng: random.Rng) -> Table {
  var made = Table.new(name), low = -8
  for _ in 0..1 + min(rng.below(20), 15) {
    low += rng.below(4) / 3
    high = low + rng.below(3)
    made.add(Band { low: i32(low), high: i32(high), factor: 1 + rng.below(3 * one) })
    low = high + 1
  }

  made
}

test "every lane and band matches the plain version" (base: Premium, size: u8, seed: u32) {
  var rng = random.new(seed)
  var plan = Plan { base, tables: [] }, details = Details { size, columns: Map() }
  for name in ["a", "b"] {
    made = random_table(name, edit rng)
    reach = made.bands[made.bands.size - 1].high + 12
    details.columns[name] = List<Value>.filled_by(size, _ => i32(rng.below(reach) - 9))
    plan.tables.push(made)
  }

  prices = price(plan, details)
  for policy in 0..size {
    expect prices.price_of(policy) == plain_price(plan, details, policy)
  }
}

test "the largest value isn't sorted into an unused slot" {
  var ages = Table.new("age")
  ages.add(Band { low: 5, high: values.huge, factor: 2 * one })
  details = Details { size: 2, columns: Map.of_pairs([("age", [values.huge, 4])]) }
  prices = price(Plan { base: 100, tables: [ages] }, details)
  expect prices.price_of(0) == 200 and prices.price_of(1) is none
}
