import sim
import ./renewal { Prices }

// The old rates' and the new rates'.
type Minimums = (Premium?, Premium?)

// What the proved functions give, or none if the policy isn't a usual one.
fn proved_answer(
  premium: Premium,
  tables: Prices,
  limits: Limits,
  minimums: Minimums,
) -> (List<Int>, Int)? {
  (old_minimum, new_minimum) = minimums
  prices = Prices {
    old_rates: max(tables.old_rates, old_minimum else 1),
    new_rates: max(tables.new_rates, new_minimum else 1),
    new_details: max(tables.new_details, new_minimum else 1),
    full: max(tables.full, new_minimum else 1),
  }

  // A discount that would leave less than a cent isn't usual, even if a minimum stops it.
  _ = try renewal.renew(premium, prices, limits)
  it = try renewal.renew(premium, prices, limits, new_minimum)
  amounts: List<Int> = [
    it.old_premium,
    it.new_premium,
    it.new_premium - it.old_premium,
    it.earlier_caps,
    it.rates,
    it.details,
    it.cap,
    it.requested,
    it.full_price,
  ]
  sizes = amounts + [prices.old_rates, prices.new_rates, prices.new_details]
  if sizes.any(cents => cents < -9999_99 or cents > 99_999_99) { return none }
  (amounts, limits.years_to_reach(it.new_premium, it.full_price) else never_there)
}

fn compare(policies: [(Premium, Prices)], limits: Limits, minimums: Minimums = (none, none)) {
  var premiums: Column<Premium> = [1; batch_size], cents = [[1.0; batch_size]; 4]
  for row, (premium, prices) in policies {
    premiums[row] = premium
    for at, price in [prices.old_rates, prices.new_rates, prices.new_details, prices.full] {
      cents[at][row] = F64(price)
    }
  }

  first_outside = [pricing.all_inside; batch_size]
  inputs = Inputs {
    size: policies.size,
    premiums,
    first_outside,
    old_rates: TablePrices { cents: cents[0], minimum: minimums.0 },
    new_rates: TablePrices { cents: cents[1], minimum: minimums.1 },
    new_details: TablePrices { cents: cents[2], minimum: minimums.1 },
    full: TablePrices { cents: cents[3], minimum: minimums.1 },
  }

  var batch = RenewalBatch()
  batch.fill(inputs, limits)
  expect batch.usual[policies.size..].all(flag => flag == 0)
  for row, (premium, prices) in policies {
    found = (AmountColumn.all.map(which => Int(batch.amount(which, row))), Int(batch.years[row]))
    expect proved_answer(premium, prices, limits, minimums)
      == if batch.usual[row] == 1 { found } else { none }
  }
}

fn steady(price: Premium) -> Prices {
  Prices { old_rates: price, new_rates: price, new_details: price, full: price }
}

// Returns the same amount, or one that's up to a cent, a tenth or a half away.
fn near(cents: Premium) -> Premium {
  reach = sim.one_of([0, 1, cents / 10, cents / 2])
  (cents - reach + Sim.below(2 * reach + 1)).clamp(1, money.max_premium)
}

test "a policy is usual if its amounts are small enough, and then matches the proved rules" (
  size: RowCount,
) {
  limits = Limits {
    increase: sim.one_of([0, 7, 1000, 1525, 1 + Sim.below(100 * one), 100 * one]),
    decrease: sim.one_of([0, 7, 500, 1 + Sim.below(one), one]),
  }

  policies = List<(Premium, Prices)>.filled_by(size, _ => {
    premium = 1 + Sim.below(10.pow(sim.one_of([1, 2, 4, 5, 6, 7, 7, 8, 11])) - 1)
    old_rates = near(premium)
    new_rates = near(old_rates)
    new_details = near(new_rates)
    (premium, Prices { old_rates, new_rates, new_details, full: near(new_details) })
  })

  compare(policies, limits)
  if policies.first() is some((premium, _)) {
    compare(policies, limits, (near(premium), near(premium)))
  }
}

test "prices and discounts that are at the minimums, or a cent to either side" {
  limits = Limits { increase: each(0, 1000), decrease: 500 }
  minimums: Minimums = (each(none, 100_00), each(none, 100_00, 100_01, most_usual + 1))
  amounts = [50_00, 99_99, 100_00, 100_01, 200_00]
  for premium in amounts {
    var policies = List<(Premium, Prices)>()
    for last_year in amounts {
      for new_details in amounts {
        for full in amounts {
          policies.push((premium, Prices { ..steady(last_year), new_details, full }))
        }
      }
    }

    compare(policies, limits, minimums)
  }
}

test "a cap is exact at every remainder, on the largest usual premiums" {
  limits = Limits { increase: 1, decrease: 1 }
  for first in 99_000_00..99_100_00 by 64 {
    policies = List<(Premium, Prices)>.filled_by(batch_size, at => {
      premium = first + at / 2
      (premium, steady(if at % 2 == 0 { premium + 1981 } else { premium - 1980 }))
    })

    compare(policies, limits)
  }
}

test "the smallest premiums catch up, or stick, when the proved rules say so" {
  limits = Limits { increase: each(0, 1000, 100 * one), decrease: each(0, 500, one) }
  for price in 1..=25 {
    compare(List<(Premium, Prices)>.filled_by(40, at => (at + 1, steady(price))), limits)
  }
}

test "the edges of the usual range" {
  edges = [1, 2, 10_000_00, 10_000_01, most_usual, most_usual + 1, money.max_premium]
  limits = Limits { increase: each(1000, 100 * one), decrease: one }
  for premium in edges {
    var policies = List<(Premium, Prices)>()
    for price in edges {
      for full in edges { policies.push((premium, Prices { ..steady(price), full })) }
    }

    compare(policies, limits)
  }
}
