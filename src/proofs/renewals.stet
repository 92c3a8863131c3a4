// Why the floats in renewals.stet give the same cents as whole numbers do.
part of renewals

proof fn scaling_is_exact(x: F64, cents: Int, by: F64, parts: Int) {
  require -most_usual <= cents <= most_usual, x == F64(cents)
  require 0 <= parts <= one + caps.max_increase, identical(by, ratio(parts))
  claim scale_down(x, by) == F64((cents * parts).floor_div(one))

  spec exact = (cents * parts).floor_div(one)
  prove exact * one <= cents * parts < exact * one + one
  prove -2_000_000_000 <= exact <= 2_000_000_000
  prove x.mul_add(by, 0.000_05) > F64(exact)
  prove x.mul_add(by, 0.000_05) < F64(exact + 1)
  floor_is(x.mul_add(by, 0.000_05), exact)
}

proof fn cap_is_exact(x: F64, premium: Premium, y: F64, price: Premium, steps: Steps) {
  require premium <= most_usual, x == F64(premium), y == F64(price)
  claim cap(x, y, steps) == F64(steps.limits.step(premium, price))

  scaling_is_exact(x, premium, steps.rise, one + steps.limits.increase)
  negation_is(x, premium)
  scaling_is_exact(-x, -premium, steps.fall, one - steps.limits.decrease)
  spec highest = premium + premium * steps.limits.increase / one
  spec lowest = premium - premium * steps.limits.decrease / one
  prove (premium * (one + steps.limits.increase)).floor_div(one) == highest
  prove (-premium * (one - steps.limits.decrease)).floor_div(one) == -lowest
  prove scale_down(x, steps.rise) == F64(highest)
  negation_is(scale_down(-x, steps.fall), -lowest)
  prove -scale_down(-x, steps.fall) == F64(lowest)
}

// Whether a float is as near to a product as one rounding leaves it.
spec fn is_near(product: F64, exact: Int) -> Bool {
  1 <= exact <= 100_000_000_000_000
    and F64(exact) * 0.999_999_999_999_999 <= product <= F64(exact) * 1.000_000_000_000_001
}

proof fn quotient_rounds_up(product: F64, exact: Int, y: F64, price: Int, asked: Int) {
  require is_near(product, exact), 1 <= price <= most_usual, y == F64(price)
  require 1 <= asked <= most_usual
  require (product / y - nudge).ceil().to_int_clamped(0, most_usual + 1) == asked
  claim (asked - 1) * price < exact <= asked * price

  spec x = product / y - nudge
  prove -1.0 <= x <= 1e15
  rounded_up_from(x, asked)
  prove if exact <= (asked - 1) * price { x < F64(asked - 1) }
  prove if exact > asked * price { x > F64(asked) }
}

proof fn rounded_up_from(x: F64, n: Int) {
  require -1.0 <= x <= 1e15, 1 <= n <= most_usual, x.ceil().to_int_clamped(0, most_usual + 1) == n
  claim F64(n - 1) <= x <= F64(n)

  prove F64(x.ceil().to_int_clamped()) == x.ceil()
  prove x.ceil() == F64(n)
}

proof fn quotient_rounds_down(product: F64, exact: Int, y: F64, price: Int, asked: Int) {
  require is_near(product, exact), 1 <= price <= most_usual, y == F64(price)
  require 1 <= asked <= most_usual
  require (product / y + nudge).floor().to_int_clamped(0, most_usual + 1) == asked
  claim asked * price <= exact < (asked + 1) * price

  spec x = product / y + nudge
  prove -1.0 <= x <= 1e15
  rounded_down_from(x, asked)
  prove if exact < asked * price { x < F64(asked) }
  prove if exact >= (asked + 1) * price { x - 0.000_000_01 > F64(asked + 1) }
}

proof fn rounded_down_from(x: F64, n: Int) {
  require -1.0 <= x <= 1e15, 1 <= n <= most_usual, x.floor().to_int_clamped(0, most_usual + 1) == n
  claim F64(n) <= x, x - 0.000_000_01 <= F64(n + 1)

  prove F64(x.floor().to_int_clamped()) == x.floor()
  prove x.floor() == F64(n)
}

proof fn product_is_near(x: F64, a: Int, y: F64, b: Int) {
  require 1 <= a <= most_usual, 1 <= b <= most_usual, x == F64(a), y == F64(b)
  claim is_near(x * y, a * b)
}

// One lane of `Renewals.renew`, if none of its amounts is too large.
proof fn lane_is_exact(premium: Premium, price: F64, full: F64, prices: Prices, steps: Steps) {
  require premium <= most_usual, prices.new_details <= most_usual, prices.full <= most_usual
  require price == F64(prices.new_details), full == F64(prices.full)

  spec capped = cap(F64(premium), price, steps)
  spec asked = narrowed(with_requests(capped, price, full))

  require 1 <= asked <= most_usual

  claim narrowed(capped) == steps.limits.step(premium, prices.new_details)
  claim renewal.renew(premium, prices, steps.limits) is some(it) and it.new_premium == asked

  spec allowed = steps.limits.step(premium, prices.new_details)
  cap_is_exact(F64(premium), premium, price, prices.new_details, steps)
  product_is_near(capped, allowed, full, prices.full)
  if prices.full > prices.new_details {
    quotient_rounds_up(capped * full, allowed * prices.full, price, prices.new_details, asked)
  } else {
    quotient_rounds_down(capped * full, allowed * prices.full, price, prices.new_details, asked)
  }

  renewal.is_rounded_toward_the_request(premium, prices, steps.limits, asked)
}

spec fn lane_of(stages: Stages, k: Int) -> [i32; 6] {
  require 0 <= k < lanes

  [stages[0][k], stages[1][k], stages[2][k], stages[3][k], stages[4][k], stages[5][k]]
}

// Whether a row has the differences between these stages, and all of them are usual.
spec fn Renewals.passes_through(self, row: Row, stages: [i32; 6], full_price: i32) -> Bool {
  1 <= full_price <= most_usual
    and (every stage in 0..6 { 1 <= stages[stage] <= most_usual })
    and @amount(:old_premium, row) == stages[0]
    and @amount(:new_premium, row) == stages[5]
    and @amount(:change, row) == stages[5] - stages[0]
    and @amount(:earlier_caps, row) == stages[1] - stages[0]
    and @amount(:rates, row) == stages[2] - stages[1]
    and @amount(:details, row) == stages[3] - stages[2]
    and @amount(:cap, row) == stages[4] - stages[3]
    and @amount(:requested, row) == stages[5] - stages[4]
    and @amount(:full_price, row) == full_price
    and @is_small(row)
}

proof fn narrowing_is_exact(x: F64) {
  require is_whole(x), 1 <= narrowed(x) <= most_usual
  claim narrowed(x) == whole(x), x == F64(Int(narrowed(x)))
}

proof fn row_is_exact(
  batch: Renewals,
  row: Row,
  inputs: Inputs,
  steps: Steps,
  stages: [i32; 6],
  full_price: i32,
) {
  spec premium = inputs.premiums[row]
  spec capped = cap(F64(premium), inputs.new_details[row], steps)

  require inputs.are_whole(row), inputs.first_outside[row] == pricing.all_inside
  require batch.passes_through(row, stages, full_price)
  require stages[0] == narrowed(F64(premium)), stages[1] == narrowed(inputs.old_rates[row])
  require stages[2] == narrowed(inputs.new_rates[row]),
    stages[3] == narrowed(inputs.new_details[row])
  require stages[4] == narrowed(capped), full_price == narrowed(inputs.full[row])
  require stages[5] == narrowed(with_requests(capped, inputs.new_details[row], inputs.full[row]))

  claim batch.is_renewed(row, inputs, steps.limits)

  prove stages[0] == premium
  narrowing_is_exact(inputs.old_rates[row])
  narrowing_is_exact(inputs.new_rates[row])
  narrowing_is_exact(inputs.new_details[row])
  narrowing_is_exact(inputs.full[row])
  spec prices = Prices {
    old_rates: stages[1],
    new_rates: stages[2],
    new_details: stages[3],
    full: full_price,
  }

  prove inputs.prices(row) == prices
  lane_is_exact(premium, inputs.new_details[row], inputs.full[row], prices, steps)
}
