// Why the floats in renewal_batch.stet give the same cents as whole numbers do.
part of renewal_batch

proof fn scaling_is_exact(x: F64, cents: Int, by: F64, parts: Int) {
  require -most_usual <= cents <= most_usual, x == F64(cents)
  require 0 <= parts <= one + caps.max_increase, identical(by, ratio(parts))
  claim scale_down(x, by) == F64((cents * parts).floor_div(one))

  spec exact = (cents * parts).floor_div(one)
  prove exact * one <= cents * parts < exact * one + one

  // What's added is more than the float's error, and too little to reach the next cent.
  prove F64(exact) < x.mul_add(by, 0.000_05) < F64(exact + 1)
  floor_is(x.mul_add(by, 0.000_05), exact)
}

proof fn cap_is_exact(x: F64, premium: Premium, y: F64, price: Premium, steps: Steps) {
  require premium <= most_usual, x == F64(premium), y == F64(price)
  claim cap(x, y, steps) == F64(steps.limits.step(premium, price))

  scaling_is_exact(x, premium, steps.rise, one + steps.limits.increase)
  negation_is(x, premium)
  scaling_is_exact(-x, -premium, steps.fall, one - steps.limits.decrease)
}

// Whether a float is as near to a product as one rounding leaves it.
spec fn is_near(product: F64, exact: Int) -> Bool {
  1 <= exact <= 100_000_000_000_000
    and F64(exact) * 0.999_999_999_999_999 <= product <= F64(exact) * 1.000_000_000_000_001
}

proof fn quotient_rounds_up(product: F64, exact: Int, y: F64, price: Int, asked: Int) {
  require is_near(product, exact), 1 <= price <= most_usual, y == F64(price)
  require 1 <= asked <= most_usual
  require (product / y - nudge).ceil().to_int_clamped(0, most_usual + 1) == asked
  claim (asked - 1) * price < exact <= asked * price

  spec x = product / y - nudge
  rounded_up_from(x, asked)
  prove if exact <= (asked - 1) * price { x < F64(asked - 1) }
  prove if exact > asked * price { x > F64(asked) }
}

proof fn rounded_up_from(x: F64, n: Int) {
  require -1.0 <= x <= 1e15, 1 <= n <= most_usual, x.ceil().to_int_clamped(0, most_usual + 1) == n
  claim F64(n - 1) <= x <= F64(n)

  prove F64(x.ceil().to_int_clamped()) == x.ceil()
  prove x.ceil() == F64(n)
}

proof fn quotient_rounds_down(product: F64, exact: Int, y: F64, price: Int, asked: Int) {
  require is_near(product, exact), 1 <= price <= most_usual, y == F64(price)
  require 1 <= asked <= most_usual
  require (product / y + nudge).floor().to_int_clamped(0, most_usual + 1) == asked
  claim asked * price <= exact < (asked + 1) * price

  spec x = product / y + nudge
  rounded_down_from(x, asked)
  prove if exact < asked * price { x < F64(asked) }
  prove if exact >= (asked + 1) * price { x - 0.000_000_01 > F64(asked + 1) }
}

proof fn rounded_down_from(x: F64, n: Int) {
  require -1.0 <= x <= 1e15, 1 <= n <= most_usual, x.floor().to_int_clamped(0, most_usual + 1) == n
  claim F64(n) <= x, x - 0.000_000_01 <= F64(n + 1)

  prove F64(x.floor().to_int_clamped()) == x.floor()
}

proof fn product_is_near(x: F64, a: Int, y: F64, b: Int) {
  require 1 <= a <= most_usual + 1, 1 <= b <= most_usual, x == F64(a), y == F64(b)
  claim is_near(x * y, a * b)
}

proof fn raising_is_exact(cents: F64, minimum: Premium?) {
  spec price = narrowed(raised(cents, minimum))

  require is_whole(cents), 1 <= price <= most_usual

  claim raised(cents, minimum) == F64(price) and price_in(cents, minimum) == price
}

// One lane of `RenewalBatch.renew` before its discount is stopped, if none of its amounts is too
// large.
proof fn lane_is_exact(premium: Premium, price: F64, full: F64, prices: Prices, steps: Steps) {
  require premium <= most_usual, prices.new_details <= most_usual, prices.full <= most_usual
  require price == F64(prices.new_details), full == F64(prices.full)

  spec capped = cap(F64(premium), price, steps)
  spec asked = narrowed(with_requests(capped, price, full))

  require 1 <= asked <= most_usual

  claim narrowed(capped) == steps.limits.step(premium, prices.new_details)
  claim renewal.renew(premium, prices, steps.limits) is some(it) and it.new_premium == asked

  spec allowed = steps.limits.step(premium, prices.new_details)
  cap_is_exact(F64(premium), premium, price, prices.new_details, steps)
  if renewal.percentage_overcharges(allowed, prices) {
    difference_is(full, prices.full, price, prices.new_details)
    sum_is(capped, allowed, full - price, prices.full - prices.new_details)
    return
  }

  product_is_near(capped, allowed, full, prices.full)
  if prices.full > prices.new_details {
    quotient_rounds_up(capped * full, allowed * prices.full, price, prices.new_details, asked)
  } else {
    quotient_rounds_down(capped * full, allowed * prices.full, price, prices.new_details, asked)
  }

  renewal.is_rounded_toward_the_request(premium, prices, steps.limits, asked)
}

spec fn lane_of(stages: Stages, k: Int) -> [i32; 6] {
  require 0 <= k < lanes

  [stages[0][k], stages[1][k], stages[2][k], stages[3][k], stages[4][k], stages[5][k]]
}

// Whether a row has the differences between these stages, and all of them are usual.
spec fn RenewalBatch.passes_through(self, row: Row, stages: [i32; 6], full_price: i32) -> Bool {
  1 <= full_price <= most_usual
    and (every stage in 0..6 { 1 <= stages[stage] <= most_usual })
    and @amount(:old_premium, row) == stages[0]
    and @amount(:new_premium, row) == stages[5]
    and @amount(:change, row) == stages[5] - stages[0]
    and @amount(:earlier_caps, row) == stages[1] - stages[0]
    and @amount(:rates, row) == stages[2] - stages[1]
    and @amount(:details, row) == stages[3] - stages[2]
    and @amount(:cap, row) == stages[4] - stages[3]
    and @amount(:requested, row) == stages[5] - stages[4]
    and @amount(:full_price, row) == full_price
    and @is_small(row)
}

proof fn row_is_exact(
  batch: RenewalBatch,
  row: Row,
  inputs: Inputs,
  steps: Steps,
  stages: [i32; 6],
  full_price: i32,
) {
  spec premium = inputs.premiums[row]
  spec price = raised(inputs.new_details.cents[row], inputs.new_details.minimum)
  spec full = raised(inputs.full.cents[row], inputs.full.minimum)
  spec capped = cap(F64(premium), price, steps)
  spec asked = narrowed(with_requests(capped, price, full))

  require inputs.are_whole(row), inputs.first_outside[row] == pricing.all_inside
  require batch.passes_through(row, stages, full_price)
  require stages[0] == narrowed(F64(premium))
  require stages[1] == narrowed(raised(inputs.old_rates.cents[row], inputs.old_rates.minimum))
  require stages[2] == narrowed(raised(inputs.new_rates.cents[row], inputs.new_rates.minimum))
  require stages[3] == narrowed(price), stages[4] == narrowed(capped), full_price == narrowed(full)
  require stages[5] == stopped(asked, stages[4], inputs.full.minimum)

  claim batch.is_renewed(row, inputs, steps.limits)

  spec prices = Prices {
    old_rates: stages[1],
    new_rates: stages[2],
    new_details: stages[3],
    full: full_price,
  }

  // Once all four prices are raised, the lane goes on as it would with no minimum.
  raising_is_exact(inputs.old_rates.cents[row], inputs.old_rates.minimum)
  raising_is_exact(inputs.new_rates.cents[row], inputs.new_rates.minimum)
  raising_is_exact(inputs.new_details.cents[row], inputs.new_details.minimum)
  raising_is_exact(inputs.full.cents[row], inputs.full.minimum)
  lane_is_exact(premium, price, full, prices, steps)
  renewal.minimum_stops_the_discount(premium, prices, steps.limits, inputs.full.minimum)
}

spec fn RenewalBatch.is_countable(self, row: Row) -> Bool {
  @usual[row] != 0
    and 1 <= @amount(:new_premium, row) <= most_usual
    and 1 <= @amount(:full_price, row) <= most_usual
}

type LaneGroups = [[F64; 8]; groups]

spec fn RenewalBatch.is_on_course(
  self,
  first: Int,
  at: Int,
  steps: Steps,
  paid: LaneGroups,
  goals: LaneGroups,
  by: LaneGroups,
  years: LaneGroups,
) -> Bool {
  require 0 <= first <= batch_size - side_by_side, 0 <= at < side_by_side

  (group, k, row) = (at / 8, at % 8, first + at)
  lane = Lane {
    paid: paid[group][k],
    goal: goals[group][k],
    by: by[group][k],
    years: years[group][k],
  }

  not @is_countable(row)
    or lane.is_on_course(@amount(:new_premium, row), @amount(:full_price, row), steps)
}

// Whether a lane has what the premium comes to after its years, and hasn't counted too many.
spec fn Lane.is_on_course(self, premium: Premium, price: Premium, steps: Steps) -> Bool {
  opaque

  if steps.limits.is_stuck(premium, price) {
    return not @is_behind() and @years == F64(never_there)
  }

  years = whole(@years)
  due = steps.limits.after(years, premium, price)
  is_whole(@years)
    and 0 <= years <= (due - premium).abs()
    and min(premium, price) <= due <= max(premium, price)
    and (every earlier in 0..years { steps.limits.after(earlier, premium, price) != price })
    and if due == price {
      not @is_behind()
    } else if premium < price {
      @paid == F64(due) and @goal == F64(price) and identical(@by, steps.rise)
    } else {
      @paid == F64(-due) and @goal == F64(-price) and identical(@by, steps.fall)
    }
}

proof fn is_under_a_cent(x: F64, cents: Int, limit: Int) {
  require 1 <= cents <= most_usual + 1, x == F64(cents), 0 <= limit <= caps.max_increase
  claim (x * F64(limit) < F64(one) - 0.5) == (cents * limit < one)

  if limit > 0 { near_one(x * F64(limit), cents * limit) }
}

proof fn near_one(product: F64, exact: Int) {
  require is_near(product, exact)
  claim if exact < one { product < F64(one) - 0.5 } else { product > F64(one) - 0.5 }
}

proof fn keeps_course(lane: Lane, premium: Premium, price: Premium, steps: Steps) {
  require premium <= most_usual, price <= most_usual, lane.is_on_course(premium, price, steps)
  claim lane.next().is_on_course(premium, price, steps)

  if not lane.is_behind() { return }

  spec limits = steps.limits
  spec years = whole(lane.years)
  spec due = limits.after(years, premium, price)
  successor_is(lane.years, years)

  // Each year gains at least a cent, so the count stays small enough for a float to hold.
  caps.moves_on(limits, premium, due, price)
  if premium < price {
    scaling_is_exact(lane.paid, due, lane.by, one + limits.increase)
    spec highest = due + due * limits.increase / one
    prove lane.next().paid == F64(highest)
  } else {
    scaling_is_exact(lane.paid, -due, lane.by, one - limits.decrease)
    spec lowest = due - due * limits.decrease / one
    prove lane.next().paid == F64(-lowest)
  }
}

proof fn has_arrived(lane: Lane, premium: Premium, price: Premium, steps: Steps) {
  require premium <= most_usual, price <= most_usual, lane.is_on_course(premium, price, steps)
  require not lane.is_behind()
  claim is_the_wait(
    lane.years.to_int_clamped(never_there, most_usual),
    premium,
    price,
    steps.limits,
  )

  if steps.limits.is_stuck(premium, price) { caps.stuck_is_never(steps.limits, premium, price) }
}
