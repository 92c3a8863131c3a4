// Renews the usual policies of a batch, with one in each lane of a vector. The rules are those of
// renewal.stet and caps.stet, and it's proved to give their answers. They have to be used for any
// policy that isn't usual.
import ./caps { Limits }
import ./columns { Column, Row, RowCount, batch_size }
import ./money { Premium, one }
import ./pricing
import ./renewal { Prices, Renewal }
import ./whole_floats {
  difference_is, floor_is, is_whole, negation_is, successor_is, sum_is, whole,
}

part proofs/renewal_batch

// A usual policy has all four prices, and each of its amounts is from -9999.99 to 99999.99. So an
// amount's text fits in eight bytes, and an F64 holds the product of any two exactly.
pub const least_usual = -999_999
pub const most_usual = 9_999_999

// A renewal's amounts, in the order that they're written.
pub type AmountColumn =
  | old_premium
  | new_premium
  | change
  | earlier_caps
  | rates
  | details
  | cap
  | requested
  | full_price

pub const amount_count = 9

// In place of a number of years.
pub const never_there = -1

// Only the usual policies' amounts and years mean anything.
pub type RenewalBatch {
  pub readonly amounts: [Column<i32>; amount_count] = [[0; batch_size]; amount_count],
  pub readonly years: Column<i32> = [0; batch_size],
  pub readonly usual: Column<u8> = [0; batch_size],  // 1 or 0, and 0 for the unused rows
}

pub fn RenewalBatch.new() -> RenewalBatch { RenewalBatch {} }

pub inline fn RenewalBatch.amount(self, which: AmountColumn, policy: Row) -> i32 {
  @amounts[Int(which)][policy]
}

// Returns the first row from `first` on that isn't a usual policy.
pub inline fn RenewalBatch.end_of_usual(self, first: Row) -> RowCount {
  claim first <= result and every row in first..result { @usual[row] != 0 }
  claim result == batch_size or @usual[result] == 0

  first + @usual[first..].find_or_end(0)
}

// Leaves a policy to be worked out by itself.
pub inline fn RenewalBatch.set_aside(edit self, policy: Row) { @usual[policy] = 0 }

// One of each policy's four prices, as a `PriceList` has it, and the minimum to raise it to.
pub data TablePrices { cents: read Column<F64>, minimum: Premium? }

// What a batch's renewals are worked out from. A discount stops at the full price's minimum.
pub data Inputs {
  size: RowCount,
  premiums: read Column<Premium>,
  first_outside: read Column<u32>,
  old_rates: TablePrices,
  new_rates: TablePrices,
  new_details: TablePrices,
  full: TablePrices,
}

// The limits, and what a premium is multiplied by to get to each of them.
type Steps { limits: Limits, rise: F64, fall: F64 }
  claim identical(@rise, ratio(one + @limits.increase))
  claim identical(@fall, ratio(one - @limits.decrease))

inline fn ratio(parts: Int) -> F64 { F64(parts) / F64(one) }

// Whether the prices that a policy has are whole numbers of cents, as a `PriceList`'s are.
pub spec fn Inputs.are_whole(self, row: Row) -> Bool {
  @first_outside[row] != pricing.all_inside
    or (is_whole(@old_rates.cents[row])
      and is_whole(@new_rates.cents[row])
      and is_whole(@new_details.cents[row])
      and is_whole(@full.cents[row]))
}

// Returns none if the policy lacks any of its four prices.
pub spec fn Inputs.prices(self, row: Row) -> Prices? {
  if @first_outside[row] != pricing.all_inside { return none }
  Prices {
    old_rates: try price_in(@old_rates.cents[row], @old_rates.minimum),
    new_rates: try price_in(@new_rates.cents[row], @new_rates.minimum),
    new_details: try price_in(@new_details.cents[row], @new_details.minimum),
    full: try price_in(@full.cents[row], @full.minimum),
  }
}

spec fn price_in(cents: F64, minimum: Premium?) -> Premium? {
  price = try Premium.of(whole(cents))
  max(price, minimum else price)
}

// Whether a row has the amounts of this renewal.
pub spec fn RenewalBatch.has(self, row: Row, it: Renewal) -> Bool {
  @amount(:old_premium, row) == it.old_premium
    and @amount(:new_premium, row) == it.new_premium
    and @amount(:change, row) == it.new_premium - it.old_premium
    and @amount(:earlier_caps, row) == it.earlier_caps
    and @amount(:rates, row) == it.rates
    and @amount(:details, row) == it.details
    and @amount(:cap, row) == it.cap
    and @amount(:requested, row) == it.requested
    and @amount(:full_price, row) == it.full_price
}

pub spec fn RenewalBatch.amounts_of(self, row: Row) -> [Int] {
  claim result.size == amount_count
  claim every which in 0..amount_count { result[which] == @amounts[which][row] }

  @amounts.map(column => Int(column[row]))
}

pub spec fn RenewalBatch.is_small(self, row: Row) -> Bool {
  every which in 0..amount_count { least_usual <= @amounts[which][row] <= most_usual }
}

// Whether a row has the amounts that renewal.stet gives, and they're usual ones.
pub spec fn RenewalBatch.is_renewed(self, row: Row, inputs: Inputs, limits: Limits) -> Bool {
  inputs.prices(row) is some(prices)
    and renewal.renew(inputs.premiums[row], prices, limits, inputs.full.minimum) is some(it)
    and @has(row, it)
    and @is_small(row)
}

// Whether a row's years are those that its new premium takes to reach its full price.
pub spec fn RenewalBatch.is_counted(self, row: Row, limits: Limits) -> Bool {
  Premium.of(@amount(:new_premium, row)) is some(premium)
    and Premium.of(@amount(:full_price, row)) is some(price)
    and is_the_wait(@years[row], premium, price, limits)
}

pub spec fn is_the_wait(years: Int, premium: Premium, price: Premium, limits: Limits) -> Bool {
  if years == never_there {
    limits.never_reaches(premium, price)
  } else {
    limits.reaches_in(years, premium, price)
  }
}

pub simd fn RenewalBatch.fill(edit self, inputs: Inputs, limits: Limits) {
  claim every row in inputs.size..batch_size { @usual[row] == 0 }
  claim every row in 0..inputs.size {
    if @usual[row] != 0 and inputs.are_whole(row) {
      @is_renewed(row, inputs, limits) and @is_counted(row, limits)
    }
  }

  steps = Steps { limits, rise: ratio(one + limits.increase), fall: ratio(one - limits.decrease) }
  for group in 0..inputs.size.ceil_div(lanes) {
    invariant every row in 0..lanes * group {
      if @usual[row] != 0 and inputs.are_whole(row) { @is_renewed(row, inputs, limits) }
    }

    @renew(lanes * group, inputs, steps)
  }

  @usual[inputs.size..].fill(0)
  for group in 0..inputs.size.ceil_div(side_by_side) {
    invariant every row in 0..side_by_side * group {
      if @is_countable(row) { @is_counted(row, limits) }
    }

    @count_years(side_by_side * group, steps)
  }
}

// A price that went out of range stays 0.
inline fn raised(cents: F64, minimum: Premium?) -> F64 {
  least = F64(minimum else 0)
  if (cents > 0.0) & (cents < least) { least } else { cents }
}

inline fn cap(premium: F64, price: F64, steps: Steps) -> F64 {
  ceiling = scale_down(premium, steps.rise)
  floor = -scale_down(-premium, steps.fall)
  below = if price < ceiling { price } else { ceiling }
  if below > floor { below } else { floor }
}

// A quotient that isn't whole is at least 10^-7 from one that is, which is far above its error. So
// half of that keeps a whole one from being rounded away.
const nudge = 0.000_000_05

inline fn with_requests(capped: F64, price: F64, full: F64) -> F64 {
  quotient = capped * full / price
  higher = if capped > price { capped + (full - price) } else { (quotient - nudge).ceil() }
  if full > price { higher } else { (quotient + nudge).floor() }
}

// A discount that leaves less than a cent stays 0, and so makes its policy unusual.
inline fn stopped(asked: i32, capped: i32, minimum: Premium?) -> i32 {
  least = i32(min(minimum else 0, most_usual))
  if asked == 0 { 0 } else { max(asked, min(least, capped)) }
}

const lanes = 16

inline fn RenewalBatch.renew(edit self, first: Size, inputs: Inputs, steps: Steps) {
  require first + lanes <= batch_size
  claim @keeps_rows_before(first, old self)
  claim every row in first..first + lanes {
    if @usual[row] != 0 and inputs.are_whole(row) { @is_renewed(row, inputs, steps.limits) }
  }

  old_rates = raise_all(inputs.old_rates.cents[first..first + lanes], inputs.old_rates.minimum)
  new_rates = raise_all(inputs.new_rates.cents[first..first + lanes], inputs.new_rates.minimum)
  new_details =
    raise_all(inputs.new_details.cents[first..first + lanes], inputs.new_details.minimum)
  full = raise_all(inputs.full.cents[first..first + lanes], inputs.full.minimum)
  var premiums = [0.0; lanes], capped = [0.0; lanes], asked = [0.0; lanes]
  for k in 0..lanes {
    premiums[k] = F64(inputs.premiums[first + k])
    capped[k] = cap(premiums[k], new_details[k], steps)
    asked[k] = with_requests(capped[k], new_details[k], full[k])
  }

  stages = [
    narrow(premiums),
    narrow(old_rates),
    narrow(new_rates),
    narrow(new_details),
    narrow(capped),
    stop_all(narrow(asked), narrow(capped), inputs.full.minimum),
  ]
  full_prices = narrow(full)
  @store_all(first, stages, full_prices, inputs.first_outside)
  prove every row in first..first + lanes {
    if @usual[row] != 0 and inputs.are_whole(row) { @is_renewed(row, inputs, steps.limits) }
  } by {
    spec k = row - first
    row_is_exact(self, row, inputs, steps, lane_of(stages, k), full_prices[k])
  }
}

inline fn raise_all(cents: [F64], minimum: Premium?) -> [F64; lanes] {
  require cents.size == lanes
  claim every k in 0..lanes { identical(result[k], raised(cents[k], minimum)) }

  var row = [0.0; lanes]
  for k in 0..lanes { row[k] = raised(cents[k], minimum) }
  row
}

inline fn stop_all(asked: [i32; lanes], capped: [i32; lanes], minimum: Premium?) -> [i32; lanes] {
  claim every k in 0..lanes { result[k] == stopped(asked[k], capped[k], minimum) }

  var row = [i32(0); lanes]
  for k in 0..lanes { row[k] = stopped(asked[k], capped[k], minimum) }
  row
}

spec fn RenewalBatch.keeps_rows_before(self, first: Row, before: RenewalBatch) -> Bool {
  every row in 0..first {
    @usual[row] == before.usual[row]
      and every which in 0..amount_count { @amounts[which][row] == before.amounts[which][row] }
  }
}

// The amounts that a renewal passes through, from the old premium to the new one.
type Stages = [[i32; lanes]; 6]

// Stores the differences between the stages, and decides which policies are usual.
inline fn RenewalBatch.store_all(
  edit self,
  first: Size,
  stages: Stages,
  full_prices: [i32; lanes],
  first_outside: Column<u32>,
) {
  require first + lanes <= batch_size
  claim @keeps_rows_before(first, old self)
  claim every k in 0..lanes {
    if @usual[first + k] != 0 {
      first_outside[first + k] == pricing.all_inside
        and @passes_through(first + k, lane_of(stages, k), full_prices[k])
    }
  }

  var changes = [i32(0); lanes], lowest = copy full_prices, highest = copy full_prices
  for k in 0..lanes { changes[k] = stages[5][k] -% stages[0][k] }
  @store(:old_premium, first, stages[0])
  @store(:new_premium, first, stages[5])
  @store(:change, first, changes)
  @store(:full_price, first, full_prices)

  var deepest = copy changes
  for stage in 0..5 {
    invariant every k in 0..lanes {
      @amount(:old_premium, first + k) == stages[0][k]
        and @amount(:new_premium, first + k) == stages[5][k]
        and @amount(:change, first + k) == changes[k]
        and @amount(:full_price, first + k) == full_prices[k]
        and deepest[k] <= changes[k]
    }

    invariant every k in 0..lanes {
      every done in 0..stage {
        @amounts[3 + done][first + k] == stages[done + 1][k] -% stages[done][k]
          and deepest[k] <= @amounts[3 + done][first + k]
      }
    }

    var parts = [i32(0); lanes]
    for k in 0..lanes { parts[k] = stages[stage + 1][k] -% stages[stage][k] }
    for k in 0..lanes { deepest[k] = min(deepest[k], parts[k]) }
    @store(AmountColumn.all[Int(AmountColumn.earlier_caps) + stage], first, parts)
  }

  for stage in 0..6 {
    invariant every j in 0..lanes { lowest[j] <= full_prices[j] <= highest[j] }
    invariant every j in 0..lanes {
      every done in 0..stage { lowest[j] <= stages[done][j] <= highest[j] }
    }

    for k in 0..lanes {
      lowest[k] = min(lowest[k], stages[stage][k])
      highest[k] = max(highest[k], stages[stage][k])
    }
  }

  for k in 0..lanes {
    invariant every j in 0..k {
      if @usual[first + j] != 0 {
        first_outside[first + j] == pricing.all_inside
          and lowest[j] >= 1
          and highest[j] <= most_usual
          and deepest[j] >= least_usual
      }
    }

    is_priced = (first_outside[first + k] == pricing.all_inside) & (lowest[k] >= 1)
    @usual[first + k] = u8(is_priced & (highest[k] <= most_usual) & (deepest[k] >= least_usual))
  }
}

inline fn RenewalBatch.store(edit self, which: AmountColumn, first: Size, cents: [i32; lanes]) {
  require first + lanes <= batch_size
  claim every k in 0..lanes { @amounts[Int(which)][first + k] == cents[k] }
  claim every row in 0..first { @amounts[Int(which)][row] == (old @amounts)[Int(which)][row] }
  claim every other in 0..amount_count {
    other == Int(which) or identical(@amounts[other], (old @amounts)[other])
  }

  edit column = @amounts[Int(which)]
  for k in 0..lanes { column[first + k] = cents[k] }
}

// Any amount that's too large becomes one that's just too large, and so makes its policy unusual.
inline fn narrowed(cents: F64) -> i32 { i32(cents.to_int_clamped(0, most_usual + 1)) }

inline fn narrow(cents: [F64]) -> [i32; lanes] {
  require cents.size == lanes
  claim every k in 0..lanes { result[k] == narrowed(cents[k]) }

  var row = [i32(0); lanes]
  for k in 0..lanes { row[k] = narrowed(cents[k]) }
  row
}

// Multiplies by a number of ten-thousandths, and rounds down. A usual product is within 10^-6 of
// the true one, whose fraction is at most 0.9999, so adding half a ten-thousandth gives the true
// floor.
inline fn scale_down(cents: F64, by: F64) -> F64 { cents.mul_add(by, 0.000_05).floor() }

// A year's step waits for the one before, so several vectors take their steps in turn.
const side_by_side = 32
const groups = side_by_side / 8

// Steps each premium a year at a time, until the last has reached its price. A premium that has to
// fall is negated, so that all of them rise and are rounded the same way.
inline fn RenewalBatch.count_years(edit self, first: Size, steps: Steps) {
  require first + side_by_side <= batch_size
  claim every row in 0..first { @years[row] == (old @years)[row] }
  claim every row in first..first + side_by_side {
    if @is_countable(row) { @is_counted(row, steps.limits) }
  }

  var paid = [[0.0; 8]; groups], goals = [[0.0; 8]; groups]
  var by = [[0.0; 8]; groups], years = [[0.0; 8]; groups]
  for group in 0..groups {
    invariant every at in 0..8 * group { @is_on_course(first, at, steps, paid, goals, by, years) }

    for k in 0..8 {
      invariant every at in 0..8 * group + k {
        @is_on_course(first, at, steps, paid, goals, by, years)
      }

      row = first + 8 * group + k
      lane = Lane(@amount(:new_premium, row), @amount(:full_price, row), steps)
      paid[group][k] = lane.paid
      goals[group][k] = if @usual[row] == 0 { -F64.infinity() } else { lane.goal }
      by[group][k] = lane.by
      years[group][k] = lane.years
    }
  }

  loop {
    invariant every at in 0..side_by_side {
      @is_on_course(first, at, steps, paid, goals, by, years)
    }

    var behind = [u64(0); 8]
    for group in 0..groups {
      for k in 0..8 {
        invariant every at in 0..side_by_side {
          @is_on_course(first, at, steps, paid, goals, by, years)
        }

        invariant every at in 0..8 * group + k {
          if paid[at / 8][at % 8] < goals[at / 8][at % 8] { behind[at % 8] != 0 }
        }

        lane = Lane {
          paid: paid[group][k],
          goal: goals[group][k],
          by: by[group][k],
          years: years[group][k],
        }

        spec row = first + 8 * group + k
        proof if @is_countable(row) {
          keeps_course(lane, @amount(:new_premium, row), @amount(:full_price, row), steps)
        }

        behind[k] = if lane.is_behind() { 1 } else { behind[k] }
        next = lane.next()
        paid[group][k] = next.paid
        years[group][k] = next.years
      }
    }

    if not behind.any(lane => lane != 0) { break }
  }

  prove every at in 0..side_by_side { not (paid[at / 8][at % 8] < goals[at / 8][at % 8]) }
  for group in 0..groups {
    invariant every row in 0..first { @years[row] == (old @years)[row] }

    for k in 0..8 {
      row = first + 8 * group + k
      proof if @is_countable(row) {
        spec lane = Lane {
          paid: paid[group][k],
          goal: goals[group][k],
          by: by[group][k],
          years: years[group][k],
        }

        has_arrived(lane, @amount(:new_premium, row), @amount(:full_price, row), steps)
      }

      @years[row] = i32(years[group][k].to_int_clamped(never_there, most_usual))
    }
  }
}

// One premium on its way to its price.
type Lane { paid: F64, goal: F64, by: F64, years: F64 }

inline fn Lane.new(new_premium: i32, full_price: i32, steps: Steps) -> Lane {
  claim if 1 <= new_premium <= most_usual and 1 <= full_price <= most_usual {
    result.is_on_course(new_premium, full_price, steps)
  }

  premium = F64(new_premium)
  price = F64(full_price)
  is_rising = premium < price

  // The smallest step is a rise's first or a fall's last. If it's a cent, so are all the others.
  smallest = if is_rising {
    premium * F64(steps.limits.increase)
  } else {
    (price + 1.0) * F64(steps.limits.decrease)
  }

  is_stuck = (premium != price) & (smallest < F64(one) - 0.5)
  proof if 1 <= new_premium <= most_usual and 1 <= full_price <= most_usual {
    prove price + 1.0 == F64(full_price + 1)
    is_under_a_cent(premium, new_premium, steps.limits.increase)
  }

  goal = if is_rising { price } else { -price }
  Lane {
    paid: if is_rising { premium } else { -premium },
    goal: if is_stuck { -F64.infinity() } else { goal },
    by: if is_rising { steps.rise } else { steps.fall },
    years: if is_stuck { F64(never_there) } else { 0.0 },
  }
}

inline fn Lane.is_behind(self) -> Bool { @paid < @goal }

// A premium stops once it has reached its price. Otherwise it could grow to infinity while it waits
// for the other lanes, and the proof can't follow that.
inline fn Lane.next(self) -> Lane {
  paid = scale_down(@paid, @by)
  Lane {
    ..self,
    paid: if @is_behind() { paid } else { @paid },
    years: if @is_behind() { @years + 1.0 } else { @years },
  }
}
