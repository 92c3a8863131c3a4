// Renews the usual policies of a batch, with one in each lane of a vector. The rules are those of
// renewal.stet and caps.stet, which have to be used for any policy that isn't usual.
import ./caps { Limits }
import ./columns { Column, Row, RowCount, batch_size }
import ./money { Premium, one }
import ./pricing

// A usual policy has all four prices, and each of its amounts is from -9999.99 to 99999.99. So an
// amount's text fits in eight bytes, and an F64 holds the product of any two exactly.
pub const least_usual = -999_999
pub const most_usual = 9_999_999

// A renewal's amounts, in the order that they're written.
pub type Amount =
  | old_premium
  | new_premium
  | change
  | earlier_caps
  | rates
  | details
  | cap
  | requested
  | full_price

pub const amount_count = 9

// In place of a number of years.
pub const never_there = -1

// Only the usual policies' amounts and years mean anything.
pub type Renewals {
  pub readonly amounts: [Column<i32>; amount_count] = [[0; batch_size]; amount_count],
  pub readonly years: Column<i32> = [0; batch_size],
  pub readonly usual: Column<u8> = [0; batch_size],  // 1 or 0, and 0 for the unused rows
}

pub fn Renewals.new() -> Renewals { Renewals {} }

pub inline fn Renewals.amount(self, which: Amount, policy: Row) -> i32 {
  @amounts[Int(which)][policy]
}

// Returns the first row from `first` on that isn't a usual policy.
pub inline fn Renewals.end_of_usual(self, first: Row) -> RowCount {
  first + @usual[first..].find_or_end(0)
}

// What a batch's renewals are worked out from. The prices are those of a `PriceList`.
pub data Inputs {
  size: RowCount,
  premiums: read Column<Premium>,
  first_outside: read Column<u32>,
  old_rates: read Column<F64>,
  new_rates: read Column<F64>,
  new_details: read Column<F64>,
  full: read Column<F64>,
}

pub simd fn Renewals.fill(edit self, inputs: Inputs, limits: Limits) {
  rise = F64(one + limits.increase) / F64(one)
  fall = F64(one - limits.decrease) / F64(one)
  for group in 0..inputs.size.ceil_div(lanes) { @renew(lanes * group, inputs, rise, fall) }
  @usual[inputs.size..].fill(0)
  for group in 0..inputs.size.ceil_div(side_by_side) {
    @count_years(side_by_side * group, limits, rise, fall)
  }
}

const lanes = 16

inline fn Renewals.renew(edit self, first: Size, inputs: Inputs, rise: F64, fall: F64) {
  require first + lanes <= batch_size

  var premiums = [0.0; lanes], capped = [0.0; lanes], asked = [0.0; lanes]
  for k in 0..lanes {
    premiums[k] = F64(inputs.premiums[first + k])
    price = inputs.new_details[first + k]
    full = inputs.full[first + k]
    ceiling = scale_down(premiums[k], rise)
    floor = -scale_down(-premiums[k], fall)
    below = if price < ceiling { price } else { ceiling }
    capped[k] = if below > floor { below } else { floor }

    // A quotient that isn't whole is at least 10^-7 from one that is, which is far above its error.
    exact = capped[k] * full / price
    asked[k] = if full > price { exact.ceil() } else { exact.floor() }
  }

  // The amounts that a renewal passes through, from the old premium to the new one.
  stages = [
    narrow(premiums),
    narrow(inputs.old_rates[first..first + lanes]),
    narrow(inputs.new_rates[first..first + lanes]),
    narrow(inputs.new_details[first..first + lanes]),
    narrow(capped),
    narrow(asked),
  ]
  full_prices = narrow(inputs.full[first..first + lanes])
  var changes = [i32(0); lanes], lowest = copy full_prices, highest = copy full_prices
  for k in 0..lanes { changes[k] = stages[5][k] -% stages[0][k] }
  @store(:old_premium, first, stages[0])
  @store(:new_premium, first, stages[5])
  @store(:change, first, changes)
  @store(:full_price, first, full_prices)

  var deepest = copy changes
  for stage in 0..5 {
    var parts = [i32(0); lanes]
    for k in 0..lanes { parts[k] = stages[stage + 1][k] -% stages[stage][k] }
    for k in 0..lanes { deepest[k] = min(deepest[k], parts[k]) }
    @store(Amount.all[Int(Amount.earlier_caps) + stage], first, parts)
  }

  for stage in 0..6 {
    for k in 0..lanes {
      lowest[k] = min(lowest[k], stages[stage][k])
      highest[k] = max(highest[k], stages[stage][k])
    }
  }

  for k in 0..lanes {
    is_priced = (inputs.first_outside[first + k] == pricing.all_inside) & (lowest[k] >= 1)
    @usual[first + k] = u8(is_priced & (highest[k] <= most_usual) & (deepest[k] >= least_usual))
  }
}

inline fn Renewals.store(edit self, which: Amount, first: Size, cents: [i32; lanes]) {
  edit column = @amounts[Int(which)]
  for k in 0..lanes { column[first + k] = cents[k] }
}

// Any amount that's too large becomes one that's just too large, and so makes its policy unusual.
inline fn narrow(cents: [F64]) -> [i32; lanes] {
  var row = [i32(0); lanes]
  for k in 0..lanes { row[k] = i32(cents[k].to_int_clamped(0, most_usual + 1)) }
  row
}

// Multiplies by a number of ten-thousandths, and rounds down. A usual product is within 10^-6 of
// the true one, whose fraction is at most 0.9999, so adding half a ten-thousandth gives the true
// floor.
inline fn scale_down(cents: F64, by: F64) -> F64 { cents.mul_add(by, 0.000_05).floor() }

// A year's step waits for the one before, so several vectors take their steps in turn.
const side_by_side = 32
const groups = side_by_side / 8

// Steps each premium a year at a time, until the last has reached its price. A premium that has to
// fall is negated, so that all of them rise and are rounded the same way.
inline fn Renewals.count_years(edit self, first: Size, limits: Limits, rise: F64, fall: F64) {
  require first + side_by_side <= batch_size

  var paid = [[0.0; 8]; groups], goals = [[0.0; 8]; groups]
  var steps = [[0.0; 8]; groups], years = [[0.0; 8]; groups]
  for group in 0..groups {
    for k in 0..8 {
      row = first + 8 * group + k
      premium = F64(@amount(:new_premium, row))
      price = F64(@amount(:full_price, row))
      is_rising = premium < price

      // The smallest step is a rise's first or a fall's last. If it's a cent, so are all the
      // others.
      smallest = if is_rising {
        premium * F64(limits.increase)
      } else {
        (price + 1.0) * F64(limits.decrease)
      }

      is_stuck = (premium != price) & (smallest < F64(one))
      paid[group][k] = if is_rising { premium } else { -premium }
      goal = if is_rising { price } else { -price }
      goals[group][k] = if is_stuck | (@usual[row] == 0) { -F64.infinity() } else { goal }
      steps[group][k] = if is_rising { rise } else { fall }
      years[group][k] = if is_stuck { F64(never_there) } else { 0.0 }
    }
  }

  loop {
    var behind = [u64(0); 8]
    for group in 0..groups {
      for k in 0..8 {
        is_behind = paid[group][k] < goals[group][k]
        years[group][k] = if is_behind { years[group][k] + 1.0 } else { years[group][k] }
        behind[k] = if is_behind { 1 } else { behind[k] }
        paid[group][k] = scale_down(paid[group][k], steps[group][k])
      }
    }

    if not behind.any(lane => lane != 0) { break }
  }

  for group in 0..groups {
    for k in 0..8 {
      @years[first + 8 * group + k] = i32(years[group][k].to_int_clamped(never_there, most_usual))
    }
  }
}
