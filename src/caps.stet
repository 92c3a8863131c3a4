// The limits on yearly change, and how they phase a new price in.
import ./money { Premium, one }

// In hundredths of a percent. A decrease of 100% is no limit at all.
pub const max_increase = 100 * one
pub const max_decrease = one

type Increase = Int where 0 <= it <= max_increase
type Decrease = Int where 0 <= it <= max_decrease

pub data Limits { increase: Increase, decrease: Decrease }

// This compares exact amounts, so not even a fraction of a cent may be over a limit.
pub spec fn Limits.allow(self, from: Int, to: Int) -> Bool {
  (to - from) * one <= from * @increase and (from - to) * one <= from * @decrease
}

// Returns the premium that's nearest to `price`, of those that may follow `premium` in one year.
pub fn Limits.step(self, premium: Premium, price: Premium) -> Premium {
  claim @allow(premium, result)
  claim min(premium, price) <= result <= max(premium, price)

  // A cap holds back no more than it has to.
  claim if result < price { not @allow(premium, result + 1) }
  claim if result > price { not @allow(premium, result - 1) }

  highest = premium + premium * @increase / one
  lowest = premium - premium * @decrease / one
  max(lowest, min(price, highest))
}

// The premium after some more renewals, if the price and the limits stay as they are.
pub spec fn Limits.after(self, years: Int, premium: Premium, price: Premium) -> Premium {
  if years <= 0 { premium } else { @step(@after(years - 1, premium, price), price) }
}

// Whether `premium` first reaches `price` after exactly this many renewals.
pub spec fn Limits.reaches_in(self, years: Int, premium: Premium, price: Premium) -> Bool {
  years >= 0
    and @after(years, premium, price) == price
    and every earlier in 0..years { @after(earlier, premium, price) != price }
}

pub spec fn Limits.never_reaches(self, premium: Premium, price: Premium) -> Bool {
  every years: Size { @after(years, premium, price) != price }
}

// Returns the number of renewals that it takes for `premium` to reach `price`. Returns none if it
// never will, because the limit allows less than a cent a year. It can be slow, so the program
// counts by way of `Rerating.counted_outcome`, which a signal can stop.
pub fn Limits.years_to_reach(self, premium: Premium, price: Premium) -> Size? {
  claim terminates
  claim never panics
  claim if result is some(years) { @reaches_in(years, premium, price) }
  claim if result is none { @never_reaches(premium, price) }

  var years: Size = 0, paid = premium
  while paid != price {
    invariant paid == @after(years, premium, price)
    invariant years + (price - paid).abs() <= money.max_premium
    decreases (price - paid).abs()

    next = @step(paid, price)
    if next == paid {
      prove every later: Size { @after(later, premium, price) != price } by {
        stays_stuck(self, years, later, premium, price)
      }

      return none
    }

    paid = next
    years += 1
  }

  years
}

// Whether `years_to_reach` can be slow. With limits of 0, or 1% and up, it takes under 3,000 steps.
pub inline fn Limits.are_tight(self) -> Bool {
  0 < @increase < one / 100 or 0 < @decrease < one / 100
}

// There's only one right answer.
pub proof fn years_are_unique(limits: Limits, years: Int, premium: Premium, price: Premium) {
  claim if limits.reaches_in(years, premium, price) and years <= money.max_premium {
    limits.years_to_reach(premium, price) == years
  }

  claim if limits.never_reaches(premium, price) { limits.years_to_reach(premium, price) is none }
}

// A premium that doesn't move in one year doesn't move in any later one.
proof fn stays_stuck(limits: Limits, years: Int, later: Int, premium: Premium, price: Premium) {
  require years >= 0
  require limits.after(years + 1, premium, price) == limits.after(years, premium, price)
  claim if later >= years {
    limits.after(later, premium, price) == limits.after(years, premium, price)
  }

  if later > years { stays_stuck(limits, years, later - 1, premium, price) }
}

// Whether the smallest step on the way is under a cent. That's a rise's first, or a fall's last.
pub spec fn Limits.is_stuck(self, premium: Premium, price: Premium) -> Bool {
  premium != price
    and (if premium < price { premium * @increase } else { (price + 1) * @decrease }) < one
}

pub proof fn stuck_is_never(limits: Limits, premium: Premium, price: Premium) {
  require limits.is_stuck(premium, price)
  claim limits.never_reaches(premium, price)

  prove every years: Size { limits.after(years, premium, price) != price } by {
    stays_short(limits, years, premium, price)
  }
}

proof fn stays_short(limits: Limits, years: Int, premium: Premium, price: Premium) {
  require limits.is_stuck(premium, price)
  claim if premium < price { limits.after(years, premium, price) == premium }
  claim if premium > price { limits.after(years, premium, price) > price }

  if years > 0 { stays_short(limits, years - 1, premium, price) }
}

// Otherwise every year on the way brings the premium at least a cent nearer.
pub proof fn moves_on(limits: Limits, premium: Premium, paid: Premium, price: Premium) {
  require not limits.is_stuck(premium, price)
  claim if premium <= paid < price { limits.step(paid, price) > paid }
  claim if price < paid <= premium { limits.step(paid, price) < paid }
}
