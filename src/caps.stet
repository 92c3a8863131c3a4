// The limits on yearly change, and how they phase a new price in.
import ./money { Premium, one }

// In hundredths of a percent. A decrease of 100% is no limit at all.
pub const max_increase = 100 * one
pub const max_decrease = one

type Increase = Int where 0 <= it <= max_increase
type Decrease = Int where 0 <= it <= max_decrease

pub data Limits { increase: Increase, decrease: Decrease }

// This compares exact amounts, so not even a fraction of a cent may be over a limit.
pub spec fn Limits.allow(self, from: Int, to: Int) -> Bool {
  (to - from) * one <= from * @increase and (from - to) * one <= from * @decrease
}

// Returns the premium that's nearest to `price`, of those that may follow `premium` in one year.
pub fn Limits.step(self, premium: Premium, price: Premium) -> Premium {
  claim @allow(premium, result)
  claim min(premium, price) <= result <= max(premium, price)

  // A cap holds back no more than it has to.
  claim if result < price { not @allow(premium, result + 1) }
  claim if result > price { not @allow(premium, result - 1) }

  highest = premium + premium * @increase / one
  lowest = premium - premium * @decrease / one
  max(lowest, min(price, highest))
}

// The premium after some more renewals, if the price and the limits stay as they are.
spec fn Limits.after(self, years: Int, premium: Premium, price: Premium) -> Premium {
  if years <= 0 { premium } else { @step(@after(years - 1, premium, price), price) }
}

// Returns the number of renewals that it takes for `premium` to reach `price`. Returns none if it
// never will, because the limit allows less than a cent a year.
pub fn Limits.years_to_reach(self, premium: Premium, price: Premium) -> Size? {
  claim terminates
  claim if result is some(years) {
    @after(years, premium, price) == price
      and every earlier in 0..years { @after(earlier, premium, price) != price }
  }

  claim if result is none {
    every years: Size { @after(years, premium, price) != price }
  }

  var years: Size = 0, paid = premium
  while paid != price {
    invariant paid == @after(years, premium, price)
    decreases (price - paid).abs()

    next = @step(paid, price)
    if next == paid {
      prove every later: Size { @after(later, premium, price) != price } by {
        stays_stuck(self, years, later, premium, price)
      }

      return none
    }

    paid = next
    years += 1
  }

  years
}

// A premium that doesn't move in one year doesn't move in any later one.
proof fn stays_stuck(limits: Limits, years: Int, later: Int, premium: Premium, price: Premium) {
  require years >= 0
  require limits.after(years + 1, premium, price) == limits.after(years, premium, price)
  claim if later >= years {
    limits.after(later, premium, price) == limits.after(years, premium, price)
  }

  if later > years { stays_stuck(limits, years, later - 1, premium, price) }
}
