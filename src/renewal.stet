// Turns a policy's prices into its next premium, and the parts that explain the change.
import ./caps { Limits }
import ./money { Change, Premium, max_premium }

// What the tables and their minimums give for one policy, before any cap. Each price adds one kind
// of change.
pub data Prices {
  old_rates: Premium,    // last year's details, at the old rates
  new_rates: Premium,    // last year's details, at the new rates
  new_details: Premium,  // with the changes that the customer didn't ask for
  full: Premium,         // with the customer's requests as well
}

pub type Renewal {
  pub readonly old_premium: Premium,
  pub readonly new_premium: Premium,
  pub readonly full_price: Premium,

  // The parts of the explanation, in the order that they're applied.
  pub readonly earlier_caps: Change,  // from the old premium to the price at the old rates
  pub readonly rates: Change,
  pub readonly details: Change,
  pub readonly cap: Change,
  pub readonly requested: Change,
}
  claim @earlier_caps + @rates + @details + @cap + @requested == @new_premium - @old_premium

// Returns none if the customer's requests would take a capped premium out of range. `minimum` is
// that of the new rates.
pub fn renew(
  premium: Premium,
  prices: Prices,
  limits: Limits,
  minimum: Premium? = none,
) -> Renewal? {
  spec allowed = limits.step(premium, prices.new_details)
  spec is_cut_short = minimum is some(least) and would_go_under(least, allowed, prices)
  claim (result is none) == (is_out_of_range(allowed, prices) and not is_cut_short)

  // Each part has its own cause.
  claim if result is some(renewal) {
    renewal.old_premium == premium
      and renewal.full_price == prices.full
      and renewal.earlier_caps == prices.old_rates - premium
      and renewal.rates == prices.new_rates - prices.old_rates
      and renewal.details == prices.new_details - prices.new_rates
      and renewal.cap == allowed - prices.new_details
  }

  // What the customer didn't ask for stays within the limits.
  claim if result is some(renewal) {
    limits.allow(premium, renewal.new_premium - renewal.requested)
  }

  // A discount stops at the minimum, and saves nothing if a cap has left the premium under that.
  claim if is_cut_short and result is some(renewal) and minimum is some(least) {
    renewal.new_premium == min(least, allowed)
  }

  // Nobody pays less than the minimum, unless the limit on a rise doesn't let them get there.
  claim if result is some(renewal) and minimum is some(least) and least <= prices.new_details {
    renewal.new_premium >= least
      or (premium < least and not limits.allow(premium, least) and renewal.requested >= 0)
  }

  // Whatever the limits, a request moves the premium the same way as it moves the price, unless
  // it's a discount and the premium has no room above the minimum.
  claim if result is some(renewal) and not (is_cut_short and allowed <= (minimum else 0)) {
    renewal.requested.sign() == (prices.full - prices.new_details).sign()
  }

  // It moves it by the same percentage, to within a cent, unless that would overcharge.
  claim if result is some(renewal) and not is_cut_short {
    if percentage_overcharges(allowed, prices) {
      renewal.requested == prices.full - prices.new_details
    } else {
      (renewal.new_premium * prices.new_details - allowed * prices.full).abs() < prices.new_details
    }
  }

  // What I ask for never raises my premium by more than it raises my price.
  claim if result is some(renewal) {
    renewal.requested <= max(prices.full - prices.new_details, 0)
  }

  // Nobody pays more than the full price, unless a cap is slowing a fall in their premium. Nobody
  // pays less, unless one is slowing a rise.
  claim if result is some(renewal) and renewal.new_premium > max(prices.full, minimum else 0) {
    prices.new_details < premium and not limits.allow(premium, prices.new_details)
  }

  claim if result is some(renewal) and renewal.new_premium < prices.full {
    prices.new_details > premium and not limits.allow(premium, prices.new_details)
  }

  capped = limits.step(premium, prices.new_details)
  new_premium = try with_requests(capped, prices, minimum)
  Renewal {
    old_premium: premium,
    new_premium,
    full_price: prices.full,
    earlier_caps: prices.old_rates - premium,
    rates: prices.new_rates - prices.old_rates,
    details: prices.new_details - prices.new_rates,
    cap: capped - prices.new_details,
    requested: new_premium - capped,
  }
}

// Whether `minimum` keeps a discount from saving all that it would have.
pub fn cuts_discount_short(
  minimum: Premium,
  premium: Premium,
  prices: Prices,
  limits: Limits,
) -> Bool {
  // That's just when the minimum makes a difference to a renewal.
  claim result == (renew(premium, prices, limits, minimum) != renew(premium, prices, limits))

  capped = limits.step(premium, prices.new_details)
  prices.full < prices.new_details
    and i128(capped) * prices.full < i128(minimum) * prices.new_details
}

// Whether the requests raise the price, and the same percentage of `capped` is more than they add.
pub spec fn percentage_overcharges(capped: Int, prices: Prices) -> Bool {
  added = prices.full - prices.new_details
  added > 0 and capped * added > prices.new_details * added
}

// Whether the requests lower the price, and the same percentage off `capped` is under `minimum`.
spec fn would_go_under(minimum: Int, capped: Int, prices: Prices) -> Bool {
  prices.full < prices.new_details and capped * prices.full < minimum * prices.new_details
}

// Whether the exact premium, with the customer's requests, is under a cent or over the maximum.
spec fn is_out_of_range(capped: Int, prices: Prices) -> Bool {
  if percentage_overcharges(capped, prices) {
    return capped + prices.full - prices.new_details > max_premium
  }

  capped * prices.full < prices.new_details
    or capped * prices.full > max_premium * prices.new_details
}

// Scales a capped premium by what the customer's requests do to the price. It rounds in the
// direction of the change, so that even the smallest request is worth a cent. A rise isn't scaled
// up for a premium that's held above its price, since it would cost more than the tables say.
//
// A discount stops at the minimum. But a premium that a cap holds under the minimum isn't lifted to
// it, since that would break the limit on a rise.
fn with_requests(capped: Premium, prices: Prices, minimum: Premium?) -> Premium? {
  if prices.full == prices.new_details { return capped }
  if prices.full > prices.new_details and capped > prices.new_details {
    return Premium.of(capped + prices.full - prices.new_details)
  }

  rounding: Round = if prices.full > prices.new_details { :ceiling } else { :floor }
  scaled = try capped.mul_div(prices.full, prices.new_details, rounding)
  Premium.of(max(scaled, min(minimum else 0, capped)))
}

// Only one premium is within a cent of the exact one, on the side that the request moves it to.
pub proof fn is_rounded_toward_the_request(
  premium: Premium,
  prices: Prices,
  limits: Limits,
  asked: Premium,
) {
  spec capped = limits.step(premium, prices.new_details)
  spec exact = capped * prices.full

  require not percentage_overcharges(capped, prices)
  require if prices.full > prices.new_details {
    (asked - 1) * prices.new_details < exact <= asked * prices.new_details
  } else {
    asked * prices.new_details <= exact < (asked + 1) * prices.new_details
  }

  claim renew(premium, prices, limits) is some(it) and it.new_premium == asked
}

// All that the minimum does to a renewal is to stop its discount.
pub proof fn minimum_stops_the_discount(
  premium: Premium,
  prices: Prices,
  limits: Limits,
  minimum: Premium?,
) {
  spec least = min(minimum else 0, limits.step(premium, prices.new_details))
  claim if renew(premium, prices, limits) is some(without) {
    renew(premium, prices, limits, minimum) is some(it)
      and it.new_premium == max(without.new_premium, least)
  }
}
