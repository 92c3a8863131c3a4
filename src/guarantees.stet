// The harms that must never happen, worded from the customer's side. No code calls these. They're
// proved about what rerating.stet decides, which every row and letter is written from.
import ./basis { Basis }
import ./book { Batch }
import ./columns { Row }
import ./formulas
import ./renewal
import ./rerating { Rerater, Rerating }

// These are about the numbers that a usual row is written from. `renewal.renew` has the same claims
// for the other rows.
pub proof fn usual_rows_keep_the_rules(rerated: Rerating, policy: Row) {
  require rerated.renewals.usual[policy] != 0

  spec row = rerated.renewals
  spec paid = Int(row.amount(:old_premium, policy))
  spec due = Int(row.amount(:new_premium, policy))
  spec requested = row.amount(:requested, policy)
  spec full_price = row.amount(:full_price, policy)

  // What the policy would cost with no cap and no request.
  spec price = paid
    + row.amount(:earlier_caps, policy)
    + row.amount(:rates, policy)
    + row.amount(:details, policy)

  // Whether the same percentage off the capped premium would have gone under the minimum.
  spec minimum = rerated.rerater.terms.rates.new_plan.minimum else 0
  spec is_cut_short = full_price < price and (due - requested) * full_price < minimum * price

  claim paid == rerated.batch.premiums[policy] and row.amount(:change, policy) == due - paid
  claim price + row.amount(:cap, policy) + requested == due
  claim rerated.rerater.terms.limits.allow(paid, due - requested)
  claim min(paid, price) <= due - requested <= max(paid, price)
  claim Int(requested).sign() == (full_price - price).sign()
    or (is_cut_short and requested == 0 and due <= minimum)
  claim requested <= max(full_price - price, 0)
  claim if price < full_price and price < due - requested {
    requested == full_price - price
  } else if is_cut_short {
    due == min(minimum, due - requested)
  } else {
    (due * price - (due - requested) * full_price).abs() < price
  }

  spec prices = rerated.rerater.prices_by_hand(rerated.batch, policy) else never
  spec limits = rerated.rerater.terms.limits
  spec it = renewal.renew(
    rerated.batch.premiums[policy],
    prices,
    limits,
    rerated.rerater.terms.rates.new_plan.minimum,
  ) else never
  prove price == prices.new_details and full_price == prices.full and due == it.new_premium
  prove due - requested == limits.step(it.old_premium, prices.new_details)
}

// Every row and letter has the renewal that `by_hand` gives, so this is about all of them.
pub proof fn minimum_is_kept(rerater: Rerater, batch: Batch, policy: Row) {
  spec minimum = rerater.terms.rates.new_plan.minimum else 0

  // My full price is never under the new minimum.
  claim if rerater.by_hand(batch, policy) is some(it) { it.full_price >= minimum }

  // Nor is my premium, unless the limit on a rise can't get it there. Then it doesn't fall.
  claim if rerater.by_hand(batch, policy) is some(it) and it.new_premium < minimum {
    it.old_premium <= it.new_premium and not rerater.terms.limits.allow(it.old_premium, minimum)
  }
}

// If a detail is in none of its table's bands, the policy is referred, and gets no usual row.
pub proof fn outside_is_referred(rerated: Rerating, policy: Row, basis: Basis, at: Int) {
  spec formula = rerated.rerater.formula(basis)

  require 0 <= at < formula.columns.size, formula.columns[at] < rerated.batch.details.size

  spec value = rerated.batch.details[formula.columns[at]][policy]

  require every band in formula.plan.tables[at].bands { value < band.low or value > band.high }

  claim rerated.renewals.usual[policy] == 0
  claim if rerated.outcome(policy) returns outcome { outcome is :referred(_) }

  formulas.outside_has_no_price(formula, at, formula.columns.size, rerated.batch.details, policy)
}

// While my referral is uncleared, I get no price, and its reason comes ahead of any other.
pub proof fn uncleared_is_referred(rerated: Rerating, policy: Row) {
  spec cell = rerated.batch.referral_of(policy)

  require cell.size > 0

  claim rerated.renewals.usual[policy] == 0
  claim if rerated.outcome(policy) returns outcome {
    outcome is :referred(reason) and reason == cell.utf8_lossy()
  }
}
