// The plain version of the whole program, written from README.md. It takes one policy at a time, in
// exact integers, and shares no code with src/.

pub type Detail = number(Int) | name(Text)

// What one row of a table covers.
pub type Cover = only(Detail) | between(Int, Int) | from(Int)

// Amounts are in cents, factors in ten-thousandths, and limits in hundredths of a percent.
pub data Table { name: Text, rows: List<(Cover, Int)> }
pub data Plan { base: Int, tables: List<Table>, minimum: Int? = none }
pub data Terms { old_plan: Plan, new_plan: Plan, max_increase: Int, max_decrease: Int }

pub data History { last_year: Detail, updated: Detail?, requested: Detail? }

pub data Policy {
  id: Text,
  premium: Int,
  details: Map<Text, History>,
  is_trimmed: Bool = false,  // whether the book leaves the zeros off the end of the premium
  referral: Text = "",       // its cell under referred:reason
}

pub data Referred { reason: Text }

// The four prices, and what the limits and the requests make of the old premium.
pub data Renewed {
  at_old_rates: Int,
  at_new_rates: Int,
  updated: Int,
  full: Int,
  capped: Int,
  premium: Int,
  years: Int?,
  is_last_year_raised: Bool,  // by either minimum
  is_at_minimum: Bool,        // whether the new one raised a price, or cut a discount short
}

// Returns what the program should print.
pub fn renewals(terms: Terms, policies: [Policy]) -> Text {
  var out = "policy,status,old_premium,new_premium,change,earlier_caps,rates,details,cap,requested,"
  out += "full_price,years_to_catch_up,reason\n"
  for policy in policies {
    rest = row(policy.premium, renewal(terms, policy)) catch referred {
      "referred,{fixed(policy.premium, 2)},,,,,,,,,,{quoted(referred.reason)}"
    }

    out += "{quoted(policy.id)},{rest}\n"
  }

  out
}

fn row(old_premium: Int, it: Renewed) -> Text {
  amounts = [
    old_premium,
    it.premium,
    it.premium - old_premium,
    it.at_old_rates - old_premium,
    it.at_new_rates - it.at_old_rates,
    it.updated - it.at_new_rates,
    it.capped - it.updated,
    it.premium - it.capped,
    it.full,
  ]
  wait = if it.years is some(count) { "{count}" } else { "never" }
  "renewed,{amounts.map(cents => fixed(cents, 2)).join(",")},{wait},"
}

// Returns what the program should print on standard error.
pub fn summary(terms: Terms, policies: [Policy]) -> Text {
  var old_total = 0, new_total = 0, waits = List<Int?>()
  for policy in policies {
    it = renewal(terms, policy) catch _ { continue }
    old_total += policy.premium
    new_total += it.premium
    waits.push(it.years)
  }

  var out = "{waits.size} renewed, {policies.size - waits.size} referred\n"
  out += "Renewed premiums go from {fixed(old_total, 2)} to {fixed(new_total, 2)} in all\n"
  var counts = List<(Text, Int)>()
  for wait in 0..=10 {
    when = if wait == 0 { "now" } else { "in {in_years(wait)}" }
    counts.push(("At the full price {when}", waits.count(each => each == wait)))
  }

  counts.push(("At the full price in over 10 years", waits.count(each => (each else 0) > 10)))
  counts.push(("Never at the full price", waits.count(each => each is none)))
  for (label, count) in counts {
    if count > 0 { out += "{label}: {count}\n" }
  }

  for each in terms.old_plan.tables {
    if terms.new_plan.tables.any(other => other.name == each.name) { continue }
    out += "The new rates have no table for {each.name}\n"
  }

  if terms.old_plan.minimum is not none and terms.new_plan.minimum is none {
    out += "The new rates have no minimum premium\n"
  }

  out
}

pub fn in_years(count: Int) -> Text {
  if count == 1 { "1 year" } else { "{count} years" }
}

pub fn renewal(terms: Terms, policy: Policy) -> Renewed {
  if policy.referral != "" { fail Referred { reason: policy.referral } }
  old_factors = factors(terms.old_plan, policy, "", "old")
  new_factors = factors(terms.new_plan, policy, "", "new")
  updated_factors = factors(terms.new_plan, policy, "new:", "new")
  requested_factors = factors(terms.new_plan, policy, "requested:", "new")
  at_old_rates = raised(terms.old_plan, price(terms.old_plan.base, old_factors))
  at_new_rates = raised(terms.new_plan, price(terms.new_plan.base, new_factors))
  updated = raised(terms.new_plan, price(terms.new_plan.base, updated_factors))
  full = raised(terms.new_plan, price(terms.new_plan.base, requested_factors))

  capped = one_year_on(terms, policy.premium, updated)
  size = ((i128(capped) * (full - updated)).abs() + updated - 1) / updated
  room = if terms.new_plan.minimum is some(minimum) { max(capped - minimum, 0) } else { size }
  exact = if full > updated { capped + min(size, full - updated) } else { capped - min(size, room) }
  if not is_in_range(exact) {
    fail Referred { reason: "the premium would be out of range" }
  }

  premium = Int(exact)
  Renewed {
    at_old_rates,
    at_new_rates,
    updated,
    full,
    capped,
    premium,
    years: years(terms, premium, full),
    is_last_year_raised: at_old_rates > price(terms.old_plan.base, old_factors)
      or at_new_rates > price(terms.new_plan.base, new_factors),
    is_at_minimum: at_new_rates > price(terms.new_plan.base, new_factors)
      or updated > price(terms.new_plan.base, updated_factors)
      or full > price(terms.new_plan.base, requested_factors)
      or (full < updated and room < size),
  }
}

fn factors(plan: Plan, policy: Policy, version: Str, which: Str) -> List<Int> {
  plan.tables.map(each => {
    detail = policy.detail(each.name, version)
    reason = "{version}{each.name} '{detail.spelling()}' is outside the {which} tables"
    each.factor(detail) else fail Referred { reason }
  })
}

// `version` is how the name of the detail's column begins.
pub fn Policy.detail(self, name: Str, version: Str) -> Detail {
  history = @details.get(name) else panic("a policy has every detail")
  var detail = history.last_year
  if version != "" and history.updated is some(updated) { detail = updated }
  if version == "requested:" and history.requested is some(requested) { detail = requested }
  detail
}

pub fn Table.factor(self, detail: Detail) -> Int? { @rows.first_where(row => row.0.has(detail))?.1 }

fn Cover.has(self, detail: Detail) -> Bool {
  match self {
    :only(one) => detail == one
    :between(low, high) => detail is :number(n) and low <= n <= high
    :from(low) => detail is :number(n) and low <= n
  }
}

fn price(base: Int, all_factors: [Int]) -> Int {
  var cents = i128(base)
  for factor in all_factors {
    cents = (cents * factor).div_round(10_000, :half_up) else panic("it fits")
    if not is_in_range(cents) {
      fail Referred { reason: "a price from the tables is out of range" }
    }
  }

  Int(cents)
}

fn raised(plan: Plan, cents: Int) -> Int {
  if plan.minimum is some(minimum) and cents < minimum { minimum } else { cents }
}

fn is_in_range(cents: i128) -> Bool { 1 <= cents <= 999_999_999_99 }

fn one_year_on(terms: Terms, premium: Int, goal: Int) -> Int {
  if goal > premium {
    premium + min(goal - premium, premium * terms.max_increase / 10_000)
  } else {
    premium - min(premium - goal, premium * terms.max_decrease / 10_000)
  }
}

fn years(terms: Terms, premium: Int, goal: Int) -> Int? {
  var paid = premium, count = 0
  while paid != goal {
    next = one_year_on(terms, paid, goal)
    if next == paid { return none }
    (paid, count) = (next, count + 1)
  }

  count
}

pub fn Detail.spelling(self) -> Text {
  match self {
    :number(n) => "{n}"
    :name(name) => name
  }
}

pub fn fixed(units: Int, places: Size) -> Text {
  digits = units.abs().zero_pad(places + 1)
  point = digits.size - places
  "{if units < 0 { "-" } else { "" }}{digits[..point]}.{digits[point..]}"
}

pub fn quoted(cell: Str) -> Text {
  is_special = cell.has(',') or cell.has('"')
  if is_special { "\"{cell.replace("\"", "\"\"")}\"" } else { cell }
}
