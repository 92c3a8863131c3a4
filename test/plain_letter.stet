// The plain version of a letter. Like the rest of the plain version, it shares no code with src/.
import ./plain { Plan, Policy, Renewed, Terms, fixed }

pub fn letter(terms: Terms, policy: Policy) -> Text {
  body = explanation(terms, policy, plain.renewal(terms, policy)) catch referred {
    "This policy is referred to a person, because {referred.reason}.\n"
  }

  "Policy {policy.id.replace("\u{1b}", "\u{fffd}")}\n\n{body}"
}

fn explanation(terms: Terms, policy: Policy, it: Renewed) -> Text {
  var left_over = List<Text>(), held_back = List<Text>()
  if it.at_old_rates != policy.premium {
    left_over.push("last year's full price was {fixed(it.at_old_rates, 2)}")
  }

  if it.capped < it.updated {
    held_back.push("a rise is limited to {short(terms.max_increase, 2)}% a year")
  } else if it.capped > it.updated {
    held_back.push("a fall is limited to {short(terms.max_decrease, 2)}% a year")
  }

  var rates = rate_changes(terms, policy), note = ""
  [was, now] = [terms.old_plan, terms.new_plan].map(
    plan => plan.minimum.map(cents => fixed(cents, 2)) else "none"
  ) else panic("there are two years")
  if was != now and it.is_last_year_raised { rates.push("minimum premium {was} to {now}") }
  if it.is_at_minimum { note = "Our minimum premium is {now}.\n" }

  updates = detail_changes(terms, policy, "", "new:")
  requests = detail_changes(terms, policy, "new:", "requested:")
  line("Last year's premium", fixed(policy.premium, 2))
    + part("Left over from earlier years", it.at_old_rates - policy.premium, left_over)
    + part("Changes in our rates", it.at_new_rates - it.at_old_rates, rates)
    + part("Changes in your details", it.updated - it.at_new_rates, updates)
    + part("Held back by the cap", it.capped - it.updated, held_back)
    + part("Changes that you asked for", it.premium - it.capped, requests)
    + line("New premium", fixed(it.premium, 2))
    + "\n{outlook(it)}\n{note}"
}

fn part(label: Str, cents: Int, reasons: [Text]) -> Text {
  if cents == 0 and reasons.is_empty() { return "" }
  line("  {label}", "{if cents > 0 { "+" } else { "" }}{fixed(cents, 2)}")
    + reasons.map(reason => "    {reason}\n").join("")
}

fn line(label: Str, amount: Str) -> Text {
  "{label}{" ".repeat(58 - label.size - amount.size)}{amount}\n"
}

fn outlook(it: Renewed) -> Text {
  if it.premium == it.full { return "This is your full price." }
  "Your full price is {fixed(it.full, 2)}. " + match it.years {
    some(years) => "If nothing else changes, you'll reach it in {plain.in_years(years)}."
    none => "Under these limits, you'll never reach it."
  }
}

fn rate_changes(terms: Terms, policy: Policy) -> List<Text> {
  Terms { old_plan, new_plan, .. } = terms
  var reasons = List<Text>()
  if old_plan.base != new_plan.base {
    reasons.push("base price {fixed(old_plan.base, 2)} to {fixed(new_plan.base, 2)}")
  }

  old_names = old_plan.tables.map(each => each.name)
  new_names = new_plan.tables.map(each => each.name)
  for name in new_names + old_names.filter(name => not new_names.has(name)) {
    (before, after) = (factor(old_plan, name, policy, ""), factor(new_plan, name, policy, ""))
    if before != after {
      reasons.push("{name} {policy.detail(name, "").spelling()}: {factor_change(before, after)}")
    }
  }

  if old_names.filter(name => new_names.has(name))
      != new_names.filter(name => old_names.has(name)) {
    reasons.push("the factors are applied in a new order, which can change the rounding")
  }

  reasons
}

fn detail_changes(terms: Terms, policy: Policy, from: Str, to: Str) -> List<Text> {
  plan = terms.new_plan
  var reasons = List<Text>()
  for each in plan.tables {
    (was, now) = (policy.detail(each.name, from), policy.detail(each.name, to))
    if was == now { continue }
    change =
      factor_change(factor(plan, each.name, policy, from), factor(plan, each.name, policy, to))
    reasons.push("{each.name} {was.spelling()} to {now.spelling()}: {change}")
  }

  for each in terms.old_plan.tables {
    (was, now) = (policy.detail(each.name, from), policy.detail(each.name, to))
    if was == now or plan.tables.any(kept => kept.name == each.name) { continue }
    reasons.push("{each.name} {was.spelling()} to {now.spelling()}: no longer affects the price")
  }

  reasons
}

// A plan that lacks the table has a factor of 1.
fn factor(plan: Plan, name: Str, policy: Policy, version: Str) -> Int {
  found = plan.tables.first_where(each => each.name == name) else return 10_000
  found.factor(policy.detail(name, version)) else panic("a renewed policy is inside every table")
}

pub fn factor_change(before: Int, after: Int) -> Text {
  if before == after { return "factor stays at {short(before, 4)}" }
  "factor {short(before, 4)} to {short(after, 4)}"
}

fn short(units: Int, places: Size) -> Text { fixed(units, places).without_trailing_zeros() }
