// The plain version of later years. Like the rest of the plain version, it shares no code with
// src/.
import ./cases { Case }
import ./plain { Detail, History, Policy, Renewed, Terms, fixed }
import ./plain_letter

// Returns next year's book, with the new rates as both old and new.
pub fn next_year(case: Case) -> Case {
  kept = case.terms.new_plan.tables.map(each => each.name)
  dropped = case.terms.old_plan.tables.map(each => each.name).filter(name => not kept.has(name))
  gone = dropped.flat_map(name => [name, "new:{name}", "requested:{name}"])
  needed = kept.filter(name => case.ages.has(name)).map(name => "new:{name}") + ["referred:reason"]
  Case {
    terms: Terms { ..copy case.terms, old_plan: copy case.terms.new_plan },
    columns: case.columns.filter(column => not gone.has(column))
      + needed.filter(column => not case.columns.has(column)),
    policies: case.policies.map(policy => carried(case, policy)),
    ages: copy case.ages,
  }
}

fn carried(case: Case, policy: Policy) -> Policy {
  it = plain.renewal(case.terms, policy) catch referred {
    return Policy { ..policy, referral: referred.reason }
  }

  var details = Map<Text, History>()
  for name, _ in policy.details {
    now = policy.detail(name, "requested:")
    updated: Detail? = if case.ages.has(name) and now is :number(n) { :number(n + 1) } else { none }
    details[name] = History { last_year: now, updated, requested: none }
  }

  Policy { id: policy.id, premium: it.premium, details }
}

// Returns the table for --forecast.
pub fn forecast(case: Case, years: Int) -> Text {
  var out = "year,renewed,referred,premiums,full_prices,below,shortfall,above,excess\n", book = case
  for year in 0..=years {
    var all = List<Renewed>()
    for policy in book.policies {
      all.push(plain.renewal(book.terms, policy) catch _ { continue })
    }

    below = all.filter(it => it.premium < it.full)
    above = all.filter(it => it.premium > it.full)
    out += "{year},{all.size},{book.policies.size - all.size},"
    out += "{fixed(all.sum(it => it.premium), 2)},{fixed(all.sum(it => it.full), 2)},"
    out += "{below.size},{fixed(below.sum(it => it.full - it.premium), 2)},"
    out += "{above.size},{fixed(above.sum(it => it.premium - it.full), 2)}\n"
    book = next_year(book)
  }

  out
}

// Returns one policy's letter, with its later years.
pub fn letter(case: Case, policy: Policy, years: Int) -> Text {
  var out = plain_letter.letter(case.terms, policy), book = Case { ..case, policies: [policy] }
  _ = plain.renewal(case.terms, policy) catch _ { return out }
  out += "\nLooking ahead, at these rates and limits:\n"
  for year in 1..=years {
    book = next_year(book)
    then = book.policies[0]
    out += "  In {plain.in_years(year)}: "
    it = plain.renewal(book.terms, then) catch referred {
      return out + "referred to a person, because {referred.reason}\n"
    }

    out += "{fixed(it.premium, 2)} (full price {fixed(it.full, 2)})\n"
    for each in book.terms.new_plan.tables {
      (was, now) = (then.detail(each.name, ""), then.detail(each.name, "new:"))
      (some(before), some(after)) = (each.factor(was), each.factor(now)) else panic("it's renewed")
      if not case.ages.has(each.name) or before == after { continue }
      change = plain_letter.factor_change(before, after)
      out += "    {each.name} {was.spelling()} to {now.spelling()}: {change}\n"
    }
  }

  out
}
