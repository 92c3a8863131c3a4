// Explains one policy's renewal in words, with the factors behind each part of the change.
import io
import printf
import ./basis { Basis }
import ./book { Batch, Version }
import ./caps { Limits }
import ./columns { Row }
import ./future { Future }
import ./money { Factor, Premium, cents_text, factor_text, percent_text }
import ./pieces { Pieces }
import ./rates { Rates }
import ./renewal { Renewal }
import ./rerating { Rerater, Rerating, Terms }
import ./tables { Plan }

// No row of the book has the id.
pub data NoLetters {}

// In bytes. Letters wait for the end of the book, so that a damaged one prints none. But any number
// of rows can share an id, so they can't all wait.
const most_held = 1_000_000

// Gives `add` a whole book's letters for this id, with a blank line between them.
pub fn write_all(
  id: Str,
  edit book: Pieces,
  rerater: Rerater,
  ahead: Future?,
  add: fn([u8]) fails io.Error,
) {
  var held = "", has_any = false
  book.for_each(
    piece => letters_for(id, piece, rerater, ahead),
    letters => {
      for letter in letters {
        held.add(if has_any { "\n{letter}" } else { letter })
        has_any = true
      }

      if held.size > most_held { add(replace(edit held, "")) }
    },
  )

  if not has_any { fail NoLetters {} }
  add(held)
}

// Returns a letter for each row that has this id. With `ahead`, a renewed one has its later years.
fn letters_for(id: Str, piece: [u8], rerater: Rerater, ahead: Future? = none) -> List<Text> {
  var letters = List<Text>()
  rerater.for_each_with_id(id, piece, (rerated, policy) => {
    body: List<Text> = match rerated.counted_outcome(policy) {
      :renewed(renewed, years) => explanation(renewed, years, rerated, policy)
        + if ahead is some(later) { looking_ahead(later, rerated, policy) } else { [] }
      :referred(reason) => ["This policy is referred to a person, because {reason}."]
    }

    lines = ["Policy {id}", ""] + body
    letters.push(lines.map(line => "{printf.replace_control_chars(line)}\n").join(""))
  })

  letters
}

// A policy that was renewed, so each detail that went into a price has a factor.
type Subject { batch: read Batch, terms: read Terms, policy: Row }

fn Subject.of(rerated: Rerating, policy: Row) -> Subject {
  Subject { batch: rerated.batch, terms: rerated.rerater.terms, policy }
}

type ChangePart { label: Text, amount: Int, reasons: List<Text> }

fn explanation(renewed: Renewal, years: Size?, rerated: Rerating, policy: Row) -> List<Text> {
  subject = Subject.of(rerated, policy)
  limits = subject.terms.limits
  price_then = cents_text(renewed.old_premium + renewed.earlier_caps)
  parts = [
    ChangePart {
      label: "Left over from earlier years",
      amount: renewed.earlier_caps,
      reasons: if renewed.earlier_caps == 0 {
        []
      } else {
        ["last year's full price was {price_then}"]
      },
    },
    ChangePart {
      label: "Changes in our rates",
      amount: renewed.rates,
      reasons: subject.rate_changes() + minimum_change(rerated, policy),
    },
    ChangePart {
      label: "Changes in your details",
      amount: renewed.details,
      reasons: subject.detail_changes(:last_year, :updated),
    },
    ChangePart {
      label: "Held back by the cap",
      amount: renewed.cap,
      reasons: cap_reasons(renewed, limits),
    },
    ChangePart {
      label: "Changes that you asked for",
      amount: renewed.requested,
      reasons: subject.detail_changes(:updated, :requested),
    },
  ]

  var lines: List<Text> = [amount_line("Last year's premium", cents_text(renewed.old_premium))]
  for each in parts {
    if each.amount == 0 and each.reasons.is_empty() { continue }
    sign = if each.amount > 0 { "+" } else { "" }
    lines.push(amount_line("  {each.label}", "{sign}{cents_text(each.amount)}"))
    for reason in each.reasons { lines.push("    {reason}") }
  }

  lines
    + [amount_line("New premium", cents_text(renewed.new_premium)), "", outlook(renewed, years)]
    + minimum_note(rerated, policy)
}

fn minimum_change(rerated: Rerating, policy: Row) -> List<Text> {
  Rates { old_plan, new_plan, .. } = rerated.rerater.terms.rates
  raised_either = is_raised(:old_rates, rerated, policy) or is_raised(:new_rates, rerated, policy)
  if old_plan.minimum == new_plan.minimum or not raised_either { return [] }
  ["minimum premium {minimum_text(old_plan.minimum)} to {minimum_text(new_plan.minimum)}"]
}

// The new minimum is only named if it raised one of the policy's prices, or cut its discount short.
fn minimum_note(rerated: Rerating, policy: Row) -> List<Text> {
  Terms { rates, limits } = rerated.rerater.terms
  minimum = rates.new_plan.minimum else return []
  prices = rerated.prices_of(policy) else panic("it would have been referred")
  has_applied = Basis.all.any(basis => not basis.has_old_plan and is_raised(basis, rerated, policy))
    or renewal.cuts_discount_short(minimum, rerated.batch.premiums[policy], prices, limits)
  if has_applied { ["Our minimum premium is {cents_text(minimum)}."] } else { [] }
}

// Whether the tables' price is under its minimum.
fn is_raised(basis: Basis, rerated: Rerating, policy: Row) -> Bool {
  basis.plan(rerated.rerater.terms.rates).minimum is some(minimum)
    and rerated.table_price(basis, policy) is some(price)
    and price < minimum
}

fn minimum_text(minimum: Premium?) -> Text {
  if minimum is some(cents) { cents_text(cents) } else { "none" }
}

fn amount_line(label: Str, amount: Str) -> Text { label.pad_end(44) + amount.pad_start(14) }

fn cap_reasons(renewed: Renewal, limits: Limits) -> List<Text> {
  match renewed.cap.sign() {
    -1 => ["a rise is limited to {percent_text(limits.increase)} a year"]
    1 => ["a fall is limited to {percent_text(limits.decrease)} a year"]
    else => []
  }
}

fn outlook(renewed: Renewal, years_to_catch_up: Size?) -> Text {
  full_price = "Your full price is {cents_text(renewed.full_price)}."
  match years_to_catch_up {
    some(0) => "This is your full price."
    some(years) =>
      "{full_price} If nothing else changes, you'll reach it in {years.with_noun("year", "years")}."
    none => "{full_price} Under these limits, you'll never reach it."
  }
}

fn looking_ahead(ahead: Future, this_year: Rerating, policy: Row) -> List<Text> {
  var lines: List<Text> = ["", "Looking ahead, at these rates and limits:"]
  ahead.follow(this_year, policy, policy + 1, (year, later) => {
    // An earlier year's referral has ended the list.
    if not later.batch.referral(0).is_empty() { return }
    when = "  In {year.with_noun("year", "years")}"
    match later.outcome(0) {
      :renewed(it) => {
        lines.push("{when}: {cents_text(it.new_premium)} (full price {cents_text(it.full_price)})")
        for reason in Subject.of(later, 0).ageing_changes() { lines.push("    {reason}") }
      }
      :referred(reason) => lines.push("{when}: referred to a person, because {reason}")
    }
  })

  lines
}

// In a later year, ageing is the only change to a detail. It's only listed if it moves a factor.
fn Subject.ageing_changes(self) -> List<Text> {
  plan = @terms.rates.new_plan
  plan.tables.filter_map(each => {
    (before, after) = (@factor(plan, each.name, :last_year), @factor(plan, each.name, :updated))
    if before == after { return none }
    "{@spelled_change(each.name, :last_year, :updated)}: {factor_change(before, after)}"
  })
}

fn Subject.rate_changes(self) -> List<Text> {
  Rates { old_plan, new_plan, .. } = @terms.rates
  var reasons = List<Text>()
  if old_plan.base != new_plan.base {
    reasons.push("base price {cents_text(old_plan.base)} to {cents_text(new_plan.base)}")
  }

  // A plan that lacks a table prices as if its factor were 1.
  for name in all_tables(@terms.rates) {
    before = @factor(old_plan, name, :last_year)
    after = @factor(new_plan, name, :last_year)
    if before != after {
      reasons.push("{name} {@spelling(name, :last_year)}: {factor_change(before, after)}")
    }
  }

  if shared_tables(old_plan, new_plan) != shared_tables(new_plan, old_plan) {
    reasons.push("the factors are applied in a new order, which can change the rounding")
  }

  reasons
}

// The names of the new tables, and then of those that were dropped.
fn all_tables(rates: Rates) -> List<Text> {
  var names = rates.new_plan.table_names()
  for name in rates.old_plan.table_names() { names.push_unique(name) }
  names
}

// The names of the tables that both plans have, in the first one's order.
fn shared_tables(first: Plan, second: Plan) -> List<Text> {
  first.table_names().filter(name => second.table_named(name) is not none)
}

fn Subject.detail_changes(self, from: Version, to: Version) -> List<Text> {
  plan = @terms.rates.new_plan
  all_tables(@terms.rates).filter_map(name => {
    if @spelling(name, from) == @spelling(name, to) { return none }
    change = if plan.table_named(name) is none {
      "no longer affects the price"
    } else {
      factor_change(@factor(plan, name, from), @factor(plan, name, to))
    }

    "{@spelled_change(name, from, to)}: {change}"
  })
}

fn Subject.spelled_change(self, name: Str, from: Version, to: Version) -> Text {
  "{name} {@spelling(name, from)} to {@spelling(name, to)}"
}

fn Subject.spelling(self, name: Str, version: Version) -> Text {
  @batch.spelling(@policy, name, version)
}

fn Subject.factor(self, plan: Plan, name: Str, version: Version) -> Factor {
  found = plan.table_named(name) else return money.one
  found.factor_for(@batch.detail(@policy, name, version)) else panic("it would have been referred")
}

fn factor_change(before: Factor, after: Factor) -> Text {
  if before == after { return "factor stays at {factor_text(before)}" }
  "factor {factor_text(before)} to {factor_text(after)}"
}
