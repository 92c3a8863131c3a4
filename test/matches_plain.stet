// Compares the built program with the plain version. Other tests run vector code a lane at a time
// on one core, so only this one checks the real instructions and threads.
import error
import exec
import io
import system
import ./cases { Case, Style }
import ./plain
import ./plain_later
import ./plain_letter

// The command that renews a case's saved files, with these options as well.
fn command_for(case: Case, options: [Text] = []) -> Command {
  program = Env.get("PROGRAM") else fail error.other("PROGRAM isn't set")
  usual: List<Text> = [
    "{program}",
    "book.csv",
    "--old=old.csv",
    "--new=new.csv",
    "--max-increase={plain.fixed(case.terms.max_increase, 2)}",
    "--max-decrease={plain.fixed(case.terms.max_decrease, 2)}",
  ]
  exec.any_command(usual + options)
}

fn output_of(case: Case, options: [Text]) -> Text {
  exec.output(command_for(case, options), timeout: 2m, max_output_bytes: 1 << 30)
}

// Returns the number of policies that were renewed.
fn compare(seed: Int, style: Style, size: Size) -> Int {
  case = Case(seed, style, size)
  io.save("old.csv", cases.rates_file(case.terms.old_plan), durable: false)
  io.save("new.csv", cases.rates_file(case.terms.new_plan), durable: false)
  io.save("book.csv", case.book_file(if seed % 3 == 0 { "\r\n" } else { "\n" }), durable: false)

  result = exec.run(command_for(case), timeout: 2m, max_output_bytes: 1 << 30)
  printed = result.output_if_ok() else fail differs("exit codes", seed, style)
  rows = plain.renewals(case.terms, case.policies)
  if printed != rows.bytes { fail differs("rows", seed, style) }
  if result.error != plain.summary(case.terms, case.policies).bytes {
    fail differs("summaries", seed, style)
  }

  // These policies are in different lanes, and the last is in a batch that isn't full.
  for policy in [case.policies[seed], case.policies[size - 1]] {
    if output_of(case, ["--explain", policy.id]) != plain_letter.letter(case.terms, policy) {
      fail differs("letters", seed, style)
    }
  }

  if seed % 4 == 0 or size > 1000 { compare_later_years(case, seed, style) }
  rows.count(",renewed,")
}

// The case's files have to be saved already.
fn compare_later_years(case: Case, seed: Int, style: Style) {
  ages = case.ages.map(name => "--ages={name}")
  if output_of(case, ages + ["--next-book"]) != plain_later.next_year(case).book_file("\n") {
    fail differs("next books", seed, style)
  }

  years = if case.policies.size > 1000 { 2 } else { 1 + seed % 30 }
  forecast = ages + ["--forecast", "{years}"]
  if output_of(case, forecast) != plain_later.forecast(case, years) {
    fail differs("forecasts", seed, style)
  }

  policy = case.policies[seed]
  if output_of(case, forecast + ["--explain", policy.id])
      != plain_later.letter(case, policy, years) {
    fail differs("letters' later years", seed, style)
  }
}

fn differs(what: Str, seed: Int, style: Style) -> error.Error {
  error.other("the {what} differ for seed {seed}, in the {style.name} style")
}

fn main() {
  for style in Style.all {
    var renewed = 0
    for seed in 0..150 { renewed += compare(seed, style, 500 + seed) }
    if renewed < 30_000 {
      fail error.other("too few {style.name} policies were renewed")
    }
  }

  // These books are too long to be read at once, and the last has quotes inside its ids.
  _ = compare(100, :everyday, 120_000)
  _ = compare(101, :varied, 30_000)
  _ = compare(102, :extreme, 30_000)
}
