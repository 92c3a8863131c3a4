// The fixtures that the tests in runs/ share. Those run the real main on a simulated machine, and
// have a file for each subject.
import server/scenarios { CommandResult, main_host, write_file }
import /test/cases { Case }
import /test/plain
import ./samples

pub const book_text = """
  {samples.header}
  steady,400.00,5,6,south,500,
  asked,480.00,29,30,north,500,1000
  "Ng, ""A"" ",500,5,,"north, upper",500,

  """

pub const renewals = report.header + """
  steady,renewed,400.00,380.00,-20.00,0.00,-88.00,0.00,68.00,0.00,312.00,4,
  asked,renewed,480.00,475.20,-4.80,20.00,150.00,130.00,-252.00,-52.80,702.00,5,
  "Ng, ""A"" ",referred,500.00,,,,,,,,,,"zone 'north, upper' is outside the old tables"

  """

pub const totals = """
  2 renewed, 1 referred
  Renewed premiums go from 880.00 to 855.20 in all
  At the full price in 4 years: 1
  At the full price in 5 years: 1

  """

pub const forecast_header =
  "year,renewed,referred,premiums,full_prices,below,shortfall,above,excess\n"

pub const files = "book.csv --old old.csv --new new.csv"
pub const usual = "{files} --max-increase 10% --max-decrease 5"

pub const amount_rule = "from 0.01 to 999999999.99, with at most two decimal places"

pub const flat_rates = "table,value,factor\nbase,,200.00\n"

pub const example_old: Str = embed "../example/old.csv"
pub const example_new: Str = embed "../example/new.csv"
pub const example_book: Str = embed "../example/book.csv"

// The machine starts with these rates, and with `book_text`.
pub fn with_rates(old_rates: Str, new_rates: Str, scene: fn()) {
  inputs: [(Str, [u8])] = [("old.csv", old_rates), ("new.csv", new_rates), ("book.csv", book_text)]
  scenarios.run(main, autostart: false, files: inputs, scene)
}

pub fn with_tool(scene: fn()) { with_rates(samples.old_rates, samples.new_rates, scene) }

// A book whose alarm table is dropped, and whose age table ends at 31.
pub fn with_homes(scene: fn()) {
  shared = "age,0..9,1\nage,10..29,1.1\nage,30..31,1.3\ndeductible,500,1\ndeductible,1000,0.9\n"
  old_rates = "table,value,factor\nbase,,500.00\n{shared}alarm,none,1\nalarm,local,0.9\n"
  new_rates = "table,value,factor\nbase,,600.00\n{shared}deductible,2500,0.8\n"
  with_rates(old_rates, new_rates, () => {
    write_file(
      "book.csv",
      """
        policy,premium,age,new:age,alarm,requested:alarm,deductible,requested:deductible
        A,500.00,27,28,local,,500,
        "B,2",500,8,9,none,local,500,1000
        C,800.00,3,4,none,,500,
        D,400,5,6,none,,2500,1000
        """,
    )
    scene()
  })
}

// A book with one home that's about to age into the next band, and one whose age is a name.
pub fn with_young_homes(scene: fn()) {
  ages = "age,0..9,1\nage,10..,1.25\n"
  old_rates = "table,value,factor\nbase,,300.00\n{ages}"
  with_rates(old_rates, "table,value,factor\nbase,,320.00\n{ages}", () => {
    write_file("book.csv", "policy,premium,age,new:age\nA,300.00,8,9\nB,300.00,new,\n")
    scene()
  })
}

pub type BookSize = Int where 0 <= it <= 40

// Writes a generated case's files, and returns the command that renews it.
pub fn set_up(case: Case, line_end: Str = "\n") -> Text {
  write_file("old.csv", cases.rates_file(case.terms.old_plan))
  write_file("new.csv", cases.rates_file(case.terms.new_plan))
  write_file("book.csv", case.book_file(line_end))
  increase = plain.fixed(case.terms.max_increase, 2)
  decrease = plain.fixed(case.terms.max_decrease, 2)
  "{files} --max-increase {increase} --max-decrease {decrease}"
}

pub fn ages_of(case: Case) -> Text { case.ages.map(name => "--ages {name}").join(" ") }

pub fn refusal(exit_code: u8, message: Str) -> CommandResult {
  CommandResult { exit_code, stderr: "rerate: {message}\n" }
}

pub fn file_names() -> List<Text> { main_host().edit_disk(disk => disk.files.keys().sorted()) }
