// The command line, and the files that it names.
import cli
import io
import system
import ./book { Layout }
import ./caps { Limits }
import ./forecast { Forecast }
import ./future { Future, Years }
import ./letter { NoLetters }
import ./lines
import ./mistake { Mistake }
import ./money
import ./next_book { NextBook }
import ./output { ReaderLeft }
import ./pieces { Pieces }
import ./rates { Rates }
import ./report
import ./rerating { Rerater, Terms }
import ./summary { Summary }
import ./tables { Plan }
import ./values { Names }

// Rerates a book of insurance policies, phases in large changes, and explains each new premium.
data Options {
  book: cli.File,       // the policies, as CSV
  old_rates: cli.File,  // last year's factor tables
  new_rates: cli.File,  // this year's factor tables
  max_increase: Text,   // the most that a premium may rise in a year, from 0 to 10000%
  max_decrease: Text,   // the most that a premium may fall in a year, from 0 to 100%
  explain: Text?,       // write a letter about this policy, instead of the CSV
  next_book: Bool,      // write next year's book, instead of the rows
  forecast: Text?,      // look 1 to 30 years ahead, in the letter or else in a table of totals
  ages: List<Text>,     // a table whose detail goes up by one each later year
  out: cli.File?,       // save the result here, instead of printing it
}

Options is cli.Cli {
  book as "BOOK",
  old_rates as "--old FILE",
  new_rates as "--new FILE",
  max_increase as "--max-increase PERCENT",
  max_decrease as "--max-decrease PERCENT",
  explain as "--explain POLICY",
  forecast as "--forecast YEARS",
  ages as "--ages TABLE"
}

// Why a run ended early, in words for its user.
type Stop = bad_input(Text) | bad_usage(Text)

fn in_file(file: cli.File, found: Mistake) -> Stop {
  :bad_input("{file.text()}, line {found.line}: {found.message}")
}

fn refuse_clashing_options(options: Options) {
  if options.next_book and options.explain is not none {
    fail Stop.bad_usage("--next-book can't be used with --explain")
  }

  if options.next_book and options.forecast is not none {
    fail Stop.bad_usage("--next-book can't be used with --forecast")
  }

  if not options.ages.is_empty() and not options.next_book and options.forecast is none {
    fail Stop.bad_usage("--ages needs --next-book or --forecast")
  }
}

fn read_years(text: Str) -> Years {
  if text.parse_digits(10) is some(number) and Years.of(number) is some(years) { return years }
  fail Stop.bad_usage("--forecast must be a whole number of years from 1 to {future.max_years}")
}

fn read_percent(option: Str, text: Str, highest: Int) -> Int {
  if money.parse_percent(text) is some(percent) and percent <= highest { return percent }
  fail Stop.bad_usage(
    "{option} must be from 0 to {highest / 100}%, with at most two decimal places"
  )
}

fn read_plan(file: cli.File, edit names: Names) -> Plan {
  rates.parse_plan(io.read(file.path()), edit names) catch Mistake(found) {
    fail in_file(file, found)
  }
}

fn read_terms(options: Options) -> Terms {
  limits = Limits {
    increase: read_percent("--max-increase", options.max_increase, caps.max_increase),
    decrease: read_percent("--max-decrease", options.max_decrease, caps.max_decrease),
  }

  var names = Names.new()
  old_plan = read_plan(options.old_rates, edit names)
  new_plan = read_plan(options.new_rates, edit names)
  if options.ages.first_where(name => new_plan.table_named(name) is none) is some(name) {
    fail Stop.bad_usage("--ages names \"{name}\", which isn't a table of the new rates")
  }

  Terms { rates: Rates { old_plan, new_plan, names }, limits }
}

fn refuse_to_overwrite_input(options: Options) {
  out = options.out else return
  for input in [options.book, options.old_rates, options.new_rates] {
    if io.is_same_file(out.path(), input.path()) {
      fail Stop.bad_usage("--out is one of the inputs")
    }
  }
}

// Returns the book's rows, and what rerates them.
fn open_book(name: cli.File, terms: Terms) -> (Pieces, Rerater) {
  file = io.open(name.path())
  var input = file.reader()
  layout = Layout.from_header(lines.read_header(edit input), terms.rates)
  lines.skip_mark_before_rows(edit input)
  (Pieces(file, input, 2), Rerater(terms, layout))  // The header is line 1.
}

// Writes the output that was asked for, and returns this year's totals.
fn write_whole_book(
  options: Options,
  edit policies: Pieces,
  rerater: Rerater,
  ahead: Future?,
) -> Summary {
  out = options.out?.path()
  if ahead is some(later) {
    var totals = Summary()
    output.write(out, add => {
      whole = Forecast.of_book(edit policies, rerater, later)
      add(whole.text())
      totals = whole.totals
    })

    totals
  } else if options.next_book {
    next = NextBook(rerater, options.ages)
    output.write_rows(out, next.header_line(), edit policies, piece => next.rows(piece, rerater))
  } else {
    output.write_rows(out, report.header, edit policies, piece => report.rows(piece, rerater))
  }
}

fn rerate_book(options: Options, years: Years?, terms: Terms) {
  var (policies, rerater) = open_book(options.book, terms)
  ahead = years.map(count => Future(rerater, options.ages, count))
  if options.explain is some(id) {
    out = options.out?.path()
    output.write(
      out,
      add => letter.write_all(id, edit policies, rerater, ahead, add),
    ) catch NoLetters(_) {
      fail Stop.bad_input("{options.book.text()} has no policy \"{id}\"")
    }
  } else {
    totals = write_whole_book(options, edit policies, rerater, ahead)
    io.print_error(([totals.text()] + summary.what_was_dropped(terms.rates)).join("\n"))
  }
}

fn run(options: Options) {
  refuse_clashing_options(options)
  years = options.forecast.map(text => read_years(text))
  terms = read_terms(options)
  refuse_to_overwrite_input(options)
  rerate_book(options, years, terms) catch Mistake(found) { fail in_file(options.book, found) }
}

fn complain(exit_code: u8, message: Str) -> u8 {
  io.report(exit_code, "rerate: {system.unquoted_line(message)}")
}

fn main() -> u8 {
  options = cli.read<Options>("rerate", reject_repeats: true) catch e { return cli.report(e) }
  run(options) catch e {
    return match e {
      Stop(:bad_input(message)) => complain(1, message)
      Stop(:bad_usage(message)) => complain(2, message)
      // The signal ends the program, in place of this code.
      io.Error { reason: :canceled, .. } => 2
      io.Error(error) => complain(2, "{error}")
      ReaderLeft(_) => 141  // as if by SIGPIPE
    }
  }

  0
}
