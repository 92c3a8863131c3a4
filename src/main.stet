// The command line, and the files that it names.
import cli
import io
import system
import ./book { Batch, Layout }
import ./caps { Limits }
import ./letter
import ./mistake { Mistake }
import ./money
import ./pieces
import ./rates { Rates }
import ./report
import ./rerating { Terms }
import ./summary { Summary }
import ./tables { Plan }
import ./values { Names }

// Rerates a book of insurance policies, phases in large changes, and explains each new premium.
data Options {
  book: cli.File,       // the policies, as CSV
  old_rates: cli.File,  // last year's factor tables
  new_rates: cli.File,  // this year's factor tables
  max_increase: Text,   // the most that a premium may rise in a year, from 0 to 10000%
  max_decrease: Text,   // the most that a premium may fall in a year, from 0 to 100%
  explain: Text?,       // write a letter about this policy, instead of the CSV
  out: cli.File?,       // save the result here, instead of printing it
}

Options is cli.Cli {
  book as "BOOK",
  old_rates as "--old FILE",
  new_rates as "--new FILE",
  max_increase as "--max-increase PERCENT",
  max_decrease as "--max-decrease PERCENT",
  explain as "--explain POLICY"
}

// Why a run ended early, in words for its user.
type Stop = bad_input(Text) | bad_usage(Text)

fn in_file(file: cli.File, found: Mistake) -> Stop {
  :bad_input("{file.text()}, line {found.line}: {found.message}")
}

fn read_percent(option: Str, text: Str, highest: Int) -> Int {
  if money.parse_percent(text) is some(percent) and percent <= highest { return percent }
  fail Stop.bad_usage(
    "{option} must be from 0 to {highest / 100}%, with at most two decimal places"
  )
}

fn read_plan(file: cli.File, edit names: Names) -> Plan {
  rates.parse_plan(io.read(file.path()), edit names) catch Mistake(found) {
    fail in_file(file, found)
  }
}

fn read_terms(options: Options) -> Terms {
  limits = Limits {
    increase: read_percent("--max-increase", options.max_increase, caps.max_increase),
    decrease: read_percent("--max-decrease", options.max_decrease, caps.max_decrease),
  }

  var names = Names.new()
  old_plan = read_plan(options.old_rates, edit names)
  new_plan = read_plan(options.new_rates, edit names)
  Terms { rates: Rates { old_plan, new_plan, names }, limits }
}

fn refuse_to_overwrite_input(options: Options) {
  out = options.out else return
  for input in [options.book, options.old_rates, options.new_rates] {
    if io.is_same_file(out.path(), input.path()) {
      fail Stop.bad_usage("--out is one of the inputs")
    }
  }
}

// The book, open just after its header.
type OpenBook { input: io.Reader, layout: Layout }

fn OpenBook.new(file: cli.File, terms: Terms) -> OpenBook {
  var input = io.reader(file.path())
  layout = Layout.from_header(input.read_line() else [], terms.rates)
  OpenBook { input, layout }
}

// Calls `work` on every core, and gives its results to `finish` in the book's order.
fn OpenBook.for_each_batch<T: Owned, E>(
  edit self,
  names: Names,
  work: pure fn(Batch) -> T,
  finish: fn(T) fails E,
) {
  layout = @layout
  pieces.for_each(
    edit @input,
    2,  // The header is line 1.
    pieces.Sizes {},
    piece => {
      batch = Batch.read(piece, layout, names)
      work(batch)
    },
    finish,
  )
}

fn renew_book(options: Options, terms: Terms) {
  var policies = OpenBook(options.book, terms), totals = Summary()
  io.save_or_print(options.out?.path(), add => {
    add(report.header)
    policies.for_each_batch(
      terms.rates.names,
      batch => report.rows(batch, terms),
      rows => {
        add(rows.csv)
        totals.add_all(rows.totals)
      },
    )
  })

  io.print_error(totals.text())
}

fn explain_policy(id: Str, options: Options, terms: Terms) {
  var policies = OpenBook(options.book, terms), letters = List<Text>()
  policies.for_each_batch(
    terms.rates.names,
    batch => letter.letters_for(id, batch, terms),
    found => letters.extend(found),
  )
  if letters.is_empty() {
    fail Stop.bad_input("{options.book.text()} has no policy \"{id}\"")
  }

  io.save_or_print(options.out?.path(), add => add(letters.join("\n")))
}

fn run(options: Options) {
  terms = read_terms(options)
  refuse_to_overwrite_input(options)
  match options.explain {
    some(id) => explain_policy(id, options, terms)
    none => renew_book(options, terms)
  } catch Mistake(found) {
    fail in_file(options.book, found)
  }
}

fn complain(exit_code: u8, message: Str) -> u8 {
  io.report(exit_code, "rerate: {system.unquoted_line(message)}")
}

fn main() -> u8 {
  options = cli.read<Options>("rerate") catch e { return cli.report(e) }
  run(options) catch e {
    return match e {
      Stop(:bad_input(message)) => complain(1, message)
      Stop(:bad_usage(message)) => complain(2, message)
      io.Error(error) => complain(2, "{error}")
    }
  }

  0
}
