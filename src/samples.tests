// Small rates for the tests of several modules, with factors that are easy to work by hand, and
// ways to open a book under any rates.
import /test/cases { Case }
import ./book { Layout }
import ./caps { Limits }
import ./rates { Rates }
import ./rerating { Rerater, Terms }
import ./values { Names }

pub const old_rates = """
  table,value,factor
  base,,500.00
  age,0..29,1
  age,30..99,1.1
  zone,north,1
  zone,south,0.8
  zone,marsh,2
  deductible,500,1
  deductible,1000,0.95
  """

// The marsh is no longer covered, and a deductible of 2000 is new.
pub const new_rates = """
  table,value,factor
  base,,520.00
  age,0..29,1
  age,30..99,1.2
  zone,north,1.25
  zone,south,0.6
  zone,hills,1
  deductible,500,1
  deductible,1000,0.9
  deductible,2000,0.8
  """

pub const header = "policy,premium,age,new:age,zone,deductible,requested:deductible"

pub const usual_limits = Limits { increase: 1000, decrease: 500 }

pub const too_long =
  "this row is too long, at over 1,000,000 bytes, so it may have an unclosed quote"

pub const unclosed = "a quote isn't closed on this line, and a cell can't have a line break"

pub fn rates_from(old_text: Str = old_rates, new_text: Str = new_rates) -> Rates {
  var names = Names.new()
  old_plan = rates.parse_plan(old_text, edit names)
  new_plan = rates.parse_plan(new_text, edit names)
  Rates { old_plan, new_plan, names }
}

// Returns a book's rows, and what rerates them.
pub fn open(
  book_text: Str,
  both: Rates = rates_from(),
  limits: Limits = usual_limits,
) -> (Text, Rerater) {
  (first_line, rows) = book_text.cut('\n')
  (rows else "", Rerater(Terms { rates: both, limits }, Layout.from_header(first_line, both)))
}

// The same for a generated case, with its own limits unless others are given.
pub fn open_case(case: Case, limits: Limits? = none) -> (Text, Rerater) {
  both = rates_from(cases.rates_file(case.terms.old_plan), cases.rates_file(case.terms.new_plan))
  own = Limits { increase: case.terms.max_increase, decrease: case.terms.max_decrease }
  open(case.book_file("\n"), both, limits else own)
}
