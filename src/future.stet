// Follows policies into later years. It really writes their rows of each year's book, and renews
// those as it would any others, so there are no second rules for a forecast to get wrong.
import ./book { Batch, Layout }
import ./columns { Row, RowCount }
import ./next_book { NextBook }
import ./rates { Rates }
import ./rerating { Outcome, Rerater, Rerating, Terms }

pub const max_years = 30

// How many years after this renewal.
pub type Years = Int where 1 <= it <= max_years

// Every later book has the same columns as next year's, so one rerater serves them all.
pub type Future {
  pub readonly years: Years,
  from_this_year: NextBook,
  rerater: Rerater,
  from_later_year: NextBook,
}

pub fn Future.new(this_year: Rerater, ages: [Text], years: Years) -> Future {
  from_this_year = NextBook(this_year, ages)
  now = this_year.terms
  terms = Terms { ..now, rates: Rates { ..now.rates, old_plan: now.rates.new_plan } }
  rerater = Rerater(terms, Layout.of(from_this_year.header(), terms.rates))
  Future { years, from_this_year, rerater, from_later_year: NextBook(rerater, ages) }
}

// Calls `work` on what happens in each later year to a batch's policies from `first` up to `end`.
// Fails if one of their rows would be too long for a book that's needed.
pub fn Future.follow(
  self,
  this_year: Rerating,
  first: Size,
  end: RowCount,
  work: fn(Years, Rerating, Row, Outcome),
) {
  batch = this_year.batch
  var rows = List<u8>()
  for policy in first..end {
    if not @from_this_year.write_row(edit rows, batch, policy, this_year.outcome(policy)) {
      fail next_book.too_long(batch.line(policy))
    }
  }

  for year in 1..=@years {
    var policy = first
    @rerater.for_each_batch(replace(edit rows, []), later => {
      for row in 0..later.batch.size {
        outcome = later.outcome(row)
        work(year, later, row, outcome)
        if year < @years and not @from_later_year.write_row(edit rows, later.batch, row, outcome) {
          fail next_book.too_long(batch.line(policy))
        }

        policy += 1
      }
    })
  }
}
