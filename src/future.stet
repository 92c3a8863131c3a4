// Follows policies into later years. It really writes their rows of each year's book, and renews
// those as it would any others, so there are no second rules for a forecast to get wrong.
import ./book { Batch, Layout }
import ./columns { RowCount }
import ./next_book { NextBook, TooLong }
import ./rates { Rates }
import ./rerating { Rerater, Rerating, Terms }

pub const max_years = 30

// How many years after this renewal.
pub type Years = Int where 1 <= it <= max_years

// Every later book has the same columns as next year's, so one rerater serves them all.
pub type Future {
  pub readonly years: Years,
  from_this_year: NextBook,
  rerater: Rerater,
  from_later_year: NextBook,
}

pub fn Future.new(this_year: Rerater, ages: [Text], years: Years) -> Future {
  from_this_year = NextBook(this_year, ages)
  now = this_year.terms
  terms = Terms { ..now, rates: Rates { ..now.rates, old_plan: now.rates.new_plan } }
  rerater = Rerater(terms, Layout.of(from_this_year.header(), terms.rates))
  Future { years, from_this_year, rerater, from_later_year: NextBook(rerater, ages) }
}

// Calls `work` on each later year's batches of the policies from `first` up to `end`.
// Fails if one of their rows would be too long for a book that's needed.
pub fn Future.follow(
  self,
  this_year: Rerating,
  first: RowCount,
  end: RowCount,
  work: fn(Years, Rerating),
) {
  var rows = List<u8>()
  @from_this_year.write_rows(edit rows, this_year, first, end) catch TooLong { policy } {
    fail next_book.too_long(this_year.batch.line(policy))
  }

  for year in 1..=@years {
    // Long rows take several batches, so this is where each one starts in this year's.
    var start: Size = first
    @rerater.for_each_batch(replace(edit rows, []), later => {
      work(year, later)
      if year < @years {
        @from_later_year.write_rows(edit rows, later, 0, later.batch.size)
      }

      start += later.batch.size
    }) catch TooLong { policy } {
      fail next_book.too_long(this_year.batch.line(start + policy))
    }
  }
}
