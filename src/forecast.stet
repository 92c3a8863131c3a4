// Adds up what a book will pay in each year, and how far that is from its full prices.
import ./future { Future, Years }
import ./money { cents_text }
import ./pieces { Pieces }
import ./rerating { Outcome, Rerater, Rerating }
import ./summary { Summary }

const header = "year,renewed,referred,premiums,full_prices,below,shortfall,above,excess\n"

// One row of the table. The amounts are those of the renewed policies.
type Year {
  renewed: Size = 0,
  referred: Size = 0,
  premiums: i128 = 0,
  full_prices: i128 = 0,
  below: Size = 0,
  shortfall: i128 = 0,
  above: Size = 0,
  excess: i128 = 0,
}
  claim @premiums + @shortfall - @excess == @full_prices
  claim @below + @above <= @renewed

fn Year.add_batch(edit self, rerated: Rerating) {
  // Every policy is counted once.
  claim @renewed + @referred == old @renewed + old @referred + rerated.batch.size

  for policy in 0..rerated.batch.size { @add(rerated.outcome(policy)) }
}

inline fn Year.add(edit self, outcome: Outcome) {
  // A referral adds to no amount.
  claim if outcome is :referred(_) { self == Year { ..old self, referred: @referred } }

  :renewed(it) = outcome else {
    @referred += 1
    return
  }

  @renewed += 1
  @premiums += it.new_premium
  @full_prices += it.full_price
  if it.new_premium < it.full_price {
    @below += 1
    @shortfall += it.full_price - it.new_premium
  } else if it.new_premium > it.full_price {
    @above += 1
    @excess += it.new_premium - it.full_price
  }
}

fn Year.add_all(edit self, other: Year) {
  @renewed += other.renewed
  @referred += other.referred
  @premiums += other.premiums
  @full_prices += other.full_prices
  @below += other.below
  @shortfall += other.shortfall
  @above += other.above
  @excess += other.excess
}

fn Year.text(self) -> Text {
  "{@renewed},{@referred},{cents_text(@premiums)},{cents_text(@full_prices)},"
    + "{@below},{cents_text(@shortfall)},{@above},{cents_text(@excess)}"
}

// For a whole book, or for a part of one. Year 0 is this renewal, which `totals` is about too.
pub type Forecast { years: List<Year>, pub readonly totals: Summary }

fn Forecast.new(years: Years) -> Forecast {
  Forecast { years: List.filled(years + 1, Year {}), totals: Summary() }
}

pub fn Forecast.of_book(edit book: Pieces, rerater: Rerater, ahead: Future) -> Forecast {
  book.fold(
    Forecast(ahead.years),
    piece => Forecast.of_piece(piece, rerater, ahead),
    (edit whole, take part) => whole.add_all(part),
  )
}

fn Forecast.of_piece(piece: [u8], rerater: Rerater, ahead: Future) -> Forecast {
  var made = Forecast(ahead.years)
  rerater.for_each_batch(piece, rerated => {
    made.totals.add_batch(rerated)
    made.years[0].add_batch(rerated)
    ahead.follow(rerated, 0, rerated.batch.size, (year, later) => made.years[year].add_batch(later))
  })

  made
}

fn Forecast.add_all(edit self, other: Forecast) {
  for number, year in other.years { @years[number].add_all(year) }
  @totals.add_all(other.totals)
}

pub fn Forecast.text(self) -> Text {
  var out: Text = header
  for number, year in @years { out.add("{number},{year.text()}\n") }
  out
}
