// Decides what happens to each policy of a batch: it's renewed, or referred to a person.
import ./book { Batch, Layout, Version }
import ./caps { Limits }
import ./columns { Row }
import ./pricing { PriceList, Pricer }
import ./quotes { Quote }
import ./rates { Rates }
import ./renewal { Prices, Renewal }
import ./renewals { Inputs, Renewals }

// What the administrator supplies, apart from the book.
pub data Terms { rates: Rates, limits: Limits }

// A policy's four prices, which are the fields of `Prices`.
table Basis   | version: Version | year: Str {
  old_rates   | :last_year       | "old"
  new_rates   | :last_year       | "new"
  new_details | :updated         | "new"
  full        | :requested       | "new"
}

// All that can be worked out once for a book, given its header.
pub type Rerater { pub readonly terms: Terms, pub readonly layout: Layout, pricer: Pricer }

pub fn Rerater.new(take terms: Terms, take layout: Layout) -> Rerater {
  quotes = Basis.all.map(basis => {
    plan = if basis is :old_rates { terms.rates.old_plan } else { terms.rates.new_plan }
    Quote { plan, columns: plan.tables.map(each => layout.column(each.name, basis.version)) }
  })

  Rerater { terms, layout, pricer: Pricer(quotes) }
}

// Calls `work` on each batch of a piece of the book, once its usual policies are renewed.
pub fn Rerater.for_each_batch(self, piece: [u8], work: fn(Rerating)) {
  var prices = PriceList(@pricer), renewed = Renewals()
  book.for_each_batch(piece, @layout, @terms.rates.names, batch => {
    prices.fill(@pricer, batch.details)
    inputs = Inputs {
      size: batch.size,
      premiums: batch.premiums,
      first_outside: prices.first_outside,
      old_rates: prices.cents[Int(Basis.old_rates)],
      new_rates: prices.cents[Int(Basis.new_rates)],
      new_details: prices.cents[Int(Basis.new_details)],
      full: prices.cents[Int(Basis.full)],
    }

    renewed.fill(inputs, @terms.limits)
    work(Rerating { rerater: self, batch, prices, renewals: renewed })
  })
}

pub type Rerating {
  rerater: read Rerater,
  pub readonly batch: read Batch,
  prices: read PriceList,
  pub readonly renewals: read Renewals,
}

// A referral has no price, only its reason.
pub type Outcome = renewed(Renewal) | referred(Text)

// Works out one policy by itself, whether or not it's a usual one.
pub inline fn Rerating.outcome(self, policy: Row) -> Outcome {
  prices = @prices_of(policy) else return :referred(@why_unpriced(policy))
  renewed = renewal.renew(@batch.premiums[policy], prices, @rerater.terms.limits)
    else return :referred("the premium would be out of range")
  :renewed(renewed)
}

inline fn Rerating.prices_of(self, policy: Row) -> Prices? {
  Prices {
    old_rates: try @prices.price_of(Int(Basis.old_rates), policy),
    new_rates: try @prices.price_of(Int(Basis.new_rates), policy),
    new_details: try @prices.price_of(Int(Basis.new_details), policy),
    full: try @prices.price_of(Int(Basis.full), policy),
  }
}

fn Rerating.why_unpriced(self, policy: Row) -> Text {
  number = @prices.first_outside[policy]
  if number == pricing.all_inside { return "a price from the tables is out of range" }

  need = @rerater.pricer.needs[Int(number)]
  basis = Basis.all[need.quote]
  name = @rerater.pricer.quotes[need.quote].plan.tables[need.at].name
  spelling = @batch.spelling(policy, name, basis.version)
  "{basis.version.prefix}{name} '{spelling}' is outside the {basis.year} tables"
}
