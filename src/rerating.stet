// Decides what happens to each policy of a batch: it's renewed, or referred to a person.
import ./book { Batch, Version }
import ./caps { Limits }
import ./pricing { PriceList }
import ./rates { Rates }
import ./renewal { Prices, Renewal }
import ./tables { Plan }

// What the administrator supplies, apart from the book.
pub data Terms { rates: Rates, limits: Limits }

// A referral has no price, only its reason.
pub type Outcome = renewed(Renewal) | referred(Text)

pub type Rerating {
  batch: read Batch,
  terms: read Terms,
  old_rates: PriceList,
  new_rates: PriceList,
  new_details: PriceList,
  full: PriceList,
}

pub fn Rerating.new(batch: Batch, terms: Terms) -> Rerating {
  Rerating {
    batch,
    terms,
    old_rates: pricing.price(terms.rates.old_plan, batch.details(:last_year)),
    new_rates: pricing.price(terms.rates.new_plan, batch.details(:last_year)),
    new_details: pricing.price(terms.rates.new_plan, batch.details(:updated)),
    full: pricing.price(terms.rates.new_plan, batch.details(:requested)),
  }
}

pub inline fn Rerating.outcome(self, policy: Size) -> Outcome {
  prices = @prices(policy) else return :referred(@why_unpriced(policy))
  renewed = renewal.renew(@batch.premiums[policy], prices, @terms.limits)
    else return :referred("the premium would be out of range")
  :renewed(renewed)
}

inline fn Rerating.prices(self, policy: Size) -> Prices? {
  Prices {
    old_rates: try @old_rates.price_of(policy),
    new_rates: try @new_rates.price_of(policy),
    new_details: try @new_details.price_of(policy),
    full: try @full.price_of(policy),
  }
}

// The vector loops only say that there's no price, so this looks for the first cause.
fn Rerating.why_unpriced(self, policy: Size) -> Text {
  if @first_outside(policy, @terms.rates.old_plan, :last_year) is some(detail) {
    return "{detail} is outside the old tables"
  }

  for version in Version.all {
    if @first_outside(policy, @terms.rates.new_plan, version) is some(detail) {
      return "{detail} is outside the new tables"
    }
  }

  "a price from the tables is out of range"
}

// Describes the first of a policy's details that has no factor.
fn Rerating.first_outside(self, policy: Size, plan: Plan, version: Version) -> Text? {
  details = @batch.details(version)
  outside =
    try plan.tables.first_where(each => each.factor_for(details.column(each.name)[policy]) is none)
  "{version.prefix}{outside.name} '{@batch.spelling(policy, outside.name, version)}'"
}
