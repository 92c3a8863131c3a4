// Decides what happens to each policy of a batch: it's renewed, or referred to a person.
import ./basis { Basis }
import ./book { Batch, Layout, Version }
import ./cancel { stop_if_canceled }
import ./caps { Limits }
import ./columns { Row, batch_size }
import ./money { Premium }
import ./pricing { PriceList, Pricer }
import ./quotes { Quote }
import ./rates { Rates }
import ./renewal { Prices, Renewal }
import ./renewals { Inputs, Renewals, TablePrices }
import ./tables { Plan }

part proofs/rerating

// What the administrator supplies, apart from the book.
pub data Terms { rates: Rates, limits: Limits }

// All that can be worked out once for a book, given its header.
pub type Rerater { pub readonly terms: Terms, pub readonly layout: Layout, pricer: Pricer }
  // These spell out what `Basis` should say, so that a slip there would be caught.
  claim @pricer.quotes.size == Basis.all.size
  claim is_quote(@pricer.quotes[Int(Basis.old_rates)], @terms.rates.old_plan, :last_year, @layout)
  claim is_quote(@pricer.quotes[Int(Basis.new_rates)], @terms.rates.new_plan, :last_year, @layout)
  claim is_quote(@pricer.quotes[Int(Basis.new_details)], @terms.rates.new_plan, :updated, @layout)
  claim is_quote(@pricer.quotes[Int(Basis.full)], @terms.rates.new_plan, :requested, @layout)

pub fn Rerater.new(take terms: Terms, take layout: Layout) -> Rerater {
  claim identical(result.terms, terms) and identical(result.layout, layout)

  wanted = Basis.all.map(each => quote_for(each, terms.rates, layout))
  Rerater { terms, layout, pricer: Pricer(wanted) }
}

fn quote_for(basis: Basis, rates: Rates, layout: Layout) -> Quote {
  claim is_quote(result, basis.plan(rates), basis.version, layout)

  plan = basis.plan(rates)
  Quote { plan, columns: plan.tables.map(each => layout.column(each.name, basis.version)) }
}

// Whether a quote is for this plan, and looks each table up in that version of its detail.
spec fn is_quote(quote: Quote, plan: Plan, version: Version, layout: Layout) -> Bool {
  identical(quote.plan, plan) and every at in 0..plan.tables.size {
    layout.find_column(plan.tables[at].name, version) == quote.columns[at]
  }
}

pub spec fn Rerater.quote(self, basis: Basis) -> Quote { @pricer.quotes[Int(basis)] }

// A policy's four prices, worked out by hand from the tables and their minimums.
pub spec fn Rerater.prices_by_hand(self, batch: Batch, policy: Row) -> Prices? {
  Prices {
    old_rates: try @quote(:old_rates).price(batch.details, policy),
    new_rates: try @quote(:new_rates).price(batch.details, policy),
    new_details: try @quote(:new_details).price(batch.details, policy),
    full: try @quote(:full).price(batch.details, policy),
  }
}

// The renewal that a policy should get, or none if it should be referred.
pub spec fn Rerater.by_hand(self, batch: Batch, policy: Row) -> Renewal? {
  if batch.referral_of(policy).size > 0 { return none }
  prices = try @prices_by_hand(batch, policy)
  renewal.renew(batch.premiums[policy], prices, @terms.limits, @terms.rates.new_plan.minimum)
}

// Whether a usual policy's amounts and years are the ones that it should get.
pub spec fn Rerater.agrees_with(self, renewed: Renewals, batch: Batch, policy: Row) -> Bool {
  policy < batch.size
    and @by_hand(batch, policy) is some(it)
    and renewed.has(policy, it)
    and renewed.is_small(policy)
    and renewed.is_counted(policy, @terms.limits)
}

// Calls `work` on each batch of a piece of the book, once its usual policies are renewed.
//
// Each batch looks for a cancel, in this year and in every later one, since a piece can take a
// minute. If the limits are tight, `work` should too, before it counts one policy's years.
pub fn Rerater.for_each_batch<E>(self, piece: [u8], work: fn(Rerating) fails E) {
  var prices = PriceList(@pricer), renewed = Renewals()
  book.for_each_batch(piece, @layout, @terms.rates.names, batch => {
    stop_if_canceled()
    @rerate(batch, edit prices, edit renewed)
    work(Rerating { rerater: self, batch, prices, renewals: renewed })
  })
}

inline fn Rerater.rerate(self, batch: Batch, edit prices: PriceList, edit renewed: Renewals) {
  claim every policy in 0..batch_size { prices.is_right(@pricer, batch.details, policy) }
  claim every policy in 0..batch_size {
    if renewed.usual[policy] != 0 { @agrees_with(renewed, batch, policy) }
  }

  prices.fill(@pricer, batch.details)
  inputs = Inputs {
    size: batch.size,
    premiums: batch.premiums,
    first_outside: prices.first_outside,
    old_rates: @table_prices(:old_rates, prices),
    new_rates: @table_prices(:new_rates, prices),
    new_details: @table_prices(:new_details, prices),
    full: @table_prices(:full, prices),
  }

  renewed.fill(inputs, @terms.limits)
  if not batch.may_have_referrals() { return }
  for policy in 0..batch.size {
    if not batch.referral(policy).is_empty() { renewed.set_aside(policy) }
  }
}

inline fn Rerater.table_prices(self, basis: Basis, prices: PriceList) -> TablePrices {
  TablePrices { cents: prices.cents[Int(basis)], minimum: basis.plan(@terms.rates).minimum }
}

// A batch that has been rerated. Every row, letter and total is written from one of these.
pub type Rerating {
  pub readonly rerater: read Rerater,
  pub readonly batch: read Batch,
  prices: read PriceList,
  pub readonly renewals: read Renewals,
}
  claim every policy in 0..batch_size { @prices.is_right(@rerater.pricer, @batch.details, policy) }
  // A usual policy has the renewal that it would get by hand, and the right number of years.
  claim every policy in 0..batch_size {
    if @renewals.usual[policy] != 0 { @rerater.agrees_with(@renewals, @batch, policy) }
  }

// A referral has no price, only its reason.
pub type Outcome = renewed(Renewal) | referred(Text)

// Works out one policy by itself, whether or not it's a usual one.
pub inline fn Rerating.outcome(self, policy: Row) -> Outcome {
  claim match result {
    :renewed(it) => @rerater.by_hand(@batch, policy) == it
    :referred(reason) => @rerater.by_hand(@batch, policy) is none and @reason(policy) == reason
  }

  minimum = @rerater.terms.rates.new_plan.minimum
  if @batch.referral(policy).is_empty()
      and @prices_of(policy) is some(prices)
      and renewal.renew(@batch.premiums[policy], prices, @rerater.terms.limits, minimum)
        is some(it) {
    return :renewed(it)
  }

  :referred(@reason(policy))
}

// Returns none if the policy lacks any of its four prices.
pub inline fn Rerating.prices_of(self, policy: Row) -> Prices? {
  claim result == @rerater.prices_by_hand(@batch, policy)

  proof prices_are_by_hand(@rerater, @batch, @prices, policy)
  Prices {
    old_rates: try @price(:old_rates, policy),
    new_rates: try @price(:new_rates, policy),
    new_details: try @price(:new_details, policy),
    full: try @price(:full, policy),
  }
}

inline fn Rerating.price(self, basis: Basis, policy: Row) -> Premium? {
  cents = try @table_price(basis, policy)
  max(cents, basis.plan(@rerater.terms.rates).minimum else cents)
}

// A price before it's raised to its minimum.
pub inline fn Rerating.table_price(self, basis: Basis, policy: Row) -> Premium? {
  @prices.price_of(Int(basis), policy)
}

// Why a policy is referred, if it is.
pub fn Rerating.reason(self, policy: Row) -> Text {
  uncleared = @batch.referral(policy)
  if not uncleared.is_empty() { return uncleared.utf8_lossy() }
  if @prices_of(policy) is not none { return "the premium would be out of range" }

  number = @prices.first_outside[policy]
  if number == pricing.all_inside { return "a price from the tables is out of range" }

  need = @rerater.pricer.needs[Int(number)]
  basis = Basis.all[need.quote]
  name = basis.plan(@rerater.terms.rates).tables[need.at].name
  spelling = @batch.spelling(policy, name, basis.version)
  year = if basis.has_old_plan { "old" } else { "new" }
  "{basis.version.prefix}{name} '{spelling}' is outside the {year} tables"
}

// The harms that must never happen. These are worded from the customer's side, about the numbers
// that a usual row is written from. `renewal.renew` has the same claims for the other rows.
pub proof fn usual_rows_keep_the_rules(rerated: Rerating, policy: Row) {
  require rerated.renewals.usual[policy] != 0

  spec row = rerated.renewals
  spec paid = Int(row.amount(:old_premium, policy))
  spec due = Int(row.amount(:new_premium, policy))
  spec requested = row.amount(:requested, policy)
  spec full_price = row.amount(:full_price, policy)

  // What the policy would cost with no cap and no request.
  spec price = paid
    + row.amount(:earlier_caps, policy)
    + row.amount(:rates, policy)
    + row.amount(:details, policy)

  // Whether the same percentage off the capped premium would have gone under the minimum.
  spec minimum = rerated.rerater.terms.rates.new_plan.minimum else 0
  spec is_cut_short = full_price < price and (due - requested) * full_price < minimum * price

  claim paid == rerated.batch.premiums[policy] and row.amount(:change, policy) == due - paid
  claim price + row.amount(:cap, policy) + requested == due
  claim rerated.rerater.terms.limits.allow(paid, due - requested)
  claim min(paid, price) <= due - requested <= max(paid, price)
  claim Int(requested).sign() == (full_price - price).sign()
    or (is_cut_short and requested == 0 and due <= minimum)
  claim requested <= max(full_price - price, 0)
  claim if price < full_price and price < due - requested {
    requested == full_price - price
  } else if is_cut_short {
    due == min(minimum, due - requested)
  } else {
    (due * price - (due - requested) * full_price).abs() < price
  }

  spec prices = rerated.rerater.prices_by_hand(rerated.batch, policy) else never
  spec limits = rerated.rerater.terms.limits
  spec it = renewal.renew(
    rerated.batch.premiums[policy],
    prices,
    limits,
    rerated.rerater.terms.rates.new_plan.minimum,
  ) else never
  prove price == prices.new_details and full_price == prices.full and due == it.new_premium
  prove due - requested == limits.step(it.old_premium, prices.new_details)
}

// Every row and letter has the renewal that `by_hand` gives, so this is about all of them.
pub proof fn minimum_is_kept(rerater: Rerater, batch: Batch, policy: Row) {
  spec minimum = rerater.terms.rates.new_plan.minimum else 0

  // My full price is never under the new minimum.
  claim if rerater.by_hand(batch, policy) is some(it) { it.full_price >= minimum }

  // Nor is my premium, unless the limit on a rise can't get it there. Then it doesn't fall.
  claim if rerater.by_hand(batch, policy) is some(it) and it.new_premium < minimum {
    it.old_premium <= it.new_premium and not rerater.terms.limits.allow(it.old_premium, minimum)
  }
}

// If a detail is in none of its table's bands, the policy is referred, and gets no usual row.
pub proof fn outside_is_referred(rerated: Rerating, policy: Row, basis: Basis, at: Int) {
  spec quote = rerated.rerater.quote(basis)

  require 0 <= at < quote.columns.size, quote.columns[at] < rerated.batch.details.size

  spec value = rerated.batch.details[quote.columns[at]][policy]

  require every band in quote.plan.tables[at].bands { value < band.low or value > band.high }

  claim rerated.renewals.usual[policy] == 0
  claim if rerated.outcome(policy) returns outcome { outcome is :referred(_) }

  quotes.outside_has_no_price(quote, at, quote.columns.size, rerated.batch.details, policy)
}

// While my referral is uncleared, I get no price, and its reason comes ahead of any other.
pub proof fn uncleared_is_referred(rerated: Rerating, policy: Row) {
  spec cell = rerated.batch.referral_of(policy)

  require cell.size > 0

  claim rerated.renewals.usual[policy] == 0
  claim if rerated.outcome(policy) returns outcome {
    outcome is :referred(reason) and reason == cell.utf8_lossy()
  }
}
