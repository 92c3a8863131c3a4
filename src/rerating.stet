// Decides what happens to each policy of a batch: it's renewed, or referred to a person.
//
// A piece of the book can take a minute, so this module looks for a cancel ahead of each slow step:
// a batch, a policy that's picked out, and a long count of years. Its callers don't have to.
import ./basis { Basis }
import ./book { Batch, Layout, Version }
import ./cancel { stop_if_canceled }
import ./caps { Limits }
import ./columns { Row, batch_size }
import ./formulas { Formula }
import ./money { Premium }
import ./pricing { PriceList, Pricer }
import ./rates { Rates }
import ./referral { Cause }
import ./renewal { Prices, Renewal }
import ./renewal_batch { Inputs, RenewalBatch, TablePrices }
import ./tables { Plan }

part proofs/rerating

// What the administrator supplies, apart from the book.
pub data Terms { rates: Rates, limits: Limits }

// All that can be worked out once for a book, given its header.
pub type Rerater { pub readonly terms: Terms, pub readonly layout: Layout, pricer: Pricer }
  claim @pricer.formulas.size == Basis.all.size
  // These don't ask `Basis` for the plan or the version, so that they'd catch a slip there.
  claim is_formula(@formula(:old_rates), @terms.rates.old_plan, :last_year, @layout)
  claim is_formula(@formula(:new_rates), @terms.rates.new_plan, :last_year, @layout)
  claim is_formula(@formula(:new_details), @terms.rates.new_plan, :updated, @layout)
  claim is_formula(@formula(:full), @terms.rates.new_plan, :requested, @layout)

pub fn Rerater.new(take terms: Terms, take layout: Layout) -> Rerater {
  claim identical(result.terms, terms) and identical(result.layout, layout)

  wanted = Basis.all.map(each => formula_for(each, terms.rates, layout))
  Rerater { terms, layout, pricer: Pricer(wanted) }
}

fn formula_for(basis: Basis, rates: Rates, layout: Layout) -> Formula {
  claim is_formula(result, basis.plan(rates), basis.version, layout)

  plan = basis.plan(rates)
  Formula { plan, columns: plan.tables.map(each => layout.column(each.name, basis.version)) }
}

// Whether a formula is for this plan, and looks each table up in that version of its detail.
spec fn is_formula(formula: Formula, plan: Plan, version: Version, layout: Layout) -> Bool {
  identical(formula.plan, plan) and every at in 0..plan.tables.size {
    layout.find_column(plan.tables[at].name, version) == formula.columns[at]
  }
}

pub spec fn Rerater.formula(self, basis: Basis) -> Formula { @pricer.formulas[Int(basis)] }

// A policy's four prices, worked out by hand from the tables and their minimums.
pub spec fn Rerater.prices_by_hand(self, batch: Batch, policy: Row) -> Prices? {
  Prices {
    old_rates: try @formula(:old_rates).price(batch.details, policy),
    new_rates: try @formula(:new_rates).price(batch.details, policy),
    new_details: try @formula(:new_details).price(batch.details, policy),
    full: try @formula(:full).price(batch.details, policy),
  }
}

// The renewal that a policy should get, or none if it should be referred.
pub spec fn Rerater.by_hand(self, batch: Batch, policy: Row) -> Renewal? {
  if batch.referral_of(policy).size > 0 { return none }
  prices = try @prices_by_hand(batch, policy)
  renewal.renew(batch.premiums[policy], prices, @terms.limits, @terms.rates.new_plan.minimum)
}

// Whether a usual policy's amounts and years are the ones that it should get.
pub spec fn Rerater.agrees_with(self, renewed: RenewalBatch, batch: Batch, policy: Row) -> Bool {
  policy < batch.size
    and @by_hand(batch, policy) is some(it)
    and renewed.has(policy, it)
    and renewed.is_small(policy)
    and renewed.is_counted(policy, @terms.limits)
}

// Calls `work` on each batch of a piece of the book, once its usual policies are renewed.
pub fn Rerater.for_each_batch<E>(self, piece: [u8], work: fn(Rerating) fails E) {
  var prices = PriceList(@pricer), renewed = RenewalBatch()
  book.for_each_batch(piece, @layout, @terms.rates.names, batch => {
    stop_if_canceled()
    @rerate(batch, edit prices, edit renewed)
    work(Rerating { rerater: self, batch, prices, renewals: renewed })
  })
}

// Calls `work` on each policy that has this id.
pub fn Rerater.for_each_with_id<E>(self, id: Str, piece: [u8], work: fn(Rerating, Row) fails E) {
  @for_each_batch(piece, rerated => {
    for policy in 0..rerated.batch.size {
      if rerated.batch.id(policy) != id.bytes { continue }
      stop_if_canceled()
      work(rerated, policy)
    }
  })
}

inline fn Rerater.rerate(self, batch: Batch, edit prices: PriceList, edit renewed: RenewalBatch) {
  claim every policy in 0..batch_size { prices.is_right(@pricer, batch.details, policy) }
  claim every policy in 0..batch_size {
    if renewed.usual[policy] != 0 { @agrees_with(renewed, batch, policy) }
  }

  prices.fill(@pricer, batch.details)
  inputs = Inputs {
    size: batch.size,
    premiums: batch.premiums,
    first_outside: prices.first_outside,
    old_rates: @table_prices(:old_rates, prices),
    new_rates: @table_prices(:new_rates, prices),
    new_details: @table_prices(:new_details, prices),
    full: @table_prices(:full, prices),
  }

  renewed.fill(inputs, @terms.limits)
  if not batch.may_have_referrals() { return }
  for policy in 0..batch.size {
    if not batch.referral(policy).is_empty() { renewed.set_aside(policy) }
  }
}

inline fn Rerater.table_prices(self, basis: Basis, prices: PriceList) -> TablePrices {
  TablePrices { cents: prices.cents[Int(basis)], minimum: basis.plan(@terms.rates).minimum }
}

// A batch that has been rerated. Every row, letter and total is written from one of these.
pub type Rerating {
  pub readonly rerater: read Rerater,
  pub readonly batch: read Batch,
  prices: read PriceList,
  pub readonly renewals: read RenewalBatch,
}
  claim every policy in 0..batch_size { @prices.is_right(@rerater.pricer, @batch.details, policy) }
  // A usual policy has the renewal that it would get by hand, and the right number of years.
  claim every policy in 0..batch_size {
    if @renewals.usual[policy] != 0 { @rerater.agrees_with(@renewals, @batch, policy) }
  }

// A referral has no price, only its reason.
pub type Outcome = renewed(Renewal) | referred(Text)

// Works out one policy by itself, whether or not it's a usual one.
pub inline fn Rerating.outcome(self, policy: Row) -> Outcome {
  claim match result {
    :renewed(it) => @rerater.by_hand(@batch, policy) == it
    :referred(reason) => @rerater.by_hand(@batch, policy) is none and @reason(policy) == reason
  }

  minimum = @rerater.terms.rates.new_plan.minimum
  if @batch.referral(policy).is_empty()
      and @prices_of(policy) is some(prices)
      and renewal.renew(@batch.premiums[policy], prices, @rerater.terms.limits, minimum)
        is some(it) {
    return :renewed(it)
  }

  :referred(@reason(policy))
}

// An outcome, with the years that a renewal needs to catch up, or none if it never will.
pub type CountedOutcome = renewed(Renewal, years: Size?) | referred(Text)

pub inline fn Rerating.counted_outcome(self, policy: Row) -> CountedOutcome {
  limits = @rerater.terms.limits
  match take @outcome(policy) {
    :renewed(it) => {
      if limits.are_tight() { stop_if_canceled() }
      :renewed(it, limits.years_to_reach(it.new_premium, it.full_price))
    }
    :referred(reason) => :referred(reason)
  }
}

// Returns none if the policy lacks any of its four prices.
pub inline fn Rerating.prices_of(self, policy: Row) -> Prices? {
  claim result == @rerater.prices_by_hand(@batch, policy)

  proof prices_are_by_hand(@rerater, @batch, @prices, policy)
  Prices {
    old_rates: try @price(:old_rates, policy),
    new_rates: try @price(:new_rates, policy),
    new_details: try @price(:new_details, policy),
    full: try @price(:full, policy),
  }
}

inline fn Rerating.price(self, basis: Basis, policy: Row) -> Premium? {
  cents = try @table_price(basis, policy)
  max(cents, basis.plan(@rerater.terms.rates).minimum else cents)
}

// A price before it's raised to its minimum.
pub inline fn Rerating.table_price(self, basis: Basis, policy: Row) -> Premium? {
  @prices.price_of(Int(basis), policy)
}

// Why a policy is referred, if it is.
pub fn Rerating.reason(self, policy: Row) -> Text {
  @cause(policy).reason(@batch, policy, @rerater.terms.rates)
}

fn Rerating.cause(self, policy: Row) -> Cause {
  if not @batch.referral(policy).is_empty() { return :uncleared }
  if @prices_of(policy) is not none { return :premium_out_of_range }

  number = @prices.first_outside[policy]
  if number == pricing.all_inside { return :price_out_of_range }

  need = @rerater.pricer.needs[Int(number)]
  :outside(Basis.all[need.formula], need.at)
}
