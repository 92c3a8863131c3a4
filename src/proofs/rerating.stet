// Ties a batch's floats to the prices that are worked out by hand.
part of rerating

spec fn Rerater.cents_by_hand(self, basis: Int, batch: Batch, policy: Row) -> Int {
  require 0 <= basis < 4

  @pricer.quotes[basis].price(batch.details, policy) else 0
}

proof fn prices_are_by_hand(rerater: Rerater, batch: Batch, prices: PriceList, policy: Row) {
  require prices.is_right(rerater.pricer, batch.details, policy)

  spec is_inside = prices.first_outside[policy] == pricing.all_inside
  claim if not is_inside { rerater.prices_by_hand(batch, policy) is none }
  claim if is_inside {
    prices.cents.size >= 4
      and prices.cents[0][policy] == F64(rerater.cents_by_hand(0, batch, policy))
      and prices.cents[1][policy] == F64(rerater.cents_by_hand(1, batch, policy))
      and prices.cents[2][policy] == F64(rerater.cents_by_hand(2, batch, policy))
      and prices.cents[3][policy] == F64(rerater.cents_by_hand(3, batch, policy))
  }

  if not is_inside {
    spec need = rerater.pricer.needs[Int(prices.first_outside[policy])]
    spec quote = rerater.pricer.quotes[need.quote]
    quotes.outside_has_no_price(quote, need.at, quote.columns.size, batch.details, policy)
    cases need.quote
  }
}

proof fn inputs_are_by_hand(
  rerater: Rerater,
  batch: Batch,
  prices: PriceList,
  inputs: Inputs,
  policy: Row,
) {
  require prices.is_right(rerater.pricer, batch.details, policy), prices.cents.size >= 4
  require inputs.first_outside[policy] == prices.first_outside[policy]
  require identical(inputs.old_rates[policy], prices.cents[0][policy])
  require identical(inputs.new_rates[policy], prices.cents[1][policy])
  require identical(inputs.new_details[policy], prices.cents[2][policy])
  require identical(inputs.full[policy], prices.cents[3][policy])
  claim inputs.are_whole(policy)
  claim inputs.prices(policy) == rerater.prices_by_hand(batch, policy)

  prices_are_by_hand(rerater, batch, prices, policy)
  if prices.first_outside[policy] == pricing.all_inside {
    whole_is(inputs.old_rates[policy], rerater.cents_by_hand(0, batch, policy))
    whole_is(inputs.new_rates[policy], rerater.cents_by_hand(1, batch, policy))
    whole_is(inputs.new_details[policy], rerater.cents_by_hand(2, batch, policy))
    whole_is(inputs.full[policy], rerater.cents_by_hand(3, batch, policy))
  }
}
