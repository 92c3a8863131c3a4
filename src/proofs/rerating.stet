// Ties a batch's floats to the prices that are worked out by hand.
part of rerating

spec fn Rerater.cents_by_hand(self, basis: Int, batch: Batch, policy: Row) -> Int {
  require 0 <= basis < 4

  @pricer.quotes[basis].table_price(batch.details, policy) else 0
}

proof fn prices_are_by_hand(rerater: Rerater, batch: Batch, prices: PriceList, policy: Row) {
  require prices.is_right(rerater.pricer, batch.details, policy)

  spec is_inside = prices.first_outside[policy] == pricing.all_inside
  claim if not is_inside { rerater.prices_by_hand(batch, policy) is none }
  claim if is_inside {
    prices.cents.size >= 4
      and prices.cents[0][policy] == F64(rerater.cents_by_hand(0, batch, policy))
      and prices.cents[1][policy] == F64(rerater.cents_by_hand(1, batch, policy))
      and prices.cents[2][policy] == F64(rerater.cents_by_hand(2, batch, policy))
      and prices.cents[3][policy] == F64(rerater.cents_by_hand(3, batch, policy))
  }

  if not is_inside {
    spec need = rerater.pricer.needs[Int(prices.first_outside[policy])]
    spec quote = rerater.pricer.quotes[need.quote]
    quotes.outside_has_no_price(quote, need.at, quote.columns.size, batch.details, policy)
  }
}
