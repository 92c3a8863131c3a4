// Ties a batch's floats to the prices that are worked out by hand.
part of rerating

spec fn Rerater.cents_by_hand(self, basis: Basis, batch: Batch, policy: Row) -> Int {
  @formula(basis).table_price(batch.details, policy) else 0
}

proof fn prices_are_by_hand(rerater: Rerater, batch: Batch, prices: PriceList, policy: Row) {
  require prices.is_right(rerater.pricer, batch.details, policy)

  spec is_inside = prices.first_outside[policy] == pricing.all_inside
  claim if not is_inside { rerater.prices_by_hand(batch, policy) is none }
  claim if is_inside {
    prices.cents.size >= Basis.all.size and every basis: Basis {
      prices.cents[Int(basis)][policy] == F64(rerater.cents_by_hand(basis, batch, policy))
    }
  }

  if not is_inside {
    spec need = rerater.pricer.needs[Int(prices.first_outside[policy])]
    spec formula = rerater.pricer.formulas[need.formula]
    formulas.outside_has_no_price(formula, need.at, formula.columns.size, batch.details, policy)
  }
}
