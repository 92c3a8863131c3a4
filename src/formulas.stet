// What a price should be: the method of README.md, in exact whole numbers. The vector loops in
// pricing.stet are proved to give the tables' prices.
import ./columns { Column, Row }
import ./money { Factor, Premium, max_premium, one }
import ./tables { Plan }

// A price to work out. `columns` says where the detail for each of the plan's tables is.
pub data Formula { plan: Plan, columns: List<Size> } where columns.size == plan.tables.size

// The factor that a policy gets from one table, or none if its detail is in none of the bands.
pub spec fn Formula.factor(self, at: Int, details: [Column<i32>], policy: Row) -> Factor? {
  require 0 <= at < @columns.size

  column = try details.get(@columns[at])
  @plan.tables[at].factor_for(column[policy])
}

pub spec fn Formula.covers(self, details: [Column<i32>], policy: Row) -> Bool {
  every at in 0..@columns.size { @factor(at, details, policy) is not none }
}

// Rounds half up to a cent.
pub spec fn times(cents: Int, factor: Int) -> Int { (cents * factor + one / 2) / one }

// The price after the first `count` factors, or none if it has left the range on the way.
pub spec fn Formula.price_after(self, count: Int, details: [Column<i32>], policy: Row) -> Premium? {
  require 0 <= count <= @columns.size

  if count == 0 { return @plan.base }
  before = try @price_after(count - 1, details, policy)
  cents = times(before, try @factor(count - 1, details, policy))
  if 1 <= cents <= max_premium { cents } else { none }
}

pub spec fn Formula.table_price(self, details: [Column<i32>], policy: Row) -> Premium? {
  @price_after(@columns.size, details, policy)
}

// A price that's under the minimum after the last factor becomes the minimum.
pub spec fn Formula.price(self, details: [Column<i32>], policy: Row) -> Premium? {
  cents = try @table_price(details, policy)
  if @plan.minimum is some(minimum) and cents < minimum { minimum } else { cents }
}

// Nobody guesses a price for a detail that's outside a table.
pub proof fn outside_has_no_price(
  formula: Formula,
  at: Int,
  count: Int,
  details: [Column<i32>],
  policy: Row,
) {
  require 0 <= at < count <= formula.columns.size, formula.factor(at, details, policy) is none
  claim formula.price_after(count, details, policy) is none

  if at < count - 1 {
    outside_has_no_price(formula, at, count - 1, details, policy)
  }
}
