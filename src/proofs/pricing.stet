// Why the searches and the floats in pricing.stet give the prices of formulas.stet.
part of pricing

// Searching

spec fn Search.is_of(self, source: Table, column: Size) -> Bool {
  @column == column and @size == source.bands.size and every slot in 0..max_bands {
    if slot < source.bands.size {
      @lows[slot] == source.bands[slot].low and @highs[slot] == source.bands[slot].high
    } else {
      @lows[slot] == i32.max_value() and @highs[slot] == 0
    }
  }
}

// Where one lane is after some levels of the search.
spec fn Search.slot_after(self, levels: Int, value: i32) -> u32 {
  require 0 <= levels <= 4
  claim result < 16

  if levels == 0 { return 0 }
  slot = @slot_after(levels - 1, value)
  step = u32(8) >> (levels - 1)
  if Int(step) < @size and value >= @lows[Int(slot | step)] { slot | step } else { slot }
}

spec fn Search.slot(self, value: i32) -> Int {
  claim 0 <= result < max_bands

  Int(@slot_after(4, value))
}

spec fn Search.finds(self, value: i32) -> Bool { @lows[0] <= value <= @highs[@slot(value)] }

// Each level halves the slots that could hold the value.
proof fn search_narrows(search: Search, levels: Int, value: i32) {
  require 0 <= levels <= 4

  spec slot = Int(search.slot_after(levels, value))
  spec width = 16 >> levels
  claim slot % width == 0
  claim slot == 0 or search.lows[slot] <= value
  claim slot + width >= min(search.size, max_bands) or value < search.lows[slot + width]

  if levels > 0 {
    search_narrows(search, levels - 1, value)
    spec before = search.slot_after(levels - 1, value)
    prove Int(before | (u32(8) >> (levels - 1))) == before + width
  }
}

// The search finds the one band that holds a value, and says so if there's none.
proof fn search_is_exact(search: Search, source: Table, value: i32) {
  require search.is_of(source, search.column)

  spec slot = search.slot(value)
  claim search.finds(value) == (source.factor_for(value) is not none)
  claim if search.finds(value) {
    slot < source.bands.size and source.factor_for(value) == source.bands[slot].factor
  }

  search_narrows(search, 4, value)

  // The bands rise and don't overlap, so any band that holds the value is the one that was reached.
  prove every at in 0..source.bands.size {
    if source.bands[at].low <= value <= source.bands[at].high { at == slot }
  }
}

// Multiplying

proof fn product_is_exact(x: F64, cents: Int, factor: Factor) {
  require 0 <= cents <= max_premium, x == F64(cents)

  spec exact = times(cents, factor)
  claim if exact <= max_premium { multiply(x, multiplier(factor)) == F64(exact) }
  claim if exact > max_premium { multiply(x, multiplier(factor)) > F64(max_premium) }

  if exact <= max_premium + 1 {
    // On the largest prices, the prover's bound on the error only just fits on each side of
    // `half_up`. So a change to that or to `multiplier` may lose this proof and still be right.
    floor_is(x.mul_add(multiplier(factor), half_up), exact)
  } else {
    product_is_too_large(x, cents, factor, exact)
  }
}

proof fn product_is_too_large(x: F64, cents: Int, factor: Factor, exact: Int) {
  require 1 <= cents <= max_premium, x == F64(cents)
  require max_premium + 2 <= exact <= 10_000_000_000_000_000
  require exact * one <= cents * factor + 5000 < exact * one + one
  claim multiply(x, multiplier(factor)) > F64(max_premium)

  spec product = x.mul_add(multiplier(factor), half_up)
  prove product >= F64(exact) * 0.999_999_999_999
}

// No policy's price is above this after the first `count` factors.
spec fn highest_after(plan: Plan, count: Int) -> Premium {
  require 0 <= count <= plan.tables.size

  if count == 0 { return plan.base }
  max(
    1,
    min(
      times(highest_after(plan, count - 1), plan.tables[count - 1].highest_factor()),
      max_premium,
    ),
  )
}

spec fn Step.is_for(self, plan: Plan, at: Int) -> Bool {
  require 0 <= at < plan.tables.size

  bands = plan.tables[at].bands
  (every slot in 0..bands.size {
    identical(@multipliers[slot], multiplier(bands[slot].factor))
  })
    and (@may_overflow
      or times(highest_after(plan, at), plan.tables[at].highest_factor()) <= max_premium)
}

// Whether these are the first steps of a formula.
spec fn are_steps_of(steps: [Step], formula: Formula, searches: [Search]) -> Bool {
  steps.size <= formula.columns.size and every at in 0..steps.size {
    steps[at].is_for(formula.plan, at)
      and steps[at].search < searches.size
      and searches[steps[at].search].is_of(formula.plan.tables[at], formula.columns[at])
  }
}

spec fn Recipe.is_for(self, formula: Formula, searches: [Search]) -> Bool {
  @base == F64(formula.plan.base)
    and @steps.size == formula.columns.size
    and are_steps_of(@steps, formula, searches)
}

spec fn Step.product(self, cents: F64, all_slots: [Column<u8>], row: Row) -> F64 {
  slots = all_slots.get(@search) else return 0.0
  multiply(cents, @multipliers[Int(slots[row] & 15)])
}

// What one lane holds after some steps.
spec fn Recipe.lane_after(self, count: Int, all_slots: [Column<u8>], row: Row) -> F64 {
  require 0 <= count <= @steps.size

  if count == 0 { return @base }
  step = @steps[count - 1]
  cents = step.product(@lane_after(count - 1, all_slots, row), all_slots, row)
  if step.may_overflow and cents > F64(max_premium) { 0.0 } else { cents }
}

// Whether a search found a band for the row, and left its slot in `all_slots`.
spec fn is_found(
  searches: [Search],
  number: Int,
  all_slots: [Column<u8>],
  details: [Column<i32>],
  row: Row,
) -> Bool {
  searches.get(number) is some(search)
    and details.get(search.column) is some(column)
    and all_slots.get(number) is some(slots)
    and search.finds(column[row])
    and slots[row] == search.slot(column[row])
}

spec fn is_missed(searches: [Search], number: Int, details: [Column<i32>], row: Row) -> Bool {
  searches.get(number) is some(search)
    and details.get(search.column) is some(column)
    and not search.finds(column[row])
}

proof fn lane_is_exact(
  recipe: Recipe,
  formula: Formula,
  searches: [Search],
  count: Int,
  all_slots: [Column<u8>],
  details: [Column<i32>],
  row: Row,
) {
  require recipe.is_for(formula, searches), 0 <= count <= recipe.steps.size
  require every number in 0..searches.size { is_found(searches, number, all_slots, details, row) }

  spec cents = formula.price_after(count, details, row) else 0
  claim recipe.lane_after(count, all_slots, row) == F64(cents)
  claim cents <= highest_after(formula.plan, count)
  claim every at in 0..count { formula.factor(at, details, row) is not none }

  if count == 0 { return }
  spec at = count - 1
  lane_is_exact(recipe, formula, searches, at, all_slots, details, row)
  spec step = recipe.steps[at]
  spec source = formula.plan.tables[at]
  spec value = details[formula.columns[at]][row]
  search_is_exact(searches[step.search], source, value)
  spec slot = searches[step.search].slot(value)
  spec factor = source.bands[slot].factor
  spec before = formula.price_after(at, details, row) else 0
  times_rises(before, factor, highest_after(formula.plan, at), source.highest_factor())
  step_is_exact(recipe.lane_after(at, all_slots, row), before, factor, step.may_overflow)
}

proof fn step_is_exact(x: F64, cents: Int, factor: Factor, may_overflow: Bool) {
  require 0 <= cents <= max_premium,
    x == F64(cents),
    may_overflow or times(cents, factor) <= max_premium

  spec product = multiply(x, multiplier(factor))
  spec exact = times(cents, factor)
  claim (if may_overflow and product > F64(max_premium) { 0.0 } else { product })
    == F64(if exact <= max_premium { exact } else { 0 })

  product_is_exact(x, cents, factor)
}

proof fn times_rises(cents: Int, factor: Int, more_cents: Int, higher_factor: Int) {
  require 0 <= cents <= more_cents, 0 <= factor <= higher_factor
  claim 0 <= times(cents, factor) <= times(more_cents, higher_factor)
}

proof fn slot_is_in_word(slots: Column<u8>, start: Int, group: Int) {
  require 0 <= start <= batch_size - 8, 0 <= group < 8
  claim Int((slots.load_le64(start) >> (8 * group)) & 15) == Int(slots[start + group] & 15)
}
