// Prices a batch of policies at once, with one policy in each lane of a vector.
import ./columns { Column, Row, batch_size }
import ./money { Factor, Premium, max_premium, one }
import ./tables { Plan, Table, max_bands }

// The work that it takes to price a batch under some plans.
pub type Pricer { searches: List<Search> = [], recipes: List<Recipe> = [] }

// Sorts one column's values into a table's bands. Plans share a search if only their factors
// differ. An unused slot begins above every value, so nothing is sorted into it.
type Search { column: Size, size: Size, lows: [i32; max_bands], highs: [i32; max_bands] }

type Recipe { base: F64, steps: List<Step> }

// `may_overflow` is false if even the highest factors so far leave a price in range.
type Step { search: Size, multipliers: [F64; max_bands], may_overflow: Bool }

pub fn Pricer.new() -> Pricer { Pricer {} }

// Adds a price to work out, where `columns` has the column to use for each of the plan's tables.
// Returns the number of each table's search. New searches are numbered in the order they're added.
pub fn Pricer.add(edit self, plan: Plan, columns: [Size]) -> List<Size> {
  require columns.size == plan.tables.size

  var steps = List<Step>(), highest = F64(plan.base)
  for at, each in plan.tables {
    search = Search.of(each, columns[at])
    number = @searches.find(search) else @searches.size
    if number == @searches.size { @searches.push(search) }

    var multipliers = [0.0; max_bands]
    for slot, band in each.bands { multipliers[slot] = multiplier(band.factor) }
    highest = multiply(highest, multiplier(each.bands.map(band => band.factor).max() else one))
    steps.push(Step { search: number, multipliers, may_overflow: highest > F64(max_premium) })
    highest = min(highest, F64(max_premium))
  }

  numbers = steps.map(step => step.search)
  @recipes.push(Recipe { base: F64(plan.base), steps })
  numbers
}

fn Search.of(source: Table, column: Size) -> Search {
  var search = Search {
    column,
    size: source.bands.size,
    lows: [i32.max_value(); max_bands],
    highs: [0; max_bands],
  }

  for slot, band in source.bands {
    search.lows[slot] = band.low
    search.highs[slot] = band.high
  }

  search
}

// One batch's prices. It's used again for the next batch.
pub type PriceList {
  slots: List<Column<u8>>,  // what each search found

  // The first search that found no band for a policy, or `all_inside`.
  pub readonly first_outside: Column<u32>,

  // Whole numbers of cents, for each plan that was added. A price that went out of range after any
  // factor is 0, which no later factor can change. They mean nothing if a search found no band.
  pub readonly cents: List<Column<F64>>,
}

pub const all_inside = u32.max_value()

pub fn PriceList.new(pricer: Pricer) -> PriceList {
  PriceList {
    slots: List.filled(pricer.searches.size, [u8(0); batch_size]),
    first_outside: [all_inside; batch_size],
    cents: List.filled(pricer.recipes.size, [0.0; batch_size]),
  }
}

// Returns none if one of the policy's details is outside any plan's table, or if this price went
// out of range.
pub inline fn PriceList.price_of(self, plan: Size, policy: Row) -> Premium? {
  if @first_outside[policy] != all_inside { return none }
  Premium.of(@cents[plan][policy].to_int() else panic("a price is a whole number of cents"))
}

// Multiplies each base price by its tables' factors in turn, and rounds half up to a cent each
// time.
pub simd fn PriceList.fill(edit self, pricer: Pricer, details: [Column<i32>]) {
  @first_outside = [all_inside; batch_size]
  for number, search in reverse pricer.searches {
    sort_into_bands(
      search,
      u32(number),
      details[search.column],
      edit @slots[number],
      edit @first_outside,
    )
  }

  for number, recipe in pricer.recipes { follow(recipe, @slots, edit @cents[number]) }
}

// Each step of a search or a price waits for the one before. So these loops take a step in eight
// vectors before they go on to the next, which keeps the processor busy.
inline fn sort_into_bands(
  search: Search,
  number: u32,
  details: Column<i32>,
  edit found: Column<u8>,
  edit first_outside: Column<u32>,
) {
  lows = search.lows
  highs = search.highs

  // A value can only be in the last band that begins at or below it. The lookups become shuffles,
  // and their masks change no slot, but spare them a guard.
  var slots = [[u32(0); 16]; batch_size / 16]
  for level in 0..4 {
    step = u32(8) >> level
    if Int(step) >= search.size { continue }

    var ahead = [i32(0); max_bands]
    for slot in 0..max_bands { ahead[slot] = lows[slot | Int(step)] }
    for group in 0..batch_size / 16 {
      for k in 0..16 {
        slot = slots[group][k]
        slots[group][k] = if details[16 * group + k] >= ahead[Int(slot & 15)] {
          slot | step
        } else {
          slot
        }
      }
    }
  }

  lowest = lows[0]
  for group in 0..batch_size / 16 {
    for k in 0..16 {
      row = 16 * group + k
      slot = slots[group][k] & 15
      found[row] = u8(slot)
      is_inside = (details[row] >= lowest) & (details[row] <= highs[Int(slot)])
      first_outside[row] = if is_inside { first_outside[row] } else { number }
    }
  }
}

// Lane k of group g has the row 8k + g, so that one shift brings a group's slots into its lanes.
inline fn follow(recipe: Recipe, all_slots: [Column<u8>], edit prices: Column<F64>) {
  for first in 0..batch_size by 64 {
    var cents = [[recipe.base; 8]; 8]
    for step in recipe.steps {
      var slots = [u64(0); 8]
      for k in 0..8 { slots[k] = all_slots[step.search].load_le64(first + 8 * k) }
      multipliers = step.multipliers
      for group in 0..8 {
        for k in 0..8 {
          cents[group][k] =
            multiply(cents[group][k], multipliers[Int((slots[k] >> (8 * group)) & 15)])
        }
      }

      if step.may_overflow {
        for group in 0..8 {
          for k in 0..8 {
            cents[group][k] = if cents[group][k] > F64(max_premium) { 0.0 } else { cents[group][k] }
          }
        }
      }
    }

    for group in 0..8 {
      for k in 0..8 { prices[first + 8 * group + k] = cents[k][group] }
    }
  }
}

// Returns a float that's above the factor, by between 5 and 30 parts in 10^17. That lifts a product
// which ends in exactly half a cent, so that it rounds up. A price is below 10^11, so the product
// moves by under 0.00003, which can't lift a fraction of 0.4999 that far.
fn multiplier(factor: Factor) -> F64 { F64(factor) * 0.000_100_000_000_000_000_018 }

// A float from 2^52 to 2^53 has no fraction, so adding this rounds to the nearest cent.
const no_fraction = 4_503_599_627_370_496.0

// `mul_add` adds to the exact product, so there's only one rounding.
inline fn multiply(cents: F64, by: F64) -> F64 { cents.mul_add(by, no_fraction) - no_fraction }
