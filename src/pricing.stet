// Prices a batch of policies at once, with one policy in each lane of a vector.
import ./columns { Column, Row, batch_size }
import ./formulas { Formula, times }
import ./money { Factor, Premium, max_premium, one }
import ./tables { Plan, Table, max_bands }
import ./whole_floats { floor_is }

part proofs/pricing

// The work that it takes to price a batch under some plans.
pub type Pricer {
  pub readonly formulas: List<Formula>,
  searches: List<Search>,
  recipes: List<Recipe>,           // one for each formula
  pub readonly needs: List<Need>,  // what each search was first needed for
}
  claim @recipes.size == @formulas.size and @needs.size == @searches.size
  claim every number in 0..@formulas.size { @recipes[number].is_for(@formulas[number], @searches) }
  claim every number in 0..@needs.size { @needs[number].is_met_by(@searches[number], @formulas) }

// One table of one formula, by their numbers.
pub data Need { formula: Size, at: Size }

spec fn Need.is_met_by(self, search: Search, formulas: [Formula]) -> Bool {
  formulas.get(@formula) is some(formula)
    and @at < formula.columns.size
    and search.is_of(formula.plan.tables[@at], formula.columns[@at])
}

// Sorts one column's values into a table's bands. Plans share a search if only their factors
// differ. An unused slot begins above every value, so nothing is sorted into it.
type Search { column: Size, size: Size, lows: [i32; max_bands], highs: [i32; max_bands] }

type Recipe { base: F64, steps: List<Step> }

// `may_overflow` is false if even the highest factors so far leave a price in range.
type Step { search: Size, multipliers: [F64; max_bands], may_overflow: Bool }

pub fn Pricer.new(take formulas: List<Formula>) -> Pricer {
  claim identical(result.formulas, formulas)

  var searches = List<Search>(), needs = List<Need>(), recipes = List<Recipe>()
  for number, formula in formulas {
    invariant recipes.size == number and needs.size == searches.size

    var steps = List<Step>(), highest = formula.plan.base
    for at, each in formula.plan.tables {
      invariant steps.size == at and needs.size == searches.size
      invariant highest == highest_after(formula.plan, at)
      invariant are_steps_of(steps, formula, searches)
      invariant every done in 0..number { recipes[done].is_for(formulas[done], searches) }
      invariant every n in 0..needs.size { needs[n].is_met_by(searches[n], formulas) }

      search = Search.of(each, formula.columns[at])
      found = searches.find(search) else searches.size
      if found == searches.size {
        searches.push(search)
        needs.push(Need { formula: number, at })
      }

      next = (i128(highest) * each.highest_factor() + one / 2) / one
      step = Step {
        search: found,
        multipliers: multipliers_of(each),
        may_overflow: next > max_premium,
      }

      steps.push(step)
      highest = Int(max(1, min(next, max_premium)))
    }

    recipes.push(Recipe { base: F64(formula.plan.base), steps })
  }

  Pricer { formulas, searches, recipes, needs }
}

fn multipliers_of(source: Table) -> [F64; max_bands] {
  claim every slot in 0..source.bands.size {
    identical(result[slot], multiplier(source.bands[slot].factor))
  }

  var multipliers = [0.0; max_bands]
  for slot, band in source.bands { multipliers[slot] = multiplier(band.factor) }
  multipliers
}

fn Search.of(source: Table, column: Size) -> Search {
  claim result.is_of(source, column)

  var search = Search {
    column,
    size: source.bands.size,
    lows: [i32.max_value(); max_bands],
    highs: [0; max_bands],
  }

  for slot, band in source.bands {
    search.lows[slot] = band.low
    search.highs[slot] = band.high
  }

  search
}

// One batch's prices. It's used again for the next batch.
pub type PriceList {
  slots: List<Column<u8>>,  // what each search found

  // The first search that found no band for a policy, or `all_inside`.
  pub readonly first_outside: Column<u32>,

  // Whole numbers of cents, for each formula. A price that went out of range after any
  // factor is 0, which no later factor can change. They mean nothing if a search found no band.
  pub readonly cents: List<Column<F64>>,
}

pub const all_inside = u32.max_value()

pub fn PriceList.new(pricer: Pricer) -> PriceList {
  PriceList {
    slots: List.filled(pricer.searches.size, [u8(0); batch_size]),
    first_outside: [all_inside; batch_size],
    cents: List.filled(pricer.recipes.size, [0.0; batch_size]),
  }
}

// Returns none if one of the policy's details is outside any plan's table, or if this price went
// out of range.
pub inline fn PriceList.price_of(self, plan: Size, policy: Row) -> Premium? {
  claim if @first_outside[policy] != all_inside { result is none }
  claim every cents in 0..=max_premium {
    if @first_outside[policy] == all_inside and @cents[plan][policy] == F64(cents) {
      result == Premium.of(cents)
    }
  }

  if @first_outside[policy] != all_inside { return none }
  Premium.of(@cents[plan][policy].to_int() else panic("a price is a whole number of cents"))
}

// Whether a policy has each formula's exact price, or else is outside the table that's named.
pub spec fn PriceList.is_right(self, pricer: Pricer, details: [Column<i32>], policy: Row) -> Bool {
  if @first_outside[policy] != all_inside {
    return pricer.needs.get(Int(@first_outside[policy])) is some(need)
      and pricer.formulas[need.formula].factor(need.at, details, policy) is none
  }

  pricer.formulas.size <= @cents.size and every number in 0..pricer.formulas.size {
    pricer.formulas[number].covers(details, policy)
      and @cents[number][policy] == F64(pricer.formulas[number].table_price(details, policy) else 0)
  }
}

// Multiplies each base price by its tables' factors in turn, and rounds half up to a cent each
// time.
pub simd fn PriceList.fill(edit self, pricer: Pricer, details: [Column<i32>]) {
  require pricer.needs.size < all_inside
  claim every policy in 0..batch_size { @is_right(pricer, details, policy) }

  @first_outside = [all_inside; batch_size]
  for number, search in reverse pricer.searches {
    invariant every row in 0..batch_size {
      if @first_outside[row] == all_inside {
        every done in number..pricer.searches.size {
          is_found(pricer.searches, done, @slots, details, row)
        }
      } else {
        is_missed(pricer.searches, Int(@first_outside[row]), details, row)
      }
    }

    sort_into_bands(
      search,
      u32(number),
      details[search.column],
      edit @slots[number],
      edit @first_outside,
    )
  }

  for number, recipe in pricer.recipes {
    invariant number <= @cents.size

    follow(recipe, @slots, edit @cents[number])
  }

  prove every policy in 0..batch_size { @is_right(pricer, details, policy) } by {
    if @first_outside[policy] == all_inside {
      prove every number in 0..pricer.formulas.size {
        pricer.formulas[number].covers(details, policy)
          and @cents[number][policy]
            == F64(pricer.formulas[number].table_price(details, policy) else 0)
      } by {
        spec formula = pricer.formulas[number]
        lane_is_exact(
          pricer.recipes[number],
          formula,
          pricer.searches,
          formula.columns.size,
          @slots,
          details,
          policy,
        )
      }
    } else {
      spec number = Int(@first_outside[policy])
      spec need = pricer.needs[number]
      spec search = pricer.searches[number]
      search_is_exact(
        search,
        pricer.formulas[need.formula].plan.tables[need.at],
        details[search.column][policy],
      )
    }
  }
}

// Each step of a search or a price waits for the one before. So these loops take a step in eight
// vectors before they go on to the next, which keeps the processor busy.
inline fn sort_into_bands(
  search: Search,
  number: u32,
  details: Column<i32>,
  edit found: Column<u8>,
  edit first_outside: Column<u32>,
) {
  claim every row in 0..batch_size {
    found[row] == search.slot(details[row])
      and first_outside[row]
        == if search.finds(details[row]) { (old first_outside)[row] } else { number }
  }

  lows = search.lows
  highs = search.highs

  // A value can only be in the last band that begins at or below it. The lookups become shuffles,
  // and their masks change no slot, but spare them a guard.
  var slots = [[u32(0); 16]; batch_size / 16]
  for level in 0..4 {
    step = u32(8) >> level
    if Int(step) >= search.size { continue }

    var ahead = [i32(0); max_bands]
    for slot in 0..max_bands { ahead[slot] = lows[slot | Int(step)] }
    for group in 0..batch_size / 16 {
      for k in 0..16 {
        invariant every row in 0..batch_size {
          slots[row / 16][row % 16]
            == search.slot_after(level + Int(row < 16 * group + k), details[row])
        }

        slot = slots[group][k]
        prove slot == search.slot_after(level, details[16 * group + k])
        prove (Int(slot & 15) | Int(step)) == Int(slot | step)
        slots[group][k] = if details[16 * group + k] >= ahead[Int(slot & 15)] {
          slot | step
        } else {
          slot
        }
      }
    }
  }

  lowest = lows[0]
  for group in 0..batch_size / 16 {
    invariant every row in 0..16 * group { found[row] == search.slot(details[row]) }
    invariant every row in 0..batch_size {
      first_outside[row]
        == if row >= 16 * group or search.finds(details[row]) {
          (old first_outside)[row]
        } else {
          number
        }
    }

    for k in 0..16 {
      row = 16 * group + k
      slot = slots[group][k] & 15
      found[row] = u8(slot)
      is_inside = (details[row] >= lowest) & (details[row] <= highs[Int(slot)])
      first_outside[row] = if is_inside { first_outside[row] } else { number }
    }
  }
}

// The prices of 64 rows. Lane k of group g has the row 8k + g, so that one shift brings a group's
// slots into its lanes.
type Lanes = [[F64; 8]; 8]

inline fn follow(recipe: Recipe, all_slots: [Column<u8>], edit prices: Column<F64>) {
  claim every row in 0..batch_size {
    identical(prices[row], recipe.lane_after(recipe.steps.size, all_slots, row))
  }

  for half in 0..batch_size / 64 {
    first = 64 * half
    var cents = [[recipe.base; 8]; 8]
    for count, step in recipe.steps {
      invariant every g in 0..8 {
        every j in 0..8 {
          identical(cents[g][j], recipe.lane_after(count, all_slots, first + 8 * j + g))
        }
      }

      multiply_all(edit cents, step, all_slots[step.search], first)
      if step.may_overflow { drop_overflows(edit cents) }
    }

    for group in 0..8 {
      invariant every row in 0..first + 8 * group {
        identical(prices[row], recipe.lane_after(recipe.steps.size, all_slots, row))
      }

      for k in 0..8 { prices[first + 8 * group + k] = cents[k][group] }
    }
  }
}

inline fn multiply_all(edit cents: Lanes, step: Step, found: Column<u8>, first: Size) {
  require first + 64 <= batch_size
  claim every g in 0..8 {
    every j in 0..8 {
      identical(
        cents[g][j],
        multiply((old cents)[g][j], step.multipliers[Int(found[first + 8 * j + g] & 15)]),
      )
    }
  }

  var slots = [u64(0); 8]
  for k in 0..8 { slots[k] = found.load_le64(first + 8 * k) }
  multipliers = step.multipliers
  for group in 0..8 {
    for k in 0..8 {
      invariant every g in 0..8 {
        every j in 0..8 {
          identical(
            cents[g][j],
            if g < group or (g == group and j < k) {
              multiply((old cents)[g][j], multipliers[Int(found[first + 8 * j + g] & 15)])
            } else {
              (old cents)[g][j]
            },
          )
        }
      }

      proof slot_is_in_word(found, first + 8 * k, group)
      cents[group][k] = multiply(cents[group][k], multipliers[Int((slots[k] >> (8 * group)) & 15)])
    }
  }
}

inline fn drop_overflows(edit cents: Lanes) {
  claim every g in 0..8 {
    every j in 0..8 {
      identical(
        cents[g][j],
        if (old cents)[g][j] > F64(max_premium) { 0.0 } else { (old cents)[g][j] },
      )
    }
  }

  for group in 0..8 {
    for k in 0..8 {
      cents[group][k] = if cents[group][k] > F64(max_premium) { 0.0 } else { cents[group][k] }
    }
  }
}

fn multiplier(factor: Factor) -> F64 { F64(factor) * 0.000_1 }

// Half a cent, and half of the least that two products can differ by. A price is below 10^11, so a
// product's error is less than that.
const half_up = 0.500_05

inline fn multiply(cents: F64, by: F64) -> F64 { cents.mul_add(by, half_up).floor() }
