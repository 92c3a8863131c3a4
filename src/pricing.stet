// Prices many policies at once, with one policy in each lane of a vector.
import ./money { Premium, max_premium, one }
import ./tables { Plan, Table, max_bands }
import ./values { Value }

const lanes = 16

// The details of `size` policies, with a column for each table.
pub data Details { size: Size, columns: Map<Text, List<Value>> }

pub fn Details.column(self, name: Str) -> [Value] {
  @columns.get(name) else panic("the book's header has a column for every table")
}

// Whole numbers of cents, padded to a multiple of `lanes`. A policy that can't be priced has 0,
// which no later factor can change.
pub type PriceList { cents: List<F64> }

// Returns none if one of the policy's details is outside its table, or if its price went out of
// range after any factor.
pub inline fn PriceList.price_of(self, policy: Size) -> Premium? {
  Premium.of(@cents[policy].to_int() else panic("a price is a whole number of cents"))
}

// Multiplies the base price by each table's factor in turn, and rounds half up to a cent each time.
pub fn price(plan: Plan, details: Details) -> PriceList {
  var cents = List.filled(details.size.round_up(lanes), F64(plan.base))
  for each in plan.tables {
    apply(Lookup.of(each), details.column(each.name), edit cents)
  }

  PriceList { cents }
}

// A table as three vectors. An unused slot begins above every value, so nothing is sorted into it.
type Lookup { lows: [i32; max_bands], highs: [i32; max_bands], factors: [i32; max_bands] }

fn Lookup.of(source: Table) -> Lookup {
  var lookup = Lookup {
    lows: [i32.max_value(); max_bands],
    highs: [0; max_bands],
    factors: [0; max_bands],
  }

  for slot, band in source.bands {
    lookup.lows[slot] = band.low
    lookup.highs[slot] = band.high
    lookup.factors[slot] = i32(band.factor)
  }

  lookup
}

simd fn apply(lookup: Lookup, column: [Value], edit cents: [F64]) {
  require cents.size == column.size.round_up(lanes)

  var at: Size = 0
  while at + lanes <= column.size {
    apply_to_row(lookup, column[at..at + lanes], edit cents[at..at + lanes])
    at += lanes
  }

  if at < column.size {
    var padded: [Value; lanes] = [values.unknown; lanes]
    padded[..column.size - at].copy_from(column[at..])
    apply_to_row(lookup, padded, edit cents[at..at + lanes])
  }
}

inline fn apply_to_row(lookup: Lookup, column: [Value], edit cents: [F64]) {
  require column.size == lanes, cents.size == lanes

  var row = [i32(0); lanes]
  for k in 0..lanes { row[k] = column[k] }

  // A value can only be in the last band that begins at or below it.
  var slots = [i32(0); lanes]
  for slot in 1..max_bands {
    for k in 0..lanes {
      slots[k] = if row[k] >= lookup.lows[slot] { i32(slot) } else { slots[k] }
    }
  }

  // These lookups become shuffles. The mask changes no slot, but spares them a guard.
  var factors = [i32(0); lanes]
  for k in 0..lanes {
    slot = Int(slots[k] & 15)
    high = lookup.highs[slot]
    factor = lookup.factors[slot]
    factors[k] = if (row[k] >= lookup.lows[0]) & (row[k] <= high) { factor } else { 0 }
  }

  for k in 0..lanes { cents[k] = multiply(cents[k], F64(factors[k])) }
}

// Vectors can divide floats but not integers, and these floats are exact. A product whose price is
// in range is below 10^15, and an F64 holds every whole number up to 2^53. The quotient is below
// 2^37, so its error is under 2^-16, which can't carry a fraction of 0.9999 up to the next cent.
inline fn multiply(cents: F64, factor: F64) -> F64 {
  rounded = ((cents * factor + F64(one / 2)) / F64(one)).floor()
  if rounded > F64(max_premium) { 0.0 } else { rounded }
}
