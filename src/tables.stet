// Factor tables, and the plan that a base price and some tables make up.
import ./money { Factor, Premium }
import ./values { Value }

pub const max_bands = 16

// The values from `low` to `high`, both included. A name or a single number is a band of one.
pub data Band { low: Value, high: Value, factor: Factor } where low <= high

pub type Table { pub readonly name: Text, pub readonly bands: List<Band> }
  claim @bands.size <= max_bands
  // The bands rise and don't overlap, so no value has two factors.
  claim every j in 0..@bands.size {
    every i in 0..j { @bands[i].high < @bands[j].low }
  }

pub type Misfit = overlaps | too_many

pub fn Table.new(name: Str) -> Table { Table { name, bands: [] } }

pub fn Table.add(edit self, band: Band) {
  claim fails
    == (old @bands.size == max_bands
      or (old @bands).any(other => other.low <= band.high and band.low <= other.high))
  claim if succeeds { @bands.has(band) and @bands.size == old @bands.size + 1 }
  claim every other in old @bands { @bands.has(other) }

  at = @bands.find_where(other => band.low <= other.high) else @bands.size
  if at < @bands.size and @bands[at].low <= band.high { fail Misfit.overlaps }
  if @bands.size == max_bands { fail Misfit.too_many }
  @bands.insert(at, band)
}

// Looks up one value, to explain a price. Whole books go through pricing.stet, which is proved to
// find the same factors.
pub fn Table.factor_for(self, value: i32) -> Factor? {
  claim every band in @bands {
    if band.low <= value <= band.high { result == band.factor }
  }

  claim (result is none) == every band in @bands { value < band.low or value > band.high }

  @bands.first_where(band => band.low <= value <= band.high)?.factor
}

pub fn Table.highest_factor(self) -> Factor {
  claim never panics
  claim every band in @bands { band.factor <= result }

  var highest: Factor = 1
  for band in @bands { highest = max(highest, band.factor) }
  highest
}

// The tables are in the order that their factors are applied.
pub data Plan { base: Premium, tables: List<Table>, minimum: Premium? = none }

pub fn Plan.table_named(self, name: Str) -> read Table? {
  @tables.first_where(each => each.name == name)
}

pub fn Plan.table_names(self) -> List<Text> { @tables.map(each => each.name) }
