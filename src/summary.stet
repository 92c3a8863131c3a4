// Totals for a whole book, or for a part of one.
import masks
import ./columns { Column, batch_size }
import ./money { cents_text }
import ./rates { Rates }
import ./renewal_batch { RenewalBatch }
import ./rerating { CountedOutcome, Rerating }

// Policies that take longer than this to catch up are counted together.
const years_listed = 10

pub type Summary {
  referred: Size = 0,
  old_total: i128 = 0,
  new_total: i128 = 0,

  // Renewed policies, by the years that they need to reach their full price.
  by_years: [Size; years_listed + 1] = [0; years_listed + 1],
  later: Size = 0,
  stuck: Size = 0,
}

pub fn Summary.new() -> Summary { Summary {} }

pub inline fn Summary.add(edit self, outcome: CountedOutcome) {
  :renewed(renewed, years) = outcome else {
    @referred += 1
    return
  }

  @old_total += renewed.old_premium
  @new_total += renewed.new_premium
  match years {
    some(count) if count <= years_listed => @by_years[count] += 1
    some(_) => @later += 1
    none => @stuck += 1
  }
}

pub fn Summary.add_batch(edit self, rerated: Rerating) {
  @add_usual(rerated.renewals)
  for policy in 0..rerated.batch.size {
    if rerated.renewals.usual[policy] == 0 { @add(rerated.counted_outcome(policy)) }
  }
}

pub simd fn Summary.add_usual(edit self, batch: RenewalBatch) {
  // Each policy's kind is 0 if it isn't usual, 1 if it's stuck, and otherwise its years plus 2.
  var kinds = [u8(0); batch_size], old_total: i32 = 0, new_total: i32 = 0
  for k in 0..batch_size {
    is_usual = batch.usual[k] != 0
    old_total +%= if is_usual { batch.amount(:old_premium, k) } else { 0 }
    new_total +%= if is_usual { batch.amount(:new_premium, k) } else { 0 }
    kinds[k] = if is_usual { u8.wrap(min(batch.years[k], years_listed + 1) +% 2) } else { 0 }
  }

  @old_total += old_total
  @new_total += new_total
  @stuck += count_of(kinds, 1)
  for years in 0..=years_listed { @by_years[years] += count_of(kinds, u8(years + 2)) }
  @later += count_of(kinds, years_listed + 3)
}

// A batch's usual premiums can't wrap when they're added up.
expect batch_size * renewal_batch.most_usual <= i32.max_value()

inline fn count_of(kinds: Column<u8>, kind: u8) -> Size {
  var count: Size = 0
  for block in 0..batch_size / 64 {
    count += masks.bitmask_x64(k => kinds[64 * block + k] == kind).count_ones()
  }

  count
}

pub fn Summary.add_all(edit self, other: Summary) {
  @referred += other.referred
  @old_total += other.old_total
  @new_total += other.new_total
  for years, count in other.by_years { @by_years[years] += count }
  @later += other.later
  @stuck += other.stuck
}

pub fn Summary.text(self) -> Text {
  renewed = @by_years.sum() + @later + @stuck
  var lines: List<Text> = [
    "{renewed} renewed, {@referred} referred",
    "Renewed premiums go from {cents_text(@old_total)} to {cents_text(@new_total)} in all",
  ]
  for years, count in @by_years {
    when = if years == 0 { "now" } else { "in {years.with_noun("year", "years")}" }
    if count > 0 { lines.push("At the full price {when}: {count}") }
  }

  if @later > 0 {
    lines.push("At the full price in over {years_listed} years: {@later}")
  }

  if @stuck > 0 { lines.push("Never at the full price: {@stuck}") }
  lines.join("\n")
}

// The lines that end a whole book's summary. A rates file that was cut short looks just like one
// that drops a table on purpose, so its author has to judge.
pub fn what_was_dropped(rates: Rates) -> List<Text> {
  Rates { old_plan, new_plan, .. } = rates
  var lines = old_plan.tables
    .filter(each => new_plan.table_named(each.name) is none)
    .map(each => "The new rates have no table for {each.name}")
  if old_plan.minimum is not none and new_plan.minimum is none {
    lines.push("The new rates have no minimum premium")
  }

  lines
}
