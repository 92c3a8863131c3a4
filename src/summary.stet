// Totals for a whole book, or for a part of one.
import ./money { cents_text }
import ./renewal { Renewal }

// Policies that take longer than this to catch up are counted together.
const years_listed = 10

pub type Summary {
  referred: Size = 0,
  old_total: i128 = 0,
  new_total: i128 = 0,

  // Renewed policies, by the years that they need to reach their full price.
  by_years: [Size; years_listed + 1] = [0; years_listed + 1],
  later: Size = 0,
  stuck: Size = 0,
}

pub fn Summary.new() -> Summary { Summary {} }

pub fn Summary.add_referral(edit self) { @referred += 1 }

pub inline fn Summary.add_renewal(edit self, renewed: Renewal, years: Size?) {
  @old_total += renewed.old_premium
  @new_total += renewed.new_premium
  match years {
    some(count) if count <= years_listed => @by_years[count] += 1
    some(_) => @later += 1
    none => @stuck += 1
  }
}

pub fn Summary.add_all(edit self, other: Summary) {
  @referred += other.referred
  @old_total += other.old_total
  @new_total += other.new_total
  for years, count in other.by_years { @by_years[years] += count }
  @later += other.later
  @stuck += other.stuck
}

pub fn Summary.text(self) -> Text {
  renewed = @by_years.sum() + @later + @stuck
  var lines: List<Text> = [
    "{renewed} renewed, {@referred} referred",
    "Renewed premiums go from {cents_text(@old_total)} to {cents_text(@new_total)} in all",
  ]
  for years, count in @by_years {
    when = if years == 0 { "now" } else { "in {years.with_noun("year", "years")}" }
    if count > 0 { lines.push("At the full price {when}: {count}") }
  }

  if @later > 0 {
    lines.push("At the full price in over {years_listed} years: {@later}")
  }

  if @stuck > 0 { lines.push("Never at the full price: {@stuck}") }
  lines.join("\n")
}
