// Reads a rates file, which is CSV with a base price, perhaps a minimum premium, and a row for each
// band of each table:
//
//   table,value,factor
//   base,,500.00
//   minimum,,100.00
//   building_age,0..9,0.9
//   building_age,10..,1.1
//   district,north,1.05
import csv
import ./lines
import ./mistake { Mistake }
import ./money { Factor, Premium }
import ./tables { Band, Plan, Table }
import ./values { Names, Value }

// Both years' rates, and the names that they mention.
pub data Rates { old_plan: Plan, new_plan: Plan, names: Names }

// Returns the bands that either year has for a table.
pub fn Rates.bands_of(self, name: Str) -> List<Band> {
  (@old_plan.tables + @new_plan.tables)
    .filter(each => each.name == name)
    .flat_map(each => each.bands)
}

table Problem    | message: Str {
  bad_header     | "the header must be table,value,factor"
  bad_base       | "the base price must have no value, and be {money.premium_rule}"
  second_base    | "there's already a base price"
  no_base        | "there's no base price, such as base,,500.00"
  bad_minimum    | "the minimum premium must be {money.premium_rule}"
  second_minimum | "there's already a minimum premium"
  bad_name       | "a table needs a name that has no colon, and isn't policy or premium"
  bad_value      | "the value must be a name, a number of up to 9 digits, or a range like 0..9 or 10.."
  bad_factor     | "the factor must be from 0.0001 to 99999.9999, with at most four decimal places"
  overlap        | "this overlaps an earlier row of its table"
  too_many       | "a table has at most 16 rows"
}

// The tables come in the order that they're first mentioned.
pub fn parse_plan(bytes: [u8], edit names: Names) -> Plan {
  var line = 1
  {
    var reader = csv.named_reader(lines.csv_text(bytes), ',')
    if reader.names != ["table", "value", "factor"] { fail Problem.bad_header }

    var base: Premium? = none, minimum: Premium? = none, found = List<Table>()
    while reader.next() {
      line = reader.line
      [name, value, factor] = reader.row else panic("each row is as long as the header")
      if name == "base" {
        if base is not none { fail Problem.second_base }
        base = parse_base(value, factor)
      } else if name == "minimum" and value.is_empty() {
        if minimum is not none { fail Problem.second_minimum }
        minimum = money.parse_premium(factor) else fail Problem.bad_minimum
      } else {
        add_band(edit found, name, parse_band(value, factor, edit names))
      }
    }

    Plan { base: base else fail Problem.no_base, tables: found, minimum }
  } catch e {
    match e {
      Problem(problem) => fail Mistake { line, message: problem.message }
      csv.ParseError(error) => fail lines.mistake_in_csv(error)
      Mistake(other) => fail other
    }
  }
}

fn parse_base(value: Str, price: Str) -> Premium {
  if not value.is_empty() { fail Problem.bad_base }
  money.parse_premium(price) else fail Problem.bad_base
}

fn parse_band(value: Str, factor: Str, edit names: Names) -> Band {
  (low, high) = parse_range(value, edit names) else fail Problem.bad_value
  if low > high { fail Problem.bad_value }
  Band { low, high, factor: money.parse_factor(factor) else fail Problem.bad_factor }
}

fn parse_range(text: Str, edit names: Names) -> (Value, Value)? {
  (first, rest) = text.cut_text("..")
  if rest is some(last) {
    return (
      try parse_bound(first),
      if last.is_empty() { values.huge } else { try parse_bound(last) },
    )
  }

  if text.is_blank() { return none }
  only = if values.parse_number(text) is none { names.add(text) } else { try parse_bound(text) }
  (only, only)
}

fn parse_bound(text: Str) -> Value? {
  number = try values.parse_number(text)
  if number <= values.max_number { number } else { none }
}

fn add_band(edit found: List<Table>, name: Str, band: Band) {
  // A table's name is also the name of its column in the book.
  if name.is_blank() or name.has(':') or name is "policy" | "premium" { fail Problem.bad_name }

  at = found.find_where(each => each.name == name) else found.size
  if at == found.size { found.push(Table.new(name)) }
  found[at].add(band) catch misfit {
    fail match misfit {
      :overlaps => Problem.overlap
      :too_many => Problem.too_many
    }
  }
}
