// Reads the book of policies into columns. It's CSV, and its columns may come in any order:
//
//   policy,premium,building_age,new:building_age,deductible,requested:deductible
//   H-1,500.00,29,30,500,1000
import csv
import ./cells { Cells }
import ./mistake { Mistake }
import ./money { Premium }
import ./pricing { Details }
import ./rates { Rates }
import ./values { Names, Value }

// The versions of a policy's details, and how their columns' names begin. A change's column may be
// missing or blank, and then the detail is as it was in the version before.
pub table Version | prefix: Str {
  last_year       | ""
  updated         | "new:"
  requested       | "requested:"
}

// Where one detail's versions are in a row.
type DetailColumns { last_year: Size, updated: Size?, requested: Size? }

// Where everything is in a row. Each detail has the name of its table.
pub type Layout { width: Size, id: Size, premium: Size, details: Map<Text, DetailColumns> }

pub fn Layout.from_header(line: [u8], rates: Rates) -> Layout {
  rows = csv.rows(mistake.as_text(line), ',') catch csv.ParseError(e) { fail mistake.in_csv(e) }
  header = rows.first() else fail in_header("expected a header")
  var layout = Layout {
    width: header.size,
    id: required_column(header, "policy"),
    premium: required_column(header, "premium"),
    details: Map(),
  }

  var known: List<Text> = ["policy", "premium"]
  for each in rates.old_plan.tables + rates.new_plan.tables {
    layout.details[each.name] = DetailColumns {
      last_year: required_column(header, each.name),
      updated: header.find(Version.updated.prefix + each.name),
      requested: header.find(Version.requested.prefix + each.name),
    }

    for version in Version.all { known.push(version.prefix + each.name) }
  }

  // If a misspelled column were ignored, so would every request in it be.
  for at, name in header {
    if not known.has(name) { fail in_header("the column \"{name}\" matches no table") }
    if header[..at].has(name) { fail in_header("there are two \"{name}\" columns") }
  }

  layout
}

fn required_column(header: [Text], name: Text) -> Size {
  header.find(name) else fail in_header("there's no \"{name}\" column")
}

fn in_header(message: Str) -> Mistake { Mistake { line: 1, message } }

// Some of the book's policies, which are numbered from 0.
pub type Batch {
  layout: read Layout,
  cells: Cells,
  pub readonly premiums: List<Premium>,
  versions: [Details; 3],
}

// Reads whole rows from after the header. A mistake's line counts from the start of `piece`.
pub fn Batch.read(piece: [u8], layout: Layout, names: Names) -> Batch {
  found = cells.split(piece, layout.width)
  premiums = read_premiums(found, layout)
  size = premiums.size
  var last_year = Details { size, columns: Map() }
  var updated = Details { size, columns: Map() }
  var requested = Details { size, columns: Map() }
  for name, columns in layout.details {
    var column = List<Value>.filled(size, values.unknown)
    read_values(found, columns.last_year, names, edit column)
    last_year.columns[name] = column
    if columns.updated is some(at) { read_values(found, at, names, edit column) }
    updated.columns[name] = column
    if columns.requested is some(at) { read_values(found, at, names, edit column) }
    requested.columns[name] = column
  }

  Batch { layout, cells: found, premiums, versions: [last_year, updated, requested] }
}

fn read_premiums(found: Cells, layout: Layout) -> List<Premium> {
  var premiums = List<Premium>()
  premiums.reserve(found.row_count())
  for row, line in found.lines {
    if found.cell(row, layout.id).is_empty() {
      fail Mistake { line, message: "the policy has no id" }
    }

    premium = money.parse_premium(found.cell(row, layout.premium))
      else fail Mistake { line, message: "the premium must be from 0.01 to 999999999.99" }
    premiums.push(premium)
  }

  premiums
}

// A blank cell leaves its value as it is.
fn read_values(found: Cells, at: Size, names: Names, edit column: [Value]) {
  for row, edit value in column {
    cell = found.cell(row, at)
    if not cell.is_empty() { value = names.value_of(cell) }
  }
}

pub inline fn Batch.size(self) -> Size { @premiums.size }

pub inline fn Batch.id(self, policy: Size) -> [u8] { @cells.cell(policy, @layout.id) }

pub fn Batch.details(self, version: Version) -> read Details { @versions[Int(version)] }

// Returns a detail as the book spells it.
pub fn Batch.spelling(self, policy: Size, name: Str, version: Version) -> Text {
  columns = @layout.details.get(name) else panic("the header has a column for every table")
  newest_first = [
    if version is :requested { columns.requested } else { none },
    if version is :last_year { none } else { columns.updated },
    columns.last_year,
  ]
  for column in newest_first {
    if column is some(at) and not @cells.cell(policy, at).is_empty() {
      return @cells.cell(policy, at).utf8_lossy()
    }
  }

  ""
}
