// Reads the book of policies into columns. It's CSV, and its columns may come in any order:
//
//   policy,premium,building_age,new:building_age,deductible,requested:deductible
//   H-1,500.00,29,30,500,1000
import csv
import ./cells { Cells }
import ./columns { Column, Row, RowCount, batch_size }
import ./lines
import ./mistake { Mistake }
import ./money { Premium }
import ./rates { Rates }
import ./unquoted { Form, Unquoted }
import ./values { Names, Value }

// The versions of a policy's details, and how their columns' names begin. A change's column may be
// missing or blank, and then the detail is as it was in the version before.
pub table Version | prefix: Str {
  last_year       | ""
  updated         | "new:"
  requested       | "requested:"
}

// A policy with anything in this column stays referred, until a person clears it.
pub const referral_column = "referred:reason"

// Where one detail's versions are in a row.
pub data DetailColumns { last_year: Size, updated: Size?, requested: Size? }

// Where everything is in a row. Each detail has the name of its table.
pub type Layout {
  pub readonly header: List<Text>,
  pub readonly id: Size,
  premium: Size,
  referral: Size?,
  pub readonly details: Map<Text, DetailColumns>,
  holds: List<Holds>,
}

// What a column holds.
type Holds = ids | premiums | referrals | details(Form)

pub fn Layout.from_header(line: [u8], rates: Rates) -> Layout {
  rows = csv.rows(lines.csv_text(line), ',') catch csv.ParseError(e) {
    fail lines.mistake_in_csv(e)
  }

  Layout.of(rows.first() else fail in_header("expected a header"), rates)
}

pub fn Layout.of(header: [Text], rates: Rates) -> Layout {
  var layout = Layout {
    header,
    id: required_column(header, "policy"),
    premium: required_column(header, "premium"),
    referral: header.find(referral_column),
    details: Map(),
    holds: [],
  }

  var known: List<Text> = ["policy", "premium", referral_column]
  for each in rates.old_plan.tables + rates.new_plan.tables {
    layout.details[each.name] = DetailColumns {
      last_year: required_column(header, each.name),
      updated: header.find(Version.updated.prefix + each.name),
      requested: header.find(Version.requested.prefix + each.name),
    }

    for version in Version.all { known.push(version.prefix + each.name) }
  }

  // If a misspelled column were ignored, so would every request in it be.
  for at, name in header {
    if not known.has(name) { fail in_header("the column \"{name}\" matches no table") }
    if header[..at].has(name) { fail in_header("there are two \"{name}\" columns") }
    layout.holds.push(match name[..] {
      "policy" => :ids
      "premium" => :premiums
      book.referral_column => :referrals
      else => :details(Form.of(rates.bands_of(name.cut_last(':').1 else name), rates.names, at))
    })
  }

  layout
}

fn required_column(header: [Text], name: Text) -> Size {
  header.find(name) else fail in_header("there's no \"{name}\" column")
}

fn in_header(message: Str) -> Mistake { Mistake { line: 1, message } }

// Returns the column that has this version of a detail, or else the latest version before it.
pub fn Layout.column(self, name: Str, version: Version) -> Size {
  @find_column(name, version) else panic("the header has a column for every table")
}

pub fn Layout.find_column(self, name: Str, version: Version) -> Size? {
  found = try @details.get(name)
  match version {
    :last_year => found.last_year
    :updated => found.updated else found.last_year
    :requested => found.requested else found.updated else found.last_year
  }
}

// Some of the book's policies, which are numbered from 0.
pub type Batch {
  layout: read Layout,
  before: [u8],  // the rows of its piece that come first
  unquoted: Unquoted,
  other_cells: Cells?,  // only if `unquoted` gave up on these rows
  pub readonly size: RowCount,
  pub readonly premiums: Column<Premium>,

  // By their columns in the book. A change that was left blank has the value of the version before.
  pub readonly details: List<Column<i32>>,
}

fn Batch.new(layout: Layout) -> Batch {
  Batch {
    layout,
    before: [],
    unquoted: Unquoted(layout.holds.size),
    other_cells: none,
    size: 0,
    premiums: [1; batch_size],
    details: List<Column<i32>>.filled(layout.holds.size, [values.blank; batch_size]),
  }
}

// Reads whole rows from after the header, and calls `work` on each batch of them. A mistake's line
// counts from the start of `piece`.
pub fn for_each_batch<E>(piece: [u8], layout: Layout, names: Names, work: fn(Batch) fails E) {
  var batch = Batch(layout), start: Size = 0
  while start < piece.size {
    rest = piece[start..]
    batch.before = piece[..start]
    size = batch.read_unquoted(rest, names)
      else (batch.read_any(rest, names) catch found { fail found.counted_from(batch.first_line()) })

    batch.fill_in_changes()
    work(batch)
    start += size
  }
}

// Both readers return the number of bytes that they took from the start of `piece`.
fn Batch.read_unquoted(edit self, piece: [u8], names: Names) -> Size? {
  if not @unquoted.find_rows(piece) { return none }
  for at, holds in reverse @layout.holds {
    is_read = match holds {
      :ids => @unquoted.read_ids(at)
      :premiums => @unquoted.read_premiums(at, edit @premiums)
      :referrals => @unquoted.read_text(at)
      :details(form) => @unquoted.read_details(at, form, names, edit @details[at])
    }

    if not is_read { return none }
  }

  @other_cells = none
  @size = @unquoted.row_count
  @unquoted.size
}

fn Batch.read_any(edit self, piece: [u8], names: Names) -> Size {
  rows = lines.first(piece, batch_size)
  found = cells.split(rows, @layout.holds.size)
  for row, line in found.lines {
    if found.cell(row, @layout.id).is_empty() {
      fail Mistake { line, message: "the policy has no id" }
    }

    @premiums[row] = money.parse_premium(found.cell(row, @layout.premium))
      else fail Mistake { line, message: "the premium must be {money.premium_rule}" }
    for at, holds in @layout.holds {
      if holds is :details(_) { @details[at][row] = names.detail_of(found.cell(row, at)) }
    }
  }

  @size = found.row_count()
  @other_cells = found
  rows.size
}

simd fn Batch.fill_in_changes(edit self) {
  for _, found in @layout.details {
    var before = found.last_year
    for change in [found.updated, found.requested] {
      at = change else continue
      @details.edit_two(before, at, (earlier, later) => {
        for k in 0..batch_size {
          later[k] = if later[k] == values.blank { earlier[k] } else { later[k] }
        }
      })

      before = at
    }
  }
}

fn Batch.first_line(self) -> Int { lines.number_after(@before) }

// Returns the line of the piece that a policy is on. It's slow, so it's only for a mistake.
pub fn Batch.line(self, policy: Row) -> Int {
  @first_line() + if @other_cells is some(found) { found.lines[policy] - 1 } else { policy }
}

pub spec fn Batch.text_of(self, policy: Row, column: Size) -> [u8] {
  if @other_cells is some(found) {
    found.text_of(policy, column)
  } else {
    @unquoted.text_of(policy, column)
  }
}

pub inline fn Batch.cell(self, policy: Row, column: Size) -> [u8] {
  claim result == @text_of(policy, column)

  if @other_cells is some(found) {
    found.cell(policy, column)
  } else {
    @unquoted.cell(policy, column)
  }
}

// Returns none if the CSV library had to read this batch. Otherwise no id needs quotes.
pub inline fn Batch.unquoted_cells(self) -> read Unquoted? {
  if @other_cells is none { @unquoted } else { none }
}

pub inline fn Batch.id(self, policy: Row) -> [u8] { @cell(policy, @layout.id) }

pub inline fn Batch.may_have_referrals(self) -> Bool { @layout.referral is not none }

// The reason for an earlier referral, which is empty if there was none or it has been cleared.
pub spec fn Batch.referral_of(self, policy: Row) -> [u8] {
  if @layout.referral is some(column) { @text_of(policy, column) } else { [] }
}

pub inline fn Batch.referral(self, policy: Row) -> [u8] {
  claim result == @referral_of(policy)

  if @layout.referral is some(column) { @cell(policy, column) } else { [] }
}

pub fn Batch.detail(self, policy: Row, name: Str, version: Version) -> Value {
  @details[@layout.column(name, version)][policy]
}

// A detail as it stands after its changes.
pub spec fn Batch.latest_of(self, policy: Row, detail: DetailColumns) -> [u8] {
  if detail.requested is some(at) and @text_of(policy, at).size > 0 { return @text_of(policy, at) }
  if detail.updated is some(at) and @text_of(policy, at).size > 0 { return @text_of(policy, at) }
  @text_of(policy, detail.last_year)
}

pub inline fn Batch.latest(self, policy: Row, detail: DetailColumns) -> [u8] {
  claim result == @latest_of(policy, detail)

  for change in [detail.requested, detail.updated] {
    cell = @cell(policy, change else continue)
    if not cell.is_empty() { return cell }
  }

  @cell(policy, detail.last_year)
}

// Returns a detail as the book spells it.
pub fn Batch.spelling(self, policy: Row, name: Str, version: Version) -> Text {
  for earlier in reverse Version.all[..Int(version) + 1] {
    cell = @cell(policy, @layout.column(name, earlier))
    if not cell.is_empty() { return cell.utf8_lossy() }
  }

  ""
}
