// Writes next year's book, which has each policy as this year's renewal leaves it.
import ./ageing
import ./book { Batch, DetailColumns, Version, referral_column }
import ./columns { Row, RowCount, batch_size }
import ./lines { byte_order_mark, max_row_size }
import ./mistake { Mistake }
import ./money { Premium }
import ./report { Rows }
import ./rerating { Rerater, Rerating }
import ./row_text
import ./summary { Summary }

// One column of next year's book. `was` is where it is in this year's, if that has it.
type NextColumn { name: Text, was: Size?, holds: NextCell }

// What a column holds for a policy that's renewed.
type NextCell =
  | id(Size)
  | premium
  | detail(DetailColumns)
  | next_age(DetailColumns)
  | no_change
  | no_referral

pub type NextBook { columns: List<NextColumn> }

// `ages` names the tables whose details age. Fails if the header would be too long.
pub fn NextBook.new(rerater: Rerater, ages: [Text]) -> NextBook {
  layout = rerater.layout
  var names = copy layout.header
  for each in rerater.terms.rates.new_plan.tables {
    if ages.has(each.name) { names.push_unique(Version.updated.prefix + each.name) }
  }

  names.push_unique(referral_column)
  columns = names.filter_map(name => {
    NextColumn { name, was: layout.header.find(name), holds: try holds_of(name, rerater, ages) }
  })

  next = NextBook { columns }
  if next.header_line().size > max_row_size + "\n".size { fail too_long(1) }
  next
}

// Returns none for the columns of a table that was dropped.
fn holds_of(column: Text, rerater: Rerater, ages: [Text]) -> NextCell? {
  if column == "policy" { return :id(rerater.layout.id) }
  if column == "premium" { return :premium }
  if column == referral_column { return :no_referral }

  name = column.cut(':').1 else column
  if rerater.terms.rates.new_plan.table_named(name) is none { return none }
  detail = rerater.layout.details.get(name) else panic("the header has a column for every table")
  if column == name { return :detail(detail) }
  if column == Version.updated.prefix + name and ages.has(name) {
    :next_age(detail)
  } else {
    :no_change
  }
}

pub fn NextBook.header(self) -> List<Text> { @columns.map(column => column.name) }

pub fn NextBook.header_line(self) -> List<u8> {
  var line = List<u8>()
  for at, column in @columns { write_cell(edit line, at, column.name) }
  line.push('\n')
  line
}

// Returns next year's rows for a piece of the book, with this year's totals.
pub fn NextBook.rows(self, piece: [u8], rerater: Rerater) -> Rows {
  var made = Rows { csv: [], totals: Summary() }
  rerater.for_each_batch(piece, rerated => {
    made.totals.add_batch(rerated)
    @write_rows(edit made.csv, rerated, 0, rerated.batch.size) catch TooLong { policy } {
      fail too_long(rerated.batch.line(policy))
    }
  })

  made
}

// What a policy's cell should hold next year.
spec fn NextColumn.text_for(self, rerated: Rerating, policy: Row) -> [u8] {
  batch = rerated.batch
  if rerated.rerater.by_hand(batch, policy) is some(it) {
    return match @holds {
      :id(column) => batch.text_of(policy, column)
      :premium => money.spelled(it.new_premium)
      :detail(detail) => batch.latest_of(policy, detail)
      :next_age(detail) => ageing.next_age(batch.latest_of(policy, detail))
      :no_change | :no_referral => []
    }
  }

  if @holds is :no_referral { return rerated.reason(policy) }
  if @was is some(column) { batch.text_of(policy, column) } else { [] }
}

// How a cell should be written at this place in its row.
spec fn placed(at: Int, cell: [u8]) -> [u8] {
  if at > 0 { return "," + row_text.csv_cell(cell) }
  if appears_at(cell, byte_order_mark, 0) { row_text.quoted(cell) } else { row_text.csv_cell(cell) }
}

// The first `count` cells of a policy's row.
spec fn NextBook.cells_for(self, rerated: Rerating, policy: Row, count: Int) -> [u8] {
  require 0 <= count <= @columns.size

  if count == 0 { return [] }
  at = count - 1
  @cells_for(rerated, policy, at) + placed(at, @columns[at].text_for(rerated, policy))
}

spec fn NextBook.row_for(self, rerated: Rerating, policy: Row) -> [u8] {
  @cells_for(rerated, policy, @columns.size)
}

spec fn NextBook.rows_for(self, rerated: Rerating, first: Size, end: Int) -> [u8] {
  require end <= batch_size

  if end <= first { return [] }
  @rows_for(rerated, first, end - 1) + @row_for(rerated, end - 1) + "\n"
}

// This policy's row wouldn't fit in a book.
pub data TooLong { policy: Row }

// Writes next year's rows for a batch's policies from `first` up to `end`.
pub fn NextBook.write_rows(
  self,
  edit out: List<u8>,
  rerated: Rerating,
  first: RowCount,
  end: RowCount,
) {
  // Each policy gets one row, in order.
  claim if succeeds { out == old out + @rows_for(rerated, first, end) }

  // No row is too long to be read again, and nothing else is refused.
  claim succeeds == every policy in first..end { @row_for(rerated, policy).size <= max_row_size }

  for policy in first..end {
    start = out.size
    @write_row(edit out, rerated, policy)
    if out.size - start > max_row_size { fail TooLong { policy } }
    out.push('\n')
  }
}

fn NextBook.write_row(self, edit out: List<u8>, rerated: Rerating, policy: Row) {
  claim out == old out + @row_for(rerated, policy)

  outcome = rerated.outcome(policy)
  for at, column in @columns {
    invariant out == old out + @cells_for(rerated, policy, at)

    match outcome {
      :renewed(it) => column.write_renewed(edit out, at, rerated.batch, policy, it.new_premium)
      :referred(reason) => column.write_referred(edit out, at, rerated.batch, policy, reason)
    }
  }
}

inline fn NextColumn.write_renewed(
  self,
  edit out: List<u8>,
  at: Size,
  batch: Batch,
  policy: Row,
  premium: Premium,
) {
  match @holds {
    :id(column) => write_cell(edit out, at, batch.cell(policy, column))
    :premium => write_cell(edit out, at, money.cents_text(premium))
    :detail(detail) => write_cell(edit out, at, batch.latest(policy, detail))
    :next_age(detail) =>
      write_cell(edit out, at, ageing.one_year_older(batch.latest(policy, detail)))
    :no_change | :no_referral => write_cell(edit out, at, "")
  }
}

fn NextColumn.write_referred(
  self,
  edit out: List<u8>,
  at: Size,
  batch: Batch,
  policy: Row,
  reason: Str,
) {
  if @holds is :no_referral { return write_cell(edit out, at, reason) }
  write_cell(edit out, at, if @was is some(column) { batch.cell(policy, column) } else { [] })
}

// Writes the cell that's at this place in its row. Any row may be a book's first, where only quotes
// keep a byte-order mark from being dropped.
inline fn write_cell(edit out: List<u8>, at: Size, cell: [u8]) {
  claim out == old out + placed(at, cell)

  if at > 0 { out.push(',') }
  if at == 0 and cell.starts_with(byte_order_mark) {
    report.write_quoted(edit out, cell)
  } else {
    report.write_cell(edit out, cell)
  }
}

pub fn too_long(line: Int) -> Mistake {
  limit = max_row_size.with_commas()
  Mistake { line, message: "this row would be too long for a later book, at over {limit} bytes" }
}
