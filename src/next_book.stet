// Writes next year's book, which has each policy as this year's renewal leaves it.
import ./ageing
import ./book { Batch, DetailColumns, Version, referral_column }
import ./cells { byte_order_mark, max_row_size }
import ./columns { Row }
import ./mistake { Mistake }
import ./money { Premium }
import ./report { Rows }
import ./rerating { Outcome, Rerater }
import ./summary { Summary }

// One column of next year's book. `was` is where it is in this year's, if that has it.
type Column { name: Text, was: Size?, holds: Holds }

// What a column holds for a policy that's renewed.
type Holds =
  | id
  | premium
  | detail(DetailColumns)
  | next_age(DetailColumns)
  | no_change
  | no_referral

pub type NextBook { columns: List<Column> }

// `ages` names the tables whose details age. Fails if the header would be too long.
pub fn NextBook.new(rerater: Rerater, ages: [Text]) -> NextBook {
  layout = rerater.layout
  var names = copy layout.header
  for each in rerater.terms.rates.new_plan.tables {
    if ages.has(each.name) { names.push_unique(Version.updated.prefix + each.name) }
  }

  names.push_unique(referral_column)
  columns = names.filter_map(name => {
    Column { name, was: layout.header.find(name), holds: try holds_of(name, rerater, ages) }
  })

  next = NextBook { columns }
  if not fits(next.header_line()) { fail too_long(1) }
  next
}

// Returns none for the columns of a table that was dropped.
fn holds_of(column: Text, rerater: Rerater, ages: [Text]) -> Holds? {
  if column == "policy" { return :id }
  if column == "premium" { return :premium }
  if column == referral_column { return :no_referral }

  name = column.cut(':').1 else column
  if rerater.terms.rates.new_plan.table_named(name) is none { return none }
  detail = rerater.layout.details.get(name) else panic("the header has a column for every table")
  if column == name { return :detail(detail) }
  if column == Version.updated.prefix + name and ages.has(name) {
    :next_age(detail)
  } else {
    :no_change
  }
}

pub fn NextBook.header(self) -> List<Text> { @columns.map(column => column.name) }

pub fn NextBook.header_line(self) -> List<u8> {
  var line = List<u8>()
  for at, column in @columns { write_cell(edit line, at, column.name) }
  line.push('\n')
  line
}

// Returns next year's rows for a piece of the book, with this year's totals.
pub fn NextBook.rows(self, piece: [u8], rerater: Rerater) -> Rows {
  var made = Rows { csv: [], totals: Summary() }
  rerater.for_each_batch(piece, rerated => {
    batch = rerated.batch
    made.totals.add_batch(rerated)
    for policy in 0..batch.size {
      if not @write_row(edit made.csv, batch, policy, rerated.outcome(policy)) {
        fail too_long(batch.line(policy))
      }
    }
  })

  made
}

// Returns false if the row is too long for a book.
pub fn NextBook.write_row(
  self,
  edit out: List<u8>,
  batch: Batch,
  policy: Row,
  outcome: Outcome,
) -> Bool {
  start = out.size
  for at, column in @columns {
    match outcome {
      :renewed(it) => column.write_renewed(edit out, at, batch, policy, it.new_premium)
      :referred(reason) => column.write_referred(edit out, at, batch, policy, reason)
    }
  }

  out.push('\n')
  fits(out[start..])
}

inline fn Column.write_renewed(
  self,
  edit out: List<u8>,
  at: Size,
  batch: Batch,
  policy: Row,
  premium: Premium,
) {
  match @holds {
    :id => write_cell(edit out, at, batch.id(policy))
    :premium => write_cell(edit out, at, money.cents_text(premium))
    :detail(detail) => write_cell(edit out, at, batch.latest(policy, detail))
    :next_age(detail) =>
      write_cell(edit out, at, ageing.one_year_older(batch.latest(policy, detail)))
    :no_change | :no_referral => write_cell(edit out, at, "")
  }
}

fn Column.write_referred(
  self,
  edit out: List<u8>,
  at: Size,
  batch: Batch,
  policy: Row,
  reason: Str,
) {
  if @holds is :no_referral { return write_cell(edit out, at, reason) }
  write_cell(edit out, at, if @was is some(column) { batch.cell(policy, column) } else { [] })
}

// Writes the cell that's at this place in its row. Any row may be a book's first, where only quotes
// keep a byte-order mark from being dropped.
inline fn write_cell(edit out: List<u8>, at: Size, cell: [u8]) {
  if at > 0 { out.push(',') }
  if at == 0 and cell.starts_with(byte_order_mark) {
    report.write_quoted(edit out, cell)
  } else {
    report.write_cell(edit out, cell)
  }
}

// The LF that ends a line doesn't count toward its size.
fn fits(line: [u8]) -> Bool { line.size - 1 <= max_row_size }

pub fn too_long(line: Int) -> Mistake {
  limit = max_row_size.with_commas()
  Mistake { line, message: "this row would be too long for a later book, at over {limit} bytes" }
}
