import sim
import ./samples

fn header_mistake(header: Str) -> Text? {
  _ = Layout.from_header(header, samples.rates_from()) catch found { return found.message }
  none
}

fn Batch.column(self, name: Str, version: Version) -> List<Value> {
  List.filled_by(@size, policy => @detail(policy, name, version))
}

test "each version of a detail falls back on the one before" {
  both = samples.rates_from()
  layout = Layout.from_header("requested:age,zone,age,premium,new:age,deductible,policy", both)
  piece = ",north,1,10,,500,a\n,north,1,20,2,500,b\n3,north,1,30,2,500,c\n3,,,40,,500,d\n"
  var batches = 0
  for_each_batch(piece, layout, both.names, batch => {
    batches += 1
    expect batch.premiums[..batch.size] == [10_00, 20_00, 30_00, 40_00] and batch.id(2) == "c".bytes
    expect batch.column("age", :last_year) == [1, 1, 1, values.blank]
    expect batch.column("age", :updated) == [1, 2, 2, values.blank]
    expect batch.column("age", :requested) == [1, 2, 3, 3]
    expect batch.column("deductible", :requested) == [500, 500, 500, 500]

    spellings =
      Version.all.map(version => List.filled_by(4, at => batch.spelling(at, "age", version)))
    expect spellings == [["1", "1", "1", ""], ["1", "2", "2", ""], ["1", "2", "3", "3"]]
  })

  expect batches == 1
}

test "a header needs each table's column once, and has no others" {
  expect header_mistake(samples.header) is none
  expect header_mistake("referred:reason,{samples.header}") is none
  expect header_mistake("{samples.header},referred:age")
    == `the column "referred:age" matches no table`
  expect header_mistake("") == "expected a header"
  expect header_mistake("policy,age,zone,deductible") == `there's no "premium" column`
  expect header_mistake("policy,premium,new:age,zone,deductible") == `there's no "age" column`
  expect header_mistake("{samples.header},new:age") == `there are two "new:age" columns`
  expect header_mistake("{samples.header},requsted:zone")
    == `the column "requsted:zone" matches no table`
}

test "a policy needs an id and a premium" {
  both = samples.rates_from()
  layout = Layout.from_header(samples.header, both)
  start = each(",500", "b,", "b,0", "b,-5", "b,5.001", "b,1000000000")
  before = each(1, batch_size, batch_size + 1)
  piece = "a,500,1,,north,500,\n".repeat(before) + "{start},1,,north,500,\n"
  var line = 0
  for_each_batch(piece, layout, both.names, _ => {}) catch found { line = found.line }
  expect line == before + 1
}

test "every row is in one batch, whatever is at a batch's edge" {
  both = samples.rates_from()
  layout = Layout.from_header(samples.header, both)
  (written, id) =
    each(("b", "b"), ("\n\nb", "b"), ("\"\"\"b,\"", "\"b,"), ("\u{feff}b", "\u{feff}b"))
  before = each(batch_size - 2..=batch_size + 1)
  rest = ",500,1,,north,500,\n"
  var ids = List<Text>()
  for_each_batch("a{rest}".repeat(before) + "{written}{rest}c{rest}", layout, both.names, batch => {
    for policy in 0..batch.size { ids.push(batch.id(policy).utf8_lossy()) }
  })

  expect ids == List<Text>.filled(before, "a") + [id, "c"]
}

// Each policy's premium, details and cells.
fn Batch.contents(self) -> List<(Int, List<i32>, List<List<u8>>)> {
  List.filled_by(
    @size,
    row => (
      @premiums[row],
      @details.map(column => column[row]),
      List.filled_by(@details.size, at => copy @cell(row, at)),
    ),
  )
}

// Returns false if the fast reader gives up. Otherwise it has to agree with the CSV library.
fn is_read_fast(piece: [u8], header: Str, both: Rates = samples.rates_from()) -> Bool {
  layout = Layout.from_header(header, both)
  var fast = Batch(layout), general = Batch(layout)
  size = fast.read_unquoted(piece, both.names) else return false
  expect general.read_any(piece[..size], both.names) == size
  expect fast.contents() == general.contents()
  true
}

const one_table = "table,value,factor\nbase,,1\nx,1,1"

test "the usual pieces take the fast path, across the edges of its blocks" {
  line_end = each("\n", "\r\n")
  both = samples.rates_from(one_table, one_table)
  for size in 0..140 {
    piece = "é{"x".repeat(size)},1,{line_end}b,2,3{line_end}"
    expect is_read_fast(piece, "policy,premium,x", both)
  }
}

test "the fast path agrees with the CSV library on every short piece that it accepts" {
  set_time_limit(120s)
  alphabet = ",\n\r1"
  both = samples.rates_from(one_table, one_table)
  none_at_all = samples.rates_from("table,value,factor\nbase,,1", "table,value,factor\nbase,,1")
  for (header, rates) in [("policy,premium", none_at_all), ("x,premium,policy", both)] {
    layout = Layout.from_header(header, rates)
    var fast = Batch(layout), general = Batch(layout)
    for size in 0..=7 {
      for choice in 0..4.pow(size) {
        piece = List.filled_by(size, at => alphabet[(choice >> (2 * at)) & 3])
        taken = fast.read_unquoted(piece, rates.names) else continue
        expect general.read_any(piece[..taken], rates.names) == taken
        expect fast.contents() == general.contents()
      }
    }
  }
}

test "a row can't borrow a cell from its neighbor" {
  both = samples.rates_from(one_table, one_table)
  header = each("policy,premium,x", "x,premium,policy", "premium,policy,x")
  piece = each("1,1,1,1\n1,1\n", "1,1\n1,1,1,1\n", "1,1,1,1,1\n\n", "1,1,\r1\n1,1,1\r\n")
  expect not is_read_fast(piece, header, both)
}

test "long rows make smaller batches, and the longest go to the CSV library" {
  both = samples.rates_from(one_table, one_table)
  id = "x".repeat(each(600, 65_466, 65_467, 65_468, 70_000))
  count = 140_000 / id.size
  var sizes = List<Size>()
  layout = Layout.from_header("policy,premium,x", both)
  for_each_batch("{id},1,1\n".repeat(count), layout, both.names, batch => {
    for policy in 0..batch.size { sizes.push(batch.id(policy).size) }
  })

  expect sizes == List<Size>.filled(count, id.size)
}

// Returns digits, with another character among them now and then.
fn any_number() -> Text {
  var text = ""
  for _ in 0..sim.one_of([0, 1, 2, 3, 4, 6, 7, 8, 12]) {
    text.add(
      if Sim.below(20) == 0 { sim.one_of(["/", ":", "é", " ", "."]) } else { "{Sim.below(10)}" }
    )
  }

  text
}

fn any_cell(name: Str) -> Text {
  match name {
    "policy" => "{any_number()}#"
    "referred:reason" => if Sim.below(2) == 0 { "" } else { any_number() }
    "premium" =>
      "{1 + Sim.below(10.pow(Sim.below(9)))}{sim.one_of(["", ".5", ".00", ".07", ".99"])}"
    else => if Sim.below(3) == 0 {
      sim.one_of(["north", "hills", "nort", "anorth"])
    } else {
      any_number()
    }
  }
}

fn any_header() -> List<Str> {
  var names = samples.header.split(',').list()
  if Sim.below(2) == 0 { names.push(referral_column) }
  for at in 1..names.size { names.swap(at, Sim.below(at + 1)) }
  names
}

test "the fast path reads any cells in any order of columns" (rows: u8, has_crlf: Bool) {
  names = any_header()
  var piece = ""
  for _ in 0..=rows {
    piece += names.map(any_cell).join(",") + if has_crlf { "\r\n" } else { "\n" }
  }

  expect is_read_fast(piece, names.join(","))
}

// No proof covers where the fast reader finds the cells, so this tries to mislead it about that.
test "the fast path gives up on damaged rows, or reads them as the CSV library does" (
  rows: u8,
  has_crlf: Bool,
) {
  names = any_header()
  var piece = List<u8>()
  for _ in 0..=rows % 8 {
    piece.extend(names.map(any_cell).join(",") + if has_crlf { "\r\n" } else { "\n" })
  }

  layout = Layout.from_header(names.join(","), samples.rates_from())
  known = samples.rates_from().names
  var fast = Batch(layout), general = Batch(layout)
  for _ in 0..20 {
    // A byte that's moved leaves as many commas and lines as there should be.
    var damaged = copy piece
    marks = List.filled_by(piece.size, at => at).filter(at => piece[at] is ',' | '\n' | '\r')
    moved = damaged.remove(marks[Sim.below(marks.size)])
    stray: u8 = sim.one_of([moved, moved, moved, moved, '"', '\r', 0, 0xc3, 0xff])
    damaged.insert(Sim.below(damaged.size + 1), stray)
    taken = fast.read_unquoted(damaged, known) else continue
    expect general.read_any(damaged[..taken], known) == taken
    expect fast.contents() == general.contents()
  }
}
