import system { FakeDisk, FakeStdin }
import tasks
import ./cells
import ./samples

with Fs, Disk, FileInfo, FileControl = FakeDisk.new(), Stdin = FakeStdin.new([])

type Small = Int where 1 <= it <= 12

type Way = file | file_in_turns | pipe

table Row | text: Str                  | id: Str {
  short   | "a,1\n"                    | "a"
  long    | "a rather long id,12345\n" | "a rather long id"
  quoted  | "\"b\"\"\",2\r\n"          | "b\""
  nested  | "\"c,3,\"\"d\"\",4\",5\n"  | "c,3,\"d\",4"
}

fn first_cells(piece: [u8]) -> List<Text> fails Mistake {
  found = cells.split(piece, 2)
  List.filled_by(found.row_count(), row => found.cell(row, 0).utf8_lossy())
}

// Returns the first cell of each row, where the first row is on line 2. A piece that has over
// `most` bytes counts as a mistake.
fn ids_in(rows: [u8], piece_size: PieceSize, way: Way, most: Size = 1 << 30) -> List<Text> {
  text = concat(["id,number\n", rows])
  Fs.files["book"] = text
  file = io.open("book")
  if way is :pipe { Stdin.input = text }
  var input = if way is :pipe { io.stdin() } else { file.reader() }
  _ = input.read_line()

  var book = Pieces(file, input, 2, piece_size)
  if way is not :file_in_turns {
    return book.fold(
      List<Text>(),
      piece => first_cells_within(most, piece),
      (edit all, take found) => all.append(found),
    )
  }

  var ids = List<Text>()
  book.for_each(piece => first_cells_within(most, piece), found => ids.extend(found))
  ids
}

fn first_cells_within(most: Size, piece: [u8]) -> List<Text> fails Mistake {
  if piece.size > most {
    fail Mistake { line: 1, message: "too much was read at once" }
  }

  first_cells(piece)
}

// A reader takes at least 4 KB at a time, so the rows are repeated to need several reads.
fn repeated(rows: [Row]) -> List<Row> {
  if rows.is_empty() { [] } else { List.filled_by(900, at => rows[at % rows.size]) }
}

test "every row comes once and in order, wherever the cuts fall" (
  pattern: List<Row>,
  piece: Small,
  way: Way,
  has_last_newline: Bool,
) {
  rows = repeated(pattern)
  text = rows.map(row => row.text).join("")
  book = if has_last_newline { text[..] } else { text.trim_end() }
  expect ids_in(book, piece * piece, way) == rows.map(row => "{row.id}")
}

test "a mistake's line counts from the start of the file" (
  pattern: List<Row>,
  piece: Small,
  way: Way,
) {
  before = repeated(pattern).map(row => row.text).join("")
  bad = each("c\n", "\"c,3\n", "c\",3\n")
  _ = ids_in("{before}{bad}a,1\n", piece * piece, way) catch Mistake(found) {
    expect found.line == 2 + before.count("\n")
    return
  }

  expect false
}

test "a stray quote is reported without taking in the rest of the file" {
  rows = "a,1\nO\"Brien,2\n" + "a,1\n".repeat(100_000)
  expect ids_in(rows, 500, each(Way.all), most: 200_000) fails Mistake {
    line: 3,
    message: "an unquoted cell contains a quote",
  }
}

type Reading = ids(List<Text>) | mistake(Mistake)
type FewRows = List<Row> where 1 <= it.size <= 8

test "a damaged file is read as it would be whole, and in short pieces" (
  pattern: FewRows,
  place: u8,
  adds_quote: Bool,
  way: Way,
) {
  var rows = concat([repeated(pattern).map(row => row.text).join("").repeat(2)])
  if adds_quote { rows.insert(place, '"') } else { _ = rows.remove(place) }

  whole: Reading = Reading.ids(first_cells(rows)) catch found { :mistake(found.counted_from(2)) }
  in_pieces: Reading = Reading.ids(ids_in(rows, 500, way, most: 5000)) catch Mistake(other) {
    :mistake(other)
  }

  expect in_pieces == whole
}

// What can make a row's id long.
table Filler | text: Str                 | quote: Str {
  letters    | "x"                       | ""
  accents    | "é"                       | ""
  commas     | "x,1"                     | "\""
  lines      | "a line of text, and 1\n" | "\""
  crlf_lines | "\r\n"                    | "\""
  cr_lines   | "x,1\r"                   | "\""
}

// How far a row is past the limit.
table Excess | bytes: Int {
  under      | -1
  at_limit   | 0
  one        | 1
  two        | 2
  three      | 3
  runaway    | 3_000_000
}

table Ending  | text: Str {
  lf          | "\nb,2\n"
  crlf        | "\r\nb,2\n"
  end_of_file | ""
}

type Shift = Int where -2 <= it <= 2

test "a row of up to 1,000,000 bytes is read, and a longer one is refused without reading on" (
  pattern: FewRows,
  filler: Filler,
  excess: Excess,
  ending: Ending,
  shift: Shift,
  way: Way,
) {
  set_time_limit(120s)
  rows = repeated(pattern)
  before = rows.map(row => row.text).join("")
  size = 1_000_000 + excess.bytes - 2 * filler.quote.size - ",1".size
  id = "x".repeat(size % filler.text.size) + filler.text.repeat(size / filler.text.size)
  book = "{before}{filler.quote}{id}{filler.quote},1{ending.text}"

  // The long row starts at a piece's edge, or just beside it.
  found: Reading = Reading.ids(
    ids_in(book, before.size + shift, way, most: 2_100_000)
  ) catch Mistake(other) {
    :mistake(other)
  }

  line = 2 + before.count("\n")
  if filler is :lines | :crlf_lines | :cr_lines {
    expect found == :mistake(Mistake { line, message: samples.unclosed })
  } else if excess.bytes > 0 {
    expect found == :mistake(Mistake { line, message: samples.too_long })
  } else {
    after: List<Text> = if ending is :end_of_file { [] } else { ["b"] }
    expect found == :ids(rows.map(row => "{row.id}") + [id] + after)
  }
}

test "a row can be longer than many reads" {
  id = "x".repeat(50_000)
  expect ids_in("a,1\n{id},2\nb,3\n", 500, each(Way.all)) == ["a", id, "b"]
}

test "a pipe's piece ends with the row that has its last byte" {
  Fs.files["book"] = copy "a,1\nb,2\nc,3\n".bytes
  var input = io.reader("book")
  expect read_rows(edit input, each(5..=8)) == "a,1\nb,2\n".bytes
}

test "a file that gets shorter as it's read isn't taken for a whole book" {
  Fs.files["book"] = copy "a,1\n".repeat(100).bytes
  file = io.open("book")
  input = file.reader()
  io.open_to_write("book").resize(200)
  var book = Pieces(file, input, 1, 50)
  expect book.for_each(first_cells, _ => {}) fails io.Error { reason: :changed, .. }
}

// Returns the ids that are read from a book, which is edited once `turn` pieces have been added.
fn ids_during_edit(
  rows: Str,
  piece_size: PieceSize,
  way: Way,
  turn: Size,
  edit_book: concurrent fn(io.File),
) -> List<Text> {
  Fs.files["book"] = copy rows.bytes
  _ = tasks.sleep(1s)  // An edit gets a later time than the book has.
  file = io.open("book")
  input = file.reader()
  var book = Pieces(file, input, 1, piece_size)
  var found = List<List<Text>>()
  if turn == 0 { edit_book(io.open_to_write("book")) }
  if way is :file {
    found = book.fold(found, first_cells, (edit all, take ids) => {
      all.push(ids)
      if all.size == turn { edit_book(io.open_to_write("book")) }
    })
  } else {
    book.for_each(first_cells, ids => {
      found.push(ids)
      if found.size == turn { edit_book(io.open_to_write("book")) }
    })
  }

  found.flat_map(ids => ids)
}

test "a file that's still being written isn't taken for a whole book" {
  rows = "a,1\n".repeat(100)
  expect ids_during_edit(rows, 8, :file, 1, book => book.add("b,2\n")) fails io.Error {
    reason: :changed,
    ..,
  }
}

test "a file that's written over as it's read isn't taken for one book" {
  (rows, other) = ("a,1\n".repeat(100), "b,2\n".repeat(100))
  expect ids_during_edit(rows, 8, :file, 1, book => book.write_at(0, other)) fails io.Error {
    reason: :changed,
    ..,
  }
}

test "a run that's canceled stops, long before the end of its file" {
  Fs.files["book"] = copy "a,1\n".repeat(1000).bytes
  file = io.open("book")
  input = file.reader()
  var book = Pieces(file, input, 1, 4), count = 0
  expect tasks.cancel_when(
    () => book.for_each(first_cells, _ => {
      count += 1
      _ = tasks.sleep(1ms)
    }),
    () => { _ = tasks.sleep(10ms) },
  ) fails io.Error { reason: :canceled, .. }
  expect count < 500
}

// What another program may do to a book. A place is in 256ths of its size.
type Edit = nothing | add(Row) | add_part_of(Row) | cut(place: u8) | write_over(place: u8, Row)

fn Edit.apply(self, book: io.File) {
  match self {
    :nothing => {}
    :add(row) => book.add(row.text)
    :add_part_of(row) => book.add(row.text[..1])
    :cut(place) => book.resize(book.size() * place / 256)
    :write_over(place, row) => book.write_at(book.size() * place / 256, row.text)
  }
}

test "whatever is done to a book, a run has the rows that it ends up with, or says it changed" (
  pattern: List<Row>,
  piece: Small,
  is_in_turns: Bool,
  turn: u8,
  change: Edit,
) {
  rows = repeated(pattern).first_items(60).map(row => row.text).join("")
  way: Way = if is_in_turns { :file_in_turns } else { :file }
  ids = ids_during_edit(rows, piece.pow(3), way, turn % 4, book => change.apply(book)) catch e {
    // The book had no mistake, so none is to blame.
    expect e is io.Error { reason: :changed, .. } and change != :nothing
    return
  }

  expect ids == first_cells(io.read("book"))
}
