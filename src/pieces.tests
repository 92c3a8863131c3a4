import system { FakeDisk }
import ./cells

with Fs, Disk, FileInfo, FileControl = FakeDisk.new()

type Small = Int where 1 <= it <= 12

table Row | text: Str                  | id: Str {
  short   | "a,1\n"                    | "a"
  long    | "a rather long id,12345\n" | "a rather long id"
  quoted  | "\"b\n\"\"\n\",2\r\n"      | "b\n\"\n"
}

// Returns the first cell of each row, where the file's first line is line 2.
fn ids_in(text: Str, sizes: Sizes) -> List<Text> {
  Fs.files["book"] = copy text.bytes
  var input = io.reader("book"), ids = List<Text>()
  for_each(
    edit input,
    2,
    sizes,
    piece => cells.split(piece, 2),
    found => {
      for row in 0..found.row_count() { ids.push(found.cell(row, 0).utf8_lossy()) }
    },
  )

  ids
}

// A reader takes at least 4 KB at a time, so the rows are repeated to need several reads.
fn repeated(rows: [Row]) -> List<Row> {
  if rows.is_empty() { [] } else { List.filled_by(900, at => rows[at % rows.size]) }
}

test "every row comes once and in order, wherever the cuts fall" (
  pattern: List<Row>,
  piece: Small,
  pieces_at_once: Small,
  has_last_newline: Bool,
) {
  rows = repeated(pattern)
  text = rows.map(row => row.text).join("")
  book = if has_last_newline { text[..] } else { text.trim_end() }
  expect ids_in(book, Sizes { piece: piece * piece, pieces_at_once }) == rows.map(row => "{row.id}")
}

test "a mistake's line counts from the start of the file" (pattern: List<Row>, piece: Small) {
  before = repeated(pattern).map(row => row.text).join("")
  bad = each("c\n", "\"c,3\n", "c\",3\n")
  _ = ids_in("{before}{bad}a,1\n", Sizes {
    piece: piece * piece,
    pieces_at_once: 3,
  }) catch Mistake(found) {
    expect found.line == 2 + before.count("\n")
    return
  }

  expect false
}

test "a row can be longer than many reads" {
  id = "x".repeat(50_000)
  expect ids_in("a,1\n{id},2\nb,3\n", Sizes { piece: 8, pieces_at_once: 2 }) == ["a", id, "b"]
}
