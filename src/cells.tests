import ./lines { max_row_size }
import ./samples

fn Cells.rows(self, width: Size) -> List<List<Text>> {
  List.filled_by(@row_count(), row => List.filled_by(width, at => @cell(row, at).utf8_lossy()))
}

test "either line ending, and none after the last row" {
  piece = each("a,1\nb,\n", "a,1\r\nb,\r\n", "a,1\r\nb,\n", "a,1\nb,")
  expect split(piece, 2).rows(2) == [["a", "1"], ["b", ""]]
}

test "quotes and blank lines" {
  cells = split("\"a,\"\"b\",1\n\nc,2\n", 2)
  expect cells.rows(2) == [["a,\"b", "1"], ["c", "2"]]
  expect cells.lines == [1, 3]
}

test "a malformed row is reported with its line" {
  row = each("b", "b,2,3", "\"b,2", "b\",2", "b\r,2", "b\nc,2,3")
  expect split("a,1\n{row}\n", 2) fails Mistake { line: 2, .. }
  expect split(concat(["a,1\nb,", [0xff], "\n"]), 2) fails Mistake { line: 2, .. }
}

fn mistake_in(piece: [u8]) -> Mistake? {
  _ = split(piece, 2) catch found { return found }
  none
}

test "a row that's too long is reported by any mistake that's within the limit" {
  filler = "x".repeat(max_row_size - 1)
  (row, message) = each(
    ("{filler}\rx", "a CR isn't followed by an LF"),
    ("{filler}x\rx", samples.too_long),
    ("{filler}\"x", "an unquoted cell contains a quote"),
    ("{filler}x\"x", samples.too_long),
    ("\"{filler[1..]}\rx\"", samples.unclosed),
    ("\"{filler}\rx\"", samples.too_long),
    ("\"\r{filler}", samples.unclosed),
    ("\"x{filler}", samples.too_long),
  )
  expect mistake_in("a,1\n\n{row},2\n") == Mistake { line: 3, message }
}

test "an unclosed quote is reported, whatever comes after its line" {
  after = each("", "c\",3\n", "\"c\",3\n", "c\n", "x".repeat(max_row_size + 1))
  piece = concat(["a,1\n\"b,2\n", after, [each(u8('c'), 0xff)]])
  expect mistake_in(piece) == Mistake { line: 2, message: samples.unclosed }
}

test "a stray quote is reported at its own line, whatever quotes and rows follow it" {
  rows = "O\"Brien,1\n\"two\nlines\",2\n" + "a,1\n".repeat(max_row_size / 2)
  expect split(rows, 2) fails Mistake { line: 1, message: "an unquoted cell contains a quote" }
}
