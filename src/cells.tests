fn Cells.rows(self, width: Size) -> List<List<Text>> {
  List.filled_by(@row_count(), row => List.filled_by(width, at => @cell(row, at).utf8_lossy()))
}

test "either line ending, and none after the last row" {
  piece = each("a,1\nb,\n", "a,1\r\nb,\r\n", "a,1\r\nb,\n", "a,1\nb,")
  expect split(piece, 2).rows(2) == [["a", "1"], ["b", ""]]
}

test "quotes and blank lines" {
  cells = split("\"a,\n\"\"b\",1\n\nc,2\n", 2)
  expect cells.rows(2) == [["a,\n\"b", "1"], ["c", "2"]]
  expect cells.lines == [1, 4]
}

test "a malformed row is reported with its line" {
  row = each("b", "b,2,3", "\"b,2", "b\",2", "b\r,2", "b\nc,2,3")
  expect split("a,1\n{row}\n", 2) fails Mistake { line: 2, .. }
  expect split(concat(["a,1\nb,", [0xff], "\n"]), 2) fails Mistake { line: 2, .. }
}

test "the usual pieces take the fast path, across the edges of its blocks" {
  line_end = each("\n", "\r\n")
  for size in 0..140 {
    piece = "é{"x".repeat(size)},1,{line_end},,3{line_end}"
    expect split_simple(piece, 3)?.rows(3) == split_any(piece, 3).rows(3)
  }
}

test "the fast path agrees with the CSV library on every short piece that it accepts" {
  alphabet = ",\n\ra"
  for size in 0..=7 {
    for choice in 0..4.pow(size) {
      piece = List.filled_by(size, at => alphabet[(choice >> (2 * at)) & 3])
      for width in 2..=3 {
        fast = split_simple(piece, width) else continue
        general = split_any(piece, width)
        expect fast.rows(width) == general.rows(width) and fast.lines == general.lines
      }
    }
  }
}
