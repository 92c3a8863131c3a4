// Finds the cells in any CSV whose rows are one line each, and all have the same number of them.
// The usual rows are read much faster by unquoted.stet.
import csv
import ./mistake { Mistake }

// In bytes, apart from its line ending. Without a limit, a line that never ends would have the
// rest of the book read into memory.
pub const max_row_size = 1_000_000

// A row that hasn't ended in this many bytes is too long, even if the last two are a CR and an LF.
pub const runaway_size = max_row_size + 3

// It's dropped from before a book's header and its first row.
pub const byte_order_mark = "\u{feff}"

pub type Cells {
  text: List<u8>,      // the cells, without quotes, and with one byte after each
  starts: List<Size>,  // where each cell starts, and then where the next one would
  width: Size,
  pub readonly lines: List<Size>,  // the line of the piece that each row is on
}

pub inline fn Cells.row_count(self) -> Size { @lines.size }

pub spec fn Cells.text_of(self, row: Size, column: Size) -> [u8] {
  at = row * @width + column
  if at + 1 < @starts.size and @starts[at] < @starts[at + 1] <= @text.size + 1 {
    @text[@starts[at]..@starts[at + 1] - 1]
  } else {
    []
  }
}

pub inline fn Cells.cell(self, row: Size, column: Size) -> [u8] {
  claim result == @text_of(row, column)

  at = row * @width + column
  @text[@starts[at]..@starts[at + 1] - 1]
}

// Returns the first `count` lines, or all of them.
pub fn first_lines(piece: [u8], count: Size) -> [u8] {
  var end: Size = 0
  for _ in 0..count {
    end = min(end + piece[end..].find_or_end('\n') + 1, piece.size)
  }

  piece[..end]
}

pub fn split(piece: [u8], width: Size) -> Cells {
  var cells = Cells { text: [], starts: [0], width, lines: [] }
  end = find_long_row(piece) else piece.size

  // A blank line 0 keeps the reader from dropping a byte-order mark, which here is part of a cell.
  text = "\n{mistake.csv_text(piece[..end])}"
  var reader = csv.reader(text, ',')
  while reader.next() catch error { fail mistake.in_csv(error).counted_from(0) } {
    line = reader.line - 1
    if reader.row.size != width {
      message = "expected {width} cells, but found {reader.row.size}"
      fail Mistake { line, message }
    }

    for cell in reader.row {
      cells.text.extend(cell)
      cells.text.push(',')
      cells.starts.push(cells.text.size)
    }

    cells.lines.push(line)
  }

  if end < piece.size {
    fail mistake_in_long_row(piece[end..])
      .counted_from(1 + piece[..end].count(byte => byte == '\n'))
  }

  cells
}

// Returns where the first row that's too long starts.
fn find_long_row(piece: [u8]) -> Size? {
  var start: Size = 0
  while piece.size - start > max_row_size {
    row = first_lines(piece[start..], 1)
    if (row.strip_suffix("\r\n") else row.strip_suffix("\n") else row).size > max_row_size {
      return start
    }

    start += row.size
  }

  none
}

// A CR alone can be why a row doesn't end, so a mistake within the limit comes first. The bytes
// past it aren't looked at, since they may not all have been read, and they may close a quote.
pub fn mistake_in_long_row(row: [u8]) -> Mistake {
  within = row[..max_row_size].trim_partial_char()
  text = mistake.csv_text(within) catch found { return found }
  var reader = csv.reader_with_blank_lines(text, ',')
  _ = reader.next() catch error {
    if error.kind is not :unclosed_quote or text.size < within.size { return mistake.in_csv(error) }
  }

  limit = max_row_size.with_commas()
  Mistake {
    line: 1,
    message: "this row is too long, at over {limit} bytes, so it may have an unclosed quote",
  }
}
