// Finds the cells in any CSV whose rows all have the same number of them. The usual rows are read
// much faster by unquoted.stet.
import csv
import ./mistake { Mistake }

pub type Cells {
  text: List<u8>,      // the cells, without quotes, and with one byte after each
  starts: List<Size>,  // where each cell starts, and then where the next one would
  width: Size,
  pub readonly lines: List<Size>,  // the line of the piece that each row starts on
}

pub inline fn Cells.row_count(self) -> Size { @lines.size }

pub spec fn Cells.text_of(self, row: Size, column: Size) -> [u8] {
  at = row * @width + column
  if at + 1 < @starts.size and @starts[at] < @starts[at + 1] <= @text.size + 1 {
    @text[@starts[at]..@starts[at + 1] - 1]
  } else {
    []
  }
}

pub inline fn Cells.cell(self, row: Size, column: Size) -> [u8] {
  claim result == @text_of(row, column)

  at = row * @width + column
  @text[@starts[at]..@starts[at + 1] - 1]
}

// Returns the first `count` rows, or all of them. A blank line counts as a row.
pub fn first_rows(piece: [u8], count: Size) -> [u8] {
  var end: Size = 0, rows = 0, quotes = 0
  while end < piece.size and rows < count {
    line = piece[end..].cut('\n').0
    if line.has('"') { quotes += line.count(byte => byte == '"') }
    rows += Int(quotes % 2 == 0)
    end = min(end + line.size + 1, piece.size)
  }

  piece[..end]
}

pub fn split(piece: [u8], width: Size) -> Cells {
  var cells = Cells { text: [], starts: [0], width, lines: [] }

  // A blank line 0 keeps the reader from dropping a byte-order mark, which here is part of a cell.
  text = "\n{mistake.as_text(piece)}"
  var reader = csv.reader(text, ',')
  while reader.next() catch error { fail mistake.in_csv(error).counted_from(0) } {
    line = reader.line - 1
    if reader.row.size != width {
      message = "expected {width} cells, but found {reader.row.size}"
      fail Mistake { line, message }
    }

    for cell in reader.row {
      cells.text.extend(cell)
      cells.text.push(',')
      cells.starts.push(cells.text.size)
    }

    cells.lines.push(line)
  }

  cells
}
