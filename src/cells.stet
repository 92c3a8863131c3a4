// Finds the cells in any CSV whose rows are one line each, and all have the same number of them.
// The usual rows are read much faster by unquoted.stet.
import ./lines
import ./mistake { Mistake }

pub type Cells {
  text: List<u8>,      // the cells, without quotes, and with one byte after each
  starts: List<Size>,  // where each cell starts, and then where the next one would
  width: Size,
  pub readonly lines: List<Size>,  // the line of the piece that each row is on
}

pub inline fn Cells.row_count(self) -> Size { @lines.size }

pub spec fn Cells.text_of(self, row: Size, column: Size) -> [u8] {
  at = row * @width + column
  if at + 1 < @starts.size and @starts[at] < @starts[at + 1] <= @text.size + 1 {
    @text[@starts[at]..@starts[at + 1] - 1]
  } else {
    []
  }
}

pub inline fn Cells.cell(self, row: Size, column: Size) -> [u8] {
  claim result == @text_of(row, column)

  at = row * @width + column
  @text[@starts[at]..@starts[at + 1] - 1]
}

pub fn split(piece: [u8], width: Size) -> Cells {
  var cells = Cells { text: [], starts: [0], width, lines: [] }
  lines.for_each_row(piece, (line, row) => {
    if row.size != width {
      fail Mistake { line, message: "expected {width} cells, but found {row.size}" }
    }

    for cell in row {
      cells.text.extend(cell)
      cells.text.push(',')
      cells.starts.push(cells.text.size)
    }

    cells.lines.push(line)
  })

  cells
}
