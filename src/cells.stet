// Finds the cells in a piece of CSV, whose rows all have the same number of them.
import csv
import ./mistake { Mistake }

pub type Cells {
  text: List<u8>,      // the cells, without quotes, and with one byte after each
  starts: List<Size>,  // where each cell starts, and then where the next one would
  width: Size,
  pub readonly lines: List<Size>,  // the line of the piece that each row starts on
}

pub inline fn Cells.row_count(self) -> Size { @lines.size }

pub inline fn Cells.cell(self, row: Size, column: Size) -> [u8] {
  at = row * @width + column
  @text[@starts[at]..@starts[at + 1] - 1]
}

pub fn split(piece: [u8], width: Size) -> Cells {
  var cells = Cells { text: [], starts: [0], width, lines: [] }
  var reader = csv.reader(mistake.as_text(piece), ',')
  while reader.next() catch error { fail mistake.in_csv(error) } {
    if reader.row.size != width {
      message = "expected {width} cells, but found {reader.row.size}"
      fail Mistake { line: reader.line, message }
    }

    for cell in reader.row {
      cells.text.extend(cell)
      cells.text.push(',')
      cells.starts.push(cells.text.size)
    }

    cells.lines.push(reader.line)
  }

  cells
}
