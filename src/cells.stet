// Finds the cells in a piece of CSV, whose rows all have the same number of them.
import csv
import masks
import ./mistake { Mistake }

pub type Cells {
  text: List<u8>,                  // the cells, without quotes, and with one byte after each
  starts: List<Size>,              // where each cell starts, and then where the next one would
  stride: Size,                    // the number of starts for each row
  pub readonly lines: List<Size>,  // the line of the piece that each row starts on
}

pub inline fn Cells.row_count(self) -> Size { @lines.size }

pub inline fn Cells.cell(self, row: Size, column: Size) -> [u8] {
  at = row * @stride + column
  @text[@starts[at]..@starts[at + 1] - 1]
}

// Returns the first `count` rows, or all of them. A blank line counts as a row.
pub fn first_rows(piece: [u8], count: Size) -> [u8] {
  var end: Size = 0, rows = 0, quotes = 0
  while end < piece.size and rows < count {
    line = piece[end..].cut('\n').0
    if line.has('"') { quotes += line.count(byte => byte == '"') }
    rows += Int(quotes % 2 == 0)
    end = min(end + line.size + 1, piece.size)
  }

  piece[..end]
}

pub fn split(piece: [u8], width: Size) -> Cells {
  require width >= 2

  split_simple(piece, width) else split_any(piece, width)
}

// Handles the usual piece, which has no quotes or blank lines, and ends every row the same way.
// Returns none for any other, so it never has to explain a mistake.
fn split_simple(piece: [u8], width: Size) -> Cells? {
  text = try piece.utf8()
  if not text.ends_with("\n") or text.has('"') { return none }

  // CR and LF each end a cell, so CR LF adds an empty one to every row.
  has_cr = text.ends_with("\r\n")
  stride = width + Int(has_cr)
  (starts, commas) = find_starts(piece)
  rows = (starts.size - 1) / stride
  if starts.size - 1 != rows * stride or commas != rows * (width - 1) { return none }

  // Given those counts, if each row has its line ending then all its other cells end in commas.
  for row in 0..rows {
    end = starts[(row + 1) * stride]
    if piece[end - 1] != '\n' or (has_cr and piece[end - 2] != '\r') { return none }
  }

  Cells { text: piece, starts, stride, lines: List<Size>.filled_by(rows, row => row + 1) }
}

// Returns 0 and the position after each comma, CR and LF, and the number of commas.
simd fn find_starts(piece: [u8]) -> (List<Size>, Int) {
  var starts: List<Size> = [0], commas = 0
  starts.reserve(piece.size / 4)
  var at: Size = 0
  while at + 64 <= piece.size {
    commas += add_starts(piece[at..at + 64], at, edit starts)
    at += 64
  }

  var padded = [u8(0); 64]
  padded[..piece.size - at].copy_from(piece[at..])
  commas += add_starts(padded, at, edit starts)
  (starts, commas)
}

// Returns the number of commas in the block.
inline fn add_starts(block: [u8], offset: Size, edit starts: List<Size>) -> Int {
  require block.size == 64

  commas = masks.bitmask_x64(k => block[k] == ',')
  var ends = commas | masks.bitmask_x64(k => (block[k] == '\n') | (block[k] == '\r'))
  while ends != 0 {
    starts.push(offset + masks.first_set_bit(ends) + 1)
    ends = masks.clear_first_set_bit(ends)
  }

  commas.count_ones()
}

fn split_any(piece: [u8], width: Size) -> Cells {
  var cells = Cells { text: [], starts: [0], stride: width, lines: [] }

  // A blank line 0 keeps the reader from dropping a byte-order mark, which here is part of a cell.
  text = "\n{mistake.as_text(piece)}"
  var reader = csv.reader(text, ',')
  while reader.next() catch error { fail mistake.in_csv(error).counted_from(0) } {
    line = reader.line - 1
    if reader.row.size != width {
      message = "expected {width} cells, but found {reader.row.size}"
      fail Mistake { line, message }
    }

    for cell in reader.row {
      cells.text.extend(cell)
      cells.text.push(',')
      cells.starts.push(cells.text.size)
    }

    cells.lines.push(line)
  }

  cells
}
