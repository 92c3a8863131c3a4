// Why each row's window gives the value of that row's cell.
part of unquoted

// Where the cell in this column ends in the text.
spec fn Unquoted.end_of(self, row: Row, column: Size) -> Int {
  require column + 1 < @starts.size

  padding + @starts[column + 1][row] - 1
}

// The windows of a row's group of lanes.
spec fn Unquoted.windows_for<n>(self, row: Row) -> Windows<n> {
  windows_of<n>(@windows, row / lanes * lanes)
}

// Whether a row's window is the end of its cell, and `cells` was read from it.
spec fn Unquoted.has_read<n>(self, row: Row, column: Size, value: i32, cells: LaneCells) -> Bool {
  column + 1 < @starts.size
    and windows.is_window_at(lane(@windows_for<n>(row), row % lanes), @text, @end_of(row, column))
    and value == cells.values[row % lanes]
    and @starts[column][row] == @starts[column + 1][row] -% u16.wrap(cells.sizes[row % lanes])
}

spec fn are_gathered<n>(
  words: [u8; 32 * batch_size],
  text: [u8; text_size],
  ends: Column<u16>,
  count: Int,
) -> Bool {
  require 0 <= count <= batch_size

  every at in 0..4 * n * count {
    words[at] == text[padding + ends[at / (4 * n)] - 1 - 4 * n + at % (4 * n)]
  }
}

proof fn window_is_gathered<n>(
  words: [u8; 32 * batch_size],
  text: [u8; text_size],
  ends: Column<u16>,
  row: Row,
) {
  require are_gathered<n>(words, text, ends, batch_size)

  spec window = lane(windows_of<n>(words, row / lanes * lanes), row % lanes)
  spec end = padding + ends[row] - 1
  claim windows.is_window_at(window, text, end)
}

spec fn has_row(rows: RowSet, row: Row) -> Bool { has_bit(rows[row / 64], row % 64) }

spec fn Unquoted.keeps_row(self, before: Unquoted, row: Row, column: Size) -> Bool {
  @is_placed(row, column) == before.is_placed(row, column)
    and @text_of(row, column) == before.text_of(row, column)
}
