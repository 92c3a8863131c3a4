// Reads the usual batch, which has no quotes or blank lines, with one row in each lane of a vector.
// It gives up on any other, so it never has to explain a mistake.
//
// Only the ends of the lines are searched for. Each row is then read backward, a column at a time,
// from the few bytes that end where the next cell's comma is. So a number's last digit is always in
// the same place, and reading a cell also finds where the one before it ends.
import masks
import ./columns { Column, Row, RowCount, batch_size }
import ./money { Premium }
import ./spellings { Spellings, found_is_right }
import ./tables { Band }
import ./values { Names }
import ./windows { Cell, LaneCells, Windows, lane, lanes, window_in }

part proofs/unquoted

// The bytes around the rows, so that no window and no copy of an id can leave the text.
pub const padding = 64

// Offsets have 16 bits, so a batch of long rows ends here even if it isn't full.
const max_bytes = (1 << 16) - 64

// There's room for any offset, so that looking one up needs no guard.
pub const text_size = padding + (1 << 16) + padding

pub type Unquoted {
  pub readonly text: [u8; text_size] = ['\n'; text_size],  // the rows begin after the padding
  pub readonly size: Size = 0,
  pub readonly row_count: RowCount = 0,

  // Where each column's cells start in the rows, and then where the next ones would. The unused
  // lanes repeat the first row.
  pub readonly starts: List<Column<u16>>,

  line_starts: Column<u16> = [0; batch_size],
  line_ends: [u16; batch_size + 64] = [0; batch_size + 64],
  windows: [u8; 32 * batch_size] = [0; 32 * batch_size],
}

pub fn Unquoted.new(width: Size) -> Unquoted {
  Unquoted { starts: List.filled(width + 1, [u16(0); batch_size]) }
}

// A cell, given where it and the next one start.
pub spec fn cell_between(text: [u8; text_size], start: u16, next: u16) -> [u8] {
  if start < next { text[padding + start..padding + next - 1] } else { [] }
}

pub spec fn Unquoted.text_of(self, row: Row, column: Size) -> [u8] {
  if column + 1 < @starts.size {
    cell_between(@text, @starts[column][row], @starts[column + 1][row])
  } else {
    []
  }
}

pub inline fn Unquoted.cell(self, row: Row, column: Size) -> [u8] {
  claim result == @text_of(row, column)

  @text[padding + Int(@starts[column][row])..padding + Int(@starts[column + 1][row]) - 1]
}

// Takes a batch of lines from the start of `piece`. Returns false unless they all end the same way,
// and have no quotes and the right number of commas between them. The columns then have to be read
// from the last to the first, which checks that each row has its own share of the commas.
pub simd fn Unquoted.find_rows(edit self, piece: [u8]) -> Bool {
  scanned = @scan(piece.first_items(max_bytes))
  count = min(scanned.lines, batch_size)
  if count == 0 { return false }

  @row_count = count
  @size = Int(@line_ends[count - 1])
  rows = piece[..@size]
  width = @starts.size - 1
  commas = scanned.commas - piece[@size..scanned.size].count(byte => byte == ',')
  if commas != count * (width - 1) { return false }

  var returns = 0
  if scanned.has_rare_byte {
    if rows.has('"') or rows.utf8() is none { return false }
    returns = rows.count(byte => byte == '\r')
    has_crlf = @line_ends[..count].all(end => @text[padding + Int(end) - 2] == '\r')
    if returns != (if has_crlf { count } else { 0 }) { return false }
  }

  @line_starts[1..].copy_from(@line_ends[..batch_size - 1])
  @line_starts[count..].fill(0)
  @line_ends[count..batch_size].fill(@line_ends[0])
  edit ends = @starts[width]
  for k in 0..batch_size { ends[k] = @line_ends[k] -% u16(returns > 0) }
  true
}

// What's in the first `size` bytes of a piece. The rare bytes include CR, the quote and all that
// aren't ASCII, since those are the lowest when they're taken as signed.
type Scanned { size: Size, lines: Size, commas: Int, has_rare_byte: Bool }

// Copies the text and notes where its lines end, as far as the block that fills the batch.
inline fn Unquoted.scan(edit self, piece: [u8]) -> Scanned {
  require piece.size <= max_bytes

  var at: Size = 0, lines: Size = 0, commas = 0, lowest = [i8.max_value(); 64]
  while at < piece.size and lines < batch_size {
    var block = [u8(0); 64]
    if at + 64 <= piece.size {
      for k in 0..64 { block[k] = piece[at + k] }
    } else {
      var padded = [u8('x'); 64]
      padded[..piece.size - at].copy_from(piece[at..])
      for k in 0..64 { block[k] = padded[k] }
    }

    for k in 0..64 { @text[padding + at + k] = block[k] }
    for k in 0..64 {
      lowest[k] = if block[k] == '\n' { lowest[k] } else { min(lowest[k], i8.wrap(block[k])) }
    }

    commas += masks.bitmask_x64(k => block[k] == ',').count_ones()

    // The first two are stored even if there are fewer, since that can't be predicted.
    var ends = masks.bitmask_x64(k => block[k] == '\n')
    found = ends.count_ones()
    for k in 0..2 {
      @line_ends[lines + k] = u16.wrap(at + masks.first_set_bit(ends) + 1)
      ends = masks.clear_first_set_bit(ends)
    }

    var next = lines + 2
    while ends != 0 {
      @line_ends[next] = u16(at + masks.first_set_bit(ends) + 1)
      ends = masks.clear_first_set_bit(ends)
      next += 1
    }

    lines += found
    at += 64
  }

  has_rare_byte = masks.bitmask_x64(k => lowest[k] <= i8(u8('"'))) != 0
  Scanned { size: min(at, piece.size), lines, commas, has_rare_byte }
}

// Finds a column whose cells may hold anything. Returns false if a row has too few cells.
pub inline fn Unquoted.read_text(edit self, column: Size) -> Bool {
  if column == 0 {
    @starts[0] = @line_starts
  } else {
    for row in 0..batch_size {
      if not @find_start(row, column) { return false }
    }
  }

  true
}

// Returns false if a row has too few cells, or no id.
pub simd fn Unquoted.read_ids(edit self, column: Size) -> Bool {
  if not @read_text(column) { return false }
  starts = @starts[column]
  ends = @starts[column + 1]
  var shortest = u16.max_value()
  for k in 0..batch_size { shortest = min(shortest, ends[k] -% starts[k]) }
  shortest > 1
}

// Whether a cell starts before the next one does. That it always does is only tested.
spec fn Unquoted.is_placed(self, row: Row, column: Size) -> Bool {
  column + 1 < @starts.size and @starts[column][row] < @starts[column + 1][row]
}

// Whether this is the value that the plain reader gives a cell's text.
spec fn Unquoted.has_premium(self, row: Row, column: Size, cents: Int) -> Bool {
  not @is_placed(row, column)
    or (money.parse_premium(@text_of(row, column)) is some(found) and found == cents)
}

spec fn Unquoted.has_detail(self, row: Row, column: Size, value: i32, names: Names) -> Bool {
  not @is_placed(row, column) or names.detail_of(@text_of(row, column)) == value
}

// Returns false if a row has too few cells, or a premium that isn't one.
pub simd fn Unquoted.read_premiums(
  edit self,
  column: Size,
  edit premiums: Column<Premium>,
) -> Bool {
  claim if result {
    every row in 0..batch_size { @has_premium(row, column, premiums[row]) }
  }

  separator = separator_before(column)
  var cents: Column<i32> = [0; batch_size]
  is_done = @read_windows<4>(
    column,
    edit cents,
    all => windows.read_each(all, window => windows.premium(window, separator)),
  )
  prove every row in 0..batch_size {
    cents[row] == windows.unread or (cents[row] >= 1 and @has_premium(row, column, cents[row]))
  } by {
    spec window = window_in(@windows_for<4>(row), row % lanes)
    windows.premium_is_right(window, separator, @text, @end_of(row, column))
  }

  for k in 0..batch_size { premiums[k] = max(Int(cents[k]), 1) }
  is_done
    or @read_singly(column, unread_in(cents), edit premiums, cell => money.parse_premium(cell))
}

// What a column's details are expected to look like. Any that don't are read one at a time.
pub type Form = short_numbers | long_numbers | names(Spellings)

spec fn Form.agrees_with(self, names: Names) -> Bool {
  if self is :names(spellings) { spellings.agrees_with(names) } else { true }
}

pub fn Form.of(bands: [Band], names: Names, column: Size) -> Form {
  claim result.agrees_with(names)

  var listed = List<(List<u8>, i32)>()
  for (name, value) in names.entries() {
    invariant every entry in listed { names.detail_of(entry.0) == entry.1 }

    if bands.any(band => band.low == value) { listed.push((name, names.detail_of(name))) }
  }

  if not listed.is_empty() {
    listed.push(([], values.blank))
    return :names(Spellings(listed, separator_before(column)))
  }

  is_short = bands.all(band => band.low < 1000 and (band.high < 1000 or band.high == values.huge))
  if is_short { :short_numbers } else { :long_numbers }
}

// Returns false if a row has too few cells.
pub simd fn Unquoted.read_details(
  edit self,
  column: Size,
  form: Form,
  names: Names,
  edit details: Column<i32>,
) -> Bool {
  claim if result and form.agrees_with(names) {
    every row in 0..batch_size { @has_detail(row, column, details[row], names) }
  }

  is_done = match form {
    :short_numbers => @read_short_numbers(column, edit details, proof_only(names))
    :long_numbers => @read_long_numbers(column, edit details, proof_only(names))
    :names(spellings) => @read_names(column, spellings, edit details, proof_only(names))
  }

  is_done
    or @read_singly(
      column,
      unread_in(details),
      edit details,
      cell => some(i32(names.detail_of(cell))),
    )
}

// Whether each of a column's details is right, or else was left unread and `is_done` is false.
spec fn Unquoted.has_details(
  self,
  column: Size,
  details: Column<i32>,
  is_done: Bool,
  names: Names,
) -> Bool {
  every row in 0..batch_size {
    if details[row] == windows.unread {
      not is_done
    } else {
      @has_detail(row, column, details[row], names)
    }
  }
}

inline fn Unquoted.read_short_numbers(
  edit self,
  column: Size,
  edit details: Column<i32>,
  names: ProofOnly<Names>,
) -> Bool {
  claim @has_details(column, details, result, names)

  separator = separator_before(column)
  is_done = @read_windows<1>(
    column,
    edit details,
    all => windows.read_each(all, window => windows.short_number(window, separator)),
  )
  prove every row in 0..batch_size {
    details[row] == windows.unread or @has_detail(row, column, details[row], names)
  } by {
    spec window = window_in(@windows_for<1>(row), row % lanes)
    windows.short_number_is_right(window, separator, @text, @end_of(row, column), names)
  }

  is_done
}

inline fn Unquoted.read_long_numbers(
  edit self,
  column: Size,
  edit details: Column<i32>,
  names: ProofOnly<Names>,
) -> Bool {
  claim @has_details(column, details, result, names)

  separator = separator_before(column)
  is_done = @read_windows<2>(
    column,
    edit details,
    all => windows.read_each(all, window => windows.long_number(window, separator)),
  )
  prove every row in 0..batch_size {
    details[row] == windows.unread or @has_detail(row, column, details[row], names)
  } by {
    spec window = window_in(@windows_for<2>(row), row % lanes)
    windows.long_number_is_right(window, separator, @text, @end_of(row, column), names)
  }

  is_done
}

simd fn Unquoted.read_names(
  edit self,
  column: Size,
  spellings: Spellings,
  edit details: Column<i32>,
  names: ProofOnly<Names>,
) -> Bool {
  claim if spellings.agrees_with(names) { @has_details(column, details, result, names) }

  match spellings.words {
    2 => @read_names_in<2>(column, spellings, edit details, names)
    4 => @read_names_in<4>(column, spellings, edit details, names)
    else => @read_names_in<8>(column, spellings, edit details, names)
  }
}

inline fn Unquoted.read_names_in<n>(
  edit self,
  column: Size,
  spellings: Spellings,
  edit details: Column<i32>,
  names: ProofOnly<Names>,
) -> Bool {
  proved require n == spellings.words
  claim if spellings.agrees_with(names) { @has_details(column, details, result, names) }

  is_done = @read_windows<n>(column, edit details, all => spellings.read(all))

  is_done
}

inline fn separator_before(column: Size) -> u8 {
  if column == 0 { '\n' } else { ',' }
}

// Reads each row's cell from a window of n words. Returns false if any was left unread.
inline fn Unquoted.read_windows<n>(
  edit self,
  column: Size,
  edit found: Column<i32>,
  read: fn(Windows<n>) -> LaneCells,
) -> Bool {
  claim every row in 0..batch_size {
    @has_read<n>(row, column, found[row], read(@windows_for<n>(row)))
  }

  claim if result {
    every row in 0..batch_size { found[row] != windows.unread }
  }

  edit bounds = @starts[column..column + 2]
  gather<n>(@text, bounds[1], edit @windows)

  var least = [i32(0); lanes], first: Size = 0
  spec ends = bounds[1]
  while first + lanes <= batch_size {
    invariant first % lanes == 0 and first <= batch_size and bounds.size == 2 and bounds[1] == ends
    invariant every row in 0..first {
      found[row] == read(windows_of<n>(@windows, row / lanes * lanes)).values[row % lanes]
        and bounds[0][row]
          == ends[row]
            -% u16.wrap(read(windows_of<n>(@windows, row / lanes * lanes)).sizes[row % lanes])
        and least[row % lanes] <= found[row]
    }

    cells = read(windows_of<n>(@windows, first))
    for k in 0..lanes { found[first + k] = cells.values[k] }
    spec earlier = bounds[0]
    for k in 0..lanes {
      invariant every row in 0..first + k {
        bounds[0][row]
          == if row < first {
            earlier[row]
          } else {
            ends[row] -% u16.wrap(cells.sizes[row - first])
          }
      }

      bounds[0][first + k] = bounds[1][first + k] -% u16.wrap(cells.sizes[k])
    }

    for k in 0..lanes { least[k] = min(least[k], cells.values[k]) }

    first += lanes
  }

  prove every row in 0..batch_size {
    windows.is_window_at(lane(@windows_for<n>(row), row % lanes), @text, padding + ends[row] - 1)
  } by {
    window_is_gathered<n>(@windows, @text, ends, row)
  }

  not least.any(value => value == windows.unread)
}

// Moves the gathered words of some rows into lanes.
inline fn windows_of<n>(words: [u8; 32 * batch_size], first: Size) -> Windows<n> {
  require first + lanes <= batch_size
  claim every word in 0..n {
    every k in 0..lanes {
      result[word][k] == words.load_le32(4 * (n * (first + k + 1) - 1 - word))
    }
  }

  var in_order = [[u32(0); lanes]; n], by_word = [[u32(0); lanes]; n]
  for part in 0..n {
    invariant every at in 0..lanes * part {
      in_order[at / lanes][at % lanes] == words.load_le32(4 * (n * first + at))
    }

    for k in 0..lanes {
      invariant every at in 0..lanes * part + k {
        in_order[at / lanes][at % lanes] == words.load_le32(4 * (n * first + at))
      }

      in_order[part][k] = words.load_le32(4 * (n * first + lanes * part + k))
    }
  }

  for word in 0..n {
    invariant every w in 0..word {
      every j in 0..lanes {
        by_word[w][j] == words.load_le32(4 * (n * (first + j + 1) - 1 - w))
      }
    }

    for k in 0..lanes {
      invariant every j in 0..k {
        by_word[word][j] == words.load_le32(4 * (n * (first + j + 1) - 1 - word))
      }

      at = n * k + (n - 1 - word)
      by_word[word][k] = in_order[at / lanes][at % lanes]
    }
  }

  by_word
}

// Copies the n words before each row's separator. Separate loads are faster than a vector's gather.
fn gather<n>(text: [u8; text_size], ends: Column<u16>, edit words: [u8; 32 * batch_size]) {
  claim are_gathered<n>(words, text, ends, batch_size)

  for group in 0..batch_size / 8 {
    for k in 0..8 {
      row = 8 * group + k
      start = padding + Int(ends[row]) - 1 - 4 * n
      words[4 * n * row..4 * n * (row + 1)].copy_from(text[start..start + 4 * n])
    }
  }
}

// A bit for each row.
type RowSet = [u64; batch_size / 64]

inline fn unread_in(found: Column<i32>) -> RowSet {
  claim every row in 0..batch_size { has_row(result, row) == (found[row] == windows.unread) }

  [
    masks.bitmask_x64(k => found[k] == windows.unread),
    masks.bitmask_x64(k => found[64 + k] == windows.unread),
  ]
}

// Calls `read` on the cells of these rows. Returns false if it refuses one, or if one is missing.
inline fn Unquoted.read_singly<T: Plain + Equal>(
  edit self,
  column: Size,
  rows: RowSet,
  edit found: Column<T>,
  read: fn([u8]) -> T?,
) -> Bool {
  claim if result {
    every row in 0..batch_size {
      if has_row(rows, row) {
        read(@text_of(row, column)) == found[row]
      } else {
        found[row] == (old found)[row] and @keeps_row(old self, row, column)
      }
    }
  }

  for block in 0..batch_size / 64 {
    var unread = rows[block]
    spec var next = 64 * block
    while unread != 0 {
      invariant 64 * block <= next <= 64 * block + 64
      invariant every k in 0..64 {
        has_bit(unread, k) == (64 * block + k >= next and has_bit(rows[block], k))
      }

      invariant every row in 0..batch_size {
        if row < next and has_row(rows, row) {
          read(@text_of(row, column)) == found[row]
        } else {
          found[row] == (old found)[row] and @keeps_row(old self, row, column)
        }
      }

      row = 64 * block + masks.first_set_bit(unread)

      if not @find_start(row, column) { return false }
      found[row] = read(@cell(row, column)) else return false
      unread = masks.clear_first_set_bit(unread)
      spec next = row + 1
    }
  }

  true
}

// Finds where one cell starts, once the next has been found. Returns false if there's no comma
// left.
fn Unquoted.find_start(edit self, row: Row, column: Size) -> Bool {
  claim every other in 0..batch_size { other == row or @keeps_row(old self, other, column) }

  line_start = Int(@line_starts[row])
  @starts[column][row] = @line_starts[row]
  if column == 0 { return true }

  before = @text[padding + line_start..padding + Int(@starts[column + 1][row]) - 1]
  comma = before.find_last(',') else return false
  @starts[column][row] = u16(line_start + comma + 1)
  true
}
