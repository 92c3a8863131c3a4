// Reads the usual batch, which has no quotes or blank lines, with one row in each lane of a vector.
// It gives up on any other, so it never has to explain a mistake.
//
// Only the ends of the lines are searched for. Each row is then read backward, a column at a time,
// from the few bytes that end where the next cell's comma is. So a number's last digit is always in
// the same place, and reading a cell also finds where the one before it ends.
import masks
import ./columns { Column, Row, RowCount, batch_size }
import ./money { Premium }
import ./spellings { Spellings }
import ./tables { Band }
import ./values { Names }
import ./windows { Cells, Windows, lanes }

// The bytes around the rows, so that no window and no copy of an id can leave the text.
pub const padding = 64

// Offsets have 16 bits, so a batch of long rows ends here even if it isn't full.
const max_bytes = (1 << 16) - 64

// There's room for any offset, so that looking one up needs no guard.
pub const text_size = padding + (1 << 16) + padding

pub type Unquoted {
  pub readonly text: [u8; text_size] = ['\n'; text_size],  // the rows begin after the padding
  pub readonly size: Size = 0,
  pub readonly row_count: RowCount = 0,

  // Where each column's cells start in the rows, and then where the next ones would. The unused
  // lanes repeat the first row.
  pub readonly starts: List<Column<u16>>,

  line_starts: Column<u16> = [0; batch_size],
  line_ends: [u16; batch_size + 64] = [0; batch_size + 64],
  windows: [u8; 32 * batch_size] = [0; 32 * batch_size],
}

pub fn Unquoted.new(width: Size) -> Unquoted {
  Unquoted { starts: List.filled(width + 1, [u16(0); batch_size]) }
}

// A cell, given where it and the next one start.
pub spec fn cell_between(text: [u8; text_size], start: u16, next: u16) -> [u8] {
  if start < next { text[padding + start..padding + next - 1] } else { [] }
}

pub spec fn Unquoted.text_of(self, row: Row, column: Size) -> [u8] {
  if column + 1 < @starts.size {
    cell_between(@text, @starts[column][row], @starts[column + 1][row])
  } else {
    []
  }
}

pub inline fn Unquoted.cell(self, row: Row, column: Size) -> [u8] {
  claim result == @text_of(row, column)

  @text[padding + Int(@starts[column][row])..padding + Int(@starts[column + 1][row]) - 1]
}

// Takes a batch of lines from the start of `piece`. Returns false unless they all end the same way,
// and have no quotes and the right number of commas between them. The columns then have to be read
// from the last to the first, which checks that each row has its own share of the commas.
pub simd fn Unquoted.find_rows(edit self, piece: [u8]) -> Bool {
  scanned = @scan(piece.first_items(max_bytes))
  count = min(scanned.lines, batch_size)
  if count == 0 { return false }

  @row_count = count
  @size = Int(@line_ends[count - 1])
  rows = piece[..@size]
  width = @starts.size - 1
  commas = scanned.commas - piece[@size..scanned.size].count(byte => byte == ',')
  if commas != count * (width - 1) { return false }

  var returns = 0
  if scanned.has_rare_byte {
    if rows.has('"') or rows.utf8() is none { return false }
    returns = rows.count(byte => byte == '\r')
    has_crlf = @line_ends[..count].all(end => @text[padding + Int(end) - 2] == '\r')
    if returns != (if has_crlf { count } else { 0 }) { return false }
  }

  @line_starts[1..].copy_from(@line_ends[..batch_size - 1])
  @line_starts[count..].fill(0)
  @line_ends[count..batch_size].fill(@line_ends[0])
  edit ends = @starts[width]
  for k in 0..batch_size { ends[k] = @line_ends[k] -% u16(returns > 0) }
  true
}

// What's in the first `size` bytes of a piece. The rare bytes include CR, the quote and all that
// aren't ASCII, since those are the lowest when they're taken as signed.
type Scanned { size: Size, lines: Size, commas: Int, has_rare_byte: Bool }

// Copies the text and notes where its lines end, as far as the block that fills the batch.
inline fn Unquoted.scan(edit self, piece: [u8]) -> Scanned {
  require piece.size <= max_bytes

  var at: Size = 0, lines: Size = 0, commas = 0, lowest = [i8.max_value(); 64]
  while at < piece.size and lines < batch_size {
    var block = [u8(0); 64]
    if at + 64 <= piece.size {
      for k in 0..64 { block[k] = piece[at + k] }
    } else {
      var padded = [u8('x'); 64]
      padded[..piece.size - at].copy_from(piece[at..])
      for k in 0..64 { block[k] = padded[k] }
    }

    for k in 0..64 { @text[padding + at + k] = block[k] }
    for k in 0..64 {
      lowest[k] = if block[k] == '\n' { lowest[k] } else { min(lowest[k], i8.wrap(block[k])) }
    }

    commas += masks.bitmask_x64(k => block[k] == ',').count_ones()

    // The first two are stored even if there are fewer, since that can't be predicted.
    var ends = masks.bitmask_x64(k => block[k] == '\n')
    found = ends.count_ones()
    for k in 0..2 {
      @line_ends[lines + k] = u16.wrap(at + masks.first_set_bit(ends) + 1)
      ends = masks.clear_first_set_bit(ends)
    }

    var next = lines + 2
    while ends != 0 {
      @line_ends[next] = u16(at + masks.first_set_bit(ends) + 1)
      ends = masks.clear_first_set_bit(ends)
      next += 1
    }

    lines += found
    at += 64
  }

  has_rare_byte = masks.bitmask_x64(k => lowest[k] <= i8(u8('"'))) != 0
  Scanned { size: min(at, piece.size), lines, commas, has_rare_byte }
}

// Returns false if a row has too few cells, or no id.
pub simd fn Unquoted.read_ids(edit self, column: Size) -> Bool {
  if column == 0 {
    @starts[0] = @line_starts
  } else {
    for row in 0..batch_size {
      if not @find_start(row, column) { return false }
    }
  }

  starts = @starts[column]
  ends = @starts[column + 1]
  var shortest = u16.max_value()
  for k in 0..batch_size { shortest = min(shortest, ends[k] -% starts[k]) }
  shortest > 1
}

// Returns false if a row has too few cells, or a premium that isn't one.
pub simd fn Unquoted.read_premiums(
  edit self,
  column: Size,
  edit premiums: Column<Premium>,
) -> Bool {
  separator = separator_before(column)
  var cents: Column<i32> = [0; batch_size]
  is_done = @read_windows<4>(
    column,
    edit cents,
    all => windows.read_each(all, window => windows.premium(window, separator)),
  )
  for k in 0..batch_size { premiums[k] = max(Int(cents[k]), 1) }
  is_done or @read_singly(column, edit cents, (row, cell, _) => {
    premiums[row] = money.parse_premium(cell) else return false
    true
  })
}

// What a column's details are expected to look like. Any that don't are read one at a time.
pub type Form = short_numbers | long_numbers | names(Spellings)

pub fn Form.of(bands: [Band], names: Names, column: Size) -> Form {
  listed = names.entries().filter(((_, value)) => bands.any(band => band.low == value))
  if not listed.is_empty() {
    return :names(Spellings(listed + [([], values.blank)], separator_before(column)))
  }

  is_short = bands.all(band => band.low < 1000 and (band.high < 1000 or band.high == values.huge))
  if is_short { :short_numbers } else { :long_numbers }
}

// Returns false if a row has too few cells.
pub simd fn Unquoted.read_details(
  edit self,
  column: Size,
  form: Form,
  names: Names,
  edit details: Column<i32>,
) -> Bool {
  separator = separator_before(column)
  is_done = match form {
    :short_numbers => @read_windows<1>(
      column,
      edit details,
      all => windows.read_each(all, window => windows.short_number(window, separator)),
    )
    :long_numbers => @read_windows<2>(
      column,
      edit details,
      all => windows.read_each(all, window => windows.long_number(window, separator)),
    )
    :names(spellings) => @read_names(column, spellings, edit details)
  }

  is_done or @read_singly(column, edit details, (_, cell, edit value) => {
    value = names.detail_of(cell)
    true
  })
}

simd fn Unquoted.read_names(
  edit self,
  column: Size,
  spellings: Spellings,
  edit details: Column<i32>,
) -> Bool {
  match spellings.words {
    2 => @read_windows<2>(column, edit details, all => spellings.read(all))
    4 => @read_windows<4>(column, edit details, all => spellings.read(all))
    else => @read_windows<8>(column, edit details, all => spellings.read(all))
  }
}

inline fn separator_before(column: Size) -> u8 {
  if column == 0 { '\n' } else { ',' }
}

// Reads each row's cell from a window of n words. Returns false if any was left unread.
inline fn Unquoted.read_windows<n>(
  edit self,
  column: Size,
  edit found: Column<i32>,
  read: fn(Windows<n>) -> Cells,
) -> Bool {
  edit bounds = @starts[column..column + 2]
  gather<n>(@text, bounds[1], edit @windows)

  var least = [i32(0); lanes], first: Size = 0
  while first + lanes <= batch_size {
    cells = read(windows_of<n>(@windows, first))
    for k in 0..lanes { found[first + k] = cells.values[k] }
    for k in 0..lanes {
      bounds[0][first + k] = bounds[1][first + k] -% u16.wrap(cells.sizes[k])
    }

    for k in 0..lanes { least[k] = min(least[k], cells.values[k]) }
    first += lanes
  }

  not least.any(value => value == windows.unread)
}

// Moves the gathered words of some rows into lanes.
inline fn windows_of<n>(words: [u8; 32 * batch_size], first: Size) -> Windows<n> {
  var in_order = [[u32(0); lanes]; n], by_word = [[u32(0); lanes]; n]
  for part in 0..n {
    for k in 0..lanes {
      in_order[part][k] = words.load_le32(4 * (n * first + lanes * part + k))
    }
  }

  for word in 0..n {
    for k in 0..lanes {
      at = n * k + (n - 1 - word)
      by_word[word][k] = in_order[at / lanes][at % lanes]
    }
  }

  by_word
}

// Copies the n words before each row's separator. Separate loads are faster than a vector's gather.
fn gather<n>(text: [u8; text_size], ends: Column<u16>, edit words: [u8; 32 * batch_size]) {
  for group in 0..batch_size / 8 {
    for k in 0..8 {
      row = 8 * group + k
      start = padding + Int(ends[row]) - 1 - 4 * n
      words[4 * n * row..4 * n * (row + 1)].copy_from(text[start..start + 4 * n])
    }
  }
}

// Calls `read` on each cell that was left unread. Returns false if it does, or if a cell is
// missing.
inline fn Unquoted.read_singly(
  edit self,
  column: Size,
  edit found: Column<i32>,
  read: fn(Row, [u8], edit i32) -> Bool,
) -> Bool {
  for block in 0..batch_size / 64 {
    var unread = masks.bitmask_x64(k => found[64 * block + k] == windows.unread)
    while unread != 0 {
      row = 64 * block + masks.first_set_bit(unread)
      if not @find_start(row, column) or not read(row, @cell(row, column), edit found[row]) {
        return false
      }

      unread = masks.clear_first_set_bit(unread)
    }
  }

  true
}

// Finds where one cell starts, once the next has been found. Returns false if there's no comma
// left.
fn Unquoted.find_start(edit self, row: Row, column: Size) -> Bool {
  line_start = Int(@line_starts[row])
  @starts[column][row] = @line_starts[row]
  if column == 0 { return true }

  before = @text[padding + line_start..padding + Int(@starts[column + 1][row]) - 1]
  comma = before.find_last(',') else return false
  @starts[column][row] = u16(line_start + comma + 1)
  true
}
