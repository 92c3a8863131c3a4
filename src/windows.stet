// Reads a cell from a window, which is the last few bytes before the cell's end. These functions
// take no branch, so that a vector loop can run them on many rows at once.
import ./values

// Words of four bytes, beginning with the one nearest to the end. A word's last byte is its
// highest.
pub type Window<n> = [u32; n]

// `size` counts the separator before the cell. It means nothing if the value is `unread`.
pub data Cell { value: i32, size: u32 }

pub const lanes = 16

// The windows of several rows, and what was read from them, with one row in each lane.
pub type Windows<n> = [[u32; lanes]; n]
pub data Cells { values: [i32; lanes] = [0; lanes], sizes: [u32; lanes] = [0; lanes] }

pub inline fn read_each<n>(windows: Windows<n>, read: fn(Window<n>) -> Cell) -> Cells {
  var cells = Cells {}
  for k in 0..lanes {
    var window = [u32(0); n]
    for word in 0..n { window[word] = windows[word][k] }
    cell = read(window)
    cells.values[k] = cell.value
    cells.sizes[k] = cell.size
  }

  cells
}

// A cell that isn't of the expected form, or doesn't fit in its window with its separator.
pub const unread = i32.min_value()

const zeros = u32(0x3030_3030)
const high_bits = u32(0x8080_8080)

// Reads a blank, or up to three digits.
pub inline fn short_number(window: Window<1>, separator: u8) -> Cell {
  digits = last_digits(window[0], separator)
  digits.cell(digits.number, digits.size)
}

// Reads a blank, or up to seven digits.
pub inline fn long_number(window: Window<2>, separator: u8) -> Cell {
  is_long = non_digits(window[0]) == 0
  digits = last_digits(if is_long { window[1] } else { window[0] }, separator)
  digits.cell(
    if is_long { digits.number *% 10_000 +% to_number(window[0] ^ zeros) } else { digits.number },
    if is_long { digits.size +% 4 } else { digits.size },
  )
}

// Reads an amount from 0.01 to 9999999.99 that has both decimal places, as a number of cents.
pub inline fn premium(window: Window<4>, separator: u8) -> Cell {
  tens = long_number([window[1], window[2]], separator)

  // The last word is like "1.25", which is read as "0125".
  word = window[0]
  closed_up = (word & 0xffff_0000) | ((word & 0xff) << 8) | 0x30
  cents = u32.wrap(max(tens.value, 0)) *% 1000 +% to_number(closed_up ^ zeros)
  is_read = ((word >> 8) & 0xff == '.')
    & (non_digits(closed_up) == 0)
    & (tens.value != unread)
    & (tens.value < 1_000_000)
    & (cents != 0)
  Cell { value: if is_read { i32.wrap(cents) } else { unread }, size: tens.size +% 4 }
}

// The digits at the end of a word. `size` counts the byte before them, which should be a separator.
type Digits { number: u32, size: u32, is_separated: Bool }

inline fn last_digits(word: u32, separator: u8) -> Digits {
  bits = (non_digits(word) | 0x80).leading_zeros() & 24
  Digits {
    number: to_number((word ^ zeros) & ~(u32.max_value() >> bits)),
    size: (u32(bits) >> 3) + 1,
    is_separated: (word <<% bits) >> 24 == separator,
  }
}

inline fn Digits.cell(self, number: u32, size: u32) -> Cell {
  value: i32 = if size == 1 { values.blank } else { i32.wrap(number) }
  Cell { value: if @is_separated { value } else { unread }, size }
}

// Returns the high bit of each byte that isn't a digit. A byte above 127 may carry into the next.
inline fn non_digits(word: u32) -> u32 {
  digits = word ^ zeros
  ((digits +% 0x7676_7676) | digits) & high_bits
}

// Joins four bytes from 0 to 9, first in pairs and then together.
inline fn to_number(digits: u32) -> u32 {
  pairs = ((digits *% (10 * 256 + 1)) >> 8) & 0x00ff_00ff
  (pairs *% (100 * 65_536 + 1)) >> 16
}
