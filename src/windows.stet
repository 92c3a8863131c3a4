// Reads a cell from a window, which is the last few bytes before the cell's end. These functions
// take no branch, so that a vector loop can run them on many rows at once.
import ./money
import ./values { Names }

part proofs/windows

// Words of four bytes, beginning with the one nearest to the end. A word's last byte is its
// highest.
pub type Window<n> = [u32; n]

// `size` counts the separator before the cell. It means nothing if the value is `unread`.
pub data Cell { value: i32, size: u32 }

pub const lanes = 16

// The windows of several rows, and what was read from them, with one row in each lane.
pub type Windows<n> = [[u32; lanes]; n]
pub data LaneCells { values: [i32; lanes] = [0; lanes], sizes: [u32; lanes] = [0; lanes] }

// One row's window.
pub spec fn lane<n, width>(windows: [[u32; width]; n], k: Int) -> [u32] {
  require 0 <= k < width
  claim result.size == n and every word in 0..n { result[word] == windows[word][k] }

  windows.map(words => words[k])
}

pub inline fn read_each<n>(windows: Windows<n>, read: fn(Window<n>) -> Cell) -> LaneCells {
  claim every k in 0..lanes { result.cell(k) == read(window_in(windows, k)) }

  var cells = LaneCells {}
  for k in 0..lanes {
    cell = read(window_in(windows, k))
    cells.values[k] = cell.value
    cells.sizes[k] = cell.size
  }

  cells
}

pub inline fn window_in<n>(windows: Windows<n>, k: Int) -> Window<n> {
  require 0 <= k < lanes
  claim result == lane(windows, k)

  var window = [u32(0); n]
  for word in 0..n { window[word] = windows[word][k] }
  window
}

pub spec fn LaneCells.cell(self, k: Int) -> Cell {
  require 0 <= k < lanes

  Cell { value: @values[k], size: @sizes[k] }
}

// A cell that isn't of the expected form, or doesn't fit in its window with its separator.
pub const unread = i32.min_value()

const zeros = u32(0x3030_3030)
const high_bits = u32(0x8080_8080)

// Reads a blank, or up to three digits.
pub inline fn short_number(window: Window<1>, separator: u8) -> Cell {
  digits = last_digits(window[0], separator)
  digits.cell(digits.number, digits.size)
}

// Reads a blank, or up to seven digits.
pub inline fn long_number(window: Window<2>, separator: u8) -> Cell {
  is_long = non_digits(window[0]) == 0
  digits = last_digits(if is_long { window[1] } else { window[0] }, separator)
  digits.cell(
    if is_long { digits.number *% 10_000 +% to_number(window[0] ^ zeros) } else { digits.number },
    if is_long { digits.size +% 4 } else { digits.size },
  )
}

// Reads an amount from 0.01 to 9999999.99 that has both decimal places, as a number of cents.
pub inline fn premium(window: Window<4>, separator: u8) -> Cell {
  tens = long_number([window[1], window[2]], separator)

  // The last word is like "1.25", which is read as "0125".
  word = window[0]
  closed_up = (word & 0xffff_0000) | ((word & 0xff) << 8) | 0x30
  cents = u32.wrap(max(tens.value, 0)) *% 1000 +% to_number(closed_up ^ zeros)
  is_read = ((word >> 8) & 0xff == '.')
    & (non_digits(closed_up) == 0)
    & (tens.value != unread)
    & (tens.value < 1_000_000)
    & (cents != 0)
  Cell { value: if is_read { i32.wrap(cents) } else { unread }, size: tens.size +% 4 }
}

// The digits at the end of a word. `size` counts the byte before them, which should be a separator.
type Digits { number: u32, size: u32, is_separated: Bool }

inline fn last_digits(word: u32, separator: u8) -> Digits {
  claim 1 <= result.size <= 4 and result.number < 1000
  claim result.is_separated == (byte_of(word, 4 - result.size) == separator)
  claim every k in 5 - result.size..4 { is_digit(byte_of(word, k)) }
  claim result.number == last_number(word, result.size - 1)

  bits = (non_digits(word) | 0x80).leading_zeros() & 24
  Digits {
    number: to_number((word ^ zeros) & ~(u32.max_value() >> bits)),
    size: (u32(bits) >> 3) + 1,
    is_separated: (word <<% bits) >> 24 == separator,
  }
}

inline fn Digits.cell(self, number: u32, size: u32) -> Cell {
  value: i32 = if size == 1 { values.blank } else { i32.wrap(number) }
  Cell { value: if @is_separated { value } else { unread }, size }
}

// Returns the high bit of each byte that isn't a digit. A byte above 127 may carry into the next.
inline fn non_digits(word: u32) -> u32 {
  digits = word ^ zeros
  ((digits +% 0x7676_7676) | digits) & high_bits
}

// Joins four bytes from 0 to 9, first in pairs and then together.
inline fn to_number(digits: u32) -> u32 {
  pairs = ((digits *% (10 * 256 + 1)) >> 8) & 0x00ff_00ff
  (pairs *% (100 * 65_536 + 1)) >> 16
}

// Whether a window has the bytes of the text that are just before `end`.
pub spec fn is_window_at(window: [u32], text: [u8], end: Int) -> Bool {
  every word in 0..window.size { is_word_at(window[word], text, end - 4 * word) }
}

// Whether a cell's separator is where its size says.
pub spec fn Cell.is_after(self, separator: u8, text: [u8], end: Int) -> Bool {
  1 <= @size <= min(end, 32) and end <= text.size and text[end - @size] == separator
}

pub spec fn Cell.text(self, text: [u8], end: Int) -> [u8] {
  require 1 <= @size <= end <= text.size

  text[end - @size + 1..end]
}

// A cell that's read from a window has the value that the plain reader gives its text.
pub proof fn short_number_is_right(
  window: Window<1>,
  separator: u8,
  text: [u8],
  end: Int,
  names: Names,
) {
  require is_window_at(window, text, end)

  spec cell = short_number(window, separator)
  claim if cell.value != unread {
    cell.is_after(separator, text, end) and names.detail_of(cell.text(text, end)) == cell.value
  }

  last_digits_are_read(window[0], separator, text, end)
}

pub proof fn long_number_is_right(
  window: Window<2>,
  separator: u8,
  text: [u8],
  end: Int,
  names: Names,
) {
  require is_window_at(window, text, end)

  spec cell = long_number(window, separator)
  claim if cell.value != unread {
    cell.is_after(separator, text, end) and names.detail_of(cell.text(text, end)) == cell.value
  }

  long_number_ends_text(window, separator, text, end)
}

pub proof fn premium_is_right(window: Window<4>, separator: u8, text: [u8], end: Int) {
  require is_window_at(window, text, end)

  spec cell = premium(window, separator)
  claim if cell.value != unread {
    cell.is_after(separator, text, end)
      and money.parse_premium(cell.text(text, end)) is some(cents)
      and cents == cell.value
  }

  if cell.value == unread { return }
  spec word = window[0]
  spec tens = long_number([window[1], window[2]], separator)
  long_number_ends_text([window[1], window[2]], separator, text, end - 4)
  last_word_is_read(word)
  four_digits_are_joined((word & 0xffff_0000) | ((word & 0xff) << 8) | 0x30)
  prove is_word_at(word, text, end) and text[end - 3] == '.' and cell.size == tens.size + 4
  prove is_digit(text[end - 4]) and is_digit(text[end - 2]) and is_digit(text[end - 1])
  spec units = 10 * max(tens.value, 0) + text[end - 4] - '0'
  spec fraction = 10 * (text[end - 2] - '0') + text[end - 1] - '0'
  prove cell.value == 100 * units + fraction
  one_more_digit(text, end - 4, tens.size - 1, max(tens.value, 0))
  one_more_digit(text, end - 1, 1, text[end - 2] - '0')
  spec digits = text[end - cell.size + 1..end - 3]
  prove cell.text(text, end) == digits + "." + text[end - 2..end]
  money.two_places_are_read(cell.text(text, end), digits, text[end - 2..end])
}
