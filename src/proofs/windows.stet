// Why the arithmetic on words in windows.stet gives the numbers that their bytes spell.
part of windows

spec fn is_digit(byte: u8) -> Bool { '0' <= byte <= '9' }

spec fn has_four_digits(word: u32) -> Bool {
  is_digit(byte_of(word, 0))
    and is_digit(byte_of(word, 1))
    and is_digit(byte_of(word, 2))
    and is_digit(byte_of(word, 3))
}

// The number that the last `count` bytes of a word spell.
spec fn last_number(word: u32, count: Int) -> Int {
  (if count >= 4 { 1000 * (byte_of(word, 0) - '0') } else { 0 })
    + (if count >= 3 { 100 * (byte_of(word, 1) - '0') } else { 0 })
    + (if count >= 2 { 10 * (byte_of(word, 2) - '0') } else { 0 })
    + (if count >= 1 { byte_of(word, 3) - '0' } else { 0 })
}

proof fn four_digits_are_joined(word: u32) {
  claim (non_digits(word) == 0) == has_four_digits(word) by bits
  claim if has_four_digits(word) { to_number(word ^ zeros) == last_number(word, 4) } by bits
}

// Whether a word has these bytes, which end at `end`.
pub spec fn is_word_at(word: u32, text: [u8], end: Int) -> Bool {
  4 <= end <= text.size
    and byte_of(word, 0) == text[end - 4]
    and byte_of(word, 1) == text[end - 3]
    and byte_of(word, 2) == text[end - 2]
    and byte_of(word, 3) == text[end - 1]
}

// Whether the `count` bytes before `end` are digits that spell this number.
spec fn ends_in_number(text: [u8], end: Int, count: Int, number: Int) -> Bool {
  0 <= count <= end <= text.size
    and (every at in end - count..end { is_digit(text[at]) })
    and value_of_digits(text[end - count..end], 10) == number
}

proof fn one_more_digit(text: [u8], end: Int, count: Int, number: Int) {
  require ends_in_number(text, end, count, number), end < text.size, is_digit(text[end])
  claim ends_in_number(text, end + 1, count + 1, 10 * number + text[end] - '0')
}

// Adds the last `count` digits of a word to the number that's just before them.
proof fn word_adds_digits(word: u32, text: [u8], end: Int, count: Int, before: Int, number: Int) {
  require is_word_at(word, text, end), 0 <= count <= 4, count == 4 or number == 0
  require every k in 4 - count..4 { is_digit(byte_of(word, k)) }
  require ends_in_number(text, end - count, before, number)
  claim ends_in_number(text, end, before + count, 10_000 * number + last_number(word, count))
}

proof fn last_digits_are_read(word: u32, separator: u8, text: [u8], end: Int) {
  require is_word_at(word, text, end)

  spec digits = last_digits(word, separator)
  claim if digits.is_separated {
    text[end - digits.size] == separator
      and ends_in_number(text, end, digits.size - 1, digits.number)
  }

  word_adds_digits(word, text, end, digits.size - 1, 0, 0)
}

// Whether the text ends in a cell of this size, which is blank or spells this number.
spec fn ends_in_detail(text: [u8], end: Int, cell: Cell, separator: u8) -> Bool {
  1 <= cell.size <= min(end, 8)
    and end <= text.size
    and text[end - cell.size] == separator
    and (cell.size == 1) == (cell.value == values.blank)
    and (cell.size == 1 or 0 <= cell.value < 10_000_000)
    and ends_in_number(text, end, cell.size - 1, max(cell.value, 0))
}

proof fn long_number_ends_text(window: Window<2>, separator: u8, text: [u8], end: Int) {
  require is_word_at(window[0], text, end), is_word_at(window[1], text, end - 4)

  spec cell = long_number(window, separator)
  claim if cell.value != unread { ends_in_detail(text, end, cell, separator) }

  four_digits_are_joined(window[0])
  last_digits_are_read(window[0], separator, text, end)
  spec high = last_digits(window[1], separator)
  if has_four_digits(window[0]) and high.is_separated {
    word_adds_digits(window[0], text, end, 4, high.size - 1, high.number)
  }
}

proof fn last_word_is_read(word: u32) {
  spec closed_up = (word & 0xffff_0000) | ((word & 0xff) << 8) | 0x30
  claim byte_of(closed_up, 0) == '0' and byte_of(closed_up, 1) == byte_of(word, 0) by bits
  claim byte_of(closed_up, 2) == byte_of(word, 2)
    and byte_of(closed_up, 3) == byte_of(word, 3) by bits
  claim (word >> 8) & 0xff == byte_of(word, 1) by bits
}
