// Amounts, factors and percentages. Each is a whole number of its smallest unit, so none is ever
// rounded by accident.

part proofs/money

pub const max_premium = 99_999_999_999

// A factor of 1, and also 100%.
pub const one = 10_000

// In cents, from 0.01 to 999,999,999.99.
pub type Premium = Int where 1 <= it <= max_premium

// The difference between two premiums, in cents.
pub type Change = Int where -max_premium < it < max_premium

// In ten-thousandths, from 0.0001 to 99,999.9999.
pub type Factor = Int where 1 <= it <= 999_999_999

// What `parse_premium` accepts, in words for a message.
pub const premium_rule = "from 0.01 to 999999999.99, with at most two decimal places"

pub fn parse_premium(text: [u8]) -> Premium? { Premium.of(try parse_fixed(text, 2)) }

pub fn parse_factor(text: [u8]) -> Factor? { Factor.of(try parse_fixed(text, 4)) }

// Reads "7.5" or "7.5%" as 750.
pub fn parse_percent(text: [u8]) -> Int? { parse_fixed(text.strip_suffix("%") else text, 2) }

type Places = Int where 0 <= it <= 4

const powers_of_ten = [1, 10, 100, 1000, 10_000]

// Reads digits with an optional fraction, as a count of the last of `places` decimal places. A
// longer fraction is refused, since it would have to be rounded.
inline fn parse_fixed(text: [u8], places: Places) -> Int? {
  (whole, fraction) = text.cut('.')
  units = try (try whole.parse_digits(10)).checked_mul(powers_of_ten[places])
  digits = fraction else return units
  if digits.size > places { return none }
  units.checked_add((try digits.parse_digits(10)) * powers_of_ten[places - digits.size])
}

// What an amount's text should be, such as "-12.05" for -1205.
pub spec fn spelled(cents: Int) -> [u8] {
  size = cents.abs()
  (if cents < 0 { "-" } else { "" })
    + decimal(size / 100)
    + ['.', u8('0' + size / 10 % 10), u8('0' + size % 10)]
}

pub fn cents_text(cents: i128) -> Text {
  claim result == spelled(cents)

  sign = if cents < 0 { "-" } else { "" }
  "{sign}{cents.abs() / 100}.{Int(cents.abs() % 100).zero_pad(2)}"
}

// Writes 10_500 as "1.05".
pub fn factor_text(factor: Factor) -> Text {
  "{factor / one}.{(factor % one).zero_pad(4)}".without_trailing_zeros()
}

// Writes 750 as "7.5%".
pub fn percent_text(percent: Int) -> Text { "{cents_text(percent).without_trailing_zeros()}%" }

// Any premium, or the difference between two.
pub type Amount = Int where -max_premium <= it <= max_premium

// The room that `store_cents` needs, which is the size of "-999999999.99".
pub const max_amount_size = 13

// The bytes of "0000" to "9999", and of "0.00" to "9.99", with the first in the lowest bits.
const four_digits = List<u32>.filled_by(10_000, n => n.zero_pad(4).bytes.load_le32(0))
const last_digits = List<u32>.filled_by(1000, n => cents_text(n).bytes.load_le32(0))

// Stores what `cents_text` returns, and returns where it ends. It may overwrite the rest of its
// room. Writing amounts is much of the work of rerating a book, so this takes no branch on the
// sign or the length of an amount below 100,000.
pub inline fn store_cents(edit out: [u8], start: Size, cents: Amount) -> Size {
  require start + max_amount_size <= out.size
  claim start < result <= start + max_amount_size
  claim out[start..result] == spelled(cents)
  claim out[..start] == (old out)[..start]

  proof spelling_has_bytes(cents)
  out[start] = '-'
  at = start + Int(cents < 0)
  size = u64(cents.abs())
  if size < 10_000_000 {
    word = last_eight(size)
    end = store_without_zeros(edit out, at, word, 8)
    return end
  }

  high = four_digits[Int(size / 10_000_000)]
  low = last_eight(size % 10_000_000)
  proof tables_have_digits(Int(size / 10_000_000), 0)
  prove every k in 0..8 { byte_of(low, k) == byte_before(size, 7 - k) }
  next = store_without_zeros(edit out, at, high, 4)
  out.store_le64(next, low)
  prove every i in next..next + 8 { out[i] == byte_of(low, i - next) }
  next + 8
}

// Returns the bytes of "00000.00" to "99999.99".
inline fn last_eight(cents: u64) -> u64 {
  proved require cents < 10_000_000
  claim every k in 0..8 { byte_of(result, k) == byte_before(cents, 7 - k) }

  proof tables_have_digits(Int(cents / 1000), Int(cents % 1000))
  u64(four_digits[Int(cents / 1000)]) | (u64(last_digits[Int(cents % 1000)]) << 32)
}

// Stores the `size` bytes of a word, apart from any zeros that its first four begin with.
inline fn store_without_zeros(edit out: [u8], at: Size, word: u64, size: Size) -> Size {
  proved require 4 <= size <= 8, at + 8 <= out.size
  claim result == at + size - zeros_in(word)
  claim every i in at..result { out[i] == byte_of(word, size - (result - i)) }
  claim every i in 0..at { out[i] == (old out)[i] }

  zeros = (u32.wrap(word) ^ 0x3030_3030).trailing_zeros() / 8
  proof shift_moves_bytes(word, zeros)
  out.store_le64(at, word >> (8 * zeros))
  at + size - zeros
}
