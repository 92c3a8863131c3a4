// Why the fast ways of writing an amount give its text. Their proofs go a byte at a time.
part of money

// The size of an amount's text.
pub spec fn spelled_size(cents: Int) -> Int {
  size = cents.abs()
  4
    + Int(cents < 0)
    + Int(size >= 1000)
    + Int(size >= 10_000)
    + Int(size >= 100_000)
    + Int(size >= 1_000_000)
    + Int(size >= 10_000_000)
    + Int(size >= 100_000_000)
    + Int(size >= 1_000_000_000)
    + Int(size >= 10_000_000_000)
}

// The byte that has `after` more behind it, in an amount that has zeros before it and no sign.
pub spec fn byte_before(size: Int, after: Int) -> Int {
  match after {
    0 => '0' + size % 10
    1 => '0' + size / 10 % 10
    2 => '.'
    3 => '0' + size / 100 % 10
    4 => '0' + size / 1000 % 10
    5 => '0' + size / 10_000 % 10
    6 => '0' + size / 100_000 % 10
    7 => '0' + size / 1_000_000 % 10
    8 => '0' + size / 10_000_000 % 10
    9 => '0' + size / 100_000_000 % 10
    10 => '0' + size / 1_000_000_000 % 10
    else => '0' + size / 10_000_000_000 % 10
  }
}

pub proof fn spelling_has_bytes(cents: Amount) {
  spec text = spelled(cents)
  claim text.size == spelled_size(cents)
  claim if cents < 0 { text[0] == '-' }
  claim every at in Int(cents < 0)..text.size {
    text[at] == byte_before(cents.abs(), text.size - 1 - at)
  }

  spec size = cents.abs()
  whole_part_has_bytes(size, 3)
}

spec fn leading(size: Int, after: Int) -> Int {
  match after {
    3 => size / 100
    4 => size / 1000
    5 => size / 10_000
    6 => size / 100_000
    7 => size / 1_000_000
    8 => size / 10_000_000
    9 => size / 100_000_000
    10 => size / 1_000_000_000
    else => size / 10_000_000_000
  }
}

proof fn whole_part_has_bytes(size: Int, after: Int) {
  require 0 <= size <= max_premium, 3 <= after < spelled_size(size)
  decreases 12 - after

  spec text = decimal(leading(size, after))
  claim text.size == spelled_size(size) - after
  claim every at in 0..text.size { text[at] == byte_before(size, spelled_size(size) - 1 - at) }

  spec number = leading(size, after)
  if number >= 10 { whole_part_has_bytes(size, after + 1) }
}

spec fn has_four_digits(word: u32, n: Int) -> Bool {
  byte_of(word, 0) == '0' + n / 1000
    and byte_of(word, 1) == '0' + n / 100 % 10
    and byte_of(word, 2) == '0' + n / 10 % 10
    and byte_of(word, 3) == '0' + n % 10
}

spec fn has_last_digits(word: u32, n: Int) -> Bool {
  byte_of(word, 0) == '0' + n / 100
    and byte_of(word, 1) == '.'
    and byte_of(word, 2) == '0' + n / 10 % 10
    and byte_of(word, 3) == '0' + n % 10
}

proof fn tables_have_digits(four: Int, last: Int) {
  require 0 <= four < 10_000, 0 <= last < 1000
  claim has_four_digits(four_digits[four], four) and has_last_digits(last_digits[last], last)
}

proof fn shift_moves_bytes(word: u64, by: Int) {
  require 0 <= by <= 4
  claim every k in 0..8 - by { byte_of(word >> (8 * by), k) == byte_of(word, k + by) }
}

// The number of zeros that a word's first four bytes begin with.
spec fn zeros_in(word: u64) -> Int {
  if byte_of(word, 0) != '0' { return 0 }
  if byte_of(word, 1) != '0' { return 1 }
  if byte_of(word, 2) != '0' { return 2 }
  if byte_of(word, 3) != '0' { 3 } else { 4 }
}

pub proof fn two_places_are_read(text: [u8], whole: [u8], fraction: [u8]) {
  require text == whole + "." + fraction, 1 <= whole.size <= 9, fraction.size == 2
  require every byte in whole { '0' <= byte <= '9' }, every byte in fraction { '0' <= byte <= '9' }

  spec cents = 100 * value_of_digits(whole, 10) + value_of_digits(fraction, 10)

  require 1 <= cents <= max_premium

  claim parse_premium(text) == cents
}
