// Why the words and the overlapping stores in usual_rows.stet make up a row's text.
part of usual_rows

// A byte of an amount's word, which has commas before the text.
spec fn padded_byte(cents: Int, at: Int) -> Int {
  start = 8 - spelled_size(cents)
  if at < start {
    ','
  } else if at == start and cents < 0 {
    '-'
  } else {
    byte_before(cents.abs(), 7 - at)
  }
}

spec fn has_word(words: [u8], number: Int, cents: Int) -> Bool {
  0 <= number
    and 8 * number + 8 <= words.size
    and every at in 8 * number..8 * number + 8 { words[at] == padded_byte(cents, at - 8 * number) }
}

spec fn is_usual(cents: Int) -> Bool { least_usual <= cents <= most_usual }

spec fn has_pairs(pairs: [u16; 4], cents: Int) -> Bool {
  every part in 0..4 {
    pairs[part] % 256 == padded_byte(cents, 2 * part)
      and pairs[part] / 256 == padded_byte(cents, 2 * part + 1)
  }
}

spec fn byte_in(pairs: [[u16; lanes]; 4], at: Int) -> Int {
  require 0 <= at < 8 * lanes

  pair = pairs[at / 2 % 4][at / 8]
  if at % 2 == 0 { pair % 256 } else { pair / 256 }
}
