// Why the words and the overlapping stores in usual_rows.stet make up a row's text.
part of usual_rows

// A byte of an amount's word, which has commas before the text.
spec fn padded_byte(cents: Int, at: Int) -> Int {
  start = 8 - spelled_size(cents)
  if at < start {
    ','
  } else if at == start and cents < 0 {
    '-'
  } else {
    byte_before(cents.abs(), 7 - at)
  }
}

spec fn has_word(words: [u8], number: Int, cents: Int) -> Bool {
  0 <= number
    and 8 * number + 8 <= words.size
    and every at in 8 * number..8 * number + 8 { words[at] == padded_byte(cents, at - 8 * number) }
}

spec fn is_usual(cents: Int) -> Bool { least_usual <= cents <= most_usual }

spec fn has_pairs(pairs: [u16; 4], cents: Int) -> Bool {
  every part in 0..4 {
    pairs[part] % 256 == padded_byte(cents, 2 * part)
      and pairs[part] / 256 == padded_byte(cents, 2 * part + 1)
  }
}

spec fn byte_in(pairs: [[u16; lanes]; 4], at: Int) -> Int {
  require 0 <= at < 8 * lanes

  pair = pairs[at / 2 % 4][at / 8]
  if at % 2 == 0 { pair % 256 } else { pair / 256 }
}

// The size of a row's first `count` amounts, with their commas.
spec fn cells_size(batch: RenewalBatch, count: Int, row: Row) -> Int {
  require 0 <= count <= amount_count
  claim 5 * count <= result
  claim if batch.is_small(row) { result <= 9 * count }

  if count == 0 {
    0
  } else {
    cells_size(batch, count - 1, row) + 1 + spelled_size(batch.amounts[count - 1][row])
  }
}

spec fn has_cells(
  words: [[u8; 8 * batch_size]; amount_count],
  offsets: [Column<u8>; amount_count],
  batch: RenewalBatch,
  count: Int,
  row: Row,
) -> Bool {
  require 0 <= count <= amount_count

  every which in 0..count {
    has_word(words[which], row, batch.amounts[which][row])
      and offsets[which][row] == cells_size(batch, which + 1, row)
  }
}

// Whether a word has this text, and then commas.
spec fn starts_word(word: u64, text: [u8]) -> Bool {
  text.size <= 8 and every k in 0..8 {
    byte_of(word, k) == if k < text.size { text[k] } else { ',' }
  }
}

spec fn is_ending(word: u64, size: Int, years: Int) -> Bool {
  size == row_text.ending(years).size and starts_word(word, row_text.ending(years))
}

spec fn has_tail(
  endings: Column<u64>,
  tail_sizes: Column<u8>,
  offsets: Column<u8>,
  years: Int,
  row: Row,
) -> Bool {
  ending = row_text.ending(years)
  starts_word(endings[row], ending) and tail_sizes[row] == offsets[row] +% 8 +% u8.wrap(ending.size)
}

proof fn byte_goes_in_front(word: u64, text: [u8], byte: u8) {
  require starts_word(word, text), text.size < 8
  claim starts_word((word <<% 8) | byte, [byte] + text)

  prove every k in 1..8 { byte_of((word <<% 8) | byte, k) == byte_of(word, k - 1) }
}

proof fn short_waits_are_right(entry: Int) {
  require 0 <= entry < 16
  claim is_ending(short_waits.words[entry], short_waits.sizes[entry], entry - 1)
}

proof fn cells_have_size(batch: RenewalBatch, count: Int, row: Row) {
  require 0 <= count <= amount_count, batch.is_small(row)
  claim row_text.cells(batch.amounts_of(row), count).size == cells_size(batch, count, row)

  if count > 0 { cells_have_size(batch, count - 1, row) }
}

// Where one amount and its comma are in a row's text.
proof fn cell_has_bytes(batch: RenewalBatch, which: Int, count: Int, row: Row) {
  require 0 <= which < count <= amount_count, batch.is_small(row)

  spec text = row_text.cells(batch.amounts_of(row), count)
  spec start = cells_size(batch, which, row)
  spec end = cells_size(batch, which + 1, row)
  claim end <= text.size and text[start] == ','
  claim every at in start + 1..end {
    text[at] == padded_byte(batch.amounts[which][row], at + 8 - end)
  }

  cells_have_size(batch, count - 1, row)
  if which < count - 1 {
    cell_has_bytes(batch, which, count - 1, row)
  } else {
    money.spelling_has_bytes(batch.amounts[which][row])
  }
}
