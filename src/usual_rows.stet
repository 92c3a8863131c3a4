// Writes the rows of a batch's usual policies. Vector loops turn each amount into a word of text,
// so that a row takes one store for each cell, and no branch.
//
// The room for the rows is filled with commas first. An amount is at the end of its word, after
// more commas, so a row's words are stored from the last to the first and each covers the next's
// excess.
import masks
import ./columns { Column, Row, RowCount, batch_size }
import ./money { byte_before, spelled_size }
import ./renewals { Renewals, amount_count, least_usual, most_usual, never_there }
import ./unquoted { Unquoted, padding, text_size }

part proofs/usual_rows

pub type UsualRows {
  words: [[u8; 8 * batch_size]; amount_count] = [[0; 8 * batch_size]; amount_count],
  offsets: [Column<u8>; amount_count] = [[0; batch_size]; amount_count],  // from the id's end
  endings: Column<u64> = [0; batch_size],
  tail_sizes: Column<u8> = [0; batch_size],
}

pub fn UsualRows.new() -> UsualRows { UsualRows {} }

const status = ",renewed"

// The most that follows an id: the status, the amounts, and five digits or "never" for the years.
const max_tail = status.size + 9 * amount_count + ",never,\n".size

// The stores for a row can't reach this far past its id, whatever `offsets` holds.
const reach = 256 + 16

const lanes = 32

pub simd fn UsualRows.fill(edit self, batch: Renewals, size: RowCount) {
  for group in 0..size.ceil_div(lanes) {
    first = lanes * group
    var offsets = [u16(status.size - 8); lanes], which: Size = 0
    while which < amount_count {
      sizes = spell(
        batch.amounts[which][first..first + lanes],
        edit @words[which][8 * first..][..8 * lanes],
      )
      for k in 0..lanes { offsets[k] +%= sizes[k] +% 1 }
      edit column = @offsets[which]
      for k in 0..lanes { column[first + k] = u8.wrap(offsets[k]) }
      which += 1
    }

    var ending_sizes = [u8(0); lanes]
    for k in 0..lanes {
      // A longer wait gets the wrong entry here, and is put right below.
      entry = Int((batch.years[first + k] -% never_there) & 15)
      @endings[first + k] = short_waits.words[entry]
      ending_sizes[k] = short_waits.sizes[entry]
    }

    for k in 0..lanes {
      @tail_sizes[first + k] = u8.wrap(offsets[k]) +% 8 +% ending_sizes[k]
    }

    var long_waits = u64(masks.bitmask_x32(k => batch.years[first + k] - never_there > 15))
    while long_waits != 0 {
      row = first + masks.first_set_bit(long_waits)
      (word, size_of_ending) = ending_for(batch.years[row])
      @endings[row] = word
      @tail_sizes[row] = @offsets[amount_count - 1][row] +% 8 +% size_of_ending
      long_waits = masks.clear_first_set_bit(long_waits)
    }
  }
}

// Returns a word that begins with the years and the empty reason, and their size. The rest of it is
// commas. No usual policy takes 100,000 years, so they fit.
fn ending_for(years: i32) -> (u64, u8) {
  if years == never_there { return (",never,\n".bytes.load_le64(0), 8) }
  var word = ",\n,,,,,,".bytes.load_le64(0), size: u8 = 3, left = u32(years)
  loop {
    (word, size, left) = ((word <<% 8) | ('0' + left % 10), size + 1, left / 10)
    if left == 0 { return ((word <<% 8) | ',', size) }
  }
}

// The endings for "never", and then for 0 to 14 years.
const short_waits = endings_from(never_there)

type Endings { words: [u64; 16] = [0; 16], sizes: [u8; 16] = [0; 16] }

fn endings_from(first: i32) -> Endings {
  var made = Endings {}
  for at in 0..16 {
    (made.words[at], made.sizes[at]) = ending_for(first + i32(at))
  }

  made
}

// What to add to the first four digits of "00000.00" to make them text, for each number of them
// that are needed, and then the same for a negative amount. They come in two pairs.
const prefixes = [",,,,", ",,,0", ",,00", ",000", "0000", ",,,-", ",,-0", ",-00", "-000"]
const first_pairs = pairs_at(0)
const second_pairs = pairs_at(2)

fn pairs_at(at: Size) -> [u16; 16] {
  var pairs = [u16(0); 16]
  for number, prefix in prefixes { pairs[number] = prefix.bytes.load_le16(at) }
  pairs
}

// Stores each amount at the end of its eight bytes, and returns their sizes. An amount that isn't
// usual gives nonsense, which is why the arithmetic wraps.
inline fn spell(cents: [i32], edit words: [u8]) -> [u16; lanes] {
  require cents.size == lanes, words.size == 8 * lanes
  claim every k in 0..lanes {
    if is_usual(cents[k]) {
      has_word(words, k, cents[k]) and result[k] == spelled_size(cents[k])
    }
  }

  var tens = [u16(0); lanes], rest = [u16(0); lanes], signs = [u16(0); lanes]
  for k in 0..lanes {
    invariant every j in 0..k {
      if is_usual(cents[j]) {
        tens[j] == Int(cents[j]).abs() / 1000
          and rest[j] == Int(cents[j]).abs() % 1000
          and signs[j] == Int(cents[j] < 0)
      }
    }

    (tens[k], rest[k]) = split_at_ten(cents[k])
    signs[k] = u16(cents[k] < 0)
  }

  var pairs = [[u16(0); lanes]; 4], sizes = [u16(0); lanes]
  for k in 0..lanes {
    invariant every j in 0..k {
      if is_usual(cents[j]) {
        has_pairs([pairs[0][j], pairs[1][j], pairs[2][j], pairs[3][j]], cents[j])
          and sizes[j] == spelled_size(cents[j])
      }
    }

    (four, size) = pairs_for(tens[k], rest[k], signs[k], proof_only(cents[k]))
    (pairs[0][k], pairs[1][k], pairs[2][k], pairs[3][k]) = (four[0], four[1], four[2], four[3])
    sizes[k] = size
  }

  interleave(pairs, edit words)
  prove every k in 0..lanes {
    if is_usual(cents[k]) { has_word(words, k, cents[k]) }
  } by {
    prove every at in 8 * k..8 * k + 8 { words[at] == padded_byte(cents[k], at - 8 * k) } by {
      spec part = at / 2 % 4
      prove pairs[part][k] == [pairs[0][k], pairs[1][k], pairs[2][k], pairs[3][k]][part]
      prove words[at] == byte_in(pairs, at)
    }
  }

  sizes
}

// Returns an amount's size in tens, and the cents that are left.
inline fn split_at_ten(cents: i32) -> (u16, u16) {
  claim if is_usual(cents) {
    result.0 == Int(cents).abs() / 1000 and result.1 == Int(cents).abs() % 1000
  }

  // This divides by 1000 in narrow lanes. The guess is either right or one too low.
  size = u32.wrap(max(cents, 0 -% cents))
  guess = multiply_high(u16.wrap(size >> 8), 16_777)
  left = u16.wrap(size) -% guess *% 1000
  prove if is_usual(cents) {
    size == Int(cents).abs() and guess == Int(size) / 256 * 16_777 / 65_536
  }

  prove if is_usual(cents) { 0 <= size - 1000 * guess < 2000 }
  prove if is_usual(cents) { left == size - 1000 * guess }
  (if left >= 1000 { guess + 1 } else { guess }, if left >= 1000 { left - 1000 } else { left })
}

// Returns an amount's word as four pairs of bytes, and the size of its text.
inline fn pairs_for(tens: u16, rest: u16, sign: u16, cents: ProofOnly<i32>) -> ([u16; 4], u16) {
  spec is_split = is_usual(cents)
    and tens == Int(cents).abs() / 1000
    and rest == Int(cents).abs() % 1000
    and sign == Int(cents < 0)
  claim if is_split {
    has_pairs(result.0, cents) and result.1 == spelled_size(cents)
  }

  digits = u16(tens >= 1) + u16(tens >= 10) + u16(tens >= 100) + u16(tens >= 1000)
  prefix = Int((digits +% 5 *% sign) & 15)
  thousands = hundreds_in(tens)
  units = hundreds_in(rest)
  pairs = [
    two_digits(thousands) +% first_pairs[prefix],
    two_digits(tens -% 100 *% thousands) +% second_pairs[prefix],
    units +% "0.".bytes.load_le16(0),
    two_digits(rest -% 100 *% units) +% "00".bytes.load_le16(0),
  ]
  proof if is_split {
    spec size = Int(cents).abs()
    prove prefix == digits + 5 * sign and digits + sign + 4 == spelled_size(cents) and prefix <= 8
    prove thousands == size / 100_000 and tens -% 100 *% thousands == size / 1000 % 100
    prove units == size / 100 % 10 and rest -% 100 *% units == size % 100
    prove two_digits(thousands) == size / 1_000_000 + 256 * (size / 100_000 % 10)
    prove two_digits(tens -% 100 *% thousands) == size / 10_000 % 10 + 256 * (size / 1000 % 10)
    prove two_digits(rest -% 100 *% units) == size / 10 % 10 + 256 * (size % 10)
    prove pairs[0] == padded_byte(cents, 0) + 256 * padded_byte(cents, 1) by { cases prefix }
    prove pairs[1] == padded_byte(cents, 2) + 256 * padded_byte(cents, 3) by { cases prefix }
    prove pairs[2] == padded_byte(cents, 4) + 256 * padded_byte(cents, 5)
    prove pairs[3] == padded_byte(cents, 6) + 256 * padded_byte(cents, 7)
  }

  (pairs, digits +% sign +% 4)
}

// Stores each lane's four pairs together.
inline fn interleave(pairs: [[u16; lanes]; 4], edit words: [u8]) {
  require words.size == 8 * lanes
  claim every at in 0..8 * lanes { words[at] == byte_in(pairs, at) }

  for part in 0..4 {
    invariant every at in 0..2 * lanes * part { words[at] == byte_in(pairs, at) }

    var in_order = [u16(0); lanes]
    for k in 0..lanes { in_order[k] = pairs[k % 4][8 * part + k / 4] }
    for k in 0..lanes {
      invariant every at in 0..2 * (lanes * part + k) { words[at] == byte_in(pairs, at) }

      spec first = 2 * (lanes * part + k)
      prove byte_in(pairs, first) == in_order[k] % 256
        and byte_in(pairs, first + 1) == in_order[k] / 256
      words.store_le16(2 * (lanes * part + k), in_order[k])
    }
  }
}

inline fn multiply_high(a: u16, b: u16) -> u16 { u16((u32(a) * u32(b)) >> 16) }

inline fn hundreds_in(number: u16) -> u16 {
  claim if number < 10_000 { result == number / 100 }

  multiply_high(number, 5243) >> 3
}

// Returns the tens of a number below 100 in the low byte, and its units in the high one.
inline fn two_digits(number: u16) -> u16 {
  claim if number < 100 { result == number / 10 + 256 * (number % 10) }

  tens = multiply_high(number, 6554)
  (number <<% 8) -% tens *% (10 * 256 - 1)
}

// Adds the rows of these policies, which all have to be usual.
pub simd fn UsualRows.write_all(
  self,
  edit out: List<u8>,
  first: Row,
  end: RowCount,
  cells: Unquoted,
  id_column: Size,
) {
  starts = cells.starts[id_column]
  ends = cells.starts[id_column + 1]
  var longest: u16 = 0
  for k in 0..batch_size { longest = max(longest, ends[k] -% starts[k]) }

  start = out.size
  out.grow_by((end - first) * (Int(longest) + max_tail) + 16 + reach, ',')
  size = @store_rows(edit out[start..], first, end, cells.text, starts, ends)
  out.truncate(start + size)
}

fn UsualRows.store_rows(
  self,
  edit room: [u8],
  first: Row,
  end: RowCount,
  text: [u8; text_size],
  id_starts: Column<u16>,
  id_ends: Column<u16>,
) -> Size {
  var at: Size = 0
  for row in first..end {
    start = padding + Int(id_starts[row])
    size = Int(id_ends[row] -% id_starts[row]) - 1
    room[at..at + 16].copy_from(text[start..start + 16])
    var copied = 16
    while copied < size {
      room[at + copied..][..16].copy_from(text[start + copied..][..16])
      copied += 16
    }

    at += size
    at += @store_tail(edit room[at..at + reach], row)
  }

  at
}

// Adds what follows the id in one usual policy's row.
pub fn UsualRows.write_tail(self, edit out: List<u8>, row: Row) {
  at = out.size
  out.grow_by(reach, ',')
  out.truncate(at + @store_tail(edit out[at..], row))
}

// Returns the size of the tail. All but the first 16 bytes of `room` have to be commas, and all
// those after the tail still are.
inline fn UsualRows.store_tail(self, edit room: [u8], row: Row) -> Size {
  require room.size == reach

  room[..16].fill(',')
  for which in reverse 0..amount_count {
    room.store_le64(Int(@offsets[which][row]), @words[which].load_le64(8 * row))
  }

  room.store_le64(0, status.bytes.load_le64(0))
  room.store_le64(Int(@offsets[amount_count - 1][row]) + 8, @endings[row])
  Int(@tail_sizes[row])
}
