// Writes the rows of a batch's usual policies. Vector loops turn each amount into a word of text,
// so that a row takes one store for each cell, and no branch.
//
// The room for the rows is filled with commas first. An amount is at the end of its word, after
// more commas, so a row's words are stored from the last to the first and each covers the next's
// excess.
import masks
import ./columns { Column, Row, RowCount, batch_size }
import ./money { byte_before, spelled_size }
import ./renewal_batch { RenewalBatch, amount_count, least_usual, most_usual, never_there }
import ./row_text
import ./unquoted { Unquoted, cell_between, padding, text_size }

part proofs/usual_rows

pub type UsualRows {
  words: [[u8; 8 * batch_size]; amount_count] = [[0; 8 * batch_size]; amount_count],
  offsets: [Column<u8>; amount_count] = [[0; batch_size]; amount_count],  // from the id's end
  endings: Column<u64> = [0; batch_size],
  tail_sizes: Column<u8> = [0; batch_size],
}

pub fn UsualRows.new() -> UsualRows { UsualRows {} }

const status = ",renewed"

// The most that follows an id: the status, the amounts, and five digits or "never" for the years.
const max_tail = status.size + 9 * amount_count + ",never,\n".size

// The stores for a row can't reach this far past its id, whatever `offsets` holds.
const reach = 256 + 16

const lanes = 32

// Whether a policy's amounts and years are ones that this module can write.
pub spec fn can_write(batch: RenewalBatch, row: Row) -> Bool {
  batch.is_small(row) and batch.years[row] >= never_there
}

// Whether the words for a policy's row have been made.
pub spec fn UsualRows.is_ready(self, batch: RenewalBatch, row: Row) -> Bool {
  can_write(batch, row)
    and has_cells(@words, @offsets, batch, amount_count, row)
    and has_tail(@endings, @tail_sizes, @offsets[amount_count - 1], batch.years[row], row)
}

pub simd fn UsualRows.fill(edit self, batch: RenewalBatch, size: RowCount) {
  claim every row in 0..size {
    if can_write(batch, row) { @is_ready(batch, row) }
  }

  for group in 0..size.ceil_div(lanes) {
    invariant every row in 0..lanes * group {
      if can_write(batch, row) { @is_ready(batch, row) }
    }

    @spell_amounts(batch, lanes * group)
    @spell_years(batch.years, lanes * group)
  }
}

inline fn UsualRows.spell_amounts(edit self, batch: RenewalBatch, first: Size) {
  require first + lanes <= batch_size
  proved require every row in 0..first {
    if can_write(batch, row) { has_cells(@words, @offsets, batch, amount_count, row) }
  }

  claim every row in 0..first + lanes {
    if can_write(batch, row) { has_cells(@words, @offsets, batch, amount_count, row) }
  }

  claim every row in 0..first {
    @offsets[amount_count - 1][row] == (old @offsets)[amount_count - 1][row]
  }

  var offsets = [u16(status.size - 8); lanes], which: Size = 0
  while which < amount_count {
    invariant every row in first..first + lanes {
      if can_write(batch, row) {
        has_cells(@words, @offsets, batch, which, row)
          and offsets[row - first] == cells_size(batch, which, row)
      }
    }

    sizes = spell(
      batch.amounts[which][first..first + lanes],
      edit @words[which][8 * first..][..8 * lanes],
    )
    for k in 0..lanes { offsets[k] +%= sizes[k] +% 1 }
    store_offsets(edit @offsets[which], first, offsets)
    which += 1
  }
}

inline fn store_offsets(edit column: Column<u8>, first: Size, offsets: [u16; lanes]) {
  require first + lanes <= batch_size
  claim every row in 0..first { column[row] == (old column)[row] }
  claim every row in first..first + lanes { column[row] == u8.wrap(offsets[row - first]) }

  for k in 0..lanes { column[first + k] = u8.wrap(offsets[k]) }
}

inline fn UsualRows.spell_years(edit self, years: Column<i32>, first: Size) {
  require first + lanes <= batch_size
  claim every row in 0..first {
    @endings[row] == (old @endings)[row] and @tail_sizes[row] == (old @tail_sizes)[row]
  }

  claim every row in first..first + lanes {
    if years[row] >= never_there {
      has_tail(@endings, @tail_sizes, @offsets[amount_count - 1], years[row], row)
    }
  }

  var ending_sizes = [u8(0); lanes]
  for k in 0..lanes {
    invariant every row in first..first + k {
      if never_there <= years[row] < 15 {
        is_ending(@endings[row], ending_sizes[row - first], years[row])
      }
    }

    // A longer wait gets the wrong entry here, and is put right below.
    entry = Int((years[first + k] -% never_there) & 15)
    proof short_waits_are_right(entry)
    @endings[first + k] = short_waits.words[entry]
    ending_sizes[k] = short_waits.sizes[entry]
  }

  for k in 0..lanes {
    @tail_sizes[first + k] = @offsets[amount_count - 1][first + k] +% 8 +% ending_sizes[k]
  }

  var long_waits = u64(masks.bitmask_x32(k => years[first + k] >= 15))
  while long_waits != 0 {
    invariant every row in first..first + lanes {
      if years[row] >= never_there and not has_bit(long_waits, row - first) {
        has_tail(@endings, @tail_sizes, @offsets[amount_count - 1], years[row], row)
      }
    }

    row = first + masks.first_set_bit(long_waits)
    (word, size_of_ending) = ending_for(years[row])
    @endings[row] = word
    @tail_sizes[row] = @offsets[amount_count - 1][row] +% 8 +% size_of_ending
    long_waits = masks.clear_first_set_bit(long_waits)
  }
}

// Returns a word that begins with the years and the empty reason, and their size. The rest of it is
// commas.
fn ending_for(years: i32) -> (u64, u8) {
  require never_there <= years < 100_000  // No usual policy takes that long.
  claim is_ending(result.0, result.1, years)

  if years == never_there { return (",never,\n".bytes.load_le64(0), 8) }

  var word = ",\n,,,,,,".bytes.load_le64(0), size: u8 = 3, left = u32(years)
  spec var done: [u8] = ",\n"
  loop {
    invariant decimal(years) + ",\n" == decimal(left) + done
    invariant size == done.size + 1
      and 3 <= size <= 7
      and left < [100_000, 10_000, 1000, 100, 10][size - 3]

    proof byte_goes_in_front(word, done, u8('0' + left % 10))
    spec done = [u8('0' + left % 10)] + done
    (word, size, left) = ((word <<% 8) | ('0' + left % 10), size + 1, left / 10)
    if left == 0 {
      proof byte_goes_in_front(word, done, ',')
      return ((word <<% 8) | ',', size)
    }
  }
}

// The endings for "never", and then for 0 to 14 years.
const short_waits = endings_from(never_there)

type Endings { words: [u64; 16] = [0; 16], sizes: [u8; 16] = [0; 16] }

fn endings_from(first: i32) -> Endings {
  var made = Endings {}
  for at in 0..16 {
    (made.words[at], made.sizes[at]) = ending_for(first + i32(at))
  }

  made
}

// What to add to the first four digits of "00000.00" to make them text, for each number of them
// that are needed, and then the same for a negative amount. They come in two pairs.
const prefixes = [",,,,", ",,,0", ",,00", ",000", "0000", ",,,-", ",,-0", ",-00", "-000"]
const first_pairs = pairs_at(0)
const second_pairs = pairs_at(2)

fn pairs_at(at: Size) -> [u16; 16] {
  var pairs = [u16(0); 16]
  for number, prefix in prefixes { pairs[number] = prefix.bytes.load_le16(at) }
  pairs
}

// Stores each amount at the end of its eight bytes, and returns their sizes. An amount that isn't
// usual gives nonsense, which is why the arithmetic wraps.
inline fn spell(cents: [i32], edit words: [u8]) -> [u16; lanes] {
  require cents.size == lanes, words.size == 8 * lanes
  claim every k in 0..lanes {
    if is_usual(cents[k]) {
      has_word(words, k, cents[k]) and result[k] == spelled_size(cents[k])
    }
  }

  var tens = [u16(0); lanes], rest = [u16(0); lanes], signs = [u16(0); lanes]
  for k in 0..lanes {
    (tens[k], rest[k]) = split_at_ten(cents[k])
    signs[k] = u16(cents[k] < 0)
  }

  var pairs = [[u16(0); lanes]; 4], sizes = [u16(0); lanes]
  for k in 0..lanes {
    invariant every j in 0..k {
      if is_usual(cents[j]) {
        has_pairs([pairs[0][j], pairs[1][j], pairs[2][j], pairs[3][j]], cents[j])
          and sizes[j] == spelled_size(cents[j])
      }
    }

    (four, size) = pairs_for(tens[k], rest[k], signs[k], proof_only(cents[k]))
    (pairs[0][k], pairs[1][k], pairs[2][k], pairs[3][k]) = (four[0], four[1], four[2], four[3])
    sizes[k] = size
  }

  interleave(pairs, edit words)

  sizes
}

// Returns an amount's size in tens, and the cents that are left.
inline fn split_at_ten(cents: i32) -> (u16, u16) {
  claim if is_usual(cents) {
    result.0 == Int(cents).abs() / 1000 and result.1 == Int(cents).abs() % 1000
  }

  // This divides by 1000 in narrow lanes. The guess is either right or one too low.
  size = u32.wrap(max(cents, 0 -% cents))
  guess = multiply_high(u16.wrap(size >> 8), 16_777)
  left = u16.wrap(size) -% guess *% 1000

  (if left >= 1000 { guess + 1 } else { guess }, if left >= 1000 { left - 1000 } else { left })
}

// Returns an amount's word as four pairs of bytes, and the size of its text.
inline fn pairs_for(tens: u16, rest: u16, sign: u16, cents: ProofOnly<i32>) -> ([u16; 4], u16) {
  spec is_split = is_usual(cents)
    and tens == Int(cents).abs() / 1000
    and rest == Int(cents).abs() % 1000
    and sign == Int(cents < 0)
  claim if is_split {
    has_pairs(result.0, cents) and result.1 == spelled_size(cents)
  }

  digits = u16(tens >= 1) + u16(tens >= 10) + u16(tens >= 100) + u16(tens >= 1000)
  prefix = Int((digits +% 5 *% sign) & 15)
  thousands = hundreds_in(tens)
  units = hundreds_in(rest)
  pairs = [
    two_digits(thousands) +% first_pairs[prefix],
    two_digits(tens -% 100 *% thousands) +% second_pairs[prefix],
    units +% "0.".bytes.load_le16(0),
    two_digits(rest -% 100 *% units) +% "00".bytes.load_le16(0),
  ]
  proof if is_split {
    spec size = Int(cents).abs()
    prove prefix == digits + 5 * sign and digits + sign + 4 == spelled_size(cents) and prefix <= 8
    prove thousands == size / 100_000 and tens -% 100 *% thousands == size / 1000 % 100
    prove units == size / 100 % 10 and rest -% 100 *% units == size % 100
    prove two_digits(thousands) == size / 1_000_000 + 256 * (size / 100_000 % 10)
    prove two_digits(tens -% 100 *% thousands) == size / 10_000 % 10 + 256 * (size / 1000 % 10)
    prove pairs[0] == padded_byte(cents, 0) + 256 * padded_byte(cents, 1)
    prove pairs[1] == padded_byte(cents, 2) + 256 * padded_byte(cents, 3)
  }

  (pairs, digits +% sign +% 4)
}

// Stores each lane's four pairs together.
inline fn interleave(pairs: [[u16; lanes]; 4], edit words: [u8]) {
  require words.size == 8 * lanes
  claim every at in 0..8 * lanes { words[at] == byte_in(pairs, at) }

  for part in 0..4 {
    var in_order = [u16(0); lanes]
    for k in 0..lanes { in_order[k] = pairs[k % 4][8 * part + k / 4] }
    for k in 0..lanes { words.store_le16(2 * (lanes * part + k), in_order[k]) }
  }
}

inline fn multiply_high(a: u16, b: u16) -> u16 { u16((u32(a) * u32(b)) >> 16) }

inline fn hundreds_in(number: u16) -> u16 {
  claim if number < 10_000 { result == number / 100 }

  multiply_high(number, 5243) >> 3
}

// Returns the tens of a number below 100 in the low byte, and its units in the high one.
inline fn two_digits(number: u16) -> u16 {
  claim if number < 100 { result == number / 10 + 256 * (number % 10) }

  tens = multiply_high(number, 6554)
  (number <<% 8) -% tens *% (10 * 256 - 1)
}

// The rows of the policies from `first` to `end`.
pub spec fn rows_text(
  batch: RenewalBatch,
  first: Row,
  end: Int,
  text: [u8; text_size],
  id_starts: Column<u16>,
  id_ends: Column<u16>,
) -> [u8] {
  require first <= end <= batch_size

  if end == first { return [] }
  rows_text(batch, first, end - 1, text, id_starts, id_ends)
    + cell_between(text, id_starts[end - 1], id_ends[end - 1])
    + tail_of(batch, end - 1)
}

pub spec fn tail_of(batch: RenewalBatch, row: Row) -> [u8] {
  row_text.renewed(batch.amounts_of(row), batch.years[row])
}

// Adds the rows of these policies, which all have to be usual.
pub simd fn UsualRows.write_all(
  self,
  edit out: List<u8>,
  first: Row,
  end: RowCount,
  cells: Unquoted,
  id_column: Size,
  batch: ProofOnly<RenewalBatch>,
) {
  require first <= end, id_column + 1 < cells.starts.size
  proved require every row in first..end { @is_ready(batch, row) }
  claim out
    == old out + rows_text(
      batch,
      first,
      end,
      cells.text,
      cells.starts[id_column],
      cells.starts[id_column + 1],
    )

  starts = cells.starts[id_column]
  ends = cells.starts[id_column + 1]
  var longest: u16 = 0
  for k in 0..batch_size { longest = max(longest, ends[k] -% starts[k]) }

  start = out.size
  out.grow_by((end - first) * (Int(longest) + max_tail) + 16 + reach, ',')
  size = @store_rows(edit out[start..], first, end, cells.text, starts, ends, batch)
  out.truncate(start + size)
}

fn UsualRows.store_rows(
  self,
  edit room: [u8],
  first: Row,
  end: RowCount,
  text: [u8; text_size],
  id_starts: Column<u16>,
  id_ends: Column<u16>,
  batch: ProofOnly<RenewalBatch>,
) -> Size {
  proved require first <= end, every row in first..end { @is_ready(batch, row) }
  proved require every at in 0..room.size { room[at] == ',' }
  claim result <= room.size
    and room[..result] == rows_text(batch, first, end, text, id_starts, id_ends)

  var at: Size = 0
  for row in first..end {
    invariant every i in at..room.size { room[i] == ',' }

    start = padding + Int(id_starts[row])
    size = Size(Int(id_ends[row]) - Int(id_starts[row]) - 1)
    copy_id(edit room, at, text, start, size)
    at += size
    tail = @store_tail(edit room[at..at + reach], row, batch)

    at += tail
  }

  at
}

// Copies an id sixteen bytes at a time, so up to sixteen after it are overwritten too.
inline fn copy_id(edit room: [u8], at: Size, text: [u8; text_size], start: Size, size: Size) {
  claim at + size <= room.size and start + size <= text_size
  claim every i in at..at + size { room[i] == text[start + i - at] }
  claim every i in 0..room.size {
    if i < at or i >= at + size + 16 { room[i] == (old room)[i] }
  }

  room[at..at + 16].copy_from(text[start..start + 16])
  var copied = 16
  while copied < size {
    room[at + copied..][..16].copy_from(text[start + copied..][..16])
    copied += 16
  }
}

// Adds what follows the id in one usual policy's row.
pub fn UsualRows.write_tail(self, edit out: List<u8>, row: Row, batch: ProofOnly<RenewalBatch>) {
  proved require @is_ready(batch, row)
  claim out == old out + tail_of(batch, row)

  at = out.size
  out.grow_by(reach, ',')
  out.truncate(at + @store_tail(edit out[at..], row, batch))
}

// Returns the size of the tail.
inline fn UsualRows.store_tail(
  self,
  edit room: [u8],
  row: Row,
  batch: ProofOnly<RenewalBatch>,
) -> Size {
  require room.size == reach
  proved require @is_ready(batch, row), every at in 16..reach { room[at] == ',' }
  claim result <= reach and room[..result] == tail_of(batch, row)
  claim every at in result..reach { room[at] == ',' }

  spec text = row_text.cells(batch.amounts_of(row), amount_count)
  proof cells_have_size(batch, amount_count, row)
  room[..16].fill(',')
  for which in reverse 0..amount_count {
    invariant every at in 0..reach {
      room[at]
        == if 8 + cells_size(batch, which, row) <= at < 8 + text.size { text[at - 8] } else { ',' }
    }

    proof cell_has_bytes(batch, which, amount_count, row)
    room.store_le64(Int(@offsets[which][row]), @words[which].load_le64(8 * row))
  }

  room.store_le64(0, status.bytes.load_le64(0))
  room.store_le64(Int(@offsets[amount_count - 1][row]) + 8, @endings[row])
  spec ending = row_text.ending(batch.years[row])
  spec end = 8 + text.size
  prove every at in end..end + 8 { room[at] == byte_of(@endings[row], at - end) }
  prove @tail_sizes[row] == end + ending.size
  Int(@tail_sizes[row])
}
