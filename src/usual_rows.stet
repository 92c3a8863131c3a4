// Writes the rows of a batch's usual policies. Vector loops turn each amount into a word of text,
// so that a row takes one store for each cell, and no branch.
//
// The room for the rows is filled with commas first. An amount is at the end of its word, after
// more commas, so a row's words are stored from the last to the first and each covers the next's
// excess.
import cpu/simd512
import ./columns { Column, Row, RowCount, batch_size }
import ./renewals { Renewals, amount_count, never_there }
import ./unquoted { Unquoted, padding }

pub type UsualRows {
  words: [[u8; 8 * batch_size]; amount_count] = [[0; 8 * batch_size]; amount_count],
  offsets: [Column<u8>; amount_count] = [[0; batch_size]; amount_count],  // from the id's end
}

pub fn UsualRows.new() -> UsualRows { UsualRows {} }

const status = ",renewed"

// The most that follows an id: the status, the amounts, and five digits or "never" for the years.
const max_tail = status.size + 9 * amount_count + ",never,\n".size

// The stores for a row can't reach this far past its id, whatever `offsets` holds.
const reach = 256 + 16

const lanes = 32

pub simd fn UsualRows.fill(edit self, batch: Renewals) {
  simd512.enable()
  for first in 0..batch_size by lanes {
    var offsets = [u16(status.size - 8); lanes], which: Size = 0
    while which < amount_count {
      sizes = spell(
        batch.amounts[which][first..first + lanes],
        edit @words[which][8 * first..][..8 * lanes],
      )
      for k in 0..lanes { offsets[k] +%= sizes[k] +% 1 }
      edit column = @offsets[which]
      for k in 0..lanes { column[first + k] = u8.wrap(offsets[k]) }
      which += 1
    }
  }
}

// What to add to the first four digits of "00000.00" to make them text, for each number of them
// that are needed, and then the same for a negative amount. They come in two pairs.
const prefixes = [",,,,", ",,,0", ",,00", ",000", "0000", ",,,-", ",,-0", ",-00", "-000"]
const first_pairs = pairs_at(0)
const second_pairs = pairs_at(2)

fn pairs_at(at: Size) -> [u16; 16] {
  var pairs = [u16(0); 16]
  for number, prefix in prefixes { pairs[number] = prefix.bytes.load_le16(at) }
  pairs
}

// Stores each amount at the end of its eight bytes, and returns their sizes. An amount that isn't
// usual gives nonsense, which is why the arithmetic wraps.
inline fn spell(cents: [i32], edit words: [u8]) -> [u16; lanes] {
  require cents.size == lanes, words.size == 8 * lanes

  var tens = [u16(0); lanes], rest = [u16(0); lanes], signs = [u16(0); lanes]
  for k in 0..lanes {
    size = u32.wrap(max(cents[k], 0 -% cents[k]))
    tens[k] = u16.wrap(size / 1000)
    rest[k] = u16.wrap(size) -% tens[k] *% 1000
    signs[k] = u16(cents[k] < 0)
  }

  var pairs = [[u16(0); lanes]; 4], sizes = [u16(0); lanes]
  for k in 0..lanes {
    digits = u16(tens[k] >= 1) + u16(tens[k] >= 10) + u16(tens[k] >= 100) + u16(tens[k] >= 1000)
    prefix = Int((digits +% 5 *% signs[k]) & 15)
    pairs[0][k] = two_digits(tens[k] / 100) +% first_pairs[prefix]
    pairs[1][k] = two_digits(tens[k] % 100) +% second_pairs[prefix]
    pairs[2][k] = rest[k] / 100 +% "0.".bytes.load_le16(0)
    pairs[3][k] = two_digits(rest[k] % 100) +% "00".bytes.load_le16(0)
    sizes[k] = digits +% signs[k] +% 4
  }

  for part in 0..4 {
    var in_order = [u16(0); lanes]
    for k in 0..lanes { in_order[k] = pairs[k % 4][8 * part + k / 4] }
    for k in 0..lanes { words.store_le16(2 * (lanes * part + k), in_order[k]) }
  }

  sizes
}

// Returns the tens of a number below 100 in the low byte, and its units in the high one.
inline fn two_digits(number: u16) -> u16 {
  tens = u16((u32(number) * 6554) >> 16)
  (number <<% 8) -% tens *% (10 * 256 - 1)
}

// Adds the rows of these policies, which all have to be usual.
pub simd fn UsualRows.write_all(
  self,
  edit out: List<u8>,
  first: Row,
  end: RowCount,
  batch: Renewals,
  cells: Unquoted,
  id_column: Size,
) {
  starts = cells.starts[id_column]
  ends = cells.starts[id_column + 1]
  var longest: u16 = 0
  for k in 0..batch_size { longest = max(longest, ends[k] -% starts[k]) }

  var at = out.size
  out.grow_by((end - first) * (Int(longest) + max_tail) + 16 + reach, ',')
  edit room = out[..]
  for row in first..end {
    start = padding + Int(starts[row])
    size = Int(ends[row]) - Int(starts[row]) - 1
    if size <= 16 {
      room[at..at + 16].copy_from(cells.text[start..start + 16])
    } else {
      room[at..at + size].copy_from(cells.text[start..start + size])
    }

    at += size
    at += @store_tail(edit room[at..at + reach], row, batch.years[row])
  }

  out.truncate(at)
}

// Adds what follows the id in one usual policy's row.
pub fn UsualRows.write_tail(self, edit out: List<u8>, row: Row, batch: Renewals) {
  at = out.size
  out.grow_by(reach, ',')
  out.truncate(at + @store_tail(edit out[at..], row, batch.years[row]))
}

// Returns the size of the tail. All but the first 16 bytes of `room` have to be commas, and all
// those after the tail still are.
inline fn UsualRows.store_tail(self, edit room: [u8], row: Row, years: i32) -> Size {
  require room.size == reach

  room[..16].fill(',')
  for which in reverse 0..amount_count {
    room.store_le64(Int(@offsets[which][row]), @words[which].load_le64(8 * row))
  }

  room.store_le64(0, status.bytes.load_le64(0))
  end = Int(@offsets[amount_count - 1][row]) + 8
  ending = usual_endings.get(years - never_there) else ending_for(years)
  room.store_le64(end, ending.word)
  end + ending.size
}

// The years and the empty reason, padded with commas.
type Ending { word: u64, size: Size }

const usual_endings = List.filled_by(100, at => ending_for(i32(at + never_there)))

fn ending_for(years: i32) -> Ending {
  text = if years == never_there { ",never,\n" } else { ",{years},\n" }
  if text.size > 8 {
    panic("a usual premium grows or shrinks to any other in 100,000 years")
  }

  Ending { word: text.pad_end(8, ',').bytes.load_le64(0), size: text.size }
}
