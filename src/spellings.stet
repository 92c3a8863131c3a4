// Recognizes a table's names in windows, by a hash table that's small enough for vector registers.
import ./windows { Cells, Window, Windows, lanes, unread }

const slots = 32

// The longest window, in words. A name that doesn't fit in it with its separator is left unread.
const max_words = 8

// An empty slot's value is `unread`.
pub type Spellings {
  pub readonly words: Size,  // the size of window that the names need: 2, 4 or 8
  separator: u8,
  multipliers: [u32; max_words],
  keys: [[u32; slots]; max_words] = [[0; slots]; max_words],
  values: [i32; slots] = [unread; slots],
  sizes: [u32; slots] = [0; slots],
}

// Sixteen names and a blank each get a slot of their own in about one try in 200. If the old and
// new tables have many more between them, some may never get one, and those are left unread.
const tries = 2000

pub fn Spellings.new(names: [(List<u8>, i32)], separator: u8) -> Spellings {
  entries = names
    .filter(((name, _)) => name.size < 4 * max_words and not name.has(',') and not name.has('\n'))
    .map(((name, value)) => Entry { key: key_of(name, separator), size: name.size + 1, value })
  longest = entries.map(entry => entry.size).max() else 0
  words = if longest <= 8 { 2 } else if longest <= 16 { 4 } else { max_words }

  var best = Spellings { words, separator, multipliers: [0; max_words] }, most = -1
  var seed: u64 = 0
  for _ in 0..tries {
    var multipliers = [u32(0); max_words], taken: u32 = 0
    for edit multiplier in multipliers {
      seed = seed *% 6_364_136_223_846_793_005 +% 1_442_695_040_888_963_407
      multiplier = u32(seed >> 32) | 1
    }

    for entry in entries { taken |= u32(1) << slot_of(entry.key, multipliers) }
    if taken.count_ones() > most { (best.multipliers, most) = (multipliers, taken.count_ones()) }
    if most == entries.size { break }
  }

  for entry in entries { best.put(entry) }
  best
}

type Entry { key: Window<max_words>, size: Size, value: i32 }

fn Spellings.put(edit self, entry: Entry) {
  slot = slot_of(entry.key, @multipliers)
  for word in 0..max_words { @keys[word][slot] = entry.key[word] }
  @values[slot] = entry.value
  @sizes[slot] = u32(entry.size)
}

// A key is a window that has the cell and its separator, and zeros before them.
fn key_of(name: [u8], separator: u8) -> Window<max_words> {
  bytes = concat([List.filled(4 * max_words - 1 - name.size, u8(0)), [separator], name])
  var key = [u32(0); max_words]
  for word in 0..max_words { key[word] = bytes.load_le32(bytes.size - 4 * (word + 1)) }
  key
}

// Words of zeros add nothing, so a key has the same slot in any window that it fits in.
fn slot_of(key: Window<max_words>, multipliers: [u32; max_words]) -> Int {
  var hash: u32 = 0
  for word in 0..max_words { hash +%= key[word] *% multipliers[word] }
  Int(hash >> 27)
}

// n has to be `words`.
pub inline fn Spellings.read<n>(self, windows: Windows<n>) -> Cells {
  var keys = windows, passed = [u32(0); lanes], hashes = [u32(0); lanes]
  for word in 0..n {
    for k in 0..lanes {
      separators = equal_bytes(windows[word][k], @separator)
      before_last = u32(0x00ff_ffff) >> ((separators | 0x80).leading_zeros() & 24)
      keys[word][k] = if passed[k] == 0 { windows[word][k] & ~before_last } else { 0 }
      passed[k] |= separators
      hashes[k] +%= keys[word][k] *% @multipliers[word]
    }
  }

  var differences = [u32(0); lanes]
  for word in 0..n {
    expected = @keys[word]
    for k in 0..lanes {
      differences[k] |= keys[word][k] ^ expected[Int(hashes[k] >> 27)]
    }
  }

  var cells = Cells {}
  for k in 0..lanes {
    slot = Int(hashes[k] >> 27)
    value = @values[slot]
    cells.values[k] = if differences[k] == 0 { value } else { unread }
    cells.sizes[k] = @sizes[slot]
  }

  cells
}

// Returns the high bit of each byte of the word that equals `byte`.
inline fn equal_bytes(word: u32, byte: u8) -> u32 {
  difference = word ^ (u32(byte) * 0x0101_0101)
  ~(((difference & 0x7f7f_7f7f) + 0x7f7f_7f7f) | difference) & 0x8080_8080
}
