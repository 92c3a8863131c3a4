// Recognizes a table's names in windows, by a hash table that's small enough for vector registers.
import ./values { Names }
import ./windows { Cell, LaneCells, Window, Windows, lane, lanes, unread }

part proofs/spellings

const slots = 32

// The longest window, in words. A name that doesn't fit in it with its separator is left unread.
const max_words = 8

// An empty slot's value is `unread`.
pub type Spellings {
  pub readonly words: Size,  // the size of window that the names need: 2, 4 or 8
  pub readonly separator: u8,
  pub readonly listed: List<(List<u8>, i32)>,  // the names that fit, and their values
  multipliers: [u32; max_words],
  keys: [[u32; slots]; max_words] = [[0; slots]; max_words],
  values: [i32; slots] = [unread; slots],
  sizes: [u32; slots] = [0; slots],
  origins: [Size; slots] = [0; slots],  // where each slot's name is in `listed`
}
  claim @separator != 0 and @words is 2 | 4 | 8
  claim every slot in 0..slots { @values[slot] == unread or @holds(slot) }

// Sixteen names and a blank each get a slot of their own in about one try in 200. If the old and
// new tables have many more between them, some may never get one, and those are left unread.
const tries = 2000

pub fn Spellings.new(names: [(List<u8>, i32)], separator: u8) -> Spellings {
  require separator != 0
  claim result.separator == separator and every entry in result.listed { names.has(entry) }

  listed = names.filter(
    ((name, _)) => name.size < 4 * max_words and not name.has(',') and not name.has('\n')
  )
  words: Size = if listed.all(((name, _)) => name.size < 8) {
    2
  } else if listed.all(((name, _)) => name.size < 16) {
    4
  } else {
    max_words
  }

  multipliers = best_multipliers(listed.map(((name, _)) => key_of(name, separator)))
  var made = Spellings { words, separator, listed, multipliers }
  for origin in 0..made.listed.size { made.put(origin) }
  made
}

// Looks for a hash that gives each key a slot of its own.
fn best_multipliers(keys: [Window<max_words>]) -> [u32; max_words] {
  var best = [u32(0); max_words], most = -1, seed: u64 = 0
  for _ in 0..tries {
    var multipliers = [u32(0); max_words], taken: u32 = 0
    for edit multiplier in multipliers {
      seed = seed *% 6_364_136_223_846_793_005 +% 1_442_695_040_888_963_407
      multiplier = u32(seed >> 32) | 1
    }

    for key in keys { taken |= u32(1) << slot_of(key, multipliers) }
    if taken.count_ones() > most { (best, most) = (multipliers, taken.count_ones()) }
    if most == keys.size { break }
  }

  best
}

fn Spellings.put(edit self, origin: Size) {
  require origin < @listed.size, @listed[origin].0.size < 4 * @words

  (name, value) = @listed[origin]
  key = key_of(name, @separator)
  slot = slot_of(key, @multipliers)
  store_key(edit @keys, slot, key)
  @values[slot] = value
  @sizes[slot] = u32(name.size + 1)
  @origins[slot] = origin
  prove lane(@keys, slot) == key
  prove every other in 0..slots {
    other == slot or lane(@keys, other) == lane(old @keys, other)
  }
}

fn store_key(edit keys: [[u32; slots]; max_words], slot: Int, key: Window<max_words>) {
  require 0 <= slot < slots
  claim every word in 0..max_words {
    every at in 0..slots {
      keys[word][at] == if at == slot { key[word] } else { (old keys)[word][at] }
    }
  }

  for word in 0..max_words { keys[word][slot] = key[word] }
}

// A key is a window that has the cell and its separator, and zeros before them.
fn key_of(name: [u8], separator: u8) -> Window<max_words> {
  require name.size < 4 * max_words
  claim ends_in(result, separator, name)

  bytes = concat([List.filled(4 * max_words - 1 - name.size, u8(0)), [separator], name])
  var key = [u32(0); max_words]
  for word in 0..max_words { key[word] = bytes.load_le32(bytes.size - 4 * (word + 1)) }
  prove bytes.size == 32 and bytes[31 - name.size] == separator and bytes[32 - name.size..] == name
  prove every after in 0..4 * max_words { byte_in(key, after) == bytes[31 - after] }

  key
}

// Words of zeros add nothing, so a key has the same slot in any window that it fits in.
fn slot_of(key: Window<max_words>, multipliers: [u32; max_words]) -> Int {
  var hash: u32 = 0
  for word in 0..max_words { hash +%= key[word] *% multipliers[word] }
  Int(hash >> 27)
}

// Whether a window ends in one of the listed names, and this is its value and its size.
pub spec fn Spellings.finds(self, window: [u32], value: i32, size: u32) -> Bool {
  any entry in @listed {
    entry.1 == value and entry.0.size + 1 == size and ends_in(window, @separator, entry.0)
  }
}

pub spec fn Spellings.agrees_with(self, names: Names) -> Bool {
  every entry in @listed { names.detail_of(entry.0) == entry.1 }
}

// A name that's recognized has the value that the plain reader gives its text.
pub proof fn found_is_right(
  known: Spellings,
  window: [u32],
  cell: Cell,
  text: [u8],
  end: Int,
  names: Names,
) {
  require windows.is_window_at(window, text, end), window.size <= max_words
  require known.finds(window, cell.value, cell.size), known.agrees_with(names)
  claim cell.is_after(known.separator, text, end)
    and names.detail_of(cell.text(text, end)) == cell.value

  prove every entry in known.listed {
    if entry.0.size + 1 == cell.size and ends_in(window, known.separator, entry.0) {
      cell.is_after(known.separator, text, end) and cell.text(text, end) == entry.0
    }
  } by {
    prove every at in 0..entry.0.size { text[end - entry.0.size + at] == entry.0[at] }
  }
}

// n has to be `words`.
pub inline fn Spellings.read<n>(self, windows: Windows<n>) -> LaneCells {
  claim every k in 0..lanes {
    if n == @words and result.values[k] != unread {
      @finds(lane(windows, k), result.values[k], result.sizes[k])
    }
  }

  (keys, hashes) = @keys_in(windows)
  var differences = [u32(0); lanes]
  for word in 0..n {
    invariant every j in 0..lanes {
      every w in 0..word {
        if differences[j] == 0 { keys[w][j] == @keys[w][Int(hashes[j] >> 27)] }
      }
    }

    expected = @keys[word]
    for k in 0..lanes {
      differences[k] |= keys[word][k] ^ expected[Int(hashes[k] >> 27)]
    }
  }

  var cells = LaneCells {}
  for k in 0..lanes {
    slot = Int(hashes[k] >> 27)
    value = @values[slot]
    proof if n == @words and differences[k] == 0 and value != unread {
      spec entry = @listed[@origins[slot]]
      match_has_name(lane(windows, k), lane(keys, k), lane(@keys, slot), @separator, entry.0)
    }

    cells.values[k] = if differences[k] == 0 { value } else { unread }
    cells.sizes[k] = @sizes[slot]
  }

  cells
}

// Clears all that's before each window's last separator, and hashes what's left.
inline fn Spellings.keys_in<n>(self, windows: Windows<n>) -> (Windows<n>, [u32; lanes]) {
  claim every k in 0..lanes { is_end_of(lane(result.0, k), lane(windows, k), n) }

  var keys = windows, passed = [u32(0); lanes], hashes = [u32(0); lanes]
  for word in 0..n {
    invariant every j in 0..lanes {
      every w in 0..word {
        is_masked(keys, windows, w, j) and (passed[j] != 0 or keys[w][j] == windows[w][j])
      }
    }

    for k in 0..lanes {
      invariant every j in 0..lanes {
        every w in 0..word + Int(j < k) {
          is_masked(keys, windows, w, j) and (passed[j] != 0 or keys[w][j] == windows[w][j])
        }
      }

      separators = equal_bytes(windows[word][k], @separator)
      kept = from_last(windows[word][k], separators)
      keys[word][k] = if passed[k] == 0 { kept } else { 0 }
      passed[k] |= separators
      hashes[k] +%= keys[word][k] *% @multipliers[word]
    }
  }

  (keys, hashes)
}

// Clears the bytes before the last one that's marked.
inline fn from_last(word: u32, marks: u32) -> u32 {
  claim keeps_end(result, word) and (marks != 0 or result == word) by bits

  word & ~(u32(0x00ff_ffff) >> ((marks | 0x80).leading_zeros() & 24))
}

// Returns the high bit of each byte of the word that equals `byte`.
inline fn equal_bytes(word: u32, byte: u8) -> u32 {
  difference = word ^ (u32(byte) * 0x0101_0101)
  ~(((difference & 0x7f7f_7f7f) + 0x7f7f_7f7f) | difference) & 0x8080_8080
}
