// Why a window that matches a key in spellings.stet ends in that key's name. None of this depends
// on the hash, which only chooses the key to compare with.
part of spellings

// The byte that has `after` more behind it.
spec fn byte_in(window: [u32], after: Int) -> u8 {
  require 0 <= after < 4 * window.size

  byte_of(window[after / 4], 3 - after % 4)
}

pub spec fn ends_in(window: [u32], separator: u8, name: [u8]) -> Bool {
  name.size < 4 * window.size
    and byte_in(window, name.size) == separator
    and every at in 0..name.size { byte_in(window, name.size - 1 - at) == name[at] }
}

spec fn Spellings.holds(self, slot: Int) -> Bool {
  require 0 <= slot < slots

  @listed.get(@origins[slot]) is some((name, value))
    and @values[slot] == value
    and @sizes[slot] == name.size + 1
    and name.size < 4 * @words
    and ends_in(lane(@keys, slot), @separator, name)
}

// Whether a key has all of a window's bytes from its own first that isn't zero.
spec fn is_end_of(key: [u32], window: [u32], count: Int) -> Bool {
  require count <= key.size, count <= window.size

  every word in 0..count {
    keeps_end(key[word], window[word])
      and every nearer in 0..word { key[word] == 0 or key[nearer] == window[nearer] }
  }
}

spec fn keeps_end(key: u32, word: u32) -> Bool {
  key == word
    or key == word & 0xffff_ff00
    or key == word & 0xffff_0000
    or key == word & 0xff00_0000
    or key == 0
}

proof fn match_has_name(window: [u32], key: [u32], stored: [u32], separator: u8, name: [u8]) {
  require key.size == window.size <= stored.size, is_end_of(key, window, window.size)
  require every word in 0..window.size { key[word] == stored[word] }
  require separator != 0, name.size < 4 * window.size, ends_in(stored, separator, name)
  claim ends_in(window, separator, name)
}

// `is_end_of`, for one word of one lane.
spec fn is_masked<n>(keys: Windows<n>, windows: Windows<n>, word: Int, k: Int) -> Bool {
  require 0 <= word < n, 0 <= k < lanes

  keeps_end(keys[word][k], windows[word][k])
    and every nearer in 0..word { keys[word][k] == 0 or keys[nearer][k] == windows[nearer][k] }
}
