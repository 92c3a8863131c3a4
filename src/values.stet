// A policy's details are whole numbers or names. Both become an i32, so that one vector loop can
// sort either kind into bands.

// The largest number that a table can mention.
pub const max_number = 999_999_999

// This stands for every larger number, since no table can tell them apart.
pub const huge = max_number + 1

// A name that no table mentions. The names that tables do mention count down from here.
pub const unknown = -1

// An empty cell, which is outside every table unless it stands for an earlier version of its
// detail.
pub const blank = i32.min_value() + 1

pub type Value = i32 where it <= huge

// Returns none unless the text is all digits.
pub fn parse_number(text: [u8]) -> Value? { i32(min(try text.parse_size_clamped(), huge)) }

// The old and the new tables share one of these, so that a name has the same value in both.
pub type Names { known: Map<List<u8>, Value> }

pub fn Names.new() -> Names { Names { known: Map() } }

pub fn Names.add(edit self, name: [u8]) -> Value {
  next = i32(unknown - 1 - @known.size)
  @known.get_or_insert(name, next)
}

pub fn Names.entries(self) -> List<(List<u8>, i32)> { @known.map((name, value) => (name, value)) }

pub fn Names.value_of(self, cell: [u8]) -> Value {
  parse_number(cell) else @known.get(cell) else unknown
}

pub fn Names.detail_of(self, cell: [u8]) -> Value {
  if cell.is_empty() { blank } else { @value_of(cell) }
}
