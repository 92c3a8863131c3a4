import sim

// Reads the cell at the end of a text, in the size of window that the names need.
fn Spellings.read_end(self, text: [u8]) -> (i32, u32) {
  cells = match @words {
    2 => @read(windows_of<2>(text))
    4 => @read(windows_of<4>(text))
    else => @read(windows_of<8>(text))
  }

  (cells.values[0], cells.sizes[0])
}

fn windows_of<n>(text: [u8]) -> Windows<n> {
  bytes = concat(["é,".repeat(11), text])
  var made = [[u32(0); lanes]; n]
  for word in 0..n {
    made[word] = [bytes.load_le32(bytes.size - 4 * (word + 1)); lanes]
  }

  made
}

fn numbered(names: [Text]) -> Spellings {
  Spellings(List.filled_by(names.size, at => (copy names[at].bytes, i32(at))), ',')
}

fn any_name(max_size: Int) -> Text {
  List.filled_by(Sim.below(max_size + 1), _ => sim.one_of(["a", "b", "-", "\u{0}", "é"])).join("")
}

type NameSize = Int where 1 <= it <= 15

test "each of a table's names is recognized, and nothing else is" (max_size: NameSize) {
  var names = List<Text>()
  for _ in 0..16 { names.push_unique(any_name(max_size)) }
  known = numbered(names)
  for at, name in names {
    expect known.read_end("{any_name(4)},{name}") == (i32(at), u32(name.size + 1))
    for other in ["a{name}", "\u{0}{name}", "{name}\u{0}", "a\n{name}", any_name(max_size)] {
      if not names.has(other) { expect known.read_end(",{other}").0 == unread }
    }
  }
}

test "a name is left unread if it's too long for a window, or can't be in an unquoted cell" {
  names: List<Text> = ["x".repeat(31), "x".repeat(32), "a,b", "a\nb"]
  known = numbered(names)
  expect known.read_end(",{names[0]}") == (0, 32)
  expect known.read_end(",{names[each(1..4)]}").0 == unread
  expect known.read_end("\u{0}".repeat(40)).0 == unread
}

test "names that have to share a slot are never mistaken for each other" {
  names = List.filled_by(33, at => "name {at}")
  known = numbered(names)
  for at, name in names { expect [i32(at), unread].has(known.read_end(",{name}").0) }
}
