// What makes a line of an input file. Each row of CSV is one line, which ends at an LF, so no cell
// may have a line break. A book's lines also have a limit on their size.
import csv
import io
import ./mistake { Mistake }

// In bytes, apart from its line ending. Without a limit, a line that never ends would have the
// rest of the book read into memory.
pub const max_row_size = 1_000_000

// A row that hasn't ended in this many bytes is too long, even if the last two are a CR and an LF.
pub const runaway_size = max_row_size + 3

// It's dropped from before a book's header and its first row.
pub const byte_order_mark = "\u{feff}"

// Returns the number of lines that end in these bytes.
pub simd fn count(bytes: [u8]) -> Int { bytes.count(byte => byte == '\n') }

// Returns the number of the line that has whatever comes next.
pub fn number_after(before: [u8]) -> Int { 1 + count(before) }

// Returns the first `wanted` lines, or all of them.
pub fn first(piece: [u8], wanted: Size) -> [u8] {
  var end: Size = 0
  for _ in 0..wanted {
    end = min(end + piece[end..].find_or_end('\n') + 1, piece.size)
  }

  piece[..end]
}

// The bytes that are read past a place at first, to find where its line ends.
const margin = 1024

// Returns all that's up to the end of the line that has the byte at `last`, or enough to show that
// the line is too long. `read` returns the bytes between two offsets, or fewer if there are no
// more.
pub fn read_through(last: Size, read: fn(Size, Size) -> List<u8> fails io.Error) -> List<u8> {
  var past = margin, bytes = read(0, last + margin)
  loop {
    if bytes.size > last and bytes[last..].find('\n') is some(at) {
      bytes.truncate(last + at + 1)
      return bytes
    }

    if bytes.size < last + past or past == runaway_size { return bytes }
    past = min(2 * past, runaway_size)
    bytes.append(read(bytes.size, last + past))
  }
}

// Returns a book's first line, without a byte-order mark or its ending. Fails if it's too long.
pub fn read_header(edit input: io.Reader) -> List<u8> {
  most = byte_order_mark.size + runaway_size
  line = (input.read_line(most) else []) catch io.Error { reason: :too_large, .. } {
    _ = input.fill(most)
    copy (input.buffered().strip_prefix(byte_order_mark) else input.buffered())
  }

  if line.size > max_row_size { fail mistake_in_long_row(line) }
  line
}

// The rows may have been a file of their own, which was joined to a header.
pub fn skip_mark_before_rows(edit input: io.Reader) {
  size = byte_order_mark.size
  if input.fill(size) >= size and input.buffered().starts_with(byte_order_mark) { input.skip(size) }
}

// Calls `work` on the cells of each line of a book's rows that isn't blank, with its number in the
// piece. Fails at the first line that isn't a row of CSV, or is too long.
pub fn for_each_row(piece: [u8], work: fn(Size, [Text]) fails Mistake) {
  end = find_long_row(piece) else piece.size

  // A blank line 0 keeps the reader from dropping a byte-order mark, which here is part of a cell.
  text = "\n{csv_text(piece[..end])}"
  var reader = csv.reader(text, ',')
  while reader.next() catch error { fail mistake_in_csv(error).counted_from(0) } {
    work(reader.line - 1, reader.row)
  }

  if end < piece.size {
    fail mistake_in_long_row(piece[end..]).counted_from(number_after(piece[..end]))
  }
}

// Returns where the first row that's too long starts.
fn find_long_row(piece: [u8]) -> Size? {
  var start: Size = 0
  while piece.size - start > max_row_size {
    row = first(piece[start..], 1)
    if (row.strip_suffix("\r\n") else row.strip_suffix("\n") else row).size > max_row_size {
      return start
    }

    start += row.size
  }

  none
}

// A CR alone can be why a row doesn't end, so a mistake within the limit comes first. The bytes
// past it aren't looked at, since they may not all have been read, and they may close a quote.
fn mistake_in_long_row(row: [u8]) -> Mistake {
  within = row[..max_row_size].trim_partial_char()
  text = csv_text(within) catch found { return found }
  var reader = csv.reader_with_blank_lines(text, ',')
  _ = reader.next() catch error {
    if error.kind is not :unclosed_quote or text.size < within.size { return mistake_in_csv(error) }
  }

  limit = max_row_size.with_commas()
  Mistake {
    line: 1,
    message: "this row is too long, at over {limit} bytes, so it may have an unclosed quote",
  }
}

// Returns the text for a CSV reader, from a file or a part of one that begins at its line 1. It
// stops at any line break between quotes, so the reader has to refuse that line.
pub fn csv_text(bytes: [u8]) -> Str {
  kept = bytes[..find_quoted_break(bytes) else bytes.size]
  kept.utf8() else {
    at = kept.find_invalid_utf8() else panic("only invalid UTF-8 is refused")
    fail Mistake { line: number_after(kept[..at]), message: "this isn't UTF-8" }
  }
}

const quote_or_break = ascii_set("\"\r\n")

// Returns where the first CR or LF is that comes after an odd number of quotes.
fn find_quoted_break(bytes: [u8]) -> Size? {
  var at: Size = 0
  loop {
    at += (try bytes[at..].find('"')) + 1
    at += try bytes[at..].find_in(quote_or_break)
    if bytes[at] != '"' { return at }
    at += 1
  }
}

// For an error in text that came from `csv_text`.
pub fn mistake_in_csv(error: csv.ParseError) -> Mistake {
  message: Text = if error.kind is :unclosed_quote {
    "a quote isn't closed on this line, and a cell can't have a line break"
  } else {
    "{error.kind.message()}"
  }

  Mistake { line: error.line, message }
}
