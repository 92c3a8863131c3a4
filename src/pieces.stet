// Works through a long CSV file on every core, with only a few megabytes of it in memory.
import io
import parallel
import csv/split
import ./mistake { Mistake }

// In bytes. A piece and the columns that are made from it should fit in one core's cache.
pub data Sizes { piece: Size = 64 << 10, pieces_at_once: Size = 64 }
  where piece > 0, pieces_at_once > 0

// Cuts the rest of the input, which begins at `first_line`, into pieces of whole rows. Calls `work`
// on each piece, and gives the results to `finish` in the file's order. The line of a mistake that
// `work` finds is changed to count from the start of the file.
pub fn for_each<T, E>(
  edit input: io.Reader,
  first_line: Int,
  sizes: Sizes,
  work: pure fn([u8]) -> T fails Mistake,
  finish: fn(T) fails E,
) {
  usual = sizes.piece * sizes.pieces_at_once
  var line = first_line, wanted = usual
  while input.fill(wanted) > 0 {
    bytes = input.buffered()
    ends = piece_ends(bytes, sizes.piece, is_last: bytes.size < wanted)
    end = ends.last() else {
      wanted = 2 * bytes.size  // One row is longer than all that has been read.
      continue
    }

    results = parallel.filled_by(ends.size, at => {
      start = if at == 0 { 0 } else { ends[at - 1] }
      work(bytes[start..ends[at]]) catch found {
        fail Mistake { ..found, line: line + count_lines(bytes[..start]) + found.line - 1 }
      }
    })

    for result in results { finish(result) }

    line += count_lines(bytes[..end])
    input.skip(end)
    wanted = usual
  }
}

fn piece_ends(bytes: [u8], piece_size: Size, is_last: Bool) -> List<Size> {
  var ends = split.split_offsets(bytes, piece_size)
  if is_last and ends.last() != bytes.size { ends.push(bytes.size) }
  ends
}

simd fn count_lines(bytes: [u8]) -> Int { bytes.count(byte => byte == '\n') }
