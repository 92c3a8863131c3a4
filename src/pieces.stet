// Works through a long CSV file on every core, with only a few pieces of it in memory.
//
// A pipe is read by one core at a time. A regular file is faster, because each core reads its own
// piece. It has to guess that the lines at its edges aren't inside quoted cells, and the guess is
// checked when the piece's turn comes.
import cores
import csv
import io
import tasks
import csv/split
import ./cells { runaway_size }
import ./mistake { Mistake }

// In bytes. A piece and its result should fit in one core's cache.
pub const usual_size = 256 << 10

// The bytes that are read past a piece at first, to find where its last row ends.
const margin = 1024

type PieceSize = Size where it > 0

// The rest of a file, from the start of a row. `at_first` is how a regular file was when its reader
// was made.
pub type Pieces { file: io.File, at_first: io.Stat?, source: Source }

type Source {
  input: io.Reader,
  piece_size: PieceSize,
  at: Size,
  line: Int,
  has_run_away: Bool = false,
}

// A job is either the lines that begin in a part of a regular file, or rows that came from a pipe.
type Job = part(Part) | rows(List<u8>, Int)
type Part { start: Size, end: Size, is_first: Bool, file_size: Size }

// A guess has no result if its lines had a mistake, which may only be that they were badly cut.
type Done<T> = guessed(Part, T?) | sure(T)

// `input` reads `file`, and has reached `line`.
pub fn Pieces.new(
  take file: io.File,
  take input: io.Reader,
  line: Int,
  piece_size: PieceSize = usual_size,
) -> Pieces {
  at = input.position()
  at_first: io.Stat? = if input.size() is some(size) {
    io.Stat { ..file.stat(), size }
  } else {
    none
  }

  Pieces { file, at_first, source: Source { input, piece_size, at, line } }
}

// Calls `work` on pieces of whole rows, and gives the results to `add` in the file's order. The
// line of a mistake that `work` finds is changed to count from the start of the file. `work` has to
// find one in a piece that isn't CSV in UTF-8, as when it ends inside a quoted cell, and in one
// with a row that's too long, which may have been cut short.
//
// Fails with `changed` if the file was written to meanwhile, even after every result was added,
// and with `canceled` if its task is.
pub fn Pieces.fold<T: Owned + Copy, S: Owned, E: Copy>(
  take self,
  take initial: S,
  work: pure fn([u8]) -> T fails Mistake,
  add: concurrent fn(edit S, take T) fails E,
) -> S {
  // Starting the other cores would take longer than one piece does.
  if @source.input.size() is some(size) and size <= @source.piece_size {
    var total = initial
    @for_each(work, result => add(edit total, result))
    return total
  }

  Pieces { file, at_first, source } = take self
  start = source.at
  ((total, _), _) = cores.fold_stream(
    source,
    Source.next,
    :in_order,
    (initial, start),
    job => run(job, file, work),
    (edit state, take done) => {
      if settle(done, edit state.1, file, work) is some(result) { add(edit state.0, result) }
    },
  ) catch failure {
    refuse_if_changed(file, at_first)
    fail failure
  }

  refuse_if_changed(file, at_first)
  total
}

// Like `fold`, for a `finish` that has to stay on this core. The others wait while it runs.
pub fn Pieces.for_each<T: Owned + Copy, E>(
  take self,
  work: pure fn([u8]) -> T fails Mistake,
  finish: fn(T) fails E,
) {
  Pieces { file, at_first, source } = take self
  run_in_turns(source, file, work, finish) catch failure {
    refuse_if_changed(file, at_first)
    fail failure
  }

  refuse_if_changed(file, at_first)
}

fn run_in_turns<T: Owned + Copy, E>(
  take source: Source,
  file: io.File,
  work: pure fn([u8]) -> T fails Mistake,
  finish: fn(T) fails E,
) {
  var rest = source
  var reached = rest.at
  loop {
    var jobs = List<Job>()
    while jobs.size < 4 * cores.count() and rest.next() is some(job) { jobs.push(job) }
    if jobs.is_empty() { return }

    for done in take cores.map(jobs, job => run(job, file, work)) {
      if settle(done, edit reached, file, work) is some(result) { finish(result) }
    }
  }
}

// The pieces of a file that has changed may lack rows, mix old and new ones, or end inside one.
fn refuse_if_changed(file: io.File, at_first: io.Stat?) {
  if at_first is some(stat) and file.stat() != stat { fail file.error(:changed) }
}

fn Source.next(edit self) -> Job? {
  start = @at
  if @input.size() is some(file_size) and file_size > @piece_size {
    if start >= file_size { return none }
    @at = min(start + @piece_size, file_size)
    return :part(Part { start, end: @at, is_first: start == @input.position(), file_size })
  }

  // A row that was cut short fails its piece, so the other cores needn't read the rest of it.
  if @has_run_away { return none }
  rows = read_rows(edit @input, @piece_size)
  if rows.is_empty() { return none }
  @has_run_away = rows.size == @piece_size + runaway_size
  line = @line
  @line += count_lines(rows)
  :rows(rows, line)
}

// Reads `size` bytes and the rest of the row that they end in, or all that's left. After a stray
// quote no row may ever end, so it also stops once it has lines with a mistake in them, or a row
// that's too long.
fn read_rows(edit input: io.Reader, size: Size) -> List<u8> {
  most = size + runaway_size
  var wanted = size + margin
  loop {
    is_last = input.fill(wanted) < wanted
    bytes = input.buffered().first_items(wanted)
    found = split.split_offsets(bytes, max(size - 1, 1)).first() else end_of_bad_lines(bytes, size)
    if found is none and not is_last and wanted < most {
      wanted = min(2 * wanted, most)
      continue
    }

    rows = copy bytes[..found else bytes.size]
    input.skip(rows.size)
    return rows
  }
}

// Returns where the whole lines end, if they cover `size` bytes and have a mistake that no later
// bytes could mend.
fn end_of_bad_lines(bytes: [u8], size: Size) -> Size? {
  end = (try bytes.find_last('\n')) + 1
  if end < size { return none }

  text = bytes[..end].utf8() else return end
  var reader = csv.reader(text, ',')
  loop {
    has_row = reader.next() catch error {
      return if error.kind is :unclosed_quote { none } else { end }
    }

    if not has_row { return none }
  }
}

fn run<T: Owned>(job: Job, file: io.File, work: pure fn([u8]) -> T fails Mistake) -> Done<T> {
  // Reading a regular file never waits, so nothing else would notice a cancel.
  if not tasks.yield_now() { fail file.error(:canceled) }
  match job {
    :part(part) => guess(part, file, work)
    :rows(rows, line) => :sure(work(rows) catch found { fail found.counted_from(line) })
  }
}

// Works on the lines that begin in `part`, and returns the part that they cover.
fn guess<T: Owned>(part: Part, file: io.File, work: pure fn([u8]) -> T fails Mistake) -> Done<T> {
  from = if part.is_first { part.start } else { part.start - 1 }
  last = part.end - 1 - from
  most = last + runaway_size
  var wanted = last + margin
  loop {
    bytes = file.read_exact(from, min(wanted, part.file_size - from)) else fail file.error(:changed)
    start = if part.is_first { 0 } else { bytes[..last].find_or_end('\n') + 1 }
    if start > last { return :guessed(Part { ..part, start: 0, end: 0 }, none) }

    end = last + bytes[last..].find_or_end('\n') + 1
    if end > bytes.size and from + bytes.size < part.file_size and wanted < most {
      wanted = min(2 * wanted, most)
      continue
    }

    lines = bytes[start..min(end, bytes.size)]
    result: T? = work(lines) catch _ { none }
    return :guessed(Part { ..part, start: from + start, end: from + start + lines.size }, result)
  }
}

// Returns the result for the rows after `reached`, and moves that past them. If the guess was
// wrong, those rows are read again. Returns none if an earlier piece turned out to cover them all.
fn settle<T: Owned>(
  take done: Done<T>,
  edit reached: Size,
  file: io.File,
  work: pure fn([u8]) -> T fails Mistake,
) -> T? {
  match take done {
    :sure(result) => result
    :guessed(part, result) => {
      start = reached
      if part.end <= start { return none }
      if part.start == start and result is not none {
        reached = part.end
        return result
      }

      var input = file.reader(start, part.file_size - start)
      rows = read_rows(edit input, part.end - start)
      if start + rows.size < part.end { fail file.error(:changed) }
      reached += rows.size
      work(rows) catch found { fail found.counted_from(line_at(file, start)) }
    }
  }
}

fn line_at(file: io.File, offset: Size) -> Int {
  var line = 1
  file.read_with(max_bytes: offset, chunk => { line += count_lines(chunk) })
  line
}

simd fn count_lines(bytes: [u8]) -> Int { bytes.count(byte => byte == '\n') }
