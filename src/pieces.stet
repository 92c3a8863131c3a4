// Works through a long CSV file on every core, with only a few pieces of it in memory.
//
// A pipe is read by one core at a time. A regular file is faster, because each core reads its own
// piece. Each row is one line, so a piece can end at any LF.
import cores
import io
import ./cancel { stop_if_canceled }
import ./lines { runaway_size }
import ./mistake { Mistake }

// In bytes. A piece and its result should fit in one core's cache.
pub const usual_size = 256 << 10

type PieceSize = Size where it > 0

// Turns a piece of whole rows into a result, on any core.
pub type Work<T> = concurrent fn([u8]) -> T fails Mistake | io.Error

// The rest of a file, from the start of a row, which can be gone through once.
pub type Pieces {
  file: io.File,
  at_first: io.Stat?,  // how a regular file was when its reader was made

  // The cores have to own this, but a book is gone through inside the closures that save a file,
  // which can't give away what they capture. So they edit the Pieces, and this is taken out of it.
  unread: Source?,
}

type Source {
  input: io.Reader,
  piece_size: PieceSize,
  at: Size,
  line: Int,
  has_run_away: Bool = false,
}

// A job is either the lines that begin in a part of a regular file, or rows that came from a pipe.
type Job = part(Part) | rows(List<u8>, Int)
type Part { start: Size, end: Size, is_first: Bool, file_size: Size }

// A mistake waits for its turn as a result does, so that the file's first is the one that's
// reported. A part in the middle of a long line has no rows.
type Done<T> = no_rows | worked(T) | refused(Mistake, Start)

// Where a piece begins. A regular file's lines are only counted if there's a mistake.
type Start = line(Int) | offset(Size)

// `input` reads `file`, and has reached `line`.
pub fn Pieces.new(
  take file: io.File,
  take input: io.Reader,
  line: Int,
  piece_size: PieceSize = usual_size,
) -> Pieces {
  at = input.position()
  at_first: io.Stat? = if input.size() is some(size) {
    io.Stat { ..file.stat(), size }
  } else {
    none
  }

  Pieces { file, at_first, unread: Source { input, piece_size, at, line } }
}

// Calls `work` on pieces of whole rows, and gives the results to `add` in the file's order. The
// line of a mistake that `work` finds is changed to count from the start of the file. `work` has to
// find one in a piece with a row that's too long, which may have been cut short.
//
// Fails with `changed` if the file was written to meanwhile, even after every result was added,
// and with `canceled` if its task is. That's noticed between pieces, so a `work` that can be slow
// has to look for it too.
pub fn Pieces.fold<T: Owned + Copy, S: Owned, E: Copy>(
  edit self,
  take initial: S,
  work: Work<T>,
  add: concurrent fn(edit S, take T) fails E,
) -> S {
  // Starting the other cores would take longer than one piece does.
  if @unread is some(source) and source.input.size() is some(size) and size <= source.piece_size {
    var total = initial
    @for_each(work, result => add(edit total, result))
    return total
  }

  @read_unchanged(initial, (take source, file, take start) => {
    (total, _) = cores.fold_stream(
      source,
      Source.next,
      :in_order,
      start,
      job => run(job, file, work),
      (edit so_far, take done) => {
        if settle(done, file) is some(result) { add(edit so_far, result) }
      },
    )

    total
  })
}

// Like `fold`, for a `finish` that has to stay on this core. The others wait while it runs.
pub fn Pieces.for_each<T: Owned + Copy, E>(edit self, work: Work<T>, finish: fn(T) fails E) {
  @read_unchanged((), (take source, file, take _) => run_in_turns(source, file, work, finish))
}

// Lets `read` go through the file, from `initial` to its result. The pieces of a file that has
// changed may lack rows, mix old and new ones, or end inside one. So that's reported in place of
// whatever `read` made of them, even a mistake.
fn Pieces.read_unchanged<S: Owned, E>(
  edit self,
  take initial: S,
  read: fn(take Source, io.File, take S) -> S fails E,
) -> S {
  source = @unread.take() else panic("a book is read once")
  result = read(source, @file, initial) catch failure {
    @refuse_if_changed()
    fail failure
  }

  @refuse_if_changed()
  result
}

fn Pieces.refuse_if_changed(self) {
  if @at_first is some(stat) and @file.stat() != stat { fail @file.error(:changed) }
}

fn run_in_turns<T: Owned + Copy, E>(
  take source: Source,
  file: io.File,
  work: Work<T>,
  finish: fn(T) fails E,
) {
  var rest = source
  loop {
    var jobs = List<Job>()
    while jobs.size < 4 * cores.count() and rest.next() is some(job) { jobs.push(job) }
    if jobs.is_empty() { return }

    for done in take cores.map(jobs, job => run(job, file, work)) {
      if settle(done, file) is some(result) { finish(result) }
    }
  }
}

fn Source.next(edit self) -> Job? {
  start = @at
  if @input.size() is some(file_size) and file_size > @piece_size {
    if start >= file_size { return none }
    @at = min(start + @piece_size, file_size)
    return :part(Part { start, end: @at, is_first: start == @input.position(), file_size })
  }

  // A row that was cut short fails its piece, so the other cores needn't read the rest of it.
  if @has_run_away { return none }
  rows = read_rows(edit @input, @piece_size)
  if rows.is_empty() { return none }
  @has_run_away = rows.size >= @piece_size - 1 + runaway_size
  line = @line
  @line += lines.count(rows)
  :rows(rows, line)
}

// Reads `size` bytes and the rest of the row that they end in, or all that's left. It stops early
// in a row that's too long.
fn read_rows(edit input: io.Reader, size: PieceSize) -> List<u8> {
  rows = lines.read_through(size - 1, (start, end) => {
    _ = input.fill(end)
    copy input.buffered().first_items(end)[start..]
  })

  input.skip(rows.size)
  rows
}

fn run<T: Owned>(job: Job, file: io.File, work: Work<T>) -> Done<T> {
  stop_if_canceled()
  match job {
    :part(part) => run_part(part, file, work)
    :rows(rows, line) => attempt(rows, :line(line), work)
  }
}

// Works on the lines that begin in `part`.
fn run_part<T: Owned>(part: Part, file: io.File, work: Work<T>) -> Done<T> {
  from = if part.is_first { part.start } else { part.start - 1 }
  last = part.end - 1 - from
  var skipped: Size = 0
  bytes = lines.read_through(last, (start, end) => {
    read = file.read_exact(from + start, min(end, part.file_size - from) - start)
      else fail file.error(:changed)

    // A line that began in an earlier part is that part's to read.
    if start == 0 and not part.is_first { skipped = read[..last].find_or_end('\n') + 1 }
    if skipped > last { [] } else { read }
  })

  if bytes.is_empty() { return :no_rows }
  attempt(bytes[skipped..], :offset(from + skipped), work)
}

fn attempt<T: Owned>(rows: [u8], start: Start, work: Work<T>) -> Done<T> {
  :worked(work(rows) catch Mistake(found) { return :refused(found, start) })
}

// Returns a piece's result if it has rows, or fails with its mistake.
fn settle<T: Owned>(take done: Done<T>, file: io.File) -> T? {
  match take done {
    :no_rows => none
    :worked(result) => result
    :refused(found, :line(line)) => fail found.counted_from(line)
    :refused(found, :offset(offset)) => fail found.counted_from(line_at(file, offset))
  }
}

fn line_at(file: io.File, offset: Size) -> Int {
  var line = 1
  file.read_with(max_bytes: offset, chunk => {
    stop_if_canceled()
    line += lines.count(chunk)
  })

  line
}
