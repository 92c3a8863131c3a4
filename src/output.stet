// Prints what a run makes, or saves it in the file that --out names, as it's worked out.
import io
import sockets { Signals }
import ./drafts { Draft }
import ./pieces { Pieces, Work }
import ./report { Rows }
import ./summary { Summary }

// Prints what `fill` adds, or saves it in `out`, all or nothing.
pub fn write<E>(out: Path?, fill: fn(fn([u8]) fails io.Error) fails E | io.Error) {
  cancel_at_signal(out, () => io.save_or_print(out, fill))
}

// Like `write`, for a header and a row for each policy, and returns their totals. That's as long as
// the book, so if it can be, it's written by the cores that work it out.
pub fn write_rows(out: Path?, header: [u8], edit book: Pieces, work: Work<Rows>) -> Summary {
  path = out else return from_any_core(Printer {}, Printer.add, header, edit book, work).1
  cancel_at_signal(path, () => {
    drafts.save(path, draft => from_any_core(draft, Draft.add, header, edit book, work))
      else from_this_core(path, header, edit book, work)
  })
}

// `target` goes from core to core, and is given back with the totals.
fn from_any_core<T: Owned, E: Copy>(
  take target: T,
  add: concurrent fn(edit T, [u8]) fails E,
  header: [u8],
  edit book: Pieces,
  work: Work<Rows>,
) -> (T, Summary) {
  add(edit target, header)
  book.fold((target, Summary()), work, (edit written, take rows) => {
    add(edit written.0, rows.csv)
    written.1.add_all(rows.totals)
  })
}

// Only this core can write to a link, a pipe or a device.
fn from_this_core(path: Path, header: [u8], edit book: Pieces, work: Work<Rows>) -> Summary {
  var totals = Summary()
  io.save_or_print(path, add => {
    add(header)
    book.for_each(work, rows => {
      add(rows.csv)
      totals.add_all(rows.totals)
    })
  })

  totals
}

// Standard output, with no buffer.
type Printer {}

// Whatever was reading the printed rows has stopped, as `head` does.
pub data ReaderLeft {}

fn Printer.add(edit self, bytes: [u8]) {
  io.write_stdout(bytes) catch io.Error { reason: :closed, .. } { fail ReaderLeft {} }
}

// If a save hasn't removed its hidden file by then, the signal ends the program anyway.
const cleanup_time = 5s

// A file is saved by way of a hidden one, which a signal would leave behind. So the signal cancels
// `save`, which then fails with `canceled`, and only ends the program once main has returned.
fn cancel_at_signal<R, E>(out: Path?, save: fn() -> R fails E) -> R {
  if not is_saved_as_file(out) { return save() }
  (result, received) = sockets.until_signal([:int, :term, :hup], cleanup_time, save)
  if received is some(signal) { Signals.exit_with_signal(signal) }
  result
}

// A pipe or a device has no hidden file, and a write to it may be stuck where a cancel can't reach.
fn is_saved_as_file(out: Path?) -> Bool {
  path = out else return false
  found = io.stat(path) catch _ { return false }
  (found?.kind else :file) == :file
}
