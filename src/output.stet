// Sends a book's rows to where they were asked for, while the rest are still being worked out.
import file_changes { Writer }
import io
import ./mistake { Mistake }
import ./pieces { Pieces }
import ./report { Rows }
import ./summary { Summary }

// Whatever was reading the printed rows has stopped, as `head` does.
pub data ReaderLeft {}

// Prints the rows, or saves them in `out`, and returns their totals.
pub fn write(out: Path?, take book: Pieces, work: pure fn([u8]) -> Rows fails Mistake) -> Summary {
  path = out else return print(book, work)
  if is_plain_file(path) { save(path, book, work) } else { write_in_turns(path, book, work) }
}

fn print(take book: Pieces, work: pure fn([u8]) -> Rows fails Mistake) -> Summary {
  print_bytes(report.header)
  book.fold(Summary(), work, (edit totals, take rows) => {
    print_bytes(rows.csv)
    totals.add_all(rows.totals)
  })
}

fn print_bytes(bytes: [u8]) {
  io.write_stdout(bytes) catch io.Error { reason: :closed, .. } { fail ReaderLeft {} }
}

// Whether the name is free or a regular file's. If that can't be told, `write_in_turns` reports
// why.
fn is_plain_file(path: Path) -> Bool {
  found = io.stat_no_follow(path) catch _ { return false }
  found is none or found?.kind == :file
}

type Saving { file: Writer, totals: Summary }

fn save(path: Path, take book: Pieces, work: pure fn([u8]) -> Rows fails Mistake) -> Summary {
  var totals = Summary(), rest: Pieces? = book
  file_changes.save_by_writer(path, file => {
    file.add(report.header)
    all = rest.take() else panic("a save fills its file once")
    saved = all.fold(Saving { file: file.take(), totals }, work, (edit saving, take rows) => {
      saving.file.add(rows.csv)
      saving.totals.add_all(rows.totals)
    })

    totals = saved.totals
    file = take saved.file
  })

  totals
}

// Only this core can write to a link, a pipe or a device.
fn write_in_turns(
  path: Path,
  take book: Pieces,
  work: pure fn([u8]) -> Rows fails Mistake,
) -> Summary {
  var totals = Summary(), rest: Pieces? = book
  io.save_or_print(path, add => {
    add(report.header)
    all = rest.take() else panic("a save fills its file once")
    all.for_each(work, rows => {
      add(rows.csv)
      totals.add_all(rows.totals)
    })
  })

  totals
}
