// Sends a book's rows to where they were asked for, while the rest are still being worked out.
import io
import ./drafts { Draft }
import ./mistake { Mistake }
import ./pieces { Pieces }
import ./report { Rows }
import ./summary { Summary }

// Whatever was reading the printed rows has stopped, as `head` does.
pub data ReaderLeft {}

// Prints the rows, or saves them in `out`, and returns their totals.
pub fn write(out: Path?, take book: Pieces, work: pure fn([u8]) -> Rows fails Mistake) -> Summary {
  path = out else return print(book, work)
  var unread: Pieces? = book
  drafts.save(path, draft => fill(draft, take_book(edit unread), work))
    else write_in_turns(path, edit unread, work)
}

fn print(take book: Pieces, work: pure fn([u8]) -> Rows fails Mistake) -> Summary {
  print_bytes(report.header)
  book.fold(Summary(), work, (edit totals, take rows) => {
    print_bytes(rows.csv)
    totals.add_all(rows.totals)
  })
}

fn print_bytes(bytes: [u8]) {
  io.write_stdout(bytes) catch io.Error { reason: :closed, .. } { fail ReaderLeft {} }
}

fn fill(
  take draft: Draft,
  take book: Pieces,
  work: pure fn([u8]) -> Rows fails Mistake,
) -> (Draft, Summary) {
  draft.add(report.header)
  book.fold((draft, Summary()), work, (edit saved, take rows) => {
    saved.0.add(rows.csv)
    saved.1.add_all(rows.totals)
  })
}

// Only this core can write to a link, a pipe or a device.
fn write_in_turns(
  path: Path,
  edit unread: Pieces?,
  work: pure fn([u8]) -> Rows fails Mistake,
) -> Summary {
  var totals = Summary()
  io.save_or_print(path, add => {
    add(report.header)
    take_book(edit unread).for_each(work, rows => {
      add(rows.csv)
      totals.add_all(rows.totals)
    })
  })

  totals
}

fn take_book(edit unread: Pieces?) -> Pieces {
  unread.take() else panic("the output is filled once")
}
