// Sends a book's rows, letters or forecast to where they were asked for, as they're worked out.
import io
import sockets { Signals }
import ./drafts { Draft }
import ./forecast { Forecast }
import ./future { Years }
import ./mistake { Mistake }
import ./pieces { Pieces }
import ./report { Rows }
import ./summary { Summary }

// Whatever was reading the printed rows has stopped, as `head` does.
pub data ReaderLeft {}

// Prints the header and the rows, or saves them in `out`, and returns their totals.
pub fn write(
  out: Path?,
  header: [u8],
  take book: Pieces,
  work: concurrent fn([u8]) -> Rows fails Mistake | io.Error,
) -> Summary {
  path = out else return print(header, book, work)
  var unread: Pieces? = book
  cancel_at_signal(path, () => {
    drafts.save(path, draft => fill(draft, header, take_book(edit unread), work))
      else write_in_turns(path, header, edit unread, work)
  })
}

pub data NoLetters {}

// In bytes. Letters wait for the end of the book, so that a damaged one prints none. But any number
// of rows can share an id, so they can't all wait.
const most_held = 1_000_000

// Prints the letters with a blank line between them, or saves them in `out`.
pub fn write_letters(
  out: Path?,
  take book: Pieces,
  work: concurrent fn([u8]) -> List<Text> fails Mistake | io.Error,
) {
  var unread: Pieces? = book, held = "", has_any = false
  cancel_at_signal(out, () => io.save_or_print(out, add => {
    take_book(edit unread).for_each(work, letters => {
      for letter in letters {
        held.add(if has_any { "\n{letter}" } else { letter })
        has_any = true
      }

      if held.size > most_held { add(replace(edit held, "")) }
    })

    if not has_any { fail NoLetters {} }
    add(held)
  }))
}

// Prints the table, or saves it in `out`, and returns this year's totals.
pub fn write_forecast(
  out: Path?,
  years: Years,
  take book: Pieces,
  work: concurrent fn([u8]) -> Forecast fails Mistake | io.Error,
) -> Summary {
  var unread: Pieces? = book, whole = Forecast(years)
  cancel_at_signal(out, () => io.save_or_print(out, add => {
    whole =
      take_book(edit unread).fold(Forecast(years), work, (edit all, take part) => all.add_all(part))
    add(whole.text())
  }))

  whole.totals
}

// If a save hasn't removed its hidden file by then, the signal ends the program anyway.
const cleanup_time = 5s

// A file is saved by way of a hidden one, which a signal would leave behind. So the signal cancels
// `save`, which then fails with `canceled`, and only ends the program once main has returned.
fn cancel_at_signal<R, E>(out: Path?, save: fn() -> R fails E) -> R {
  if not is_saved_as_file(out) { return save() }
  (result, received) = sockets.until_signal([:int, :term, :hup], cleanup_time, save)
  if received is some(signal) { Signals.exit_with_signal(signal) }
  result
}

// A pipe or a device has no hidden file, and a write to it may be stuck where a cancel can't reach.
fn is_saved_as_file(out: Path?) -> Bool {
  path = out else return false
  found = io.stat(path) catch _ { return false }
  (found?.kind else :file) == :file
}

fn print(
  header: [u8],
  take book: Pieces,
  work: concurrent fn([u8]) -> Rows fails Mistake | io.Error,
) -> Summary {
  print_bytes(header)
  book.fold(Summary(), work, (edit totals, take rows) => {
    print_bytes(rows.csv)
    totals.add_all(rows.totals)
  })
}

fn print_bytes(bytes: [u8]) {
  io.write_stdout(bytes) catch io.Error { reason: :closed, .. } { fail ReaderLeft {} }
}

fn fill(
  take draft: Draft,
  header: [u8],
  take book: Pieces,
  work: concurrent fn([u8]) -> Rows fails Mistake | io.Error,
) -> (Draft, Summary) {
  draft.add(header)
  book.fold((draft, Summary()), work, (edit saved, take rows) => {
    saved.0.add(rows.csv)
    saved.1.add_all(rows.totals)
  })
}

// Only this core can write to a link, a pipe or a device.
fn write_in_turns(
  path: Path,
  header: [u8],
  edit unread: Pieces?,
  work: concurrent fn([u8]) -> Rows fails Mistake | io.Error,
) -> Summary {
  var totals = Summary()
  io.save_or_print(path, add => {
    add(header)
    take_book(edit unread).for_each(work, rows => {
      add(rows.csv)
      totals.add_all(rows.totals)
    })
  })

  totals
}

fn take_book(edit unread: Pieces?) -> Pieces {
  unread.take() else panic("the output is filled once")
}
