import csv

// Something wrong in an input file, which its author has to mend.
pub data Mistake { line: Int, message: Text }

// For a mistake in a part of a file, which begins at that line of the whole.
pub fn Mistake.counted_from(self, first_line: Int) -> Mistake {
  Mistake { ..self, line: first_line + @line - 1 }
}

// Returns the text for a CSV reader, from a file or a part of one that begins at its line 1. It
// stops at any line break between quotes, so the reader has to refuse that line.
pub fn csv_text(bytes: [u8]) -> Str {
  kept = bytes[..find_quoted_break(bytes) else bytes.size]
  kept.utf8() else {
    at = kept.find_invalid_utf8() else panic("only invalid UTF-8 is refused")
    fail Mistake { line: 1 + kept[..at].count(byte => byte == '\n'), message: "this isn't UTF-8" }
  }
}

const quote_or_break = ascii_set("\"\r\n")

// Returns where the first CR or LF is that comes after an odd number of quotes.
fn find_quoted_break(bytes: [u8]) -> Size? {
  var at: Size = 0
  loop {
    at += (try bytes[at..].find('"')) + 1
    at += try bytes[at..].find_in(quote_or_break)
    if bytes[at] != '"' { return at }
    at += 1
  }
}

pub fn in_csv(error: csv.ParseError) -> Mistake {
  message: Text = if error.kind is :unclosed_quote {
    "a quote isn't closed on this line, and a cell can't have a line break"
  } else {
    "{error.kind.message()}"
  }

  Mistake { line: error.line, message }
}
