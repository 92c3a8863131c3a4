import csv

// Something wrong in an input file, which its author has to mend.
pub data Mistake { line: Int, message: Text }

// For a mistake in a part of a file, which begins at that line of the whole.
pub fn Mistake.counted_from(self, first_line: Int) -> Mistake {
  Mistake { ..self, line: first_line + @line - 1 }
}

// Returns the text of a file, or of a part of one that begins at its line 1.
pub fn as_text(bytes: [u8]) -> Str {
  bytes.utf8() else {
    at = bytes.find_invalid_utf8() else panic("only invalid UTF-8 is refused")
    fail Mistake { line: 1 + bytes[..at].count(byte => byte == '\n'), message: "this isn't UTF-8" }
  }
}

pub fn in_csv(error: csv.ParseError) -> Mistake {
  Mistake { line: error.line, message: "{error.kind.message()}" }
}
