// Something wrong in an input file, which its author has to mend.
pub data Mistake { line: Int, message: Text }

// For a mistake in a part of a file, which begins at that line of the whole.
pub fn Mistake.counted_from(self, first_line: Int) -> Mistake {
  Mistake { ..self, line: first_line + @line - 1 }
}
