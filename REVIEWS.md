# Reviews

## 2027-01-09, of a8f10af: no bug found

### What was tried
All of it went through the built program.
- **A second model,** written in Python for this review, agreed on 3,000 random books of up to 12,000
  policies. Rows, next books and forecasts matched byte for byte, and letters in their totals, minimum
  lines and later years. The books had minimums in neither, one or both files, added and dropped tables,
  amounts from a cent to the maximum, odd names, quoted line breaks, CRLF and byte-order marks.
- **24,000 damaged books,** from files and pipes, some damaged where two pieces meet. Each was refused
  with exit code 1 or priced as the model prices it, just as a strict CSV reader says it should be.
- **Edges:** the 22 given cases, bad and repeated `minimum` rows, rows of 1,000,000 bytes and one more,
  the longest wait in a vector loop (74,847 years), and 2,000 tables. An unclosed quote in 200 MB was
  refused in under 20 MB of memory.
- **Files:** a book that's cut, renamed over or appended to by its own run, and a next book piped back in.
  `--out` as a link, an input or a private file, from two runs at once, over a size limit, and under
  SIGTERM and `nohup`. No failed run changed it.

### For the owner to decide
NOTES.md or README.md allows each of these, but it could hurt someone. The first three have limits of
10% up and 5% down, and `minimum,,100.00` in the new rates only.
1. **A renewed policy can pay less than the minimum,** though the ticket says that it pays at least that.
   With a price of 50.00 from the tables, a premium of 50.00 goes to 55.00, and takes seven more years to
   reach 100.00. Its letter says both "New premium 55.00" and "Our minimum premium is 100.00." With
   `--max-increase 0` it never gets there, and the summary doesn't count such policies apart. Should the
   minimum override the limit? This is the first question in NOTES.md, and no given case settles it.
2. **A discount saves nothing if the cap holds the premium under the minimum,** though SPEC.md says that
   caps never hide requests. A premium of 90.00 has a price of 200.00, and a request takes that to 160.00.
   It goes to 99.00 with `requested` 0.00, just as if nobody had asked. This is NOTES.md's second question.
3. **A discount also saves nothing if the price is at the minimum, however high the premium is.** A
   premium of 200.00 has a price of 100.00, and asks for a factor of 0.8. It goes to 190.00 with
   `requested` 0.00, where it would go to 152.00 with no minimum. That follows from raising both prices,
   but the customer may expect a discount to run until their premium is 100.00.
4. **A rates file that's cut short is used with no warning.** With only the first nine lines of
   example/new.csv, `deductible` counts as a dropped table. H-102 loses its discount and pays 561.00
   instead of 504.90, `--next-book` drops the deductible columns, and the exit code is 0. A last row cut
   to `minimum,,10` is accepted too. Should the summary name the tables that were dropped?
5. **So is a book that's cut inside its last cell.** If `premium` is the last column and `200` is cut to
   `2`, the policy is renewed at 2.20 with exit code 0. A book cut between rows just loses the rest.
   Should a last line with no line ending be refused?
6. **A row that's in the book twice is renewed twice,** and counts twice in the summary, with no warning.
