# Reviews

## 2027-01-09, of a8f10af: no bug found

### What was tried
All of it went through the built program.
- **A second model,** written in Python for this review, agreed on 3,000 random books of up to 12,000
  policies. Rows, next books and forecasts matched byte for byte, and letters in their totals, minimum
  lines and later years. The books had minimums in neither, one or both files, added and dropped tables,
  amounts from a cent to the maximum, odd names, quoted line breaks, CRLF and byte-order marks.
- **24,000 damaged books,** from files and pipes, some damaged where two pieces meet. Each was refused
  with exit code 1 or priced as the model prices it, just as a strict CSV reader says it should be.
- **Edges:** the 22 given cases, bad and repeated `minimum` rows, rows of 1,000,000 bytes and one more,
  the longest wait in a vector loop (74,847 years), and 2,000 tables. An unclosed quote in 200 MB was
  refused in under 20 MB of memory.
- **Files:** a book that's cut, renamed over or appended to by its own run, and a next book piped back in.
  `--out` as a link, an input or a private file, from two runs at once, over a size limit, and under
  SIGTERM and `nohup`. No failed run changed it.

### For the owner to decide
NOTES.md or README.md allows each of these, but it could hurt someone. The first three have limits of
10% up and 5% down, and `minimum,,100.00` in the new rates only.
1. **A renewed policy can pay less than the minimum,** though the ticket says that it pays at least that.
   With a price of 50.00 from the tables, a premium of 50.00 goes to 55.00, and takes seven more years to
   reach 100.00. Its letter says both "New premium 55.00" and "Our minimum premium is 100.00." With
   `--max-increase 0` it never gets there, and the summary doesn't count such policies apart. Should the
   minimum override the limit? This is the first question in NOTES.md, and no given case settles it.
2. **A discount saves nothing if the cap holds the premium under the minimum,** though SPEC.md says that
   caps never hide requests. A premium of 90.00 has a price of 200.00, and a request takes that to 160.00.
   It goes to 99.00 with `requested` 0.00, just as if nobody had asked. This is NOTES.md's second question.
3. **A discount also saves nothing if the price is at the minimum, however high the premium is.** A
   premium of 200.00 has a price of 100.00, and asks for a factor of 0.8. It goes to 190.00 with
   `requested` 0.00, where it would go to 152.00 with no minimum. That follows from raising both prices,
   but the customer may expect a discount to run until their premium is 100.00.
4. **A rates file that's cut short is used with no warning.** With only the first nine lines of
   example/new.csv, `deductible` counts as a dropped table. H-102 loses its discount and pays 561.00
   instead of 504.90, `--next-book` drops the deductible columns, and the exit code is 0. A last row cut
   to `minimum,,10` is accepted too. Should the summary name the tables that were dropped?
5. **So is a book that's cut inside its last cell.** If `premium` is the last column and `200` is cut to
   `2`, the policy is renewed at 2.20 with exit code 0. A book cut between rows just loses the rest.
   Should a last line with no line ending be refused?
6. **A row that's in the book twice is renewed twice,** and counts twice in the summary, with no warning.

## 2027-01-09, of ae99929: two small bugs
Neither gives a wrong price or loses data. This review looked where the one above didn't.

### Bugs, worst first
1. **Ctrl-C during a slow forecast takes 5 seconds, and leaves the hidden file.**

       printf 'table,value,factor\nbase,,1000\n' > rates.csv
       (echo policy,premium; seq -f 'P%g,100.00' 100000) > book.csv
       timeout -s INT 0.2 rerate book.csv --old rates.csv --new rates.csv \
         --max-increase 0.01 --max-decrease 0.01 --forecast 30 --out r.csv

   - **Right:** it ends promptly and removes its `.saving~` file. NOTES.md lets that stay only after
     SIGKILL, a second Ctrl-C or a slow disk, and this has none of them.
   - **Seen:** it ran on for over 5 seconds, printed "stopped: the grace period after a signal ran out"
     with 25 lines of stack traces, and left an empty `.r.csv.….saving~`. SIGTERM and SIGHUP do the same.
     `r.csv` was unchanged, and the next whole run to it removed the hidden file.
   - **How far it goes:** it took limits of 0.01%, which someone who means 1% could type, and premiums
     far from their price. One such policy in thirty is enough. With a price of 900,000,000.00, plain
     rows and `--next-book` do it too. With limits of 0.02%, or premiums of 300.00, it ended cleanly in
     2 seconds, so a slower machine may fail there as well. Left alone, a million such policies take
     44 s on four cores, against 0.9 s with limits of 10% and 5%.
2. **A header with a line break in a quoted name is refused, for a mistake that it doesn't have.** A
   spreadsheet writes that for a heading on two lines.

       printf 'table,value,factor\nbase,,100\n"roof\nage",0..,1\n' > rates.csv
       printf 'policy,premium,"roof\nage"\nA,100,1\n' > book.csv
       rerate book.csv --old rates.csv --new rates.csv --max-increase 10 --max-decrease 5

   - **Right:** A is renewed at 100.00, as it is with a space in the name. The book is valid CSV, the
     rates file is accepted, and NOTES.md's rule on tables' names doesn't forbid this one.
   - **Seen:** exit code 1, with `book.csv, line 1: a quote isn't closed`. The quote is closed.

### What else was tried
All of it went through the built program, and showed no other bug.
- **Whole letters, summaries and the lines of mistakes,** against a new Python model, on 2,000 random
  books. About 390,000 letters matched byte for byte, with their reasons and later years. So did the
  summary in all three modes. Each of about 8,000 bad rows was reported at its own line. The books came
  from files and pipes, on 1 to 9 cores, with odd names and ids that look like rows.
- **Where two pieces meet:** rows of 1,000,000 bytes and one more, and over a megabyte of blank lines,
  at ten offsets around the edge.
- **The surroundings:** closed standard streams, `--out` as a stream, a hard link or an odd or very long
  name, a reader that stalls for 40 s (under 9 MB of memory), and a writer that stalls for 70 s. Under
  valgrind, which has no AVX-512, rows, next books and forecasts were the same.
- **The wrong file:** a book as the rates, rows as the book, two books joined, and UTF-16 were all refused.

### For the owner to decide
These go on from the six above. Each has exit code 0 and no warning.

7. **Forgetting `--ages` for one year leaves ages a year behind for good.** Take example/new.csv as both
   years' rates, limits of 10% and 5%, and a policy at 566.50 whose `building_age` goes from 28 to 29
   (center, deductible 500). Without `--ages`, `--next-book` leaves `new:building_age` blank, and the
   next renewal is 566.50 instead of 623.15. Should the summary say which tables were aged?
8. **Two stray quotes can swallow the policies between them.** If row A's `referred:reason` is typed as
   `"check roof` and row C's as `gap is 5"`, that's one valid cell. B and C become part of A's reason,
   and get no rows and no place in the summary. Should a reason be refused if it has a line break?
9. **A mistyped premium is explained to the customer as an earlier cap.** With the example's rates and
   5.50 for H-101's 550.00, the letter has "Left over from earlier years +544.50", a new premium of 6.05,
   and 48 years to catch up. Should a premium that far from last year's price be referred?
10. **Only the last of a repeated option counts.** `--explain H-101 --explain H-102` writes just H-102's
    letter, and a second `--max-increase` replaces the first. Should a repeat be refused?
