# Notes

## Open questions about the spec
There are none.

## Rules that must always hold
1. The parts of my explanation add up exactly to the change in my premium.
2. My price is the one that I'd get by hand from the tables and their minimum, to the cent.
3. If a detail that I'm priced on is outside the tables, a person looks at my policy. Nobody guesses a
   price.
4. Apart from what I asked for, my premium moves no further than the yearly limits allow, and only
   toward the price that I'd have if I hadn't asked.
5. What I ask for never raises my premium by more than it raises my price, and a cap never hides it.
   Only the minimum premium may cut a discount short.
6. I reach my full price in the number of years that I was told, if nothing else changes.
7. No policy is dropped from the book, and a run that fails never leaves a half-written `--out` file.
8. If I'm renewed, my letter lists every change to my details.
9. A damaged book is refused in memory that doesn't grow with its size.
10. Next year's book has every policy once, in order, and can be renewed as it stands.
11. Each forecast year is, to the cent, what renewing the next books year after year really gives.
12. While my referral is uncleared, I get no price.
13. My full price is never under the new minimum.
14. With no minimum in either rates file, a minimum plays no part in any answer.
15. If a run succeeds, every line of my book, except the header and blank lines, counts as exactly one
    policy.
16. Ctrl-C, SIGTERM or SIGHUP ends a run promptly and removes its hidden file, whatever the prices and
    limits.
17. The minimum never overrides the limit on a rise.
18. A discount saves nothing while my capped premium is at or under the minimum, or my price is already
    at it.

## Other rules
- The book says who asked for a change. A `requested:` column is never capped, and a `new:` column is
  capped together with the rates.
- We cap first, and then apply a policy's requests together, at the new rates. If they lower the price,
  the premium falls by the same percentage, but not below the new minimum. If they raise it, they cost
  the smaller of that percentage and what they add to the price, even if that leaves it under the minimum.
- A renewed policy pays at least the new minimum, unless the limit on a rise holds it lower.
- If the minimum leaves a discount with nothing to save, the letter still lists it, and names the minimum.
- A discount that would take a premium under a cent is referred only if the new rates have no minimum.
- A price that's exactly the minimum wasn't raised by it, and a discount that ends exactly there wasn't
  cut short. So neither puts the minimum in a letter.
- A price is rounded to the cent, half up, after each factor, in the order of the rates file's tables.
- A policy is referred if the new tables drop its value, even if the customer is leaving that value. To
  avoid that, keep the old row for a year.
- A malformed row, a blank id or an impossible premium stops the run, and isn't a referral. Rows that
  were already printed stay printed, so without `--out`, only the exit code shows that it's incomplete.
- A book that's written to during a run fails it, with exit code 2. That goes by the file's size and
  time, so a writer that pauses for the whole run is missed, and so is a pipe that ends early.
- A line that's too long is reported as that, even if it has an unclosed quote. But if its first
  1,000,000 bytes have a CR alone, a misplaced quote or bytes that aren't UTF-8, that's reported instead.
- A CR between quotes gets the message for an unclosed quote. A quote in the middle of an unquoted cell
  opens nothing, and has its own message.
- If a book has several mistakes close together, any of them may be the one that's reported.
- A byte-order mark is dropped from before the header and the first row, and doesn't count toward
  their size. Elsewhere it's part of a cell.
- Ids are copied as they are, and needn't be unique. `--explain` writes a letter for each row that
  has the id. A damaged book prints none, unless over 1 MB of letters came before the damage.
- Names must match exactly, including case and spaces. A cell that's all digits is a number, so `007`
  is 7. Anything else is a name, including `-1` and `2.5`. A blank detail is outside every table.
- A number in a table has at most nine digits, but an open range covers numbers of any size.
- A table can't be named `base`, `policy` or `premium`, or have a colon in its name.
- A table may be in only one of the two years. Adding or dropping it is a change in rates.
- A change to a detail whose table was dropped "no longer affects the price". A letter says so after
  its part's other reasons, in the old tables' order. The policy is renewed, whatever the new value is.
- Both limits have to be given. `--max-decrease 100` lets a premium fall at once.
- Any gap between the old premium and the old price counts as `earlier_caps`, whatever its cause.
- Only an empty `referred:reason` is cleared. A space in it keeps the policy referred.
- A referred policy doesn't age. Whoever clears its referral brings its details up to date.
- Naming a table twice with `--ages` is the same as naming it once.
- A row or a header that would be too long for a later year's book stops a forecast too, if it needs
  that book. The line that's reported is the one in this year's book.
- In the next book, a row's first cell is quoted if it begins with a byte-order mark, so that the
  mark isn't dropped when the book is read.
- `--out` may not be one of the input files, so the next book can't replace this year's.
- Ctrl-C, SIGTERM or SIGHUP ends a run by that signal within a second, and leaves `--out` as it was,
  unless the whole result was already in place. The hidden `.saving~` file with the rows so far is
  removed. Other signals, such as SIGQUIT and SIGKILL, may leave it, and so may a second Ctrl-C or a disk
  that takes over 5 seconds to remove it.
