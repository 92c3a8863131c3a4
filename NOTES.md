# Notes

## Rules that must always hold
1. The parts of my explanation add up exactly to the change in my premium.
2. My price is the one that I'd get by hand from the tables and their minimum, to the cent.
3. If a detail that I'm priced on is outside the tables, a person looks at my policy. Nobody guesses a
   price.
4. Apart from what I asked for, my premium moves no further than the yearly limits allow, even to reach
   the minimum, and only toward the price that I'd have if I hadn't asked.
5. What I ask for never raises my premium by more than it raises my price, and a cap never hides it.
   Only the new minimum may cut a discount short. My discount stops there, and saves nothing while my
   capped premium is at or under the minimum, or my price is already at it. My letter then still lists
   it, and names the minimum. With no minimum, a discount that would leave under a cent is referred.
6. I reach my full price in the number of years that I was told, if nothing else changes.
7. If a run succeeds, every line of the book, except the header and blank lines, counts as exactly one
   policy, so none is dropped. A run that fails never leaves a half-written `--out` file.
8. If I'm renewed, my letter lists every change to my details.
9. A damaged book is refused in memory that doesn't grow with its size.
10. Next year's book has every policy once, in order, and can be renewed as it stands.
11. Each forecast year is, to the cent, what renewing the next books year after year really gives.
12. While my referral is uncleared, I get no price.
13. My full price is never under the new minimum.
14. Ctrl-C, SIGTERM or SIGHUP ends a run by that signal within a second, whatever the prices and limits.
    It leaves `--out` as it was, unless the whole result was already in place, and removes the hidden
    `.saving~` file with the rows so far. Other signals, such as SIGQUIT and SIGKILL, may leave that
    file, and so may a second Ctrl-C or a disk that takes over 5 seconds to remove it.

## Other rules
### Prices and letters
- Landing exactly on the minimum doesn't count as being raised or stopped by it, so it doesn't put the
  minimum in a letter.
- A request that raises the price doesn't also lift the premium to the minimum.
- Any gap between the old premium and the old price counts as `earlier_caps`, whatever its cause.
- A table may be in only one of the two years. Adding or dropping it is a change in rates.
- A change to a detail whose table was dropped "no longer affects the price". A letter says so after
  its part's other reasons, in the old tables' order. The policy is renewed, whatever the new value is.
- Ids are copied as they are, and needn't be unique. `--explain` writes a letter for each row that
  has the id. A damaged book prints none, unless over 1 MB of letters came before the damage.

### Reading the files
- Names must match exactly, including case and spaces. A cell that's all digits is a number, so `007`
  is 7. Anything else is a name, including `-1` and `2.5`. A blank detail is outside every table.
- A number in a table has at most nine digits, but an open range covers numbers of any size.
- A table can't be named `base`, `policy` or `premium`, or have a colon in its name.
- Only an empty `referred:reason` is cleared. A space in it keeps the policy referred.
- A byte-order mark is dropped from before the header and the first row, and doesn't count toward
  their size. Elsewhere it's part of a cell.

### Mistakes
- A malformed row, a blank id or an impossible premium stops the run, and isn't a referral. Rows that
  were already printed stay printed, so without `--out`, only the exit code shows that it's incomplete.
- A change to the book during a run is noticed by the file's size and time. So a writer that pauses for
  the whole run is missed, and so is a pipe that ends early.
- A line that's too long is reported as that, even if it has an unclosed quote. But if its first
  1,000,000 bytes have a CR alone, a misplaced quote or bytes that aren't UTF-8, that's reported instead.
- A CR between quotes gets the message for an unclosed quote. A quote in the middle of an unquoted cell
  opens nothing, and has its own message.
- If a book has several mistakes close together, any of them may be the one that's reported.
- Both limits have to be given. `--max-decrease 100` lets a premium fall at once.
- `--out` may not be one of the input files, so the next book can't replace this year's.

### Later years
- A referred policy doesn't age. Whoever clears its referral brings its details up to date.
- Naming a table twice with `--ages` is the same as naming it once.
- A row or a header that would be too long for a later year's book stops a forecast too, if it needs
  that book. The line that's reported is the one in this year's book.
- In the next book, a row's first cell is quoted if it begins with a byte-order mark, so that the
  mark isn't dropped when the book is read.
