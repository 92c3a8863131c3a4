# rerate
`rerate` is a command that works out next year's premium for every policy that an insurer has. That list
of policies is called the book. You give it the book, last year's rates, this year's rates, and limits
on how far a premium may rise or fall in a year.

It prices each policy, phases in any change that's larger than the limits, and splits the change into
parts that add up exactly. It can also explain them to the customer in a letter. If the rates don't cover
a policy, the program refers it to a person, and doesn't guess a price.

## Renewing a book
The folder example/ has a small book and both years' rates. The book, example/book.csv, has four homes.
Each building is a year older now, and the owner of H-102 has asked for a higher deductible.

    policy,premium,building_age,new:building_age,district,deductible,requested:deductible
    H-101,550.00,12,13,center,500,
    H-102,510.00,29,30,riverside,500,1000
    H-103,461.70,4,5,hillside,250,
    H-104,640.00,41,42,airport,500,

A price is a base price multiplied by one factor from each table. Last year's rates are in
example/old.csv:

    table,value,factor
    base,,500.00
    building_age,0..9,0.9
    building_age,10..29,1
    building_age,30..59,1.12
    building_age,60..,1.25
    district,center,1.1
    district,hillside,0.95
    district,riverside,1.05
    deductible,250,1.08
    deductible,500,1
    deductible,1000,0.92

This year's rates are in example/new.csv:

    table,value,factor
    base,,515.00
    building_age,0..9,0.88
    building_age,10..29,1
    building_age,30..59,1.15
    building_age,60..,1.3
    district,center,1.1
    district,hillside,0.8
    district,riverside,1.4
    deductible,250,1.08
    deductible,500,1
    deductible,1000,0.9
    deductible,2500,0.78

Run these commands from the top of the project. They build the program, and then renew the book so that
no premium rises by more than 10% or falls by more than 5%, apart from what its customer asked for.

    stet build -o tmp/rerate
    tmp/rerate example/book.csv --old example/old.csv --new example/new.csv \
      --max-increase 10% --max-decrease 5%

The program prints a row for each policy. To save the rows instead, add `--out FILE`.

    policy,status,old_premium,new_premium,change,earlier_caps,rates,details,cap,requested,full_price,years_to_catch_up,reason
    H-101,renewed,550.00,566.50,16.50,0.00,16.50,0.00,0.00,0.00,566.50,0,
    H-102,renewed,510.00,504.90,-5.10,15.00,196.00,108.15,-268.15,-56.10,746.24,5,
    H-103,renewed,461.70,438.62,-23.08,0.00,-70.14,0.00,47.06,0.00,391.56,3,
    H-104,referred,640.00,,,,,,,,,,district 'airport' is outside the old tables

H-102, for example, paid 510.00 and will now pay 504.90. The five columns from `earlier_caps` to
`requested` are the parts of that change. Without the limits it would pay its full price of 746.24, which
it will reach in five more years. H-104 gets no price, because the rates have no factor for its district.

The program then prints a summary on standard error:

    3 renewed, 1 referred
    Renewed premiums go from 1521.70 to 1510.02 in all
    At the full price now: 1
    At the full price in 3 years: 1
    At the full price in 5 years: 1

To get one customer's letter in place of the rows and the summary, add `--explain` and the policy's id:

    tmp/rerate example/book.csv --old example/old.csv --new example/new.csv \
      --max-increase 10% --max-decrease 5% --explain H-102

It prints this letter:

    Policy H-102

    Last year's premium                                 510.00
      Left over from earlier years                      +15.00
        last year's full price was 525.00
      Changes in our rates                             +196.00
        base price 500.00 to 515.00
        district riverside: factor 1.05 to 1.4
      Changes in your details                          +108.15
        building_age 29 to 30: factor 1 to 1.15
      Held back by the cap                             -268.15
        a rise is limited to 10% a year
      Changes that you asked for                        -56.10
        deductible 500 to 1000: factor 1 to 0.9
    New premium                                         504.90

    Your full price is 746.24. If nothing else changes, you'll reach it in 5 years.

The exit code is 0 even if policies were referred, 1 for a mistake in a file or a policy that isn't
in the book, and 2 for a wrong option, a file that can't be read or written, or a book that changes
during the run. Giving an option that takes a value twice is wrong too, except for `--ages`.

## The files
**A rates file** is CSV with the header `table,value,factor`. One row gives the base price, as in
`base,,500.00`, and each table has up to sixteen more. A value is a name (`riverside`), a whole number
(`500`), a range that includes both ends (`10..29`), or an open range (`60..`). A table's rows may
leave gaps, but may not overlap. Factors have up to four decimal places.

Either file may also have one minimum premium, as in `minimum,,100.00`, anywhere after the header. A
`minimum` row that has a value is a row of a table with that name.

**The book** is CSV with these columns, in any order, and no others:

| Column | What it holds |
|-|-|
| `policy` | The policy's id |
| `premium` | What the customer pays now, with up to two decimal places |
| Each table's name | The detail as it was last year |
| `new:TABLE`, optional | A change that the customer didn't ask for, such as the building's age |
| `requested:TABLE`, optional | A change that the customer asked for |
| `referred:reason`, optional | Why the policy was referred, until a person clears it |

A blank change means that there's none. If a detail has both changes, the request comes last. A row,
or the header, may have up to 1,000,000 bytes, not counting its line ending.

**In both kinds of file,** each row is one line, which ends in LF or CR LF. A quoted cell may have commas
and doubled quotes, but no cell may have a CR or an LF in it. So a quote that isn't closed on its own
line stops the run, with exit code 1.

A file's last line needs no line ending, so **a file that's cut short can pass unnoticed.** The new rates
may drop a table or the minimum, but the summary then ends with a line for each table that only the old
rates have, in their order, such as `The new rates have no table for deductible`. If the minimum was
dropped, its last line is `The new rates have no minimum premium`. `--explain` prints no summary, so it
gives neither warning.

## How a premium is worked out
A price is the base price times a factor from each table, in the order that the file first mentions
them, rounded half up to the cent after each. If it's then under its file's minimum, it becomes that
minimum. The five parts of a change are these steps:

| Part | Goes to |
|-|-|
| `earlier_caps` | The price of last year's details at the old rates, starting from the old premium |
| `rates` | The price of the same details at the new rates |
| `details` | The price with the `new:` changes |
| `cap` | The nearest amount to that which the limits allow, measured from the old premium |
| `requested` | That amount, moved by the same percentage as the `requested:` changes move the price |

The last step takes a policy's requests together, and never adds more than they add to the price. It's
rounded in their direction, so a request that moves the price is worth at least a cent. But a
discount stops at the new minimum, and `requested` shows what it really saved.

So a renewed policy pays at least the new minimum, unless the limit on a rise can't get it there. Then
it catches up like any other, and a discount saves nothing in that renewal. With a minimum
of 100.00 and a limit of 10%, a premium of 50.00 goes to 55.00.

If the files' minimums differ, and either raised a price of last year's details, a letter's last reason
for the change in rates is like `minimum premium 80.00 to 100.00`, with `none` for a file that has none.
If the new minimum raised any of the policy's prices or cut its discount short,
`Our minimum premium is 100.00.` follows the line about the full price.

`full_price` is the price with every change and no cap. `years_to_catch_up` counts the further
renewals until the premium reaches it if nothing else changes, or is `never`.

A policy is referred, with no price, if last year's details are outside either year's tables, or a
changed detail is outside its new table. So if the new rates drop a value, its policies are referred even
if their customers are leaving it. To avoid that, keep the old row for a year. A policy is also referred
if a price after any factor, or the new premium, would be outside 0.01 to 999,999,999.99. A minimum
doesn't rescue such a price.

A policy with anything under `referred:reason` is referred with that text as its reason, ahead of any
other. That lasts until a person brings its row up to date and clears the cell.

## Later years
**`--ages TABLE`**, which may be repeated, names a table of the new rates whose detail goes up by one
each later year. Numbers of any size age, and names don't. This year's renewal is unaffected.

**`--next-book`** writes next year's book instead of the rows, with this year's summary. It has the
book's columns, without those of dropped tables. Then come any that it lacks of `new:TABLE` for each
ageing table, and `referred:reason`.
- A renewed policy has its new premium, and each detail as it stands after its changes. Its changes
  are blank, except that an ageing number's `new:` cell is one more than the detail.
- A referred policy keeps its cells as they are, and has its reason under `referred:reason`.
- A row that would be too long for a book stops the run, with exit code 1.

This command writes the example's next book:

    tmp/rerate example/book.csv --old example/old.csv --new example/new.csv \
      --max-increase 10% --max-decrease 5% --next-book --ages building_age

It prints these lines:

    policy,premium,building_age,new:building_age,district,deductible,requested:deductible,referred:reason
    H-101,566.50,13,14,center,500,,
    H-102,504.90,30,31,riverside,1000,,
    H-103,438.62,5,6,hillside,250,,
    H-104,640.00,41,42,airport,500,,district 'airport' is outside the old tables

**`--forecast YEARS`**, from 1 to 30, writes a table instead of the rows, with this year's summary.

    tmp/rerate example/book.csv --old example/old.csv --new example/new.csv \
      --max-increase 10% --max-decrease 5% --forecast 3 --ages building_age

That command prints this table:

    year,renewed,referred,premiums,full_prices,below,shortfall,above,excess
    0,3,1,1510.02,1704.30,1,241.34,1,47.06
    1,3,1,1538.58,1704.30,1,190.85,1,25.13
    2,3,1,1573.28,1704.30,1,135.32,1,4.30
    3,3,1,1630.07,1704.30,1,74.23,0,0.00

Year 0 is this renewal. Each later year renews the next book of the year before, with the new rates and
their minimum as both old and new, so a policy that ages out of its table is referred from then on.
`premiums` and `full_prices` are the totals of renewed policies. `below` counts those that pay less than
their full price, and `shortfall` is by how much in all. `above` and `excess` are for those that pay
more.

With `--explain`, `--forecast` instead adds the customer's own years to a renewed policy's letter. Each
lists the ageing details whose factors change then, and a referral ends the list, with its reason.

    tmp/rerate example/book.csv --old example/old.csv --new example/new.csv \
      --max-increase 10% --max-decrease 5% --explain H-103 --forecast 6 --ages building_age

That letter ends with these lines:

    Looking ahead, at these rates and limits:
      In 1 year: 416.69 (full price 391.56)
      In 2 years: 395.86 (full price 391.56)
      In 3 years: 391.56 (full price 391.56)
      In 4 years: 391.56 (full price 391.56)
      In 5 years: 430.71 (full price 444.96)
        building_age 9 to 10: factor 0.88 to 1
      In 6 years: 444.96 (full price 444.96)

`--next-book` can't be used with `--forecast` or `--explain`, and `--ages` needs `--next-book` or
`--forecast`.

## Speed
The program uses every core, and holds only a little of the book in memory at a time. These times are for
a book of 10 million policies and twelve tables, which is 890 MB. `slow/home_book.sh 10000000` writes it
into the current folder. They were measured in January 2027, on four cores of an Intel Xeon with AVX-512,
with the book in the file cache and limits of 10% and 5%. Every run took under 20 MB of memory.

| Output | Time |
|-|-|
| The rows, printed to /dev/null | 0.2 s |
| The rows, saved with `--out` | 0.6 s |
| The rows, with limits of 0.01%, which take many years to count | 3.5 s |
| One letter | 0.2 s |
| The next book | 0.9 s |
| A forecast of 30 years | 27 s |

A book takes several times as long if it has quotes, blank lines or mixed line endings throughout, or if
most of its amounts are above 99,999.99.

## What's proved, and what's tested
A rule is proved if the compiler has shown that it holds for every input. A rule that's only tested has
been tried on examples and on generated inputs. In short, the prices, the limits and the rows are proved,
while reading the files, wording the letters and saving the result are only tested. `stet prove` checks
the proofs, and `stet test --scripts` runs the tests.

### Proved
The program works through a book in groups of up to 128 policies. The proofs are about one such group,
and take the rates, the limits and the policies as they were read. They don't rule out a crash, or a run
that never ends, and a signal may stop a group partway.

**The rows** follow these rules. Here a price is one that has already been raised to its minimum, and a
policy's requests are taken together.
- Each policy gets one row, in order, with each amount written correctly and in its column.
- Each price is the one that you'd get by hand from the tables and their minimum, to the cent.
- A change to a detail that the new rates have no table for affects no price.
- A policy is referred, with no price, if a detail that it's priced on is outside its table, an amount is
  out of range, or an earlier referral is uncleared. No other policy is. An uncleared referral keeps its
  reason.
- The five parts add up exactly to the change in the premium.
- A full price is never under the new minimum. A new premium is under it only if the limit on a rise
  can't get it there, and then it's no lower than the old premium.
- Before requests, a premium moves toward its price as far as the limits allow, and no further.
- Requests that raise the price raise the premium, whatever the limits. They cost the same percentage,
  to within a cent, or what they add to the price if that's less.
- Requests that lower the price lower the premium by the same percentage, to within a cent, but stop
  exactly at the new minimum. They save nothing if the capped premium is already at or under it.
- Requests that don't move the price don't move the premium. So a discount saves nothing if the price is
  already at the minimum, even when the premium is well above it.
- If the full price and the limits stay as they are, the years to catch up are exact, and `never` means
  never.

**A letter** starts from the same amounts, or the same referral, as its policy's row.

**The next book** follows these rules.
- Each policy gets one row, in order. A renewed policy has its new premium, and its details after their
  changes. A referred one has its old cells and its reason.
- An ageing number of any size goes up by exactly one, and a name doesn't age.
- A group of policies is refused if one of its rows would be over 1,000,000 bytes, and not otherwise.

**A forecast's year** counts each policy that it's given once, and a referral adds to no amount. Its
premiums and shortfall, less its excess, come to its full prices.

**A table** never has over sixteen rows, or two that overlap.

**A cell** is read in one of two ways. The program has a fast way for ordinary rows, and a general way
for the rest, such as rows with quotes. Given the same cell, both read the same premium, number or name.

src/formulas.stet says what a price should be, and src/row_text.stet what a row should be. The claim
that joins them is on `Rows.add_batch`, in src/report.stet. src/guarantees.stet states the rules from the
customer's side.

### Checked as it runs
As it writes an ordinary row, the program stops if the policy needs 100,000 years or more to catch up, or
if its id ends before it starts. No input is known to cause either.

### Only tested
- **Reading the input** is only tested. That covers the options, the rates files with their minimums, the
  book's header, and the general way of reading rows. It also covers finding where each cell starts and
  ends, matching columns to tables, filling in a change that was left blank, and never reading an id that
  needs quotes in the fast way.
- **That no policy is dropped from a whole book** is only tested. It takes counting each line as one
  policy, cutting the book into groups, putting their rows back in order, and noticing if the book changed
  during the run.
- **Damaged books** are tested for the limit on a row's size, and for being refused without reading on.
  So is a line break in a cell of any file. The memory that this takes is only measured by hand. It was
  under 20 MB for an unclosed quote, or a line that never ends, in 880 MB.
- **All that a letter says** is only tested, including its amounts as they're printed, that it lists every
  change, when it mentions a minimum, and its later years.
- **The next book's columns** are only tested. That covers which there are, which details age, and that
  its rows read back as they were written.
- **That a forecast's totals are right** is only tested. The tests check that every policy reaches every
  year, that later years use the new rates and their minimum, and that renewing the next books in turn
  gives the same totals.
- **Other text** is only tested, namely the header of the output, the words of a referral's reason, the
  summary with its lines for what was dropped, and the forecast's table as it's printed.
- **Saving with `--out`** is tested against signals, kills, power cuts and failing disks. That a signal
  ends it within a second is tested on the built program, with the longest waits to catch up.

The rows, the summary, the letters, the next book and the forecast are compared byte for byte with those
of a plain version, which is a slow, simple program that follows the same rules. It's in test/plain.stet,
test/plain_letter.stet and test/plain_later.stet. They're compared on generated books with their columns
in any order, both in `stet test` and through the built program. Each generated letter is also set beside
its policy's row and its changes in the book, and forecasts beside the rows from renewing the next books
in turn. The two ways of reading are compared on damaged rows. The tests in src/runs/ run the whole
command, and one of them runs the examples on this page.
