#!/bin/sh
# Puts a book of five million policies through the built program. Each block of 1,000 has the
# same details, so every block must get the answers that the first one gets when it's run alone.
set -eu

printf 'table,value,factor\nbase,,500\nage,0..29,1\nage,30..89,1.1\nzone,n,1\nzone,s,0.9\n' > old.csv
printf 'table,value,factor\nbase,,520\nage,0..29,1\nage,30..89,1.2\nzone,n,1.2\nzone,s,0.7\n' > new.csv

book() {
  awk -v blocks="$1" 'BEGIN {
    print "policy,premium,age,new:age,zone,requested:zone"
    for (i = 0; i < 1000; i++) {
      block = block sprintf("P%d,%d.%02d,%d,%d,%s,%s\n",
        i, 400 + i % 300, i % 100, i % 90, i % 90 + 1, i % 3 ? "n" : "s", i % 7 ? "" : "s")
    }
    while (blocks--) printf "%s", block
  }'
}

rerate() {
  "$PROGRAM" --old old.csv --new new.csv --max-increase 10 --max-decrease 5 "$@"
}

# Reads the output for one block, and prints the checksum that the whole book's should have.
checksum_of_every_block() {
  awk 'NR == 1 { print; next } { block = block $0 "\n" }
    END { for (i = 0; i < 5000; i++) printf "%s", block }' | cksum
}

book 1 | rerate /dev/stdin > one 2> summary
grep -qx '989 renewed, 11 referred' summary

checksum_of_every_block < one > expected
book 5000 | rerate /dev/stdin 2> summary | cksum > actual
diff expected actual
grep -qx '4945000 renewed, 55000 referred' summary

# A regular file is read by every core, and saving it reserves space and syncs as it goes.
book 5000 > book.csv
rerate book.csv --out saved 2> summary
cksum < saved | diff expected -
grep -qx '4945000 renewed, 55000 referred' summary
rerate book.csv --out /dev/stdout 2> summary | cksum | diff expected -

# Next year's book has every block too.
book 1 | rerate /dev/stdin --next-book --ages age 2> summary |
  checksum_of_every_block > expected_next
rerate book.csv --next-book --ages age --out next.csv 2> summary
cksum < next.csv | diff expected_next -
grep -qx '4945000 renewed, 55000 referred' summary
rm next.csv

# The longest forecast of a million policies is a thousand times that of one block.
book 1 | rerate /dev/stdin --forecast 30 --ages age 2> summary |
  awk -F , -v OFS=, 'NR > 1 {
    for (i = 2; i <= NF; i++) $i = sprintf($i ~ /\./ ? "%.2f" : "%d", 1000 * $i)
  } { print }' > expected_table
book 1000 | rerate /dev/stdin --forecast 30 --ages age 2> summary | diff expected_table -
grep -q '^30,659000,341000,' expected_table

# With a minimum, which raises the south's prices, every block still gets the same answers.
cp new.csv no_minimum.csv
echo 'minimum,,450' >> new.csv
book 1 | rerate /dev/stdin > one 2> summary
grep -qx 'P0,renewed,400.00,440.00,40.00,50.00,0.00,0.00,-10.00,0.00,450.00,1,' one
grep -qx 'P70,renewed,470.70,450.00,-20.70,79.30,198.80,0.00,-231.03,-67.77,450.00,0,' one
checksum_of_every_block < one > expected_raised
rerate book.csv 2> summary | cksum | diff expected_raised -
mv no_minimum.csv new.csv

# A mistake on the last line is still reported with its number.
code=0
(book 5000; echo 'last,free,1,,n,') | rerate /dev/stdin > /dev/null 2> err || code=$?
test "$code" = 1
grep -q 'line 5000002: the premium' err

code=0
echo 'last,free,1,,n,' >> book.csv
rerate book.csv --out saved 2> err || code=$?
test "$code" = 1
grep -q 'line 5000002: the premium' err
cksum < saved | diff expected -

# Letters don't pile up in memory until the book ends, so a reader that leaves cuts off its writer.
{ echo 'policy,premium,age,zone'; yes 'same,500,1,n' | head -n 3000000 && touch finished; } |
  STET_CORES=2 rerate /dev/stdin --explain same | head -n 1 > first
grep -qx 'Policy same' first
test ! -e finished

# A stray quote is reported at once, so the book's writer is cut off long before it has finished.
code=0
{ book 1; echo 'O"Brien,500,1,,n,'; book 5000 | tail -n +2 && touch finished; } 2> /dev/null |
  rerate /dev/stdin > /dev/null 2> err || code=$?
test "$code" = 1
grep -q 'line 1002: an unquoted cell contains a quote' err
test ! -e finished
