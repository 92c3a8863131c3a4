#!/bin/sh
# Tries rows that are too long, or that run over a line, with the built program, from files and pipes.
set -eu

printf 'table,value,factor\nbase,,100\n' > rates.csv
too_long='this row is too long, at over 1,000,000 bytes, so it may have an unclosed quote'
unclosed="a quote isn't closed on this line, and a cell can't have a line break"
lone_cr="a CR isn't followed by an LF"

rerate() {
  "$PROGRAM" --old rates.csv --new rates.csv --max-increase 10 --max-decrease 5 "$@"
}

# Fails unless the command exits with 1 and the message.
expect_refusal() {
  message=$1
  shift
  code=0
  "$@" > /dev/null 2> err || code=$?
  test "$code" = 1 && grep -qF "$message" err || { echo "$*: $code, $(cat err)"; exit 1; }
}

# The book is far longer than a row may be, so its writer has to be cut off.
expect_early_refusal() {
  for mode in '' '--explain a' --next-book '--forecast 30'; do
    expect_refusal "$1" rerate book.csv $mode
    { cat book.csv && touch finished; } 2> /dev/null |
      expect_refusal "$1" rerate /dev/stdin $mode
    test ! -e finished || { echo "the whole book was read, to say: $1"; exit 1; }
  done
}

rows() { yes 'a,100' | head -n 10000000; }

{ printf 'policy,premium\na,100\n"'; rows; } > book.csv
expect_early_refusal "line 3: $unclosed"

# The second quote is on the next line, in the next batch, or in a later piece.
for gap in 0 200 50000 100000; do
  { printf 'policy,premium\na,100\n"b,100\n'; rows | head -n $gap; echo 'c",100'; rows; } > book.csv
  expect_early_refusal "line 3: $unclosed"
done

{ printf 'policy,"pre\nmium"\n'; rows; } > book.csv
expect_early_refusal "line 1: $unclosed"

{ echo 'policy,premium'; rows; } | tr '\n' '\r' > book.csv
expect_early_refusal "line 1: $lone_cr"

{ echo 'policy,premium'; rows | tr '\n' '\r'; } > book.csv
expect_early_refusal "line 2: $lone_cr"

{ echo 'policy,premium'; rows; } | tr -d '\n' > book.csv
expect_early_refusal "line 1: $too_long"

{ echo 'policy,premium'; rows | tr -d '\n'; } > book.csv
expect_early_refusal "line 2: $too_long"

# The longest rows are renewed, one after another.
id=$(head -c 999996 /dev/zero | tr '\0' x)
printf 'policy,premium\n%s,100\n%s,100\r\n%s,100' "$id" "$id" "$id" > book.csv
rerate book.csv > from_file 2> summary
grep -qx '3 renewed, 0 referred' summary
cat book.csv | rerate /dev/stdin 2> summary | cmp - from_file

printf 0 >> book.csv
expect_refusal "line 4: $too_long" rerate book.csv
cat book.csv | expect_refusal "line 4: $too_long" rerate /dev/stdin
