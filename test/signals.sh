#!/bin/sh
# Stops the built program with real signals, while it waits for the rest of a book.
set -eu

printf 'table,value,factor\nbase,,100\n' > rates.csv
mkfifo book.csv
mkdir out
ln -s out/r.csv link

# Starts a run, and returns once it has a hidden file. The book stays open as descriptor 3.
start() {
  echo 'last time' > out/r.csv
  env "$1" "$PROGRAM" book.csv --old rates.csv --new rates.csv \
    --max-increase 10 --max-decrease 5 --out "$2" ${3:-} 2> err &
  exec 3> book.csv
  { echo 'policy,premium'; yes 'a,100' | head -n 500000; } >&3
  test "$(ls -A out | wc -l)" = 2
}

# A shell gives 128 and the signal's number.
for case in INT:130 TERM:143 HUP:129; do
  for out in out/r.csv link 'out/r.csv --next-book' 'out/r.csv --forecast=30'; do
    start --default-signal $out
    began=$(date +%s)
    kill -s "${case%:*}" $!
    code=0
    wait $! 2> /dev/null || code=$?
    exec 3>&-
    test "$code" = "${case#*:}"
    test "$(ls -A out)" = r.csv || { echo "${case%:*} left:" $(ls -A out); exit 1; }
    test "$(cat out/r.csv)" = 'last time'
    test ! -s err
    test $(($(date +%s) - began)) -lt 4
  done
done

# Under nohup, a run carries on.
start --ignore-signal=HUP out/r.csv
kill -s HUP $!
exec 3>&-
wait $!
test "$(wc -l < out/r.csv)" = 500001
