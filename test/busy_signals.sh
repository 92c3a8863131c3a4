#!/bin/sh
# Stops the built program with real signals, while it's busy with premiums that take ages to catch
# up. A simulated run can't show this, since its computing takes no time.
set -eu

mkdir out

# Takes a base price, a premium and the number of policies, which all have the same id.
write_files() {
  printf 'table,value,factor\nbase,,%s\n' "$1" > rates.csv
  { echo 'policy,premium'; yes "P,$2" | head -n "$3"; } > book.csv
}

now_in_ms() { date +%s%3N; }

# Takes a signal with the exit code that a shell gives for it, and then options.
interrupt() {
  signal=$1
  shift
  echo 'last time' > out/r.csv
  env --default-signal "$PROGRAM" book.csv --old rates.csv --new rates.csv \
    --max-increase 0.01 --max-decrease 0.01 --out out/r.csv "$@" 2> err &
  while [ "$(ls -A out)" = r.csv ] && kill -0 $!; do sleep 0.01; done
  sleep 0.2
  began=$(now_in_ms)
  kill -s "${signal%:*}" $!
  code=0
  wait $! 2> /dev/null || code=$?
  took=$(($(now_in_ms) - began))
  test "$code" = "${signal#*:}" && test "$took" -lt 1000 && test ! -s err &&
    test "$(ls -A out)" = r.csv && test "$(cat out/r.csv)" = 'last time' && return
  echo "$signal $*: exit code $code after $took ms, and left" $(ls -A out)
  head -n 1 err
  exit 1
}

for signal in INT:130 TERM:143 HUP:129; do
  write_files 1000 100.00 100000
  interrupt $signal --forecast 30
  write_files 900000000 100.00 100000
  interrupt $signal
  interrupt $signal --next-book
done

# A policy costs more the longer it takes to catch up. These are a long rise and fall that the vector
# loop counts, and then the longest of all. Each row gets a letter, and with one core there's no other
# thread to notice the signal.
for amounts in '99999.99 100.00' '99.99 10099.00' '999999999.99 100.00' '99.99 999999999.99'; do
  write_files $amounts 3000000
  for cores in 1 4; do
    export STET_CORES=$cores
    for mode in '' --next-book '--forecast 30' '--explain P' '--explain P --forecast 30'; do
      interrupt INT:130 $mode
    done
  done
done
