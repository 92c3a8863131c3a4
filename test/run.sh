#!/bin/sh
# Runs the built program, $PROGRAM, on real files and pipes.
set -eu

printf 'table,value,factor\nbase,,100\nage,0..49,1\n' > old.csv
printf 'table,value,factor\nbase,,100\nage,0..49,1.2\n' > new.csv
printf 'policy,premium,age\na,100,49\nb,100,50\n' > book.csv
cat > expected <<END
policy,status,old_premium,new_premium,change,earlier_caps,rates,details,cap,requested,full_price,years_to_catch_up,reason
a,renewed,100.00,110.00,10.00,0.00,20.00,0.00,-10.00,0.00,120.00,1,
b,referred,100.00,,,,,,,,,,age '50' is outside the old tables
END

rerate() {
  "$PROGRAM" --old old.csv --new new.csv --max-increase 10 --max-decrease 5 "$@"
}

rerate book.csv --out saved
diff expected saved

cat book.csv | rerate /dev/stdin > printed
diff expected printed

# A link to the book is still the book.
ln -s book.csv link
code=0
rerate book.csv --out link 2> err || code=$?
test "$code" = 2
grep -q 'one of the inputs' err

# An output that's a link stays one, and a device is written as it is.
ln -s linked out-link
rerate book.csv --out out-link
test -L out-link
diff expected linked
rerate book.csv --out /dev/stdout > printed
diff expected printed
rerate book.csv --out /dev/null

for mode in '' --next-book '--forecast 1'; do
  code=0
  rerate book.csv $mode > /dev/full 2> err || code=$?
  test "$code" = 2
  grep -q 'the disk is full' err

  rerate book.csv $mode > printed
  rerate book.csv $mode --out out-link
  diff printed linked
done

# A policy is added to the book during a run, which is held up until its rows are read.
awk 'BEGIN { print "policy,premium,age"; for (i = 0; i < 100000; i++) print "a,100,49" }' > long.csv
{ rerate long.csv 2> err || echo $? > failed; } |
  { read -r _; echo 'b,100,49' >> long.csv; cat > /dev/null; }
test "$(cat failed)" = 2
grep -q 'changed' err
