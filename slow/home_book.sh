#!/bin/sh
# Writes a home insurer's rates and book into the current folder, as old.csv, new.csv and book.csv,
# to time the program on. The book has 30 million policies, or as many as the argument says.
#
#   rerate book.csv --old old.csv --new new.csv --max-increase 10 --max-decrease 5
set -eu

awk -v policies="${1:-30000000}" '
function below(n) { return int(rand() * n) }

# A range table lists where each band begins, and then where its values end.
function table(name, kind, change, rows,    count, row, cover) {
  names[++tables] = name; kinds[tables] = kind; changes[tables] = change
  count = split(rows, row, " ")
  sizes[tables] = count - (kind == "range")
  for (j = 1; j <= count; j++) values[tables, j] = row[j]
  for (j = 1; j <= sizes[tables]; j++) {
    cover = row[j]
    if (kind == "range") cover = cover ".." (j < count - 1 ? row[j + 1] - 1 : "")
    factors[tables, j] = 0.85 + 0.3 * rand()
    printf "%s,%s,%.4f\n", name, cover, factors[tables, j] > "old.csv"
    printf "%s,%s,%.4f\n", name, cover, factors[tables, j] * (0.94 + 0.12 * rand()) > "new.csv"
  }
  header = header "," name
  if (change != "") header = header "," (change == "asked" ? "requested:" : "new:") name
}

# Leaves the row that it chose in `band`.
function detail(t) {
  band = 1 + below(sizes[t])
  if (kinds[t] != "range") return values[t, band]
  return values[t, band] + below(values[t, band + 1] - values[t, band])
}

function policy(    t, value, price, cells, spread) {
  price = 1000
  for (t = 1; t <= tables; t++) {
    value = detail(t)
    price *= factors[t, band]
    cells = cells "," (names[t] == "district" && !below(100) ? "offshore" : value)
    if (changes[t] == "ages") cells = cells "," value + 1
    if (changes[t] == "happens") cells = cells "," (below(16) ? "" : detail(t))
    if (changes[t] == "asked") cells = cells "," (below(25) ? "" : detail(t))
  }
  spread = below(20) ? 0.2 : 1
  return sprintf("%.2f%s", price * exp(spread * (rand() + rand() + rand() - 1.5)), cells)
}

BEGIN {
  srand(1)
  print "table,value,factor\nbase,,1000.00" > "old.csv"
  print "table,value,factor\nbase,,1040.00" > "new.csv"
  table("building_age", "range", "ages", "0 5 10 15 20 30 40 50 60 80 100 120 140")
  table("roof_age", "range", "ages", "0 5 10 15 20 30 45")
  table("customer_years", "range", "ages", "0 1 3 6 11 30")
  for (i = 0; i <= 16; i++) sums = sums " " 100000 + 50000 * i
  table("sum_insured", "range", "asked", sums)
  table("floor_area", "range", "", "30 60 80 100 130 160 200 300 450")
  table("deductible", "number", "asked", "250 500 1000 2500 5000")
  table("claims", "number", "happens", "0 1 2 3")
  table("storeys", "number", "", "1 2 3")
  table("district", "name", "", "center riverside hillside harbor old_town northgate southgate " \
    "eastfield westfield lakeside airport_road university meadows forest_edge station industrial")
  table("construction", "name", "", "brick timber concrete stone steel")
  table("alarm", "name", "asked", "none local monitored")
  table("occupancy", "name", "", "owner tenant holiday vacant")

  # Making up a policy is slow, so a million of them are repeated under new ids.
  print "policy,premium" header
  for (i = 0; i < policies; i++) {
    if (i < 1000000) made[i] = policy()
    printf "H%09d,%s\n", i, made[i % 1000000]
  }
}' > book.csv
