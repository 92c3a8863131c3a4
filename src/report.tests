import sim
import ./caps { Limits }
import ./samples
import ./rates
import ./renewal_batch

// Has every policy written by itself, through the proved functions.
fn rows_one_by_one(piece: [u8], rerater: Rerater) -> Rows {
  var made = Rows { csv: [], totals: Summary() }
  rerater.for_each_batch(piece, rerated => {
    for policy in 0..rerated.batch.size { made.add(rerated, policy) }
  })

  made
}

fn expect_same_rows(piece: Str, limits: Limits, both: rates.Rates = samples.rates_from()) {
  (_, rerater) = samples.open(samples.header, both, limits)
  fast = rows(piece, rerater)
  plain = rows_one_by_one(piece, rerater)
  expect fast.csv.utf8_lossy() == plain.csv.utf8_lossy()
  expect fast.totals.text() == plain.totals.text()
}

test "rows are the same whether they're written together or one by one" (
  size: u8,
  has_quote: Bool,
) {
  base = sim.one_of(["0.05", "7", "520.00", "9000", "70000"])
  both = samples.rates_from(
    samples.old_rates.replace("500.00", base),
    samples.new_rates.replace("520.00", base),
  )
  var piece = if has_quote { "\"a,b\",500,1,,north,500,\n" } else { "" }
  for _ in 0..size {
    id = "x".repeat(sim.one_of([1, 2, 15, 16, 17, 300]))
    premium = money.cents_text(1 + Sim.below(10.pow(1 + Sim.below(8))))
    zone = sim.one_of(["north", "north", "south", "south", "marsh", "x"])
    piece += "{id},{premium},{Sim.below(60)},30,{zone},500,{sim.one_of(["", "1000"])}\n"
  }

  expect_same_rows(piece, Limits { increase: sim.one_of([0, 300]), decrease: 1000 }, both)
}

test "a wait of five digits fits in its word" {
  dear = samples.rates_from(samples.old_rates, samples.new_rates.replace("520.00", "7999.99"))
  expect_same_rows("a,100,1,,north,500,\n", Limits { increase: 1, decrease: 1 }, dear)
}

test "the longest waits of all fit too" {
  slowest = Limits { increase: 1, decrease: 1 }
  for (from, to) in [(100_00, renewal_batch.most_usual), (renewal_batch.most_usual, 99_99)] {
    expect slowest.years_to_reach(from, to) is some(years) and years < 100_000
  }
}
