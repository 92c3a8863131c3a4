test "amounts are read exactly" {
  expect parse_premium("512.34") == 51_234
  expect parse_premium("512.3") == 51_230
  expect parse_premium("512") == 51_200
  expect parse_premium("0.01") == 1
  expect parse_premium("999999999.99") == max_premium
}

test "an amount that's malformed, too precise or out of range is refused" {
  malformed = each("", ".", "1.", ".5", "1.2.3", "1,000", "1e3", " 1", "+1", "-1", "1.-5", "1.005")
  expect parse_premium(malformed) is none
  expect parse_premium(each("0.00", "1000000000", "92233720368547758.08", "9".repeat(30))) is none
}

test "factors have four places, and percentages two" {
  expect parse_factor("1") == one and parse_factor("0.0001") == 1 and parse_factor("1.05") == 10_500
  expect parse_factor(each("0", "1.00005", "100000")) is none
  expect parse_percent(each("7.5", "7.5%", "7.50%")) == 750
  expect parse_percent(each("%", "-1%", "0.001", "5%%")) is none
}

test "an amount below 1.00 keeps its sign" {
  expect cents_text(-5) == "-0.05" and cents_text(0) == "0.00" and cents_text(-1205) == "-12.05"
}

test "a premium reads back as it was written" (premium: Premium) {
  expect parse_premium(cents_text(premium)) == premium
}

test "factors and percentages are written without needless zeros" {
  expect [1, 10_500, 100_000].map(factor => factor_text(factor)) == ["0.0001", "1.05", "10"]
  expect [0, 750, 10_000].map(percent_text) == ["0%", "7.5%", "100%"]
}

fn written(cents: Amount) -> Text {
  var out = [u8('x'); 1 + max_amount_size]
  end = store_cents(edit out, 1, cents)
  out[..end].utf8_lossy()
}

test "the fast writer matches the plain one" (cents: Amount) {
  expect written(cents) == "x{cents_text(cents)}"
}

test "the fast writer matches the plain one at every change of length" {
  for digits in 0..=11 {
    for size in [10.pow(digits) - 1, 10.pow(digits), 10.pow(digits) + 1] {
      if size > max_premium { continue }
      for cents in [size, -size] { expect written(cents) == "x{cents_text(cents)}" }
    }
  }
}
