test "a number of any size goes up by one, and loses the zeros in front of it" {
  (detail, older) = each(
    ("0", "1"),
    ("000", "1"),
    ("007", "8"),
    ("099", "100"),
    ("1099", "1100"),
    ("999999999", "1000000000"),
    ("99999999999999999999", "100000000000000000000"),
  )
  expect one_year_older(detail) == older.bytes
}

test "a name doesn't age" {
  expect one_year_older(each("unknown", "-1", "+1", "2.5", "1A", " 1", "")).is_empty()
}

test "any number ages as it would by adding one" (number: u32, width: u8) {
  expect one_year_older(number.zero_pad(width)) == "{Int(number) + 1}".bytes
}
