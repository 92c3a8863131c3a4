import ./money

fn window_of<n>(text: Str) -> Window<n> {
  bytes = "{"é".repeat(8)}{text}".into_bytes()
  var window = [u32(0); n]
  for word in 0..n { window[word] = bytes.load_le32(bytes.size - 4 * (word + 1)) }
  window
}

test "a number is read if it fits in its window, whatever is before its comma" {
  before = each("", "9", "99999999", ",", "1,1")
  digits = "9081726354"[..each(1..=9)]
  cell = Cell { value: i32(digits.to_int() else 0), size: u32(digits.size + 1) }
  short = short_number(window_of<1>("{before},{digits}"), ',')
  long = long_number(window_of<2>("{before},{digits}"), ',')
  expect if digits.size <= 3 { short == cell } else { short.value == unread }
  expect if digits.size <= 7 { long == cell } else { long.value == unread }
}

test "a blank isn't a zero" {
  expect short_number(window_of<1>("12,"), ',') == Cell { value: values.blank, size: 1 }
  expect long_number(window_of<2>("12,0"), ',') == Cell { value: 0, size: 2 }
}

test "anything else is left unread" {
  text = each(",-1", ",1:", ",/1", ",é1", "\n1", ",1 1234", "\n12345")
  expect short_number(window_of<1>(text), ',').value == unread
  expect long_number(window_of<2>(text), ',').value == unread
}

test "a premium with two decimal places is read" (cents: u32) {
  text = money.cents_text(cents)
  cell = premium(window_of<4>(",{text}"), ',')
  if 0 < cents < 1_000_000_000 {
    expect cell == Cell { value: i32(cents), size: u32(text.size + 1) }
  } else {
    expect cell.value == unread
  }
}

test "any other premium is left unread" {
  text = each(",500", ",500.5", ",.50", ",0.00", ",5,00", ",5.0x", ",1.2.34", ",-5.00", "\n5.00")
  expect premium(window_of<4>(text), ',').value == unread
}
