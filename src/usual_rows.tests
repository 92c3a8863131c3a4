import ./money

fn expect_spelled(cents: [i32; lanes]) {
  var words = [u8(0); 8 * lanes]
  sizes = spell(cents, edit words)
  for k, amount in cents {
    text = money.cents_text(amount)
    expect words[8 * k..8 * k + 8] == text.pad_start(8, ',').bytes and sizes[k] == text.size
  }
}

type Usual = i32 where renewal_batch.least_usual <= it <= renewal_batch.most_usual

test "an amount's word matches the plain text" (cents: [Usual; lanes]) {
  var row = [i32(0); lanes]
  for k, amount in cents { row[k] = amount }
  expect_spelled(row)
}

test "an amount's word matches the plain text around every change of length" {
  for digits in 0..=7 {
    for sign in [1, -1] {
      var cents = [i32(0); lanes]
      for k, edit amount in cents {
        near = sign * (10.pow(digits) - 16 + k)
        amount = i32(near.clamp(renewal_batch.least_usual, renewal_batch.most_usual))
      }

      expect_spelled(cents)
    }
  }
}

test "every four digits are spelled right, on both sides of a multiple of 10.00" {
  for first in 0..10_000 by lanes / 2 {
    var cents = [i32(0); lanes]
    for k, edit amount in cents { amount = i32(1000 * (first + k / 2) + 999 * (k % 2)) }
    expect_spelled(cents)
  }
}
