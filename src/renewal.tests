const usual = Limits { increase: 1000, decrease: 500 }

// A policy whose price was 100.00, and whose only change in details is a request.
fn prices_of(new_rates: Premium, full: Premium) -> Prices {
  Prices { old_rates: 100_00, new_rates, new_details: new_rates, full }
}

test "a renewal with every part, worked by hand" {
  prices = Prices { old_rates: 520_00, new_rates: 580_00, new_details: 600_00, full: 540_00 }
  expect renew(500_00, prices, usual) == Renewal {
    old_premium: 500_00,
    new_premium: 495_00,
    full_price: 540_00,
    earlier_caps: 20_00,
    rates: 60_00,
    details: 20_00,
    cap: -50_00,
    requested: -55_00,
  }
}

test "a discount isn't swallowed by a capped rise" {
  // Capping the final price of 180.00 would charge 110.00 with the discount or without it.
  expect renew(100_00, prices_of(200_00, 200_00), usual)?.new_premium == 110_00
  expect renew(100_00, prices_of(200_00, 180_00), usual)?.new_premium == 99_00
}

test "a request costs no more than it adds to the price, while a cap is slowing a fall" {
  expect renew(1000_00, prices_of(700_00, 910_00), usual)?.new_premium == 1160_00
}

test "a request is charged even if its percentage would be too large to work out" {
  expect renew(200_000_000_00, prices_of(1, 500_000_000_01), usual)?.new_premium == 690_000_000_00
}

test "a request isn't capped in either direction" {
  expect renew(100_00, prices_of(100_00, 300_00), usual)?.new_premium == 300_00
  expect renew(100_00, prices_of(100_00, 40_00), usual)?.new_premium == 40_00
}

test "a request that's worth a cent of the price still shows under a deep cap" {
  expect renew(100_00, prices_of(9000_00, 9000_01), usual)?.requested == 1
  expect renew(100_00, prices_of(9000_00, 8999_99), usual)?.requested == -1
}

test "a request can't take a premium to zero or past the maximum" {
  expect renew(1, prices_of(100_00, 99_00), usual) is none
  expect renew(max_premium, prices_of(100_00, 200_00), Limits { ..usual, decrease: 0 }) is none
  expect renew(max_premium, prices_of(1, max_premium), usual) is none
}

test "a discount stops at the minimum, and shows what it really saved" {
  // The premium is capped at 110.00, and the whole discount would take it to 88.00.
  prices = prices_of(200_00, 160_00)
  expect renew(100_00, prices, usual, each(1, 88_00)) == renew(100_00, prices, usual)
  expect renew(100_00, prices, usual, 88_01)?.requested == -21_99
  expect renew(100_00, prices, usual, 109_99)?.requested == -1
  expect renew(100_00, prices, usual, 110_00)?.requested == 0
}

test "the minimum doesn't lift a premium past the limit on a rise, whatever was asked for" {
  expect renew(50_00, prices_of(200_00, each(200_00, 160_00)), usual, 100_00)?.new_premium == 55_00
  expect renew(50_00, prices_of(200_00, 400_00), usual, 120_00)?.new_premium == 110_00
}

test "a discount that would leave less than a cent stops at the minimum, if there is one" {
  expect renew(1_00, prices_of(9000_00, 50), usual) is none
  expect renew(1_00, prices_of(9000_00, 50), usual, 50)?.new_premium == 50
}
