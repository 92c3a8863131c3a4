const usual = Limits { increase: 1000, decrease: 500 }

// A policy whose price was 100.00, and whose only change in details is a request.
fn prices_of(new_rates: Premium, full: Premium) -> Prices {
  Prices { old_rates: 100_00, new_rates, new_details: new_rates, full }
}

test "a renewal with every part, worked by hand" {
  prices = Prices { old_rates: 520_00, new_rates: 580_00, new_details: 600_00, full: 540_00 }
  expect renew(500_00, prices, usual) == Renewal {
    old_premium: 500_00,
    new_premium: 495_00,
    full_price: 540_00,
    earlier_caps: 20_00,
    rates: 60_00,
    details: 20_00,
    cap: -50_00,
    requested: -55_00,
  }
}

test "a discount isn't swallowed by a capped rise" {
  // Capping the final price of 180.00 would charge 110.00 with the discount or without it.
  expect renew(100_00, prices_of(200_00, 200_00), usual)?.new_premium == 110_00
  expect renew(100_00, prices_of(200_00, 180_00), usual)?.new_premium == 99_00
}

test "a request costs no more than it adds to the price, while a cap is slowing a fall" {
  expect renew(1000_00, prices_of(700_00, 910_00), usual)?.new_premium == 1160_00
}

test "a request is charged even if its percentage would be too large to work out" {
  expect renew(200_000_000_00, prices_of(1, 500_000_000_01), usual)?.new_premium == 690_000_000_00
}

test "a request isn't capped in either direction" {
  expect renew(100_00, prices_of(100_00, 300_00), usual)?.new_premium == 300_00
  expect renew(100_00, prices_of(100_00, 40_00), usual)?.new_premium == 40_00
}

test "a request that's worth a cent of the price still shows under a deep cap" {
  expect renew(100_00, prices_of(9000_00, 9000_01), usual)?.requested == 1
  expect renew(100_00, prices_of(9000_00, 8999_99), usual)?.requested == -1
}

test "a request can't take a premium to zero or past the maximum" {
  expect renew(1, prices_of(100_00, 99_00), usual) is none
  expect renew(max_premium, prices_of(100_00, 200_00), Limits { ..usual, decrease: 0 }) is none
  expect renew(max_premium, prices_of(1, max_premium), usual) is none
}
