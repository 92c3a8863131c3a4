const usual = Limits { increase: 1000, decrease: 500 }

test "a change within the limits is made at once" {
  expect usual.step(100_00, 110_00) == 110_00
  expect usual.step(100_00, 95_00) == 95_00
  expect usual.years_to_reach(100_00, 100_00) == 0
  expect usual.years_to_reach(100_00, 110_00) == 1
}

test "a cap is rounded in favor of the smaller change" {
  expect usual.step(100_19, 500_00) == 110_20
  expect usual.step(100_19, 1_00) == 95_19
}

test "each year's cap is on the year before" {
  expect usual.years_to_reach(100_00, 133_10) == 3
  expect usual.years_to_reach(100_00, 133_11) == 4
  expect usual.years_to_reach(100_00, 90_25) == 2
  expect usual.years_to_reach(100_00, 90_24) == 3
}

test "a limit of less than a cent never catches up" {
  expect Limits { increase: 0, decrease: 500 }.years_to_reach(100_00, 100_01) is none
  expect usual.years_to_reach(9, 100_00) is none

  // This one falls for years before it sticks, at 0.19.
  expect usual.years_to_reach(100_00, 18) is none
  expect usual.years_to_reach(100_00, 19) is not none
}

test "the extremes" {
  widest = Limits { increase: 100 * one, decrease: one }
  expect widest.step(money.max_premium, 1) == 1
  expect widest.step(money.max_premium - 1, money.max_premium) == money.max_premium

  slowest = Limits { increase: 1, decrease: 1 }
  expect slowest.years_to_reach(100_00, money.max_premium) is some(years) and years > 160_000
}

test "the longest waits are short, unless a limit is tight" {
  limits = Limits { increase: 100, decrease: 100 }
  (premium, price) = each((1_00, money.max_premium), (money.max_premium, 99))
  expect limits.years_to_reach(premium, price) is some(years) and years < 3000
  expect not limits.are_tight() and not Limits { increase: 0, decrease: 0 }.are_tight()
  expect Limits { ..limits, increase: 99 }.are_tight()
    and Limits { ..limits, decrease: 1 }.are_tight()
}
