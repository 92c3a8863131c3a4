import ./caps { Limits }
import ./renewal { Prices }

test "the summaries of a book's parts add up" {
  prices = Prices { old_rates: 100_00, new_rates: 200_00, new_details: 200_00, full: 200_00 }
  renewed = renewal.renew(100_00, prices, Limits { increase: 1000, decrease: 0 })
    else panic("it's in range")
  var part = Summary()
  part.add(:referred("survey due"))
  all_years: List<Size?> = [0, 1, 1, 10, 11, none]
  for years in all_years { part.add(:renewed(renewed, years)) }

  var whole = Summary()
  whole.add_all(part)
  whole.add_all(part)
  expect whole.text() == """
    12 renewed, 2 referred
    Renewed premiums go from 1200.00 to 1320.00 in all
    At the full price now: 2
    At the full price in 1 year: 4
    At the full price in 10 years: 2
    At the full price in over 10 years: 2
    Never at the full price: 2
    """
}
