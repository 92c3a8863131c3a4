// What the summary says about tables and minimums that the new rates have lost.
import server/scenarios { CommandResult, run_command, write_file }
import ../main {
  example_book, example_new, example_old, flat_rates, forecast_header, usual, with_rates,
}
import ../report

test "the summary names a table that the new rates have lost" with scenarios {
  with_rates(example_old, example_new.lines()[..9].join("\n"), () => {
    write_file("book.csv", example_book)
    expect run_command(usual) == CommandResult {
      stdout: report.header + """
        H-101,renewed,550.00,566.50,16.50,0.00,16.50,0.00,0.00,0.00,566.50,0,
        H-102,renewed,510.00,561.00,51.00,15.00,196.00,108.15,-268.15,0.00,829.15,5,
        H-103,renewed,461.70,438.62,-23.08,0.00,-99.14,0.00,76.06,0.00,362.56,4,
        H-104,referred,640.00,,,,,,,,,,district 'airport' is outside the old tables

        """,
      stderr: """
        3 renewed, 1 referred
        Renewed premiums go from 1521.70 to 1566.12 in all
        At the full price now: 1
        At the full price in 4 years: 1
        At the full price in 5 years: 1
        The new rates have no table for deductible

        """,
    }
  })
}

test "lost tables are named in the old rates' order, and then a lost minimum" with scenarios {
  old_rates = "table,value,factor\nminimum,,100.00\nbase,,100.00\nroof,tile,1\nalarm,local,0.9\n"
  with_rates(old_rates, "table,value,factor\nbase,,90.00\n", () => {
    write_file("book.csv", "policy,premium,alarm,roof\nA,100.00,local,tile\n")
    expect run_command("{usual} --forecast 1") == CommandResult {
      stdout: forecast_header
        + "0,1,0,95.00,90.00,0,0.00,1,5.00\n1,1,0,90.25,90.00,0,0.00,1,0.25\n",
      stderr: """
        1 renewed, 0 referred
        Renewed premiums go from 100.00 to 95.00 in all
        At the full price in 2 years: 1
        The new rates have no table for roof
        The new rates have no table for alarm
        The new rates have no minimum premium

        """,
    }
  })
}

test "whichever rows the new rates lose, every summary says what's gone, even for an empty book"
    with scenarios {
  // The last row's table is named minimum, and isn't the minimum premium.
  rows = [
    ("roof,tile,1\n", "The new rates have no table for roof\n"),
    ("alarm,local,0.9\n", "The new rates have no table for alarm\n"),
    ("minimum,low,1\n", "The new rates have no table for minimum\n"),
    ("minimum,,50\n", "The new rates have no minimum premium\n"),
  ]
  var old_rates: Text = flat_rates, new_rates: Text = flat_rates
  var expected = "0 renewed, 0 referred\nRenewed premiums go from 0.00 to 0.00 in all\n"
  for (row, line) in rows {
    old_rates += row
    if each(false, true) { new_rates += row } else { expected += line }
  }

  command = "{usual} {each("", "--next-book", "--forecast 1")} {each("", "--out out.csv")}"
  with_rates(old_rates, new_rates, () => {
    write_file("book.csv", "policy,premium,minimum,alarm,roof\n")
    result = run_command(command)
    expect result.exit_code == 0 and result.stderr == expected
  })
}
