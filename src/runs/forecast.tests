// The table that --forecast writes.
import csv
import server/scenarios { CommandResult, read_file, run_command, write_file }
import /test/cases { Case, Style }
import /test/plain
import /test/plain_later
import ../future { Years }
import ../main {
  ages_of, book_text, files, forecast_header, refusal, set_up, usual, with_homes, with_tool,
}
import ../money
import ../samples

type FewPolicies = Int where 0 <= it <= 12

// Adds up a renewal's printed rows, as a forecast's cells after the year.
fn added_up(rows: [List<Text>]) -> Text {
  cents = rows
    .filter(row => row[1] == "renewed")
    .map(row => [row[3], row[10]].map(cell => money.parse_premium(cell) else panic("it's priced")))
  gaps = cents.map(pair => pair[0] - pair[1])
  (below, above) = (gaps.filter(gap => gap < 0), gaps.filter(gap => gap > 0))
  "{cents.size},{rows.size - cents.size},{plain.fixed(cents.sum(pair => pair[0]), 2)},"
    + "{plain.fixed(cents.sum(pair => pair[1]), 2)},{below.size},{plain.fixed(-below.sum(), 2)},"
    + "{above.size},{plain.fixed(above.sum(), 2)}"
}

test "--forecast writes each year's totals, and a policy that ages out is referred" with scenarios {
  table_text = forecast_header + """
    0,3,1,1805.00,1800.00,2,155.00,1,160.00
    1,3,1,1871.50,1854.00,2,104.50,1,122.00
    2,3,1,1945.40,1974.00,1,114.50,1,85.90
    3,3,1,1977.66,1974.00,1,47.95,1,51.61
    4,2,2,1213.03,1194.00,0,0.00,1,19.03

    """
  command = "{usual} --forecast 4 --ages age"
  with_homes(() => {
    summary = run_command(usual).stderr
    expect run_command(command) == CommandResult { stdout: table_text, stderr: summary }
    expect run_command("{command} --out out.csv") == CommandResult { stderr: summary }
    expect read_file("out.csv") == table_text
  })
}

test "a forecast needs no ageing, and a premium that can't fall stays above" with scenarios {
  with_homes(() => {
    expect run_command("{files} --max-increase 10 --max-decrease 0 --forecast 2").stdout
      == forecast_header + """
        0,3,1,1845.00,1800.00,2,155.00,1,200.00
        1,3,1,1945.00,1800.00,1,55.00,1,200.00
        2,3,1,2000.00,1800.00,0,0.00,1,200.00

        """
  })
}

test "a book with no policies has a forecast of nothing" with scenarios {
  with_tool(() => {
    write_file("book.csv", samples.header)
    expect run_command("{usual} --forecast 30").stdout
      == forecast_header
        + List.filled_by(31, year => "{year},0,0,0.00,0.00,0,0.00,0,0.00\n").join("")
  })
}

test "a row that grows too long in a later year is reported at its line in this year's book"
    with scenarios {
  // The row fills next year's book exactly, and then its age gains a digit.
  id = "x".repeat(1_000_000 - ",650.00,8,9,north,500,,".size)

  // Without their needless quotes, the second rows get a batch of their own next year.
  before = each(book_text, samples.header + "\n" + "\"a\",650,8,,north,500,\n".repeat(3))
  with_tool(() => {
    write_file("book.csv", "{before}\n{id},650,8,,north,500,\n")
    expect run_command("{usual} --ages age --forecast 1").exit_code == 0
    expect run_command("{usual} --ages age --forecast 2") == refusal(
      1,
      "book.csv, line 6: this row would be too long for a later book, at over 1,000,000 bytes",
    )
  })
}

test "the forecast matches the plain version's" (
  seed: u32,
  style: Style,
  size: FewPolicies,
  years: Years,
) with scenarios {
  case = Case(seed, style, size)
  with_tool(() => {
    expect run_command("{set_up(case)} --forecast {years} {ages_of(case)}") == CommandResult {
      stdout: plain_later.forecast(case, years),
      stderr: plain.summary(case.terms, case.policies),
    }
  })
}

// This goes by what the program prints, and doesn't use the plain version's rules.
test "renewing the next books gives the forecast, loses no policy and forgets no referral" (
  seed: u32,
  style: Style,
  size: FewPolicies,
) with scenarios {
  case = Case(seed, style, size)
  with_tool(() => {
    command = set_up(case)
    table_rows = run_command("{command} --forecast 3 {ages_of(case)}").stdout.lines()[1..]
    var reasons = case.policies.map(policy => policy.referral)
    for year in 0..=3 {
      rows = csv.rows(run_command(command).stdout, ',')[1..]
      expect rows.map(row => row[0]) == case.policies.map(policy => policy.id)
      expect table_rows[year] == "{year},{added_up(rows)}"
      for at, row in rows {
        if reasons[at] != "" { expect row[3] == "" and row[12] == reasons[at] }
        reasons[at] = row[12]
      }

      write_file("book.csv", run_command("{command} --next-book {ages_of(case)}").stdout)
      write_file("old.csv", cases.rates_file(case.terms.new_plan))
    }
  })
}
