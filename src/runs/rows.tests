// The row that each policy gets.
import server/scenarios { CommandResult, read_file, run_command, write_file }
import /test/cases { Case, Style }
import /test/plain
import ../main {
  BookSize, amount_rule, files, renewals, set_up, totals, usual, with_rates, with_tool,
}
import ../report
import ../samples

test "a small book, worked by hand" with scenarios {
  with_tool(() => {
    expect run_command(usual) == CommandResult { stdout: renewals, stderr: totals }
    expect run_command("{usual} --out out.csv") == CommandResult { stderr: totals }
    expect read_file("out.csv") == renewals
  })
}

test "a book with no policies" with scenarios {
  with_tool(() => {
    write_file("book.csv", samples.header)
    expect run_command(usual) == CommandResult {
      stdout: report.header,
      stderr: "0 renewed, 0 referred\nRenewed premiums go from 0.00 to 0.00 in all\n",
    }
  })
}

test "a request costs the smaller of its percentage and what it adds to the price" with scenarios {
  covers = "cover,lean,0.8\ncover,basic,1\ncover,wide,1.3\n"
  old_rates = "table,value,factor\nbase,,1000.00\n{covers}"
  with_rates(old_rates, "table,value,factor\nbase,,700.00\n{covers}", () => {
    write_file(
      "book.csv",
      """
        policy,premium,cover,requested:cover
        A,1000.00,basic,wide
        B,1000.00,basic,lean
        C,500.00,basic,wide
        D,500.00,basic,lean
        E,736.85,basic,wide
        F,736.84,basic,wide
        G,1000.00,basic,
        """,
    )
    expect run_command(usual).stdout == report.header + """
      A,renewed,1000.00,1160.00,160.00,0.00,-300.00,0.00,250.00,210.00,910.00,5,
      B,renewed,1000.00,760.00,-240.00,0.00,-300.00,0.00,250.00,-190.00,560.00,6,
      C,renewed,500.00,715.00,215.00,500.00,-300.00,0.00,-150.00,165.00,910.00,3,
      D,renewed,500.00,440.00,-60.00,500.00,-300.00,0.00,-150.00,-110.00,560.00,3,
      E,renewed,736.85,910.01,173.16,263.15,-300.00,0.00,0.01,210.00,910.00,1,
      F,renewed,736.84,910.00,173.16,263.16,-300.00,0.00,0.00,210.00,910.00,0,
      G,renewed,1000.00,950.00,-50.00,0.00,-300.00,0.00,250.00,0.00,700.00,6,

      """
    expect run_command("{usual} --explain A").stdout == """
      Policy A

      Last year's premium                                1000.00
        Changes in our rates                             -300.00
          base price 1000.00 to 700.00
        Held back by the cap                             +250.00
          a fall is limited to 5% a year
        Changes that you asked for                       +210.00
          cover basic to wide: factor 1 to 1.3
      New premium                                        1160.00

      Your full price is 910.00. If nothing else changes, you'll reach it in 5 years.

      """
  })
}

test "a large premium's request costs no more either, and that decides its referral"
    with scenarios {
  sizes = "table,value,factor\nbase,,1000.00\nsize,1,1\nsize,2,1.9999\nsize,3,2\n"
  with_rates(sizes, sizes, () => {
    write_file(
      "book.csv",
      """
        policy,premium,size,requested:size
        A,200000.00,1,3
        B,999999000.09,1,2
        C,999999000.10,1,2
        """,
    )
    expect run_command("{files} --max-increase 10 --max-decrease 0").stdout == report.header + """
      A,renewed,200000.00,201000.00,1000.00,-199000.00,0.00,0.00,199000.00,1000.00,2000.00,never,
      B,renewed,999999000.09,999999999.99,999.90,-999998000.09,0.00,0.00,999998000.09,999.90,1999.90,never,
      C,referred,999999000.10,,,,,,,,,,the premium would be out of range

      """
  })
}

test "a policy with an uncleared referral gets no price in its row, letter or totals"
    with scenarios {
  header = "referred:reason,{samples.header}"
  with_tool(() => {
    write_file("book.csv", "{header}\n\"survey,\u{1b}due\",a,400,5,6,south,500,\n")
    expect run_command(usual) == CommandResult {
      stdout: report.header + "a,referred,400.00,,,,,,,,,,\"survey,\u{1b}due\"\n",
      stderr: "0 renewed, 1 referred\nRenewed premiums go from 0.00 to 0.00 in all\n",
    }

    expect run_command("{usual} --explain a").stdout
      == "Policy a\n\nThis policy is referred to a person, because survey,\u{fffd}due.\n"

    write_file("book.csv", "{header}\nsurvey due,a,free,5,6,south,500,\n")
    expect run_command(usual).stderr
      == "rerate: book.csv, line 2: the premium must be {amount_rule}\n"
  })
}

test "a limit of zero never catches up" with scenarios {
  with_tool(() => {
    printed = run_command("{files} --max-increase 0 --max-decrease 0").stdout
    expect printed.lines()[1]
      == "steady,renewed,400.00,400.00,0.00,0.00,-88.00,0.00,88.00,0.00,312.00,never,"
  })
}

test "a number may have any size or zeros in front, and a name has to match exactly"
    with scenarios {
  shared = "age,0..9,1\nage,10..19,1.1\nage,30..,1.5\nzone,north,1\n"
  old_rates = "table,value,factor\nbase,,200.00\n{shared}zone,marsh,2\n"
  with_rates(old_rates, "table,value,factor\nbase,,210.00\n{shared}zone,hills,0.9\n", () => {
    write_file(
      "book.csv",
      """
        policy,premium,age,new:age,zone,requested:zone
        A,200.00,009,10,north,
        B,220.00,19,20,north,
        C,300.00,12345678901234567890,,north,hills
        D,200.00,5,,North,
        E,400.00,5,,marsh,north
        F,200.00,5,,north,moor
        G,200.00,-1,,north,

        """,
    )
    result = run_command(usual)
    expect result.exit_code == 0 and result.stderr.starts_with("2 renewed, 5 referred\n")
    expect result.stdout == report.header + """
      A,renewed,200.00,220.00,20.00,0.00,10.00,21.00,-11.00,0.00,231.00,1,
      B,referred,220.00,,,,,,,,,,new:age '20' is outside the new tables
      C,renewed,300.00,283.50,-16.50,0.00,15.00,0.00,0.00,-31.50,283.50,0,
      D,referred,200.00,,,,,,,,,,zone 'North' is outside the old tables
      E,referred,400.00,,,,,,,,,,zone 'marsh' is outside the new tables
      F,referred,200.00,,,,,,,,,,requested:zone 'moor' is outside the new tables
      G,referred,200.00,,,,,,,,,,age '-1' is outside the old tables

      """
  })
}

test "the smallest limits move a premium by a cent or more a year, or else never" with scenarios {
  sizes = "table,value,factor\nbase,,100.05\nsize,1,1\nsize,2,2000\n"
  with_rates(sizes, sizes, () => {
    write_file(
      "book.csv",
      """
        policy,premium,size
        A,100.00,1
        B,99.99,1
        C,100.20,1
        D,200000.00,2
        E,201000.00,2

        """,
    )
    expect run_command("{files} --max-increase 0.01 --max-decrease 0.01") == CommandResult {
      stdout: report.header + """
        A,renewed,100.00,100.01,0.01,0.05,0.00,0.00,-0.04,0.00,100.05,4,
        B,renewed,99.99,99.99,0.00,0.06,0.00,0.00,-0.06,0.00,100.05,never,
        C,renewed,100.20,100.19,-0.01,-0.15,0.00,0.00,0.14,0.00,100.05,14,
        D,renewed,200000.00,200020.00,20.00,100.00,0.00,0.00,-80.00,0.00,200100.00,4,
        E,renewed,201000.00,200979.90,-20.10,-900.00,0.00,0.00,879.90,0.00,200100.00,44,

        """,
      stderr: """
        5 renewed, 0 referred
        Renewed premiums go from 401300.19 to 401300.09 in all
        At the full price in 4 years: 2
        At the full price in over 10 years: 2
        Never at the full price: 1

        """,
    }
  })
}

test "the whole output matches the plain version's" (
  seed: u32,
  style: Style,
  size: BookSize,
  has_crlf: Bool,
) with scenarios {
  case = Case(seed, style, size)
  with_tool(() => {
    result = run_command(set_up(case, if has_crlf { "\r\n" } else { "\n" }))
    expect result.exit_code == 0
    expect result.stdout == plain.renewals(case.terms, case.policies)
    expect result.stderr == plain.summary(case.terms, case.policies)
  })
}

test "renewing year after year reaches the full price when the first renewal said it would" (
  premium: u16,
  is_south: Bool,
) with scenarios {
  zone = if is_south { "south" } else { "north" }
  with_tool(() => {
    var row = "a,{plain.fixed(200_00 + premium, 2)},29,30,{zone},500,1000"
    var years_left: Int? = none
    while years_left != 0 {
      write_file("book.csv", "{samples.header}\n{row}\n")
      printed = run_command(usual).stdout
      [_, _, _, new_premium, .., full_price, years, _] =
        printed.lines()[1].split(',').list() else panic("a row has 13 cells")
      if years_left is some(left) { expect years.to_int() == left - 1 }
      expect (new_premium == full_price) == (years == "0")

      years_left = years.to_int() else panic("these limits always catch up")
      row = "a,{new_premium},30,,{zone},1000,"
      write_file("old.csv", samples.new_rates)
    }
  })
}
