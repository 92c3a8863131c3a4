// The row that each policy gets.
import server/scenarios { CommandResult, read_file, run_command, write_file }
import /test/cases { Case, Style }
import /test/plain
import ../main {
  BookSize, amount_rule, files, renewals, set_up, totals, usual, with_rates, with_tool,
}
import ../report
import ../samples

test "a small book, worked by hand" with scenarios {
  with_tool(() => {
    expect run_command(usual) == CommandResult { stdout: renewals, stderr: totals }
    expect run_command("{usual} --out out.csv") == CommandResult { stderr: totals }
    expect read_file("out.csv") == renewals
  })
}

test "a book with no policies" with scenarios {
  with_tool(() => {
    write_file("book.csv", samples.header)
    expect run_command(usual) == CommandResult {
      stdout: report.header,
      stderr: "0 renewed, 0 referred\nRenewed premiums go from 0.00 to 0.00 in all\n",
    }
  })
}

test "a request costs the smaller of its percentage and what it adds to the price" with scenarios {
  covers = "cover,lean,0.8\ncover,basic,1\ncover,wide,1.3\n"
  old_rates = "table,value,factor\nbase,,1000.00\n{covers}"
  with_rates(old_rates, "table,value,factor\nbase,,700.00\n{covers}", () => {
    write_file(
      "book.csv",
      """
        policy,premium,cover,requested:cover
        A,1000.00,basic,wide
        B,1000.00,basic,lean
        C,500.00,basic,wide
        D,500.00,basic,lean
        E,736.85,basic,wide
        F,736.84,basic,wide
        G,1000.00,basic,
        """,
    )
    expect run_command(usual).stdout == report.header + """
      A,renewed,1000.00,1160.00,160.00,0.00,-300.00,0.00,250.00,210.00,910.00,5,
      B,renewed,1000.00,760.00,-240.00,0.00,-300.00,0.00,250.00,-190.00,560.00,6,
      C,renewed,500.00,715.00,215.00,500.00,-300.00,0.00,-150.00,165.00,910.00,3,
      D,renewed,500.00,440.00,-60.00,500.00,-300.00,0.00,-150.00,-110.00,560.00,3,
      E,renewed,736.85,910.01,173.16,263.15,-300.00,0.00,0.01,210.00,910.00,1,
      F,renewed,736.84,910.00,173.16,263.16,-300.00,0.00,0.00,210.00,910.00,0,
      G,renewed,1000.00,950.00,-50.00,0.00,-300.00,0.00,250.00,0.00,700.00,6,

      """
    expect run_command("{usual} --explain A").stdout == """
      Policy A

      Last year's premium                                1000.00
        Changes in our rates                             -300.00
          base price 1000.00 to 700.00
        Held back by the cap                             +250.00
          a fall is limited to 5% a year
        Changes that you asked for                       +210.00
          cover basic to wide: factor 1 to 1.3
      New premium                                        1160.00

      Your full price is 910.00. If nothing else changes, you'll reach it in 5 years.

      """
  })
}

test "a large premium's request costs no more either, and that decides its referral"
    with scenarios {
  sizes = "table,value,factor\nbase,,1000.00\nsize,1,1\nsize,2,1.9999\nsize,3,2\n"
  with_rates(sizes, sizes, () => {
    write_file(
      "book.csv",
      """
        policy,premium,size,requested:size
        A,200000.00,1,3
        B,999999000.09,1,2
        C,999999000.10,1,2
        """,
    )
    expect run_command("{files} --max-increase 10 --max-decrease 0").stdout == report.header + """
      A,renewed,200000.00,201000.00,1000.00,-199000.00,0.00,0.00,199000.00,1000.00,2000.00,never,
      B,renewed,999999000.09,999999999.99,999.90,-999998000.09,0.00,0.00,999998000.09,999.90,1999.90,never,
      C,referred,999999000.10,,,,,,,,,,the premium would be out of range

      """
  })
}

test "a policy with an uncleared referral gets no price in its row, letter or totals"
    with scenarios {
  header = "referred:reason,{samples.header}"
  with_tool(() => {
    write_file("book.csv", "{header}\n\"survey,\u{1b}due\",a,400,5,6,south,500,\n")
    expect run_command(usual) == CommandResult {
      stdout: report.header + "a,referred,400.00,,,,,,,,,,\"survey,\u{1b}due\"\n",
      stderr: "0 renewed, 1 referred\nRenewed premiums go from 0.00 to 0.00 in all\n",
    }

    expect run_command("{usual} --explain a").stdout
      == "Policy a\n\nThis policy is referred to a person, because survey,\u{fffd}due.\n"

    write_file("book.csv", "{header}\nsurvey due,a,free,5,6,south,500,\n")
    expect run_command(usual).stderr
      == "rerate: book.csv, line 2: the premium must be {amount_rule}\n"
  })
}

test "a limit of zero never catches up" with scenarios {
  with_tool(() => {
    printed = run_command("{files} --max-increase 0 --max-decrease 0").stdout
    expect printed.lines()[1]
      == "steady,renewed,400.00,400.00,0.00,0.00,-88.00,0.00,88.00,0.00,312.00,never,"
  })
}

test "the whole output matches the plain version's" (
  seed: u32,
  style: Style,
  size: BookSize,
  has_crlf: Bool,
) with scenarios {
  case = Case(seed, style, size)
  with_tool(() => {
    result = run_command(set_up(case, if has_crlf { "\r\n" } else { "\n" }))
    expect result.exit_code == 0
    expect result.stdout == plain.renewals(case.terms, case.policies)
    expect result.stderr == plain.summary(case.terms, case.policies)
  })
}

test "renewing year after year reaches the full price when the first renewal said it would" (
  premium: u16,
  is_south: Bool,
) with scenarios {
  zone = if is_south { "south" } else { "north" }
  with_tool(() => {
    var row = "a,{plain.fixed(200_00 + premium, 2)},29,30,{zone},500,1000"
    var years_left: Int? = none
    while years_left != 0 {
      write_file("book.csv", "{samples.header}\n{row}\n")
      printed = run_command(usual).stdout
      [_, _, _, new_premium, .., full_price, years, _] =
        printed.lines()[1].split(',').list() else panic("a row has 13 cells")
      if years_left is some(left) { expect years.to_int() == left - 1 }
      expect (new_premium == full_price) == (years == "0")

      years_left = years.to_int() else panic("these limits always catch up")
      row = "a,{new_premium},30,,{zone},1000,"
      write_file("old.csv", samples.new_rates)
    }
  })
}
