// The book that --next-book writes.
import server/scenarios { CommandResult, read_file, run_command, write_file }
import /test/cases { Case, Style }
import /test/plain
import /test/plain_later
import ../main {
  BookSize, ages_of, book_text, refusal, set_up, totals, usual, with_homes, with_rates, with_tool,
  with_young_homes,
}
import ../report
import ../samples

test "--next-book writes a book that can be renewed, with this year's summary" with scenarios {
  next = """
    {samples.header},referred:reason
    steady,380.00,6,,south,500,,
    asked,475.20,30,,north,1000,,
    "Ng, ""A"" ",500,5,,"north, upper",500,,"zone 'north, upper' is outside the old tables"

    """
  with_tool(() => {
    expect run_command("{usual} --next-book") == CommandResult { stdout: next, stderr: totals }
    expect run_command("{usual} --next-book --out next.csv") == CommandResult { stderr: totals }
    expect read_file("next.csv") == next

    write_file("old.csv", samples.new_rates)
    expect run_command(usual.replace("book.csv", "next.csv")).stdout == report.header + """
      steady,renewed,380.00,361.00,-19.00,-68.00,0.00,0.00,49.00,0.00,312.00,3,
      asked,renewed,475.20,522.72,47.52,226.80,0.00,0.00,-179.28,0.00,702.00,4,
      "Ng, ""A"" ",referred,500.00,,,,,,,,,,"zone 'north, upper' is outside the old tables"

      """
  })
}

test "a referral lasts into next year, when the tables would cover the policy" with scenarios {
  with_homes(() => {
    next = run_command("{usual} --next-book --ages age").stdout
    expect next == """
      policy,premium,age,new:age,deductible,requested:deductible,referred:reason
      A,550.00,28,29,500,,
      "B,2",495.00,9,10,1000,,
      C,760.00,4,5,500,,
      D,400,5,6,2500,1000,deductible '2500' is outside the old tables

      """

    write_file("book.csv", next)
    expect run_command(usual.replace("old.csv", "new.csv")).stdout == report.header + """
      A,renewed,550.00,605.00,55.00,110.00,0.00,0.00,-55.00,0.00,660.00,1,
      "B,2",renewed,495.00,544.50,49.50,45.00,0.00,54.00,-49.50,0.00,594.00,1,
      C,renewed,760.00,722.00,-38.00,-160.00,0.00,0.00,122.00,0.00,600.00,4,
      D,referred,400.00,,,,,,,,,,deductible '2500' is outside the old tables

      """
  })
}

test "the columns for ageing that a book lacks come last, in the new rates' order" with scenarios {
  tables =
    "table,value,factor\nbase,,100.00\nroof,0..9,1\nroof,10..,1.5\nroof,unknown,2\ntenure,0..,1"
  with_rates(tables, tables, () => {
    write_file(
      "book.csv",
      """
        tenure,referred:reason,roof,requested:roof,premium,policy
        007,,25,0,150.00,A
        99999999999999999999,,unknown,,200.00,B
        1,"survey due, see file",thatch,3,120.5,C
        2,,,4,90.00,D
        """,
    )
    expect run_command("{usual} --next-book --ages tenure --ages roof").stdout == """
      tenure,referred:reason,roof,requested:roof,premium,policy,new:roof,new:tenure
      007,,0,,100.00,A,1,8
      99999999999999999999,,unknown,,200.00,B,,100000000000000000000
      1,"survey due, see file",thatch,3,120.5,C,,
      2,roof '' is outside the old tables,,4,90.00,D,,

      """
  })
}

test "a row that would be too long stops the next book, or a forecast, at its line" with scenarios {
  with_tool(() => {
    write_file("out.csv", "last time")
    write_file("book.csv", "{book_text}late,1,1,,{"x".repeat(500_000)},500,\n")
    expect run_command("{usual} {each("--next-book", "--forecast 1")} --out out.csv") == refusal(
      1,
      "book.csv, line 5: this row would be too long for a later book, at over 1,000,000 bytes",
    )
    expect read_file("out.csv") == "last time"
  })
}

test "a byte-order mark that begins a row of the next book is still there when it's read"
    with scenarios {
  with_tool(() => {
    write_file("book.csv", "referred:reason,{samples.header}\n\"\u{feff}\",a,400,5,6,south,500,\n")
    expect run_command("{usual} --next-book --out next.csv").exit_code == 0
    expect run_command(usual.replace("book.csv", "next.csv")).stdout
      == report.header + "a,referred,400.00,,,,,,,,,,\u{feff}\n"
  })
}

test "the next book drops the byte-order marks, ages a number, and is renewed with its referral"
    with scenarios {
  with_young_homes(() => {
    write_file(
      "book.csv",
      "\u{feff}policy,premium,age,new:age\n\u{feff}A,300.00,8,9\nB,300.00,new,\n",
    )
    saved = run_command("{usual} --next-book --ages age --out next.csv")
    expect saved.exit_code == 0 and saved.stdout == ""
    expect saved.stderr.starts_with("1 renewed, 1 referred\n")
    expect read_file("next.csv") == """
      policy,premium,age,new:age,referred:reason
      A,320.00,9,10,
      B,300.00,new,,age 'new' is outside the old tables

      """

    result = run_command(usual.replace("book.csv", "next.csv").replace("old.csv", "new.csv"))
    expect result.exit_code == 0
    expect result.stdout == report.header + """
      A,renewed,320.00,352.00,32.00,0.00,0.00,80.00,-48.00,0.00,400.00,2,
      B,referred,300.00,,,,,,,,,,age 'new' is outside the old tables

      """
  })
}

test "the next book matches the plain version's" (
  seed: u32,
  style: Style,
  size: BookSize,
  has_crlf: Bool,
) with scenarios {
  case = Case(seed, style, size)
  with_tool(() => {
    command = set_up(case, if has_crlf { "\r\n" } else { "\n" })
    expect run_command("{command} --next-book {ages_of(case)}") == CommandResult {
      stdout: plain_later.next_year(case).book_file("\n"),
      stderr: plain.summary(case.terms, case.policies),
    }
  })
}
