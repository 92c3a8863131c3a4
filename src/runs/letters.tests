// The letters that --explain writes. What they say is tested further in ../letter.tests.
import server/scenarios { CommandResult, read_file, run_command, write_file }
import ../main { files, refusal, usual, with_homes, with_rates, with_tool, with_young_homes }
import ../samples

test "--explain writes one policy's letter" with scenarios {
  with_tool(() => {
    result = run_command("{usual} --explain asked")
    expect result.exit_code == 0 and result.stderr == ""
    expect result.stdout.starts_with("Policy asked\n") and result.stdout.count("New premium") == 1
    expect run_command("{usual} --explain ask") == refusal(1, `book.csv has no policy "ask"`)
    expect run_command("{usual} --explain ask --out out.csv").exit_code == 1
    expect read_file("out.csv") is none
  })
}

test "an id has to match exactly" with scenarios {
  with_young_homes(() => {
    expect run_command("{usual} --explain a") == refusal(1, `book.csv has no policy "a"`)
  })
}

test "rows that share an id each get a letter, and a new order of factors is a reason"
    with scenarios {
  old_rates = "table,value,factor\nbase,,100.01\nalarm,yes,0.5\nroof,flat,2\n"
  new_rates = "table,value,factor\nbase,,100.01\nroof,flat,2\nalarm,yes,0.5\n"
  with_rates(old_rates, new_rates, () => {
    write_file(
      "book.csv",
      """
        policy,premium,alarm,roof
        A,100.02,yes,flat
        B,100.02,yes,flat
        A,90.00,no,flat

        """,
    )
    expect run_command("{files} --max-increase 7.5% --max-decrease 0 --explain A")
      == CommandResult {
        stdout: """
          Policy A

          Last year's premium                                 100.02
            Changes in our rates                               -0.01
              the factors are applied in a new order, which can change the rounding
            Held back by the cap                               +0.01
              a fall is limited to 0% a year
          New premium                                         100.02

          Your full price is 100.01. Under these limits, you'll never reach it.

          Policy A

          This policy is referred to a person, because alarm 'no' is outside the old tables.

          """,
      }
  })
}

test "a few letters wait for the whole book, and many are printed as it's read" with scenarios {
  (count, is_damaged) = (each(2, 600, 12_000), each(false, true))
  row = "same,400.00,5,6,south,500,\n"
  command = "{usual} --explain same"
  with_tool(() => {
    write_file("book.csv", "{samples.header}\n{row}")
    letters = List<Text>.filled(count, run_command(command).stdout).join("\n")

    // The damage is a few pieces after the last letter.
    rest = row.replace("same", "other").repeat(20_000) + if is_damaged { "\"" } else { "" }
    write_file("book.csv", "{samples.header}\n{row.repeat(count)}{rest}")
    write_file("out.csv", "last time")
    result = run_command(command)
    expect result.exit_code == Int(is_damaged)
    expect run_command("{command} --out out.csv").exit_code == Int(is_damaged)
    if not is_damaged {
      expect result.stdout == letters and read_file("out.csv") == letters
      return
    }

    expect read_file("out.csv") == "last time" and letters.starts_with(result.stdout)
    expect letters.size - result.stdout.size <= 1_100_000
    if letters.size <= 1_000_000 { expect result.stdout == "" }
  })
}

test "with --explain, a forecast is the customer's own years, up to a referral" with scenarios {
  ahead = "--forecast 6 --ages age"
  with_homes(() => {
    expect run_command("{usual} --explain A {ahead}") == CommandResult {
      stdout: """
        Policy A

        Last year's premium                                 500.00
          Left over from earlier years                       -5.00
            last year's full price was 495.00
          Changes in our rates                             +165.00
            base price 500.00 to 600.00
            alarm local: factor 0.9 to 1
          Changes in your details                             0.00
            age 27 to 28: factor stays at 1.1
          Held back by the cap                             -110.00
            a rise is limited to 10% a year
        New premium                                         550.00

        Your full price is 660.00. If nothing else changes, you'll reach it in 2 years.

        Looking ahead, at these rates and limits:
          In 1 year: 605.00 (full price 660.00)
          In 2 years: 665.50 (full price 780.00)
            age 29 to 30: factor 1.1 to 1.3
          In 3 years: 732.05 (full price 780.00)
          In 4 years: referred to a person, because new:age '32' is outside the new tables

        """,
    }

    expect run_command("{usual} --explain D {ahead}") == run_command("{usual} --explain D")
  })
}
