// The minimum premium, in every kind of output.
import server/scenarios { CommandResult, run_command, write_file }
import ../main { amount_rule, files, forecast_header, refusal, usual, with_rates }
import ../report

const districts = """
  district,farm,0.6
  district,town,1
  district,city,1.5
  deductible,500,1
  deductible,1000,0.8

  """

const district_header = "policy,premium,district,new:district,deductible,requested:deductible"

// The minimum premium goes from 95.00 to 100.00.
fn with_minimums(scene: fn()) {
  old_rates = "table,value,factor\nminimum,,95\nbase,,120.00\n{districts}"
  with_rates(old_rates, "table,value,factor\nbase,,125.00\n{districts}minimum,,100.00\n", scene)
}

const faster_rises = "{files} --max-increase 25 --max-decrease 5 --ages age"

// Only the new rates have a minimum, which is above the price at ages 2 and 3.
fn with_new_minimum(scene: fn()) {
  text = "table,value,factor\nbase,,200.00\nage,0..1,0.56\nage,2..3,0.4\nage,4..,0.7\n"
  with_rates(text, "{text}minimum,,100\n", () => {
    write_file("book.csv", "policy,premium,age,new:age\nY,112.00,1,2\nZ,80.00,2,3\n")
    scene()
  })
}

test "prices are raised to the minimum, and discounts stop there" with scenarios {
  with_minimums(() => {
    write_file(
      "book.csv",
      """
        {district_header}
        A,95.00,farm,,500,
        B,120.00,town,,500,1000
        C,96.00,town,,1000,500
        D,95.00,farm,,500,1000
        E,100.00,city,,500,1000
        F,120.00,town,farm,500,
        G,180.00,city,,500,
        H,95.00,moor,,500,

        """,
    )
    expect run_command(usual).stdout == report.header + """
      A,renewed,95.00,100.00,5.00,0.00,5.00,0.00,0.00,0.00,100.00,0,
      B,renewed,120.00,100.00,-20.00,0.00,5.00,0.00,0.00,-25.00,100.00,0,
      C,renewed,96.00,125.00,29.00,0.00,4.00,0.00,0.00,25.00,125.00,0,
      D,renewed,95.00,100.00,5.00,0.00,5.00,0.00,0.00,0.00,100.00,0,
      E,renewed,100.00,100.00,0.00,80.00,7.50,0.00,-77.50,-10.00,150.00,5,
      F,renewed,120.00,114.00,-6.00,0.00,5.00,-25.00,14.00,0.00,100.00,3,
      G,renewed,180.00,187.50,7.50,0.00,7.50,0.00,0.00,0.00,187.50,0,
      H,referred,95.00,,,,,,,,,,district 'moor' is outside the old tables

      """
  })
}

test "a premium that's far under the minimum rises within the limit" with scenarios {
  with_minimums(() => {
    write_file(
      "book.csv",
      """
        {district_header}
        A,50.00,farm,,500,
        B,50.00,city,,500,1000
        C,50.00,town,,1000,500
        D,90.90,farm,,500,
        E,90.91,farm,,500,
        """,
    )
    expect run_command(usual).stdout == report.header + """
      A,renewed,50.00,55.00,5.00,45.00,5.00,0.00,-45.00,0.00,100.00,7,
      B,renewed,50.00,55.00,5.00,130.00,7.50,0.00,-132.50,0.00,150.00,11,
      C,renewed,50.00,68.75,18.75,46.00,4.00,0.00,-45.00,13.75,125.00,7,
      D,renewed,90.90,99.99,9.09,4.10,5.00,0.00,-0.01,0.00,100.00,1,
      E,renewed,90.91,100.00,9.09,4.09,5.00,0.00,0.00,0.00,100.00,0,

      """
  })
}

test "a letter names the minimum if it raised a price or cut a discount short" with scenarios {
  with_minimums(() => {
    write_file(
      "book.csv",
      """
        {district_header}
        A,95.00,farm,,500,1000
        A,100.00,city,,500,1000
        A,180.00,city,,500,
        """,
    )
    expect run_command("{usual} --explain A").stdout == """
      Policy A

      Last year's premium                                  95.00
        Changes in our rates                               +5.00
          base price 120.00 to 125.00
          minimum premium 95.00 to 100.00
        Changes that you asked for                          0.00
          deductible 500 to 1000: factor 1 to 0.8
      New premium                                         100.00

      This is your full price.
      Our minimum premium is 100.00.

      Policy A

      Last year's premium                                 100.00
        Left over from earlier years                      +80.00
          last year's full price was 180.00
        Changes in our rates                               +7.50
          base price 120.00 to 125.00
        Held back by the cap                              -77.50
          a rise is limited to 10% a year
        Changes that you asked for                        -10.00
          deductible 500 to 1000: factor 1 to 0.8
      New premium                                         100.00

      Your full price is 150.00. If nothing else changes, you'll reach it in 5 years.
      Our minimum premium is 100.00.

      Policy A

      Last year's premium                                 180.00
        Changes in our rates                               +7.50
          base price 120.00 to 125.00
      New premium                                         187.50

      This is your full price.

      """
  })
}

test "a discount that ends exactly at the minimum wasn't cut short" with scenarios {
  covers = "table,value,factor\nbase,,400.00\nminimum,,100.00\ncover,full,1\ncover,half,0.5\n"
  with_rates(covers, covers, () => {
    write_file(
      "book.csv",
      "policy,premium,cover,requested:cover\nA,181.82,full,half\nA,181.81,full,half\n",
    )
    expect run_command("{usual} --explain A") == CommandResult {
      stdout: """
        Policy A

        Last year's premium                                 181.82
          Left over from earlier years                     +218.18
            last year's full price was 400.00
          Held back by the cap                             -200.00
            a rise is limited to 10% a year
          Changes that you asked for                       -100.00
            cover full to half: factor 1 to 0.5
        New premium                                         100.00

        Your full price is 200.00. If nothing else changes, you'll reach it in 8 years.

        Policy A

        Last year's premium                                 181.81
          Left over from earlier years                     +218.19
            last year's full price was 400.00
          Held back by the cap                             -200.01
            a rise is limited to 10% a year
          Changes that you asked for                        -99.99
            cover full to half: factor 1 to 0.5
        New premium                                         100.00

        Your full price is 200.00. If nothing else changes, you'll reach it in 8 years.
        Our minimum premium is 100.00.

        """,
    }
  })
}

test "a minimum that's dropped is a change in rates, for a policy that it raised" with scenarios {
  with_minimums(() => {
    write_file("new.csv", "table,value,factor\nbase,,120.00\n{districts}")
    write_file("book.csv", "{district_header}\nA,95.00,farm,,500,\nA,120.00,town,,500,\n")
    expect run_command("{usual} --explain A").stdout == """
      Policy A

      Last year's premium                                  95.00
        Changes in our rates                              -23.00
          minimum premium 95.00 to none
        Held back by the cap                              +18.25
          a fall is limited to 5% a year
      New premium                                          90.25

      Your full price is 72.00. If nothing else changes, you'll reach it in 5 years.

      Policy A

      Last year's premium                                 120.00
      New premium                                         120.00

      This is your full price.

      """
  })
}

test "a second minimum, or a bad one, is refused at its line" with scenarios {
  with_minimums(() => {
    write_file("book.csv", "{district_header}\nG,180.00,city,,500,\n")
    write_file(
      "new.csv",
      "table,value,factor\nbase,,125.00\n{districts}{"minimum,,100.00\n".repeat(2)}",
    )
    expect run_command(usual) == refusal(1, "new.csv, line 9: there's already a minimum premium")
    write_file("old.csv", "table,value,factor\nbase,,120.00\nminimum,,99.995\n{districts}")
    expect run_command(usual)
      == refusal(1, "old.csv, line 3: the minimum premium must be {amount_rule}")
  })
}

test "the next book has the minimum premium, beside a table of that name" with scenarios {
  text = """
    table,value,factor
    base,,100.00
    minimum,low,0.5
    minimum,high,1
    minimum,,90.5
    alarm,no,1
    alarm,yes,1.9

    """
  with_rates(text, text, () => {
    write_file(
      "book.csv",
      "policy,premium,minimum,alarm\nJ,90.50,low,no\nK,95.00,low,yes\nL,93.00,low,no\n",
    )
    expect run_command("{usual} --next-book").stdout == """
      policy,premium,minimum,alarm,referred:reason
      J,90.50,low,no,
      K,95.00,low,yes,
      L,90.50,low,no,

      """
  })
}

test "later years use the new minimum" with scenarios {
  with_new_minimum(() => {
    expect run_command("{faster_rises} --forecast 3").stdout == forecast_header + """
      0,2,0,206.40,200.00,0,0.00,1,6.40
      1,2,0,226.08,240.00,1,15.00,1,1.08
      2,2,0,266.35,280.00,1,13.65,0,0.00
      3,2,0,280.00,280.00,0,0.00,0,0.00

      """
  })
}

test "a letter names the minimum before it looks ahead" with scenarios {
  with_new_minimum(() => {
    expect run_command("{faster_rises} --explain Z --forecast 2").stdout == """
      Policy Z

      Last year's premium                                  80.00
        Changes in our rates                              +20.00
          minimum premium none to 100.00
        Changes in your details                             0.00
          age 2 to 3: factor stays at 0.4
      New premium                                         100.00

      This is your full price.
      Our minimum premium is 100.00.

      Looking ahead, at these rates and limits:
        In 1 year: 125.00 (full price 140.00)
          age 3 to 4: factor 0.4 to 0.7
        In 2 years: 140.00 (full price 140.00)

      """
  })
}
