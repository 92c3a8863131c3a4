// The options, and the ways to get them wrong.
import server/scenarios { run_command }
import ../main { file_names, files, refusal, usual, with_homes, with_tool }

test "a wrong command line exits with 2" with scenarios {
  with_tool(() => {
    expect run_command("{files} --max-increase 10").exit_code == 2
    expect run_command("{files} --max-increase ten --max-decrease 5")
      == refusal(2, "--max-increase must be from 0 to 10000%, with at most two decimal places")
    expect run_command("{files} --max-increase 10 --max-decrease 100.01")
      == refusal(2, "--max-decrease must be from 0 to 100%, with at most two decimal places")
    expect run_command(usual.replace("old.csv", "x")) == refusal(2, `"x": no such file or folder`)
    expect run_command("{usual} --next-book --explain asked")
      == refusal(2, "--next-book can't be used with --explain")
    expect run_command("{usual} --ages age {each("", "--explain asked")}")
      == refusal(2, "--ages needs --next-book or --forecast")
    expect run_command("{usual} --next-book --forecast 3")
      == refusal(2, "--next-book can't be used with --forecast")
    for years in ["0", "31", "-1", "+3", "2.0", "two", "", "99999999999999999999"] {
      expect run_command("{usual} --forecast={years}")
        == refusal(2, "--forecast must be a whole number of years from 1 to 30")
    }

    for input in ["book.csv", "old.csv", "./new.csv"] {
      expect run_command("{usual} --out {input}") == refusal(2, "--out is one of the inputs")
    }
  })
}

test "only a table of the new rates can age" with scenarios {
  name = each("alarm", "base", "new:age", "Age")
  with_homes(() => {
    expect run_command("{usual} {each("--next-book", "--forecast 1")} --ages age --ages {name}")
      == refusal(2, "--ages names \"{name}\", which isn't a table of the new rates")
  })
}

test "an option that takes a value is refused if it's given twice" with scenarios {
  (option, value, other) = each(
    ("--old", "old.csv", "new.csv"),
    ("--new", "new.csv", "old.csv"),
    ("--max-increase", "10", "50"),
    ("--max-decrease", "5", "1"),
    ("--explain", "steady", "asked"),
    ("--forecast", "2", "3"),
    ("--out", "out.csv", "other.csv"),
  )
  once = "{files} --max-increase 10 --max-decrease 5 --explain steady --forecast 2 --out out.csv"
  with_tool(() => {
    names = file_names()
    expect run_command("{once} {option}{each(" ", "=")}{each(value, other)}")
      == refusal(2, "{option} was given twice (see --help)")
    expect file_names() == names
  })
}

test "--ages may be repeated, and so may --next-book, which takes no value" with scenarios {
  once = "{usual} --next-book --ages age"
  with_tool(() => {
    result = run_command("{once} {each("--ages age", "--ages=age", "--next-book")}")
    expect result.exit_code == 0 and result == run_command(once)
  })
}
