// The examples in README.md, which have to run as they're shown.
import server/scenarios { run_command, write_file }
import ../main { example_book, example_new, example_old, usual, with_rates }

const readme: Str = embed "../../README.md"

const command = """
  tmp/rerate example/book.csv --old example/old.csv --new example/new.csv \\
    --max-increase 10% --max-decrease 5%
  """

// Whether these lines end one of the README's indented blocks.
fn is_shown(text: Str) -> Bool {
  indented = text.lines().map(line => if line == "" { "\n" } else { "    {line}\n" })
  not indented.is_empty() and readme.contains("\n{indented.join("")}\n")
}

test "the README shows the example's files" {
  expect is_shown(each(example_book, example_old, example_new))
}

test "each of the README's commands prints what it shows" with scenarios {
  // What's shown of the output begins with these words.
  (options, start) = each(
    ("", "policy,"),
    (" --explain H-102", "Policy"),
    (" --next-book --ages building_age", "policy,"),
    (" --forecast 3 --ages building_age", "year,"),
    (" --explain H-103 --forecast 6 --ages building_age", "Looking ahead"),
  )
  with_rates(example_old, example_new, () => {
    write_file("book.csv", example_book)
    result = run_command(usual + options)
    at = result.stdout.find_bytes(start) else panic("the output has those words")
    expect result.exit_code == 0 and is_shown(command + options) and is_shown(result.stdout[at..])
    expect if options.contains("--explain") { result.stderr == "" } else { is_shown(result.stderr) }
  })
}
