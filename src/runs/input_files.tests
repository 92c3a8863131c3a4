// What the book and the rates files may have in them, and how a mistake is reported.
import csv
import sim
import server/scenarios { read_file, run_command, write_file }
import ../main {
  amount_rule, book_text, files, flat_rates, refusal, renewals, usual, with_rates, with_tool,
  with_young_homes,
}
import ../samples

// What a line of the book may be, and the message if it's refused.
table Line      | text: Str               | refused_as: Str {
  bare          | "a,200,"                | ""
  blank         | ""                      | ""
  quoted        | `"a,""1",200,"x"""`     | ""
  opens_id      | `"a,200,`               | samples.unclosed
  opens_reason  | `a,200,"check roof`     | samples.unclosed
  opens_again   | `"a",200,"gap is 5""`   | samples.unclosed
  quoted_cr     | "a,200,\"check\rroof\"" | samples.unclosed
  closes_id     | `a",200,`               | "an unquoted cell contains a quote"
  closes_reason | `a,200,gap is 5"`       | "an unquoted cell contains a quote"
  bare_cr       | "a,200,\ra,200,"        | "a CR isn't followed by an LF"
}

// How many lines come after each drawn one. The longest gap puts the next in another piece.
table Gap  | lines: Size {
  adjacent | 0
  near     | 1
  batch    | 127
  piece    | 300
}

table Output | option: Str {
  rows       | ""
  next_book  | "--next-book"
  forecast   | "--forecast 1"
  letters    | "--explain other"
}

type FewLines = List<Line> where it.size <= 4

// Each number that a user writes with a fraction.
table Number | places: Size | in_words: Str {
  premium    | 2            | "two"
  base       | 2            | "two"
  factor     | 4            | "four"
  increase   | 2            | "two"
  decrease   | 2            | "two"
}

test "a mistake names its file and line, and leaves the last result alone" with scenarios {
  with_tool(() => {
    write_file("out.csv", "last time")
    write_file("book.csv", "{book_text}late,free,1,,north,500,\n")
    expect run_command("{usual} --out out.csv")
      == refusal(1, "book.csv, line 5: the premium must be {amount_rule}")
    expect read_file("out.csv") == "last time"

    write_file("book.csv", "")
    expect run_command(usual) == refusal(1, "book.csv, line 1: expected a header")
    write_file("new.csv", "{samples.new_rates}\nage,99,1")
    expect run_command(usual)
      == refusal(1, "new.csv, line 11: this overlaps an earlier row of its table")
  })
}

test "a misspelled column is refused before anything is printed" with scenarios {
  with_young_homes(() => {
    write_file("book.csv", "policy,premium,age,requsted:age\nA,300.00,8,9\nB,300.00,new,\n")
    expect run_command(usual)
      == refusal(1, `book.csv, line 1: the column "requsted:age" matches no table`)
  })
}

test "two stray quotes are refused at the first" with scenarios {
  with_rates(flat_rates, flat_rates, () => {
    write_file(
      "book.csv",
      """
        policy,premium,referred:reason
        A,200.00,"check roof
        B,200.00,
        C,200.00,gap is 5"
        D,200.00,

        """,
    )
    expect run_command("{usual} --out r.csv") == refusal(1, "book.csv, line 2: {samples.unclosed}")

    write_file("book.csv", "policy,premium\r\nA,200.00\r\n\"B,200.00\r\nC,200.00\r\nD\",200.00\r\n")
    expect run_command("{usual} --forecast 2 --out r.csv")
      == refusal(1, "book.csv, line 3: {samples.unclosed}")
    expect read_file("r.csv") is none
  })
}

test "a heading on two lines is refused, in the rates and in the book" with scenarios {
  with_rates(flat_rates, flat_rates, () => {
    write_file("book.csv", "policy,premium,\"roof\nage\"\nA,100,1\n")
    expect run_command(usual) == refusal(1, "book.csv, line 1: {samples.unclosed}")

    for file in ["new.csv", "old.csv"] {
      write_file(file, "{flat_rates}\"roof\nage\",0..,1\n")
      expect run_command(usual) == refusal(1, "{file}, line 3: {samples.unclosed}")
    }
  })
}

test "each line that isn't blank is one policy, or else the first bad one is reported" (
  drawn: FewLines,
  gap: Gap,
  has_crlf: Bool,
  kind: Output,
) with scenarios {
  filler = List<Text>.filled(gap.lines, "other,200,{"x".repeat(1000)}")
  lines = drawn.flat_map(line => [Text(line.text)] + filler) + ["other,200,"]
  text = (["policy,premium,referred:reason"] + lines).join(if has_crlf { "\r\n" } else { "\n" })
  with_rates(flat_rates, flat_rates, () => {
    write_file("book.csv", text)
    result = run_command("{usual} {kind.option}")
    if drawn.find_where(line => line.refused_as != "") is some(at) {
      message = "book.csv, line {2 + at * (1 + gap.lines)}: {drawn[at].refused_as}"
      expect result.exit_code == 1 and result.stderr == "rerate: {message}\n"
      return
    }

    expect result.exit_code == 0
    if kind is :letters {
      expect result.stdout.count("Policy other\n") == lines.count(line => line.starts_with("other"))
      return
    }

    policies = lines.count(line => line != "")
    expect result.stderr.lines()[0].words().filter_map(word => word.to_int()).sum() == policies
    if kind is not :forecast { expect result.stdout.lines().size == 1 + policies }
  })
}

test "a line break in any quoted cell of any file is refused at its line" (
  place: u16,
  is_closed: Bool,
) with scenarios {
  (name, text) = each(
    ("old.csv", samples.old_rates),
    ("new.csv", samples.new_rates),
    ("book.csv", "{samples.header}\na,400.00,5,6,south,500,\nb,480.00,29,30,north,500,1000"),
  )
  var rows = csv.rows(text, ',')
  line = place % rows.size
  edit cell = rows[line][place / rows.size % rows[0].size]
  cell.insert(Sim.below(cell.size + 1), each("\n", "\r\n", "\r"))
  cell = "\"{cell}{if is_closed { "\"" } else { "" }}"
  with_tool(() => {
    write_file(name, rows.map(row => row.join(",")).join("\n"))
    expect run_command("{usual} --out out.csv")
      == refusal(1, "{name}, line {line + 1}: {samples.unclosed}")
  })
}

test "quoted commas, doubled quotes and CR LF endings are read" with scenarios {
  text = "{flat_rates}age,0..9,1\nage,10..,1.2\ntenure,1..,1"
  lines = [
    "policy,premium,age,tenure,referred:reason",
    `"A,1",200.00,4,1,`,
    "",
    `B,190.00,9,2,"gap is 5"", see file"`,
    `"C""3",150.00,9,2,`,
  ]
  with_rates(text, text, () => {
    write_file("book.csv", lines.join("\r\n"))
    result = run_command("{usual} --next-book --ages age --ages tenure")
    expect result.exit_code == 0 and result.stderr.starts_with("2 renewed, 1 referred\n")
    expect result.stdout == """
      policy,premium,age,tenure,referred:reason,new:age,new:tenure
      "A,1",200.00,4,1,,5,2
      B,190.00,9,2,"gap is 5"", see file",,
      "C""3",165.00,9,2,,10,3

      """
  })
}

test "a byte-order mark is dropped from before the header and the first row" with scenarios {
  with_tool(() => {
    write_file("book.csv", "\u{feff}" + book_text.replace("steady", "\u{feff}steady"))
    expect run_command(usual).stdout == renewals
  })
}

test "a header may have 1,000,000 bytes, apart from a byte-order mark and its ending"
    with scenarios {
  (mark, ending) = (each("", "\u{feff}"), each("\r\n", ""))
  name = "x".repeat(1_000_000 - "policy,premium,".size)
  old_rates = "table,value,factor\nbase,,5\n"
  with_rates(old_rates, "{old_rates}{name},1,1\n", () => {
    write_file("book.csv", "{mark}policy,premium,{name}{ending}")
    expect run_command(usual).exit_code == 0

    write_file("book.csv", "{mark}policy,premium,{name}x{ending}")
    expect run_command(usual) == refusal(1, "book.csv, line 1: {samples.too_long}")

    write_file("book.csv", "{mark}policy,premium,{name[1..]}\rx{ending}")
    expect run_command(usual) == refusal(1, "book.csv, line 1: a CR isn't followed by an LF")

    write_file("book.csv", "{mark}policy,premium,{name}\rx{ending}")
    expect run_command(usual) == refusal(1, "book.csv, line 1: {samples.too_long}")
  })
}

test "an amount with three decimal places is told how many it may have" with scenarios {
  text = "table,value,factor\nbase,,500.00\n"
  with_rates(text, text, () => {
    write_file("book.csv", "policy,premium\nA,500.000\n")
    expect run_command("{usual} --explain A")
      == refusal(1, "book.csv, line 2: the premium must be {amount_rule}")

    write_file("new.csv", "table,value,factor\nbase,,500.000\n")
    expect run_command(usual)
      == refusal(1, "new.csv, line 2: the base price must have no value, and be {amount_rule}")
  })
}

test "any number that's in range is accepted, or is told how many decimal places it may have" (
  which: Number,
  fraction: u32,
  length: u8,
) with scenarios {
  digits = fraction.zero_pad(10).last_bytes(1 + length % 8)
  [premium, base, factor, increase, decrease] = Number.all.map(number => if number == which {
    "5.{digits}"
  } else {
    "5"
  }) else panic("there are five")

  new_rates = "table,value,factor\nbase,,{base}\nage,1,{factor}\n"
  with_rates("table,value,factor\nbase,,5\n", new_rates, () => {
    write_file("book.csv", "policy,premium,age\nA,{premium},1\n")
    result = run_command("{files} --max-increase {increase} --max-decrease {decrease}")
    expect (result.exit_code == 0) == (digits.size <= which.places)
    if result.exit_code != 0 {
      expect result.stderr.ends_with(", with at most {which.in_words} decimal places\n")
    }
  })
}
