import csv
import /test/cases { Case, Style }
import /test/plain_later
import /test/plain_letter
import ./future { Years }
import ./report
import ./samples { usual_limits }

fn letters_in(book: Str, id: Str, both: Rates, limits: Limits = usual_limits) -> List<Text> {
  (piece, rerater) = samples.open(book, both, limits)
  letters_for(id, piece, rerater)
}

fn letter_for(row: Str, limits: Limits = usual_limits) -> Text {
  letters_in("{samples.header}\n{row}", "a", samples.rates_from(), limits).join("")
}

test "a letter with every part" {
  expect letter_for("b,1,1,,north,500,\na,480,29,30,north,500,1000") == """
    Policy a

    Last year's premium                                 480.00
      Left over from earlier years                      +20.00
        last year's full price was 500.00
      Changes in our rates                             +150.00
        base price 500.00 to 520.00
        zone north: factor 1 to 1.25
      Changes in your details                          +130.00
        age 29 to 30: factor 1 to 1.2
      Held back by the cap                             -252.00
        a rise is limited to 10% a year
      Changes that you asked for                        -52.80
        deductible 500 to 1000: factor 1 to 0.9
    New premium                                         475.20

    Your full price is 702.00. If nothing else changes, you'll reach it in 5 years.

    """
}

test "a part with nothing to say is left out, but a change that cost nothing isn't" {
  expect letter_for("a,400,5,6,south,500,", Limits { increase: 0, decrease: 0 }) == """
    Policy a

    Last year's premium                                 400.00
      Changes in our rates                              -88.00
        base price 500.00 to 520.00
        zone south: factor 0.8 to 0.6
      Changes in your details                             0.00
        age 5 to 6: factor stays at 1
      Held back by the cap                              +88.00
        a fall is limited to 0% a year
    New premium                                         400.00

    Your full price is 312.00. Under these limits, you'll never reach it.

    """
}

test "a referred policy's letter has no price" {
  expect letter_for("a,400,5,,marsh,500,")
    == "Policy a\n\nThis policy is referred to a person, because zone 'marsh' is outside the new tables.\n"
}

test "tables that are added, dropped or reordered are reasons too" {
  both = samples.rates_from(
    "table,value,factor\nbase,,1.01\nx,1,0.5\ny,1,2\nroof,flat,1.5",
    "table,value,factor\nbase,,1.01\ny,1,2\nx,1,0.5\nalarm,no,1.5",
  )
  book = "policy,premium,x,y,roof,alarm\na,1.53,1,1,flat,no"
  expect letters_in(book, "a", both)[0].lines()[3..] == [
    "  Changes in our rates                               -0.01",
    "    alarm no: factor 1 to 1.5",
    "    roof flat: factor 1.5 to 1",
    "    the factors are applied in a new order, which can change the rounding",
    "New premium                                           1.52",
    "",
    "This is your full price.",
  ]
}

test "a change to a detail that's no longer rated is listed, after the part's other reasons" {
  covers = "cover,basic,1\ncover,wide,1.3\n"
  both = samples.rates_from(
    "table,value,factor\nbase,,500.00\nroof,flat,1.1\nroof,tile,1\nage,0..9,1\nage,10..,1.2\n"
      + "{covers}alarm,none,1\nalarm,local,0.9\n",
    "table,value,factor\nbase,,500.00\n{covers}",
  )
  limits = Limits { increase: 1000, decrease: 1000 }
  book = """
    policy,premium,alarm,cover,age,roof,new:age,requested:alarm,requested:cover,requested:roof
    A,550.00,none,basic,9,flat,10,local,wide,thatch
    B,500.00,none,basic,3,tile,,local,,tile
    """
  expect letters_in(book, "A", both, limits).join("") == """
    Policy A

    Last year's premium                                 550.00
      Changes in our rates                              -50.00
        roof flat: factor 1.1 to 1
      Changes in your details                             0.00
        age 9 to 10: no longer affects the price
      Changes that you asked for                       +150.00
        cover basic to wide: factor 1 to 1.3
        roof flat to thatch: no longer affects the price
        alarm none to local: no longer affects the price
    New premium                                         650.00

    This is your full price.

    """
  expect letters_in(book, "B", both, limits).join("") == """
    Policy B

    Last year's premium                                 500.00
      Changes that you asked for                          0.00
        alarm none to local: no longer affects the price
    New premium                                         500.00

    This is your full price.

    """
}

fn printed_cents(line: Str) -> Int {
  (line.words().last() else "").replace(".", "").to_int() else panic("a line ends in its amount")
}

// The line about the full price is a letter's last, apart from one about the minimum.
fn outlook_at(lines: [Str]) -> Int {
  lines.size - if lines[lines.size - 1].starts_with("Our minimum premium is ") { 2 } else { 1 }
}

test "the printed parts add up, and each has a reason" (seed: u32, style: Style) {
  case = Case(seed, style, 4)
  (piece, rerater) = samples.open_case(case, usual_limits)
  for policy in case.policies {
    [letter] = letters_for(policy.id, piece, rerater) else panic("each id is in the book once")
    if letter.contains("referred") { continue }
    var total = 0
    lines = letter.lines()
    for at, line in lines {
      if line.starts_with("Last year's") { total = printed_cents(line) }
      if line.starts_with("  ") and not line.starts_with("    ") {
        total += printed_cents(line)
        expect lines[at + 1].starts_with("    ")
      }
    }

    expect printed_cents(lines[outlook_at(lines) - 2]) == total
  }
}

test "each letter matches the plain version's" (seed: u32, style: Style) {
  case = Case(seed, style, 12)
  (piece, rerater) = samples.open_case(case)
  for policy in case.policies {
    expect letters_for(policy.id, piece, rerater) == [plain_letter.letter(case.terms, policy)]
  }
}

test "each letter's later years match the plain version's" (seed: u32, style: Style, years: Years) {
  case = Case(seed, style, 4)
  (piece, rerater) = samples.open_case(case)
  ahead = Future(rerater, case.ages, years)
  for policy in case.policies {
    expect letters_for(policy.id, piece, rerater, ahead)
      == [plain_later.letter(case, policy, years)]
  }
}

// Returns what each reason under a part is about, which comes before its colon.
fn subjects_under(label: Str, letter: Str) -> List<Text> {
  lines = letter.lines()
  at = lines.find_where(line => line.starts_with("  {label}")) else return []
  reasons = lines[at + 1..]
  count = reasons.find_where(line => not line.starts_with("    ")) else reasons.size
  reasons[..count].map(line => "{line.trim_start().cut(':').0}")
}

// This goes by the book, and doesn't look at the tables.
test "a renewed policy's letter lists every change to its details, under its part" (
  seed: u32,
  style: Style,
) {
  case = Case(seed, style, 12)
  (piece, rerater) = samples.open_case(case)
  parts = [
    ("Changes in your details", "", "new:"),
    ("Changes that you asked for", "new:", "requested:"),
  ]
  for policy in case.policies {
    letter = letters_for(policy.id, piece, rerater).join("")
    if letter.contains("referred") { continue }
    for (label, from, to) in parts {
      var changes = List<Text>()
      for name, _ in policy.details {
        (was, now) = (policy.detail(name, from), policy.detail(name, to))
        if was != now { changes.push("{name} {was.spelling()} to {now.spelling()}") }
      }

      expect subjects_under(label, letter).sorted() == changes.sorted()
    }
  }
}

// Returns the amount on the line that has this label. A part that's left out is worth nothing.
fn amount_in(letter: Str, label: Str) -> Text {
  line = letter.lines().first_where(line => line.starts_with(label)) else return "0.00"
  line[label.size..].trim().trim_prefix("+")
}

test "each letter says what its policy's row says" (seed: u32, style: Style) {
  (piece, rerater) = samples.open_case(Case(seed, style, 12))
  rows = csv.rows(report.rows(piece, rerater).csv.utf8_lossy(), ',')
  expect rows.size == 12
  for row in rows {
    [id, status, old_premium, new_premium, _, .., full_price, years, reason] =
      row else panic("a row has 13 cells")
    [letter] = letters_for(id, piece, rerater) else panic("each id is in the book once")
    if status == "referred" {
      expect letter.ends_with("\n\nThis policy is referred to a person, because {reason}.\n")
      continue
    }

    labels = [
      "  Left over from earlier years",
      "  Changes in our rates",
      "  Changes in your details",
      "  Held back by the cap",
      "  Changes that you asked for",
    ]
    expect labels.map(label => amount_in(letter, label)) == row[5..10]
    expect amount_in(letter, "Last year's premium") == old_premium
    expect amount_in(letter, "New premium") == new_premium
    price = "Your full price is {full_price}."
    lines = letter.lines()
    expect lines[outlook_at(lines)] == match years[..] {
      "0" => "This is your full price."
      "1" => "{price} If nothing else changes, you'll reach it in 1 year."
      "never" => "{price} Under these limits, you'll never reach it."
      else => "{price} If nothing else changes, you'll reach it in {years} years."
    }
  }
}

test "each row that has the id gets its own letter, in any batch" {
  others = "b,1,1,,north,500,\n".repeat(each(0, 126, 127, 200))
  (first, second) = ("a,480,29,30,north,500,1000\n", "a,400,5,6,south,500,\n")
  expect letter_for(first + others + second) == letter_for(first) + letter_for(second)
}

// The tables' prices are 100.00 times the size's factor, and the premium can rise by 10%.
fn lines_about_minimum(row: Str, old_row: Str, new_row: Str) -> List<Text> {
  text = "table,value,factor\nbase,,100\nsize,0,0.5\nsize,1,1\nsize,2,2\nsize,3,4\n"
  both = samples.rates_from(text + old_row, text + new_row)
  letter = letters_in("policy,premium,size,new:size,requested:size\n{row}", "a", both).join("")
  letter.lines().filter(line => line.contains("minimum")).map(line => "{line.trim()}")
}

test "a letter only mentions a minimum that made a difference" {
  (lower, higher) = ("minimum,,55", "minimum,,100")
  (change, note) = ("minimum premium 55.00 to 100.00", "Our minimum premium is 100.00.")
  expect lines_about_minimum("a,100,0,,", lower, higher) == [change, note]
  expect lines_about_minimum("a,100,0,2,", lower, higher) == [change, note]
  expect lines_about_minimum("a,100,0,,", higher, higher) == [note]
  expect lines_about_minimum("a,100,0,,", higher, "minimum,,50")
    == ["minimum premium 100.00 to 50.00"]
  expect lines_about_minimum(each("a,100,1,0,", "a,100,1,,0", "a,100,1,0,1"), lower, higher)
    == [note]

  // The price is exactly the minimum, or it's only a cap that holds the premium under it.
  expect lines_about_minimum(each("a,100,1,,", "a,50,2,,"), lower, higher).is_empty()

  // Half of 200.00 is exactly the minimum, and half of anything less is cut short.
  expect lines_about_minimum("a,181.82,3,,2", lower, higher).is_empty()
  expect lines_about_minimum(each("a,181.81,3,,2", "a,50,3,,2"), lower, higher) == [note]

  // This one is referred.
  expect lines_about_minimum("a,100,0,9,", lower, higher).is_empty()
}
