import ./samples

fn header_mistake(header: Str) -> Text? {
  _ = Layout.from_header(header, samples.rates_from()) catch found { return found.message }
  none
}

fn Batch.column(self, name: Str, version: Version) -> List<Value> {
  List.filled_by(@size, policy => @detail(policy, name, version))
}

test "each version of a detail falls back on the one before" {
  both = samples.rates_from()
  layout = Layout.from_header("requested:age,zone,age,premium,new:age,deductible,policy", both)
  piece = ",north,1,10,,500,a\n,north,1,20,2,500,b\n3,north,1,30,2,500,c\n3,,,40,,500,d\n"
  var batches = 0
  for_each_batch(piece, layout, both.names, batch => {
    batches += 1
    expect batch.premiums[..batch.size] == [10_00, 20_00, 30_00, 40_00] and batch.id(2) == "c".bytes
    expect batch.column("age", :last_year) == [1, 1, 1, values.unknown]
    expect batch.column("age", :updated) == [1, 2, 2, values.unknown]
    expect batch.column("age", :requested) == [1, 2, 3, 3]
    expect batch.column("deductible", :requested) == [500, 500, 500, 500]

    spellings =
      Version.all.map(version => List.filled_by(4, at => batch.spelling(at, "age", version)))
    expect spellings == [["1", "1", "1", ""], ["1", "2", "2", ""], ["1", "2", "3", "3"]]
  })

  expect batches == 1
}

test "a header needs each table's column once, and has no others" {
  expect header_mistake(samples.header) is none
  expect header_mistake("") == "expected a header"
  expect header_mistake("policy,age,zone,deductible") == `there's no "premium" column`
  expect header_mistake("policy,premium,new:age,zone,deductible") == `there's no "age" column`
  expect header_mistake("{samples.header},new:age") == `there are two "new:age" columns`
  expect header_mistake("{samples.header},requsted:zone")
    == `the column "requsted:zone" matches no table`
}

test "a policy needs an id and a premium" {
  both = samples.rates_from()
  layout = Layout.from_header(samples.header, both)
  start = each(",500", "b,", "b,0", "b,-5", "b,5.001", "b,1000000000")
  before = each(1, batch_size, batch_size + 1)
  piece = "a,500,1,,north,500,\n".repeat(before) + "{start},1,,north,500,\n"
  var line = 0
  for_each_batch(piece, layout, both.names, _ => {}) catch found { line = found.line }
  expect line == before + 1
}

test "every row is in one batch, whatever is at a batch's edge" {
  both = samples.rates_from()
  layout = Layout.from_header(samples.header, both)
  (written, id) =
    each(("b", "b"), ("\n\nb", "b"), ("\"\nb\n\"", "\nb\n"), ("\u{feff}b", "\u{feff}b"))
  before = each(batch_size - 2..=batch_size + 1)
  rest = ",500,1,,north,500,\n"
  var ids = List<Text>()
  for_each_batch("a{rest}".repeat(before) + "{written}{rest}c{rest}", layout, both.names, batch => {
    for policy in 0..batch.size { ids.push(batch.id(policy).utf8_lossy()) }
  })

  expect ids == List<Text>.filled(before, "a") + [id, "c"]
}
