import ./samples

fn header_mistake(header: Str) -> Text? {
  _ = Layout.from_header(header, samples.rates_from()) catch found { return found.message }
  none
}

test "each version of a detail falls back on the one before" {
  both = samples.rates_from()
  layout = Layout.from_header("requested:age,zone,age,premium,new:age,deductible,policy", both)
  piece = ",north,1,10,,500,a\n,north,1,20,2,500,b\n3,north,1,30,2,500,c\n3,,,40,,500,d\n"
  batch = Batch.read(piece, layout, both.names)
  expect batch.premiums == [10_00, 20_00, 30_00, 40_00] and batch.id(2) == "c".bytes
  expect batch.details(:last_year).column("age") == [1, 1, 1, values.unknown]
  expect batch.details(:updated).column("age") == [1, 2, 2, values.unknown]
  expect batch.details(:requested).column("age") == [1, 2, 3, 3]
  expect batch.details(:requested).column("deductible") == [500, 500, 500, 500]

  spellings =
    Version.all.map(version => List.filled_by(4, at => batch.spelling(at, "age", version)))
  expect spellings == [["1", "1", "1", ""], ["1", "2", "2", ""], ["1", "2", "3", "3"]]
}

test "a header needs each table's column once, and has no others" {
  expect header_mistake(samples.header) is none
  expect header_mistake("") == "expected a header"
  expect header_mistake("policy,age,zone,deductible") == `there's no "premium" column`
  expect header_mistake("policy,premium,new:age,zone,deductible") == `there's no "age" column`
  expect header_mistake("{samples.header},new:age") == `there are two "new:age" columns`
  expect header_mistake("{samples.header},requsted:zone")
    == `the column "requsted:zone" matches no table`
}

test "a policy needs an id and a premium" {
  both = samples.rates_from()
  layout = Layout.from_header(samples.header, both)
  start = each(",500", "b,", "b,0", "b,-5", "b,5.001", "b,1000000000")
  piece = "a,500,1,,north,500,\n{start},1,,north,500,\n"
  expect Batch.read(piece, layout, both.names) fails Mistake { line: 2, .. }
}
