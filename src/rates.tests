fn plan_of(text: [u8]) -> Plan {
  var names = Names.new()
  parse_plan(text, edit names)
}

// The rows begin on line 3.
fn with_rows(rows: Str) -> Plan { plan_of("table,value,factor\nbase,,500\n{rows}") }

fn at_line(line: Int, problem: Problem) -> Mistake { Mistake { line, message: problem.message } }

fn mistake_in(rows: Str) -> Mistake? {
  _ = with_rows(rows) catch found { return found }
  none
}

test "ranges, numbers and names, with the tables in the order of their first rows" {
  var names = Names.new()
  text = "table,value,factor\nzone,1A,1.05\nage,10..,1.1\nzone,7,2\nage,0..9,0.9\nbase,,500.25\n"
  plan = parse_plan(text, edit names)
  expect plan.base == 500_25
  expect plan.tables.map(each => each.name) == ["zone", "age"]
  expect plan.tables[0].factor_for(names.value_of("1A")) == 10_500
  expect plan.tables[0].factor_for(7) == 20_000
  expect plan.tables[1].bands
    == [Band { low: 0, high: 9, factor: 9000 }, Band { low: 10, high: values.huge, factor: 11_000 }]
}

test "a spreadsheet's byte-order mark, CR LF and quotes are accepted" {
  plan = plan_of("\u{feff}table,value,factor\r\nbase,,1\r\n\r\nzone,\"Bath, north\",1\r\n")
  expect plan.tables.size == 1
}

test "each mistake is reported with its line" {
  expect mistake_in("base,,600") == at_line(3, :second_base)
  expect mistake_in("{each("", "new:age", "policy", "premium")},1,1") == at_line(3, :bad_name)
  expect mistake_in("age,1,{each("0", "-1", "1.00001", "")}") == at_line(3, :bad_factor)
  expect mistake_in("age,0..9,1\nage,9..,1") == at_line(4, :overlap)
  expect mistake_in("zone,a,1\n\nzone,a,1") == at_line(5, :overlap)
  expect mistake_in(List.filled_by(17, i => "age,{i},1").join("\n")) == at_line(19, :too_many)
  expect mistake_in("age,1")?.line == 3
}

test "a file may have one minimum, anywhere, which is written as a base price is" {
  expect with_rows("age,1,1").minimum is none
  expect with_rows("age,1,1\nminimum,,{each("90.5", "90.50")}\nage,2,1").minimum == 90_50
  expect plan_of("table,value,factor\nminimum,,95\nbase,,1\n")
    == Plan { base: 1_00, tables: [], minimum: 95_00 }
  expect mistake_in("minimum,,100\nage,1,1\nminimum,,100") == at_line(5, :second_minimum)
  expect mistake_in("minimum,,{each("", "0", "-1", "99.995", "1000000000", "none")}")
    == at_line(3, :bad_minimum)
}

test "a minimum row that has a value belongs to a table" {
  plan = with_rows("minimum,1,0.5\nminimum,,90.5\nminimum,2,1")
  expect plan.minimum == 90_50 and plan.table_named("minimum")?.factor_for(1) == 5000
  expect with_rows("minimum,low,0.5").minimum is none
  expect mistake_in("minimum, ,100") == at_line(3, :bad_value)
}

test "a malformed value is refused" {
  value = each("", " ", "9..0", "..9", "a..b", "0...9", "-5..5", "1000000000", "0..1000000000")
  expect mistake_in("age,{value},1") == at_line(3, :bad_value)
}

test "a file needs its header and one good base price" {
  expect plan_of(each("", "table,factor,value\n")) fails Mistake { line: 1, .. }
  expect plan_of("table,value,factor\nage,1,1\n") fails Mistake { line: 2, .. }
  expect plan_of("table,value,factor\n{each("base,1,5", "base,,0")}") fails Mistake { line: 2, .. }
  expect plan_of(concat(["table,value,factor\nbase,,1\n", [0xff]])) fails Mistake { line: 3, .. }
}
