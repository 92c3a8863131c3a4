// Makes up rates and books, and writes them as the program's input files.
import random { Rng }
import ./plain { Cover, Detail, History, Plan, Policy, Table, Terms, fixed, quoted }

// An :extreme case has amounts and factors of every size, and cells that need quotes. A :varied one
// has no quotes, but amounts and cells on both sides of the sizes that the vector loops handle.
pub type Style = everyday | varied | extreme

// `columns` is the book's header, and `ages` is the tables for --ages.
pub data Case { terms: Terms, columns: List<Text>, policies: List<Policy>, ages: List<Text> }

const table_names: List<Text> = ["age", "district", "deductible", "roof", "claims"]
const districts: List<Text> = ["n", "south", "1A", "Zürich", "harborside-east", "harborside-west"]

pub fn Case.new(seed: Int, style: Style, size: Size) -> Case {
  var rng = random.new(seed)
  limits = if style is :everyday { [250, 500, 1000, 1525] } else { [0, 300, 1000, 10_000] }
  var terms = Terms {
    old_plan: any_plan(edit rng, style),
    new_plan: any_plan(edit rng, style),
    max_increase: limits[rng.below(4)],
    max_decrease: limits[rng.below(4)],
  }

  var columns = any_columns(edit rng, terms)
  var policies = List<Policy>()
  for number in 0..size {
    var details = Map<Text, History>()
    for name in table_names {
      is_updated = columns.has("new:{name}") and rng.below(6) == 0
      is_requested = columns.has("requested:{name}") and rng.below(12) == 0
      details[name] = History {
        last_year: any_detail(edit rng, style, name),
        updated: if is_updated { any_detail(edit rng, style, name) } else { none },
        requested: if is_requested { any_detail(edit rng, style, name) } else { none },
      }
    }

    id = if style is :extreme and rng.below(40) == 0 {
      "\"P\",\u{1b}{number}"
    } else if style is :varied {
      "{"P".repeat(rng.below(40))}{number}"
    } else {
      "P{number}"
    }

    // Some premiums are written as a spreadsheet would, with no zeros at the end.
    premium = any_amount(edit rng, style)
    policies.push(Policy { id, premium, details, is_trimmed: premium % 3 == 0 })
  }

  if rng.below(3) == 0 {
    columns.insert(rng.below(columns.size + 1), "referred:reason")
    for edit policy in policies {
      if rng.below(10) == 0 { policy.referral = any_reason(edit rng, style) }
    }
  }

  var ages = List<Text>()
  for name in table_names {
    is_rated = terms.new_plan.tables.any(each => each.name == name)
    if is_rated and rng.below(2) == 0 { ages.push(name) }
  }

  if rng.below(2) == 0 {
    terms.old_plan.minimum = any_minimum(edit rng, style, terms.old_plan)
    terms.new_plan.minimum = any_minimum(edit rng, style, terms.new_plan)
    if rng.below(4) == 0 { terms.old_plan.minimum = terms.new_plan.minimum }
  }

  Case { terms, columns, policies, ages }
}

// Most are near the base price, so that they affect some of a batch's policies and not others.
fn any_minimum(edit rng: Rng, style: Style, plan: Plan) -> Int? {
  match rng.below(4) {
    0 => none
    1 => any_amount(edit rng, style)
    else => max(plan.base * (6 + rng.below(5)) / 10, 1)
  }
}

fn any_reason(edit rng: Rng, style: Style) -> Text {
  reasons: List<Text> = ["survey due", " ", "0", "south", "see \"file\", page 2"]
  reasons[rng.below(if style is :extreme { 5 } else { 4 })]
}

// Most changes have a column. The id and the premium are read in their own ways, and so is the
// first column, so each of those two comes first in a quarter of the books.
fn any_columns(edit rng: Rng, terms: Terms) -> List<Text> {
  all_tables = terms.old_plan.tables + terms.new_plan.tables
  var columns: List<Text> = ["policy", "premium"]
  for name in table_names {
    if not all_tables.any(each => each.name == name) { continue }
    columns.push(name)
    for prefix in ["new:", "requested:"] {
      if rng.below(4) > 0 { columns.push(prefix + name) }
    }
  }

  columns.swap(0, rng.below(if rng.below(2) == 0 { 2 } else { columns.size }))
  rng.shuffle(edit columns[1..])
  columns
}

// Returns a number of up to `digits` digits, where each length is as likely as the others.
fn any_size(edit rng: Rng, digits: Int) -> Int { 1 + rng.below(10.pow(1 + rng.below(digits)) - 1) }

fn any_amount(edit rng: Rng, style: Style) -> Int {
  match style {
    :everyday => 300_00 + rng.below(400_00)
    :varied => any_size(edit rng, 8)
    :extreme => any_size(edit rng, 11)
  }
}

fn any_detail(edit rng: Rng, style: Style, name: Str) -> Detail {
  if style is :extreme and rng.below(60) == 0 {
    return if rng.below(2) == 0 { :name("a, \"b\"") } else { :number(any_size(edit rng, 12)) }
  }

  if style is :varied and rng.below(60) == 0 {
    return if rng.below(4) == 0 { :name("outh") } else { :number(any_size(edit rng, 12)) }
  }

  if name == "district" {
    :name(districts[rng.below(districts.size)])
  } else {
    :number(rng.below(48 * scale(style, name)))
  }
}

// How wide a table's bands are.
fn scale(style: Style, name: Str) -> Int {
  if style is :varied and name == "roof" { 30_000 } else { 1 }
}

// A plan has most of the tables, in any order.
fn any_plan(edit rng: Rng, style: Style) -> Plan {
  var tables = List<Table>()
  for name in table_names {
    if rng.below(8) == 0 { continue }
    var rows = List<(Cover, Int)>()
    for cover in any_covers(edit rng, name, scale(style, name)) {
      is_wild = style is :extreme and rng.below(12) == 0
      rows.push((cover, if is_wild { any_size(edit rng, 9) } else { 8000 + rng.below(4000) }))
    }

    rng.shuffle(edit rows)
    tables.push(Table { name, rows })
  }

  rng.shuffle(edit tables)
  Plan { base: any_amount(edit rng, style), tables }
}

// Returns up to sixteen bands, with a gap between them now and then.
fn any_covers(edit rng: Rng, name: Str, width: Int) -> List<Cover> {
  if name == "district" {
    return districts.map(district => Cover.only(:name(district)))
  }

  var covers = List<Cover>(), low = 0
  for _ in 0..min(rng.below(30), 15) {
    high = low + rng.below(5 * width)
    covers.push(if low == high { :only(:number(low)) } else { :between(low, high) })
    low = high + 1 + Int(rng.below(40) == 0)
  }

  covers + [:from(low)]
}

pub fn rates_file(plan: Plan) -> Text {
  var out = "table,value,factor\nbase,,{fixed(plan.base, 2)}\n"
  if plan.minimum is some(minimum) { out += "minimum,,{fixed(minimum, 2)}\n" }
  for each in plan.tables {
    for (cover, factor) in each.rows {
      value = match cover {
        :only(detail) => detail.spelling()
        :between(low, high) => "{low}..{high}"
        :from(low) => "{low}.."
      }

      out += "{each.name},{value},{fixed(factor, 4)}\n"
    }
  }

  out
}

pub fn Case.book_file(self, line_end: Str) -> Text {
  var out = @columns.join(",") + line_end
  for policy in @policies {
    out += @columns.map(column => quoted(cell(policy, column))).join(",") + line_end
  }

  out
}

fn cell(policy: Policy, column: Str) -> Text {
  if column == "policy" { return policy.id }
  if column == "referred:reason" { return policy.referral }
  if column == "premium" {
    text = fixed(policy.premium, 2)
    return if policy.is_trimmed { text.without_trailing_zeros() } else { text }
  }

  (version, name) = column.cut(':')
  history = policy.details.get(name else column) else panic("a policy has every detail")
  detail: Detail? = match version {
    "new" => history.updated
    "requested" => history.requested
    else => history.last_year
  }

  detail?.spelling() else ""
}
