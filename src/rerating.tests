import /test/cases { Case, Style }
import ./samples
import ./summary { Summary }

fn outcome_of(
  row: Str,
  both: Rates = samples.rates_from(),
  header: Str = samples.header,
) -> Outcome {
  (piece, rerater) = samples.open("{header}\n{row}", both)
  var outcomes = List<Outcome>()
  rerater.for_each_batch(piece, rerated => outcomes.push(rerated.outcome(0)))
  outcomes[0]
}

fn parts_of(outcome: Outcome) -> [Int; 5]? {
  :renewed(it) = outcome else return none
  [it.earlier_caps, it.rates, it.details, it.cap, it.requested]
}

test "each kind of change lands in its own part" {
  // The four prices are 500.00, 650.00, 780.00 and 702.00, and the cap is at 528.00.
  expect parts_of(outcome_of("a,480,29,30,north,500,1000"))
    == [20_00, 150_00, 130_00, -252_00, -52_80]
}

test "a customer can ask for an option that's new this year" {
  expect parts_of(outcome_of("a,500,1,,north,500,2000")) == [0, 150_00, 0, -100_00, -110_00]
}

test "a referral names the value that's outside the tables" {
  expect outcome_of("a,500,100,,north,500,") == :referred("age '100' is outside the old tables")
  expect outcome_of("a,500,,5,north,500,") == :referred("age '' is outside the old tables")
  expect outcome_of("a,500,1,,hills,500,") == :referred("zone 'hills' is outside the old tables")
  expect outcome_of("a,500,1,,marsh,500,") == :referred("zone 'marsh' is outside the new tables")
  expect outcome_of("a,500,99,100,north,500,")
    == :referred("new:age '100' is outside the new tables")
  expect outcome_of("a,500,1,,north,500,750")
    == :referred("requested:deductible '750' is outside the new tables")
}

test "a name only counts in its own table" {
  expect outcome_of("a,500,north,,north,500,") == :referred("age 'north' is outside the old tables")
}

test "adding or dropping a table is a change in rates" {
  both = samples.rates_from(
    "table,value,factor\nbase,,100\nroof,flat,1.5",
    "table,value,factor\nbase,,100\nalarm,no,1.6",
  )
  expect parts_of(outcome_of("a,150,flat,no", both, "policy,premium,roof,alarm"))
    == [0, 10_00, 0, 0, 0]
}

test "a change to a detail whose table was dropped isn't looked at" {
  both = samples.rates_from(
    "table,value,factor\nbase,,100\nroof,flat,1",
    "table,value,factor\nbase,,100",
  )
  expect parts_of(outcome_of("a,100,flat,thatch", both, "policy,premium,roof,requested:roof"))
    == [0, 0, 0, 0, 0]
}

test "a price or a premium that's out of range is referred" {
  text = "table,value,factor\nbase,,100000\nsize,1,1\nsize,2,10000\nsize,3,0.5"
  both = samples.rates_from(text, text)
  header = "policy,premium,size,requested:size"
  expect outcome_of("a,5,1,2", both, header) == :referred("a price from the tables is out of range")
  expect outcome_of("a,0.01,1,3", both, header) == :referred("the premium would be out of range")
}

test "a batch's summary is the same as that of its policies one by one" (seed: u32, style: Style) {
  (piece, rerater) = samples.open_case(Case(seed, style, 60))
  limits = rerater.terms.limits
  var together = Summary(), singly = Summary()
  rerater.for_each_batch(piece, rerated => {
    together.add_usual(rerated.renewals)
    for policy in 0..rerated.batch.size {
      if rerated.renewals.usual[policy] == 0 { continue }
      :renewed(it) = rerated.outcome(policy) else panic("a usual policy is renewed")
      singly.add(:renewed(it, limits.years_to_reach(it.new_premium, it.full_price)))
    }
  })

  expect together.text() == singly.text()
}

test "an uncleared referral keeps its reason, ahead of any other" {
  header = "{samples.header},referred:reason"
  reason = each("survey due", " ", "0")
  row = each("a,480,29,30,north,500,1000", "a,480,29,30,marsh,500,", "a,999999999,1,,north,500,")
  both = samples.rates_from()
  expect outcome_of("{row},{reason}\n", both, header) == :referred(reason)
  expect outcome_of("{row},{each("", `""`)}\n", both, header) == outcome_of(row)
}

test "a table may be called referred, or reason" {
  text = "table,value,factor\nbase,,100\nreferred,no,1\nreason,x,1"
  both = samples.rates_from(text, text)
  header = "policy,premium,referred,reason,referred:reason"
  expect outcome_of("a,100,no,x,\n", both, header) is :renewed(_)
  expect outcome_of("a,100,no,x,x\n", both, header) == :referred("x")
}

// The tables' prices are 100.00 times the size's factor, in both years.
fn with_minimums(row: Str, old_minimum: Str, new_minimum: Str) -> Outcome {
  text = "table,value,factor\nbase,,100\nsize,0,0.5\nsize,1,1\nsize,2,2\nsize,3,2.1\n"
  [old_text, new_text] = [old_minimum, new_minimum].map(amount => {
    if amount == "" { text } else { "{text}minimum,,{amount}" }
  }) else panic("there are two years")

  both = samples.rates_from(old_text, new_text)
  outcome_of(row, both, "policy,premium,size,new:size,requested:size")
}

test "each price is raised to its own file's minimum" {
  expect parts_of(with_minimums("a,95,0,,", "95", "100")) == [0, 5_00, 0, 0, 0]
  expect parts_of(with_minimums("a,95,0,,", "95", "")) == [0, -45_00, 0, 40_25, 0]
  expect parts_of(with_minimums("a,95,0,,", "", "100")) == [-45_00, 50_00, 0, 0, 0]
  expect parts_of(with_minimums("a,100,1,0,", "", "98")) == [0, 0, -2_00, 0, 0]
  expect parts_of(with_minimums("a,100,1,,0", "", "98")) == [0, 0, 0, 0, -2_00]
  expect parts_of(with_minimums("a,90,0,,1", "90", "90")) == [0, 0, 0, 0, 10_00]
}

test "a rise to the minimum is capped like any other" {
  expect parts_of(with_minimums("a,50,0,,", "", "100")) == [0, 50_00, 0, -45_00, 0]
}

test "a minimum applies after the last factor, and doesn't rescue a price that's out of range" {
  text = "table,value,factor\nbase,,10\nminimum,,8\nx,1,0.5\nx,2,0.0001\ny,1,2"
  both = samples.rates_from(text, text)
  header = "policy,premium,x,y"
  expect parts_of(outcome_of("a,10,1,1", both, header)) == [0, 0, 0, 0, 0]
  expect outcome_of("a,10,2,1", both, header)
    == :referred("a price from the tables is out of range")
}
