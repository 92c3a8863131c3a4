test "bands can come in any order, and can leave gaps" {
  var ages = Table.new("age")
  ages.add(Band { low: 30, high: 49, factor: 3 })
  ages.add(Band { low: 0, high: 9, factor: 1 })
  ages.add(Band { low: 10, high: 19, factor: 2 })
  expect ages.bands.map(band => band.factor) == [1, 2, 3]
  expect ages.factor_for(9) == 1 and ages.factor_for(10) == 2 and ages.factor_for(49) == 3
  expect ages.factor_for(each(values.unknown, 20, 29, 50)) is none
}

test "a band that shares even one value with another is refused" {
  var ages = Table.new("age")
  ages.add(Band { low: 10, high: 19, factor: 1 })
  (low, high) = each((0, 10), (19, 30), (12, 12), (0, 30))
  expect ages.add(Band { low: i32(low), high: i32(high), factor: 2 }) fails :overlaps
}

test "a table holds sixteen bands" {
  var ages = Table.new("age")
  for age in 0..16 { ages.add(Band { low: i32(age), high: i32(age), factor: 1 }) }
  expect ages.add(Band { low: 16, high: 16, factor: 1 }) fails :too_many
}
