test "a number stands for itself, however it's padded" {
  expect Names.new().value_of(each("7", "007", "0".repeat(30) + "7")) == 7
  expect Names.new().value_of("999999999") == max_number
  expect Names.new().value_of(each("1000000000", "4294967303", "9".repeat(30))) == huge
}

test "each name has its own value, which no number has" {
  var names = Names.new()
  north = names.add("north")
  south = names.add("south")
  expect north != south and north < unknown and south < unknown
  expect names.add("north") == north
  expect names.value_of("north") == north and names.value_of("south") == south
  expect names.value_of(each("", "North", "north ", "nort", "-2", "+7", "7.0", " 7")) == unknown
}
