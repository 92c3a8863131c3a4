// Ages a detail by a year. This works on its digits, since a number in a book may be of any size.
import ./values

// The number after this one, with no zeros in front, or nothing if the detail is a name.
pub spec fn next_age(detail: [u8]) -> [u8] {
  is_number = detail.size > 0 and every byte in detail { '0' <= byte <= '9' }
  if is_number { decimal(value_of_digits(detail, 10) + 1) } else { [] }
}

pub fn one_year_older(detail: [u8]) -> List<u8> {
  claim result == next_age(detail)

  if values.parse_number(detail) is none { return [] }
  digits = detail[detail.skip(0, "0")..]
  var older = copy digits
  if digits.find_last_where(digit => digit != '9') is some(at) {
    older[at] += 1
    older[at + 1..].fill('0')
    proof carry_adds_one(digits, older, at)
  } else {
    older.fill('0')
    older.insert(0, '1')
    proof carry_adds_one(['0'] + digits, older, 0)
    proof zeros_add_nothing(['0'] + digits, 1)
  }

  proof zeros_add_nothing(detail, detail.size - digits.size)
  proof one_decimal(older)
  older
}

proof fn carry_adds_one(digits: [u8], older: [u8], at: Int) {
  require 0 <= at < digits.size, older.size == digits.size, older[..at] == digits[..at]
  require '0' <= digits[at] < '9', older[at] == digits[at] + 1
  require every later in at + 1..digits.size { digits[later] == '9' and older[later] == '0' }
  claim value_of_digits(older, 10) == value_of_digits(digits, 10) + 1

  spec last = digits.size - 1
  if at < last { carry_adds_one(digits[..last], older[..last], at) }
}

proof fn zeros_add_nothing(digits: [u8], count: Int) {
  require 0 <= count <= digits.size, every at in 0..count { digits[at] == '0' }
  claim value_of_digits(digits[count..], 10) == value_of_digits(digits, 10)

  spec last = digits.size - 1
  if last >= 0 { zeros_add_nothing(digits[..last], min(count, last)) }
}
