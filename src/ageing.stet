// Ages a detail by a year. This works on its digits, since a number in a book may be of any size.
import ./values

// Returns the number after this one, with no zeros in front, or nothing if the detail is a name.
pub fn one_year_older(detail: [u8]) -> List<u8> {
  if values.parse_number(detail) is none { return [] }
  digits = detail[detail.skip(0, "0")..]
  at = digits.find_last_where(digit => digit != '9')
    else return ['1'] + List.filled(digits.size, u8('0'))

  var older = copy digits
  older[at] += 1
  older[at + 1..].fill('0')
  older
}
