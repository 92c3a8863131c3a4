// What should follow the id in a policy's row. The code that writes rows is proved to give this.
import ./money { spelled }
import ./renewal { Renewal }
import ./renewal_batch { never_there }

// In the order of the header.
pub spec fn amounts_of(it: Renewal) -> [Int] {
  [
    it.old_premium,
    it.new_premium,
    it.new_premium - it.old_premium,
    it.earlier_caps,
    it.rates,
    it.details,
    it.cap,
    it.requested,
    it.full_price,
  ]
}

// The first `count` amounts, each after a comma.
pub spec fn cells(amounts: [Int], count: Int) -> [u8] {
  require 0 <= count <= amounts.size

  if count == 0 {
    []
  } else {
    cells(amounts, count - 1) + "," + spelled(amounts[count - 1])
  }
}

// The years, and the empty reason.
pub spec fn ending(years: Int) -> [u8] {
  if years == never_there { ",never,\n" } else { "," + signed_decimal(years) + ",\n" }
}

pub spec fn renewed(amounts: [Int], years: Int) -> [u8] {
  ",renewed" + cells(amounts, amounts.size) + ending(years)
}

// A referral has no price.
pub spec fn referred(premium: Int, reason: [u8]) -> [u8] {
  ",referred," + spelled(premium) + ",,,,,,,,,," + csv_cell(reason) + "\n"
}

pub spec fn csv_cell(text: [u8]) -> [u8] {
  if any byte in text { byte is ',' | '"' | '\r' | '\n' } { quoted(text) } else { text }
}

pub spec fn quoted(text: [u8]) -> [u8] { "\"" + text.replace("\"", "\"\"") + "\"" }
