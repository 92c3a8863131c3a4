// Writes the renewals as CSV, with one row for each row of the book.
import arrays
import ./caps { Limits }
import ./columns { Row }
import ./money
import ./renewal { Renewal }
import ./renewals { amount_count }
import ./rerating { Rerater, Rerating }
import ./summary { Summary }

pub const header = "policy,status,old_premium,new_premium,change,"
  + "earlier_caps,rates,details,cap,requested,full_price,years_to_catch_up,reason\n"

pub data Rows { csv: List<u8>, totals: Summary }

pub fn rows(piece: [u8], rerater: Rerater) -> Rows {
  var made = Rows { csv: [], totals: Summary() }
  made.csv.reserve(piece.size)
  rerater.for_each_batch(piece, rerated => {
    made.totals.add_usual(rerated.renewals)
    for policy in 0..rerated.batch.size {
      if rerated.renewals.usual[policy] == 0 {
        made.add(rerated, policy, rerater.terms.limits)
      } else {
        write_cell(edit made.csv, rerated.batch.id(policy))
        years = rerated.renewals.years[policy]
        amounts = arrays.map(rerated.renewals.amounts, column => Int(column[policy]))
        write_renewal(edit made.csv, amounts, Size.of(years))
        made.csv.push('\n')
      }
    }
  })

  made
}

fn Rows.add(edit self, rerated: Rerating, policy: Row, limits: Limits) {
  write_cell(edit @csv, rerated.batch.id(policy))
  match rerated.outcome(policy) {
    :renewed(renewed) => {
      years = limits.years_to_reach(renewed.new_premium, renewed.full_price)
      write_renewal(edit @csv, amounts_of(renewed), years)
      @totals.add_renewal(renewed, years)
    }
    :referred(reason) => {
      @csv.extend(",referred,{money.cents_text(rerated.batch.premiums[policy])},,,,,,,,,,")
      write_cell(edit @csv, reason)
      @totals.add_referral()
    }
  }

  @csv.push('\n')
}

fn amounts_of(renewed: Renewal) -> [Int; amount_count] {
  [
    renewed.old_premium,
    renewed.new_premium,
    renewed.new_premium - renewed.old_premium,
    renewed.earlier_caps,
    renewed.rates,
    renewed.details,
    renewed.cap,
    renewed.requested,
    renewed.full_price,
  ]
}

fn write_renewal(edit out: List<u8>, amounts: [Int; amount_count], years: Size?) {
  var cells = [u8(0); 9 * (money.max_amount_size + 1)], end: Size = 0
  for amount in amounts {
    end = money.store_cents(edit cells, end, amount)
    cells[end] = ','
    end += 1
  }

  out.extend(",renewed,")
  out.extend(cells[..end])
  if years is some(count) { out.extend_number(count, 10) } else { out.extend("never") }
  out.push(',')
}

const needs_quotes = ascii_set(",\"\r\n")

fn write_cell(edit out: List<u8>, cell: [u8]) {
  if cell.find_in(needs_quotes) is none { return out.extend(cell) }
  out.push('"')
  out.extend(cell.replace("\"", "\"\""))
  out.push('"')
}
