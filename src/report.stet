// Writes the renewals as CSV, with one row for each row of the book.
import ./book { Batch }
import ./money
import ./renewal { Renewal }
import ./rerating { Rerating, Terms }
import ./summary { Summary }

pub const header = "policy,status,old_premium,new_premium,change,"
  + "earlier_caps,rates,details,cap,requested,full_price,years_to_catch_up,reason\n"

const usual_row_size = 96

pub data Rows { csv: List<u8>, totals: Summary }

pub fn rows(batch: Batch, terms: Terms) -> Rows {
  rerated = Rerating(batch, terms)
  var out = List<u8>(), totals = Summary()
  out.reserve(batch.size() * usual_row_size)
  for policy, premium in batch.premiums {
    write_cell(edit out, batch.id(policy))
    match rerated.outcome(policy) {
      :renewed(renewed) => {
        years = terms.limits.years_to_reach(renewed.new_premium, renewed.full_price)
        write_renewal(edit out, renewed, years)
        totals.add_renewal(renewed, years)
      }
      :referred(reason) => {
        out.extend(",referred,{money.cents_text(premium)},,,,,,,,,,")
        write_cell(edit out, reason)
        totals.add_referral()
      }
    }

    out.push('\n')
  }

  Rows { csv: out, totals }
}

fn write_renewal(edit out: List<u8>, renewed: Renewal, years: Size?) {
  amounts = [
    renewed.old_premium,
    renewed.new_premium,
    renewed.new_premium - renewed.old_premium,
    renewed.earlier_caps,
    renewed.rates,
    renewed.details,
    renewed.cap,
    renewed.requested,
    renewed.full_price,
  ]
  var cells = [u8(0); 9 * (money.max_amount_size + 1)], end: Size = 0
  for amount in amounts {
    end = money.store_cents(edit cells, end, amount)
    cells[end] = ','
    end += 1
  }

  out.extend(",renewed,")
  out.extend(cells[..end])
  if years is some(count) { out.extend_number(count, 10) } else { out.extend("never") }
  out.push(',')
}

const needs_quotes = ascii_set(",\"\r\n")

fn write_cell(edit out: List<u8>, cell: [u8]) {
  if cell.find_in(needs_quotes) is none { return out.extend(cell) }
  out.push('"')
  out.extend(cell.replace("\"", "\"\""))
  out.push('"')
}
