// Writes the renewals as CSV, with one row for each row of the book.
import ./book { Batch }
import ./money
import ./renewal { Renewal }
import ./rerating { Rerating, Terms }
import ./summary { Summary }

pub const header = "policy,status,old_premium,new_premium,change,"
  + "earlier_caps,rates,details,cap,requested,full_price,years_to_catch_up,reason\n"

pub data Rows { csv: List<u8>, totals: Summary }

pub fn rows(batch: Batch, terms: Terms) -> Rows {
  rerated = Rerating(batch, terms)
  var out = List<u8>(), totals = Summary()
  for policy, premium in batch.premiums {
    write_cell(edit out, batch.id(policy))
    match rerated.outcome(policy) {
      :renewed(renewed) => {
        years = terms.limits.years_to_reach(renewed.new_premium, renewed.full_price)
        write_renewal(edit out, renewed, years)
        totals.add_renewal(renewed, years)
      }
      :referred(reason) => {
        out.extend(",referred,{money.cents_text(premium)},,,,,,,,,,")
        write_cell(edit out, reason)
        totals.add_referral()
      }
    }

    out.push('\n')
  }

  Rows { csv: out, totals }
}

fn write_renewal(edit out: List<u8>, renewed: Renewal, years: Size?) {
  amounts = [
    renewed.old_premium,
    renewed.new_premium,
    renewed.new_premium - renewed.old_premium,
    renewed.earlier_caps,
    renewed.rates,
    renewed.details,
    renewed.cap,
    renewed.requested,
    renewed.full_price,
  ]
  out.extend(",renewed,")
  for amount in amounts { out.extend("{money.cents_text(amount)},") }
  if years is some(count) { out.extend_number(count, 10) } else { out.extend("never") }
  out.push(',')
}

const needs_quotes = ascii_set(",\"\r\n")

fn write_cell(edit out: List<u8>, cell: [u8]) {
  if cell.find_in(needs_quotes) is none { return out.extend(cell) }
  out.push('"')
  out.extend(cell.replace("\"", "\"\""))
  out.push('"')
}
