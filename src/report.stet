// Writes the renewals as CSV, with one row for each row of the book.
import ./columns { Row }
import ./money
import ./renewal { Renewal }
import ./rerating { Rerater, Rerating }
import ./summary { Summary }
import ./usual_rows { UsualRows }

pub const header = "policy,status,old_premium,new_premium,change,"
  + "earlier_caps,rates,details,cap,requested,full_price,years_to_catch_up,reason\n"

pub data Rows { csv: List<u8>, totals: Summary }

pub fn rows(piece: [u8], rerater: Rerater) -> Rows {
  var made = Rows { csv: [], totals: Summary() }, usual = UsualRows()
  made.csv.reserve(piece.size + piece.size / 8)
  rerater.for_each_batch(piece, rerated => made.add_batch(rerated, edit usual))
  made
}

inline fn Rows.add_batch(edit self, rerated: Rerating, edit usual: UsualRows) {
  batch = rerated.batch
  renewed = rerated.renewals
  usual.fill(renewed, batch.size)
  @totals.add_usual(renewed)
  var policy: Size = 0
  while policy < batch.size {
    end = renewed.end_of_usual(policy)
    if end == policy {
      @add(rerated, policy)
      policy += 1
    } else if batch.unquoted_cells() is some(cells) {
      usual.write_all(edit @csv, policy, end, cells, rerated.rerater.layout.id, proof_only(renewed))
      policy = end
    } else {
      write_cell(edit @csv, batch.id(policy))
      usual.write_tail(edit @csv, policy, proof_only(renewed))
      policy += 1
    }
  }
}

// Works out and writes one policy by itself.
fn Rows.add(edit self, rerated: Rerating, policy: Row) {
  write_cell(edit @csv, rerated.batch.id(policy))
  match rerated.outcome(policy) {
    :renewed(renewed) => {
      years = rerated.rerater.terms.limits.years_to_reach(renewed.new_premium, renewed.full_price)
      write_renewal(edit @csv, renewed, years)
      @totals.add_renewal(renewed, years)
    }
    :referred(reason) => {
      @csv.extend(",referred,{money.cents_text(rerated.batch.premiums[policy])},,,,,,,,,,")
      write_cell(edit @csv, reason)
      @totals.add_referral()
    }
  }

  @csv.push('\n')
}

fn write_renewal(edit out: List<u8>, renewed: Renewal, years: Size?) {
  amounts = [
    renewed.old_premium,
    renewed.new_premium,
    renewed.new_premium - renewed.old_premium,
    renewed.earlier_caps,
    renewed.rates,
    renewed.details,
    renewed.cap,
    renewed.requested,
    renewed.full_price,
  ]
  var cells = [u8(0); 9 * (money.max_amount_size + 1)], end: Size = 0
  for amount in amounts {
    end = money.store_cents(edit cells, end, amount)
    cells[end] = ','
    end += 1
  }

  out.extend(",renewed,")
  out.extend(cells[..end])
  if years is some(count) { out.extend_number(count, 10) } else { out.extend("never") }
  out.push(',')
}

const needs_quotes = ascii_set(",\"\r\n")

fn write_cell(edit out: List<u8>, cell: [u8]) {
  if cell.find_in(needs_quotes) is none { return out.extend(cell) }
  out.push('"')
  out.extend(cell.replace("\"", "\"\""))
  out.push('"')
}
