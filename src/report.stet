// Writes the renewals as CSV, with one row for each row of the book.
import ./cancel { stop_if_canceled }
import ./caps
import ./columns { Row, batch_size }
import ./money { Premium }
import ./renewal { Renewal }
import ./renewal_batch { never_there }
import ./rerating { Rerater, Rerating }
import ./row_text
import ./summary { Summary }
import ./unquoted { Unquoted }
import ./usual_rows { UsualRows }

part proofs/report

pub const header = "policy,status,old_premium,new_premium,change,"
  + "earlier_caps,rates,details,cap,requested,full_price,years_to_catch_up,reason\n"

pub data Rows { csv: List<u8>, totals: Summary }

pub fn rows(piece: [u8], rerater: Rerater) -> Rows {
  var made = Rows { csv: [], totals: Summary() }, usual = UsualRows()
  made.csv.reserve(piece.size + piece.size / 8)
  rerater.for_each_batch(piece, rerated => made.add_batch(rerated, edit usual))
  made
}

// What a policy's row should be.
spec fn row_for(rerated: Rerating, policy: Row) -> [u8] {
  opaque

  id = rerated.batch.text_of(policy, rerated.rerater.layout.id)

  // The fast reader gives up on any id that needs quotes, which is only tested.
  is_bare = rerated.renewals.usual[policy] != 0 and rerated.batch.unquoted_cells() is not none
  (if is_bare { id } else { row_text.csv_cell(id) }) + tail_for(rerated, policy)
}

spec fn tail_for(rerated: Rerating, policy: Row) -> [u8] {
  it = rerated.rerater.by_hand(rerated.batch, policy)
    else return row_text.referred(rerated.batch.premiums[policy], rerated.reason(policy))
  years = rerated.rerater.terms.limits.years_to_reach(it.new_premium, it.full_price)
  row_text.renewed(row_text.amounts_of(it), years else never_there)
}

spec fn rows_for(rerated: Rerating, count: Int) -> [u8] {
  require 0 <= count <= batch_size

  if count == 0 { [] } else { rows_for(rerated, count - 1) + row_for(rerated, count - 1) }
}

inline fn Rows.add_batch(edit self, rerated: Rerating, edit usual: UsualRows) {
  // Each policy gets one row, in order, with the numbers that it would get by hand.
  claim if succeeds { @csv == old @csv + rows_for(rerated, rerated.batch.size) }

  // Only a cancel can stop it.
  claim if fails { stop_if_canceled failed _ }

  batch = rerated.batch
  renewed = rerated.renewals
  usual.fill(renewed, batch.size)
  @totals.add_usual(renewed)
  var policy: Size = 0
  while policy < batch.size {
    invariant policy <= batch.size and @csv == old @csv + rows_for(rerated, policy)

    end = renewed.end_of_usual(policy)
    if end == policy {
      @add(rerated, policy)
      prove rows_for(rerated, policy + 1) == rows_for(rerated, policy) + row_for(rerated, policy)
      proof unfold row_for(rerated, policy)
      policy += 1
    } else if batch.unquoted_cells() is some(cells) {
      prove renewed.usual[end - 1] != 0
      usual.write_all(edit @csv, policy, end, cells, rerated.rerater.layout.id, proof_only(renewed))
      proof usual_rows_are_right(rerated, cells, policy, end)
      policy = end
    } else {
      write_cell(edit @csv, batch.cell(policy, rerated.rerater.layout.id))
      usual.write_tail(edit @csv, policy, proof_only(renewed))
      proof usual_tail_is_right(rerated, policy)
      policy += 1
    }
  }
}

// Works out and writes one policy by itself.
fn Rows.add(edit self, rerated: Rerating, policy: Row) {
  spec id = rerated.batch.text_of(policy, rerated.rerater.layout.id)
  claim if succeeds {
    @csv == old @csv + row_text.csv_cell(id) + tail_for(rerated, policy)
  }

  claim if fails { stop_if_canceled failed _ }

  outcome = rerated.counted_outcome(policy)
  @totals.add(outcome)
  write_cell(edit @csv, rerated.batch.cell(policy, rerated.rerater.layout.id))
  match outcome {
    :renewed(renewed, years) => write_renewal(edit @csv, renewed, years)
    :referred(reason) => write_referral(edit @csv, rerated.batch.premiums[policy], reason)
  }
}

fn write_referral(edit out: List<u8>, premium: Premium, reason: Str) {
  claim out == old out + row_text.referred(premium, reason)

  out.extend(",referred,{money.cents_text(premium)},,,,,,,,,,")
  write_cell(edit out, reason)
  out.push('\n')
}

fn write_renewal(edit out: List<u8>, renewed: Renewal, years: Size?) {
  claim out == old out + row_text.renewed(row_text.amounts_of(renewed), years else never_there)

  amounts = [
    renewed.old_premium,
    renewed.new_premium,
    renewed.new_premium - renewed.old_premium,
    renewed.earlier_caps,
    renewed.rates,
    renewed.details,
    renewed.cap,
    renewed.requested,
    renewed.full_price,
  ]
  var cells = [u8(0); 9 * (money.max_amount_size + 1)], end: Size = 0
  for done, amount in amounts {
    invariant "," + cells[..end] == row_text.cells(row_text.amounts_of(renewed), done) + ","

    end = money.store_cents(edit cells, end, amount)
    cells[end] = ','
    end += 1
  }

  out.extend(",renewed,")
  out.extend(cells[..end])
  if years is some(count) { out.extend_number(count, 10) } else { out.extend("never") }
  out.extend(",\n")
}

const needs_quotes = ascii_set(",\"\r\n")

pub fn write_cell(edit out: List<u8>, cell: [u8]) {
  claim out == old out + row_text.csv_cell(cell)

  if cell.find_in(needs_quotes) is none { return out.extend(cell) }
  write_quoted(edit out, cell)
}

pub fn write_quoted(edit out: List<u8>, cell: [u8]) {
  out.push('"')
  out.extend(cell.replace("\"", "\"\""))
  out.push('"')
}
