// Ties the text of the usual rows to the renewals that are worked out by hand.
part of report

proof fn usual_tail_is_right(rerated: Rerating, policy: Row) {
  require rerated.renewals.usual[policy] != 0
  claim usual_rows.tail_of(rerated.renewals, policy) == tail_for(rerated, policy)
}

proof fn usual_rows_are_right(rerated: Rerating, cells: Unquoted, first: Row, end: Int) {
  spec column = rerated.rerater.layout.id

  require first <= end <= batch_size, column + 1 < cells.starts.size
  require rerated.batch.unquoted_cells() is some(found) and identical(found, cells)
  require every policy in first..end { rerated.renewals.usual[policy] != 0 }

  claim rows_for(rerated, end)
    == rows_for(rerated, first) + usual_rows.rows_text(
      rerated.renewals,
      first,
      end,
      cells.text,
      cells.starts[column],
      cells.starts[column + 1],
    )

  if end > first {
    usual_rows_are_right(rerated, cells, first, end - 1)
    usual_tail_is_right(rerated, end - 1)
    unfold row_for(rerated, end - 1)
  }
}
