// That the rows add up to the total.

part of findings

// If every folder was read whole, the total is the sum of the rows.
pub proof fn total_is_sum(found: Findings, run: Survey, column: Column) {
  require found.are_of(run), every row in found.rows { row.sampled == row.size }
  claim found.total.printed(column) == found.rows.sum(row => row.printed(column))

  prove every i, row in found.rows {
    row.figure(:quick) == measured_in(run.recorded, i, :quick)
      and row.figure(:thorough) == measured_in(run.recorded, i, :thorough)
  }

  prove found.total.sampled == found.rows.sum(row => row.sampled)
  prove found.total.size == found.total.sampled
  prove every row in found.rows { row.printed(column) == row.figure(column) }
  prove found.rows.sum(row => row.printed(column)) == found.rows.sum(row => row.figure(column))
  prove found.total.printed(column) == found.total.figure(column)
}
