// That a shortlist adds up to the total.

part of shortlists

// If everything was read, the sizes and savings above the total add up to it, to the byte.
pub proof fn adds_up_to_total(found: Findings, run: Survey, count: Count, column: Column) {
  require found.are_of(run), every row in found.rows { row.sampled == row.size }

  claim if of(found, count) returns list {
    list.shown.sum(entry => entry.row.printed(column))
        + list.known.row.printed(column)
        + list.unknown.row.printed(column)
      == found.total.printed(column)
  }

  findings.total_is_sum(found, run, column)
  prove every row in found.rows { row.printed(column) == row.figure(column) }
  prove if of(found, count) returns list {
    list.known.row.size == list.known.row.sampled
      and list.unknown.row.size == list.unknown.row.sampled
  }

  prove if of(found, count) returns list {
    every entry in list.shown { entry.row.printed(column) == entry.row.figure(column) }
  }

  prove found.rows.sum(row => row.printed(column)) == found.rows.sum(row => row.figure(column))
  prove if of(found, count) returns list {
    list.known.row.printed(column) == list.known.row.figure(column)
      and list.unknown.row.printed(column) == list.unknown.row.figure(column)
  }

  prove if of(found, count) returns list {
    list.shown.sum(entry => entry.row.printed(column))
      == list.shown.sum(entry => entry.row.figure(column))
  }

  prove if of(found, count) returns list {
    list.sum(column) == found.rows.sum(row => row.figure(column))
  }
}
