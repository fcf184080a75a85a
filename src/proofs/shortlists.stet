// That a shortlist has each folder once, and adds up to the total.

part of shortlists

// Parting the cut folders into known and unknown ones loses none of them, and repeats none.
proof fn each_is_counted_once(
  rows: [Row],
  shown: [Size],
  cut: [Size],
  known: [Size],
  unknown: [Size],
) {
  require is_permutation(shown + cut, positions(rows))
  require known == cut.filter(folder => is_known(folder, rows))
  require unknown == cut.filter(folder => not is_known(folder, rows))
  claim is_permutation(shown + (known + unknown), positions(rows))
  claim total_in(rows, unknown, :sampled) == 0
  claim every column: Column {
    total_in(rows, shown, column) + total_in(rows, known, column) + total_in(rows, unknown, column)
      == rows.sum(row => row.figure(column))
  } by {
    permutation_sum(
      shown + (known + unknown),
      positions(rows),
      folder => if rows.get(folder) is some(row) { row.figure(column) } else { 0 },
    )
  }

  prove is_permutation(known + unknown, cut)
}

// The entries keep their folders' figures, so they have the same sums.
proof fn entries_add_up(rows: [Row], shown: [Size], entries: [Entry]) {
  require entries.map(entry => entry.folder) == shown
  require every entry in entries { entry.is_from(rows) }
  claim every column: Column {
    entries.sum(entry => entry.row.figure(column)) == total_in(rows, shown, column)
  }
}

// If everything was read, the sizes and savings above the total add up to it, to the byte.
pub proof fn adds_up_to_total(found: Findings, run: Survey, count: Count, column: Column) {
  require found.are_of(run), every row in found.rows { row.sampled == row.size }

  claim if of(found, count) returns list {
    list.shown.sum(entry => entry.row.printed(column))
        + list.known.row.printed(column)
        + list.unknown.row.printed(column)
      == found.total.printed(column)
  }

  findings.total_is_sum(found, run, column)
  prove every row in found.rows { row.printed(column) == row.figure(column) }
  prove if of(found, count) returns list {
    list.known.row.size == list.known.row.sampled
      and list.unknown.row.size == list.unknown.row.sampled
  }

  prove if of(found, count) returns list {
    every entry in list.shown { entry.row.printed(column) == entry.row.figure(column) }
  }

  prove found.rows.sum(row => row.printed(column)) == found.rows.sum(row => row.figure(column))
  prove if of(found, count) returns list {
    list.known.row.printed(column) == list.known.row.figure(column)
      and list.unknown.row.printed(column) == list.unknown.row.figure(column)
  }

  prove if of(found, count) returns list {
    list.shown.sum(entry => entry.row.printed(column))
      == list.shown.sum(entry => entry.row.figure(column))
  }

  prove if of(found, count) returns list {
    list.sum(column) == found.rows.sum(row => row.figure(column))
  }
}
