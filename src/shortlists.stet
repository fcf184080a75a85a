// Picks the folders that save most, and sums up those that are cut.

part proofs/shortlists

import ./findings { Column, Findings, Row, total_in }
import ./survey { Survey }

// How many folders to show.
pub data Top { count: Count }
pub type Count = Int where it >= 1

pub Top is Shown {
  fn text(self) -> Text { "{@count}" }
}

pub Top is FromText {
  misfit = "must be a whole number, at least 1"

  fn read(text: Str) -> Top? {
    if text.is_empty() or not text.bytes.all(byte => byte.is_digit()) { return none }

    // A number that's too long for an Int cuts nothing, just as the largest Int does.
    Top { count: try Count.of(text.to_int() else Int.max_value()) }
  }
}

// `folder` is a position in the drive's list.
pub data Entry { folder: Size, row: Row }

// Some folders that were cut, which may be none, and one row for them all.
pub data Remainder { folders: List<Size>, row: Row }

// The unknown folders are summed up apart, so that no estimate or recommendation covers them.
pub data Shortlist { shown: List<Entry>, known: Remainder, unknown: Remainder }

pub fn of(found: Findings, count: Count) -> Shortlist {
  spec shown_folders = result.shown.map(entry => entry.folder)
  spec cut_folders = result.known.folders + result.unknown.folders

  // Each folder is in just one line, and as many are shown as were asked for.
  claim is_permutation(shown_folders + cut_folders, positions(found.rows))
  claim result.shown.size == min(count, found.rows.size)

  // They're in order, and none that was cut comes before one that's shown.
  claim are_ranked(shown_folders, found.rows)
  claim every above in shown_folders {
    every below in cut_folders { comes_before(above, below, found.rows) }
  }

  claim every entry in result.shown { entry.is_from(found.rows) }
  claim result.known.row.is_sum_of(found.rows, result.known.folders)
  claim result.unknown.row.is_sum_of(found.rows, result.unknown.folders)

  // No estimate or recommendation covers a folder that has no samples.
  claim every folder in result.known.folders { is_known(folder, found.rows) }
  claim every folder in result.unknown.folders { not is_known(folder, found.rows) }
  claim result.unknown.row.outlook() is none

  // Nothing is lost or counted twice.
  claim every column: Column {
    result.sum(column) == found.rows.sum(row => row.figure(column))
  }

  rows = found.rows
  var shown = ranking(rows)
  cut = shown.split_off(min(count, shown.size))
  known = cut.filter(folder => rows[folder].is_known())
  unknown = cut.filter(folder => not rows[folder].is_known())
  prove is_permutation(known + unknown, cut)
  prove is_permutation(shown + (known + unknown), shown + cut)
  prove is_permutation(shown + (known + unknown), positions(rows))
  prove total_in(rows, unknown, :sampled) == 0
  prove every column: Column {
    total_in(rows, shown, column) + total_in(rows, known, column) + total_in(rows, unknown, column)
      == rows.sum(row => row.figure(column))
  } by {
    permutation_sum(
      shown + (known + unknown),
      positions(rows),
      folder => if rows.get(folder) is some(row) { row.figure(column) } else { 0 },
    )
  }

  contest = Contest.of(rows)
  others = as_cut(found.sum_of(known), known.map(i => rows[i]), shown.map(i => rows[i]))
  list = Shortlist {
    shown: shown.map(folder => Entry { folder, row: contest.as_placed(rows[folder]) }),
    known: Remainder { folders: known, row: others },
    unknown: Remainder { folders: unknown, row: found.sum_of(unknown) },
  }

  prove list.shown.map(entry => entry.folder) == shown
  prove every column: Column {
    list.shown.sum(entry => entry.row.figure(column)) == total_in(rows, shown, column)
  }

  list
}

// The ends of the known folders' ranges, each in order. They're wide enough to all hold at once.
data Contest { lows: List<Size>, highs: List<Size> }

fn Contest.of(rows: [Row]) -> Contest {
  known = rows.filter(row => row.is_known())
  widest = known.map(row => row.as_picked(F64(known.size)))
  Contest { lows: widest.map(lowest).sorted(), highs: widest.map(highest).sorted() }
}

// Any folder whose range meets this one's could have had its place, and luck chose between them.
// That's so at every place, and whether or not any folder is cut.
fn Contest.as_placed(self, row: Row) -> Row {
  claim result.has_figures_of(row)

  if not row.is_known() { return row }

  widest = row.as_picked(F64(@lows.size))
  (its_low, its_high) = (lowest(widest), highest(widest))
  not_above = @lows.partition_point(low => low <= its_high)
  below = @highs.partition_point(high => high < its_low)
  row.as_picked(F64(not_above - below))
}

// The folders that were cut were partly unlucky, so the range of their `sum` would miss too often.
fn as_cut(sum: Row, cut: [Row], shown: [Row]) -> Row {
  claim result.has_figures_of(sum)

  // A shown folder doesn't count if it would beat all that were cut, whatever the luck on each
  // side.
  longest_odds = F64(shown.size + cut.size)
  lows = shown.map(row => lowest(row.as_picked(longest_odds)))
  highs = cut.map(row => highest(row.as_picked(longest_odds)))
  (some(least_shown), some(most_cut)) = (lows.min(), highs.max()) else return sum
  if least_shown > most_cut { return sum }

  contenders = F64(lows.count(low => low <= most_cut))
  rivals = F64(highs.count(high => high >= least_shown))

  // If few were cut, they were picked for looking worst. The shown folders' ranges can't show that
  // once they've been read whole.
  var widened = sum.as_picked((contenders + rivals) / rivals)
  for i, low in lows {
    if low > most_cut { continue }
    widened = widened.as_passed_over(shown[i], (contenders + rivals) / contenders)
  }

  widened
}

// The ends of the range for the larger of the two savings.
fn lowest(row: Row) -> Size {
  max(row.outlook()?.quick.low else 0, row.outlook()?.thorough.low else 0)
}

fn highest(row: Row) -> Size {
  max(row.outlook()?.quick.high else 0, row.outlook()?.thorough.high else 0)
}

fn ranking(rows: [Row]) -> List<Size> {
  claim is_permutation(result, positions(rows)) and are_ranked(result, rows)

  // The sort is stable, so ties stay in the table's order.
  var folders: List<Size> = List.filled_by(rows.size, folder => folder)
  folders.sort_by_int(folder => -score(rows[folder]))
  folders
}

// An unknown folder comes after even those that save nothing.
fn score(row: Row) -> Int {
  outlook = row.outlook() else return -1
  max(outlook.quick.likely, outlook.thorough.likely)
}

spec fn positions(rows: [Row]) -> [Int] { range_list(0, rows.size) }

spec fn is_known(folder: Int, rows: [Row]) -> Bool {
  rows.get(folder) is some(row) and row.sampled > 0
}

spec fn are_ranked(folders: [Size], rows: [Row]) -> Bool {
  every j, later in folders {
    every i in 0..j { comes_before(folders[i], later, rows) }
  }
}

// The larger saving comes first, a known folder comes before an unknown one, and ties are in the
// table's order.
spec fn comes_before(a: Int, b: Int, rows: [Row]) -> Bool {
  (some(first), some(second)) = (rows.get(a), rows.get(b)) else return false
  match (first.outlook(), second.outlook()) {
    (some(x), some(y)) => {
      gain = max(x.quick.likely, x.thorough.likely) - max(y.quick.likely, y.thorough.likely)
      gain > 0 or (gain == 0 and a < b)
    }
    (some(_), none) => true
    (none, some(_)) => false
    (none, none) => a < b
  }
}

spec fn Entry.is_from(self, rows: [Row]) -> Bool {
  rows.get(@folder) is some(row) and @row.has_figures_of(row)
}

// Adds up a column over all of the lines.
spec fn Shortlist.sum(self, column: Column) -> Int {
  @shown.sum(entry => entry.row.figure(column))
    + @known.row.figure(column)
    + @unknown.row.figure(column)
}
