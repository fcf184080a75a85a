// Picks the folders that save most, and sums up those that are cut.

part proofs/shortlists

import ./findings { Column, Findings, Row, total_in }
import ./luck { Contest }
import ./survey { Survey }

// How many folders to show.
pub data Top { count: Count }
pub type Count = Int where it >= 1

pub Top is Shown {
  fn text(self) -> Text { "{@count}" }
}

pub Top is FromText {
  misfit = "must be a whole number, at least 1"

  fn read(text: Str) -> Top? {
    if text.is_empty() or not text.bytes.all(byte => byte.is_digit()) { return none }

    // A number that's too long for an Int cuts nothing, just as the largest Int does.
    Top { count: try Count.of(text.to_int() else Int.max_value()) }
  }
}

// `folder` is a position in the drive's list.
pub data Entry { folder: Size, row: Row }

// Some folders that were cut, which may be none, and one row for them all.
pub data Remainder { folders: List<Size>, row: Row }

// The unknown folders are summed up apart, so that no estimate or recommendation covers them.
pub data Shortlist { shown: List<Entry>, known: Remainder, unknown: Remainder }

pub fn of(found: Findings, count: Count) -> Shortlist {
  spec shown_folders = result.shown.map(entry => entry.folder)
  spec cut_folders = result.known.folders + result.unknown.folders

  // Each folder is in just one line, and as many are shown as were asked for.
  claim is_permutation(shown_folders + cut_folders, positions(found.rows))
  claim result.shown.size == min(count, found.rows.size)

  // They're in order, and none that was cut comes before one that's shown.
  claim are_ranked(shown_folders, found.rows)
  claim every above in shown_folders {
    every below in cut_folders { comes_before(above, below, found.rows) }
  }

  claim every entry in result.shown { entry.is_from(found.rows) }
  claim result.known.row.is_sum_of(found.rows, result.known.folders)
  claim result.unknown.row.is_sum_of(found.rows, result.unknown.folders)

  // No estimate or recommendation covers a folder that has no samples.
  claim every folder in result.known.folders { is_known(folder, found.rows) }
  claim every folder in result.unknown.folders { not is_known(folder, found.rows) }
  claim result.unknown.row.outlook() is none

  // Nothing is lost or counted twice.
  claim every column: Column {
    result.sum(column) == found.rows.sum(row => row.figure(column))
  }

  rows = found.rows
  var shown = ranking(rows)
  cut = shown.split_off(min(count, shown.size))
  known = cut.filter(folder => rows[folder].is_known())
  unknown = cut.filter(folder => not rows[folder].is_known())
  proof each_is_counted_once(rows, shown, cut, known, unknown)

  contest = Contest.of(rows)
  others = contest.as_cut(found.sum_of(known), known.map(i => rows[i]), shown.map(i => rows[i]))
  list = Shortlist {
    shown: shown.map(folder => Entry { folder, row: contest.as_shown(rows[folder]) }),
    known: Remainder { folders: known, row: others },
    unknown: Remainder { folders: unknown, row: found.sum_of(unknown) },
  }

  proof entries_add_up(rows, shown, list.shown)
  list
}

fn ranking(rows: [Row]) -> List<Size> {
  claim is_permutation(result, positions(rows)) and are_ranked(result, rows)

  // The sort is stable, so ties stay in the table's order.
  var folders: List<Size> = List.filled_by(rows.size, folder => folder)
  folders.sort_by_int(folder => -score(rows[folder]))
  folders
}

// An unknown folder comes after even those that save nothing.
fn score(row: Row) -> Int {
  outlook = row.outlook() else return -1
  max(outlook.quick.likely, outlook.thorough.likely)
}

spec fn positions(rows: [Row]) -> [Int] { range_list(0, rows.size) }

spec fn is_known(folder: Int, rows: [Row]) -> Bool {
  rows.get(folder) is some(row) and row.sampled > 0
}

spec fn are_ranked(folders: [Size], rows: [Row]) -> Bool {
  every j, later in folders {
    every i in 0..j { comes_before(folders[i], later, rows) }
  }
}

// The larger saving comes first, a known folder comes before an unknown one, and ties are in the
// table's order.
spec fn comes_before(a: Int, b: Int, rows: [Row]) -> Bool {
  (some(first), some(second)) = (rows.get(a), rows.get(b)) else return false
  match (first.outlook(), second.outlook()) {
    (some(x), some(y)) => {
      gain = max(x.quick.likely, x.thorough.likely) - max(y.quick.likely, y.thorough.likely)
      gain > 0 or (gain == 0 and a < b)
    }
    (some(_), none) => true
    (none, some(_)) => false
    (none, none) => a < b
  }
}

spec fn Entry.is_from(self, rows: [Row]) -> Bool {
  rows.get(@folder) is some(row) and @row.has_figures_of(row)
}

// Adds up a column over all of the lines.
spec fn Shortlist.sum(self, column: Column) -> Int {
  @shown.sum(entry => entry.row.figure(column))
    + @known.row.figure(column)
    + @unknown.row.figure(column)
}
