// Picks the folders that save most, and sums up those that are cut.

import ./findings { Findings, Row }

// How many folders to show.
pub data Top { count: Count }
pub type Count = Int where it >= 1

pub Top is Shown {
  fn text(self) -> Text { "{@count}" }
}

pub Top is FromText {
  misfit = "must be a whole number, at least 1"

  fn read(text: Str) -> Top? {
    if text.is_empty() or not text.bytes.all(byte => byte.is_digit()) { return none }

    // A number that's too long for an Int cuts nothing, just as the largest Int does.
    Top { count: try Count.of(text.to_int() else Int.max_value()) }
  }
}

// `folder` is a position in the drive's list.
pub data Entry { folder: Size, row: Row }

// Some folders that were cut, which may be none, and one row for them all.
pub data Remainder { folders: List<Size>, row: Row }

// The unknown folders are summed up apart, so that no estimate or recommendation covers them.
pub data Shortlist { shown: List<Entry>, known: Remainder, unknown: Remainder }

pub fn of(found: Findings, count: Count) -> Shortlist {
  rows = found.rows
  var shown = ranking(rows)
  cut = shown.split_off(min(count, shown.size))
  known = cut.filter(folder => rows[folder].outlook is not none)
  unknown = cut.filter(folder => rows[folder].outlook is none)
  var list = Shortlist {
    shown: shown.map(folder => Entry { folder, row: rows[folder] }),
    known: Remainder { folders: known, row: found.sum_of(known) },
    unknown: Remainder { folders: unknown, row: found.sum_of(unknown) },
  }

  list.allow_for_luck(known.map(folder => highest(rows[folder])))
  list
}

// The folders that look best were partly lucky, and those that were cut unlucky, so their own
// ranges would miss too often. `cut_highs` has the high end of each known folder that was cut.
fn Shortlist.allow_for_luck(edit self, cut_highs: [Size]) {
  // A folder keeps its ranges if it would beat all that were cut, even had it been the luckiest.
  longest_odds = F64(@shown.size + cut_highs.size)
  lows = @shown.map(entry => lowest(entry.row.as_picked(longest_odds)))
  (some(least_shown), some(most_cut)) = (lows.min(), cut_highs.max()) else return
  contenders = lows.count(low => low <= most_cut)
  rivals = cut_highs.count(high => high >= least_shown)

  for i, low in lows {
    if low > most_cut { continue }

    odds = F64(contenders + rivals) / F64(contenders)
    @known.row = @known.row.as_passed_over(@shown[i].row, odds)
    @shown[i].row = @shown[i].row.as_picked(odds)
  }
}

// The ends of the range for the larger of the two savings.
fn lowest(row: Row) -> Size {
  max(row.outlook?.quick.low else 0, row.outlook?.thorough.low else 0)
}

fn highest(row: Row) -> Size {
  max(row.outlook?.quick.high else 0, row.outlook?.thorough.high else 0)
}

fn ranking(rows: [Row]) -> List<Size> {
  // The sort is stable, so ties stay in the table's order.
  var folders: List<Size> = List.filled_by(rows.size, folder => folder)
  folders.sort_by_int(folder => -score(rows[folder]))
  folders
}

// An unknown folder comes after even those that save nothing.
fn score(row: Row) -> Int {
  outlook = row.outlook else return -1
  max(outlook.quick.likely, outlook.thorough.likely)
}
