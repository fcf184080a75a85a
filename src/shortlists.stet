// Picks the folders that save most, and sums up those that are cut.

import ./findings { Findings, Row }

// `folder` is a position in the drive's list.
pub data Entry { folder: Size, row: Row }

// Some folders that were cut, which may be none, and one row for them all.
pub data Remainder { folders: List<Size>, row: Row }

// The unknown folders are summed up apart, so that no estimate or recommendation covers them.
pub data Shortlist { shown: List<Entry>, known: Remainder, unknown: Remainder }

pub fn of(found: Findings, count: Size) -> Shortlist {
  rows = found.rows
  var shown = ranking(rows)
  cut = shown.split_off(min(count, shown.size))
  known = cut.filter(folder => rows[folder].outlook is not none)
  unknown = cut.filter(folder => rows[folder].outlook is none)
  Shortlist {
    shown: shown.map(folder => Entry { folder, row: rows[folder] }),
    known: Remainder { folders: known, row: findings.sum_of(rows, known) },
    unknown: Remainder { folders: unknown, row: findings.sum_of(rows, unknown) },
  }
}

fn ranking(rows: [Row]) -> List<Size> {
  // The sort is stable, so ties stay in the table's order.
  var folders: List<Size> = List.filled_by(rows.size, folder => folder)
  folders.sort_by_int(folder => -score(rows[folder]))
  folders
}

// An unknown folder comes after even those that save nothing.
fn score(row: Row) -> Int {
  outlook = row.outlook else return -1
  max(outlook.quick.likely, outlook.thorough.likely)
}
