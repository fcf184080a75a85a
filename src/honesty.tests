// Checks a report's ranges against what a made-up drive really saves.

import ./coders { Coder }
import ./findings { Row }
import ./made_up { Drive, truths_of }

// What one coder really saves in each folder.
pub data Truth { coder: Coder, savings: List<Int> }

// A line of a report, and the folders that it stands for.
pub data Line { row: Row, folders: List<Size> }

// There's one for each coder, and each of these percentages that the unreadable blocks might save.
pub fn possible_truths(drive: Drive, unreadable_percents: [Int]) -> List<Truth> {
  Coder.all.flat_map(coder => {
    unreadable_percents.map(percent => Truth { coder, savings: truths_of(drive, coder, percent) })
  })
}

// An unknown row has no range, so it covers nothing.
pub fn covers(row: Row, coder: Coder, saving: Int) -> Bool {
  row.outlook() is some(outlook) and outlook.by(coder).low <= saving <= outlook.by(coder).high
}

// Whichever of the truths is so, at least 19 in 20 of the lines have to cover it.
pub fn expect_honest_ranges(lines: [Line], truths: [Truth]) {
  for truth in truths {
    missed = lines.count(line => {
      not covers(line.row, truth.coder, line.folders.sum(folder => truth.savings[folder]))
    })

    expect 20 * missed <= lines.size
  }
}
