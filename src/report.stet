// Writes the findings as a table.

import printf
import unicode { Align }
import ./estimates { Estimate }
import ./findings { Findings, Row }
import ./inventory { Inventory }

pub type Units = rounded | bytes

const headings: List<Text> = [
  "Size", "Read", "Quick saves", "%", "Range", "Thorough saves", "%", "Range", "Use", "Folder",
]

const alignments: List<Align> = [:right, :right, :right, :right, :left, :right, :right]

pub fn text(drive: Inventory, found: Findings, budget: Size, units: Units) -> Text {
  var lines: List<List<Text>> = [headings]
  for i, row in found.rows {
    folder = drive.folders[i]
    lines.push(cells(row, "{folder.path}/", folder.is_partial, units))
  }

  unknown_count = found.rows.count(row => row.outlook is none)
  unknown_size = drive.size - found.total.size
  is_partial = drive.folders.any(folder => folder.is_partial)
  total_name = if unknown_size > 0 { "total of known" } else { "total" }
  lines.push(cells(found.total, total_name, is_partial, units))

  var output = unicode.format_table(lines, alignments)
  output.add("\nRead {units.amount(found.total.sampled)} of {units.amount(drive.size)}, ")
  output.add("within a budget of {units.amount(budget)}.\n")
  if found.total.sampled < found.total.size {
    output.add("Each range holds the true saving at least 19 times in 20.\n")
  }

  if unknown_size > 0 {
    output.add("The total leaves out {units.amount(unknown_size)} in ")
    output.add("{unknown_count.with_noun("folder", "folders")} with no samples.\n")
  }

  if is_partial {
    output.add("A partial row leaves out files that couldn't be listed.\n")
  }

  output
}

fn cells(row: Row, name: Str, is_partial: Bool, units: Units) -> List<Text> {
  sizes: List<Text> = [units.cell(row.size), units.cell(row.sampled)]
  outlook = row.outlook else return sizes + ["unknown", "", "", "unknown", "", "", "-", name]
  advice = if outlook.coder is some(coder) { coder.name } else { "neither" }
  sizes
    + saving_cells(row, outlook.quick, is_partial, units)
    + saving_cells(row, outlook.thorough, is_partial, units)
    + [advice, name]
}

// A range is rounded outward, so that it still holds all that it did.
fn saving_cells(row: Row, estimate: Estimate, is_partial: Bool, units: Units) -> List<Text> {
  range = if is_partial {
    "partial"
  } else if row.sampled == row.size {
    "exact"
  } else if units == :bytes {
    "{estimate.low}-{estimate.high}"
  } else {
    "{100 * estimate.low / row.size}-{(100 * estimate.high).ceil_div(row.size)}%"
  }

  [units.cell(estimate.likely), "{100 * estimate.likely / row.size}%", range]
}

fn Units.cell(self, size: Int) -> Text {
  match self {
    :rounded => printf.format_size(size, :decimal)
    :bytes => "{size}"
  }
}

fn Units.amount(self, size: Int) -> Text {
  match self {
    :rounded => @cell(size)
    :bytes => size.with_noun("byte", "bytes")
  }
}
