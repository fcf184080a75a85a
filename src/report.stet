// Writes the findings as a table, and the verdict that may follow it.

import printf
import unicode { Align }
import ./estimates { Estimate }
import ./findings { Findings, Row }
import ./inventory { Folder, Inventory, Sparse }
import ./plans { Step }
import ./shortlists { Remainder, Shortlist, Top }
import ./verdicts { Verdict }

pub type Units = rounded | bytes

const headings: List<Text> = [
  "Size", "Read", "Quick saves", "%", "Range", "Thorough saves", "%", "Range", "Use", "Folder",
]

const alignments: List<Align> = [:right, :right, :right, :right, :left, :right, :right]

const plan_headings: List<Text> = ["Saves", "So far", "At least", "Use", "Folder"]
const plan_alignments: List<Align> = [:right, :right, :right]

pub fn text(drive: Inventory, found: Findings, budget: Size, units: Units, top: Top?) -> Text {
  claim result.starts_with(unicode.format_table(lines_for(drive, found, units, top), alignments))
  claim if drive.sparse.count > 0 { result.ends_with(sparse_line(drive.sparse, units)) }

  unknown_count = found.rows.count(row => not row.is_known())
  unknown_size = drive.size - found.total.size
  var output = unicode.format_table(lines_for(drive, found, units, top), alignments)
  output.add("\nRead {units.amount(found.total.sampled)} of {units.amount(drive.size)}, ")
  output.add("within a budget of {units.amount(budget)}.\n")
  if found.cluster.size > 1 {
    output.add("Savings are in whole clusters of {Units.bytes.amount(found.cluster.size)}.\n")
  }

  if found.total.sampled < found.total.size {
    output.add("Each range holds the true saving at least 19 times in 20.\n")
  }

  if unknown_size > 0 {
    output.add("The total leaves out {units.amount(unknown_size)} in ")
    output.add("{unknown_count.with_noun("folder", "folders")} with no samples.\n")
  }

  if drive.is_partial() {
    output.add("A partial row leaves out files that couldn't be listed.\n")
  }

  if drive.sparse.count > 0 { output.add(sparse_line(drive.sparse, units)) }

  output
}

// Begins with the blank line that parts it from the report.
pub fn verdict_text(
  drive: Inventory,
  verdict: Verdict,
  need: Size,
  budget: Size,
  units: Units,
) -> Text {
  asked = "for {units.amount(need)}{verdict_mark(drive.is_partial(), drive.sparse.count > 0)}"
  match verdict {
    :enough(plan) => {
      steps = unicode.format_table(plan_lines(drive, plan, units), plan_alignments)
      folders = plan.size.with_noun("folder", "folders")
      sure = units.amount(plan[plan.size - 1].at_least)
      "\n{steps}\nEnough {asked}: compressing {folders} frees at least {sure}.\n"
    }
    :not_enough(high) => "\nNot enough {asked}: compression frees at most {units.amount(high)}.\n"
    :cannot_tell(low, high) => {
      range = "{units.amount(low)} to {units.amount(high)}"
      "\nCan't tell {asked}: compression frees {range}. {cannot_tell_ending(budget, drive.size)}.\n"
    }
  }
}

// A budget that covers the drive has every block tried, and folders that were read whole always
// settle the verdict. So if it's still open then, some file couldn't be read. `main.estimate` has
// the claim that proves this.
fn cannot_tell_ending(budget: Size, drive_size: Size) -> Str {
  if budget < drive_size { "Try a larger budget" } else { "Some files couldn't be read" }
}

table verdict_mark(is_partial: Bool, has_sparse: Bool) -> Str {
  false | false => ""
  true  | false => " (partial)"
  false | true  => " (without sparse files)"
  true  | true  => " (partial, without sparse files)"
}

fn plan_lines(drive: Inventory, plan: [Step], units: Units) -> List<List<Text>> {
  // Each line has its own step's figures, coder and folder.
  claim result.size == plan.size + 1
  claim every i, step in plan {
    result[i + 1] is [saves, so_far, at_least, coder, name]
      and is_size(saves, step.pick.saves, units)
      and is_size(so_far, step.so_far, units)
      and is_size(at_least, step.at_least, units)
      and coder == (if step.pick.coder == :quick { "quick" } else { "thorough" })
      and drive.folders.get(step.pick.folder) is some(folder)
      and name == "{folder.path}/"
  }

  var lines: List<List<Text>> = [plan_headings]
  for step in plan {
    lines.push([
      units.cell(step.pick.saves),
      units.cell(step.so_far),
      units.cell(step.at_least),
      step.pick.coder.name,
      "{drive.folders[step.pick.folder].path}/",
    ])
  }

  lines
}

fn sparse_line(sparse: Sparse, units: Units) -> Text {
  files = "{sparse.count.with_noun("file", "files")} of {units.amount(sparse.length)}"
  "Left out as sparse: {files}, taking {units.amount(sparse.space)} on the disk.\n"
}

fn lines_for(drive: Inventory, found: Findings, units: Units, top: Top?) -> List<List<Text>> {
  // Each folder's line has its own row and its own name.
  claim if top is none {
    result.size == found.rows.size + 2 and every i, row in found.rows {
      drive.folders.get(i) is some(folder)
        and is_line_for(result[i + 1], row, "{folder.path}/", folder.is_partial, units)
    }
  }

  // With `top`, those of the shortlist take their place.
  claim if top is some(wanted) {
    result[1..result.size - 1] == shortlist_lines(drive, shortlists.of(found, wanted.count), units)
  }

  // The total is partial if any folder is, and is only called the total if it leaves out nothing.
  claim is_line_for(
    result[result.size - 1],
    found.total,
    if found.total.size >= drive.size { "total" } else { "total of known" },
    drive.folders.any(folder => folder.is_partial),
    units,
  )

  var lines: List<List<Text>> = [headings]
  if top is some(wanted) {
    lines.append(shortlist_lines(drive, shortlists.of(found, wanted.count), units))
  } else {
    for i, row in found.rows { lines.push(folder_cells(drive.folders[i], row, units)) }
  }

  total_name = if found.total.size < drive.size { "total of known" } else { "total" }
  lines.push(cells(found.total, total_name, drive.is_partial(), units))
  lines
}

fn shortlist_lines(drive: Inventory, list: Shortlist, units: Units) -> List<List<Text>> {
  spec known_lines = Int(list.known.folders.size > 0)
  spec unknown_lines = Int(list.unknown.folders.size > 0)
  claim result.size == list.shown.size + unknown_lines + known_lines
  claim every i, entry in list.shown {
    drive.folders.get(entry.folder) is some(folder)
      and is_line_for(result[i], entry.row, "{folder.path}/", folder.is_partial, units)
  }

  // The last line for cut folders is that of the `other folders`.
  claim if known_lines == 1 {
    is_line_for_cut(result[result.size - 1], drive, list.known, "other folder", units)
  }

  claim if unknown_lines == 1 {
    noun = if known_lines == 1 { "unknown folder" } else { "other folder" }
    is_line_for_cut(result[list.shown.size], drive, list.unknown, noun, units)
  }

  var lines = list.shown.map(entry => folder_cells(drive.folders[entry.folder], entry.row, units))
  has_known = list.known.folders.size > 0
  if list.unknown.folders.size > 0 {
    noun = if has_known { "unknown folder" } else { "other folder" }
    lines.push(remainder_cells(drive, list.unknown, noun, units))
  }

  if has_known {
    lines.push(remainder_cells(drive, list.known, "other folder", units))
  }

  lines
}

fn remainder_cells(drive: Inventory, cut: Remainder, noun: Str, units: Units) -> List<Text> {
  is_partial = cut.folders.any(folder => drive.folders[folder].is_partial)
  cells(cut.row, cut.folders.size.with_noun(noun), is_partial, units)
}

fn folder_cells(folder: Folder, row: Row, units: Units) -> List<Text> {
  cells(row, "{folder.path}/", folder.is_partial, units)
}

fn cells(row: Row, name: Str, is_partial: Bool, units: Units) -> List<Text> {
  claim is_line_for(result, row, name, is_partial, units)

  // Nothing is called exact that wasn't all listed and read.
  claim if result[4] == "exact" or result[7] == "exact" {
    row.sampled == row.size and not is_partial
  }

  // Whatever wasn't all listed says so, whether or not it has samples.
  claim if is_partial {
    result[4].ends_with("partial") and result[7].ends_with("partial")
  }

  sizes: List<Text> = [units.cell(row.size), units.cell(row.sampled)]
  outlook = row.outlook() else {
    range = if is_partial { "partial" } else { "" }
    return sizes + ["unknown", "", range, "unknown", "", range, "-", name]
  }

  advice = if outlook.coder is some(coder) { coder.name } else { "neither" }
  sizes
    + saving_cells(row, outlook.quick, is_partial, units)
    + saving_cells(row, outlook.thorough, is_partial, units)
    + [advice, name]
}

fn saving_cells(row: Row, estimate: Estimate, is_partial: Bool, units: Units) -> List<Text> {
  claim is_saving(result, row, estimate, is_partial, units)
  claim if result[2] == "exact" { row.sampled == row.size and not is_partial }

  mark = if is_partial { " partial" } else { "" }
  range = if row.sampled == row.size {
    if is_partial { "partial" } else { "exact" }
  } else if units == :bytes {
    "{estimate.low}-{estimate.high}{mark}"
  } else {
    (low, high) = percent_range(estimate, row.size)
    "{low}-{high}%{mark}"
  }

  [units.cell(estimate.likely), "{100 * estimate.likely / row.size}%", range]
}

fn percent_range(estimate: Estimate, size: Size) -> (Int, Int) {
  require size > 0

  // It's rounded outward, so it still holds all that it did, and by less than 1% at each end.
  claim result.0 * size <= 100 * estimate.low < (result.0 + 1) * size
  claim (result.1 - 1) * size < 100 * estimate.high <= result.1 * size

  (100 * estimate.low / size, (100 * estimate.high).ceil_div(size))
}

fn Units.cell(self, size: Int) -> Text {
  match self {
    :rounded => printf.format_size(size, :decimal)
    :bytes => "{size}"
  }
}

fn Units.amount(self, size: i128) -> Text {
  match (self, Int.of(size)) {
    (:rounded, some(bytes)) => @cell(bytes)
    (:bytes, some(bytes)) => bytes.with_noun("byte", "bytes")

    // The lengths of sparse files can add up to more than an Int holds.
    (:rounded, none) => "{(F64(size) / 1e18).to_fixed(1)} EB"
    (:bytes, none) => "{size.text().with_commas()} bytes"
  }
}

// Whether the line has the row's figures, in the order of the headings.
spec fn is_line_for(line: [Text], row: Row, name: [u8], is_partial: Bool, units: Units) -> Bool {
  opaque
  if line.size != 10 or line[9] != name { return false }
  if not (is_size(line[0], row.size, units) and is_size(line[1], row.sampled, units)) {
    return false
  }

  outlook = row.outlook() else {
    range = if is_partial { "partial" } else { "" }
    return line[2..9] == ["unknown", "", range, "unknown", "", range, "-"]
  }

  is_saving(line[2..5], row, outlook.quick, is_partial, units)
    and is_saving(line[5..8], row, outlook.thorough, is_partial, units)
    and line[8] == match outlook.coder {
      some(:quick) => "quick"
      some(:thorough) => "thorough"
      none => "neither"
    }
}

// The line is named for its number of folders, and is partial just if one of them is.
spec fn is_line_for_cut(
  line: [Text],
  drive: Inventory,
  cut: Remainder,
  noun: Str,
  units: Units,
) -> Bool {
  is_partial = cut.folders.any(i => drive.folders.get(i)?.is_partial else false)
  is_line_for(line, cut.row, cut.folders.size.with_noun(noun), is_partial, units)
}

spec fn is_saving(
  shown: [Text],
  row: Row,
  estimate: Estimate,
  is_partial: Bool,
  units: Units,
) -> Bool {
  [amount, percent, range] = shown else return false
  if row.size == 0 or not is_size(amount, estimate.likely, units) { return false }
  if percent != "{100 * estimate.likely / row.size}%" { return false }

  if row.sampled == row.size {
    return range == if is_partial { "partial" } else { "exact" }
  }

  // Whatever has unread bytes has its range, partial or not.
  mark = if is_partial { " partial" } else { "" }
  if units == :bytes { return range == "{estimate.low}-{estimate.high}{mark}" }
  (low, high) = percent_range(estimate, row.size)
  range == "{low}-{high}%{mark}"
}

spec fn is_size(shown: Text, size: Size, units: Units) -> Bool {
  shown == if units == :bytes { "{size}" } else { printf.format_size(size, :decimal) }
}
