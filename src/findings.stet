// Adds up a survey's groups into a row for each folder, and recommends a coder for it.

part proofs/findings

import ./clusters { Cluster }
import ./coders { Coder, Savings }
import ./estimates { Allowance, Estimate, Forecast, Tally }
import ./groups { Group }
import ./inventory { Folder }
import ./kinds { Kind }
import ./survey { Survey, measured_in, tallied }

// Both of these are percentages of a folder's size.
const least_useful_saving = 5
const least_gain_for_thorough = 3

// `coder` is the one to use, or none if neither is worth its time.
pub data Outlook { quick: Estimate, thorough: Estimate, coder: Coder? }

pub fn Outlook.by(self, coder: Coder) -> Estimate {
  match coder {
    :quick => @quick
    :thorough => @thorough
  }
}

// Some groups taken together, such as a folder's. `sampled` is the size of their samples.
pub type Row {
  pub readonly size: Size = 0,
  pub readonly sampled: Size = 0,
  quick: Forecast = Forecast.new(),
  thorough: Forecast = Forecast.new(),
}
  claim @quick.unread == @size - @sampled and @thorough.unread == @size - @sampled
  claim @quick.measured <= @sampled and @thorough.measured <= @sampled

fn Row.of(group: Group, tally: Tally, of_kind: Savings, cluster: Cluster) -> Row {
  Group { size, block_count, longest, .. } = group

  // Blocks that already fit in one cluster free nothing, however well the rest of their kind does.
  usual = if cluster.size > 1 and longest <= cluster.size { Savings.zero() } else { of_kind }
  Row {
    size,
    sampled: tally.total.size,
    quick: tally.forecast(:quick, size, block_count, longest, usual.share(:quick)),
    thorough: tally.forecast(:thorough, size, block_count, longest, usual.share(:thorough)),
  }
}

fn Row.add(edit self, other: Row) {
  @size += other.size
  @sampled += other.sampled
  @quick.add(other.quick)
  @thorough.add(other.thorough)
}

pub fn Row.is_known(self) -> Bool { @sampled > 0 }

// A row with no samples is unknown, and has no outlook.
pub fn Row.outlook(self) -> Outlook? {
  claim (result is none) == (@sampled == 0)
  claim if result is some(outlook) {
    outlook.coder == recommend(@size, outlook.quick.likely, outlook.thorough.likely)
      and outlook.quick == @quick.estimate()
      and outlook.thorough == @thorough.estimate()
  }

  // If everything was read, the figures are the measured ones, with no range around them.
  claim if @sampled == @size and result is some(outlook) {
    is_exactly(outlook.quick, @quick.measured) and is_exactly(outlook.thorough, @thorough.measured)
  }

  if not @is_known() { return none }

  quick = @quick.estimate()
  thorough = @thorough.estimate()
  Outlook { quick, thorough, coder: recommend(@size, quick.likely, thorough.likely) }
}

// What the coder's estimate was made from. Unlike the range, it can be added to other rows'.
pub fn Row.forecast(self, coder: Coder) -> Forecast {
  match coder {
    :quick => @quick
    :thorough => @thorough
  }
}

// The same row, with each coder's range widened by its allowance.
pub fn Row.widened(self, allowance_for: fn(Coder) -> Allowance) -> Row {
  claim result.has_figures_of(self)

  var row = self
  row.quick.widen(allowance_for(:quick))
  row.thorough.widen(allowance_for(:thorough))
  row
}

pub data Findings {
  rows: List<Row>,         // one for each folder, in their order
  total: Row,              // leaves out the unknown folders
  cluster: Cluster,        // the one that the samples' savings were counted in
  for_unknown: Allowance,  // how much wider the total's range is for the unknown folders
}

pub fn of(folders: [Folder], run: Survey, cluster: Cluster) -> Findings {
  proved require identical(run.folders, folders)
  claim result.are_of(run) and result.cluster == cluster

  // If every folder was read whole, so was the total, and it leaves out nothing.
  claim if every i, folder in folders { measured_in(run.recorded, i, :sampled) == folder.size() } {
    result.total.size == inventory.size_of(folders) and result.total.sampled == result.total.size
  }

  kind_totals = total_by_kind(run)
  var rows = List.filled(folders.size, Row {})
  for i, group in run.groups {
    invariant every folder, row in rows {
      row.size == groups.size_in(run.groups[..i], folder)
        and row.sampled == tallied(run.groups, run.tallies, folder, :sampled, i)
        and row.quick.measured == tallied(run.groups, run.tallies, folder, :quick, i)
        and row.thorough.measured == tallied(run.groups, run.tallies, folder, :thorough, i)
    }

    rows[group.folder].add(Row.of(group, run.tallies[i], kind_totals[Int(group.kind)], cluster))
  }

  var total = Row {}
  for i, row in rows {
    invariant total.size == rows[..i].sum(done => if done.sampled == 0 { 0 } else { done.size })
    invariant total.sampled
      == range_list(0, i).sum(folder => measured_in(run.recorded, folder, :sampled))
    invariant total.quick.measured
      == range_list(0, i).sum(folder => measured_in(run.recorded, folder, :quick))
    invariant total.thorough.measured
      == range_list(0, i).sum(folder => measured_in(run.recorded, folder, :thorough))

    if row.is_known() { total.add(row) }
  }

  for_unknown = allowance_for_unknown(run, rows)
  Findings { rows, total: total.widened(_ => for_unknown), cluster, for_unknown }
}

// One row for these folders together. Like the total's, its ranges allow for the unknown ones.
pub fn Findings.sum_of(self, folders: [Size]) -> Row {
  claim result.is_sum_of(@rows, folders)
  claim if @rows.all(row => row.sampled == row.size) { result.sampled == result.size }

  var sum = Row {}
  for i, folder in folders {
    invariant sum.size == total_in(@rows, folders[..i], :size)
    invariant sum.sampled == total_in(@rows, folders[..i], :sampled)
    invariant sum.quick.measured == total_in(@rows, folders[..i], :quick)
    invariant sum.thorough.measured == total_in(@rows, folders[..i], :thorough)

    sum.add(@rows[folder])
  }

  sum.widened(_ => @for_unknown)
}

// A folder whose tries were all lost is left out of the total. So those that are in it may have had
// better luck, and hold more that can't be read than their tries show. On average, the known
// folders gain as much by that as the unknown ones lose. A known group gains no more than one of
// its samples stands for, but an unknown one may lose all that wasn't tried.
fn allowance_for_unknown(run: Survey, rows: [Row]) -> Allowance {
  var in_known = 0.0, in_unknown = 0.0
  for i, group in run.groups {
    tally = run.tallies[i]
    if tally.samples > 0 { in_known += tally.readable(group.size) / F64(tally.samples) }
    if tally.lost > 0 and not rows[group.folder].is_known() {
      in_unknown += F64(group.size - tally.lost)
    }
  }

  either_way = min(in_known, in_unknown)
  Allowance { below: either_way, above: either_way }
}

// A group with no samples is guessed to be like the rest of its kind on the drive.
fn total_by_kind(run: Survey) -> List<Savings> {
  var totals = List.filled(Kind.all.size, Savings.zero())
  for i, group in run.groups {
    edit total = totals[Int(group.kind)]
    total = total.plus(run.tallies[i].total)
  }

  totals
}

// `quick` and `thorough` are the bytes that each coder would save.
fn recommend(size: Size, quick: Size, thorough: Size) -> Coder? {
  // Nobody is told to compress for less than 5%, or told not to bother when they could save that.
  claim (result is none) == (20 * max(quick, thorough) < size)
  claim if result == :quick { 20 * quick >= size }
  claim if result == :thorough { 20 * thorough >= size }

  // The slow coder is never chosen for no gain, and the quick one gives up less than 3%.
  claim if result == :thorough and size > 0 { thorough > quick }
  claim if result == :quick { 100 * (thorough - quick) < 3 * size }

  if not reaches(quick, least_useful_saving, size) {
    return if reaches(thorough, least_useful_saving, size) { :thorough } else { none }
  }

  if reaches(thorough - quick, least_gain_for_thorough, size) { :thorough } else { :quick }
}

fn reaches(bytes: Int, percent: Int, size: Size) -> Bool { 100 * bytes >= percent * size }

// Each row has its own folder's files and samples, so it's unknown just if that has no sample. The
// total has every sample, and all of the folders but the unknown ones.
pub spec fn Findings.are_of(self, run: Survey) -> Bool {
  @rows.size == run.folders.size
    and (every i, row in @rows {
      row.size == run.folders[i].size()
        and row.shows(
          measured_in(run.recorded, i, :sampled),
          measured_in(run.recorded, i, :quick),
          measured_in(run.recorded, i, :thorough),
        )
    })
    and @total.size == @rows.sum(row => if row.outlook() is none { 0 } else { row.size })
    and @total.shows(run.measured(:sampled), run.measured(:quick), run.measured(:thorough))
}

// Whether the row is true to samples of this size, on which the coders saved these amounts. If it
// was read whole, it shows just those. Otherwise its ranges hold nothing that they rule out.
pub spec fn Row.shows(self, sampled: Int, quick: Int, thorough: Int) -> Bool {
  outlook = @outlook() else return @sampled == sampled
  @sampled == sampled
    and is_possible(outlook.quick, quick, @size - sampled)
    and is_possible(outlook.thorough, thorough, @size - sampled)
    and (sampled != @size
      or (is_exactly(outlook.quick, quick) and is_exactly(outlook.thorough, thorough)))
}

spec fn is_possible(estimate: Estimate, measured: Int, unread: Int) -> Bool {
  measured <= estimate.low and estimate.high <= measured + unread
}

spec fn is_exactly(estimate: Estimate, saving: Int) -> Bool {
  estimate.low == saving and estimate.likely == saving and estimate.high == saving
}

// The figures that add up exactly. `size` is the folder's, and the others are the `Figure`s of its
// samples.
pub spec type Column = size | sampled | quick | thorough

pub spec fn Row.figure(self, column: Column) -> Int {
  match column {
    :size => @size
    :sampled => @sampled
    :quick => @quick.measured
    :thorough => @thorough.measured
  }
}

pub spec fn total_in(rows: [Row], folders: [Size], column: Column) -> Int {
  folders.sum(folder => if rows.get(folder) is some(row) { row.figure(column) } else { 0 })
}

pub spec fn Row.is_sum_of(self, rows: [Row], folders: [Size]) -> Bool {
  every column: Column { @figure(column) == total_in(rows, folders, column) }
}

// What's printed in that column. An unknown row has no saving to add.
pub spec fn Row.printed(self, column: Column) -> Int {
  match column {
    :size => @size
    :sampled => @sampled
    :quick => @outlook()?.quick.likely else 0
    :thorough => @outlook()?.thorough.likely else 0
  }
}

// Whether the rows differ in nothing but their ranges.
pub spec fn Row.has_figures_of(self, other: Row) -> Bool {
  (every column: Column { @figure(column) == other.figure(column) })
    and @outlook()?.quick.likely == other.outlook()?.quick.likely
    and @outlook()?.thorough.likely == other.outlook()?.thorough.likely
    and @outlook()?.coder == other.outlook()?.coder
}
