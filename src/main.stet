import cli
import io
import system { Fs }
import ./budget { Budget }
import ./clusters { Cluster }
import ./findings
import ./inventory
import ./report { Units }
import ./sampling
import ./shortlists { Top }
import ./verdicts { Need }

// No file is ever changed.
claim never uses files except [files.read]

// The contents of files are read only by one survey, which keeps to the budget.
claim never uses Fs.read except [sampling.read_block]
claim never uses sampling.read_block except [sampling.run]

// Estimates what compression would save in each folder, by reading samples. It changes no file.
data Options {
  drive: cli.File,  // the folder at the top of the drive
  budget: Budget?,  // read at most this much, as in 500MB or 5% (default: 1%, but at least 20MB)
  need: Need?,      // say whether compression would free this much, and where to start
  // count savings in whole clusters of this size (default: 1, or 4096 with --need)
  cluster: Cluster?,
  depth: Size?,       // count folders that are more than N levels down with the one above
  top: Top?,          // show just the N folders that save most, and sum up the others
  bytes: Bool,        // print sizes in bytes, without rounding
  with_sparse: Bool,  // count sparse files by their lengths, instead of leaving them out
  seed: Int = 1,      // another seed draws other samples
}

Options is cli.Cli {
  drive as "FOLDER",
  budget as "-b --budget SIZE",
  need as "--need SIZE",
  cluster as "--cluster SIZE",
  depth as "-d --depth N",
  top as "--top N",
  seed as "--seed N"
}

fn Options.cluster_or_default(self) -> Cluster {
  @cluster else if @need is none { clusters.one_byte } else { clusters.usual }
}

// Exits with 1 if the report is missing something that couldn't be read, and 2 if there's no
// report.
fn main() -> u8 {
  options = cli.read<Options>("savings") catch e { return cli.report(e) }
  estimate(options) catch e { return io.report(2, "savings: {e}") }
}

fn estimate(options: Options) -> u8 {
  claim before inventory.list(_, _, with_sparse) { with_sparse == options.with_sparse }
  claim sampling.run.calls.size <= 1

  // `--top` has no say in what's read. A need has none in that or in the report, except by the
  // default cluster size.
  claim before sampling.run(_, folders, limit, seed, cluster) {
    last inventory.list(_, options.depth, _) returned listed
      and identical(folders, listed.folders)
      and last budget.in_bytes(options.budget, listed.size) returned given
      and limit == given
      and seed == options.seed
      and cluster.size == (options.cluster?.size else if options.need is none { 1 } else { 4096 })
  }

  // What's printed is the report on that survey, of all the folders that were listed, and then
  // the verdict if there's a need.
  claim if succeeds { Stdout.write.calls.size == 1 }
  claim before Stdout.write(printed) {
    last report.text returned text
      and if options.need is none {
        printed == text.bytes
      } else {
        last report.verdict_text returned verdict and printed == text.bytes + verdict.bytes
      }
  }

  // The report is given the listed drive, and the findings of that survey.
  claim before report.text(drive, found, limit, _, top) {
    top == options.top
      and last inventory.list returned listed
      and identical(drive, listed)
      and last sampling.run(cluster: found.cluster) returned sampled
      and sampled.survey.budget == limit
      and identical(sampled.survey.folders, listed.folders)
      and found.are_of(sampled.survey)
  }

  // If the budget covers everything and it can all be read, each row and the total are read whole.
  claim before report.text(drive, found, limit, _, _) {
    last sampling.run returned sampled
      and if limit >= drive.size and sampled.problems.is_empty() {
        found.total.size == drive.size
          and found.total.sampled == drive.size
          and every row in found.rows { row.sampled == row.size }
      }
  }

  // The verdict is for the need that was given, and on all the rows of that report, even if cut.
  claim before report.verdict_text(drive, verdict, need, limit, units) {
    options.need?.size == need
      and last report.text(listed, found, limit, units, _) returned _
      and identical(drive, listed)
      and last verdicts.of(rows, need) returned decided
      and identical(rows, found.rows)
      and verdict == decided
  }

  // With a budget that covers everything, only a file that couldn't be read leaves it open.
  claim before report.verdict_text(drive, verdict, _, limit, _) {
    last sampling.run returned sampled
      and if limit >= drive.size and sampled.problems.is_empty() {
        verdict is not :cannot_tell(_, _)
      }
  }

  // Each problem has a line, and the exit code is 0 just if there are none.
  claim if succeeds {
    last inventory.list returned listed
      and last sampling.run returned sampled
      and Log.line.calls.size == listed.problems.size + sampled.problems.size
      and result == if listed.problems.is_empty() and sampled.problems.is_empty() { 0 } else { 1 }
  }

  drive = io.Folder.open_to_read(options.drive.path())
  listed = inventory.list(drive, options.depth, options.with_sparse)
  limit = budget.in_bytes(options.budget, listed.size)
  cluster = options.cluster_or_default()
  sampled = sampling.run(drive, listed.folders, limit, options.seed, cluster)

  found = findings.of(listed.folders, sampled.survey, cluster)
  units: Units = if options.bytes { :bytes } else { :rounded }
  var output = report.text(listed, found, limit, units, options.top)
  if options.need is some(need) {
    verdict = verdicts.of(found.rows, need.size)
    output.add(report.verdict_text(listed, verdict, need.size, limit, units))
  }

  Stdout.write(output)

  problems = listed.problems + sampled.problems
  for problem in problems { Log.line("savings: couldn't read {problem}") }
  if problems.is_empty() { 0 } else { 1 }
}
