// Reads and measures the blocks that a survey asks for, on all cores.

import cores
import io
import system { Disk, Fs }
import ./clusters { Cluster }
import ./coders { Savings }
import ./groups { Block, is_whole_drive }
import ./inventory { File, Folder }
import ./survey { Outcome, Request, Survey, blocks_of, measured_in }

// `problems` has the first failure of each file that couldn't be read.
pub data Sampled { survey: Survey, problems: List<io.Error> }

type Reading = measured(Savings) | failed(io.Error)
type Problems = Map<Text, io.Error>

pub fn run(
  drive: io.Folder,
  folders: [Folder],
  budget: Size,
  seed: Int,
  cluster: Cluster,
) -> Sampled {
  // A survey never asks for more than its budget, and nothing else is read.
  claim result.survey.budget == budget and Survey.new.calls.size == 1
  claim identical(result.survey.folders, folders)
  claim before read_block(_, _, block) {
    last Survey.next_round returned round and round.any(request => request.block == block)
  }

  // Each block that it asks for is read exactly once, and has one outcome.
  claim if succeeds { were_read(result.survey.requested) }
  claim is_permutation(result.survey.recorded_blocks(), result.survey.requested)

  // With a budget that covers everything, it asks for every block.
  claim if budget >= inventory.size_of(folders) { is_whole_drive(result.survey.requested, folders) }

  // What's recorded for a block is what the coders really save on that part of its file.
  claim every outcome in result.survey.recorded {
    is_true_to_drive(outcome, drive, folders, cluster)
  }

  // A file is named if a block of it couldn't be read, and otherwise there are no problems.
  claim are_named(result.survey.recorded, folders, result.problems)

  // So a budget that covers everything measures all of each folder, unless there's a problem.
  claim if budget >= inventory.size_of(folders) and result.problems.is_empty() {
    every i, folder in folders {
      measured_in(result.survey.recorded, i, :sampled) == folder.size()
    }
  }

  var plan = Survey.new(folders, budget, seed), problems = Problems()
  loop {
    invariant plan.budget == budget and identical(plan.folders, folders)
    invariant were_read(plan.requested) and is_permutation(plan.recorded_blocks(), plan.requested)
    invariant every outcome in plan.recorded { is_true_to_drive(outcome, drive, folders, cluster) }
    invariant are_noted(plan.recorded, folders, problems)

    var round = plan.next_round()
    if round.is_empty() { break }

    // A disk is faster if it isn't sent back and forth.
    spec planned = round
    spec earlier = plan.recorded
    round.sort_by(request => (request.block.folder, request.block.file, request.block.at))
    proof permutation_map(round, planned, request => request.block)
    prove every block: Block {
      blocks_of(round).count_of(block) == blocks_of(planned).count_of(block)
    }

    readings = measure_all(drive, folders, round, cluster)
    for i, request in round {
      invariant identical(plan.recorded, earlier + outcomes_of(round, readings, i))
      invariant are_noted(plan.recorded, folders, problems)
      invariant every later in round { plan.has_group_for(later) }

      match readings[i] {
        :measured(savings) => plan.record(request, savings)
        :failed(problem) => {
          plan.record(request, none)
          if not problems.has(problem.path) { problems[problem.path] = problem }
        }
      }
    }

    prove plan.recorded_blocks() == earlier.map(outcome => outcome.block) + blocks_of(round)
  }

  proof if problems.size == 0 { survey.all_is_measured(plan.recorded, plan.requested) }
  Sampled { survey: plan, problems: problems.values() }
}

fn measure_all(
  drive: io.Folder,
  folders: [Folder],
  round: [Request],
  cluster: Cluster,
) -> List<Reading> {
  claim if succeeds { were_read(blocks_of(round)) }
  claim result.size == round.size
  claim every i, reading in result {
    if reading is :measured(savings) { savings.size == round[i].block.size }
  }

  claim every i, reading in result {
    file_of(round[i].block, folders) is some(file)
      and reading.is_of(round[i].block, drive, file, cluster)
  }

  cores.map(round, request => {
    measure(drive, folders[request.block.folder].files[request.block.file], request.block, cluster)
  })
}

fn measure(drive: io.Folder, file: File, block: Block, cluster: Cluster) -> Reading {
  claim result.is_of(block, drive, file, cluster)
  claim if result is :failed(_) { read_block failed _ }

  bytes = read_block(drive, file, block) catch e {
    return :failed(io.Error { path: file.path, reason: e.reason })
  }

  :measured(coders.measure(bytes, cluster))
}

// A file that has grown since it was listed still has the blocks that were planned. One that's
// shorter may have been written again, so even the blocks that it still has aren't used.
fn read_block(drive: io.Folder, file: File, block: Block) -> List<u8> {
  claim never uses Fs.read except [Disk.read_at]
  claim Disk.read_at.calls.sum(call => if call.result is :ok(size) { size } else { 0 })
    <= block.size

  // A block is lost only if the system fails, or its file no longer has all that was listed.
  claim if fails {
    io.Folder.open failed _
      or io.File.size failed _
      or io.File.read_exact failed _
      or io.File.read_exact(_, block.at, block.size) returned none
      or (last io.File.size returned size and size < file.size)
  }

  // It's read from its listed place, whatever has been added after that.
  claim if succeeds {
    last io.File.read_exact(opened, block.at, block.size) returned some(bytes)
      and opened.name == drive.name_of(file.path)
      and result == bytes
  }

  opened = drive.open(file.path)
  if opened.size() < file.size { fail opened.error(:changed) }
  opened.read_exact(block.at, block.size) else fail opened.error(:changed)
}

// Whether the calls of `read_block` so far were for just these blocks, as often as they're listed.
spec fn were_read(blocks: [Block]) -> Bool {
  every block: Block {
    read_block(block: block).calls.size == blocks.count_of(block)
  }
}

spec fn file_of(block: Block, folders: [Folder]) -> File? {
  (try folders.get(block.folder)).files.get(block.file)
}

pub spec fn is_true_to_drive(
  outcome: Outcome,
  drive: io.Folder,
  folders: [Folder],
  cluster: Cluster,
) -> Bool {
  file_of(outcome.block, folders) is some(file)
    and if outcome.savings is some(savings) {
      is_true_to_file(savings, outcome.block, drive, file, cluster)
    } else {
      true
    }
}

// Whether these are the savings on that part of the file, if it didn't change while it was read.
spec fn is_true_to_file(
  savings: Savings,
  block: Block,
  drive: io.Folder,
  file: File,
  cluster: Cluster,
) -> Bool {
  savings.size == block.size and every contents: List<u8> {
    if io.holds(drive.name_of(file.path), contents) {
      is_true_to_contents(savings, block, file, contents, cluster)
    }
  }
}

spec fn is_true_to_contents(
  savings: Savings,
  block: Block,
  file: File,
  contents: [u8],
  cluster: Cluster,
) -> Bool {
  opaque
  contents.size >= file.size
    and block.at + block.size <= contents.size
    and savings.are_of(contents[block.at..block.at + block.size], cluster)
}

spec fn Reading.is_of(self, block: Block, drive: io.Folder, file: File, cluster: Cluster) -> Bool {
  match self {
    :measured(savings) => is_true_to_file(savings, block, drive, file, cluster)
    :failed(problem) => problem.path == file.path
  }
}

// The outcomes of a round's first `count` requests.
spec fn outcomes_of(round: [Request], readings: [Reading], count: Int) -> [Outcome] {
  require count <= round.size, count <= readings.size

  range_list(0, count).map(i => Outcome {
    block: round[i].block,
    savings: if readings[i] is :measured(savings) { savings } else { none },
  })
}

spec fn are_named(outcomes: [Outcome], folders: [Folder], problems: [io.Error]) -> Bool {
  problems.is_empty() == outcomes.all(outcome => outcome.savings is not none)
    and every outcome in outcomes {
      if outcome.savings is none and file_of(outcome.block, folders) is some(file) {
        problems.any(problem => problem.path == file.path)
      }
    }
}

// The same, while the problems are still kept by their paths.
spec fn are_noted(outcomes: [Outcome], folders: [Folder], problems: Problems) -> Bool {
  (every path, problem in problems { problem.path == path })
    and (problems.size == 0) == outcomes.all(outcome => outcome.savings is not none)
    and every outcome in outcomes {
      if outcome.savings is none and file_of(outcome.block, folders) is some(file) {
        problems.has(file.path)
      }
    }
}
