// Reads and measures the blocks that a survey asks for, on all cores.

import cores
import io
import system { Disk, Fs }
import ./coders { Savings }
import ./groups { Block, is_whole_drive }
import ./inventory { File, Folder }
import ./survey { Outcome, Request, Survey, blocks_of }

// `problems` has the first failure of each file that couldn't be read.
pub data Sampled { survey: Survey, problems: List<io.Error> }

type Reading = measured(Savings) | failed(io.Error)

pub fn run(drive: io.Folder, folders: [Folder], budget: Size, seed: Int) -> Sampled {
  // A survey never asks for more than its budget, and nothing else is read.
  claim result.survey.budget == budget and Survey.new.calls.size == 1
  claim result.survey.folders == folders
  claim before read_block(_, _, block) {
    last Survey.next_round returned round and round.any(request => request.block == block)
  }

  // Each block that it asks for is read exactly once.
  claim if succeeds {
    every block: Block {
      read_block(block: block).calls.size == result.survey.requested.count_of(block)
    }
  }

  // Each of them has one outcome, and with a budget that covers everything, that's every block.
  claim is_permutation(result.survey.recorded_blocks(), result.survey.requested)
  claim if budget >= inventory.size_of(folders) { is_whole_drive(result.survey.requested, folders) }

  var plan = Survey.new(folders, budget, seed), problems = Map<Text, io.Error>()
  loop {
    invariant plan.budget == budget and plan.folders == folders
    invariant every block: Block {
      read_block(block: block).calls.size == plan.requested.count_of(block)
    }

    invariant is_permutation(plan.recorded_blocks(), plan.requested)

    spec earlier = plan.requested
    var round = plan.next_round()
    spec planned = round
    if round.is_empty() { break }

    // A disk is faster if it isn't sent back and forth.
    round.sort_by(request => (request.block.folder, request.block.file, request.block.at))
    proof permutation_map(round, planned, request => request.block)
    readings = measure_all(drive, folders, round)
    prove is_permutation(blocks_of(round), blocks_of(planned))
    prove every block: Block {
      blocks_of(round).count_of(block) == blocks_of(planned).count_of(block)
    }

    prove every block: Block {
      read_block(block: block).calls.size == plan.requested.count_of(block)
    }

    for i, request in round {
      invariant is_permutation(plan.recorded_blocks(), earlier + blocks_of(round[..i]))
      invariant every request in round { plan.has_group_for(request) }

      prove blocks_of(round[..i + 1]) == blocks_of(round[..i]) + [request.block]
      spec so_far = plan.recorded_blocks()
      match readings[i] {
        :measured(savings) => plan.record(request, savings)
        :failed(problem) => {
          plan.record(request, none)
          if not problems.has(problem.path) { problems[problem.path] = problem }
        }
      }

      prove plan.recorded_blocks() == so_far + [request.block]
    }
  }

  Sampled { survey: plan, problems: problems.values() }
}

fn measure_all(drive: io.Folder, folders: [Folder], round: [Request]) -> List<Reading> {
  claim if succeeds {
    every block: Block {
      read_block(block: block).calls.size == blocks_of(round).count_of(block)
    }
  }

  cores.map(round, request => {
    measure(drive, folders[request.block.folder].files[request.block.file], request.block)
  })
}

fn measure(drive: io.Folder, file: File, block: Block) -> Reading {
  bytes = read_block(drive, file, block) catch e {
    return :failed(io.Error { path: file.path, reason: e.reason })
  }

  :measured(coders.measure(bytes))
}

// A file whose size has changed since it was listed no longer has the blocks that were planned.
fn read_block(drive: io.Folder, file: File, block: Block) -> List<u8> {
  claim never uses Fs.read except [Disk.read_at]
  claim Disk.read_at.calls.sum(call => if call.result is :ok(size) { size } else { 0 })
    <= block.size

  opened = drive.open(file.path)
  if opened.size() != file.size { fail opened.error(:changed) }
  opened.read_exact(block.at, block.size) else fail opened.error(:changed)
}
