// Reads and measures the blocks that a survey asks for, on all cores.

import cores
import io
import system { Disk, Fs }
import ./coders { Savings }
import ./groups { Block }
import ./inventory { File, Folder }
import ./survey { Survey }

// `problems` has the first failure of each file that couldn't be read.
pub data Sampled { survey: Survey, problems: List<io.Error> }

type Reading = measured(Savings) | failed(io.Error)

pub fn run(drive: io.Folder, folders: [Folder], budget: Size, seed: Int) -> Sampled {
  // A survey never asks for more than its budget, and nothing else is read.
  claim result.survey.budget == budget and Survey.new.calls.size == 1
  claim result.survey.folders == folders
  claim before read_block(_, _, block) {
    last Survey.next_round returned round and round.any(request => request.block == block)
  }

  var plan = Survey.new(folders, budget, seed), problems = Map<Text, io.Error>()
  loop {
    var round = plan.next_round()
    if round.is_empty() { break }

    // A disk is faster if it isn't sent back and forth.
    round.sort_by(request => (request.block.folder, request.block.file, request.block.at))
    readings = cores.map(round, request => {
      measure(drive, folders[request.block.folder].files[request.block.file], request.block)
    })

    for i, request in round {
      match readings[i] {
        :measured(savings) => plan.record(request, savings)
        :failed(problem) => {
          plan.record(request, none)
          if not problems.has(problem.path) { problems[problem.path] = problem }
        }
      }
    }
  }

  Sampled { survey: plan, problems: problems.values() }
}

fn measure(drive: io.Folder, file: File, block: Block) -> Reading {
  bytes = read_block(drive, file, block) catch e {
    return :failed(io.Error { path: file.path, reason: e.reason })
  }

  :measured(coders.measure(bytes))
}

// A file whose size has changed since it was listed no longer has the blocks that were planned.
fn read_block(drive: io.Folder, file: File, block: Block) -> List<u8> {
  claim never uses Fs.read except [Disk.read_at]
  claim Disk.read_at.calls.sum(call => if call.result is :ok(size) { size } else { 0 })
    <= block.size

  opened = drive.open(file.path)
  if opened.size() != file.size { fail opened.error(:changed) }
  opened.read_exact(block.at, block.size) else fail opened.error(:changed)
}
