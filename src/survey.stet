// Decides which blocks to read, a round at a time, and keeps their results. It reads nothing
// itself.

import random { Rng }
import ./coders { Savings }
import ./estimates { Tally }
import ./groups {
  Block, Group, is_on_drive, is_whole_drive, size_in_folder, size_of, undrawn_copies, undrawn_size,
}
import ./inventory { Folder }

// A round adds an eighth to the samples so far, within these limits. That's enough to keep the
// cores busy, and little enough that its plan isn't far out of date by its end.
const min_round = 32
const max_round = 1 << 16

pub data Request { group: Size, block: Block }

// `savings` is none if the block couldn't be read.
pub data Outcome { block: Block, savings: Savings? }

pub type Survey {
  pub readonly budget: Size,
  pub readonly spent: Size = 0,  // the size of all the blocks that have been requested
  pub readonly groups: List<Group>,
  pub readonly tallies: List<Tally>,  // one for each group
  is_closed: List<Bool>,              // whether each group has run out of blocks, or of budget
  offsets: List<F64>,                 // for each group, a random fraction of a sample
  reads_everything: Bool,
  request_count: Size = 0,
  rng: Rng,
  pub readonly folders: ProofOnly<List<Folder>>,
  pub readonly requested: ProofOnly<List<Block>> = proof_only([]),
  pub readonly recorded: ProofOnly<List<Outcome>> = proof_only([]),
}
  claim @spent <= @budget and @spent == size_of(@requested)
  claim @reads_everything == @covers_everything()
  claim @tallies.size == @groups.size and @is_closed.size == @groups.size
  claim every i, folder in @folders { groups.size_in(@groups, i) == folder.size() }

  // No block is requested twice, and nothing is that isn't on the drive.
  claim every block: Block {
    @requested.count_of(block) + undrawn_copies(@groups, block) <= Int(is_on_drive(block, @folders))
  }

  // A budget that covers everything passes over no block.
  claim if @covers_everything() {
    @spent + undrawn_size(@groups) == inventory.size_of(@folders)
      and (every block: Block {
        @requested.count_of(block) + undrawn_copies(@groups, block)
          == Int(is_on_drive(block, @folders))
      })
      and (every i, folder in @folders {
        size_in_folder(@requested, i) + groups.undrawn_size_in(@groups, i) == folder.size()
      })
      and every i, group in @groups { not @is_closed[i] or group.undrawn().is_empty() }
  }

  // A folder's tallies hold all that was recorded for its blocks, and nothing else.
  claim every folder: Int, figure: Figure {
    tallied(@groups, @tallies, folder, figure, @groups.size)
      == measured_in(@recorded, folder, figure)
  }

  claim every outcome in @recorded { is_all_of(outcome.savings, outcome.block) }

  claim every method {
    @budget == old @budget
      and identical(@folders, old @folders)
      and @groups.size == old @groups.size
      and every i, group in @groups { group.folder == (old @groups)[i].folder }
  }

pub fn Survey.new(folders: [Folder], budget: Size, seed: Int) -> Survey {
  claim result.budget == budget and result.spent == 0
  claim identical(result.folders, folders) and result.requested == [] and result.recorded == []

  all = groups.of(folders)
  var lots = random.stream(seed, 1)
  Survey {
    budget,
    tallies: List.filled(all.size, Tally.new()),
    is_closed: List.filled(all.size, false),
    offsets: List.filled_by(all.size, _ => lots.float()),
    groups: all,
    reads_everything: budget >= folders.sum(folder => folder.files.sum(file => file.size)),
    rng: random.new(seed),
    folders: proof_only(folders),
  }
}

// Returns the blocks to read next, or an empty list when the survey is over. Each of them should be
// recorded before the next call.
pub fn Survey.next_round(edit self) -> List<Request> {
  claim @spent == old @spent + result.sum(request => request.block.size)
  claim identical(@recorded, old @recorded)
  claim @requested == old @requested + blocks_of(result)
  claim every request in result { @has_group_for(request) }

  // With a budget that covers everything, it isn't over until every block has been requested.
  claim if result.is_empty() and @covers_everything() { is_whole_drive(@requested, @folders) }

  if @request_count == 0 {
    first = @first_round()
    if first.size > 0 { return first }
  }

  round = @further_round()
  proof if round.is_empty() and @covers_everything() { groups.nothing_is_left(@groups) }
  round
}

// `savings` is none if the block couldn't be read.
pub fn Survey.record(edit self, request: Request, savings: Savings?) {
  proved require @has_group_for(request) and is_all_of(savings, request.block)
  claim @spent == old @spent and @requested == old @requested
  claim @recorded == old @recorded + [Outcome { block: request.block, savings }]

  // The result goes whole into its own group's tally, and into no other.
  claim every figure: Figure {
    figure.of(@tallies[request.group].total)
      == figure.of((old @tallies)[request.group].total)
        + if savings is some(sample) { figure.of(sample) } else { 0 }
  }

  claim @tallies[request.group].lost
    == (old @tallies)[request.group].lost + if savings is none { request.block.size } else { 0 }
  claim every i, tally in @tallies { i == request.group or identical(tally, (old @tallies)[i]) }

  @recorded = proof_only(@recorded + [Outcome { block: request.block, savings }])
  edit tally = @tallies[request.group]
  if savings is some(sample) { tally.add(sample) } else { tally.add_lost(request.block.size) }
  prove every folder: Int, figure: Figure {
    tallied(@groups, @tallies, folder, figure, @groups.size)
      == measured_in(@recorded, folder, figure)
  } by {
    sum_differs_at(
      range_list(0, @groups.size),
      request.group,
      i => if @groups[i].folder == folder { figure.of(@tallies[i].total) } else { 0 },
      i => if @groups[i].folder == folder { figure.of((old @tallies)[i].total) } else { 0 },
    )
  }
}

// Gives each folder one sample, from its largest group, so that as few as possible are unknown. It
// stops at half the budget, or many small folders could starve the large ones that decide the
// total.
fn Survey.first_round(edit self) -> List<Request> {
  claim @requested == old @requested + blocks_of(result)
  claim every request in result { @has_group_for(request) }

  var largest_first = List.filled_by(@groups.size, i => i)
  largest_first.sort_by_int(i => -@groups[i].size)

  var requests = List<Request>(), sampled = Set<Size>()
  for group in largest_first {
    if 2 * @spent >= @budget { break }
    if not sampled.has(@groups[group].folder) and @request_from(group) is some(request) {
      sampled.add(request.block.folder)
      requests.push(request)
    }
  }

  requests
}

data Candidate { group: Size, urgency: F64 }

fn is_more_urgent(a: Candidate, b: Candidate) -> Bool { a.urgency > b.urgency }

fn Survey.further_round(edit self) -> List<Request> {
  claim @requested == old @requested + blocks_of(result)
  claim every request in result { @has_group_for(request) }
  claim if result.is_empty() {
    every is_closed in @is_closed { is_closed }
  }

  var open = List<Candidate>()
  for group, is_closed in @is_closed {
    invariant every i in 0..group { @is_closed[i] or open.any(candidate => candidate.group == i) }

    if not is_closed { open.push(@candidate(group)) }
  }

  wanted = (@request_count / 8).clamp(min_round, max_round)
  var requests = List<Request>(), queue = Heap.of(open, is_more_urgent)
  while requests.size < wanted and queue.pop(is_more_urgent) is some(next) {
    invariant if requests.is_empty() {
      every i, is_closed in @is_closed {
        is_closed or queue.items().any(candidate => candidate.group == i)
      }
    }

    request = @request_from(next.group) else continue
    requests.push(request)
    queue.push(@candidate(next.group), is_more_urgent)
  }

  requests
}

// A group's urgency is how much one more sample would lower the variance of the drive's total, for
// each byte that it costs. After n samples, the group adds about size^2 * variance / n to that.
fn Survey.candidate(self, position: Size) -> Candidate {
  group = @groups[position]
  size = F64(group.size)
  mean_size = size / F64(group.block_count)
  variance = @tallies[position].variance(F64(group.longest) / mean_size)
  gain = variance * (size / (F64(group.drawn_count()) + @offset(position))).powi(2)
  Candidate { group: position, urgency: gain / mean_size }
}

// A fraction of a sample, which is added to the group's count of them.
fn Survey.offset(self, position: Size) -> F64 {
  // Before its first draw, a group has no results that could break a tie, so it takes the average
  // offset. A random one could be next to 0, and then a tiny group would outrank the largest.
  if @groups[position].drawn_count() == 0 { return 0.5 }

  // Like groups would nearly tie, and the least difference in their results, even in rounding,
  // would decide which get one more sample. Correcting just one sort of result leans the total by
  // more than `Tally.lean` allows. With a random offset, a small difference has only a small chance
  // to decide.
  @offsets[position]
}

// Draws a block and charges the budget for it. The group is closed as soon as one of its blocks
// might not fit, since taking just those that do would favor the short ones.
fn Survey.request_from(edit self, group: Size) -> Request? {
  claim if result is some(request) {
    @requested == old @requested + [request.block] and @has_group_for(request)
  } else {
    @requested == old @requested and @is_closed == (old @is_closed).with_item_at(group, true)
  }

  is_affordable = @reads_everything or @groups[group].longest <= @budget - @spent
  if is_affordable and @groups[group].draw(edit @rng) is some(block) {
    // If the budget covers everything, what's left of it covers what's left to draw.
    prove undrawn_size(@groups) >= 0
    prove size_of((old @groups)[group].undrawn()) == block.size + size_of(@groups[group].undrawn())
    prove undrawn_size(old @groups) == block.size + undrawn_size(@groups)
    @spent += block.size
    @request_count += 1
    @requested = proof_only(@requested + [block])
    return Request { group, block }
  }

  @is_closed[group] = true
  none
}

pub spec fn Survey.covers_everything(self) -> Bool { @budget >= inventory.size_of(@folders) }

// Whether the request's result would go to a group of the block's own folder.
pub spec fn Survey.has_group_for(self, request: Request) -> Bool {
  request.group < @groups.size and @groups[request.group].folder == request.block.folder
}

pub spec fn blocks_of(requests: [Request]) -> [Block] { requests.map(request => request.block) }

pub spec fn Survey.recorded_blocks(self) -> [Block] { @recorded.map(outcome => outcome.block) }

// Whether the block was measured whole, if it was at all.
spec fn is_all_of(savings: Savings?, block: Block) -> Bool {
  (savings?.size else block.size) == block.size
}

// The size of some samples, and what each coder saved on them.
pub spec type Figure = sampled | quick | thorough

pub spec fn Figure.of(self, savings: Savings) -> Int {
  match self {
    :sampled => savings.size
    :quick => savings.quick
    :thorough => savings.thorough
  }
}

// Adds up a figure over those of a folder's blocks that could be read.
pub spec fn measured_in(outcomes: [Outcome], folder: Int, figure: Figure) -> Int {
  outcomes.sum(outcome => {
    if outcome.block.folder == folder and outcome.savings is some(savings) {
      figure.of(savings)
    } else {
      0
    }
  })
}

// The same, over all of the folders.
pub spec fn Survey.measured(self, figure: Figure) -> Int {
  range_list(0, @folders.size).sum(folder => measured_in(@recorded, folder, figure))
}

// Adds up a figure over the tallies of those of the first `count` groups that are in this folder.
pub spec fn tallied(
  all: [Group],
  tallies: [Tally],
  folder: Int,
  figure: Figure,
  count: Int,
) -> Int {
  require count <= all.size, count <= tallies.size

  range_list(0, count)
    .sum(i => if all[i].folder == folder { figure.of(tallies[i].total) } else { 0 })
}

// If each of the blocks has one outcome, and was read whole, the samples add up to the blocks.
pub proof fn all_is_measured(outcomes: [Outcome], blocks: [Block]) {
  require is_permutation(outcomes.map(outcome => outcome.block), blocks)
  require every outcome in outcomes {
    outcome.savings is some(savings) and savings.size == outcome.block.size
  }

  claim every folder: Int {
    measured_in(outcomes, folder, :sampled) == size_in_folder(blocks, folder)
  } by {
    recorded = outcomes.map(outcome => outcome.block)

    // The order in which they were recorded doesn't change the sum.
    permutation_sum(recorded, blocks, block => if block.folder == folder { block.size } else { 0 })
  }
}
