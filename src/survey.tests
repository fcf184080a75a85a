import ./coders { block_size }
import ./made_up { Drive, Mix }

type FileSize = Int where 0 <= it <= 300_000
type Contents = List<(Mix, List<FileSize>)>

fn drive_holding(contents: Contents) -> Drive {
  var drive = Drive {}
  for (mix, sizes) in contents { drive.add(mix, sizes.map(size => Size(size))) }
  drive
}

// Each folder has one file of this many blocks. Returns the number of samples that each gets.
fn samples_of(folders: [(Mix, Int)], budget_blocks: Int) -> List<Int> {
  var drive = Drive {}
  for (mix, blocks) in folders { drive.add(mix, [blocks * block_size]) }
  (_, requests) = drive.survey(budget_blocks * block_size)
  List.filled_by(folders.size, i => requests.count(request => request.block.folder == i))
}

test "the budget is spent to within a block, and never exceeded" (
  contents: Contents,
  percent: u8,
  seed: u32,
) {
  drive = drive_holding(contents)
  budget = drive.size() * percent / 200
  (_, requests) = drive.survey(budget, seed)
  spent = requests.sum(request => request.block.size)
  expect min(budget, drive.size()) - block_size < spent <= budget
}

test "a budget of just the drive's size reads every block once" (contents: Contents, seed: u32) {
  drive = drive_holding(contents)
  (_, requests) = drive.survey(drive.size(), seed)
  expect requests.sum(request => request.block.size) == drive.size()
  expect Set.of(requests.map(request => request.block)).size == requests.size
}

test "of two groups of one size, the one that varies gets more samples" {
  samples = samples_of([(:steady, 10_000), (:chance(50), 10_000)], 500)
  expect samples[1] > 3 * samples[0]
}

test "of two groups that vary alike, the larger gets more samples" {
  samples = samples_of([(:chance(50), 2_000), (:chance(50), 20_000)], 500)
  expect samples[1] > 6 * samples[0]
}

// A sample that costs a sixteenth as much should be taken four times as often.
test "of two groups that are alike, the one with shorter blocks gets more samples" {
  var drive = Drive {}
  drive.add(:chance(50), [2000 * block_size])
  drive.add(:chance(50), List.filled(16 * 2000, block_size / 16))
  (_, requests) = drive.survey(200 * block_size)
  long = requests.count(request => request.block.folder == 0)
  expect 3 * long < requests.size - long < 5 * long
}

test "of two steady groups, the one that may hide longer blocks gets more samples" {
  var drive = Drive {}
  drive.add(:at_least(0), List.filled(5000, 100))
  drive.add(:at_least(0), List.filled(4990, 100) + [1000])
  (_, requests) = drive.survey(50_000)
  even = requests.count(request => request.block.folder == 0)
  expect requests.size - even > 3 * even
}

test "a small folder gets a sample, even beside a huge one" {
  expect samples_of([(:chance(50), 1), (:chance(50), 1_000_000), (:chance(50), 2)], 10) == [1, 8, 1]
}

test "many small folders don't starve a huge one" {
  samples = samples_of([(Mix.chance(50), 1_000_000)] + List.filled(500, (Mix.steady, 1)), 100)
  expect samples[0] == 51
}

test "a group that can't be read doesn't attract the budget" {
  samples = samples_of([(:unreadable, 10_000), (:chance(50), 10_000)], 500)
  expect samples[1] > 3 * samples[0]
}

test "a group isn't drawn from if its longest block wouldn't fit" (seed: u32) {
  var drive = Drive {}
  drive.add(:chance(50), List.filled(50, 100) + [1000])
  expect drive.survey(999, seed).1 == []
  expect drive.survey(1000, seed).1.size == 1
}
