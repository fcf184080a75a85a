import ./clusters { Cluster }
import ./coders { block_size }
import ./made_up { Drive, Mix, assorted_folders, findings_for, like_folders, reports_on, truths_of }

fn ranking_of(drive: Drive, policy: Policy) -> List<(Int, Coder)> {
  steps = ranking(findings_for(drive, drive.size()).rows, policy)
  steps.map(step => (step.pick.folder, step.pick.coder))
}

test "folders are ranked by their savings, and ties keep the table's order" {
  var drive = Drive {}
  drive.add(:hidden(0), [500])
  drive.add(:at_least(0), [900])
  drive.add(:at_least(100), [100] + List.filled(50, 99))  // too little to be recommended
  drive.add(:at_least(0), [500])
  drive.add(:chance(0), [7000])
  drive.add(:unreadable, [8000])

  recommended: List<(Int, Coder)> = [(1, :thorough), (0, :quick), (3, :thorough)]
  expect ranking_of(drive, :recommended) == recommended
  expect ranking_of(drive, :most_space) == recommended + [(2, Coder.thorough)]
}

test "folders that were read whole are sure to free their sum, above one that wasn't" {
  var drive = Drive {}
  drive.add(:at_least(0), [block_size])
  drive.add(:at_least(0), [50_000])
  drive.add(:at_least(0), List.filled(400, 100))
  steps = ranking(findings_for(drive, drive.size() - 30_000).rows, :recommended)
  expect steps[..2].map(step => (step.so_far, step.at_least))
    == [(65_536, 65_536), (115_536, 115_536)]
  expect steps[2].so_far == 155_536 and 125_536 < steps[2].at_least < 155_536
}

// Surveys the drive many times. In all but 1 in 40, no line of either ranking may promise more than
// its folders really free, so no need at all could get a wrong `Enough`.
fn expect_kept_promises(drive: Drive, thousandths: Int, runs: Size) {
  truths = Coder.all.map(coder => truths_of(drive, coder))
  broken = reports_on(drive, thousandths, runs).count(found => {
    Policy.all.any(policy => {
      var freed = 0
      for step in ranking(found.rows, policy) {
        freed += truths[Int(step.pick.coder)][step.pick.folder]
        if step.at_least > freed { return true }
      }

      false
    })
  })

  expect 40 * broken <= runs
}

// With the last three, a folder's coder is picked by luck too, or its tries are lucky to be read.
const mixes: List<Mix> = [
  :steady,
  :chance(50),
  :chance(10),
  :chance(70),
  :chance(90),
  :by_file,
  :either,
  :hidden(30),
  :locked(60),
]

test "a plan frees what's promised, though its folders are all alike and only luck ranks them" {
  set_time_limit(120s)
  (folders, blocks, thousandths, runs) =
    each((1, 1000, 40, 400), (5, 4000, 14, 120), (30, 200, 30, 80), (300, 100, 80, 10))
  expect_kept_promises(
    like_folders(each(mixes), folders, [(block_size, blocks)]),
    thousandths,
    runs,
  )
}

test "a plan frees what's promised in whole clusters, with files of all sizes" {
  set_time_limit(120s)
  (folders, files, thousandths, runs) = each((5, 500, 20, 80), (300, 20, 100, 10))
  drive = assorted_folders(each(mixes), folders, files)
  expect_kept_promises(Drive { ..drive, cluster: Cluster { size: 4096 } }, thousandths, runs)
}

test "a plan frees what's promised when a few large folders stand beside many small ones" {
  set_time_limit(120s)
  var drive =
    like_folders(each(Mix.chance(50), Mix.chance(90), Mix.either), 400, [(block_size, 30)])
  large = each(Mix.steady, Mix.chance(3), Mix.chance(97))
  for _ in 0..3 { drive.add(large, [4000 * block_size]) }
  expect_kept_promises(drive, each(50, 200), runs: 10)
}

test "a plan frees what's promised when a group's savings go with the lengths of its blocks" {
  set_time_limit(120s)
  mix = each(Mix.at_least(1000), Mix.under(1000))
  files: List<(Size, Size)> = each([(3, 200), (1000, 4)], [(100, 30), (1000, 30)])
  expect_kept_promises(like_folders(mix, 300, files), each(50, 300), runs: 10)
}

test "a plan frees what's promised when all but the luckiest folders have been read whole" {
  set_time_limit(120s)
  expect_kept_promises(like_folders(:chance(50), 3000, [(block_size, 20)]), 998, runs: 5)
}

type FolderCount = Int where 1 <= it <= 60
type ShortLength = Int where 1 <= it <= 16_384

// Each group has one block, so it's either read whole or only guessed at from its kind. No margin
// for chance can then hide a promise that rests on a guess.
test "if no group is partly read, a plan promises just what was measured" (
  mix: Mix,
  folders: FolderCount,
  short: ShortLength,
  percent: u8,
) {
  drive = like_folders(mix, folders, [(block_size, 1), (short, 1)])
  rows = findings_for(drive, drive.size() * percent / 255).rows
  var measured = 0
  for step in ranking(rows, each(Policy.all)) {
    measured += rows[step.pick.folder].forecast(step.pick.coder).measured
    expect step.at_least == measured
  }
}
