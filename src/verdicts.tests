import ./clusters { Cluster }
import ./coders { Coder, block_size }
import ./made_up {
  Drive, Mix, SmallContents, Sorts, assorted_folders, drawn_like_folders, findings_for,
  like_folders, readable_drive, reports_on, truths_of,
}

// What each folder would really free with its better coder.
fn best_truths(drive: Drive, unreadable_percent: Int = 0) -> List<Int> {
  quick = truths_of(drive, :quick, unreadable_percent)
  thorough = truths_of(drive, :thorough, unreadable_percent)
  List.filled_by(quick.size, i => max(quick[i], thorough[i]))
}

type Use = (Int, Coder, Int)  // a folder, its coder and what that frees

// A slow model of the plan, for a drive whose savings are all known. It takes the largest savings
// first, with the recommended coders, or failing that with each folder's better one.
fn model_plan(drive: Drive, need: Int) -> List<Use>? {
  (quicks, thoroughs) = (truths_of(drive, :quick), truths_of(drive, :thorough))
  for is_second_try in [false, true] {
    var left = List<Use>()
    for i, folder in drive.folders {
      (size, quick, thorough) = (folder.files.sum(file => file.size), quicks[i], thoroughs[i])
      best = max(quick, thorough)
      if best == 0 or (not is_second_try and 20 * best < size) { continue }

      is_thorough = if is_second_try {
        thorough > quick
      } else {
        20 * quick < size or 100 * (thorough - quick) >= 3 * size
      }

      left.push(if is_thorough { (i, :thorough, thorough) } else { (i, :quick, quick) })
    }

    var plan = List<Use>()
    while left.find_min_by(choice => (-choice.2, choice.0)) is some(top) {
      plan.push(left.remove(top))
      if plan.sum(choice => choice.2) >= need { return plan }
    }
  }

  none
}

test "if everything was read, the verdict is the slow model's" (
  contents: SmallContents,
  has_clusters: Bool,
) {
  drive = readable_drive(contents, has_clusters)

  // The needs are on both sides of each point at which the plan changes.
  rows = findings_for(drive, drive.size()).rows
  edges = plans.Policy.all.flat_map(policy => plans.ranking(rows, policy).map(step => step.so_far))
  for need in [1] + edges.flat_map(edge => [edge, edge + 1]) {
    verdict = of(rows, need)
    if model_plan(drive, need) is some(expected) {
      :enough(plan) = verdict else panic("there's a plan")
      expect plan.map(step => (Int(step.pick.folder), step.pick.coder, Int(step.pick.saves)))
        == expected
      for i, step in plan {
        expect step.at_least == step.so_far == expected[..i + 1].sum(choice => choice.2)
      }
    } else {
      expect verdict == :not_enough(best_truths(drive).sum())
    }
  }
}

test "an unknown folder is in no plan, and may free its whole size" {
  var drive = Drive {}
  drive.add(:unreadable, [9000])
  drive.add(:at_least(0), [500])
  rows = findings_for(drive, drive.size()).rows
  expect of(rows, 500) is :enough([step]) and step.pick.folder == 1
  expect of(rows, 501) == :cannot_tell(500, 9500)
  expect of(rows, 9500) == :cannot_tell(500, 9500)
  expect of(rows, 9501) == :not_enough(9500)
  expect of(findings_for(drive, 0).rows, 1) == :cannot_tell(0, 9500)
  expect of([], 1) == :not_enough(0)
}

// The hardest need is just what the drive can free. Blocks that can't be read might free it all.
fn expect_few_wrong_refusals(drive: Drive, thousandths: Int, runs: Size) {
  need = max(best_truths(drive, unreadable_percent: 100).sum(), 1)
  reports = reports_on(drive, thousandths, runs)
  expect 40 * reports.count(found => of(found.rows, need) is :not_enough(_)) <= runs
}

const mixes: List<Mix> = [
  :steady,
  :chance(50),
  :chance(10),
  :chance(2),
  :by_file,
  :either,
  :locked(60),
]

// plans.tests allows a wrong `Enough` as often, which makes 1 in 20.
test "`Not enough` is wrong at most 1 time in 40" {
  set_time_limit(120s)
  (folders, blocks, thousandths, runs) =
    each((1, 4000, 40, 400), (5, 4000, 14, 120), (30, 200, 30, 80), (300, 100, 80, 10))
  drive = like_folders(each(mixes), folders, [(block_size, blocks)])
  expect_few_wrong_refusals(drive, thousandths, runs)
}

test "`Not enough` is seldom wrong in whole clusters, with files of all sizes" {
  set_time_limit(120s)
  (folders, files, thousandths, runs) = each((5, 500, 20, 80), (300, 20, 100, 10))
  drive = assorted_folders(each(mixes), folders, files)
  expect_few_wrong_refusals(Drive { ..drive, cluster: Cluster { size: 4096 } }, thousandths, runs)
}

test "`Not enough` is seldom wrong over thousands of like folders, half of whose files shrink" {
  set_time_limit(120s)
  (folders, length, files, thousandths) = each((1500, 9000, 20, 74), (3000, 18_000, 10, 150))
  drive =
    like_folders(:sorts(Sorts { count: files / 2, first: 99, rest: 0 }), folders, [(length, files)])
  expect_few_wrong_refusals(
    Drive { ..drive, cluster: Cluster { size: 4096 } },
    thousandths,
    runs: 40,
  )
}

test "`Not enough` is seldom wrong on any drive of like folders, wherever the budget runs out" {
  set_time_limit(120s)
  drive = drawn_like_folders(seed: each(0..16), folders: 8000)
  expect_few_wrong_refusals(
    drive,
    each(1400, 2200, 2500, 3300) / drive.folders[0].files.size,
    runs: 2,
  )
}

// Its largest saving is as hard to estimate as any, since each block there saves all or nothing.
fn office_drive() -> Drive {
  var drive = Drive { cluster: Cluster { size: 4096 } }
  drive.add(:steady, List.filled(3000, 900) + List.filled(200, 400_000))
  drive.add(:by_file, List.filled(1200, 200_000) + List.filled(500, 10_000))
  drive.add(:chance(50), List.filled(10, 30_000_000))
  drive.add(:chance(0), List.filled(200, 2_865_000))
  drive.add(:chance(10), List.filled(400, 500_000))
  drive
}

test "the verdict isn't shy" {
  set_time_limit(120s)
  drive = office_drive()
  expect drive.size() / 10_000_000 == 140 and best_truths(drive).sum() / 10_000_000 is 31 | 32

  reports = List.filled_by(200, seed => findings_for(drive, 20_000_000, seed).rows)
  expect reports.count(rows => of(rows, 200_000_000) is :enough(_)) >= 194
  expect reports.count(rows => of(rows, 500_000_000) is :not_enough(_)) >= 194
}
