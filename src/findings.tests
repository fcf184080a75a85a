import random
import ./coders { block_size }
import ./honesty { Line, covers, expect_honest_ranges, possible_truths }
import ./inventory { File }
import ./made_up {
  Drive, Mix, Sorts, assorted_folders, drawn_like_folders, findings_for, like_folders, reports_on,
  truths_of,
}

test recommend {
  1000, 0, 0     => none
  1000, 49, 49   => none
  1000, 49, 50   => :thorough
  1000, 50, 50   => :quick
  1000, 600, 629 => :quick
  1000, 600, 630 => :thorough
  1000, 600, 10  => :quick
}

const readable_mixes: List<Mix> = [:steady, :chance(50), :chance(10), :by_file]

test "a budget that covers everything gives the exact savings" {
  drive = assorted_folders(each(readable_mixes), 5, 20)
  found = findings_for(drive, drive.size())
  truths = truths_of(drive)
  for (row, truth) in List.filled_by(5, i => (found.rows[i], truths[i]))
      + [(found.total, truths.sum())] {
    expect row.outlook()?.thorough == Estimate { low: truth, likely: truth, high: truth }
  }
}

test "a folder with no samples is unknown, and isn't in the total" {
  var drive = Drive {}
  drive.add(:steady, [10 * block_size])
  drive.add(:steady, [block_size])
  drive.add(:steady, [0])
  drive.add(:unreadable, [20 * block_size])

  found = findings_for(drive, 2 * block_size)
  expect found.rows.map(row => row.outlook() is none) == [false, true, true, true]
  (total, known) = (found.total, found.rows[0])
  expect (total.size, total.sampled, total.outlook())
    == (known.size, known.sampled, known.outlook())
  expect findings_for(drive, 0).total.outlook() is none
}

// Each row's estimate is rounded to a byte by itself.
test "the total's estimate is the sum of the rows'" (mixes: List<Mix>, percent: u8, seed: u32) {
  var drive = Drive {}
  for i, mix in mixes { drive.add(mix, [300, 5000 + i, 9 * block_size + 20_000]) }

  found = findings_for(drive, drive.size() * percent / 250, seed)
  quick = found.rows.sum(row => row.outlook()?.quick.likely else 0)
  thorough = found.rows.sum(row => row.outlook()?.thorough.likely else 0)
  expect ((found.total.outlook()?.quick.likely else 0) - quick).abs() <= mixes.size
  expect ((found.total.outlook()?.thorough.likely else 0) - thorough).abs() <= mixes.size
}

test "a group with no samples is guessed from its own kind" {
  var drive = Drive {}
  drive.folders = [
    Folder {
      path: ".",
      files: [("a.txt", block_size), ("b.txt", 1000), ("c.jpg", 2000)].map(((path, size)) => File {
        path,
        size,
      }),
    },
  ]

  var run = Survey.new(drive.folders, block_size, 1)
  for request in run.next_round() {
    run.record(request, Savings { size: block_size, quick: 16_384, thorough: 32_768 })
  }

  outlook = of(drive.folders, run, clusters.one_byte).total.outlook()
  expect outlook?.quick == Estimate { low: 16_384, likely: 16_634, high: 19_384 }
  expect outlook?.thorough == Estimate { low: 32_768, likely: 33_268, high: 35_768 }
}

test "a group with no samples is guessed to save nothing if its blocks fit in one cluster" {
  (receipt, guess) = each((4096, 0), (4097, 2049))
  var drive = Drive {}
  drive.add(:steady, [block_size, receipt])
  var run = Survey.new(drive.folders, block_size, 1)
  for request in run.next_round() {
    run.record(request, Savings { size: block_size, quick: 32_768, thorough: 32_768 })
  }

  outlook = of(drive.folders, run, Cluster { size: 4096 }).total.outlook()
  expect outlook?.quick == Estimate { low: 32_768, likely: 32_768 + guess, high: 32_768 + receipt }
}

// Surveys the drive many times. Each coder's ranges have to hold 19 times in 20, both in the rows
// and in the total, whichever of these percentages the unreadable blocks would save.
fn expect_honest_table(
  drive: Drive,
  thousandths: Int,
  unreadable_percents: [Int],
  runs: Size = 200,
) {
  var rows = List<Line>(), totals = List<Line>()
  for found in reports_on(drive, thousandths, runs) {
    var known = List<Size>()
    for i, row in found.rows {
      if not row.is_known() { continue }
      known.push(i)
      rows.push(Line { row, folders: [i] })
    }

    totals.push(Line { row: found.total, folders: known })
  }

  truths = possible_truths(drive, unreadable_percents)
  expect_honest_ranges(rows, truths)
  expect_honest_ranges(totals, truths)
}

test "the ranges hold the truth at least 19 times in 20" {
  set_time_limit(120s)
  (folders, files, thousandths) = each((1, 2000, 20), (1, 200, 300), (20, 100, 50), (300, 20, 200))
  expect_honest_table(assorted_folders(each(readable_mixes), folders, files), thousandths, [0])
}

test "the ranges hold the truth in whole clusters too" {
  set_time_limit(120s)
  (folders, files, thousandths) = each((1, 2000, 20), (20, 100, 50), (300, 20, 200))
  drive = assorted_folders(each(readable_mixes), folders, files)
  cluster = Cluster { size: each(4096, 32_768) }
  expect_honest_table(Drive { ..drive, cluster }, thousandths, [0], runs: 100)
}

test "the ranges hold when some files can't be read, whatever those would save" {
  set_time_limit(120s)
  (folders, files, thousandths) = each((1, 2000, 20), (1, 200, 300), (20, 100, 50), (300, 20, 200))
  expect_honest_table(assorted_folders(:locked(33), folders, files), thousandths, [0, 100])
}

// Chance errors nearly vanish over this many groups, and what's left is the lean of the sampling.
test "the total's range holds over thousands of folders with rare odd blocks" {
  set_time_limit(120s)
  drive = assorted_folders(:chance(10), 4000, 50)
  found = findings_for(drive, drive.size() * each(150, 400) / 1000, seed: each(0..3))
  expect covers(found.total, :thorough, truths_of(drive).sum())
}

test "the total holds over thousands of like folders, whose files all have one length" {
  set_time_limit(120s)
  (folders, files, sorts, cluster, thousandths) = each(
    (1500, (9000, 20), Sorts { count: 10, first: 99, rest: 0 }, 4096, 70),
    (3000, (18_000, 10), Sorts { count: 5, first: 99, rest: 0 }, 4096, 150),
    (8700, (1000, 20), Sorts { count: 3, first: 0, rest: 10, wobble: 3 }, 1, 110),
  )

  drive = like_folders(:sorts(sorts), folders, [files])
  expect_honest_table(
    Drive { ..drive, cluster: Cluster { size: cluster } },
    thousandths,
    [0],
    runs: 20,
  )
}

// The budget runs out when only some of the folders have had their second, third or fourth sample.
test "the total holds on any drive of like folders, wherever the budget runs out" {
  set_time_limit(120s)
  drive = drawn_like_folders(seed: each(0..16), folders: 8000)
  thousandths = 10 * (each(140, 220, 250, 330) / drive.folders[0].files.size)
  expect_honest_table(drive, thousandths, [0], runs: 2)
}

test "the total holds when each folder has many thumbnails and a dump that shrinks" {
  drive = like_folders(:at_least(block_size), 500, [(17_000, 8), (2 * block_size, 1)])
  expect_honest_table(drive, 100, [0], runs: 20)
}

test "a range allows for a few long logs among many short ones" {
  expect_honest_table(like_folders(:at_least(1000), 1, [(3, 20_000), (1000, 20)]), 30, [0])
}

test "the ranges hold when nearly everything was read" {
  set_time_limit(120s)
  half_locked = Mix.sorts(Sorts { count: 200, first: none, rest: 5, wobble: 255 })
  (drive, thousandths) = each(
    (like_folders(:sorts(Sorts { count: 1, first: 100, rest: 0 }), 1, [(1000, 100)]), 920),
    (like_folders(:at_least(1000), 20, [(30, 2), (1000, 1)]), 960),
    (like_folders(half_locked, 1, [(1000, 400)]), 900),
  )

  expect_honest_table(drive, thousandths, [0], runs: 1000)
}

test "the last of the budget isn't spent on just the short blocks" {
  expect_honest_table(like_folders(:at_least(1000), 2000, [(3, 50), (1000, 1)]), 20, [0], runs: 20)
}

// Each pair of lengths is in one size band, so the long and the short blocks share a group. One
// folder shows a range that's too narrow, and many show a lean, which doesn't cancel between them.
test "the ranges hold however a group's savings go with the lengths of its blocks" {
  set_time_limit(120s)
  (short, long) = each((3, 1000), (100, 1000), (17_000, block_size))
  one_in = each(2, 10, 100)
  mix = each(Mix.at_least(long), Mix.under(long))
  (folders, files, thousandths, runs) =
    each((1, 5000, 30, 100), (1000, 10, 30, 20), (1000, 10, 150, 20), (1500, 50, 400, 3))

  var rng = random.new(1), drive = Drive {}
  for _ in 0..folders {
    drive.add(mix, List.filled_by(files, _ => if rng.below(one_in) == 0 { long } else { short }))
  }

  expect_honest_table(drive, thousandths, [0], runs)
}

test "the total holds when many folders get one try, and some files can't be read" {
  expect_honest_table(like_folders(:locked(33), 3000, [(block_size, 10)]), 60, [0, 100], runs: 20)
}

test "the ranges hold however many files can't be read, and however few tries a folder gets" {
  set_time_limit(120s)
  mix = Mix.locked(each(5, 30, 60, 90))
  files: List<(Size, Size)> = each([(block_size, 10)], [(block_size, 5), (10_000, 10), (500, 5)])
  expect_honest_table(like_folders(mix, 2000, files), each(50, 120, 250, 500), [0, 100], runs: 5)
}

test "the total holds when some folders are unknown, and the others hide what can't be read" {
  set_time_limit(120s)
  (folders, locked, open, thousandths) = each(
    (200, (9000, 9), (9000, 1), 720),
    (20_000, (block_size, 2), (block_size, 7), 230),
    (10_000, (30, 18), (100, 1), 140),
  )

  mix = Mix.sorts(Sorts { count: locked.1, first: none, rest: 0 })
  expect_honest_table(like_folders(mix, folders, [locked, open]), thousandths, [0, 100], runs: 10)
}

test "the total holds on any drive of like folders with locked files, at any budget" {
  set_time_limit(120s)
  var rng = random.new(each(0..24))
  [locked, open] = List.filled_by(2, _ => (rng.between(30, 1000), rng.between(1, 9))) else never
  mix = Mix.sorts(Sorts { count: locked.1, first: none, rest: 50 * rng.below(3) })
  expect_honest_table(
    like_folders(mix, 5000, [locked, open]),
    each(150, 350, 700),
    [0, 100],
    runs: 2,
  )
}

test "folders that can't be read widen the total by no more than one of its samples' worth" {
  var drive = like_folders(:unreadable, 300, [(block_size, 100)])
  drive.add(:steady, [10_000 * block_size])
  found = findings_for(drive, 1000 * block_size)
  (some(row), some(total)) =
    (found.rows[300].outlook(), found.total.outlook()) else panic("no samples")
  one_sample = (found.total.size - found.total.sampled) * block_size / found.total.sampled
  expect (row.thorough.low - total.thorough.low - one_sample).abs() <= 1
  expect (total.thorough.high - row.thorough.high - one_sample).abs() <= 1
}
