import ./clusters { Cluster }
import ./coders { Coder, block_size }
import ./honesty { Line, covers, expect_honest_ranges, possible_truths }
import ./luck { range_of }
import ./made_up {
  Drive, Mix, SmallContents, Sorts, assorted_folders, drawn_like_folders, findings_for,
  like_folders, readable_drive, reports_on, truths_of,
}

fn Shortlist.folders(self) -> List<Int> { @shown.map(entry => Int(entry.folder)) }

test "unknown folders come after those that save nothing, and are summed up apart" {
  var drive = Drive {}
  drive.add(:unreadable, [9000])
  drive.add(:chance(0), [700])
  drive.add(:steady, [0])
  drive.add(:chance(100), [500])
  found = findings_for(drive, drive.size())
  expect of(found, 9).folders() == [3, 1, 0, 2]

  Shortlist { known, unknown, .. } = of(found, 1)
  expect known.folders == [1] and known.row.size == 700
  expect unknown.folders == [0, 2] and unknown.row.size == 9000 and unknown.row.outlook() is none
}

test "the cut folders get one coder for them all" {
  var drive = Drive {}
  drive.add(:chance(100), [9000])
  drive.add(:chance(100), [1000])
  (photos, coder) = each((0, some(Coder.thorough)), (9000, some(Coder.quick)), (20_000, none))
  drive.add(:chance(0), [photos])
  expect of(findings_for(drive, drive.size()), 1).known.row.outlook()?.coder == coder
}

type FewFolders = Int where 1 <= it <= 9

test "if everything was read, the list has the largest savings in order, and adds up to the total" (
  contents: SmallContents,
  count: FewFolders,
  has_clusters: Bool,
) {
  drive = readable_drive(contents, has_clusters)
  (quick, thorough) = (truths_of(drive, :quick), truths_of(drive, :thorough))
  has_bytes = drive.folders.map(folder => folder.files.any(file => file.size > 0))
  var left = List.filled_by(contents.size, i => Int(i)), expected = List<Int>()
  while expected.size < count
      and left.find_max_by(i => (has_bytes[i], max(quick[i], thorough[i]), -i)) is some(best) {
    expected.push(left.remove(best))
  }

  found = findings_for(drive, drive.size())
  list = of(found, count)
  expect list.folders() == expected
  expect (list.known.folders + list.unknown.folders).map(i => Int(i)).sorted() == left

  lines = list.shown.map(entry => entry.row) + [list.known.row, list.unknown.row]
  expect lines.sum(row => row.size) == found.total.size
  expect lines.sum(row => row.sampled) == found.total.sampled
  expect lines.sum(row => row.outlook()?.quick.likely else 0) == quick.sum()
  expect lines.sum(row => row.outlook()?.thorough.likely else 0) == thorough.sum()
}

// Surveys the drive many times. At each count, each coder's ranges have to hold 19 times in 20, at
// each place by itself and for the other folders, whatever unreadable blocks would save.
fn expect_honest_top(drive: Drive, thousandths: Int, counts: [Int], runs: Size) {
  reports = reports_on(drive, thousandths, runs)
  truths = possible_truths(drive, unreadable_percents: [0, 100])
  for count in counts {
    lists = reports.map(found => of(found, count))
    for place in 0..lists[0].shown.size {
      known = lists.map(list => list.shown[place]).filter(entry => entry.row.is_known())
      expect_honest_ranges(
        known.map(entry => Line { row: entry.row, folders: [entry.folder] }),
        truths,
      )
    }

    others = lists.map(list => Line { row: list.known.row, folders: list.known.folders })
    expect_honest_ranges(others.filter(line => line.folders.size > 0), truths)
  }
}

const mixes: List<Mix> = [
  :chance(50),
  :chance(10),
  :chance(2),
  :chance(90),
  :by_file,
  :either,
  :locked(60),
]

test "--top's ranges hold 19 times in 20 when only luck ranks the folders" {
  set_time_limit(120s)
  (folders, blocks, thousandths, runs) =
    each((5, 2000, 20, 100), (30, 200, 300, 40), (300, 100, 80, 20), (1200, 30, 40, 20))
  drive = like_folders(each(mixes), folders, [(block_size, blocks)])
  counts = [1, min(10, folders / 2), folders / 2, folders - 1, folders]
  expect_honest_top(drive, thousandths, counts, runs)
}

test "--top's ranges hold on any drive of like folders, however much of it is read" {
  set_time_limit(120s)
  drive = drawn_like_folders(seed: each(0..16), folders: 60)
  expect_honest_top(drive, each(300, 700, 980), [1, 30, 59, 60], runs: 100)
}

test "--top's ranges hold in whole clusters, with files of all sizes" {
  set_time_limit(120s)
  drive = Drive { ..assorted_folders(each(mixes), 300, 20), cluster: Cluster { size: 4096 } }
  expect_honest_top(drive, 200, [1, 10, 150, 299, 300], runs: 20)
}

test "--top's ranges hold for a close race below some clear winners and above many small folders" {
  set_time_limit(120s)
  mix = each(mixes)
  var drive = like_folders(mix, 40, [(block_size, 150)])
  for _ in 0..10 { drive.add(:chance(100), [1500 * block_size]) }
  for _ in 0..500 { drive.add(mix, [2000]) }
  expect_honest_top(drive, 150, [11, 30, 49, 550], runs: 40)
}

test "--top's ranges hold when all but the unluckiest folders have been read whole" {
  set_time_limit(120s)
  (folders, count, files) = each((60, 5, 20), (300, 10, 40))
  drive = like_folders(:sorts(Sorts { count, first: 100, rest: 0 }), folders, [(9000, files)])
  expect_honest_top(drive, 990, [folders - 1, folders], runs: 200)
}

test "--top's first line holds 19 times in 20 among like disk images, whether or not any is cut" {
  drive = like_folders(:sorts(Sorts { count: 80, first: 0, rest: 99 }), 20, [(block_size, 400)])
  truth = truths_of(drive)[0]
  count = each(10, 20)
  firsts = reports_on(drive, thousandths: 100, runs: 200).map(found => of(found, count).shown[0])
  expect firsts.count(first => not covers(first.row, :thorough, truth)) <= 10
}

test "a clear winner keeps its ranges, whether or not any folder is cut" {
  var drive = like_folders(:chance(50), 100, [(block_size, 100)])
  drive.add(:chance(50), [5000 * block_size])
  found = findings_for(drive, drive.size() / 10, seed: each(0..5))
  [winner, lucky, ..] = of(found, each(2, 101)).shown else panic("there are two")
  expect winner.folder == 100 and winner.row.outlook() == found.rows[100].outlook()
  expect range_of(lucky.row).low < range_of(found.rows[lucky.folder]).low
}

test "the other folders' range is still of use" {
  drive = like_folders(:chance(50), 1200, [(block_size, 30)])
  others = of(findings_for(drive, drive.size() / 25, seed: each(0..5)), 10).known.row
  expect 4 * (range_of(others).high - range_of(others).low) < others.size
}
