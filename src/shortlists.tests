import ./clusters { Cluster }
import ./coders { Coder }
import ./made_up { Drive, Mix, findings_for, truths_of }

fn Shortlist.folders(self) -> List<Int> { @shown.map(entry => Int(entry.folder)) }

test "unknown folders come after those that save nothing, and are summed up apart" {
  var drive = Drive {}
  drive.add(:unreadable, [9000])
  drive.add(:chance(0), [700])
  drive.add(:steady, [0])
  drive.add(:chance(100), [500])
  found = findings_for(drive, drive.size())
  expect of(found, 9).folders() == [3, 1, 0, 2]

  Shortlist { known, unknown, .. } = of(found, 1)
  expect known.folders == [1] and known.row.size == 700
  expect unknown.folders == [0, 2] and unknown.row.size == 9000 and unknown.row.outlook is none
}

test "the cut folders get one coder for them all" {
  var drive = Drive {}
  drive.add(:chance(100), [9000])
  drive.add(:chance(100), [1000])
  (photos, coder) = each((0, some(Coder.thorough)), (9000, some(Coder.quick)), (20_000, none))
  drive.add(:chance(0), [photos])
  expect of(findings_for(drive, drive.size()), 1).known.row.outlook?.coder == coder
}

// There are few lengths, so that folders often tie.
type Length = Int where it is 0 | 100 | 5000 | 20_000 | 200_000
type Contents = List<(Mix, List<Length>)> where it.size <= 8
type Count = Int where 1 <= it <= 9

test "if everything was read, the list is the plain rule's, and adds up to the total" (
  contents: Contents,
  count: Count,
  has_clusters: Bool,
) {
  var drive = Drive { cluster: Cluster { size: if has_clusters { 4096 } else { 1 } } }
  for (mix, sizes) in contents {
    readable: Mix = if mix is :patchy | :locked(_) | :unreadable { :either } else { mix }
    drive.add(readable, sizes.map(size => Size(size)))
  }

  (quick, thorough) = (truths_of(drive, :quick), truths_of(drive, :thorough))
  has_bytes = drive.folders.map(folder => folder.files.any(file => file.size > 0))
  var left = List.filled_by(contents.size, i => Int(i)), expected = List<Int>()
  while expected.size < count
      and left.find_max_by(i => (has_bytes[i], max(quick[i], thorough[i]), -i)) is some(best) {
    expected.push(left.remove(best))
  }

  found = findings_for(drive, drive.size())
  list = of(found, count)
  expect list.folders() == expected
  expect (list.known.folders + list.unknown.folders).map(i => Int(i)).sorted() == left

  lines = list.shown.map(entry => entry.row) + [list.known.row, list.unknown.row]
  expect lines.sum(row => row.size) == found.total.size
  expect lines.sum(row => row.sampled) == found.total.sampled
  expect lines.sum(row => row.outlook?.quick.likely else 0) == quick.sum()
  expect lines.sum(row => row.outlook?.thorough.likely else 0) == thorough.sum()
}
