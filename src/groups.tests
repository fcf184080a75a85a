type FileSize = Int where 0 <= it <= 400_000

fn folder_of(files: [(Str, Size)]) -> Folder {
  Folder { path: ".", files: files.map(((path, size)) => File { path, size }) }
}

test "blocks are grouped by folder, kind and size" {
  folders = [
    folder_of([("a.txt", 65536 + 10), ("b.md", 20_000), ("c.jpg", 30_000), ("empty", 0)]),
    folder_of([("d.txt", 3 * 65536)]),
  ]

  expect of(folders).map(group => (group.folder, group.kind, group.size, group.block_count))
    == [(0, :text, 85_536, 2), (0, :text, 10, 1), (0, :photo, 30_000, 1), (1, :text, 196_608, 3)]
  expect of(folders).map(group => group.longest) == [65_536, 10, 30_000, 65_536]
}

test size_band {
  1024   => 0
  1025   => 1
  4096   => 1
  4097   => 2
  16_384 => 2
  16_385 => 3
}

test "drawing everything gives each block once" (files: List<(Bool, FileSize)>, seed: u32) {
  folder = folder_of(files.map(((is_text, size)) => (if is_text { "a.txt" } else { "a" }, size)))
  var expected = List<(Int, Int, Int)>()
  for i, file in folder.files {
    for at in 0..file.size by 65536 { expected.push((i, at, min(file.size - at, 65536))) }
  }

  var rng = random.new(seed), drawn = List<(Int, Int, Int)>(), groups = of([folder])
  for edit group in groups {
    while group.draw(edit rng) is some(block) { drawn.push((block.file, block.at, block.size)) }
  }

  expect drawn.sorted() == expected
}

test "every order of equal blocks is as likely as another" {
  var rng = random.new(1), seen = Map<List<Size?>, Int>()
  for _ in 0..4800 {
    var groups = of([folder_of([("a", 4 * 65536)])])
    seen.increment(List.filled_by(4, _ => groups[0].draw(edit rng)?.at))
  }

  expect seen.size == 24 and seen.all((_, count) => 150 < count < 250)
}

test "a group's first draw goes by size, and its second by even chances" {
  folder = folder_of([("a", 2 * 65536), ("b", 16_385), ("c", 65536 + 32_768)])
  var rng = random.new(1), firsts = Map<(Int, Int), Int>(), seconds = Map<(Int, Int), Int>()
  for _ in 0..15_000 {
    var groups = of([folder])
    first = groups[0].draw(edit rng) else panic("the group has five blocks")
    second = groups[0].draw(edit rng) else panic("the group has five blocks")
    firsts.increment((first.file, first.at))
    if (first.file, first.at) == (0, 0) { seconds.increment((second.file, second.at)) }
  }

  expect firsts.map((place, count) => (place, (count + 125) / 250 * 250)).sorted()
    == [((0, 0), 4000), ((0, 65536), 4000), ((1, 0), 1000), ((2, 0), 4000), ((2, 65536), 2000)]
  expect seconds.size == 4 and seconds.all((_, count) => 900 < count < 1100)
}

test "a huge file costs no memory until it's drawn from" {
  var rng = random.new(1), groups = of([folder_of([("disk.img", 1 << 56)])])
  expect groups[0].block_count == 1 << 40
  expect groups[0].draw(edit rng)?.size == 65536
}
