import file_details
import system { FakeDisk }
import unix { FileInfo }
import ./contents { zeros }
import ./oddities { Oddity }

fn office_disk() -> FakeDisk {
  var disk = FakeDisk.new()
  for (path, size) in [
    ("top", 1),
    ("a/one", 2),
    ("a/b/c/two", 3),
    ("a/b/c/none", 0),
    ("z/y/x", 4),
  ] {
    disk.files["drive/{path}"] = zeros(size)
  }

  disk
}

with Fs, Disk, FileInfo, FileControl = office_disk()

fn listed(depth: Size? = none, with_sparse: Bool = false) -> Inventory {
  list(io.Folder.open_to_read("drive"), depth, with_sparse)
}

fn Inventory.outline(self) -> Text {
  @folders.map(folder => "{folder.path}={folder.files.sum(file => file.size)}").join(" ")
}

test "each file is in its own folder, and a folder of folders is left out" {
  io.make_folders("drive/empty")
  inventory = listed()
  expect inventory.outline() == ".=1 a=2 a/b/c=3 empty=0 z/y=4"
  expect inventory.size == 10 and inventory.problems == []
  expect inventory.folders[2].files
    == [File { path: "a/b/c/none", size: 0 }, File { path: "a/b/c/two", size: 3 }]
}

test "hidden files and folders are counted" {
  Fs.files["drive/.hidden"] = zeros(10)
  Fs.files["drive/.git/config"] = zeros(20)
  expect listed().outline() == ".=11 .git=20 a=2 a/b/c=3 z/y=4"
}

test "deeper folders are counted with the one above" {
  expect listed(depth: 0).outline() == ".=10"
  expect listed(depth: 1).outline() == ".=1 a=5 z=4"
  expect listed(depth: 2).outline() == ".=1 a=2 a/b=3 z/y=4"
  expect listed(depth: 9).outline() == listed().outline()
}

test "links and pipes add nothing" {
  file_details.make_symlink("a", "drive/to_folder")
  file_details.make_symlink("top", "drive/to_file")
  file_details.make_hard_link("drive/a/one", "drive/z/y/again")
  file_details.make_pipe("drive/pipe", 0o600)
  expect listed().outline() == ".=1 a=2 a/b/c=3 z/y=4"
}

test "files on different disks are both counted, even with one inode number" {
  Fs.files["disks/first/file"] = zeros(5)
  Fs.files["disks/second/file"] = zeros(6)
  Fs.mount("disks/second/file")
  file_details.make_hard_link("disks/first/file", "disks/first/same")
  with FileInfo = Oddity.same_inodes {
    expect list(io.Folder.open_to_read("disks"), none, with_sparse: false).outline()
      == "first=5 second=6"
  }
}

test "files that have one name each are all counted, whatever their inode numbers" {
  with FileInfo = Oddity.same_inodes { expect listed().outline() == ".=1 a=2 a/b/c=3 z/y=4" }
}

test "a file that goes while its folder is listed is left out, and is no problem" {
  with FileInfo = each(Oddity.vanishes(3), Oddity.turns_to_link(3)) {
    inventory = listed()
    expect inventory.outline() == ".=1 a=2 a/b/c=0 z/y=4"
    expect inventory.problems == [] and not inventory.is_partial()
  }
}

test is_sparse {
  0, 0                   => false
  1, 4096                => false
  999_999, 0             => false
  1_000_000, 0           => true
  1_004_095, 4096        => false
  1_004_096, 4096        => true
  19_999_999, 18_000_000 => false
  20_000_000, 18_000_000 => true
  20_000_000, 30_000_000 => false
  107_374_182_400, 0     => true
}

test "a sparse file is no problem, however long it is" {
  Fs.files["drive/z/again"] = zeros(4)
  with FileInfo = Oddity.is_huge(4, Int.max_value()) {
    inventory = listed()
    expect inventory.outline() == ".=1 a=2 a/b/c=3 z/y=0"
    expect inventory.size == 6 and inventory.problems == [] and not inventory.is_partial()
    expect inventory.sparse.count == 2 and inventory.sparse.length == 2 * i128(Int.max_value())
  }
}

test "a file that's too large to add up is a problem, and the rest go on" {
  with FileInfo = Oddity.is_huge(4, 1 << 56) {
    inventory = listed(with_sparse: true)
    expect inventory.outline() == ".=1 a=2 a/b/c=3 z/y=0"
    expect inventory.problems == [io.Error { path: "z/y/x", reason: :too_large }]
    expect inventory.folders.map(folder => folder.is_partial) == [false, false, false, true]
  }
}

test "a folder that can't be listed is a problem, and the rest go on" {
  file_details.chmod("drive/a", 0)
  inventory = listed()
  expect inventory.outline() == ".=1 a=0 z/y=4"
  expect inventory.problems == [io.Error { path: "a", reason: :denied }]
  expect inventory.folders.map(folder => folder.is_partial) == [false, true, false]
}

test "a folder of folders keeps its row if a file in it can't be listed" {
  Fs.files["drive/z/secret"] = zeros(9)
  Fs.denied = ["drive/z/secret"]
  inventory = listed()
  expect inventory.outline() == ".=1 a=2 a/b/c=3 z=0 z/y=4"
  expect inventory.folders.map(folder => folder.is_partial) == [false, false, false, true, false]
}

test "a problem marks the row that would have had its files" {
  file_details.chmod("drive/a/b/c", 0)
  depth = each(0..5)
  partial = listed(Size(depth)).folders.filter(folder => folder.is_partial)
  expect partial.map(folder => folder.path) == [[".", "a", "a/b", "a/b/c", "a/b/c"][depth]]
}
