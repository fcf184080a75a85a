import file_details
import system { FakeDisk }
import unix { FileInfo, Metadata }
import ./contents { zeros }

fn office_disk() -> FakeDisk {
  var disk = FakeDisk.new()
  for (path, size) in [
    ("top", 1),
    ("a/one", 2),
    ("a/b/c/two", 3),
    ("a/b/c/none", 0),
    ("z/y/x", 4),
  ] {
    disk.files["drive/{path}"] = zeros(size)
  }

  disk
}

with Fs, Disk, FileInfo, FileControl = office_disk()

fn listed(depth: Size? = none) -> Inventory { list(io.Folder.open_to_read("drive"), depth) }

fn Inventory.outline(self) -> Text {
  @folders.map(folder => "{folder.path}={folder.files.sum(file => file.size)}").join(" ")
}

test "each file is in its own folder, and a folder of folders is left out" {
  io.make_folders("drive/empty")
  inventory = listed()
  expect inventory.outline() == ".=1 a=2 a/b/c=3 empty=0 z/y=4"
  expect inventory.size == 10 and inventory.problems == []
  expect inventory.folders[2].files
    == [File { path: "a/b/c/none", size: 0 }, File { path: "a/b/c/two", size: 3 }]
}

test "deeper folders are counted with the one above" {
  expect listed(depth: 0).outline() == ".=10"
  expect listed(depth: 1).outline() == ".=1 a=5 z=4"
  expect listed(depth: 2).outline() == ".=1 a=2 a/b=3 z/y=4"
  expect listed(depth: 9).outline() == listed().outline()
}

test "links and pipes add nothing" {
  file_details.make_symlink("a", "drive/to_folder")
  file_details.make_symlink("top", "drive/to_file")
  file_details.make_hard_link("drive/a/one", "drive/z/y/again")
  file_details.make_pipe("drive/pipe", 0o600)
  expect listed().outline() == ".=1 a=2 a/b/c=3 z/y=4"
}

// Gives every file the same inode number, as files on different disks may have.
type SameInodes {}

SameInodes is FileInfo {
  fn stat(self, at: system.At, follow: Bool) -> FileInfo.stat {
    found = FileInfo.stat(at, follow)
    if found is :ok(file) and file.kind == :file {
      :ok(Metadata { ..file, inode: 7 })
    } else {
      found
    }
  }

  forward stat_of,
    id_of,
    open_parent,
    read_folder,
    read_names,
    read_link_in,
    disk_space,
    get_attribute,
    read_attributes,
    check_access,
    has_writer_in,
    real_path_of,
    take_cause,
    forget_causes,
    are_new_files_private
}

test "files on different disks are both counted, even with one inode number" {
  Fs.files["disks/first/file"] = zeros(5)
  Fs.files["disks/second/file"] = zeros(6)
  Fs.mount("disks/second/file")
  file_details.make_hard_link("disks/first/file", "disks/first/same")
  with FileInfo = SameInodes {} {
    expect list(io.Folder.open_to_read("disks"), none).outline() == "first=5 second=6"
  }
}

test "a folder that can't be listed is a problem, and the rest go on" {
  file_details.chmod("drive/a", 0)
  inventory = listed()
  expect inventory.outline() == ".=1 a=0 z/y=4"
  expect inventory.problems == [io.Error { path: "a", reason: :denied }]
  expect inventory.folders.map(folder => folder.is_partial) == [false, true, false]
}

test "a problem marks the row that would have had its files" {
  file_details.chmod("drive/a/b/c", 0)
  depth = each(0..5)
  partial = listed(Size(depth)).folders.filter(folder => folder.is_partial)
  expect partial.map(folder => folder.path) == [[".", "a", "a/b", "a/b/c", "a/b/c"][depth]]
}
