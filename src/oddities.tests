// Changes what the disk says of its regular files.

import system
import unix { FileInfo, Metadata }

pub type Oddity =
  | same_inodes          // as files on different disks may have
  | vanishes(size: Int)  // the file of this size is gone when it's looked at
  | turns_to_link(size: Int)
  | is_huge(size: Int, length: Int)
  | takes(blocks: Map<Int, Int>)  // a file of each size takes that many blocks of 512 bytes

pub Oddity is FileInfo {
  fn stat(self, at: system.At, follow: Bool) -> FileInfo.stat {
    found = FileInfo.stat(at, follow)
    :ok(file) = found else return found
    if file.kind != :file { return found }
    match self {
      :same_inodes => :ok(Metadata { ..file, inode: 7 })
      :vanishes(size) if file.size == size => :failed(:missing)
      :turns_to_link(size) if file.size == size => :ok(Metadata { ..file, kind: :link })
      :is_huge(size, length) if file.size == size => :ok(Metadata { ..file, size: length })
      :takes(by_size) if by_size.get(file.size) is some(blocks) => :ok(Metadata { ..file, blocks })
      else => found
    }
  }

  forward stat_of,
    id_of,
    open_parent,
    read_folder,
    read_names,
    read_link_in,
    disk_space,
    get_attribute,
    read_attributes,
    check_access,
    has_writer_in,
    real_path_of,
    take_cause,
    forget_causes,
    are_new_files_private
}
