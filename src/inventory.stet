// Lists a drive's folders and files, without reading any file.

import file_trees { WalkEntry }
import io
import system

// The unit in which the system counts the space that a file takes.
const space_unit = 512

// A sparse file takes at least this many bytes less than its length.
const least_holes = 1_000_000

// Paths start at the top of the drive, and the top's own is ".".
pub data File { path: Text, size: Size }

pub data Folder {
  path: Text,
  files: List<File> = [],
  is_partial: Bool = false,  // whether something in it couldn't be listed
}

pub spec fn Folder.size(self) -> Int { @files.sum(file => file.size) }

pub spec fn size_of(folders: [Folder]) -> Int { folders.sum(folder => folder.size()) }

// The sparse files that were left out. A single one can be as long as the largest Int.
pub data Sparse { count: Size = 0, length: i128 = 0, space: i128 = 0 }

pub data Inventory {
  folders: List<Folder>,
  size: Size,
  problems: List<io.Error>,  // for what couldn't be listed, and so is left out
  sparse: Sparse = Sparse {},
}

pub fn Inventory.is_partial(self) -> Bool { @folders.any(folder => folder.is_partial) }

// Lists the regular files, and follows no link. The files of a folder that's more than `depth`
// levels down are counted with the folder above it at that level. Sparse files are only added
// up, unless `with_sparse` has them listed like the others.
pub fn list(drive: io.Folder, depth: Size?, with_sparse: Bool) -> Inventory {
  // So a budget of 100% covers every file that's listed.
  claim if succeeds { result.size == size_of(result.folders) }

  // Whatever can't be listed leaves a partial folder, so the total isn't called exact.
  claim if succeeds { result.is_partial() == not result.problems.is_empty() }

  claim if succeeds and with_sparse { result.sparse.count == 0 }

  var listing = Listing { depth, with_sparse }
  listing.add_folder(".")
  file_trees.walk_in(drive, entry => {
    path = system.decode_file_name(entry.relative_path)
    listing.visit(entry, path) catch e { listing.add_problem(path, e) }
    :enter
  })

  listing.finish()
}

type Listing {
  depth: Size?,
  with_sparse: Bool,
  folders: Map<Text, Folder> = Map(),
  hard_links: Set<(Int, Int)> = Set(),  // the devices and inodes of files that have several names
  size: Size = 0,
  problems: List<io.Error> = [],
  sparse: Sparse = Sparse {},
}
  claim @size == size_of(@folders.values())
  claim @folders.values().any(folder => folder.is_partial) == not @problems.is_empty()

fn Listing.visit(edit self, entry: WalkEntry, path: Str) {
  match entry.event {
    :failed(reason) => fail file_trees.error_at(entry, reason)
    :found(:folder) => @add_folder(path)
    :found(:file) => @add_file(entry, path)
    else => {}
  }
}

fn Listing.add_folder(edit self, path: Str) {
  shown = cut_to_depth(path, @depth)
  if not @folders.has(shown) { @folders[shown] = Folder { path: shown } }
}

fn Listing.add_file(edit self, entry: WalkEntry, path: Str) {
  // Unless it's asked for, a sparse file is in no folder and is no problem. It's added to the
  // sparse ones under the first of its names, and no other file is.
  claim if last file_trees.metadata_of returned some(file)
      and file.kind == :file
      and not (old @hard_links).has((file.device, file.inode))
      and not (old @with_sparse)
      and is_sparse(file.size, 512 * file.blocks) {
    succeeds
      and identical(@folders, old @folders)
      and @sparse.count == old @sparse.count + 1
      and @sparse.length == old @sparse.length + file.size
      and @sparse.space == old @sparse.space + 512 * file.blocks
  } else {
    @sparse == old @sparse
  }

  // No file that's counted unasked promises 1 MB, and a tenth of itself, that isn't on the disk.
  claim if @size != old @size and not (old @with_sparse) {
    last file_trees.metadata_of returned some(file)
      and @size - old @size - 512 * file.blocks < max(1_000_000, file.size.ceil_div(10))
  }

  metadata = file_trees.metadata_of(entry) else return
  if metadata.kind != :file { return }

  // A file with several names takes its space only once.
  identity = (metadata.device, metadata.inode)
  if @hard_links.has(identity) { return }
  if metadata.links > 1 { @hard_links.add(identity) }

  space = i128(metadata.blocks) * space_unit
  if not @with_sparse and is_sparse(metadata.size, space) {
    @sparse.count += 1
    @sparse.length += metadata.size
    @sparse.space += space
    return
  }

  // Only a sparse file can claim to be so large.
  size = Size.of(metadata.size) else fail file_trees.error_at(entry, :too_large)
  @size = Size.of(@size + size) else fail file_trees.error_at(entry, :too_large)

  @folders[cut_to_depth(parent_of(path), @depth)].files.push(File { path, size })
}

// A file that the disk has already compressed this far counts as sparse too.
fn is_sparse(length: i128, space: i128) -> Bool {
  length - space >= least_holes and 10 * space <= 9 * length
}

fn Listing.add_problem(edit self, path: Str, take problem: io.Error) {
  @problems.push(problem)
  folder = if @folders.has(path) { path } else { parent_of(path) }
  @folders[cut_to_depth(folder, @depth)].is_partial = true
}

// Leaves out the folders that only hold other folders, since those have rows of their own.
fn Listing.finish(take self) -> Inventory {
  claim result.size == size_of(result.folders)
  claim result.is_partial() == not result.problems.is_empty()

  parents = Set.of(@folders.keys().filter(path => path != ".").map(path => "{parent_of(path)}"))
  var folders = List<Folder>()
  Listing { folders: by_path, size, problems, sparse, .. } = take self
  all = by_path.into_list()
  spec entries = all
  for i, (path, folder) in take all {
    invariant size_of(folders) == entries[..i].sum(entry => entry.1.size())
    invariant folders.any(kept => kept.is_partial) == entries[..i].any(entry => entry.1.is_partial)

    if folder.files.size > 0 or folder.is_partial or not parents.has(path) { folders.push(folder) }
  }

  Inventory { folders, size, problems, sparse }
}

fn parent_of(path: Str) -> Str {
  (above, name) = path.cut_last('/')
  if name is none { "." } else { above }
}

fn cut_to_depth(path: Str, depth: Size?) -> Str {
  levels = depth else return path
  if levels == 0 { return "." }

  var slashes = 0
  for at, byte in path.bytes {
    if byte == '/' { slashes += 1 }
    if slashes == levels { return path[..at] }
  }

  path
}
