// Puts a drive's blocks into groups, and draws from a group at random.

part proofs/groups

import random { Rng }
import ./coders { block_size }
import ./inventory { File, Folder }
import ./kinds { Kind }

pub type BlockSize = Int where 1 <= it <= block_size

// `folder` is a position in the drive's list, and `file` is one in that folder's.
pub data Block { folder: Size, file: Size, at: Size, size: BlockSize }

// The blocks of one folder and kind that are of about the same size. Without that last division, a
// thousand short notes could crowd one huge log out of the samples.
pub type Group {
  pub readonly folder: Size,
  pub readonly kind: Kind,
  pub readonly size: Size = 0,
  pub readonly block_count: Size = 0,
  pub readonly longest: Size = 0,                   // the size of its longest block
  blocks: ProofOnly<List<Block>> = proof_only([]),  // in the order of their numbers
  spans: List<Span> = [],
  deck: Deck = Deck {},
}
  claim @blocks.size == @block_count and @deck.is_within(@block_count)
  claim every block in @blocks { block.folder == @folder and block.size <= @longest }
  claim are_numbered(@spans, @block_count)
  claim every span in @spans { span.is_in(@blocks) }

// The blocks that are still to be drawn.
pub spec fn Group.undrawn(self) -> [Block] {
  opaque
  @deck.left(@block_count).map(number => @blocks[number])
}

// A stretch of a file. The group's blocks are numbered, and `first_block` is the first one here.
data Span { file: Size, at: Size, size: Size, first_block: Size }

table size_band(size: BlockSize) -> Int {
  1..=1024     => 0
  1025..=4096  => 1
  4097..=16384 => 2
  else         => 3
}

pub fn of(folders: [Folder]) -> List<Group> {
  // The groups hold every block exactly once, and nothing else.
  claim every block: Block {
    undrawn_copies(result, block) == Int(is_on_drive(block, folders))
  }

  claim undrawn_size(result) == inventory.size_of(folders)
  claim every i, folder in folders { size_in(result, i) == folder.size() }
  claim every group in result { group.size == size_of(group.undrawn()) }

  var groups = List<Group>()
  for folder_index, folder in folders {
    invariant every i in 0..folders.size {
      size_in(groups, i) == if i < folder_index { folders[i].size() } else { 0 }
    }

    groups.append(of_folder(folder_index, folder.files))
  }

  groups
}

fn of_folder(folder: Size, files: [File]) -> List<Group> {
  claim every block: Block {
    undrawn_copies(result, block) == Int(block.folder == folder and is_among(block, files))
  }

  claim undrawn_size(result) == files.sum(file => file.size)
  claim every group in result { group.size == size_of(group.undrawn()) }
  claim every i: Int {
    size_in(result, i) == if i == folder { files.sum(file => file.size) } else { 0 }
  }

  var grouping = Grouping { folder }
  for index, file in files {
    kind = kinds.of_path(file.path)
    tail = file.size % block_size
    grouping.add(kind, index, 0, file.size - tail)
    grouping.add(kind, index, file.size - tail, tail)
  }

  take grouping.groups
}

// One folder's groups, and the position of the one for each kind and size band.
type Grouping { folder: Size, groups: List<Group> = [], positions: Map<(Kind, Int), Size> = Map() }
  claim every group in @groups {
    group.folder == @folder and group.size == size_of(group.undrawn())
  }

fn Grouping.add(edit self, kind: Kind, file: Size, at: Size, size: Size) {
  proved require at + size <= 1 << 56
  claim @folder == old @folder
  claim undrawn_size(@groups) == undrawn_size(old @groups) + size
  claim every block: Block {
    undrawn_copies(@groups, block)
      == undrawn_copies(old @groups, block)
        + Int(block.folder == @folder and block.is_cut_from(file, at, size))
  }

  if size == 0 { return }
  position = @positions.get_or_insert((kind, size_band(min(size, block_size))), @groups.size)
  if position == @groups.size { @groups.push(Group { folder: @folder, kind }) }
  @groups[position].add(file, at, size)
}

fn Group.add(edit self, file: Size, at: Size, size: Size) {
  proved require at + size <= 1 << 56
  claim @folder == old @folder and @size == old @size + size
  claim size_of(@undrawn()) == size_of((old self).undrawn()) + size
  claim every block: Block {
    @undrawn().count_of(block)
      == (old self).undrawn().count_of(block)
        + Int(block.folder == @folder and block.is_cut_from(file, at, size))
  }

  span = Span { file, at, size, first_block: @block_count }
  @blocks = proof_only(@blocks + span.blocks(@folder))
  @spans.push(span)
  @size += size
  @block_count += size.ceil_div(block_size)
  @longest = max(@longest, min(size, block_size))
  prove @undrawn() == (old self).undrawn() + span.blocks(@folder)
  proof span_is_cut_whole(span, @folder, span.block_count())
}

pub fn Group.drawn_count(self) -> Size { @deck.drawn }

// Returns a block that hasn't been drawn yet, or none if all have. In the first draw a block's
// chance goes by its size, and after that each is as likely as the others. So the chance of a set
// of samples goes by its size, which makes the share that it saves right on average, however small
// the set is (Midzuno's scheme). With even chances throughout, it would lean to the short blocks'.
pub fn Group.draw(edit self, edit rng: Rng) -> Block? {
  claim (result is none) == (old self).undrawn().is_empty()
  claim if result is some(block) {
    block.folder == @folder and is_permutation((old self).undrawn(), [block] + @undrawn())
  } else {
    identical(self, old self)
  }

  claim if result is some(block) { block.size <= old @longest }
  claim @folder == old @folder and @size == old @size

  if @deck.drawn >= @block_count { return none }

  // Before the first draw, each number is at its own place.
  place = if @deck.drawn == 0 {
    @block_holding(rng.below(@size))
  } else {
    @deck.drawn + rng.below(@block_count - @deck.drawn)
  }

  number = @deck.draw(place, @block_count)
  span = @spans[@spans.partition_point(span => span.first_block <= number) - 1]
  skipped = (number - span.first_block) * block_size
  size = min(span.size - skipped, block_size)
  Block { folder: @folder, file: span.file, at: span.at + skipped, size }
}

// Returns the number of the block that has this one of the group's bytes.
fn Group.block_holding(self, byte: Int) -> Int {
  require byte >= 0
  claim 0 <= result < @block_count

  var rest = byte
  for span in @spans {
    if rest < span.size { return span.first_block + rest / block_size }
    rest -= span.size
  }

  panic("a group's spans add up to its size")
}

// A Fisher-Yates shuffle that's done one step at a time. It stores only the numbers that have been
// moved, so its memory depends on the draws and not on the size of the drive.
type Deck { drawn: Size = 0, moved: Map<Int, Int> = Map() }

spec fn Deck.is_within(self, count: Int) -> Bool {
  @drawn <= count and every place, number in @moved { place < count and 0 <= number < count }
}

// The numbers below `count` that haven't been drawn.
spec fn Deck.left(self, count: Int) -> [Int] {
  range_list(@drawn, count).map(place => @moved.get(place) else place)
}

// Takes out the number that's at this place.
fn Deck.draw(edit self, place: Int, count: Size) -> Int {
  require @drawn <= place < count
  claim if (old self).is_within(count) { @is_within(count) }
  claim is_permutation((old self).left(count), [result] + @left(count))

  spec swapped = @left(count).swapped(0, place - @drawn)
  number = @moved.get(place) else place
  @moved[place] = @moved.get(@drawn) else @drawn
  _ = @moved.swap_remove(@drawn)
  @drawn += 1
  prove [number] + @left(count) == swapped
  number
}

// Whether this is one of the pieces that a file is cut into, at each 64 KiB from its start.
pub spec fn is_on_drive(block: Block, folders: [Folder]) -> Bool {
  folders.get(block.folder) is some(folder) and is_among(block, folder.files)
}

spec fn is_among(block: Block, files: [File]) -> Bool {
  files.get(block.file) is some(file)
    and block.at % 65_536 == 0
    and block.size == min(file.size - block.at, 65_536)
}

// Whether these are the drive's blocks, each just once, so that they add up to each folder's size.
pub spec fn is_whole_drive(blocks: [Block], folders: [Folder]) -> Bool {
  (every block: Block { blocks.count_of(block) == Int(is_on_drive(block, folders)) })
    and every i, folder in folders { size_in_folder(blocks, i) == folder.size() }
}

pub spec fn size_of(blocks: [Block]) -> Int { blocks.sum(block => block.size) }

pub spec fn size_in_folder(blocks: [Block], folder: Int) -> Int {
  blocks.sum(block => if block.folder == folder { block.size } else { 0 })
}

// The size of a folder's groups.
pub spec fn size_in(groups: [Group], folder: Int) -> Int {
  groups.sum(group => if group.folder == folder { group.size } else { 0 })
}

// The number of times that the block is still to be drawn.
pub spec fn undrawn_copies(groups: [Group], block: Block) -> Int {
  groups.sum(group => group.undrawn().count_of(block))
}

pub spec fn undrawn_size(groups: [Group]) -> Int { groups.sum(group => size_of(group.undrawn())) }

pub spec fn undrawn_size_in(groups: [Group], folder: Int) -> Int {
  groups.sum(group => if group.folder == folder { size_of(group.undrawn()) } else { 0 })
}
