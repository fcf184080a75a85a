// Puts a drive's blocks into groups, and draws from a group at random.

import random { Rng }
import ./coders { block_size }
import ./inventory { Folder }
import ./kinds { Kind }

pub type BlockSize = Int where 1 <= it <= block_size

// `folder` is a position in the drive's list, and `file` is one in that folder's.
pub data Block { folder: Size, file: Size, at: Size, size: BlockSize }

// The blocks of one folder and kind that are of about the same size. Without that last division, a
// thousand short notes could crowd one huge log out of the samples.
pub type Group {
  pub readonly folder: Size,
  pub readonly kind: Kind,
  pub readonly size: Size = 0,
  pub readonly block_count: Size = 0,
  blocks: ProofOnly<List<Block>> = proof_only([]),  // in the order of their numbers
  spans: List<Span> = [],
  deck: Deck = Deck {},
}
  claim @blocks.size == @block_count and @deck.is_within(@block_count)
  claim every block in @blocks { block.folder == @folder }
  claim are_numbered(@spans, @block_count)
  claim every span in @spans { span.is_in(@blocks) }

// The blocks that are still to be drawn.
pub spec fn Group.undrawn(self) -> [Block] {
  opaque
  @deck.left(@block_count).map(number => @blocks[number])
}

// A stretch of a file. The group's blocks are numbered, and `first_block` is the first one here.
data Span { file: Size, at: Size, size: Size, first_block: Size }

spec fn Span.block_count(self) -> Int { @size.ceil_div(block_size) }

spec fn Span.blocks(self, folder: Size) -> [Block] {
  require @at + @size <= 1 << 56

  range_list(0, @block_count()).map(i => {
    Block {
      folder,
      file: @file,
      at: @at + i * block_size,
      size: min(@size - i * block_size, block_size),
    }
  })
}

spec fn Span.is_in(self, blocks: [Block]) -> Bool {
  @first_block + @block_count() <= blocks.size
    and every number in @first_block..@first_block + @block_count() {
      skipped = (number - @first_block) * block_size
      blocks[number].file == @file
        and blocks[number].at == @at + skipped
        and blocks[number].size == min(@size - skipped, block_size)
    }
}

// Whether the spans take the numbers below `count` in turn, with no gap.
spec fn are_numbered(spans: [Span], count: Int) -> Bool {
  if spans.size == 0 { return count == 0 }
  spans[0].first_block == 0 and every i, span in spans {
    span.first_block + span.block_count()
      == if i + 1 < spans.size { spans[i + 1].first_block } else { count }
  }
}

table size_band(size: BlockSize) -> Int {
  1..=1024     => 0
  1025..=4096  => 1
  4097..=16384 => 2
  else         => 3
}

// Returns groups that hold every block exactly once.
pub fn of(folders: [Folder]) -> List<Group> {
  var groups = List<Group>()
  for folder_index, folder in folders {
    var positions = Map<(Kind, Int), Size>()
    for file_index, file in folder.files {
      kind = kinds.of_path(file.path)
      tail = file.size % block_size
      for (at, size) in [(0, file.size - tail), (file.size - tail, tail)] {
        if size == 0 { continue }
        position = positions.get_or_insert((kind, size_band(min(size, block_size))), groups.size)
        if position == groups.size { groups.push(Group { folder: folder_index, kind }) }
        groups[position].add(file_index, at, size)
      }
    }
  }

  groups
}

fn Group.add(edit self, file: Size, at: Size, size: Size) {
  proved require at + size <= 1 << 56
  claim @undrawn() == (old self).undrawn() + Span { file, at, size, first_block: 0 }.blocks(@folder)

  span = Span { file, at, size, first_block: @block_count }
  @blocks = proof_only(@blocks + span.blocks(@folder))
  @spans.push(span)
  @size += size
  @block_count += size.ceil_div(block_size)
}

pub fn Group.drawn_count(self) -> Size { @deck.drawn }

// Returns a block that hasn't been drawn yet, each as likely as the others, or none if all have.
pub fn Group.draw(edit self, edit rng: Rng) -> Block? {
  claim (result is none) == (old self).undrawn().is_empty()
  claim if result is some(block) {
    block.folder == @folder and is_permutation((old self).undrawn(), [block] + @undrawn())
  } else {
    identical(self, old self)
  }

  claim @folder == old @folder and @size == old @size

  number = try @deck.draw(@block_count, edit rng)
  span = @spans[@spans.partition_point(span => span.first_block <= number) - 1]
  skipped = (number - span.first_block) * block_size
  size = min(span.size - skipped, block_size)
  Block { folder: @folder, file: span.file, at: span.at + skipped, size }
}

// A Fisher-Yates shuffle that's done one step at a time. It stores only the numbers that have been
// moved, so its memory depends on the draws and not on the size of the drive.
type Deck { drawn: Size = 0, moved: Map<Int, Int> = Map() }

spec fn Deck.is_within(self, count: Int) -> Bool {
  @drawn <= count and every place, number in @moved { place < count and 0 <= number < count }
}

// The numbers below `count` that haven't been drawn.
spec fn Deck.left(self, count: Int) -> [Int] {
  range_list(@drawn, count).map(place => @moved.get(place) else place)
}

fn Deck.draw(edit self, count: Size, edit rng: Rng) -> Int? {
  claim if (old self).is_within(count) { @is_within(count) }
  claim (result is none) == (old @drawn >= count)
  claim if result is some(number) {
    is_permutation((old self).left(count), [number] + @left(count))
  } else {
    identical(self, old self)
  }

  if @drawn >= count { return none }

  place = @drawn + rng.below(count - @drawn)
  spec swapped = @left(count).swapped(0, place - @drawn)
  number = @moved.get(place) else place
  @moved[place] = @moved.get(@drawn) else @drawn
  _ = @moved.swap_remove(@drawn)
  @drawn += 1
  prove [number] + @left(count) == swapped
  number
}
