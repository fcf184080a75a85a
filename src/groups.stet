// Puts a drive's blocks into groups, and draws from a group at random.

import random { Rng }
import ./coders { block_size }
import ./inventory { Folder }
import ./kinds { Kind }

pub type BlockSize = Int where 1 <= it <= block_size

// `folder` is a position in the drive's list, and `file` is one in that folder's.
pub data Block { folder: Size, file: Size, at: Size, size: BlockSize }

// The blocks of one folder and kind that are of about the same size. Without that last division, a
// thousand short notes could crowd one huge log out of the samples.
pub type Group {
  pub readonly folder: Size,
  pub readonly kind: Kind,
  pub readonly size: Size = 0,
  pub readonly block_count: Size = 0,
  spans: List<Span> = [],
  deck: Deck = Deck {},
}

// A stretch of a file. The group's blocks are numbered, and `first_block` is the first one here.
data Span { file: Size, at: Size, size: Size, first_block: Size }

table size_band(size: BlockSize) -> Int {
  1..=1024     => 0
  1025..=4096  => 1
  4097..=16384 => 2
  else         => 3
}

// Returns groups that hold every block exactly once.
pub fn of(folders: [Folder]) -> List<Group> {
  var groups = List<Group>()
  for folder_index, folder in folders {
    var positions = Map<(Kind, Int), Size>()
    for file_index, file in folder.files {
      kind = kinds.of_path(file.path)
      tail = file.size % block_size
      for (at, size) in [(0, file.size - tail), (file.size - tail, tail)] {
        if size == 0 { continue }
        position = positions.get_or_insert((kind, size_band(min(size, block_size))), groups.size)
        if position == groups.size { groups.push(Group { folder: folder_index, kind }) }
        groups[position].add(file_index, at, size)
      }
    }
  }

  groups
}

fn Group.add(edit self, file: Size, at: Size, size: Size) {
  @spans.push(Span { file, at, size, first_block: @block_count })
  @size += size
  @block_count += size.ceil_div(block_size)
}

pub fn Group.drawn_count(self) -> Size { @deck.drawn }

// Returns a block that hasn't been drawn yet, each as likely as the others, or none if all have.
pub fn Group.draw(edit self, edit rng: Rng) -> Block? {
  number = try @deck.draw(@block_count, edit rng)
  span = @spans[@spans.partition_point(span => span.first_block <= number) - 1]
  skipped = (number - span.first_block) * block_size
  size = min(span.size - skipped, block_size)
  Block { folder: @folder, file: span.file, at: span.at + skipped, size }
}

// A Fisher-Yates shuffle that's done one step at a time. It stores only the numbers that have been
// moved, so its memory depends on the draws and not on the size of the drive.
type Deck { drawn: Size = 0, moved: Map<Int, Int> = Map() }

fn Deck.draw(edit self, count: Size, edit rng: Rng) -> Int? {
  if @drawn >= count { return none }

  place = @drawn + rng.below(count - @drawn)
  number = @moved.get(place) else place
  @moved[place] = @moved.get(@drawn) else @drawn
  _ = @moved.swap_remove(@drawn)
  @drawn += 1
  number
}
