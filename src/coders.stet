// The coders. Each finds repeats in its own way, and then writes them with prefix codes.

import ./clusters { Cluster }
import ./deflate
import ./repeats

// A file is packed in blocks of this size, each by itself, so its packed size is the sum of theirs.
pub const block_size = deflate.max_block_size

pub type Coder = quick | thorough

// Returns the packed block, or none if it wouldn't shrink and so is kept as it is.
pub fn Coder.pack(self, block: [u8]) -> List<u8>? {
  require block.size <= block_size

  found = match self {
    :quick => repeats.find_quickly(block)
    :thorough => repeats.find_thoroughly(block)
  }

  deflate.encode(block, found)
}

// Packs the block, and returns how many bytes of the disk that saves.
pub fn Coder.saving(self, block: [u8], cluster: Cluster) -> Size {
  require block.size <= block_size
  claim result <= block.size
  claim result == saving_by(self, block, cluster)

  if @pack(block) is some(packed) { cluster.freed(block.size, packed.size) } else { 0 }
}

// The block's size less its real packed size, each in whole clusters.
pub spec fn saving_by(coder: Coder, block: [u8], cluster: Cluster) -> Int {
  require block.size <= block_size

  packed = coder.pack(block) else return 0
  cluster.space_for(block.size) - cluster.space_for(packed.size)
}

pub spec fn Savings.are_of(self, block: [u8], cluster: Cluster) -> Bool {
  block.size <= block_size
    and @size == block.size
    and @quick == saving_by(:quick, block, cluster)
    and @thorough == saving_by(:thorough, block, cluster)
}

// What each coder saves on a block, or on several together.
pub data Savings { size: Size, quick: Size, thorough: Size }
  where quick <= size and thorough <= size

pub fn measure(block: [u8], cluster: Cluster) -> Savings {
  require block.size <= block_size
  claim result.are_of(block, cluster)

  Savings {
    size: block.size,
    quick: Coder.quick.saving(block, cluster),
    thorough: Coder.thorough.saving(block, cluster),
  }
}

pub fn Savings.by(self, coder: Coder) -> Size {
  match coder {
    :quick => @quick
    :thorough => @thorough
  }
}

pub fn Savings.zero() -> Savings { Savings { size: 0, quick: 0, thorough: 0 } }

pub fn Savings.plus(self, other: Savings) -> Savings {
  Savings {
    size: @size + other.size,
    quick: @quick + other.quick,
    thorough: @thorough + other.thorough,
  }
}

// Returns the fraction of the bytes that the coder saves, which is 0 if there are none.
pub fn Savings.share(self, coder: Coder) -> F64 {
  if @size == 0 { 0.0 } else { F64(@by(coder)) / F64(@size) }
}
