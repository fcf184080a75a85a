// Counts savings as a disk does, in whole clusters.

import ./sizes

pub data Cluster { size: ClusterSize }
type ClusterSize = Int where 1 <= it <= 65_536

// With clusters of one byte, a saving is just the difference in length.
pub const one_byte = Cluster { size: 1 }

// What most disks have.
pub const usual = Cluster { size: 4096 }

pub Cluster is Shown {
  fn text(self) -> Text { "{@size}" }
}

pub Cluster is FromText {
  misfit = "must be a power of two from 1 to 65536, such as 4096 or 4KiB"

  fn read(text: Str) -> Cluster? {
    size = try ClusterSize.of(try sizes.parse(text))
    if size.is_power_of_two() { Cluster { size } } else { none }
  }
}

// The space that's freed when a block of this length is packed to that one.
pub fn Cluster.freed(self, length: Size, packed: Size) -> Size {
  require 0 < packed <= length
  claim result == @space_for(length) - @space_for(packed)
  claim if @size == 1 { result == length - packed }

  // The packed block keeps a cluster, so rounding up never makes a saving longer than its block.
  claim result < length

  length.round_up(@size) - packed.round_up(@size)
}

// The space that this many bytes take on the disk.
pub spec fn Cluster.space_for(self, length: Int) -> Int { length.ceil_div(@size) * @size }
