// Finds the parts of a block that repeat earlier parts.

import ./deflate { Repeat, max_block_size, max_distance, max_length }

// The searches hash this many bytes at a time.
const word_size = 4

// Looks at one earlier place for each position, and takes any repeat that's there. It takes longer
// strides while it finds nothing, so it passes quickly over data that's already compressed.
pub fn find_quickly(block: [u8]) -> List<Repeat> {
  require block.size <= max_block_size

  bits = table_bits(block.size, 14)
  var latest = List.filled(1 << bits, u16(0)), repeats = List<Repeat>()
  var at = 1, done = 0
  while at <= block.size - word_size {
    word = block.load_le32(at)
    earlier = Int(replace(edit latest[hash(word, bits)], u16(at)))
    if (block.load_le32(earlier) != word) | (at - earlier > max_distance) {
      at += 1 + (at - done) / 64
      continue
    }

    length = common_length(block, earlier, at)
    repeats.push(Repeat { at: u16(at), length: u16(length), distance: u16(at - earlier) })
    at += length
    done = at
    if at <= block.size - word_size { latest[hash(block.load_le32(at - 1), bits)] = u16(at - 1) }
  }

  repeats
}

// A small block gets a small table, which is quicker to clear.
fn table_bits(block_size: Size, most: Int) -> Int { min(u64(block_size).bit_width() + 1, most) }

inline fn hash(word: u32, bits: Int) -> Int { Int((word *% 0x9e37_79b1) >> (32 - bits)) }

// Returns how many bytes are the same at the two places, up to the longest that a repeat can be.
inline fn common_length(block: [u8], earlier: Int, at: Int) -> Int {
  longest = min(block.size - at, max_length)
  var length = 0
  while length + 8 <= longest {
    difference = block.load_le64(earlier + length) ^ block.load_le64(at + length)
    if difference != 0 { return length + difference.trailing_zeros() / 8 }
    length += 8
  }

  while length < longest and block[earlier + length] == block[at + length] { length += 1 }
  length
}
