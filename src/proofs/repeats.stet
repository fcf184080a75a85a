// Why comparing eight bytes at a time finds only real repeats.

part of repeats

// Two words' bytes are the same, up to the first that has a bit of their difference.
proof fn words_match(block: [u8], earlier: Int, at: Int) {
  require 0 <= earlier < at, at + 8 <= block.size
  claim is_repeat(
    block,
    at,
    (block.load_le64(earlier) ^ block.load_le64(at)).trailing_zeros() / 8,
    at - earlier,
  )

  // Each word has the bytes that it was loaded from.
  loaded_word_has_bytes(block, earlier)
  loaded_word_has_bytes(block, at)
  low_bytes_match(block.load_le64(earlier), block.load_le64(at))
}

proof fn low_bytes_match(a: u64, b: u64) {
  claim every k in 0..8 {
    k >= (a ^ b).trailing_zeros() / 8 or byte_of(a, k) == byte_of(b, k)
  } by bits
}
