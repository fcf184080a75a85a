// Finds the parts of a block that repeat earlier parts.

part proofs/repeats

import ./deflate {
  Repeat, are_repeats, is_repeat, max_block_size, max_distance, max_length, min_length,
}

// The searches hash this many bytes at a time.
const word_size = 4

// The thorough search looks at up to this many earlier places for each position.
const max_tries = 96

// From further away than this, a repeat of three bytes costs more than the bytes themselves.
const max_short_distance = 1024

// Looks at one earlier place for each position, and takes any repeat that's there. It takes longer
// strides while it finds nothing, so it passes quickly over data that's already compressed.
pub fn find_quickly(block: [u8]) -> List<Repeat> {
  require block.size <= max_block_size
  claim are_repeats(block, result, block.size)

  bits = table_bits(block.size, 14)
  var latest = List.filled(1 << bits, u16(0)), repeats = List<Repeat>()
  var at = 1, done = 0
  while at <= block.size - word_size {
    invariant done <= at and done <= block.size and are_repeats(block, repeats, done)
    invariant at >= 1 and every earlier in latest { earlier < at }

    word = block.load_le32(at)
    earlier = Int(replace(edit latest[hash(word, bits)], u16(at)))
    if (block.load_le32(earlier) != word) | (at - earlier > max_distance) {
      at += 1 + (at - done) / 64
      continue
    }

    length = common_length(block, earlier, at)
    repeats.push(Repeat { at: u16(at), length: u16(length), distance: u16(at - earlier) })
    at += length
    done = at
    if at <= block.size - word_size { latest[hash(block.load_le32(at - 1), bits)] = u16(at - 1) }
  }

  repeats
}

// Looks at many earlier places for each position, and passes over a repeat if a better one starts
// at the next byte.
pub fn find_thoroughly(block: [u8]) -> List<Repeat> {
  require block.size <= max_block_size
  claim are_repeats(block, result, block.size)

  links = link_positions(block)
  var repeats = List<Repeat>(), at = 1
  while at < links.size {
    invariant at >= 1 and are_repeats(block, repeats, min(at, block.size))

    var best = best_match(block, links, at, min_length - 1, max_tries)
    if best.length < min_length {
      at += 1
      continue
    }

    while at + 1 < links.size {
      invariant at >= 1 and are_repeats(block, repeats, at)
      invariant best.length >= min_length and is_repeat(block, at, best.length, best.distance)

      next = best_match(block, links, at + 1, best.length - 1, max_tries / 2)
      if next.length < best.length or not next.is_worth_a_literal(best) { break }
      best = next
      at += 1
    }

    repeats.push(Repeat { at: u16(at), length: u16(best.length), distance: u16(best.distance) })
    at += best.length
  }

  repeats
}

// The nearest earlier positions whose first four bytes, and first three, have the same hash as this
// one's. Where there's none it's 0, which does no harm, since the search compares the bytes.
data Link { word: u16, short: u16 }

spec fn point_back(links: [Link]) -> Bool {
  every at, link in links { link.word < max(at, 1) and link.short < max(at, 1) }
}

// Linking every position first is faster than doing it during the search, as this loop has no
// branch to mispredict.
fn link_positions(block: [u8]) -> List<Link> {
  claim point_back(result)

  bits = table_bits(block.size, 15)
  var words = List.filled(1 << bits, u16(0)), shorts = List.filled(1 << bits, u16(0))
  var links = List.filled(max(block.size - word_size + 1, 0), Link { word: 0, short: 0 })
  for at, edit link in links {
    invariant every earlier in words { earlier < max(at, 1) }
    invariant every earlier in shorts { earlier < max(at, 1) }

    word = block.load_le32(at)
    link.word = replace(edit words[hash(word, bits)], u16(at))
    link.short = replace(edit shorts[hash(word <<% 8, bits)], u16(at))
  }

  links
}

data Match { length: Int, distance: Int }

// A byte of length saves about four bits, and each doubling of the distance costs one.
fn Match.is_worth_a_literal(self, instead_of: Match) -> Bool {
  nearer_by = u64(instead_of.distance).bit_width() - u64(@distance).bit_width()
  4 * (@length - instead_of.length) + nearer_by > 2
}

// Returns the longest match that it finds, or one of length 0 if none is longer than `to_beat`.
inline fn best_match(block: [u8], links: [Link], at: Int, to_beat: Int, tries: Int) -> Match {
  proved require at >= 1 and point_back(links)
  claim result.length == 0 or is_repeat(block, at, result.length, result.distance)

  longest = min(block.size - at, max_length)
  var best = Match { length: 0, distance: 0 }
  if to_beat >= longest { return best }

  word = block.load_le32(at)
  short = Int(links[at].short)
  is_short_match = ((block.load_le32(short) ^ word) <<% 8 == 0) & (at - short <= max_short_distance)
  if is_short_match and to_beat < min_length {
    best = Match { length: min_length, distance: at - short }
  }

  // A longer match has to share the word that ends one byte past the best, so that's tried first.
  var tail = max(to_beat + 1 - word_size, 0), earlier = Int(links[at].word)
  var tail_word = block.load_le32(at + tail)
  for _ in 0..tries {
    if at - earlier > max_distance { break }
    if block.load_le32(earlier + tail) == tail_word {
      length = common_length(block, earlier, at)
      if length >= tail + word_size {
        best = Match { length, distance: at - earlier }
        if length == longest { break }
        tail = length + 1 - word_size
        tail_word = block.load_le32(at + tail)
      }
    }

    if earlier == 0 { break }
    earlier = links[earlier].word
  }

  best
}

// A small block gets a small table, which is quicker to clear.
fn table_bits(block_size: Size, most: Int) -> Int { min(u64(block_size).bit_width() + 1, most) }

inline fn hash(word: u32, bits: Int) -> Int { Int((word *% 0x9e37_79b1) >> (32 - bits)) }

// Returns how many bytes are the same at the two places, up to the longest that a repeat can be.
inline fn common_length(block: [u8], earlier: Int, at: Int) -> Int {
  proved require 0 <= earlier < at <= block.size
  claim result >= 0 and is_repeat(block, at, result, at - earlier)

  longest = min(block.size - at, max_length)
  var length = 0
  while length + 8 <= longest {
    invariant 0 <= length <= longest and is_repeat(block, at, length, at - earlier)

    proof words_match(block, earlier + length, at + length)
    difference = block.load_le64(earlier + length) ^ block.load_le64(at + length)
    if difference != 0 { return length + difference.trailing_zeros() / 8 }
    length += 8
  }

  while length < longest and block[earlier + length] == block[at + length] { length += 1 }
  length
}
