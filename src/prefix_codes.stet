// Builds prefix (Huffman) codes, in the canonical form that DEFLATE uses.

pub const max_code_bits = 15

// The number of bits in a symbol's code. A symbol that has no code has 0.
pub type CodeLength = u8 where it <= max_code_bits

const symbol_bits = 9
const max_symbols = 1 << symbol_bits

// Returns code lengths of at most `limit` bits that make a short message of symbols with these
// counts. The code is always complete, since some decoders refuse one that isn't. So if fewer than
// two symbols are used, unused ones get codes too.
pub fn lengths_for<n>(counts: [u32; n], limit: Int) -> [CodeLength; n] {
  require 1 <= limit <= max_code_bits, 2 <= n <= min(max_symbols, 1 << limit)

  // Each key is a count above a symbol, so that the rarest symbols sort first.
  var keys = List<Int>()
  keys.reserve(n)
  for symbol, count in counts {
    if count > 0 { keys.push((Int(count) << symbol_bits) | symbol) }
  }

  for symbol in 0..2 {
    if keys.size < 2 and counts[symbol] == 0 { keys.push(symbol) }
  }

  keys.sort()
  var per_length = leaves_per_depth(keys, limit)
  make_complete(edit per_length, limit)

  var lengths: [CodeLength; n] = [0; n], next = 0
  for length in reverse 1..=limit {
    for key in keys[next..next + per_length[length]] { lengths[key % max_symbols] = u8(length) }
    next += per_length[length]
  }

  lengths
}

// Builds Huffman's tree over the sorted keys, and counts its leaves at each depth. Leaves that are
// deeper than `limit` are counted there.
fn leaves_per_depth(keys: [Int], limit: Int) -> [Int; max_code_bits + 1] {
  require 2 <= keys.size <= max_symbols, 1 <= limit <= max_code_bits

  // The leaves come first, and then the branches in the order that they're made, which is by rising
  // weight. So the lightest node that's left is at the front of one of those two runs.
  var weights = [0; 2 * max_symbols], parents = [u16(0); 2 * max_symbols]
  for i, key in keys { weights[i] = key >> symbol_bits }

  root = 2 * keys.size - 2
  var leaf = 0, branch = keys.size
  for parent in keys.size..=root {
    for _ in 0..2 {
      takes_leaf = leaf < keys.size and (branch == parent or weights[leaf] <= weights[branch])
      child = if takes_leaf { leaf } else { branch }
      if takes_leaf { leaf += 1 } else { branch += 1 }
      weights[parent] += weights[child]
      parents[child] = u16(parent)
    }
  }

  var depths = [u16(0); 2 * max_symbols], per_depth = [0; max_code_bits + 1]
  for node in reverse 0..root { depths[node] = depths[parents[node]] + 1 }
  for depth in depths[..keys.size] { per_depth[min(Int(depth), limit)] += 1 }
  per_depth
}

// Cutting the tree off at `limit` leaves more codes than there's room for. Each pass makes room for
// one, by moving a shorter code down a level and giving it one of the longest as its sibling.
fn make_complete(edit per_length: [Int; max_code_bits + 1], limit: Int) {
  require 1 <= limit <= max_code_bits

  var room_needed = 0
  for length in 1..=limit { room_needed += per_length[length] << (limit - length) }

  for _ in 1 << limit..room_needed {
    length =
      per_length[..limit].find_last_where(count => count > 0) else panic("more symbols than codes")

    per_length[length] -= 1
    per_length[length + 1] += 2
    per_length[limit] -= 1
  }
}

// Returns each symbol's code with its bits reversed, ready to be written lowest bit first.
pub fn codes_for<n>(lengths: [CodeLength; n]) -> [u16; n] {
  var per_length = [0; max_code_bits + 1], next_code = [0; max_code_bits + 1]
  for length in lengths { per_length[length] += 1 }
  for length in 1..max_code_bits {
    next_code[length + 1] = 2 * (next_code[length] + per_length[length])
  }

  var codes = [u16(0); n]
  for symbol, length in lengths {
    if length == 0 { continue }
    codes[symbol] = u16(next_code[length]).reverse_bits() >> (16 - length)
    next_code[length] += 1
  }

  codes
}

// Returns the number of bits that symbols with these counts take.
pub fn cost<n>(counts: [u32; n], lengths: [CodeLength; n]) -> Int {
  var bits = 0
  for symbol in 0..n { bits += Int(counts[symbol]) * Int(lengths[symbol]) }
  bits
}
