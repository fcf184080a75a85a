// The cost of the best code, by Huffman's rule: keep joining the two lightest trees.
fn best_cost(counts: [u32]) -> Int {
  var trees = counts.filter(count => count > 0).map(count => Int(count)), bits = 0
  while trees.size > 1 {
    trees.sort()
    joined = trees.remove(0) + trees.remove(0)
    bits += joined
    trees.push(joined)
  }

  bits
}

// Whether every string of bits starts with exactly one code.
fn is_complete(lengths: [CodeLength]) -> Bool {
  lengths.sum(length => if length == 0 { 0 } else { 1 << (15 - Int(length)) }) == 1 << 15
}

test "the example in RFC 1951" {
  // The RFC has 010, 011, 100, 101, 110, 00, 1110 and 1111.
  expect codes_for([3, 3, 3, 3, 3, 2, 4, 4])
    == [0b010, 0b110, 0b001, 0b101, 0b011, 0b00, 0b0111, 0b1111]
}

test "with room to spare, no code is shorter" (counts: [u32; 12]) {
  lengths = lengths_for(counts, 15)
  if counts.count(count => count > 0) >= 2 { expect cost(counts, lengths) == best_cost(counts) }
}

test "a limited code is complete, and has every used symbol" (counts: [u32; 16]) {
  for limit in 4..=7 {
    lengths = lengths_for(counts, limit)
    expect is_complete(lengths)
    for symbol, length in lengths {
      expect length <= limit and (length > 0 or counts[symbol] == 0)
    }
  }
}

test "the deepest tree is cut down to the limit" {
  var counts = [u32(1); 30]
  for i in 2..30 { counts[i] = counts[i - 1] + counts[i - 2] }

  lengths = lengths_for(counts, 15)
  expect is_complete(lengths) and lengths.min() == 1 and lengths.max() == 15
}

test "one symbol or none still gives a complete code" {
  expect lengths_for([0, 0, 0], 7) == [1, 1, 0]
  expect lengths_for([9, 0, 0], 7) == [1, 1, 0]
  expect lengths_for([0, 0, 9], 7) == [1, 0, 1]
}
