import codec
import random
import ./inflate { inflate }

fn bytes_of(hex: Str) -> List<u8> { codec.from_hex(hex) else panic("not hex") }

test "the tests' decoder reads what zlib writes" {
  expect inflate(bytes_of("4b4c4a4ec48100")) == "abc".repeat(9).bytes
  expect inflate(bytes_of("1dc6490100001040c0aca37f883d3c202a979d375e1d0c"))
    == "abaabbbabaababbaababaaaabaaabbbbbaa".bytes
}

test "a short block has the fixed codes, as zlib would write it" {
  expect encode("abc".repeat(9), [Repeat { at: 4, length: 23, distance: 3 }])
    == bytes_of("4b4c4a4ec48100")
}

test "a block that wouldn't shrink has no stream" {
  var rng = random.new(1)
  expect encode(rng.bytes(each(0, 1, 100, max_block_size)), []) is none
}

test "bytes with no repeats shrink by their prefix code" (seed: u32, size: u8, variety: u8) {
  var rng = random.new(seed)
  block = List.filled_by(1000 + Int(size), _ => u8(rng.below(1 + rng.below(1 + variety / 2))))
  stream = encode(block, []) else panic("it didn't shrink")
  expect inflate(stream) == block
}

test "every length, and the ends of every distance symbol, read back" {
  var distances: List<Int> = [max_distance]
  for power in 1..15 {
    distances.extend([0, 1].flat_map(i => [(1 << power) + i, (3 << (power - 1)) + i]))
  }

  distances.push(1)

  // Two blocks are needed to hold all the lengths.
  parity = each(0, 1)
  var rng = random.new(2)
  var block = List.filled_by(max_distance, _ => u8(rng.below(16))), repeats = List<Repeat>()
  for length in min_length + parity..=max_length by 2 {
    distance = distances[repeats.size % distances.size]
    repeats.push(Repeat { at: u16(block.size), length: u16(length), distance: u16(distance) })
    for _ in 0..length { block.push(block[block.size - distance]) }
  }

  stream = encode(block, repeats) else panic("it didn't shrink")
  expect inflate(stream) == block
}
