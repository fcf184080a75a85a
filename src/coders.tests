import ./clusters { one_byte }
import ./contents { noise, prose, zeros }
import ./inflate { inflate }

fn expect_round_trip(block: [u8]) {
  for coder in Coder.all {
    stored = coder.pack(block) else block
    expect coder.saving(block, one_byte) == block.size - stored.size
    expect (if stored.size < block.size { inflate(stored) } else { stored }) == block
  }
}

type Piece = literal(u8) | run(u8, size: u8) | random(u8) | words(u8) | again(back: u16, size: u8)

test "a packed block unpacks to the original" (pieces: List<Piece>) {
  var block = List<u8>()
  for i, piece in pieces {
    match piece {
      :literal(byte) => block.push(byte)
      :run(byte, size) => block.grow_by(2 * Int(size), byte)
      :random(size) => block.append(noise(size, seed: i))
      :words(size) => block.append(prose(size, seed: i))
      :again(back, size) => if block.size > 0 {
        distance = 1 + Int(back) % block.size
        for _ in 0..size { block.push(block[block.size - distance]) }
      }
    }
  }

  expect_round_trip(block.first_items(block_size))
}

test "short blocks unpack to the original" {
  for size in 0..40 {
    expect_round_trip(zeros(size))
    expect_round_trip(prose(size))
  }
}

test "full blocks unpack to the original" {
  size = each(block_size - 1, block_size)
  for block in [zeros(size), prose(size), noise(size)] { expect_round_trip(block) }
}

test "a repeat is used only if it's near enough" {
  distance = each(deflate.max_distance, deflate.max_distance + 1)
  block = "~".bytes + noise(200) + zeros(distance - 200) + noise(200)
  expect_round_trip(block)
  for coder in Coder.all {
    expect (block.size - coder.saving(block, one_byte) < 400) == (distance == deflate.max_distance)
  }
}

test "zeros nearly vanish, prose shrinks, and noise stays as it is" {
  coder = each(Coder.all)
  expect coder.saving(zeros(block_size), one_byte) > block_size - 100
  expect coder.saving(prose(block_size), one_byte) > block_size * 3 / 4
  expect coder.saving(noise(block_size), one_byte) == 0
}

test "the thorough coder packs prose tighter than the quick one" {
  block = prose(block_size)
  expect Coder.thorough.saving(block, one_byte)
    > Coder.quick.saving(block, one_byte) + block_size / 50
}
