// Makes the contents of files for tests. The same seed gives the same bytes.

import random

const words = [
  "the", "invoice", "meeting", "of", "quarterly", "and", "budget", "for", "review", "a", "report",
  "customer", "to", "office", "is", "attached", "please", "2026", "total", "in", "delivery\n",
]

pub fn prose(size: Size, seed: Int = 1) -> List<u8> {
  var rng = random.new(seed), bytes = List<u8>()
  while bytes.size < size {
    bytes.extend(words[rng.below(words.size)])
    bytes.push(' ')
  }

  bytes.truncate(size)
  bytes
}

pub fn noise(size: Size, seed: Int = 1) -> List<u8> {
  var rng = random.new(seed)
  rng.bytes(size)
}

pub fn zeros(size: Size) -> List<u8> { List.filled(size, u8(0)) }
