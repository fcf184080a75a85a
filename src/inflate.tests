// A slow and plain DEFLATE decoder, written from RFC 1951. It shares nothing with the coders, and
// panics at a stream that's wrong in any way.

const length_bases = [
  3, 4, 5, 6, 7, 8, 9, 10, 11, 13, 15, 17, 19, 23, 27, 31, 35, 43, 51, 59, 67, 83, 99, 115, 131,
  163, 195, 227, 258,
]

const length_extras = [
  0, 0, 0, 0, 0, 0, 0, 0, 1, 1, 1, 1, 2, 2, 2, 2, 3, 3, 3, 3, 4, 4, 4, 4, 5, 5, 5, 5, 0,
]

const distance_bases = [
  1, 2, 3, 4, 5, 7, 9, 13, 17, 25, 33, 49, 65, 97, 129, 193, 257, 385, 513, 769, 1025, 1537, 2049,
  3073, 4097, 6145, 8193, 12289, 16385, 24577,
]

const distance_extras = [
  0, 0, 0, 0, 1, 1, 2, 2, 3, 3, 4, 4, 5, 5, 6, 6, 7, 7, 8, 8, 9, 9, 10, 10, 11, 11, 12, 12, 13, 13,
]

type Bits { bytes: [u8], at: Int = 0 }

// Gives the symbol for each code, which is looked up with a 1 in front of it.
type Table = Map<Int, Int>

fn Bits.number(edit self, size: Int) -> Int {
  var number = 0
  for i in 0..size {
    number += ((Int(@bytes[@at / 8]) >> (@at % 8)) & 1) << i
    @at += 1
  }

  number
}

fn Bits.symbol(edit self, symbols: Table) -> Int {
  var code = 1
  for _ in 0..15 {
    code = 2 * code + @number(1)
    if symbols.get(code) is some(symbol) { return symbol }
  }

  panic("no such code")
}

fn table_of(lengths: [Int]) -> Table {
  var symbols = Table(), code = 1
  for length in 1..=15 {
    code *= 2
    for symbol, own_length in lengths {
      if own_length != length { continue }
      symbols[code] = symbol
      code += 1
    }
  }

  if code != 1 << 16 { panic("the code isn't complete") }
  symbols
}

fn fixed_tables() -> (Table, Table) {
  lengths = List.filled(144, 8) + List.filled(112, 9) + List.filled(24, 7) + List.filled(8, 8)
  (table_of(lengths), table_of(List.filled(32, 5)))
}

fn Bits.own_tables(edit self) -> (Table, Table) {
  literal_count = 257 + @number(5)
  distance_count = 1 + @number(5)
  own_count = 4 + @number(4)
  var own_lengths = [0; 19]
  order = [16, 17, 18, 0, 8, 7, 9, 6, 10, 5, 11, 4, 12, 3, 13, 2, 14, 1, 15]
  for symbol in order[..own_count] { own_lengths[symbol] = @number(3) }

  own_table = table_of(own_lengths)
  var lengths = List<Int>()
  while lengths.size < literal_count + distance_count {
    symbol = @symbol(own_table)
    match symbol {
      16 => lengths.grow_by(3 + @number(2), lengths[lengths.size - 1])
      17 => lengths.grow_by(3 + @number(3), 0)
      18 => lengths.grow_by(11 + @number(7), 0)
      else => lengths.push(symbol)
    }
  }

  if literal_count > 286 or distance_count > 30 or lengths.size > literal_count + distance_count {
    panic("too many lengths")
  }

  (table_of(lengths[..literal_count]), table_of(lengths[literal_count..]))
}

// Decodes a stream of one block, which has to end in its last byte.
pub fn inflate(stream: [u8]) -> List<u8> {
  var bits = Bits { bytes: stream }, output = List<u8>()
  (literals, distances) = match bits.number(3) {
    0b011 => fixed_tables()
    0b101 => bits.own_tables()
    else => panic("not a last block with prefix codes")
  }

  loop {
    symbol = bits.symbol(literals)
    if symbol == 256 { break }
    if symbol < 256 {
      output.push(u8(symbol))
      continue
    }

    length = length_bases[symbol - 257] + bits.number(length_extras[symbol - 257])
    slot = bits.symbol(distances)
    distance = distance_bases[slot] + bits.number(distance_extras[slot])
    for _ in 0..length { output.push(output[output.size - distance]) }
  }

  if bits.at.ceil_div(8) != stream.size { panic("bytes are left over") }
  output
}
