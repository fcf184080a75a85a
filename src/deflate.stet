// Writes a block and the repeats that were found in it as a DEFLATE stream (RFC 1951).

import ./prefix_codes { CodeLength }

pub const max_block_size = 1 << 16
pub const min_length = 3
pub const max_length = 258
pub const max_distance = 1 << 15

// The `length` bytes at `at` are the same as those that start `distance` bytes earlier.
pub data Repeat { at: u16, length: u16, distance: u16 }
  where min_length <= length <= max_length and 1 <= distance <= max_distance

// The first alphabet has the bytes, the end of the block, and then the repeats' lengths.
const end_of_block = 256
const literal_symbols = 288
const distance_symbols = 30

// A header describes the two codes' lengths, in a third alphabet with these symbols.
const header_order = [16, 17, 18, 0, 8, 7, 9, 6, 10, 5, 11, 4, 12, 3, 13, 2, 14, 1, 15]
const header_symbols = 19

// A symbol, and the plain bits that follow its code.
data Token { symbol: u16, extra: u16 = 0, extra_bits: u8 = 0 }

data Counts { literals: [u32; literal_symbols], distances: [u32; distance_symbols] }
data Codes { literals: [CodeLength; literal_symbols], distances: [CodeLength; distance_symbols] }

const fixed_codes = make_fixed_codes()
const length_tokens = List.filled_by(max_length - min_length + 1, i => length_token(min_length + i))

// Whether the `length` bytes at `at` are in the block, and the same as those `distance` earlier.
pub spec fn is_repeat(block: [u8], at: Int, length: Int, distance: Int) -> Bool {
  1 <= distance <= at
    and at + length <= block.size
    and every i in at..at + length { block[i] == block[i - distance] }
}

// Whether the repeats are real, are in order, don't overlap, and are all before `end`.
pub spec fn are_repeats(block: [u8], repeats: [Repeat], end: Int) -> Bool {
  every i, repeat in repeats {
    is_repeat(block, repeat.at, repeat.length, repeat.distance)
      and repeat.at + repeat.length
        <= if i + 1 < repeats.size { Int(repeats[i + 1].at) } else { end }
  }
}

// Returns the stream, or none if it wouldn't be shorter than the block.
pub fn encode(block: [u8], repeats: [Repeat]) -> List<u8>? {
  require block.size <= max_block_size
  proved require are_repeats(block, repeats, block.size)
  claim if result is some(stream) { 0 < stream.size < block.size }

  (counts, extra_bits) = count_symbols(block, repeats)
  own_codes = Codes {
    literals: prefix_codes.lengths_for(counts.literals, prefix_codes.max_code_bits),
    distances: prefix_codes.lengths_for(counts.distances, prefix_codes.max_code_bits),
  }

  header = Header.of(own_codes)
  own_bits = header.bits() + own_codes.cost(counts)
  fixed_bits = fixed_codes.cost(counts)
  size = (3 + min(own_bits, fixed_bits) + extra_bits).ceil_div(8)
  if size >= block.size { return none }

  // The first three bits say that this block is the last, and which codes it uses.
  var writer = BitWriter.new(size)
  if own_bits < fixed_bits {
    writer.put(0b101, 3)
    header.write(edit writer)
    write_symbols(block, repeats, own_codes, edit writer)
  } else {
    writer.put(0b011, 3)
    write_symbols(block, repeats, fixed_codes, edit writer)
  }

  writer.finish(size)
}

// Also returns the number of plain bits that follow the symbols.
fn count_symbols(block: [u8], repeats: [Repeat]) -> (Counts, Int) {
  var counts = Counts { literals: [0; literal_symbols], distances: [0; distance_symbols] }
  var done = 0, extra_bits = 0
  for repeat in repeats {
    for byte in block[done..repeat.at] { counts.literals[byte] += 1 }
    length = length_tokens[repeat.length - min_length]
    distance = distance_token(repeat.distance)
    counts.literals[length.symbol] += 1
    counts.distances[distance.symbol] += 1
    extra_bits += Int(length.extra_bits) + distance.extra_bits
    done = Int(repeat.at) + repeat.length
  }

  for byte in block[done..] { counts.literals[byte] += 1 }
  counts.literals[end_of_block] = 1
  (counts, extra_bits)
}

fn write_symbols(block: [u8], repeats: [Repeat], codes: Codes, edit writer: BitWriter) {
  literals = prefix_codes.codes_for(codes.literals)
  distances = prefix_codes.codes_for(codes.distances)
  var done = 0
  for repeat in repeats {
    for byte in block[done..repeat.at] { writer.put(literals[byte], codes.literals[byte]) }
    writer.put_token(length_tokens[repeat.length - min_length], literals, codes.literals)
    writer.put_token(distance_token(repeat.distance), distances, codes.distances)
    done = Int(repeat.at) + repeat.length
  }

  for byte in block[done..] { writer.put(literals[byte], codes.literals[byte]) }
  writer.put(literals[end_of_block], codes.literals[end_of_block])
}

// Lengths have four symbols for each power of two, and the longest has one of its own.
fn length_token(length: Int) -> Token {
  if length == max_length { return Token { symbol: 285 } }
  token = split_value(length - min_length, 2)
  Token { ..token, symbol: token.symbol + end_of_block + 1 }
}

// Distances have two symbols for each power of two.
inline fn distance_token(distance: Int) -> Token { split_value(distance - 1, 1) }

// The symbol gives the value's width and the `kept` bits after its highest. The rest are extra.
inline fn split_value(value: Int, kept: Int) -> Token {
  extra_bits = max(u64(value).bit_width() - 1 - kept, 0)
  Token {
    symbol: u16((extra_bits << kept) + (value >> extra_bits)),
    extra: u16(value & ((1 << extra_bits) - 1)),
    extra_bits: u8(extra_bits),
  }
}

fn make_fixed_codes() -> Codes {
  var literals: [CodeLength; literal_symbols] = [8; literal_symbols]
  for symbol in 144..256 { literals[symbol] = 9 }
  for symbol in 256..280 { literals[symbol] = 7 }
  Codes { literals, distances: [5; distance_symbols] }
}

fn Codes.cost(self, counts: Counts) -> Int {
  prefix_codes.cost(counts.literals, @literals) + prefix_codes.cost(counts.distances, @distances)
}

// Describes a block's own codes. Each count leaves out the unused symbols at its alphabet's end.
type Header {
  literal_count: Int,
  distance_count: Int,
  own_count: Int,
  own_lengths: [CodeLength; header_symbols],
  tokens: List<Token>,
}

fn Header.of(codes: Codes) -> Header {
  literal_count = used_count(codes.literals)
  distance_count = used_count(codes.distances)
  tokens = run_tokens(codes.literals[..literal_count] + codes.distances[..distance_count])

  var counts = [u32(0); header_symbols]
  for token in tokens { counts[token.symbol] += 1 }
  own_lengths = prefix_codes.lengths_for(counts, 7)
  own_count = used_count(header_order.map(symbol => own_lengths[symbol]))
  Header { literal_count, distance_count, own_count, own_lengths, tokens }
}

fn used_count(lengths: [CodeLength]) -> Int {
  1 + (lengths.find_last_where(length => length > 0) else panic("a code has no symbols"))
}

// Symbol 16 repeats the last length 3 to 6 times, 17 is 3 to 10 zeros, and 18 is 11 to 138 zeros.
fn run_tokens(lengths: [CodeLength]) -> List<Token> {
  var tokens = List<Token>(), at = 0
  while at < lengths.size {
    length = lengths[at]
    longest = min(if length == 0 { 138 } else { 6 }, lengths.size - at)
    run = lengths[at..at + longest].find_where(other => other != length) else longest
    if run < 3 or (length > 0 and (at == 0 or lengths[at - 1] != length)) {
      tokens.push(Token { symbol: length })
      at += 1
      continue
    }

    tokens.push(
      if length > 0 {
        Token { symbol: 16, extra: u16(run - 3), extra_bits: 2 }
      } else if run <= 10 {
        Token { symbol: 17, extra: u16(run - 3), extra_bits: 3 }
      } else {
        Token { symbol: 18, extra: u16(run - 11), extra_bits: 7 }
      }
    )

    at += run
  }

  tokens
}

fn Header.bits(self) -> Int {
  token_bits = @tokens.sum(token => Int(@own_lengths[token.symbol]) + token.extra_bits)
  5 + 5 + 4 + 3 * @own_count + token_bits
}

fn Header.write(self, edit writer: BitWriter) {
  writer.put(u64(@literal_count - 257), 5)
  writer.put(u64(@distance_count - 1), 5)
  writer.put(u64(@own_count - 4), 4)
  for symbol in header_order[..@own_count] { writer.put(@own_lengths[symbol], 3) }

  own_codes = prefix_codes.codes_for(@own_lengths)
  for token in @tokens { writer.put_token(token, own_codes, @own_lengths) }
}

// Writes bits, lowest first. `pending` has those of the byte at `at`, which isn't full yet.
type BitWriter { bytes: List<u8>, at: Size = 0, pending: u64 = 0, pending_bits: PendingBits = 0 }
type PendingBits = Int where 0 <= it < 8

// With eight spare bytes, every write can be one 64-bit store, and needs no branch.
fn BitWriter.new(size: Size) -> BitWriter { BitWriter { bytes: List.filled(size + 8, u8(0)) } }

inline fn BitWriter.put(edit self, value: u64, bits: Int) {
  require 0 <= bits <= 32

  word = @pending | (value <<% @pending_bits)
  total = @pending_bits + bits
  @bytes.store_le64(@at, word)
  @at += total / 8
  @pending = word >> (total / 8 * 8)
  @pending_bits = total % 8
}

inline fn BitWriter.put_token(edit self, token: Token, codes: [u16], lengths: [CodeLength]) {
  length = Int(lengths[token.symbol])
  @put(u64(codes[token.symbol]) | (u64(token.extra) << length), length + token.extra_bits)
}

fn BitWriter.finish(take self, size: Size) -> List<u8> {
  require size == @at + @pending_bits.ceil_div(8)

  var bytes = take @bytes
  bytes.truncate(size)
  bytes
}
