// Decompresses a zlib stream whose size is known.
import cursor/low_bits
import ./zlib { distance_ranges, end_of_block, first_length_symbol, length_ranges }

pub type Corrupt {}

// At best, two bits stand for 258 bytes.
const best_ratio = 1032

// Fails unless the stream holds exactly `size` bytes, and they match its checksum.
pub fn inflate(stream: [u8], size: Size) -> List<u8> {
  claim if succeeds { result.size == size }

  // This comes first, so that a small file can't ask for much memory.
  if size / best_ratio > stream.size { fail Corrupt {} }

  header = stream.be16(0) else fail Corrupt {}
  is_deflate = (header & 0x0f00) == 0x0800 and header >> 12 <= 7
  needs_dictionary = (header & 0x20) != 0
  if not is_deflate or needs_dictionary or header % 31 != 0 { fail Corrupt {} }

  var input = Bits { bytes: stream, position: 16 }, out = List.filled(size, u8(0)), filled = 0
  loop {
    is_last = input.read(1) == 1
    filled = match input.read(2) {
      0 => copy_stored(edit input, edit out, filled)
      1 => decode_block(edit input, fixed_literals, fixed_distances, edit out, filled)
      2 => {
        (literals, distances) = read_codes(edit input)
        decode_block(edit input, literals, distances, edit out, filled)
      }
      else => fail Corrupt {}
    }

    if is_last { break }
  }

  if filled != size or stream.be32(input.position.ceil_div(8)) != zlib.adler32(out) {
    fail Corrupt {}
  }

  out
}

// Past the end it reads zeros. They soon make a block that's refused, or leave no checksum.
type Bits { bytes: [u8], position: Size }

inline fn Bits.peek(self) -> u64 { low_bits.peek_at(@bytes, @position) }

inline fn Bits.read(edit self, count: Int) -> Int {
  require 0 <= count <= 16

  value = Int(@peek() & ((u64(1) << count) - 1))
  @position += count
  value
}

// For each value of the next few bits, the symbol that they begin with times 16, plus the length of
// its code. It's 0 where they begin with no code.
type Decoder { entries: List<u16> } where entries.size > 0

fn Decoder.new(lengths: [u8]) -> Decoder? {
  codes = try zlib.codes_for(lengths)
  var entries = List.filled(1 << Int(try lengths.max()), u16(0))
  for symbol, length in lengths {
    if length == 0 { continue }
    var at = Int(codes[symbol])
    while at < entries.size {
      entries[at] = u16(16 * symbol + length)
      at += 1 << Int(length)
    }
  }

  Decoder { entries }
}

inline fn Decoder.read(self, edit input: Bits) -> Int {
  entry = @entries[Int(input.peek() & u64(@entries.size - 1))]
  if entry == 0 { fail Corrupt {} }
  input.position += entry & 15
  entry >> 4
}

const fixed_literals = Decoder.new(List.filled_by(288, symbol => match symbol {
  144..=255 => u8(9)
  256..=279 => 7
  else => 8
})) else panic("the fixed code is complete")

const fixed_distances = Decoder.new(List.filled(32, u8(5))) else panic("the fixed code is complete")

// Reads a block's codes for literals and lengths, and for distances.
fn read_codes(edit input: Bits) -> (Decoder, Decoder) {
  literal_count = input.read(5) + first_length_symbol
  total = literal_count + input.read(5) + 1
  var header_lengths = [u8(0); 19]
  for symbol in zlib.header_order[..input.read(4) + 4] {
    header_lengths[symbol] = u8(input.read(3))
  }

  header = Decoder.new(header_lengths) else fail Corrupt {}

  var lengths = List<u8>()
  while lengths.size < total {
    match header.read(edit input) {
      16 => lengths.grow_by(input.read(2) + 3, lengths.last() else fail Corrupt {})
      17 => lengths.grow_by(input.read(3) + 3, 0)
      18 => lengths.grow_by(input.read(7) + 11, 0)
      length => lengths.push(u8(length))
    }
  }

  if lengths.size > total { fail Corrupt {} }
  literals = Decoder.new(lengths[..literal_count]) else fail Corrupt {}
  distances = Decoder.new(lengths[literal_count..]) else fail Corrupt {}
  (literals, distances)
}

// This and `decode_block` write at `start`, and return how much of `out` is then filled.
fn copy_stored(edit input: Bits, edit out: [u8], start: Size) -> Int {
  input.position = input.position.round_up(8)
  count = input.read(16)
  if input.read(16) != 0xffff - count or count > out.size - start { fail Corrupt {} }
  stored = input.bytes.slice(input.position / 8, input.position / 8 + count) else fail Corrupt {}
  out[start..start + count].copy_from(stored)
  input.position += 8 * count
  start + count
}

fn decode_block(
  edit input: Bits,
  literals: Decoder,
  distances: Decoder,
  edit out: [u8],
  start: Size,
) -> Int {
  var at = start
  loop {
    symbol = literals.read(edit input)
    if symbol < end_of_block {
      if at >= out.size { fail Corrupt {} }
      out[at] = u8(symbol)
      at += 1
      continue
    }

    if symbol == end_of_block { return at }
    length = read_in_range(edit input, length_ranges, symbol - first_length_symbol)
    distance_symbol = distances.read(edit input)
    distance = read_in_range(edit input, distance_ranges, distance_symbol)
    if distance > at or length > out.size - at { fail Corrupt {} }

    // A match may overlap itself, so it's copied from the front.
    for i in at..at + length { out[i] = out[i - distance] }
    at += length
  }
}

inline fn read_in_range(edit input: Bits, ranges: [zlib.Range], symbol: Int) -> Int {
  range = ranges.get(symbol) else fail Corrupt {}
  range.base + input.read(range.extra_bits)
}
