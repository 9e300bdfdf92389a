// Decompresses a zlib stream whose size is known, a piece at a time.
import cursor/low_bits
import ../columns { load, store }
import ./huffman { Decoder, block_end, literal, ranged, ranged_value }
import ./zlib { farthest_match, first_length_symbol }

pub type Corrupt {}

// At best, two bits stand for 258 bytes.
const best_ratio = 1032

// The last match of a piece may run past its end, and matches are copied 32 bytes at a time.
pub const slack = 512

type Place = between_blocks | in_stored(Size) | in_coded

pub type Inflater {
  input: Bits,
  unread: Size,  // How many bytes are still to be returned.
  history: Size,
  place: Place = :between_blocks,
  is_last_block: Bool = false,
  literals: Decoder<2048> = Decoder.new<2048>(),
  distances: Decoder<512> = Decoder.new<512>(),

  // The latest bytes. The last `ahead` of them haven't been returned yet.
  tail: List<u8> = [],
  ahead: Size = 0,
}

// Each piece will come after the `history` bytes before it, as far as there are any.
pub fn Inflater.new(stream: [u8], size: Size, history: Size) -> Inflater {
  require history >= farthest_match

  // This comes first, so that a small file can't ask for much memory.
  if size / best_ratio > stream.size { fail Corrupt {} }

  header = stream.be16(0) else fail Corrupt {}
  is_deflate = (header & 0x0f00) == 0x0800 and header >> 12 <= 7
  needs_dictionary = (header & 0x20) != 0
  if not is_deflate or needs_dictionary or header % 31 != 0 { fail Corrupt {} }
  Inflater { input: Bits { bytes: stream, position: 16 }, unread: size, history }
}

// Puts the next `count` bytes in the buffer, after its first `history` bytes.
pub fn Inflater.read(edit self, count: Size, edit buffer: [u8]) {
  require count <= @unread, buffer.size >= @history + count + slack

  known = @tail.size - @ahead
  edit out = buffer[@history - known..]
  out[..@tail.size].copy_from(@tail)
  filled = @decode(edit out, @tail.size, known + count)
  if filled < known + count or filled - known > @unread { fail Corrupt {} }
  @unread -= count
  @ahead = filled - known - count
  @tail.clear()
  @tail.extend(out[max(known + count - @history, 0)..filled])
}

// Fails unless the stream ends after the bytes that were read, and has their checksum.
pub fn Inflater.finish(edit self, checksum: u32) {
  require @unread == 0

  var spare = [u8(0); slack + 1]
  if @decode(edit spare, 0, 1) > 0 or @input.bytes.be32(@input.position.ceil_div(8)) != checksum {
    fail Corrupt {}
  }
}

// Fails unless the stream holds exactly `size` bytes, and they match its checksum.
pub fn inflate(stream: [u8], size: Size) -> List<u8> {
  claim if succeeds { result.size == size }

  var inflater = Inflater.new(stream, size, farthest_match)
  var out = List.filled(farthest_match + size + slack, u8(0))
  inflater.read(size, edit out)
  out.remove_range(0, farthest_match)
  out.truncate(size)
  inflater.finish(zlib.adler32(1, out))
  out
}

// This and the functions that it calls write from `start` until they reach `end`, or have no more.
// They return how much of `out` is then filled.
fn Inflater.decode(edit self, edit out: [u8], start: Size, end: Size) -> Int {
  var at = start
  while at < end {
    match @place {
      :between_blocks => if @is_last_block { break } else { @start_block() }
      :in_stored(left) => at = @copy_stored(left, edit out, at, end)
      :in_coded => at = @decode_symbols(edit out, at, end)
    }
  }

  at
}

// Past the end it reads zeros. They soon make a block that's refused, or leave no checksum.
type Bits { bytes: [u8], position: Size }

inline fn Bits.peek(self) -> u64 { low_bits.peek_at(@bytes, @position) }

inline fn Bits.read(edit self, count: Int) -> Int {
  require 0 <= count <= 16

  value = Int(@peek() & ((u64(1) << count) - 1))
  @position += count
  value
}

const fixed_lengths = List<u8>.filled_by(288 + 32, symbol => match symbol {
  144..=255 => 9
  256..=279 => 7
  288..=319 => 5
  else => 8
})

fn Inflater.start_block(edit self) {
  @is_last_block = @input.read(1) == 1
  match @input.read(2) {
    0 => {
      @input.position = @input.position.round_up(8)
      count = @input.read(16)
      if @input.read(16) != 0xffff - count { fail Corrupt {} }
      @place = :in_stored(count)
    }
    1 => @use_codes(fixed_lengths, 288)
    2 => {
      (lengths, literal_count) = read_lengths(edit @input)
      @use_codes(lengths, literal_count)
    }
    else => fail Corrupt {}
  }
}

fn Inflater.use_codes(edit self, lengths: [u8], literal_count: Int) {
  if not @literals.set(lengths[..literal_count], huffman.literal_alphabet) { fail Corrupt {} }
  if not @distances.set(lengths[literal_count..], huffman.distance_alphabet) { fail Corrupt {} }
  @literals.pair_literals()
  @place = :in_coded
}

// Reads the lengths of a block's codes. Returns them, and how many come before those for distances.
fn read_lengths(edit input: Bits) -> (List<u8>, Int) {
  literal_count = input.read(5) + first_length_symbol
  total = literal_count + input.read(5) + 1
  var header_lengths = [u8(0); 19], header = Decoder.new<128>()
  for symbol in zlib.header_order[..input.read(4) + 4] {
    header_lengths[symbol] = u8(input.read(3))
  }

  if not header.set(header_lengths, huffman.header_alphabet) { fail Corrupt {} }
  var lengths = List<u8>()
  while lengths.size < total {
    entry = header.find_short(input.peek())
    if entry == 0 { fail Corrupt {} }
    input.position += entry & 0xff
    match entry >> 16 {
      16 => lengths.grow_by(input.read(2) + 3, lengths.last() else fail Corrupt {})
      17 => lengths.grow_by(input.read(3) + 3, 0)
      18 => lengths.grow_by(input.read(7) + 11, 0)
      length => lengths.push(u8(length))
    }
  }

  if lengths.size > total { fail Corrupt {} }
  (lengths, literal_count)
}

fn Inflater.copy_stored(edit self, left: Size, edit out: [u8], start: Size, end: Size) -> Int {
  (from, count) = (@input.position / 8, min(left, end - start))
  out[start..start + count].copy_from(@input.bytes.slice(from, from + count) else fail Corrupt {})
  @input.position += 8 * count
  @place = if count == left { :between_blocks } else { :in_stored(left - count) }
  start + count
}

// It's `simd` for the sake of the newer instructions that shift.
simd fn Inflater.decode_symbols(edit self, edit out: [u8], start: Size, end: Size) -> Int {
  input = @input.bytes
  var at = start, next = @input.position / 8, bits: u64 = 0, count = 0
  low_bits.refill_padded(input, edit next, edit bits, edit count)
  consume(u32(@input.position % 8), edit bits, edit count)
  var entry = @literals.find_short(bits)
  while at < end {
    // That's enough bits for a match and the start of the next code, or for five codes of literals.
    low_bits.refill_padded(input, edit next, edit bits, edit count)
    if (entry & literal) != 0 {
      for _ in 0..4 {
        out.store_le16(at, u16(entry >> 16))
        at += 1 + Int((entry >> 13) & 1)
        consume(entry, edit bits, edit count)
        entry = @literals.find_short(bits)
        if (entry & literal) == 0 { break }
      }

      continue
    }

    if (entry & ranged) == 0 {
      if (entry & block_end) != 0 {
        consume(entry, edit bits, edit count)
        @place = :between_blocks
        break
      }

      entry = @literals.find_long(bits)
      if (entry & (literal | ranged | block_end)) == 0 { fail Corrupt {} }
      continue
    }

    length = ranged_value(entry, bits)
    consume(entry, edit bits, edit count)
    far = @distances.find(bits)
    distance = ranged_value(far, bits)
    if (far & ranged) == 0 or distance > at { fail Corrupt {} }
    consume(far, edit bits, edit count)

    // A refill loads all 64 bits, though it counts fewer, so these are the right ones.
    entry = @literals.find_short(bits)
    copy_match(edit out, at, distance, length)
    at += length
  }

  @input.position = 8 * next - count
  at
}

inline fn consume(entry: u32, edit bits: u64, edit count: Int) {
  bits >>= Int(entry & 63)
  count -= Int(entry & 63)
}

// A match may overlap itself, and then repeats its first `distance` bytes. It may write 32 more.
inline fn copy_match(edit out: [u8], at: Int, distance: Int, length: Int) {
  var done = 0, back = distance
  loop {
    part: [u8; 32] = load(out, at + done - back)
    store(edit out, at + done, part)
    done += min(back, 32)
    if done >= length { return }
    back += if back < 32 { back } else { 0 }
  }
}
