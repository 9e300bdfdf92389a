// Reads the blocks of a deflate stream.
import cursor/low_bits
import ../columns { load, store }
import ./huffman { Decoder, block_end, literal, ranged, ranged_value }
import ./zlib { Shorthand, first_length_symbol }

pub data Corrupt {}

// A last match may run past the end that's asked for, and matches are copied 16 items at a time.
pub const slack = 512

type Place = between_blocks | in_stored(Size) | in_coded

pub type Reader {
  input: Bits,
  place: Place = :between_blocks,
  pub readonly is_last_block: Bool = false,
  literals: Decoder<2048> = Decoder.new<2048>(),
  distances: Decoder<512> = Decoder.new<512>(),
}

// Positions count bits.
pub fn Reader.new(stream: [u8], position: Size) -> Reader {
  Reader { input: Bits { bytes: stream, position } }
}

pub fn Reader.position(self) -> Size { @input.position }

pub fn Reader.is_between_blocks(self) -> Bool { @place is :between_blocks }

// Goes to the start of another block.
pub fn Reader.jump_to(edit self, position: Size) {
  (@input.position, @place, @is_last_block) = (position, :between_blocks, false)
}

// Returns whether every string of bits begins with one of the block's codes for literals.
pub fn Reader.has_complete_code(self) -> Bool { @literals.is_complete }

// Goes on with a block. This and the functions that it calls write from `start` until they reach
// `end`, or the block's. They return how much of `out` is then filled. `item` converts a byte.
pub inline fn Reader.decode<T: Plain>(
  edit self,
  edit out: [T],
  start: Size,
  end: Size,
  item: fn(u8) -> T,
) -> Int {
  match @place {
    :between_blocks => start
    :in_stored(left) => @copy_stored(left, edit out, start, end, item)
    :in_coded => @decode_symbols(edit out, start, end, item)
  }
}

// Past the end it reads zeros. They soon make a block that's refused, or leave no checksum.
type Bits { bytes: [u8], position: Size }

inline fn Bits.peek(self) -> u64 { low_bits.peek_at(@bytes, @position) }

inline fn Bits.read(edit self, count: Int) -> Int {
  require 0 <= count <= 16

  value = Int(@peek() & ((u64(1) << count) - 1))
  @position += count
  value
}

const fixed_lengths = List<u8>.filled_by(288 + 32, symbol => match symbol {
  144..=255 => 9
  256..=279 => 7
  288..=319 => 5
  else => 8
})

// Reads a block's header.
pub fn Reader.start_block(edit self) {
  @is_last_block = @input.read(1) == 1
  match @input.read(2) {
    0 => {
      @input.position = @input.position.round_up(8)
      count = @input.read(16)
      if @input.read(16) != 0xffff - count { fail Corrupt {} }
      @place = :in_stored(count)
    }
    1 => @use_codes(fixed_lengths, 288)
    2 => {
      (lengths, literal_count) = read_lengths(edit @input)
      @use_codes(lengths, literal_count)
    }
    else => fail Corrupt {}
  }
}

fn Reader.use_codes(edit self, lengths: [u8], literal_count: Int) {
  if not @literals.set(lengths[..literal_count], huffman.literal_alphabet) { fail Corrupt {} }
  if not @distances.set(lengths[literal_count..], huffman.distance_alphabet) { fail Corrupt {} }
  @literals.pair_literals()
  @place = :in_coded
}

// Reads the lengths of a block's codes. Returns them, and how many come before those for distances.
fn read_lengths(edit input: Bits) -> (List<u8>, Int) {
  literal_count = input.read(5) + first_length_symbol
  total = literal_count + input.read(5) + 1
  var header_lengths = [u8(0); zlib.header_symbols], header = Decoder.new<128>()
  for symbol in zlib.header_order[..input.read(4) + 4] {
    header_lengths[symbol] = u8(input.read(3))
  }

  if not header.set(header_lengths, huffman.header_alphabet) { fail Corrupt {} }
  var lengths = List<u8>()
  while lengths.size < total {
    entry = header.find_short(input.peek())
    if entry == 0 { fail Corrupt {} }
    input.position += entry & 0xff
    symbol = Int(entry >> 16)
    if Shorthand.of(symbol) is some(shorthand) {
      length = if shorthand is :same_again { lengths.last() else fail Corrupt {} } else { 0 }
      lengths.grow_by(shorthand.least + input.read(shorthand.extra_bits), length)
    } else {
      lengths.push(u8(symbol))
    }
  }

  if lengths.size > total { fail Corrupt {} }
  (lengths, literal_count)
}

inline fn Reader.copy_stored<T: Plain>(
  edit self,
  left: Size,
  edit out: [T],
  start: Size,
  end: Size,
  item: fn(u8) -> T,
) -> Int {
  (from, count) = (@input.position / 8, min(left, end - start))
  stored = @input.bytes.slice(from, from + count) else fail Corrupt {}
  for i, edit copied in out[start..][..stored.size] { copied = item(stored[i]) }
  @input.position += 8 * count
  @place = if count == left { :between_blocks } else { :in_stored(left - count) }
  start + count
}

// It's `simd` for the sake of the newer instructions that shift.
simd fn Reader.decode_symbols<T: Plain>(
  edit self,
  edit out: [T],
  start: Size,
  end: Size,
  item: fn(u8) -> T,
) -> Int {
  input = @input.bytes
  var at = start, next = @input.position / 8, bits: u64 = 0, count = 0
  low_bits.refill_padded(input, edit next, edit bits, edit count)
  consume(u32(@input.position % 8), edit bits, edit count)
  var entry = @literals.find_short(bits)
  while at < end {
    // That's enough bits for a match and the start of the next code, or for five codes of literals.
    low_bits.refill_padded(input, edit next, edit bits, edit count)
    if (entry & literal) != 0 {
      for _ in 0..4 {
        edit pair = out[at..at + 2]
        (pair[0], pair[1]) = (item(u8.wrap(entry >> 16)), item(u8(entry >> 24)))
        at += 1 + Int((entry >> 13) & 1)
        consume(entry, edit bits, edit count)
        entry = @literals.find_short(bits)
        if (entry & literal) == 0 { break }
      }

      continue
    }

    if (entry & ranged) == 0 {
      if (entry & block_end) != 0 {
        consume(entry, edit bits, edit count)
        @place = :between_blocks
        break
      }

      entry = @literals.find_long(bits)
      if (entry & (literal | ranged | block_end)) == 0 { fail Corrupt {} }
      continue
    }

    length = ranged_value(entry, bits)
    consume(entry, edit bits, edit count)
    far = @distances.find(bits)
    distance = ranged_value(far, bits)
    if (far & ranged) == 0 or distance > at { fail Corrupt {} }
    consume(far, edit bits, edit count)

    // A refill loads all 64 bits, though it counts fewer, so these are the right ones.
    entry = @literals.find_short(bits)
    copy_match(edit out, at, distance, length)
    at += length
  }

  @input.position = 8 * next - count
  at
}

inline fn consume(entry: u32, edit bits: u64, edit count: Int) {
  bits >>= Int(entry & 63)
  count -= Int(entry & 63)
}

// A match may overlap itself, and then repeats its first `distance` bytes. It may write 16 more.
inline fn copy_match<T: Plain>(edit out: [T], at: Int, distance: Int, length: Int) {
  var done = 0, back = distance
  loop {
    part: [T; 16] = load(out, at + done - back)
    store(edit out, at + done, part)
    done += min(back, 16)
    if done >= length { return }
    back += if back < 16 { back } else { 0 }
  }
}
