// Compresses bytes into a zlib stream. That's a header, pieces that are compressed apart, and an
// end.
import cursor/low_bits { Writer }
import ./codes { Code, CodeLength }
import ./repeats { Sequence }
import ./zlib {
  Range, distance_ranges, end_of_block, farthest_match, first_length_symbol, length_ranges,
  longest_match,
}

pub const stream_header: [u8; 2] = [0x78, 0x01]

// `checksum` is the Adler-32 of all the bytes.
pub fn stream_end(checksum: u32) -> List<u8> {
  var out = Writer.new()
  put_empty_block(edit out, is_last: true)
  out.out + checksum.be_bytes()
}

// An empty stored block ends on a whole byte, so that another piece can follow it.
fn put_empty_block(edit out: Writer, is_last: Bool) {
  out.put(Int(is_last), 3)
  out.align()
  out.put(0xffff << 16, 32)
  out.align()
}

// For each number, the position of the last range that starts at or before it.
fn symbol_table(ranges: [Range], largest: Int) -> List<u8> {
  var symbols = List.filled(largest + 1, u8(0))
  for symbol, range in ranges { symbols[range.base..].fill(u8(symbol)) }
  symbols
}

const length_symbols = symbol_table(length_ranges, longest_match)
const distance_symbols = symbol_table(distance_ranges, farthest_match)

// Appends a piece of a stream.
pub fn compress_piece(bytes: [u8], edit stream: List<u8>) {
  require bytes.size <= 1 << 30

  // Without gray grain, short repeats may be only chance, and then they cost more than they save.
  var piece = piece_for(bytes, plan_for(bytes, repeats.find_long(bytes)))
  all = plan_for(bytes, repeats.find_all(bytes))
  if all.estimated_bits < 8 * piece.size {
    other = piece_for(bytes, all)
    if other.size < piece.size { piece = other }
  }

  stream.extend(piece)
}

// How to write some bytes. The estimate leaves out the header, and goes by a sample where there are
// many literals together.
type Plan { sequences: List<Sequence>, literals: Code, distances: Code, estimated_bits: Int }

fn piece_for(bytes: [u8], plan: Plan) -> List<u8> {
  (sequences, literals, distances) = (plan.sequences, plan.literals, plan.distances)
  var head = Writer.new()
  put_block_header(edit head, literals, distances)
  var stream = head.out

  // No byte takes more than two bytes, alone or in a match.
  var at = stream.size, word = head.buffer, count = head.pending
  stream.grow_by(2 * bytes.size + 32, 0)
  low_bits.flush_bytes(edit stream, edit at, edit word, edit count)
  (at, word, count) =
    put_sequences(bytes, sequences, literals, distances, edit stream, at, word, count)
  stream.truncate(at)

  var tail = Writer.append_to(stream.take())
  tail.put(Int(word), count)
  literals.put(edit tail, end_of_block)
  put_empty_block(edit tail, is_last: false)
  tail.out
}

// Writes at `start`, after some bits that are waiting. Returns the same three for what comes next.
simd fn put_sequences(
  bytes: [u8],
  sequences: [Sequence],
  literals: Code,
  distances: Code,
  edit out: [u8],
  start: Int,
  waiting: u64,
  waiting_count: Int,
) -> (Int, u64, Int) {
  var from = 0, at = start, word = waiting, count = waiting_count
  (byte_codes, lengths) = (literals.codes[..256], literals.lengths[..256])
  for sequence in sequences {
    plain = bytes[from..from + sequence.literals]
    whole = plain.size.round_down(4)
    for i in 0..whole by 4 {
      var four: u64 = 0, size = 0
      for k in 0..4 {
        four |= u64(byte_codes[plain[i + k]]) << size
        size += lengths[plain[i + k]]
      }

      put_bits(edit out, edit at, edit word, edit count, four, size)
    }

    var rest: u64 = 0, rest_size = 0
    for byte in plain[whole..] {
      rest |= u64(byte_codes[byte]) << rest_size
      rest_size += lengths[byte]
    }

    put_bits(edit out, edit at, edit word, edit count, rest, rest_size)
    from += Int(sequence.literals) + sequence.length
    if sequence.length == 0 { continue }

    (length, distance) =
      (Int(length_symbols[sequence.length]), Int(distance_symbols[sequence.distance]))
    (first, first_size) =
      literals.in_range(first_length_symbol + length, length_ranges[length], sequence.length)
    (second, second_size) =
      distances.in_range(distance, distance_ranges[distance], sequence.distance)
    put_bits(
      edit out,
      edit at,
      edit word,
      edit count,
      first | (second << first_size),
      first_size + second_size,
    )
  }

  (at, word, count)
}

inline fn put_bits(
  edit out: [u8],
  edit at: Int,
  edit word: u64,
  edit count: Int,
  bits: u64,
  size: Int,
) {
  word |= bits << count
  count += size
  low_bits.flush_bytes(edit out, edit at, edit word, edit count)
}

// Where there are many literals together, only one group in this many is counted.
const sampled = 8
const group_size = 64

fn plan_for(bytes: [u8], take sequences: List<Sequence>) -> Plan {
  var literals = [0; zlib.literal_symbols], distances = [0; zlib.distance_symbols], at = 0
  var tallies = [[u32(0); 256]; 4], skipped_any = false
  for sequence in sequences {
    var plain = bytes[at..at + sequence.literals]
    while plain.size >= sampled * group_size {
      for i, byte in plain[..group_size] { tallies[i % 4][byte] += sampled }
      (plain, skipped_any) = (plain[sampled * group_size..], true)
    }

    for i, byte in plain { tallies[i % 4][byte] += 1 }
    at += Int(sequence.literals) + sequence.length
    if sequence.length == 0 { continue }
    literals[first_length_symbol + Int(length_symbols[sequence.length])] += 1
    distances[distance_symbols[sequence.distance]] += 1
  }

  // Any byte may be among those that weren't counted, so then each needs a code.
  for byte in 0..256 {
    literals[byte] = tallies.sum(tally => Int(tally[byte])) + Int(skipped_any)
  }

  literals[end_of_block] = 1
  (literal_code, distance_code) = (Code.new(literals), Code.new(distances))
  estimated_bits = literal_code.bits_for(literals, length_ranges)
    + distance_code.bits_for(distances, distance_ranges)
  Plan { sequences, literals: literal_code, distances: distance_code, estimated_bits }
}

// The code lengths have a code of their own, since a piece with little grain is only a few hundred
// bytes.
fn put_block_header(edit out: Writer, literals: Code, distances: Code) {
  items = header_items(literals.lengths + distances.lengths)
  var counts = [0; zlib.header_symbols]
  for (symbol, _) in items { counts[symbol] += 1 }
  header = Code.new(counts, zlib.longest_header_code)

  out.put(0b100, 3)
  out.put(literals.lengths.size - first_length_symbol, 5)
  out.put(distances.lengths.size - 1, 5)
  out.put(zlib.header_order.size - 4, 4)
  for symbol in zlib.header_order { out.put(header.lengths[symbol], 3) }
  for (symbol, count) in items {
    header.put(edit out, symbol)
    if symbol == many_zeros.symbol { out.put(count - many_zeros.least, many_zeros.extra_bits) }
  }
}

// This is the only shorthand that's written.
const many_zeros = zlib.Shorthand.many_zeros

// Returns a header's symbols, each with the number of lengths that it stands for.
fn header_items(lengths: [CodeLength]) -> List<(Int, Int)> {
  var items = List<(Int, Int)>(), at = 0
  while at < lengths.size {
    next = lengths[at..].first_items(many_zeros.most())
    zeros = next.find_where(length => length != 0) else next.size
    item = if zeros >= many_zeros.least { (many_zeros.symbol, zeros) } else { (Int(next[0]), 1) }
    items.push(item)
    at += item.1
  }

  items
}
