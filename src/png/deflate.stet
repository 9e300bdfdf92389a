// Compresses bytes into a zlib stream, on all cores.
import parallel
import cursor/low_bits { Writer }
import ./zlib {
  Range, distance_ranges, end_of_block, farthest_match, first_length_symbol, length_ranges,
}

// Pieces are compressed apart. Their size is fixed, so the stream is the same at any thread count.
pub fn deflate(bytes: [u8], piece_size: Int = 1 << 19) -> List<u8> {
  require 0 < piece_size <= 1 << 30

  var stream: List<u8> = [0x78, 0x01]
  for piece in parallel.map(bytes.chunks(piece_size).list(), piece => compress_piece(piece)) {
    stream.extend(piece)
  }

  var out = Writer.append_to(stream)
  put_empty_block(edit out, is_last: true)
  out.out + zlib.adler32(1, bytes).be_bytes()
}

// An empty stored block ends on a whole byte, so that another piece can follow it.
fn put_empty_block(edit out: Writer, is_last: Bool) {
  out.put(Int(is_last), 3)
  out.align()
  out.put(0xffff << 16, 32)
  out.align()
}

// Some bytes as they are, and then a repeat of earlier ones, unless `length` is 0.
data Run { literals: u32, length: u16, distance: u16 }

// Shorter repeats are mostly chance in a grainy picture, and cost more than they save.
const shortest_match = 6
const longest_match = 258
const hash_bits = 14

// Returns the bytes that a match at this place would have to begin with.
inline fn prefix_at(bytes: [u8], at: Int) -> u64 {
  bytes.load_le64(at) <<% (64 - 8 * shortest_match)
}

inline fn slot_for(prefix: u64) -> Int {
  Int((prefix *% 0x9e37_79b9_7f4a_7c15) >> (64 - hash_bits))
}

// Takes each repeat that a table of the latest places finds.
fn find_runs(bytes: [u8]) -> List<Run> {
  var runs = List<Run>(), latest = List.filled(1 << hash_bits, u32(0)), start = 0, at = 1
  while at + 8 <= bytes.size {
    // A match's last byte is noted too, so that a long run goes on at distance 1, which is
    // cheapest.
    if at == start { latest[slot_for(prefix_at(bytes, at - 1))] = u32(at - 1) }
    prefix = prefix_at(bytes, at)
    earlier = Int(replace(edit latest[slot_for(prefix)], u32(at)))
    if at - earlier > farthest_match or prefix_at(bytes, earlier) != prefix {
      at += 1
      continue
    }

    length = bytes[at..].first_items(longest_match).common_prefix(bytes[earlier..]).size
    runs.push(Run { literals: u32(at - start), length: u16(length), distance: u16(at - earlier) })
    at += length
    start = at
  }

  runs.push(Run { literals: u32(bytes.size - start), length: 0, distance: 0 })
  runs
}

// For each number, the position of the last range that starts at or before it.
fn symbol_table(ranges: [Range], largest: Int) -> List<u8> {
  var symbols = List.filled(largest + 1, u8(0))
  for symbol, range in ranges { symbols[range.base..].fill(u8(symbol)) }
  symbols
}

const length_symbols = symbol_table(length_ranges, longest_match)
const distance_symbols = symbol_table(distance_ranges, farthest_match)

fn compress_piece(bytes: [u8]) -> List<u8> {
  runs = find_runs(bytes)
  (literals, distances) = codes_for_runs(bytes, runs)
  var out = Writer.new(), at = 0
  put_block_header(edit out, literals, distances)
  for run in runs {
    for byte in bytes[at..at + run.literals] { literals.put(edit out, byte) }
    at += Int(run.literals) + run.length
    if run.length == 0 { continue }

    (length, distance) = (Int(length_symbols[run.length]), Int(distance_symbols[run.distance]))
    literals.put(edit out, first_length_symbol + length)
    out.put(run.length - length_ranges[length].base, length_ranges[length].extra_bits)
    distances.put(edit out, distance)
    out.put(run.distance - distance_ranges[distance].base, distance_ranges[distance].extra_bits)
  }

  literals.put(edit out, end_of_block)
  put_empty_block(edit out, is_last: false)
  out.out
}

fn codes_for_runs(bytes: [u8], runs: [Run]) -> (Code, Code) {
  var literals = [0; zlib.literal_symbols], distances = [0; zlib.distance_symbols], at = 0
  for run in runs {
    for byte in bytes[at..at + run.literals] { literals[byte] += 1 }
    at += Int(run.literals) + run.length
    if run.length == 0 { continue }
    literals[first_length_symbol + Int(length_symbols[run.length])] += 1
    distances[distance_symbols[run.distance]] += 1
  }

  literals[end_of_block] = 1
  (Code.new(code_lengths(literals)), Code.new(code_lengths(distances)))
}

// Each code length is written in 4 bits. Packing them would save little beside a piece's size.
fn put_block_header(edit out: Writer, literals: Code, distances: Code) {
  out.put(0b100, 3)
  out.put(literals.lengths.size - first_length_symbol, 5)
  out.put(distances.lengths.size - 1, 5)
  out.put(zlib.header_order.size - 4, 4)
  for symbol in zlib.header_order {
    out.put(if symbol < 16 { 4 } else { 0 }, 3)
  }

  header = Code.new(List.filled(16, u8(4)))
  for length in literals.lengths + distances.lengths { header.put(edit out, length) }
}

type Code { lengths: List<u8>, codes: List<u16> }

fn Code.new(take lengths: List<u8>) -> Code {
  codes = zlib.codes_for(lengths) else panic("a Huffman tree has room for its leaves")
  Code { lengths, codes }
}

inline fn Code.put(self, edit out: Writer, symbol: Int) {
  out.put(@codes[symbol], @lengths[symbol])
}

// Returns the lengths of a complete Huffman code for symbols that occur this often.
fn code_lengths(counts: [Int]) -> List<u8> {
  var weights = copy counts

  // A code needs two symbols to be complete.
  if weights.count(weight => weight > 0) < 2 {
    for edit weight in weights[..2] { weight += 1 }
  }

  loop {
    depths = tree_depths(weights)
    if depths.all(depth => depth <= zlib.longest_code) { return depths }

    // Weights that are more alike make a shallower tree.
    for edit weight in weights { weight = weight.ceil_div(2) }
  }
}

fn tree_depths(weights: [Int]) -> List<u8> {
  var depths = List.filled(weights.size, u8(0)), trees = Heap<(Int, List<Int>)>()
  for symbol, weight in weights {
    if weight > 0 { trees.push((weight, [symbol]), (a, b) => a < b) }
  }

  while trees.pop((a, b) => a < b) is some((weight, symbols)) {
    (other_weight, other_symbols) = trees.pop((a, b) => a < b) else break
    joined = symbols + other_symbols
    for symbol in joined { depths[symbol] += 1 }
    trees.push((weight + other_weight, joined), (a, b) => a < b)
  }

  depths
}
