// Compresses bytes into a zlib stream. That's a header, pieces that are compressed apart, and an
// end.
import masks
import cursor/low_bits { Writer }
import ./zlib {
  Range, distance_ranges, end_of_block, farthest_match, first_length_symbol, length_ranges,
}

pub const stream_header: [u8; 2] = [0x78, 0x01]

// `checksum` is the Adler-32 of all the bytes.
pub fn stream_end(checksum: u32) -> List<u8> {
  var out = Writer.new()
  put_empty_block(edit out, is_last: true)
  out.out + checksum.be_bytes()
}

// An empty stored block ends on a whole byte, so that another piece can follow it.
fn put_empty_block(edit out: Writer, is_last: Bool) {
  out.put(Int(is_last), 3)
  out.align()
  out.put(0xffff << 16, 32)
  out.align()
}

// Some bytes as they are, and then a repeat of earlier ones, unless `length` is 0.
data Run { literals: u32, length: u16, distance: u16 }

// Gray grain changes a pixel's three colors alike, so its repeats are often just one pixel long.
const shortest_match = 3
const long_match = 16
const longest_match = 258
const hash_bits = 12
const mixer: u64 = 0x9e37_79b9_7f4a_7c15

inline fn slot_for(bytes: [u8], at: Int) -> Int {
  mixed = (bytes.load_le64(at) *% mixer) ^ bytes.load_le64(at + 8)
  Int((mixed *% mixer) >> (64 - hash_bits))
}

// Returns how many of the bytes from `at` on repeat those from `earlier`, up to `most`.
inline fn match_length(bytes: [u8], at: Int, earlier: Int, most: Int) -> Int {
  var length = 0
  while length < most and at + length + 32 <= bytes.size {
    (own, other) = (bytes[at + length..][..32], bytes[earlier + length..][..32])
    different = masks.bitmask_x32(k => own[k] != other[k])
    length += different.trailing_zeros()
    if different != 0 { break }
  }

  min(length, most)
}

// Takes each long repeat that a table of the latest places finds. The longer it finds none, the
// more places it skips, so grain takes almost no time.
simd fn find_long_runs(bytes: [u8]) -> List<Run> {
  var runs = List<Run>(), latest = [u32(0); 1 << hash_bits], start = 0, at = 1
  while at + 32 <= bytes.size {
    // A run of one byte goes at distance 1, which is cheapest.
    found = Int(replace(edit latest[slot_for(bytes, at)], u32(at)))
    word = bytes.load_le64(at)
    is_run = (word == bytes.load_le64(at - 1)) & (word == bytes.load_le64(at + 8))
    distance = if is_run { 1 } else { at - found }
    is_same = (word == bytes.load_le64(at - distance))
      & (bytes.load_le64(at + 8) == bytes.load_le64(at + 8 - distance))
    if not (is_same & (distance <= farthest_match)) {
      at += min(4 + ((at - start) >> 5), 61)
      continue
    }

    // The match still has to cover this place, since the table may only hold earlier ones.
    earliest = max(max(start, distance), at + long_match - longest_match)
    while at > earliest and bytes[at - 1] == bytes[at - 1 - distance] { at -= 1 }
    length = match_length(bytes, at, at - distance, longest_match)
    runs.push(Run { literals: u32(at - start), length: u16(length), distance: u16(distance) })
    at += length
    start = at
  }

  runs.push(Run { literals: u32(bytes.size - start), length: 0, distance: 0 })
  runs
}

// Takes repeats of every length. Like `find_long_runs`, it skips places where it has found none
// for a while, but slowly, since strong grain has few.
simd fn find_all_runs(bytes: [u8]) -> List<Run> {
  (short, middle, long) = (links_for(bytes, 3), links_for(bytes, 6), links_for(bytes, long_key))
  var runs = List<Run>(), start = 0, at = 1, recent = 1
  while at + 32 <= bytes.size {
    // The others are only tried where the short key repeats.
    nearest = distance_for(short[at])
    same = (bytes.load_le64(at) ^ bytes.load_le64(at - nearest)).trailing_zeros() / 8
    if same < shortest_match {
      at += min(1 + ((at - start) >> 3), 16)
      continue
    }

    var best = Match { length: same, distance: nearest }
    best = better(best, match_at(bytes, at, distance_for(middle[at])))

    // A pattern, such as a slanting gradient's steps, often goes on after a speck.
    best = better(best, match_at(bytes, at, recent))
    best = best_in_chain(bytes, at, long, best)
    if best.length >= long_key {
      best = better(best, match_past_end(bytes, at, long, best))
      recent = best.distance
    }

    end = at + best.length
    add_match(edit runs, bytes, start, at, best)
    (start, at) = (end, end)
  }

  runs.push(Run { literals: u32(bytes.size - start), length: 0, distance: 0 })
  runs
}

// Adds a match that was found at `at`, when the runs so far end at `start`. It may really begin
// earlier, and it replaces the last run's match if that would leave too little of it for a match.
inline fn add_match(edit runs: List<Run>, bytes: [u8], start: Int, at: Int, found: Match) {
  (end, distance) = (at + found.length, found.distance)
  last = runs.last() else Run { literals: 0, length: 0, distance: 0 }
  last_start = start - last.length
  earliest = max(max(last_start, distance), end - longest_match)
  var first = at, from = start
  while first > earliest and bytes[first - 1] == bytes[first - 1 - distance] { first -= 1 }
  if first < start and first - last_start < shortest_match {
    from = last_start - last.literals
    _ = runs.pop()
  } else {
    first = max(first, start)
  }

  runs.push(Run { literals: u32(first - from), length: u16(end - first), distance: u16(distance) })
}

const link_bits = 14

// For each place, returns how far back its next `key_size` bytes were last seen. That's only a
// guess, since it goes by a hash and wraps at 16 bits, but it never leads to before the start.
inline fn links_for(bytes: [u8], key_size: Int) -> List<u16> {
  var latest = [u16(0); 1 << link_bits]
  List.filled_by(max(bytes.size - 16, 0), at => {
    key = if key_size <= 8 {
      bytes.load_le64(at) <<% (64 - 8 * key_size)
    } else {
      (bytes.load_le64(at) *% mixer) ^ bytes.load_le64(at + key_size - 8)
    }

    slot = Int((key *% mixer) >> (64 - link_bits))
    u16.wrap(at) -% replace(edit latest[slot], u16.wrap(at))
  })
}

// In place of a link that's out of reach, it's worth trying a run of one byte.
inline fn distance_for(link: u16) -> Int {
  if 1 <= link <= farthest_match { link } else { 1 }
}

data Match { length: Int, distance: Int }

inline fn match_at(bytes: [u8], at: Int, distance: Int) -> Match {
  Match { length: match_length(bytes, at, at - distance, longest_match), distance }
}

// A byte that's repeated saves about 4 bits, and each doubling of the distance costs one.
inline fn Match.saving(self) -> Int { 4 * @length - @distance.bit_width() }

inline fn better(known: Match, other: Match) -> Match {
  if (other.length >= known.length) & (other.saving() > known.saving()) { other } else { known }
}

const long_key = 12
const least_tries = 8

// Follows the links from place to place. In faint grain many begin alike, and the latest is seldom
// the best. A longer match leaves fewer places to search from, so it pays for more tries.
inline fn best_in_chain(bytes: [u8], at: Int, links: [u16], known: Match) -> Match {
  var distance = distance_for(links[at]), tries = 1
  var best = better(known, match_at(bytes, at, distance))
  while has_key(bytes, at, distance) and tries < least_tries + best.length / 2 {
    (distance, tries) = (distance + links[at - distance], tries + 1)
    if distance > farthest_match { break }

    // To be better, a farther match has to be longer. Few have even the last word of that.
    needed = best.length + Int(distance >= best.distance)
    if needed > longest_match or at + needed > bytes.size { break }
    if has_word(bytes, at + max(needed - 8, 0), distance) {
      best = better(best, match_at(bytes, at, distance))
    }
  }

  best
}

inline fn has_word(bytes: [u8], at: Int, distance: Int) -> Bool {
  bytes.load_le64(at) == bytes.load_le64(at - distance)
}

inline fn has_key(bytes: [u8], at: Int, distance: Int) -> Bool {
  has_word(bytes, at, distance) & has_word(bytes, at + long_key - 8, distance)
}

// A longer match has to have the byte that ended this one, so try where that key was last seen.
inline fn match_past_end(bytes: [u8], at: Int, links: [u16], found: Match) -> Match {
  link = links.get(at + found.length + 1 - long_key) else 0
  match_at(bytes, at, min(distance_for(link), at))
}

// For each number, the position of the last range that starts at or before it.
fn symbol_table(ranges: [Range], largest: Int) -> List<u8> {
  var symbols = List.filled(largest + 1, u8(0))
  for symbol, range in ranges { symbols[range.base..].fill(u8(symbol)) }
  symbols
}

const length_symbols = symbol_table(length_ranges, longest_match)
const distance_symbols = symbol_table(distance_ranges, farthest_match)

// Four of its codes fit in a word, after the 7 bits that may be waiting there.
const longest_code = 14

// Appends a piece of a stream.
pub fn compress_piece(bytes: [u8], edit stream: List<u8>) {
  require bytes.size <= 1 << 30

  // Without gray grain, short repeats may be only chance, and then they cost more than they save.
  var piece = piece_for(bytes, plan_for(bytes, find_long_runs(bytes)))
  all = plan_for(bytes, find_all_runs(bytes))
  if all.estimated_bits < 8 * piece.size {
    other = piece_for(bytes, all)
    if other.size < piece.size { piece = other }
  }

  stream.extend(piece)
}

// How to write some bytes. The estimate leaves out the header, and goes by a sample of long runs.
type Plan { runs: List<Run>, literals: Code, distances: Code, estimated_bits: Int }

fn piece_for(bytes: [u8], plan: Plan) -> List<u8> {
  (runs, literals, distances) = (plan.runs, plan.literals, plan.distances)
  var head = Writer.new()
  put_block_header(edit head, literals, distances)
  var stream = head.out

  // No byte takes more than 14 bits, alone or in a match.
  var at = stream.size, word = head.buffer, count = head.pending
  stream.grow_by(2 * bytes.size + 32, 0)
  low_bits.flush_bytes(edit stream, edit at, edit word, edit count)
  (at, word, count) = put_runs(bytes, runs, literals, distances, edit stream, at, word, count)
  stream.truncate(at)

  var tail = Writer.append_to(stream.take())
  tail.put(Int(word), count)
  literals.put(edit tail, end_of_block)
  put_empty_block(edit tail, is_last: false)
  tail.out
}

// Writes at `start`, after some bits that are waiting. Returns the same three for what comes next.
simd fn put_runs(
  bytes: [u8],
  runs: [Run],
  literals: Code,
  distances: Code,
  edit out: [u8],
  start: Int,
  waiting: u64,
  waiting_count: Int,
) -> (Int, u64, Int) {
  var from = 0, at = start, word = waiting, count = waiting_count
  (codes, lengths) = (literals.codes[..256], literals.lengths[..256])
  for run in runs {
    plain = bytes[from..from + run.literals]
    whole = plain.size.round_down(4)
    for i in 0..whole by 4 {
      var group: u64 = 0, size = 0
      for k in 0..4 {
        group |= u64(codes[plain[i + k]]) << size
        size += lengths[plain[i + k]]
      }

      put_bits(edit out, edit at, edit word, edit count, group, size)
    }

    var rest: u64 = 0, rest_size = 0
    for byte in plain[whole..] {
      rest |= u64(codes[byte]) << rest_size
      rest_size += lengths[byte]
    }

    put_bits(edit out, edit at, edit word, edit count, rest, rest_size)
    from += Int(run.literals) + run.length
    if run.length == 0 { continue }

    (length, distance) = (Int(length_symbols[run.length]), Int(distance_symbols[run.distance]))
    (first, first_size) =
      literals.in_range(first_length_symbol + length, length_ranges[length], run.length)
    (second, second_size) = distances.in_range(distance, distance_ranges[distance], run.distance)
    put_bits(
      edit out,
      edit at,
      edit word,
      edit count,
      first | (second << first_size),
      first_size + second_size,
    )
  }

  (at, word, count)
}

inline fn put_bits(
  edit out: [u8],
  edit at: Int,
  edit word: u64,
  edit count: Int,
  bits: u64,
  size: Int,
) {
  word |= bits << count
  count += size
  low_bits.flush_bytes(edit out, edit at, edit word, edit count)
}

// In a long run of literals, only one block in this many is counted.
const sampled = 8
const block_size = 64

fn plan_for(bytes: [u8], take runs: List<Run>) -> Plan {
  var literals = [0; zlib.literal_symbols], distances = [0; zlib.distance_symbols], at = 0
  var tallies = [[u32(0); 256]; 4], skipped_any = false
  for run in runs {
    var plain = bytes[at..at + run.literals]
    while plain.size >= sampled * block_size {
      for i, byte in plain[..block_size] { tallies[i % 4][byte] += sampled }
      (plain, skipped_any) = (plain[sampled * block_size..], true)
    }

    for i, byte in plain { tallies[i % 4][byte] += 1 }
    at += Int(run.literals) + run.length
    if run.length == 0 { continue }
    literals[first_length_symbol + Int(length_symbols[run.length])] += 1
    distances[distance_symbols[run.distance]] += 1
  }

  // Any byte may be among those that weren't counted, so then each needs a code.
  for byte in 0..256 {
    literals[byte] = tallies.sum(tally => Int(tally[byte])) + Int(skipped_any)
  }

  literals[end_of_block] = 1
  (literal_code, distance_code) =
    (Code.new(code_lengths(literals)), Code.new(code_lengths(distances)))
  estimated_bits = literal_code.bits_for(literals, length_ranges)
    + distance_code.bits_for(distances, distance_ranges)
  Plan { runs, literals: literal_code, distances: distance_code, estimated_bits }
}

// A header has 3 bits for the length of each of its own codes.
const longest_header_code = 7

// The code lengths have a code of their own, since a piece with little grain is only a few hundred
// bytes.
fn put_block_header(edit out: Writer, literals: Code, distances: Code) {
  items = header_items(literals.lengths + distances.lengths)
  var counts = [0; 19]
  for (symbol, _) in items { counts[symbol] += 1 }
  header = Code.new(code_lengths(counts, longest_header_code))

  out.put(0b100, 3)
  out.put(literals.lengths.size - first_length_symbol, 5)
  out.put(distances.lengths.size - 1, 5)
  out.put(zlib.header_order.size - 4, 4)
  for symbol in zlib.header_order { out.put(header.lengths[symbol], 3) }
  for (symbol, count) in items {
    header.put(edit out, symbol)
    if symbol == many_zeros { out.put(count - 11, 7) }
  }
}

// This symbol stands for 11 to 138 lengths of 0.
const many_zeros = 18

// Returns a header's symbols, each with the number of lengths that it stands for.
fn header_items(lengths: [CodeLength]) -> List<(Int, Int)> {
  var items = List<(Int, Int)>(), at = 0
  while at < lengths.size {
    next = lengths[at..].first_items(138)
    zeros = next.find_where(length => length != 0) else next.size
    item = if zeros >= 11 { (many_zeros, zeros) } else { (Int(next[0]), 1) }
    items.push(item)
    at += item.1
  }

  items
}

type CodeLength = u8 where it <= longest_code
type Code { lengths: List<CodeLength>, codes: List<u16> }

fn Code.new(lengths: [u8]) -> Code {
  codes = zlib.codes_for(lengths) else panic("a Huffman tree has room for its leaves")
  Code { lengths: lengths.map(length => CodeLength(length)), codes }
}

inline fn Code.put(self, edit out: Writer, symbol: Int) {
  out.put(@codes[symbol], @lengths[symbol])
}

// Returns the bits that symbols take if they occur this often. The last ones stand for `ranges`.
fn Code.bits_for(self, counts: [Int], ranges: [Range]) -> Int {
  var bits = 0
  for symbol, count in counts { bits += count * @lengths[symbol] }
  for i, count in counts.last_items(ranges.size) { bits += count * ranges[i].extra_bits }
  bits
}

// Returns a symbol's code with the extra bits for a number in its range, and how many bits that is.
inline fn Code.in_range(self, symbol: Int, range: Range, number: u16) -> (u64, Int) {
  length = Int(@lengths[symbol])
  (u64(@codes[symbol]) | (u64(number - range.base) << length), length + range.extra_bits)
}

// Returns the lengths of a complete Huffman code for symbols that occur this often.
fn code_lengths(counts: [Int], longest: Int = longest_code) -> List<u8> {
  var weights = copy counts

  // A code needs two symbols to be complete.
  if weights.count(weight => weight > 0) < 2 {
    for edit weight in weights[..2] { weight += 1 }
  }

  loop {
    depths = tree_depths(weights)
    if depths.all(depth => depth <= longest) { return depths }

    // Weights that are more alike make a shallower tree.
    for edit weight in weights { weight = weight.ceil_div(2) }
  }
}

// Trees are made in the order of their weights, so the lightest is always at the front of the
// leaves or of the trees.
fn tree_depths(weights: [Int]) -> List<u8> {
  var symbols = List.filled_by(weights.size, symbol => symbol).filter(symbol => weights[symbol] > 0)
  symbols.sort_by(symbol => weights[symbol])
  var nodes = symbols.map(symbol => weights[symbol]), parents = List.filled(2 * symbols.size - 1, 0)
  var leaf = 0, tree = symbols.size
  while nodes.size < parents.size {
    var weight = 0
    for _ in 0..2 {
      is_leaf = leaf < symbols.size and (tree == nodes.size or nodes[leaf] <= nodes[tree])
      edit lightest = if is_leaf { leaf } else { tree }
      weight += nodes[lightest]
      parents[lightest] = nodes.size
      lightest += 1
    }

    nodes.push(weight)
  }

  var node_depths = List.filled(nodes.size, u8(0)), depths = List.filled(weights.size, u8(0))
  for node in reverse 0..nodes.size - 1 { node_depths[node] = node_depths[parents[node]] + 1 }
  for node, symbol in symbols { depths[symbol] = node_depths[node] }
  depths
}
