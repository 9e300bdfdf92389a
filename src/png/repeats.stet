// Two searches for the bytes that repeat earlier ones. `find_long` is quick, and `find_all` is
// thorough. Their numbers were tuned on the pictures in test/, and each decides a file's bytes.
import masks
import ./zlib { farthest_match, longest_match }

// Some bytes as they are, and then a repeat of earlier ones, unless `length` is 0.
pub data Sequence { literals: u32, length: u16, distance: u16 }

data Match { length: Int, distance: Int }

// Bytes are compared a word or a vector at a time. No search starts in the last vector's bytes.
const word_size = 8
const vector_size = 32

// Returns the repeat, which may be empty, of the bytes that are `distance` before `at`.
inline fn match_at(bytes: [u8], at: Int, distance: Int) -> Match {
  var length = 0
  while length < longest_match and at + length + vector_size <= bytes.size {
    own = bytes[at + length..][..vector_size]
    other = bytes[at - distance + length..][..vector_size]
    different = masks.bitmask_x32(k => own[k] != other[k])
    length += different.trailing_zeros()
    if different != 0 { break }
  }

  Match { length: min(length, longest_match), distance }
}

inline fn has_word(bytes: [u8], at: Int, distance: Int) -> Bool {
  bytes.load_le64(at) == bytes.load_le64(at - distance)
}

// A place's *key* is its next few bytes, which take at most two words.
const longest_key = 2 * word_size

// Does a key that's longer than a word repeat the one that's `distance` before it?
inline fn has_key(bytes: [u8], at: Int, key_size: Int, distance: Int) -> Bool {
  has_word(bytes, at, distance) & has_word(bytes, at + key_size - word_size, distance)
}

const mixer: u64 = 0x9e37_79b9_7f4a_7c15

// Returns a hash of a place's key, in `bits` bits.
inline fn slot_for(bytes: [u8], at: Int, key_size: Int, bits: Int) -> Int {
  key = if key_size <= word_size {
    bytes.load_le64(at) <<% (8 * (word_size - key_size))
  } else {
    (bytes.load_le64(at) *% mixer) ^ bytes.load_le64(at + key_size - word_size)
  }

  Int((key *% mixer) >> (64 - bits))
}

// The longer a search finds no repeat, the more places it skips. Its stride starts at `least`, and
// grows by one for every 2 to the `patience` bytes since the last repeat, up to `most`.
data Pace { least: Int, patience: Int, most: Int }

inline fn Pace.stride(self, unmatched: Int) -> Int { min(@least + (unmatched >> @patience), @most) }

// The quick search

const long_match = longest_key
const quick_slot_bits = 12

// At this pace, grain takes almost no time.
const quick_pace = Pace { least: 4, patience: 5, most: 61 }

// Takes each long repeat that a table of the latest places finds.
pub simd fn find_long(bytes: [u8]) -> List<Sequence> {
  var sequences = List<Sequence>(), latest = [u32(0); 1 << quick_slot_bits], start = 0, at = 1
  while at + vector_size <= bytes.size {
    found = Int(replace(edit latest[slot_for(bytes, at, long_match, quick_slot_bits)], u32(at)))

    // One byte that's repeated goes at distance 1, which is cheapest.
    is_one_byte = has_word(bytes, at, 1) & has_word(bytes, at + word_size, word_size)
    distance = if is_one_byte { 1 } else { at - found }
    if not (has_key(bytes, at, long_match, distance) & (distance <= farthest_match)) {
      at += quick_pace.stride(at - start)
      continue
    }

    // The match still has to cover this place, since the table may only hold earlier ones.
    at = extended_back(bytes, at, distance, max(start, at + long_match - longest_match))
    length = match_at(bytes, at, distance).length
    sequences.push(sequence(at - start, length, distance))
    at += length
    start = at
  }

  sequences.push(sequence(bytes.size - start, 0, 0))
  sequences
}

inline fn sequence(literals: Int, length: Int, distance: Int) -> Sequence {
  Sequence { literals: u32(literals), length: u16(length), distance: u16(distance) }
}

// Returns where a repeat that was found at `at` really begins, but no place before `limit`.
inline fn extended_back(bytes: [u8], at: Int, distance: Int, limit: Int) -> Int {
  earliest = max(limit, distance)
  var first = at
  while first > earliest and bytes[first - 1] == bytes[first - 1 - distance] { first -= 1 }
  first
}

// The thorough search

// Gray grain changes a pixel's three colors alike, so its repeats are often just one pixel long.
const shortest_match = 3

// Its keys are one, two and four RGB pixels.
const short_key = shortest_match
const middle_key = 6
const long_key = 12
const thorough_slot_bits = 14

// It speeds up only a little, since strong grain has few repeats, and they're short.
const thorough_pace = Pace { least: 1, patience: 3, most: 16 }

// Takes repeats of every length. It only searches where the short key repeats.
pub simd fn find_all(bytes: [u8]) -> List<Sequence> {
  links = Links.of(bytes)
  var sequences = List<Sequence>(), start = 0, at = 1, last_long_distance = 1
  while at + vector_size <= bytes.size {
    nearest = match_in_word(bytes, at, distance_for(links.short[at]))
    if nearest.length < shortest_match {
      at += thorough_pace.stride(at - start)
      continue
    }

    best = best_match(bytes, at, links, nearest, edit last_long_distance)
    add_match(edit sequences, bytes, start, at, best)
    at += best.length
    start = at
  }

  sequences.push(sequence(bytes.size - start, 0, 0))
  sequences
}

// Returns the best of five guesses, or the earlier one in a tie:
// 1. `nearest`, which is where the short key was last seen.
// 2. Where the middle key was last seen.
// 3. The last long match's distance, which this keeps up to date. A pattern, such as a slanting
//    gradient's steps, often goes on after a speck.
// 4. The latest places with the long key.
// 5. If the best so far is long, a place that also has the byte that ended it.
inline fn best_match(
  bytes: [u8],
  at: Int,
  links: Links,
  nearest: Match,
  edit last_long_distance: Int,
) -> Match {
  var best = better(nearest, match_at(bytes, at, distance_for(links.middle[at])))
  best = better(best, match_at(bytes, at, last_long_distance))
  best = best_in_chain(bytes, at, links.long, best)
  if best.length >= long_key {
    best = better(best, match_past_end(bytes, at, links.long, best))
    last_long_distance = best.distance
  }

  best
}

inline fn better(known: Match, other: Match) -> Match {
  if (other.length >= known.length) & (other.saving() > known.saving()) { other } else { known }
}

// A byte that's repeated saves about this many bits, and each doubling of the distance costs one.
const bits_saved_per_byte = 4

inline fn Match.saving(self) -> Int { bits_saved_per_byte * @length - @distance.bit_width() }

// Like `match_at`, but it looks no further than one word.
inline fn match_in_word(bytes: [u8], at: Int, distance: Int) -> Match {
  different = bytes.load_le64(at) ^ bytes.load_le64(at - distance)
  Match { length: different.trailing_zeros() / 8, distance }
}

// A longer match leaves fewer places to search from, so it pays for more steps along a chain.
const least_chain_steps = 8
const bytes_per_chain_step = 2

// Follows the links from place to place. In faint grain many begin alike, and the latest is seldom
// the best.
inline fn best_in_chain(bytes: [u8], at: Int, links: [u16], known: Match) -> Match {
  var distance = distance_for(links[at]), steps = 1
  var best = better(known, match_at(bytes, at, distance))
  while has_key(bytes, at, long_key, distance)
      and steps < least_chain_steps + best.length / bytes_per_chain_step {
    (distance, steps) = (distance + links[at - distance], steps + 1)
    if distance > farthest_match { break }

    // To be better, a farther match has to be longer. Few have even the last word of that.
    needed = best.length + Int(distance >= best.distance)
    if needed > longest_match or at + needed > bytes.size { break }
    if has_word(bytes, at + max(needed - word_size, 0), distance) {
      best = better(best, match_at(bytes, at, distance))
    }
  }

  best
}

// Tries where the key that ends just after `found` was last seen.
inline fn match_past_end(bytes: [u8], at: Int, links: [u16], found: Match) -> Match {
  link = links.get(at + found.length + 1 - long_key) else 0
  match_at(bytes, at, min(distance_for(link), at))
}

// Adds a match that was found at `at`, when the sequences so far end at `start`. It may really
// begin earlier, and it replaces the last sequence's match if that would leave too little of it for
// one.
inline fn add_match(
  edit sequences: List<Sequence>,
  bytes: [u8],
  start: Int,
  at: Int,
  found: Match,
) {
  end = at + found.length
  last = sequences.last() else sequence(0, 0, 0)
  last_start = start - last.length
  var first = extended_back(bytes, at, found.distance, max(last_start, end - longest_match))
  var from = start
  if first < start and first - last_start < shortest_match {
    from = last_start - last.literals
    _ = sequences.pop()
  } else {
    first = max(first, start)
  }

  sequences.push(sequence(first - from, end - first, found.distance))
}

// For each place, how far back each of its keys was last seen. That's only a guess, since it goes
// by a hash and wraps at 16 bits, but it never leads to before the start.
type Links { short: List<u16>, middle: List<u16>, long: List<u16> }

inline fn Links.of(bytes: [u8]) -> Links {
  Links {
    short: links_for(bytes, short_key),
    middle: links_for(bytes, middle_key),
    long: links_for(bytes, long_key),
  }
}

inline fn links_for(bytes: [u8], key_size: Int) -> List<u16> {
  var latest = [u16(0); 1 << thorough_slot_bits]
  List.filled_by(max(bytes.size - longest_key, 0), at => {
    slot = slot_for(bytes, at, key_size, thorough_slot_bits)
    u16.wrap(at) -% replace(edit latest[slot], u16.wrap(at))
  })
}

// In place of a link that's out of reach, it's worth trying whether one byte is repeated.
inline fn distance_for(link: u16) -> Int {
  if 1 <= link <= farthest_match { link } else { 1 }
}
