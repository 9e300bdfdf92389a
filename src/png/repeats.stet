// Two searches for the bytes that repeat earlier ones.
import masks
import ./zlib { farthest_match, longest_match }

// Some bytes as they are, and then a repeat of earlier ones, unless `length` is 0.
pub data Run { literals: u32, length: u16, distance: u16 }

// Gray grain changes a pixel's three colors alike, so its repeats are often just one pixel long.
const shortest_match = 3
const long_match = 16
const hash_bits = 12
const mixer: u64 = 0x9e37_79b9_7f4a_7c15

inline fn slot_for(bytes: [u8], at: Int) -> Int {
  mixed = (bytes.load_le64(at) *% mixer) ^ bytes.load_le64(at + 8)
  Int((mixed *% mixer) >> (64 - hash_bits))
}

// Returns how many of the bytes from `at` on repeat those from `earlier`, up to `most`.
inline fn match_length(bytes: [u8], at: Int, earlier: Int, most: Int) -> Int {
  var length = 0
  while length < most and at + length + 32 <= bytes.size {
    (own, other) = (bytes[at + length..][..32], bytes[earlier + length..][..32])
    different = masks.bitmask_x32(k => own[k] != other[k])
    length += different.trailing_zeros()
    if different != 0 { break }
  }

  min(length, most)
}

// Takes each long repeat that a table of the latest places finds. The longer it finds none, the
// more places it skips, so grain takes almost no time.
pub simd fn find_long_runs(bytes: [u8]) -> List<Run> {
  var runs = List<Run>(), latest = [u32(0); 1 << hash_bits], start = 0, at = 1
  while at + 32 <= bytes.size {
    // A run of one byte goes at distance 1, which is cheapest.
    found = Int(replace(edit latest[slot_for(bytes, at)], u32(at)))
    word = bytes.load_le64(at)
    is_run = (word == bytes.load_le64(at - 1)) & (word == bytes.load_le64(at + 8))
    distance = if is_run { 1 } else { at - found }
    is_same = (word == bytes.load_le64(at - distance))
      & (bytes.load_le64(at + 8) == bytes.load_le64(at + 8 - distance))
    if not (is_same & (distance <= farthest_match)) {
      at += min(4 + ((at - start) >> 5), 61)
      continue
    }

    // The match still has to cover this place, since the table may only hold earlier ones.
    earliest = max(max(start, distance), at + long_match - longest_match)
    while at > earliest and bytes[at - 1] == bytes[at - 1 - distance] { at -= 1 }
    length = match_length(bytes, at, at - distance, longest_match)
    runs.push(Run { literals: u32(at - start), length: u16(length), distance: u16(distance) })
    at += length
    start = at
  }

  runs.push(Run { literals: u32(bytes.size - start), length: 0, distance: 0 })
  runs
}

// Takes repeats of every length. Like `find_long_runs`, it skips places where it has found none
// for a while, but slowly, since strong grain has few.
pub simd fn find_all_runs(bytes: [u8]) -> List<Run> {
  (short, middle, long) = (links_for(bytes, 3), links_for(bytes, 6), links_for(bytes, long_key))
  var runs = List<Run>(), start = 0, at = 1, recent = 1
  while at + 32 <= bytes.size {
    // The others are only tried where the short key repeats.
    nearest = distance_for(short[at])
    same = (bytes.load_le64(at) ^ bytes.load_le64(at - nearest)).trailing_zeros() / 8
    if same < shortest_match {
      at += min(1 + ((at - start) >> 3), 16)
      continue
    }

    var best = Match { length: same, distance: nearest }
    best = better(best, match_at(bytes, at, distance_for(middle[at])))

    // A pattern, such as a slanting gradient's steps, often goes on after a speck.
    best = better(best, match_at(bytes, at, recent))
    best = best_in_chain(bytes, at, long, best)
    if best.length >= long_key {
      best = better(best, match_past_end(bytes, at, long, best))
      recent = best.distance
    }

    end = at + best.length
    add_match(edit runs, bytes, start, at, best)
    (start, at) = (end, end)
  }

  runs.push(Run { literals: u32(bytes.size - start), length: 0, distance: 0 })
  runs
}

// Adds a match that was found at `at`, when the runs so far end at `start`. It may really begin
// earlier, and it replaces the last run's match if that would leave too little of it for a match.
inline fn add_match(edit runs: List<Run>, bytes: [u8], start: Int, at: Int, found: Match) {
  (end, distance) = (at + found.length, found.distance)
  last = runs.last() else Run { literals: 0, length: 0, distance: 0 }
  last_start = start - last.length
  earliest = max(max(last_start, distance), end - longest_match)
  var first = at, from = start
  while first > earliest and bytes[first - 1] == bytes[first - 1 - distance] { first -= 1 }
  if first < start and first - last_start < shortest_match {
    from = last_start - last.literals
    _ = runs.pop()
  } else {
    first = max(first, start)
  }

  runs.push(Run { literals: u32(first - from), length: u16(end - first), distance: u16(distance) })
}

const link_bits = 14

// For each place, returns how far back its next `key_size` bytes were last seen. That's only a
// guess, since it goes by a hash and wraps at 16 bits, but it never leads to before the start.
inline fn links_for(bytes: [u8], key_size: Int) -> List<u16> {
  var latest = [u16(0); 1 << link_bits]
  List.filled_by(max(bytes.size - 16, 0), at => {
    key = if key_size <= 8 {
      bytes.load_le64(at) <<% (64 - 8 * key_size)
    } else {
      (bytes.load_le64(at) *% mixer) ^ bytes.load_le64(at + key_size - 8)
    }

    slot = Int((key *% mixer) >> (64 - link_bits))
    u16.wrap(at) -% replace(edit latest[slot], u16.wrap(at))
  })
}

// In place of a link that's out of reach, it's worth trying a run of one byte.
inline fn distance_for(link: u16) -> Int {
  if 1 <= link <= farthest_match { link } else { 1 }
}

data Match { length: Int, distance: Int }

inline fn match_at(bytes: [u8], at: Int, distance: Int) -> Match {
  Match { length: match_length(bytes, at, at - distance, longest_match), distance }
}

// A byte that's repeated saves about 4 bits, and each doubling of the distance costs one.
inline fn Match.saving(self) -> Int { 4 * @length - @distance.bit_width() }

inline fn better(known: Match, other: Match) -> Match {
  if (other.length >= known.length) & (other.saving() > known.saving()) { other } else { known }
}

const long_key = 12
const least_tries = 8

// Follows the links from place to place. In faint grain many begin alike, and the latest is seldom
// the best. A longer match leaves fewer places to search from, so it pays for more tries.
inline fn best_in_chain(bytes: [u8], at: Int, links: [u16], known: Match) -> Match {
  var distance = distance_for(links[at]), tries = 1
  var best = better(known, match_at(bytes, at, distance))
  while has_key(bytes, at, distance) and tries < least_tries + best.length / 2 {
    (distance, tries) = (distance + links[at - distance], tries + 1)
    if distance > farthest_match { break }

    // To be better, a farther match has to be longer. Few have even the last word of that.
    needed = best.length + Int(distance >= best.distance)
    if needed > longest_match or at + needed > bytes.size { break }
    if has_word(bytes, at + max(needed - 8, 0), distance) {
      best = better(best, match_at(bytes, at, distance))
    }
  }

  best
}

inline fn has_word(bytes: [u8], at: Int, distance: Int) -> Bool {
  bytes.load_le64(at) == bytes.load_le64(at - distance)
}

inline fn has_key(bytes: [u8], at: Int, distance: Int) -> Bool {
  has_word(bytes, at, distance) & has_word(bytes, at + long_key - 8, distance)
}

// A longer match has to have the byte that ended this one, so try where that key was last seen.
inline fn match_past_end(bytes: [u8], at: Int, links: [u16], found: Match) -> Match {
  link = links.get(at + found.length + 1 - long_key) else 0
  match_at(bytes, at, min(distance_for(link), at))
}
