import random
import ../plain { to_zlib }
import ./inflate { inflate }

type PieceSize = Int where 1 <= it <= 2000

test "what's compressed reads back the same" (runs: List<(List<u8>, u8)>, piece_size: PieceSize) {
  set_time_limit(120s)
  bytes = runs.flat_map(((part, times)) => part.repeat(Int(times) % 40))
  expect inflate(to_zlib(bytes, piece_size), bytes.size) == bytes
}

test "so do repeats at the farthest distance, and just past it" {
  var rng = random.new(1)
  bytes = rng.bytes(each(32_768, 32_769)).repeat(2)
  expect inflate(to_zlib(bytes), bytes.size) == bytes
}

// Each pixel has one of `levels` values in all three colors.
fn gray_grain(edit rng: random.Rng, pixels: Int, levels: Int) -> List<u8> {
  List.filled_by(pixels, _ => u8(rng.below(levels))).flat_map(gray => [gray, gray, gray].list())
}

type Levels = Int where 1 <= it <= 256

// Only the smaller piece is kept, so a round trip wouldn't show a mistake in the other.
test "each search finds only true repeats, and covers every byte" (seed: u32, levels: Levels) {
  var rng = random.new(seed), bytes = List<u8>()
  for _ in 0..rng.below(8) {
    bytes.append(gray_grain(edit rng, rng.below(100), levels))
    bytes.append(rng.bytes(rng.below(40)).repeat(rng.below(12)))
  }

  expect_true_repeats(bytes)
}

// Its matches are long and overlap, so one often replaces the one before.
test "also in a pattern with specks, up to its last byte" (seed: u32) {
  var rng = random.new(seed), period = List.filled(1 + rng.below(300), u8(0))
  for _ in 0..rng.below(6) { period[rng.below(period.size)] = 1 }
  var bytes = period.repeat(1 + rng.below(12))
  for _ in 0..rng.below(20) { bytes[rng.below(bytes.size)] = u8(rng.below(3)) }
  expect_true_repeats(bytes)
}

test "also past the places that 16 bits can tell apart" {
  var rng = random.new(1)
  grain = gray_grain(edit rng, 22_000, each(3, 200))
  expect_true_repeats(grain[..each(32_768, 32_769, 65_536)].repeat(2))
}

fn expect_true_repeats(bytes: [u8]) {
  for runs in [find_all_runs(bytes), find_long_runs(bytes)] {
    var at = 0
    for run in runs {
      at += run.literals
      if run.length == 0 { continue }
      expect 3 <= run.length <= 258 and 1 <= run.distance <= 32_768
      expect bytes[at..][..run.length] == bytes[at - run.distance..][..run.length]
      at += run.length
    }

    expect at == bytes.size
  }
}

test "gray grain costs much less than three times its levels' bits" {
  var rng = random.new(1)
  bits = each(2, 4, 6)
  bytes = gray_grain(edit rng, 10_000, 1 << bits)
  expect 8 * to_zlib(bytes).size < 2 * bits * 10_000
}

test "a plan's estimate is its piece's size, less the header" {
  var rng = random.new(1)
  bytes = gray_grain(edit rng, 10_000, each(2, 16, 256))
  plan = plan_for(bytes, find_all_runs(bytes))
  expect 0 < piece_for(bytes, plan).size - plan.estimated_bits / 8 < 200
}

test "a long run shrinks to almost nothing" {
  zeros = List.filled(100_000, u8(0))
  expect to_zlib(zeros).size < 200
  expect inflate(to_zlib(zeros), zeros.size) == zeros
}

test "a header has one item for each run of 11 to 138 unused symbols" {
  (zeros, items) = each((10, 12), (11, 3), (138, 3), (139, 4), (149, 4), (300, 5))
  lengths = List<CodeLength>.filled_by(zeros + 2, i => if 1 <= i <= zeros { 0 } else { 3 })
  expect header_items(lengths).size == items
  expect header_items(lengths).sum(((_, count)) => count) == lengths.size
}

test "a code is complete and short enough, however lopsided the counts" {
  counts = each(List.filled_by(40, i => 1 << i), [0, 0, 0], [0, 0, 5], [5, 0, 0])
  longest = each(longest_code, longest_header_code)
  lengths = code_lengths(counts, longest)
  expect lengths.all(length => length <= longest)
  expect lengths.sum(length => if length == 0 { 0 } else { 1 << (15 - Int(length)) }) == 1 << 15
  for symbol, count in counts { expect count == 0 or lengths[symbol] > 0 }
}

test "a byte that the sample misses still has a code" {
  var rng = random.new(1)
  var bytes = List<u8>.filled_by(3000, _ => u8(rng.below(16)))
  bytes[100] = 200
  expect inflate(to_zlib(bytes), bytes.size) == bytes
}
