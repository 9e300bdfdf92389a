import random
import ./fixtures { gray_grain, to_zlib }
import ./inflate { inflate }

type PieceSize = Int where 1 <= it <= 2000

test "what's compressed reads back the same" (parts: List<(List<u8>, u8)>, piece_size: PieceSize) {
  set_time_limit(120s)
  bytes = parts.flat_map(((part, times)) => part.repeat(Int(times) % 40))
  expect inflate(to_zlib(bytes, piece_size), bytes.size) == bytes
}

test "so do repeats at the farthest distance, and just past it" {
  var rng = random.new(1)
  bytes = rng.bytes(each(32_768, 32_769)).repeat(2)
  expect inflate(to_zlib(bytes), bytes.size) == bytes
}

test "gray grain costs much less than three times its levels' bits" {
  var rng = random.new(1)
  bits = each(2, 4, 6)
  bytes = gray_grain(edit rng, 10_000, 1 << bits)
  expect 8 * to_zlib(bytes).size < 2 * bits * 10_000
}

test "a plan's estimate is its piece's size, less the header" {
  var rng = random.new(1)
  bytes = gray_grain(edit rng, 10_000, each(2, 16, 256))
  plan = plan_for(bytes, repeats.find_all(bytes))
  expect 0 < piece_for(bytes, plan).size - plan.estimated_bits / 8 < 200
}

test "a long run shrinks to almost nothing" {
  zeros = List.filled(100_000, u8(0))
  expect to_zlib(zeros).size < 200
  expect inflate(to_zlib(zeros), zeros.size) == zeros
}

test "a header has one item for each run of 11 to 138 unused symbols" {
  (zeros, items) = each((10, 12), (11, 3), (138, 3), (139, 4), (149, 4), (300, 5))
  lengths = List<CodeLength>.filled_by(zeros + 2, i => if 1 <= i <= zeros { 0 } else { 3 })
  expect header_items(lengths).size == items
  expect header_items(lengths).sum(((_, count)) => count) == lengths.size
}

test "a byte that the sample misses still has a code" {
  var rng = random.new(1)
  var bytes = List<u8>.filled_by(3000, _ => u8(rng.below(16)))
  bytes[100] = 200
  expect inflate(to_zlib(bytes), bytes.size) == bytes
}
