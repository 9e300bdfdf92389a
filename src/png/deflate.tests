import random
import ../plain { to_zlib }
import ./inflate { inflate }

type PieceSize = Int where 1 <= it <= 2000

test "what's compressed reads back the same" (runs: List<(List<u8>, u8)>, piece_size: PieceSize) {
  bytes = runs.flat_map(((part, times)) => part.repeat(Int(times) % 40))
  expect inflate(to_zlib(bytes, piece_size), bytes.size) == bytes
}

test "so do repeats at the farthest distance, and just past it" {
  var rng = random.new(1)
  bytes = rng.bytes(each(32_768, 32_769)).repeat(2)
  expect inflate(to_zlib(bytes), bytes.size) == bytes
}

test "a long run shrinks to almost nothing" {
  zeros = List.filled(100_000, u8(0))
  expect to_zlib(zeros).size < 200
  expect inflate(to_zlib(zeros), zeros.size) == zeros
}

test "a code is complete and short enough, however lopsided the counts" {
  counts = each(List.filled_by(40, i => 1 << i), [0, 0, 0], [0, 0, 5], [5, 0, 0])
  longest = each(longest_code, longest_header_code)
  lengths = code_lengths(counts, longest)
  expect lengths.all(length => length <= longest)
  expect lengths.sum(length => if length == 0 { 0 } else { 1 << (15 - Int(length)) }) == 1 << 15
  for symbol, count in counts { expect count == 0 or lengths[symbol] > 0 }
}

test "a byte that the sample misses still has a code" {
  var rng = random.new(1)
  var bytes = List<u8>.filled_by(3000, _ => u8(rng.below(16)))
  bytes[100] = 200
  expect inflate(to_zlib(bytes), bytes.size) == bytes
}
