import random
import ./inflate { inflate }

type PieceSize = Int where 1 <= it <= 2000

test "what's compressed reads back the same" (runs: List<(List<u8>, u8)>, piece_size: PieceSize) {
  bytes = runs.flat_map(((part, times)) => part.repeat(Int(times) % 40))
  expect inflate(deflate(bytes, piece_size), bytes.size) == bytes
}

test "so do repeats at the farthest distance, and just past it" {
  var rng = random.new(1)
  bytes = rng.bytes(each(32_768, 32_769)).repeat(2)
  expect inflate(deflate(bytes), bytes.size) == bytes
}

test "a long run shrinks to almost nothing" {
  zeros = List.filled(100_000, u8(0))
  expect deflate(zeros).size < 600
  expect inflate(deflate(zeros), zeros.size) == zeros
}

test "a code is complete and short enough, however lopsided the counts" {
  counts = each(List.filled_by(40, i => 1 << i), [0, 0, 0], [0, 0, 5], [5, 0, 0])
  lengths = code_lengths(counts)
  expect lengths.all(length => length <= 15)
  expect lengths.sum(length => if length == 0 { 0 } else { 1 << (15 - Int(length)) }) == 1 << 15
  for symbol, count in counts { expect count == 0 or lengths[symbol] > 0 }
}
