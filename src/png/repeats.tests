import random
import ./fixtures { gray_grain }

type Levels = Int where 1 <= it <= 256

// Only the smaller piece is kept, so a round trip wouldn't show a mistake in the other.
test "each search finds only true repeats, and covers every byte" (seed: u32, levels: Levels) {
  var rng = random.new(seed), bytes = List<u8>()
  for _ in 0..rng.below(8) {
    bytes.append(gray_grain(edit rng, rng.below(100), levels))
    bytes.append(rng.bytes(rng.below(40)).repeat(rng.below(12)))
  }

  expect_true_repeats(bytes)
}

// Its matches are long and overlap, so one often replaces the one before.
test "also in a pattern with specks, up to its last byte" (seed: u32) {
  var rng = random.new(seed), period = List.filled(1 + rng.below(300), u8(0))
  for _ in 0..rng.below(6) { period[rng.below(period.size)] = 1 }
  var bytes = period.repeat(1 + rng.below(12))
  for _ in 0..rng.below(20) { bytes[rng.below(bytes.size)] = u8(rng.below(3)) }
  expect_true_repeats(bytes)
}

test "also past the places that 16 bits can tell apart" {
  var rng = random.new(1)
  grain = gray_grain(edit rng, 22_000, each(3, 200))
  expect_true_repeats(grain[..each(32_768, 32_769, 65_536)].repeat(2))
}

fn expect_true_repeats(bytes: [u8]) {
  for sequences in [find_all(bytes), find_long(bytes)] {
    var at = 0
    for sequence in sequences {
      at += sequence.literals
      if sequence.length == 0 { continue }
      expect 3 <= sequence.length <= 258 and 1 <= sequence.distance <= 32_768
      expect bytes[at..][..sequence.length] == bytes[at - sequence.distance..][..sequence.length]
      at += sequence.length
    }

    expect at == bytes.size
  }
}
