// These streams were made by zlib itself.
import codec
import random
import ./fixtures { to_zlib }

fn from_hex(digits: Str) -> List<u8> { codec.from_hex(digits) else panic("that isn't hex") }

const stored = from_hex("7801010400fbff7365616d042e01a7")
const fixed = from_hex("78da4b4c4a1c858308020059119859")

const dynamic = from_hex(
  "78dacd8b010900000cc2b23ab57f851be320c3814ab22820dc621493a9bb249e"
    + "76dcaed3285dd1b7db0157c24d4e"
)

const letters = List.filled_by(200, i => u8(97 + i * i * i / 11 % 5))

test "it reads each kind of block" {
  expect inflate(stored, 4) == "seam".bytes
  expect inflate(fixed, 400) == "ab".repeat(200).bytes
  expect inflate(dynamic, 200) == letters
}

test "the size has to be exact" {
  expect inflate(stored, each(3, 5)) fails Corrupt {}
  expect inflate(dynamic, each(0, 199, 201, 1 << 50)) fails Corrupt {}
}

test "a stream that's cut short is refused" {
  expect inflate(dynamic[..each(0..dynamic.size)], 200) fails Corrupt {}
}

test "so is a stored block" {
  expect inflate(stored[..each(0..stored.size)], 4) fails Corrupt {}
}

test "no flipped bit gives other bytes" {
  for bit in 0..8 * dynamic.size {
    var damaged = copy dynamic
    damaged[bit / 8] ^= u8(1) << (bit % 8)
    bytes = inflate(damaged, 200) catch _ { continue }
    expect bytes == letters
  }
}

test "junk after a header is refused" (junk: List<u8>) {
  expect inflate(concat([[u8(0x78), 1], junk]), 300) fails Corrupt {}
}

type PieceSize = Int where 1 <= it <= 700

test "pieces of any size add up to the whole, and each follows its history" (size: PieceSize) {
  for (stream, expected) in [
    (stored, "seam".bytes),
    (fixed, "ab".repeat(200).bytes),
    (dynamic, letters[..]),
  ] {
    var inflater = Inflater.new(stream, expected.size, farthest_match, scouts.no_scouts)
    var buffer = List.filled(farthest_match + size + slack, u8(0))
    for at in 0..expected.size by size {
      end = min(at + size, expected.size)
      inflater.read(end - at, edit buffer)
      expect buffer[farthest_match - at..][..end] == expected[..end]
    }

    inflater.finish(zlib.adler32(1, expected))
  }
}

test "it reads codes of every length, and matches that overlap by any amount" {
  var rng = random.new(1), bytes = List<u8>()
  for _ in 0..40_000 { bytes.push(u8(rng.next().trailing_zeros())) }
  for distance in 1..70 { bytes.extend(rng.bytes(distance).repeat(300 / distance)) }
  expect inflate(to_zlib(bytes), bytes.size) == bytes
}

// Letters, and repeats of them from near and far, in many small blocks.
fn patchwork(seed: u32) -> List<u8> {
  var rng = random.new(seed), bytes = List.filled_by(40, i => u8(i))
  while bytes.size < 70_000 {
    for _ in 0..rng.below(60) { bytes.push(u8(97 + rng.below(16))) }
    from = bytes.size - 40 - rng.below(min(bytes.size - 39, 3000))
    bytes.append(copy bytes[from..from + 40])
  }

  bytes
}

test "scouts change nothing, whether or not their parts fit" {
  set_time_limit(120s)
  bytes = patchwork(1)
  plan = scouts.Plan { count: 3, part_bytes: each(300, 2500), most_items: each(3000, 20_000) }
  expect inflate(to_zlib(bytes, 2000), bytes.size, plan) == bytes
}

// zlib made this of 70,000 bytes. Unlike our own, its blocks repeat bytes from the ones before
// them.
const repeats: [u8] = embed "samples/repeats.zlib"

test "nor where a match reaches back before a scout's start" {
  set_time_limit(120s)
  plan = scouts.Plan { count: 3, part_bytes: each(700, 1500), most_items: 30_000 }
  expect inflate(repeats, 70_000, plan) == inflate(repeats, 70_000)
}

test "nor do they hide damage" {
  set_time_limit(120s)
  bytes = patchwork(2)
  var stream = to_zlib(bytes, 2000)
  stream[stream.size * each(60, 75, 90) / 100] ^= 4
  plan = scouts.Plan { count: 3, part_bytes: 2500, most_items: 20_000 }
  expect inflate(stream, bytes.size, plan) fails Corrupt {}
}

test "a long match and the highest byte can both have short codes" {
  bytes = concat([List.filled(2000, u8(255)), [u8(0)]]).repeat(9)
  expect inflate(to_zlib(bytes), bytes.size) == bytes
}
