import random
import ./fixtures { to_zlib }

test "each scout finds where the one before it stops" {
  var rng = random.new(1)
  bytes = List<u8>.filled_by(12_000, _ => u8(rng.below(16)))
  stream = to_zlib(bytes, 500)
  var scouts = Scouts.new(stream, Plan { count: 4, part_bytes: 1500 })
  var position: Size = 16, out = List.filled(bytes.size, u8(0)), filled = 0
  for number in 0..4 {
    // Our own streams have an empty stored block after each piece, where no scout starts.
    if not may_start_block(stream, position) { position = (position + 3).round_up(8) + 32 }
    position = scouts.go_on_from(position, List.filled(farthest_match, u8(0))) else 0
    expect position > 0 and scouts.current == number
    filled += scouts.take_bytes(edit out[filled..])
  }

  expect out[..filled] == bytes[..filled]
}
