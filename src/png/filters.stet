// PNG stores each byte of a row as its difference from a guess, which a filter makes from the same
// channel of nearby pixels.
import ../columns { load, store }

// The cases are in the order of their numbers in a file.
pub type Filter = zero | left | above | average | paeth

inline fn guess(filter: Filter, left: u8, above: u8, corner: u8) -> u8 {
  match filter {
    :zero => 0
    :left => left
    :above => above
    :average => u8((u16(left) + above) / 2)
    :paeth => nearest_to_plane(left, above, corner)
  }
}

// Returns whichever of the three is nearest to `left + above - corner`.
inline fn nearest_to_plane(left: u8, above: u8, corner: u8) -> u8 {
  (across, down) = (i16(above) - corner, i16(left) - corner)
  (from_left, from_above, from_corner) = (across.abs(), down.abs(), (across + down).abs())
  other = if from_above <= from_corner { above } else { corner }
  if from_left <= min(from_above, from_corner) { left } else { other }
}

// The same guess, with no branch and in 8 bits, for the filter whose number in a file is `code`.
pub inline fn guess_by_code(code: u8, left: u8, above: u8, corner: u8) -> u8 {
  (low, high) = (min(left, above), max(left, above))
  (over, under) = (corner.saturating_sub(low), high.saturating_sub(corner))
  other = if under.saturating_sub(over) >= over { high } else { corner }
  paeth = if over.saturating_sub(under) >= under { low } else { other }
  average = low + ((high - low) >> 1)
  simple = if code == 1 { left } else if code == 2 { above } else { 0 }
  if code == 4 { paeth } else if code == 3 { average } else { simple }
}

claim every filter: Filter, left: u8, above: u8, corner: u8 {
  guess_by_code(u8(Int(filter)), left, above, corner) == guess(filter, left, above, corner)
}

// Restores a row in place. A pixel is `step` bytes from the one to its left.
pub fn undo(filter: Filter, step: Int, above: [u8], edit row: [u8]) {
  require above.size == row.size, 1 <= step <= row.size

  // Each call has a constant filter, so that it gets a loop of its own.
  match filter {
    :zero => {}
    :left => add_guesses(:left, step, above, edit row)
    :above => add_guesses(:above, step, above, edit row)
    :average => add_guesses(:average, step, above, edit row)
    :paeth => add_guesses(:paeth, step, above, edit row)
  }
}

inline fn add_guesses(filter: Filter, step: Int, above: [u8], edit row: [u8]) {
  require above.size == row.size, 1 <= step <= row.size

  for i in 0..step { row[i] = row[i] +% guess(filter, 0, above[i], 0) }
  for i in step..row.size {
    row[i] = row[i] +% guess(filter, row[i - step], above[i], above[i - step])
  }
}

// Rows are filtered this many bytes at a time. So a row needs this many zeros before it, and as
// many spare bytes after it.
pub const padding = 64

type Block = [u8; padding]

// Returns a block of a row as a filter leaves it. Both rows begin with their padding.
inline fn filtered(filter: Filter, step: Int, above: [u8], row: [u8], at: Int) -> Block {
  own: Block = load(row, padding + at)
  left: Block = load(row, padding + at - step)
  over: Block = load(above, padding + at)
  corner: Block = load(above, padding + at - step)
  var out = [u8(0); padding]
  for k in 0..padding {
    out[k] = own[k] -% guess_by_code(u8(Int(filter)), left[k], over[k], corner[k])
  }

  out
}

// Returns the filter that's likely to compress a row best, going by some of its blocks.
pub simd fn best_for(step: Int, above: [u8], row: [u8]) -> Filter {
  size = row.size - 2 * padding

  // With at most 255 blocks, the sums fit.
  stride = padding * max(size.ceil_div(255 * padding), 5)
  var sums = [[u16(0); padding / 2]; 5]
  for at in 0..size by stride {
    add_sizes(edit sums[0], filtered(:zero, step, above, row, at))
    add_sizes(edit sums[1], filtered(:left, step, above, row, at))
    add_sizes(edit sums[2], filtered(:above, step, above, row, at))
    add_sizes(edit sums[3], filtered(:average, step, above, row, at))
    add_sizes(edit sums[4], filtered(:paeth, step, above, row, at))
  }

  var best = 0, least = u32.max_value()
  for code in 0..5 {
    var total: u32 = 0
    for k in 0..padding / 2 { total += sums[code][k] }
    if total < least { (best, least) = (code, total) }
  }

  Filter.all[best]
}

// Adds how far each byte is from zero.
inline fn add_sizes(edit sums: [u16; padding / 2], block: Block) {
  var sizes = [u8(0); padding]
  for k in 0..padding { sizes[k] = min(block[k], 0 -% block[k]) }
  for k in 0..padding / 2 {
    sums[k] = sums[k] + u16(sizes[2 * k]) + u16(sizes[2 * k + 1])
  }
}

// Writes a row as a filter leaves it, and then some bytes that mean nothing.
pub simd fn apply(filter: Filter, step: Int, above: [u8], row: [u8], edit out: [u8]) {
  match filter {
    :zero => subtract_guesses(:zero, step, above, row, edit out)
    :left => subtract_guesses(:left, step, above, row, edit out)
    :above => subtract_guesses(:above, step, above, row, edit out)
    :average => subtract_guesses(:average, step, above, row, edit out)
    :paeth => subtract_guesses(:paeth, step, above, row, edit out)
  }
}

inline fn subtract_guesses(filter: Filter, step: Int, above: [u8], row: [u8], edit out: [u8]) {
  for at in 0..row.size - 2 * padding by padding {
    store(edit out, at, filtered(filter, step, above, row, at))
  }
}

test "each filter is undone" (filter: Filter, above: [u8; 72], row: [u8; 72]) {
  step = each(3, 4)
  zeros = [u8(0); padding]
  var line = [u8(0); 72 + padding]
  apply(filter, step, concat([zeros, above, zeros]), concat([zeros, row, zeros]), edit line)
  undo(filter, step, above, edit line[..72])
  expect line[..72] == row
}

test nearest_to_plane {
  10, 20, 20 => 10
  20, 10, 20 => 10
  10, 30, 20 => 20
  0, 30, 20  => 0
  30, 0, 20  => 0
}
