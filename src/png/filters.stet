// PNG stores each byte of a row as its difference from a guess, which a filter makes from the same
// channel of nearby pixels.

// The cases are in the order of their numbers in a file.
pub type Filter = zero | left | above | average | paeth

inline fn guess(filter: Filter, left: u8, above: u8, corner: u8) -> u8 {
  match filter {
    :zero => 0
    :left => left
    :above => above
    :average => u8((u16(left) + above) / 2)
    :paeth => nearest_to_plane(left, above, corner)
  }
}

// Returns whichever of the three is nearest to `left + above - corner`.
inline fn nearest_to_plane(left: u8, above: u8, corner: u8) -> u8 {
  (across, down) = (i16(above) - corner, i16(left) - corner)
  (from_left, from_above, from_corner) = (across.abs(), down.abs(), (across + down).abs())
  other = if from_above <= from_corner { above } else { corner }
  if from_left <= min(from_above, from_corner) { left } else { other }
}

// The same guess, with no branch and in 8 bits, for the filter whose number in a file is `code`.
pub inline fn guess_by_code(code: u8, left: u8, above: u8, corner: u8) -> u8 {
  (low, high) = (min(left, above), max(left, above))
  (over, under) = (corner.saturating_sub(low), high.saturating_sub(corner))
  other = if under.saturating_sub(over) >= over { high } else { corner }
  paeth = if over.saturating_sub(under) >= under { low } else { other }
  average = low +% ((high -% low) >> 1)
  simple = if code == 1 { left } else if code == 2 { above } else { 0 }
  if code == 4 { paeth } else if code == 3 { average } else { simple }
}

claim every filter: Filter, left: u8, above: u8, corner: u8 {
  guess_by_code(u8(Int(filter)), left, above, corner) == guess(filter, left, above, corner)
}

// Restores a row in place. A pixel is `step` bytes from the one to its left.
pub fn undo(filter: Filter, step: Int, above: [u8], edit row: [u8]) {
  require above.size == row.size, 1 <= step <= row.size

  // Each call has a constant filter, so that it gets a loop of its own.
  match filter {
    :zero => {}
    :left => add_guesses(:left, step, above, edit row)
    :above => add_guesses(:above, step, above, edit row)
    :average => add_guesses(:average, step, above, edit row)
    :paeth => add_guesses(:paeth, step, above, edit row)
  }
}

inline fn add_guesses(filter: Filter, step: Int, above: [u8], edit row: [u8]) {
  require above.size == row.size, 1 <= step <= row.size

  for i in 0..step { row[i] = row[i] +% guess(filter, 0, above[i], 0) }
  for i in step..row.size {
    row[i] = row[i] +% guess(filter, row[i - step], above[i], above[i - step])
  }
}

// Writes a row into `out` by the filter that's likely to compress best, and returns that filter.
pub fn apply_best(step: Int, above: [u8], row: [u8], edit out: [u8]) -> Filter {
  require above.size == row.size, out.size == row.size, 1 <= step <= row.size

  var best = Filter.zero, least = Int.max_value()
  for filter in Filter.all {
    apply(filter, step, above, row, edit out)
    size = distance_from_zero(out)
    if size < least { (best, least) = (filter, size) }
  }

  apply(best, step, above, row, edit out)
  best
}

simd fn distance_from_zero(bytes: [u8]) -> Int {
  var total = 0
  for byte in bytes { total += min(byte, 0 -% byte) }
  total
}

simd fn apply(filter: Filter, step: Int, above: [u8], row: [u8], edit out: [u8]) {
  require above.size == row.size, out.size == row.size, 1 <= step <= row.size

  match filter {
    :zero => out.copy_from(row)
    :left => subtract_guesses(:left, step, above, row, edit out)
    :above => subtract_guesses(:above, step, above, row, edit out)
    :average => subtract_guesses(:average, step, above, row, edit out)
    :paeth => subtract_guesses(:paeth, step, above, row, edit out)
  }
}

inline fn subtract_guesses(filter: Filter, step: Int, above: [u8], row: [u8], edit out: [u8]) {
  require above.size == row.size, out.size == row.size, 1 <= step <= row.size

  for i in 0..step { out[i] = row[i] -% guess(filter, 0, above[i], 0) }
  for i in step..row.size {
    out[i] = row[i] -% guess(filter, row[i - step], above[i], above[i - step])
  }
}

test "each filter is undone" (filter: Filter, above: [u8; 12], row: [u8; 12]) {
  step = each(3, 4)
  var line = [u8(0); 12]
  apply(filter, step, above, row, edit line)
  undo(filter, step, above, edit line)
  expect line == row
}

test nearest_to_plane {
  10, 20, 20 => 10
  20, 10, 20 => 10
  10, 30, 20 => 20
  0, 30, 20  => 0
  30, 0, 20  => 0
}
