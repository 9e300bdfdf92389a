// Pictures are cut into bands of rows, and a band is stored column by column. So the part of a band
// that a seam touches is in one piece of memory, and each of its columns is one vector.

pub const band_rows = 14

// A value for each of a band's rows, in lanes 1 to 14. Lanes 0 and 15 repeat the nearest rows of
// the bands on either side, so that a band can measure its pixels' details by itself. Lanes that
// would be outside the picture repeat its nearest row.
pub type Column = [u32; 16]

pub const blank_column: Column = [0; 16]

// Returns a column whose lane k is `value(k)`.
pub inline fn column_of(value: fn(Int) -> u32) -> Column {
  claim every k in 0..16 { result[k] == value(k) }

  var column = blank_column
  for k in 0..16 { column[k] = value(k) }
  column
}

pub spec fn has_lane(lanes: u16, k: Int) -> Bool { 0 <= k < 16 and (lanes >> k) & 1 == 1 }

// Returns a bit for each lane.
pub inline fn lanes_where(is_set: fn(Int) -> Bool) -> u16 {
  claim every k in 0..16 { has_lane(result, k) == is_set(k) }

  var bits: u16 = 0
  for k in 0..16 {
    bits |= if is_set(k) { u16(1) << k } else { 0 }
  }

  bits
}

pub inline fn least(column: Column) -> u32 {
  claim every k in 0..16 { result <= column[k] }
  claim any k in 0..16 { result == column[k] }

  var found = u32.max_value()
  for k in 0..16 { found = min(found, column[k]) }
  found
}

pub inline fn greatest(column: Column) -> u32 {
  claim every k in 0..16 { result >= column[k] }
  claim any k in 0..16 { result == column[k] }

  var found: u32 = 0
  for k in 0..16 { found = max(found, column[k]) }
  found
}

// Reads a vector from a list.
pub inline fn load<T: Plain, n>(items: [T], at: Int) -> [T; n] {
  claim 0 <= at and at + n <= items.size
  claim every k in 0..n { identical(result[k], items[at + k]) }

  part = items[at..at + n]
  var vector = [part[0]; n]
  for k in 0..n { vector[k] = part[k] }
  vector
}

pub inline fn store<T: Plain, n>(edit items: [T], at: Int, vector: [T; n]) {
  claim 0 <= at and at + n <= items.size
  claim every i in 0..items.size {
    identical(items[i], if at <= i < at + n { vector[i - at] } else { (old items)[i] })
  }

  edit part = items[at..at + n]
  for k in 0..n { part[k] = vector[k] }
}

// A band of a picture. `protected` has a bit for each lane, which is clear outside the band's rows.
pub data Pixels { colors: List<Column>, protected: List<u16> } where protected.size == colors.size

pub inline fn flipped(column: Column) -> Column { column_of(k => column[15 - k]) }

// Returns the lanes that hold a band's own rows, if it has this many.
pub inline fn own_lanes(rows: Int) -> u16 {
  require 0 <= rows <= band_rows

  ((u16(1) << rows) - 1) << 1
}

// Returns how many of a picture's rows are in a band.
pub inline fn rows_in(number: Int, height: Int) -> Int {
  min(height - number * band_rows, band_rows)
}

// Returns the row of a picture that a lane of a band holds.
pub inline fn row_in_lane(number: Int, lane: Int, height: Int) -> Int {
  (number * band_rows + lane - 1).clamp(0, height - 1)
}

inline fn interleaved(a: Column, b: Column, half: Int) -> Column {
  column_of(k => if k % 2 == 0 { a[8 * half + k / 2] } else { b[8 * half + k / 2] })
}

// Swaps the lanes and the columns of a square.
pub inline fn turn(edit square: [Column; 16]) {
  var other = [blank_column; 16]
  for j in 0..16 {
    other[j] = interleaved(square[j / 2], square[j / 2 + 8], j % 2)
  }

  for j in 0..16 {
    square[j] = interleaved(other[j / 2], other[j / 2 + 8], j % 2)
  }

  for j in 0..16 {
    other[j] = interleaved(square[j / 2], square[j / 2 + 8], j % 2)
  }

  for j in 0..16 {
    square[j] = interleaved(other[j / 2], other[j / 2 + 8], j % 2)
  }
}

// A band whose pixels may be out of order, or upside down. `slots` has each column's index.
pub data View { colors: [Column], protected: [u16], slots: [u32], is_flipped: Bool = false }
  where protected.size == colors.size

pub inline fn View.upright(self, column: Column) -> Column {
  if @is_flipped { flipped(column) } else { column }
}

pub inline fn View.protected_at(self, x: Int) -> u16 {
  if @is_flipped { @protected[@slots[x]].reverse_bits() } else { @protected[@slots[x]] }
}

pub simd fn View.protected_count(self) -> Int {
  if @protected.all(lanes => lanes == 0) { return 0 }
  @slots.sum(slot => @protected[slot].count_ones())
}
