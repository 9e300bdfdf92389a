// Undoes the filters of a whole band of rows at once, for files with up to 4 bytes in a pixel.
//
// A pixel needs those to its left and above it. So each lane runs one pixel behind the lane above,
// and then all 16 can take a step together, whichever filters their rows have.
import ../columns { Column, band_rows, blank_column, column_of, load, turn }
import ./filters { Filter }

// How many bytes it may read before a band's first line and after its last.
pub const margin = 256

// A *unit* is what a filter takes for a pixel: its bytes, or one byte if pixels are smaller.
pub type Unfilter {
  unit_bytes: Int,
  above: List<u32>,  // The last row of the band before.
  columns: List<Column>,
}

// A band's steps go on for 15 more than its width, and are stored from the fourth on.
const extra_steps = 32

pub fn Unfilter.new(units: Size, unit_bytes: Int) -> Unfilter {
  require 1 <= unit_bytes <= 4

  Unfilter {
    unit_bytes,
    above: List.filled(units + extra_steps, 0),
    columns: List.filled(units + extra_steps + 3, blank_column),
  }
}

type Bytes = [u8; 64]

inline fn bytes_of(value: fn(Int) -> u8) -> Bytes {
  var bytes = [u8(0); 64]
  for k in 0..64 { bytes[k] = value(k) }
  bytes
}

inline fn split(column: Column) -> Bytes { bytes_of(k => u8.wrap(column[k / 4] >> (8 * (k % 4)))) }

inline fn joined(bytes: Bytes) -> Column {
  column_of(k => {
    u32(bytes[4 * k])
      | (u32(bytes[4 * k + 1]) << 8)
      | (u32(bytes[4 * k + 2]) << 16)
      | (u32(bytes[4 * k + 3]) << 24)
  })
}

// Reads 16 units, each into the low bytes of a lane.
inline fn Unfilter.units_at(self, lines: [u8], at: Int) -> Column {
  raw: Bytes = load(lines, at)
  joined(match @unit_bytes {
    1 => bytes_of(k => if k % 4 < 1 { raw[k / 4] } else { 0 })
    2 => bytes_of(k => if k % 4 < 2 { raw[k / 4 * 2 + k % 2] } else { 0 })
    3 => bytes_of(k => if k % 4 < 3 { raw[k / 4 * 3 + k % 4] } else { 0 })
    else => raw
  })
}

// Restores the next band, whose first line is at `start`. `kinds` has the filter of each of its
// rows, and then of the row below it, if there's one.
pub simd fn Unfilter.next_band(
  edit self,
  lines: [u8],
  start: Int,
  kinds: [Filter],
  is_first: Bool,
) {
  require 1 <= kinds.size <= band_rows + 1

  units = @above.size - extra_steps
  line_size = 1 + units * @unit_bytes

  // Lane 0 is restored already. Lanes below the picture add nothing to the row above.
  var lane_filters = [0x0101_0101 * u32(Int(Filter.above)); 16], offsets = [start; 16]
  var first_steps = [u32.max_value(); 16]
  lane_filters[0] = 0
  for row, kind in kinds {
    lane_filters[row + 1] = 0x0101_0101 * u32(Int(kind))
    offsets[row + 1] = start + row * line_size + 1 - (row + 1) * @unit_bytes
    first_steps[row + 1] = u32(row + 1)
  }

  codes = split(lane_filters)
  var square = [blank_column; 16], recent = [blank_column; 3], corner = [u8(0); 64]
  for first in 0..units + 15 by 16 {
    square[0] = load(@above, first)
    for lane in 1..16 {
      raw = @units_at(lines, offsets[lane] + first * @unit_bytes)
      (from, step) = (first_steps[lane], u32(first))
      square[lane] = column_of(k => if step + u32(k) >= from { raw[k] } else { 0 })
    }

    turn(edit square)
    edit out = @columns[first..first + 16]
    for step in 0..16 {
      left = split(recent[0])
      above = split(column_of(k => recent[0][(k + 15) % 16]))
      stored = split(square[step])
      restored = joined(
        bytes_of(k => stored[k] +% filters.guess_by_code(codes[k], left[k], above[k], corner[k]))
      )

      // This makes up for the lag within each four lanes, which leaves them all three steps behind.
      out[step] = column_of(k => if k % 4 == 3 { restored[k] } else { recent[2 - k % 4][k] })
      (recent[2], recent[1], recent[0], corner) = (recent[1], recent[0], restored, above)
    }
  }

  for x in 0..units {
    later = @columns[x + 3..x + 16]
    (a, b, c, d) = (later[0], later[4], later[8], later[12])
    column =
      column_of(k => if k < 4 { a[k] } else if k < 8 { b[k] } else if k < 12 { c[k] } else { d[k] })
    @columns[x] = column
    @above[x] = column[band_rows]
  }

  if is_first {
    for edit column in @columns[..units] { column[0] = column[1] }
  }
}

// Returns the units of the latest band.
pub fn Unfilter.band(self) -> [Column] { @columns[..@above.size - extra_steps] }
