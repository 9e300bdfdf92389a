// What a window's arrays mean, for its claims.
part of window

spec fn byte_of(word: u16, half: Int) -> u16 {
  claim result <= 255

  if half == 0 { word & 0xff } else { word >> 8 }
}

// Returns the byte that a plane has for a cell, where `row` is from 1 to 14.
pub spec fn plane_byte(plane: [u16], row: Int, x: Int) -> u16 {
  claim result <= 255

  byte_of(plane.get(plane_words * x + (row - 1) / 2) else 0, (row - 1) % 2)
}

// What one plane makes of a detail.
spec fn with_byte(detail: u16, byte: u16, is_high: Bool) -> u16 {
  if is_high { detail | (byte <<% 8) } else { byte }
}

pub spec fn stored_detail(low: [u16], high: [u16], has_high: Bool, row: Int, x: Int) -> u16 {
  claim has_high or result <= 255

  byte = plane_byte(low, row, x)
  if has_high { with_byte(byte, plane_byte(high, row, x), true) } else { byte }
}

// The column whose detail is at this index in a row that's dealt.
spec fn dealt_column(at: Int) -> Int {
  lane = at % block_columns
  at / pair_columns * pair_columns
    + lane / 16 * 32
    + lane % 8 * 4
    + lane / 8 % 2 * 2
    + at / block_columns % 2
}

pub spec fn Window.is_unpacked(self) -> Bool {
  every row in 0..band_rows {
    every x in 0..@size {
      @details[row][x] == stored_detail(@low, @high, @has_high, row + 1, x)
    }
  }
}

pub spec fn Window.is_dealt(self) -> Bool {
  every row in 0..band_rows {
    every at in 0..@size.ceil_div(pair_columns) * pair_columns {
      @details[row][at] == stored_detail(@low, @high, @has_high, row + 1, dealt_column(at))
    }
  }
}

// Whether one plane has been put in the details before `end`, and in the first `rows` rows of those
// from there to `part_end`. The others are as they were.
spec fn Window.has_put(
  self,
  was: [[u16; max_columns]; band_rows],
  is_high: Bool,
  is_dealt: Bool,
  end: Int,
  part_end: Int,
  rows: Int,
) -> Bool {
  every row in 0..band_rows {
    every at in 0..max_columns {
      @details[row][at]
        == if at < end or (at < part_end and row < rows) {
          with_byte(
            was[row][at],
            plane_byte(
              if is_high { @high } else { @low },
              row + 1,
              if is_dealt { dealt_column(at) } else { at },
            ),
            is_high,
          )
        } else {
          was[row][at]
        }
    }
  }
}
