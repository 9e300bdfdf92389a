// What a window's arrays mean, for its claims.
part of window

spec fn byte_of(word: u16, half: Int) -> u16 {
  claim result <= 255

  if half == 0 { word & 0xff } else { word >> 8 }
}

// Returns the byte that a plane has for a cell, where `row` is from 1 to 14.
pub spec fn plane_byte(plane: [u16], row: Int, x: Int) -> u16 {
  claim result <= 255

  byte_of(plane.get(plane_words * x + (row - 1) / 2) else 0, (row - 1) % 2)
}

// What one plane makes of a detail.
spec fn with_byte(detail: u16, byte: u16, is_high: Bool) -> u16 {
  if is_high { detail | (byte <<% 8) } else { byte }
}

pub spec fn stored_detail(low: [u16], high: [u16], has_high: Bool, row: Int, x: Int) -> u16 {
  claim has_high or result <= 255

  byte = plane_byte(low, row, x)
  if has_high { with_byte(byte, plane_byte(high, row, x), true) } else { byte }
}

spec fn grid_of(entry: [u32], low: [u16], high: [u16], has_high: Bool) -> Grid {
  opaque

  claim result.entry == entry
  claim every row in 1..=band_rows {
    every x in 0..entry.size {
      result.detail(row, x) == stored_detail(low, high, has_high, row, x)
    }
  }

  Grid {
    entry,
    details: range_list(0, entry.size).map(x => {
      range_list(1, band_rows + 1).map(row => stored_detail(low, high, has_high, row, x))
    }),
  }
}

// The columns that it has been shown.
pub spec fn Window.grid(self) -> Grid { grid_of(@entry[..@size], @low, @high, @has_high) }

// The column whose detail is at this index in a row that's dealt.
spec fn dealt_column(at: Int) -> Int {
  lane = at % block_columns
  at / pair_columns * pair_columns
    + lane / 16 * 32
    + lane % 8 * 4
    + lane / 8 % 2 * 2
    + at / block_columns % 2
}

pub spec fn Window.is_unpacked(self) -> Bool {
  every row in 0..band_rows {
    every x in 0..@size {
      @details[row][x] == stored_detail(@low, @high, @has_high, row + 1, x)
    }
  }
}

pub spec fn Window.is_dealt(self) -> Bool {
  every row in 0..band_rows {
    every at in 0..@size.ceil_div(pair_columns) * pair_columns {
      @details[row][at] == stored_detail(@low, @high, @has_high, row + 1, dealt_column(at))
    }
  }
}

// Whether one plane has been put in the details before `end`, and in the first `rows` rows of those
// from there to `part_end`. The others are as they were.
spec fn Window.has_put(
  self,
  was: [[u16; max_columns]; band_rows],
  is_high: Bool,
  is_dealt: Bool,
  end: Int,
  part_end: Int,
  rows: Int,
) -> Bool {
  every row in 0..band_rows {
    every at in 0..max_columns {
      @details[row][at]
        == if at < end or (at < part_end and row < rows) {
          with_byte(
            was[row][at],
            plane_byte(
              if is_high { @high } else { @low },
              row + 1,
              if is_dealt { dealt_column(at) } else { at },
            ),
            is_high,
          )
        } else {
          was[row][at]
        }
    }
  }
}

// The costs after its last column are blocked, as far as a sweep reads.
spec fn Window.is_padded(self) -> Bool {
  every x in @size..@size + pair_columns { @entry[x] == blocked }
}

spec fn narrow_step(detail: Int, left: Int, middle: Int, right: Int) -> Int {
  min(min(left, min(middle, right)) + detail, walled)
}

// How far a cost is above `base`, when it's worked out in 16 bits.
spec fn narrow_cost(grid: Grid, base: Int, row: Int, x: Int) -> Int {
  claim 0 <= result <= walled
  decreases row

  if x < 0 or x >= grid.width() { return walled }
  if row <= 0 { return (grid.entry[x] - base).clamp(0, walled) }
  narrow_step(
    grid.detail(row, x),
    narrow_cost(grid, base, row - 1, x - 1),
    narrow_cost(grid, base, row - 1, x),
    narrow_cost(grid, base, row - 1, x + 1),
  )
}

spec fn widened(cost: Int, base: Int) -> Int {
  if cost == walled { blocked } else { base + cost }
}

// Where the costs fit, 16 bits lose nothing.
proof fn narrow_is_exact(grid: Grid, base: Int, row: Int, x: Int) {
  require grid.fits(base, walled), 0 <= row <= band_rows
  claim widened(narrow_cost(grid, base, row, x), base) == grid.cost(row, x)
  decreases row

  if row > 0 {
    narrow_is_exact(grid, base, row - 1, x - 1)
    narrow_is_exact(grid, base, row - 1, x)
    narrow_is_exact(grid, base, row - 1, x + 1)
  }
}

spec fn lane_in_pair(x: Int) -> Int {
  opaque

  claim 0 <= result < block_columns

  if 0 <= x < pair_columns { x / 32 * 16 + x / 2 % 2 * 8 + x % 32 / 4 } else { 0 }
}

// The value for column x, out of 64 that are dealt.
spec fn in_pair(even: Words, odd: Words, x: Int) -> u16 {
  if x % 2 == 0 { even[lane_in_pair(x)] } else { odd[lane_in_pair(x)] }
}

// The cost for column x in a row that's dealt. It's walled outside that.
spec fn dealt(evens: [Words], odds: [Words], x: Int) -> u16 {
  if x < 0 or x / pair_columns >= min(evens.size, odds.size) { return walled }
  in_pair(evens[x / pair_columns], odds[x / pair_columns], x % pair_columns)
}

spec fn swept(evens: [Words], odds: [Words], x: Int, detail: Int) -> Int {
  narrow_step(detail, dealt(evens, odds, x - 1), dealt(evens, odds, x), dealt(evens, odds, x + 1))
}

// The index of column x in a row of details that's dealt.
spec fn dealt_index(x: Int) -> Int {
  x / pair_columns * pair_columns + x % 2 * block_columns + lane_in_pair(x % pair_columns)
}

proof fn dealing_is_undone(x: Int) {
  require 0 <= x < max_columns
  claim dealt_column(dealt_index(x)) == x
  claim column_in(lane_in_pair(x % pair_columns)) + x % 2 == x % pair_columns
}

spec fn masked_detail(details: [u16], even_end: Words, odd_end: Words, pairs: Int, x: Int) -> u16 {
  detail = details.get(dealt_index(x)) else 0
  if x / pair_columns == pairs - 1 {
    detail | in_pair(even_end, odd_end, x % pair_columns)
  } else {
    detail
  }
}

spec fn narrow_way_up(grid: Grid, base: Int, row: Int, x: Int, lean: Lean) -> Int {
  step = if lean is :left { -1 } else { 1 }
  favored = narrow_cost(grid, base, row - 1, x + step)
  middle = narrow_cost(grid, base, row - 1, x)
  other = narrow_cost(grid, base, row - 1, x - step)
  if favored <= min(middle, other) { x + step } else if middle <= other { x } else { x - step }
}

// Each cell of the row that's reached has its way up in `came_from`.
spec fn has_ways_up(grid: Grid, base: Int, row: Int, lean: Lean, came_from: Words) -> Bool {
  every x in 0..block_columns {
    if narrow_cost(grid, base, row, x) < walled {
      came_from[x] == narrow_way_up(grid, base, row, x, lean)
    }
  }
}

proof fn narrow_path_is_cheapest(grid: Grid, base: Int, path: Column, offset: Int, lean: Lean) {
  require every row in 0..=band_rows { narrow_cost(grid, base, row, path[row] - offset) < walled }
  require every row in 1..=band_rows {
    path[row - 1] - offset == narrow_way_up(grid, base, row, path[row] - offset, lean)
  }

  claim grid.allows(path, offset)
  claim if grid.fits(base, walled) { grid.is_cheapest(path, offset, lean) }

  if grid.fits(base, walled) {
    prove every row in 1..=band_rows {
      grid.cost(row, path[row] - offset) < blocked
        and path[row - 1] - offset == grid.way_up(row, path[row] - offset, lean)
    } by {
      narrow_is_exact(grid, base, row - 1, path[row] - offset - 1)
      narrow_is_exact(grid, base, row - 1, path[row] - offset)
      narrow_is_exact(grid, base, row - 1, path[row] - offset + 1)
    }
  }
}
