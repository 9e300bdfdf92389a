// Follows the cheapest path up through a window.
part of window

// Follows the cheapest path up from column `end` of the band's last row, and puts its columns in
// lanes 14 to 0 of `path`, each plus `offset`. It panics if no path gets to `end`.
pub simd fn Window.trace(edit self, end: Int, lean: Lean, offset: Int, edit path: Column) {
  require 0 <= end < @size <= block_columns
  claim path[band_rows] == end + offset and (old @grid()).allows(path, offset)
  claim if (old @grid()).has_details_up_to(max_detail) {
    (old @grid()).is_cheapest(path, offset, lean)
  }

  spec grid = @grid()
  @unpack()
  base = @base(1) else return @trace_exactly(end, lean, offset, edit path)
  came_from = @ways_up(base, end, lean)
  var x = end
  path[band_rows] = u32(x + offset)
  for row in reverse 0..band_rows {
    invariant path[row] == x + offset and path[band_rows] == end + offset
    invariant every done in row..=band_rows {
      narrow_cost(grid, base, done, path[done] - offset) < walled
    }

    invariant every done in row + 1..=band_rows {
      path[done - 1] - offset == narrow_way_up(grid, base, done, path[done] - offset, lean)
    }

    x = came_from[row][x]
    path[row] = u32(x + offset)
  }

  proof narrow_path_is_cheapest(grid, base, path, offset, lean)
}

// Returns the column that each cell's cheapest path comes from, for each row.
inline fn Window.ways_up(self, base: u32, end: Int, lean: Lean) -> [Words; band_rows] {
  proved require 0 <= end < @size <= block_columns, @is_unpacked(), @is_padded()
  proved require base + walled <= blocked, every x in 0..@size { base <= @entry[x] }
  claim narrow_cost(@grid(), base, band_rows, end) < walled
  claim every row in 0..band_rows { has_ways_up(@grid(), base, row + 1, lean, result[row]) }

  spec grid = @grid()
  inside = u16(@size)
  outside = words_of(k => if u16(k) < inside { 0 } else { walled })
  step: u16 = if lean is :left { 0xffff } else { 1 }
  var costs = @entry_above(base, 0), came_from = [[u16(0); block_columns]; band_rows]
  for row in 0..band_rows {
    invariant every k in 0..block_columns { costs[k] == narrow_cost(grid, base, row, k) }

    left = words_of(k => if k == 0 { walled } else { costs[k - 1] })
    right = words_of(k => if k == block_columns - 1 { walled } else { costs[k + 1] })

    lowest = words_of(k => min(min(left[k], costs[k]), right[k]))
    favored = if lean is :left { left } else { right }
    came_from[row] = words_of(k => {
      other = if costs[k] == lowest[k] { u16(k) } else { u16(k) -% step }
      if favored[k] == lowest[k] { u16(k) +% step } else { other }
    })

    details: Words = load(@details[row], 0)

    costs = words_of(k => lowest[k].saturating_add(details[k] | outside[k]))
  }

  if costs[end] == walled { panic("a seam's cell is reached") }
  came_from
}

fn Window.trace_exactly(edit self, end: Int, lean: Lean, offset: Int, edit path: Column) {
  proved require 0 <= end < @size, @is_unpacked()
  claim path[band_rows] == end + offset and (old @grid()).allows(path, offset)
  claim (old @grid()).is_cheapest(path, offset, lean)

  spec grid = @grid()
  @fill_exactly()
  if @exact[band_rows][end + 1] == blocked { panic("a seam's cell is reached") }
  var x = end
  path[band_rows] = u32(x + offset)
  for row in reverse 0..band_rows {
    invariant path[row] == x + offset and path[band_rows] == end + offset
    invariant every done in row..=band_rows { grid.cost(done, path[done] - offset) < blocked }
    invariant every done in row + 1..=band_rows {
      path[done - 1] - offset == grid.way_up(done, path[done] - offset, lean)
    }

    above = @exact[row][x..x + 3]
    step = cheapest(above, lean) else panic("a cell that's reached has a way up")
    x += step - 1
    path[row] = u32(x + offset)
  }
}
