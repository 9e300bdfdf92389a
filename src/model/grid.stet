// What the costs in a band have to be, for claims to refer to. None of this is ever run.
import ../columns { Column, band_rows }
import ../details { max_detail, off_limits }
import ../seams { Lean, blocked, is_seam, x_before }
import ../tiling { Span }

// Some columns of a band: the costs in the row above it, which is row 0, and the details in rows 1
// to 14. So its rows have the numbers of their lanes.
pub spec data Grid { entry: List<u32>, details: List<List<u16>> }

pub spec fn Grid.width(self) -> Int { @entry.size }

pub spec fn Grid.detail(self, row: Int, x: Int) -> u16 {
  opaque

  if 0 <= x < @details.size and 1 <= row <= @details[x].size { @details[x][row - 1] } else { 0 }
}

// The cost of the cheapest path to a cell, which is `blocked` outside the grid.
pub spec fn Grid.cost(self, row: Int, x: Int) -> Int {
  claim 0 <= result <= blocked
  decreases row

  if x < 0 or x >= @width() { return blocked }
  if row <= 0 { return min(@entry[x], blocked) }
  if @detail(row, x) == off_limits { return blocked }
  above = min(@cost(row - 1, x - 1), min(@cost(row - 1, x), @cost(row - 1, x + 1)))
  min(above + @detail(row, x), blocked)
}

// No detail is above `most`, unless it's off limits.
pub spec fn Grid.has_details_up_to(self, most: Int) -> Bool {
  every row in 1..=band_rows {
    every x in 0..@width() { @detail(row, x) <= most or @detail(row, x) == off_limits }
  }
}

// Every cost is blocked, or is `base` plus less than `range`.
pub spec fn Grid.fits(self, base: Int, range: Int) -> Bool {
  base + range <= blocked and every row in 0..=band_rows {
    every x in 0..@width() {
      @cost(row, x) == blocked or base <= @cost(row, x) < base + range
    }
  }
}

// A row adds at most its largest detail to the costs above it.
pub proof fn costs_stay_near(grid: Grid, lowest: Int, highest: Int, most: Int, row: Int, x: Int) {
  require 0 <= row <= band_rows, most >= 0, grid.has_details_up_to(most)
  require every cost in grid.entry { cost >= blocked or lowest <= cost <= highest }
  claim grid.cost(row, x) == blocked or lowest <= grid.cost(row, x) <= highest + row * most
  decreases row

  if row > 0 {
    costs_stay_near(grid, lowest, highest, most, row - 1, x - 1)
    costs_stay_near(grid, lowest, highest, most, row - 1, x)
    costs_stay_near(grid, lowest, highest, most, row - 1, x + 1)
  }
}

// Returns the column in the row above that the cheapest path to a cell comes from.
pub spec fn Grid.way_up(self, row: Int, x: Int, lean: Lean) -> Int {
  step = if lean is :left { -1 } else { 1 }
  (favored, middle, other) = (@cost(row - 1, x + step), @cost(row - 1, x), @cost(row - 1, x - step))
  if favored <= min(middle, other) { x + step } else if middle <= other { x } else { x - step }
}

// The path is connected, stays inside the grid, and crosses nothing that's off limits. Its lanes
// have each row's column plus `offset`.
pub spec fn Grid.allows(self, path: Column, offset: Int) -> Bool {
  (every row in 0..=band_rows { 0 <= path[row] - offset < @width() })
    and every row in 1..=band_rows {
      -1 <= Int(path[row]) - path[row - 1] <= 1 and @detail(row, path[row] - offset) != off_limits
    }
}

// The path is the cheapest one to its last cell, with ties going to the side that's asked for.
pub spec fn Grid.is_cheapest(self, path: Column, offset: Int, lean: Lean) -> Bool {
  every row in 1..=band_rows {
    @cost(row, path[row] - offset) < blocked
      and path[row - 1] - offset == @way_up(row, path[row] - offset, lean)
  }
}

// It's the columns of `whole` from `start` on, for as many as it has.
pub spec fn Grid.is_part_of(self, whole: Grid, start: Int) -> Bool {
  0 <= start
    and start + @width() <= whole.width()
    and (every x in 0..@width() { @entry[x] == whole.entry[start + x] })
    and every row in 1..=band_rows {
      every x in 0..@width() { @detail(row, x) == whole.detail(row, start + x) }
    }
}

pub spec fn Grid.has_details_of(self, other: Grid) -> Bool {
  every row in 1..=band_rows {
    every x in 0..@width() { @detail(row, x) == other.detail(row, x) }
  }
}

// It has the details of `whole`, from below row `top` on.
pub spec fn Grid.has_rows_of(self, whole: Grid, top: Int) -> Bool {
  @width() == whole.width() and every row in 1..=band_rows {
    every x in 0..@width() { @detail(row, x) == whole.detail(top + row, x) }
  }
}

// These are the costs in one of its rows.
pub spec fn Grid.has_row(self, row: Int, costs: [u32]) -> Bool {
  costs.size == @width() and every x, cost in costs { cost == @cost(row, x) }
}

// A band that starts from the right costs goes on to the right ones.
pub proof fn rows_agree(band: Grid, whole: Grid, top: Int, row: Int, x: Int) {
  require top >= 0,
    0 <= row <= band_rows,
    band.has_rows_of(whole, top),
    whole.has_row(top, band.entry)
  claim band.cost(row, x) == whole.cost(top + row, x)
  decreases row

  if row > 0 {
    rows_agree(band, whole, top, row - 1, x - 1)
    rows_agree(band, whole, top, row - 1, x)
    rows_agree(band, whole, top, row - 1, x + 1)
  }
}

// It has the other's details without a seam, apart from the two beside that in each row.
pub spec fn Grid.has_details_without(self, was: Grid, seam: Column) -> Bool {
  @width() == was.width() - 1 and every row in 1..=band_rows {
    every x in 0..@width() {
      seam[row] - 1 <= x <= seam[row] or @detail(row, x) == was.detail(row, x_before(x, seam[row]))
    }
  }
}

// Whether a cell is under one that a seam gave a new detail or other cells above it, or under one
// of the costs above the band that changed.
pub spec fn may_change(seam: Column, changed: Span, row: Int, x: Int) -> Bool {
  (row > 0 and seam[1] - row - 1 <= x <= seam[1] + row)
    or (not changed.is_empty() and changed.start - row <= x < changed.end + row)
}

// Every other cost is what it was before the seam was taken.
pub proof fn costs_stay(now: Grid, was: Grid, seam: Column, changed: Span, row: Int, x: Int) {
  require 0 <= row <= band_rows, is_seam(seam, was.width()), now.has_details_without(was, seam)
  require every i, cost in now.entry { changed.has(i) or cost == was.entry[x_before(i, seam[0])] }
  claim may_change(seam, changed, row, x)
    or now.cost(row, x) == was.cost(row, x_before(x, seam[row]))
  decreases row

  if row > 0 {
    costs_stay(now, was, seam, changed, row - 1, x - 1)
    costs_stay(now, was, seam, changed, row - 1, x)
    costs_stay(now, was, seam, changed, row - 1, x + 1)
  }
}

// A cost in a part of a grid is right if no path to it could have come from outside the part.
pub proof fn parts_agree(part: Grid, whole: Grid, start: Int, row: Int, x: Int) {
  require 0 <= row <= band_rows, part.is_part_of(whole, start)
  require start == 0 or x >= row, start + part.width() == whole.width() or x + row < part.width()
  claim part.cost(row, x) == whole.cost(row, start + x)
  decreases row

  if row > 0 {
    parts_agree(part, whole, start, row - 1, x - 1)
    parts_agree(part, whole, start, row - 1, x)
    parts_agree(part, whole, start, row - 1, x + 1)
  }
}

// A path that's traced in a part of a grid is the whole grid's, if the part is wide enough.
pub proof fn part_traces_whole(part: Grid, whole: Grid, start: Int, path: Column, lean: Lean) {
  require part.is_part_of(whole, start),
    part.allows(path, start),
    part.is_cheapest(path, start, lean)
  require start == 0 or start + band_rows <= path[band_rows]
  require start + part.width() == whole.width()
    or path[band_rows] + band_rows < start + part.width()
  claim whole.is_cheapest(path, 0, lean)

  prove every row in 1..=band_rows {
    whole.cost(row, path[row]) < blocked and path[row - 1] == whole.way_up(row, path[row], lean)
  } by {
    x = path[row] - start
    parts_agree(part, whole, start, row, x)
  }
}
