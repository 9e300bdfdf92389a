// Why a grid's costs find the cheapest path, out of all that there are. None of this is ever run.
//
// A path has an x for each row, from the one below row `top` on. These are about its first `rows`.
import ../details { off_limits }
import ./grid { Grid }
import ../seams { Lean, blocked, is_connected }

pub spec fn path_cost(grid: Grid, top: Int, path: [Int], rows: Int) -> Int {
  claim result >= 0
  decreases rows

  if rows <= 0 or rows > path.size { return 0 }
  path_cost(grid, top, path, rows - 1) + grid.detail(top + rows, path[rows - 1])
}

// A path may start anywhere below this row, for nothing.
pub spec fn is_start(grid: Grid, top: Int) -> Bool {
  top >= 0 and every x in 0..grid.width() { grid.cost(top, x) == 0 }
}

pub spec fn is_open(grid: Grid, top: Int, path: [Int], rows: Int) -> Bool {
  rows <= path.size
    and is_connected(path, grid.width())
    and every i in 0..rows { grid.detail(top + i + 1, path[i]) != off_limits }
}

// It's what following the costs up from its last cell gives.
pub spec fn is_traced(grid: Grid, top: Int, path: [Int], rows: Int, lean: Lean) -> Bool {
  rows <= path.size and every i in 0..rows {
    grid.cost(top + i + 1, path[i]) < blocked
      and (i == 0 or path[i - 1] == grid.way_up(top + i + 1, path[i], lean))
  }
}

// Whether x is at least as far to the favored side as the other.
pub spec fn leans(lean: Lean, x: Int, other: Int) -> Bool {
  if lean is :left { x <= other } else { x >= other }
}

pub proof fn no_path_is_cheaper(grid: Grid, top: Int, path: [Int], rows: Int) {
  require is_start(grid, top), rows >= 1, is_open(grid, top, path, rows)
  claim grid.cost(top + rows, path[rows - 1]) <= path_cost(grid, top, path, rows)
  decreases rows

  if rows > 1 { no_path_is_cheaper(grid, top, path, rows - 1) }
}

pub proof fn traced_path_has_its_cost(grid: Grid, top: Int, path: [Int], rows: Int, lean: Lean) {
  require is_start(grid, top), rows >= 1, is_traced(grid, top, path, rows, lean)
  claim grid.cost(top + rows, path[rows - 1]) == path_cost(grid, top, path, rows)
  claim every i in 0..rows { grid.detail(top + i + 1, path[i]) != off_limits }
  decreases rows

  if rows > 1 { traced_path_has_its_cost(grid, top, path, rows - 1, lean) }
}

// Another path that's the cheapest to its own end never crosses a traced one to the favored side.
pub proof fn traced_path_leans(
  grid: Grid,
  top: Int,
  path: [Int],
  other: [Int],
  rows: Int,
  lean: Lean,
) {
  require is_start(grid, top),
    rows >= 1,
    is_traced(grid, top, path, rows, lean),
    is_open(grid, top, other, rows)
  require path_cost(grid, top, other, rows) == grid.cost(top + rows, other[rows - 1])
  require path_cost(grid, top, other, rows) < blocked, leans(lean, path[rows - 1], other[rows - 1])
  claim every i in 0..rows { leans(lean, path[i], other[i]) }
  decreases rows

  if rows > 1 {
    no_path_is_cheaper(grid, top, other, rows - 1)
    traced_path_leans(grid, top, path, other, rows - 1, lean)
  }
}
