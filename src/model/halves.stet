// Why the seam that two halves find, meeting in the middle, is the whole picture's best. None of
// this is ever run.
import ../details { off_limits }
import ../dimensions { max_side }
import ./grid { Grid }
import ./paths {
  is_open, is_start, is_traced, leans, no_path_is_cheaper, path_cost, traced_path_has_its_cost,
  traced_path_leans,
}
import ./picture { Picture, costs_add_up }
import ../seams { Lean, blocked, is_connected }

// Some of a picture's rows, from its outer edge on. They're those of the grid below row `top`.
pub spec data Half { grid: Grid, top: Int, rows: Int }

// The cost of the cheapest path to a cell of its last row.
pub spec fn Half.cost(self, x: Int) -> Int { @grid.cost(@top + @rows, x) }

pub spec fn Half.has_traced(self, path: [Int], lean: Lean) -> Bool {
  is_traced(@grid, @top, path, @rows, lean)
}

// The lower half is upside down, and the upper one may have no rows.
pub spec data Halves { upper: Half, lower: Half }

pub spec fn marked_detail(picture: Picture, x: Int, y: Int) -> Int {
  if picture.at(x, y).is_protected { off_limits } else { picture.detail(x, y) }
}

pub spec fn Halves.make(self, picture: Picture) -> Bool {
  @upper.rows >= 0
    and @lower.rows >= 1
    and @upper.rows + @lower.rows == picture.height()
    and picture.height() <= max_side
    and @upper.grid.width() == picture.width
    and @lower.grid.width() == picture.width
    and is_start(@upper.grid, @upper.top)
    and is_start(@lower.grid, @lower.top)
    and (every y in 0..@upper.rows {
      every x in 0..picture.width {
        @upper.grid.detail(@upper.top + y + 1, x) == marked_detail(picture, x, y)
      }
    })
    and every i in 0..@lower.rows {
      every x in 0..picture.width {
        @lower.grid.detail(@lower.top + i + 1, x)
          == marked_detail(picture, x, picture.height() - 1 - i)
      }
    }
}

// The cost of the cheapest seam that enters the lower half at x.
pub spec fn Halves.total_at(self, x: Int) -> Int {
  min(@upper.cost(x - 1), min(@upper.cost(x), @upper.cost(x + 1))) + @lower.cost(x)
}

pub spec fn Halves.is_best_crossing(self, at: Int, lean: Lean) -> Bool {
  every x in 0..@lower.grid.width() {
    @total_at(at) < @total_at(x) or (@total_at(at) == @total_at(x) and leans(lean, at, x))
  }
}

// The seam crosses the middle at the best place, and follows each half's costs from there.
pub spec fn Halves.have_found(self, seam: [Int], lean: Lean) -> Bool {
  below = seam.get(@upper.rows) else return false
  middle = @upper.top + @upper.rows
  seam.size == @upper.rows + @lower.rows
    and is_connected(seam, @lower.grid.width())
    and @is_best_crossing(below, lean)
    and (@upper.rows == 0 or seam[@upper.rows - 1] == @upper.grid.way_up(middle + 1, below, lean))
    and @upper.has_traced(seam, lean)
    and @lower.has_traced(seam.reversed(), lean)
}

proof fn upper_costs_agree(halves: Halves, picture: Picture, seam: [Int], rows: Int) {
  require halves.make(picture), picture.allows(seam), 0 <= rows <= halves.upper.rows
  claim picture.cost_in(seam, 0, rows) == path_cost(halves.upper.grid, halves.upper.top, seam, rows)
  decreases rows

  if rows > 0 { upper_costs_agree(halves, picture, seam, rows - 1) }
}

proof fn lower_costs_agree(halves: Halves, picture: Picture, seam: [Int], rows: Int) {
  require halves.make(picture), picture.allows(seam), 0 <= rows <= halves.lower.rows
  claim picture.cost_in(seam, seam.size - rows, seam.size)
    == path_cost(halves.lower.grid, halves.lower.top, seam.reversed(), rows)
  decreases rows

  if rows > 0 {
    lower_costs_agree(halves, picture, seam, rows - 1)
    y = seam.size - rows
    costs_add_up(picture, seam, y, y + 1, seam.size)
  }
}

spec fn Half.path_cost(self, path: [Int]) -> Int { path_cost(@grid, @top, path, @rows) }

// An allowed seam is a path in each half, and neither is cheaper than that half's costs say.
proof fn seam_splits(halves: Halves, picture: Picture, seam: [Int]) {
  require halves.make(picture), picture.allows(seam)

  spec (upper, lower) = (halves.upper, halves.lower)
  claim is_open(upper.grid, upper.top, seam, upper.rows),
    is_open(lower.grid, lower.top, seam.reversed(), lower.rows)
  claim picture.cost(seam) == upper.path_cost(seam) + lower.path_cost(seam.reversed())
  claim upper.cost(seam[max(upper.rows - 1, 0)]) <= upper.path_cost(seam)
  claim lower.cost(seam[upper.rows]) <= lower.path_cost(seam.reversed())
  claim halves.total_at(seam[upper.rows]) <= picture.cost(seam) < blocked

  // Each half's table charges what the picture does for its part of the seam.
  upper_costs_agree(halves, picture, seam, upper.rows)
  lower_costs_agree(halves, picture, seam, lower.rows)
  costs_add_up(picture, seam, 0, upper.rows, seam.size)
  if upper.rows > 0 { no_path_is_cheaper(upper.grid, upper.top, seam, upper.rows) }
}

pub proof fn blocked_halves_have_no_seam(halves: Halves, picture: Picture) {
  require halves.make(picture), every x in 0..picture.width { halves.total_at(x) >= blocked }
  claim not picture.has_seam()

  prove every seam: List<Int> { not picture.allows(seam) } by {
    if picture.allows(seam) { seam_splits(halves, picture, seam) }
  }
}

proof fn found_seam_is_allowed(halves: Halves, picture: Picture, seam: [Int], lean: Lean) {
  require halves.make(picture), halves.have_found(seam, lean)
  claim picture.allows(seam), picture.cost(seam) == halves.total_at(seam[halves.upper.rows])

  (upper, lower) = (halves.upper, halves.lower)
  if upper.rows > 0 {
    traced_path_has_its_cost(upper.grid, upper.top, seam, upper.rows, lean)
  }

  traced_path_has_its_cost(lower.grid, lower.top, seam.reversed(), lower.rows, lean)

  seam_splits(halves, picture, seam)
}

proof fn found_seam_is_preferred(
  halves: Halves,
  picture: Picture,
  seam: [Int],
  other: [Int],
  lean: Lean,
) {
  require halves.make(picture), halves.have_found(seam, lean), picture.allows(other)
  claim picture.prefers(seam, other, lean)

  (upper, lower) = (halves.upper, halves.lower)
  found_seam_is_allowed(halves, picture, seam, lean)
  seam_splits(halves, picture, other)
  if picture.cost(seam) == picture.cost(other) {
    traced_path_leans(lower.grid, lower.top, seam.reversed(), other.reversed(), lower.rows, lean)

    if upper.rows > 0 {
      traced_path_leans(upper.grid, upper.top, seam, other, upper.rows, lean)
    }
  }
}

pub proof fn found_seam_is_best(halves: Halves, picture: Picture, seam: [Int], lean: Lean) {
  require halves.make(picture), halves.have_found(seam, lean)
  claim picture.is_best(seam, lean)

  prove every other: List<Int> {
    not picture.allows(other) or picture.prefers(seam, other, lean)
  } by {
    if picture.allows(other) { found_seam_is_preferred(halves, picture, seam, other, lean) }
  }
}
