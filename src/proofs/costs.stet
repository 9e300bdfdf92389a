// What a table's bands make together, for its claims.
part of costs

// These can be the bands of a table that's this wide.
pub spec fn are_bands(bands: [Band], width: Int) -> Bool {
  every number, band in bands {
    band.is_sound()
      and band.width() == width
      and 0 <= band.first_lane <= band_rows
      and (number == 0) == (band.first_lane > 0)
  }
}

// None of its stored details or costs is out of date.
pub spec fn CostTable.is_exact(self, width: Int) -> Bool {
  @seam.size == @bands.size and are_bands(@bands, width) and are_chained(@bands, @bands.size, width)
}

// The seam is connected in each band from `first` on, and those agree on the rows that they share.
spec fn is_joined(seam: [Column], first: Int, width: Int) -> Bool {
  every number in max(first, 0)..seam.size {
    is_seam(seam[number], width)
      and (number + 1 == seam.size
        or (seam[number][band_rows] == seam[number + 1][0]
          and seam[number][band_rows + 1] == seam[number + 1][1]))
  }
}

// How many of its first band's rows are outside the picture.
pub spec fn rows_outside(bands: [Band]) -> Int {
  if bands.first() is some(band) { max(band.first_lane - 1, 0) } else { 0 }
}

// Its rows in the picture are numbered from 1 to this, from the outer edge.
pub spec fn rows_of(bands: [Band]) -> Int { band_rows * bands.size - rows_outside(bands) }

// The latest seam's x in a row.
pub spec fn CostTable.seam_at(self, row: Int) -> Int {
  at = row - 1 + rows_outside(@bands)
  if 0 <= at < band_rows * @seam.size { @seam[at / band_rows][at % band_rows + 1] } else { 0 }
}

// The latest seam is connected, and ends at x.
pub spec fn CostTable.is_connected_to(self, x: Int, width: Int) -> Bool {
  (@bands.is_empty() or @seam_at(rows_of(@bands)) == x) and every row in 1..=rows_of(@bands) {
    0 <= @seam_at(row) < width and (row == 1 or -1 <= @seam_at(row) - @seam_at(row - 1) <= 1)
  }
}

// The latest seam goes straight on above the picture, and at `beyond` in the other half.
spec fn CostTable.goes_on_at(self, beyond: Int) -> Bool {
  (first, last) = (@seam.get(0) else blank_column, @seam.last() else blank_column)
  outside = rows_outside(@bands).clamp(0, band_rows)
  @seam.is_empty() or (first[outside] == first[outside + 1] and last[band_rows + 1] == beyond)
}

// It's what the other table became by taking a seam that ends at x.
pub spec fn CostTable.has_taken(
  self,
  was: CostTable,
  width: Int,
  x: Int,
  beyond: Int,
  lean: Lean,
) -> Bool {
  @is_exact(width - 1)
    and @bands.size == was.bands.size
    and rows_of(@bands) == rows_of(was.bands)
    and @is_connected_to(x, width)
    and is_joined(@seam, 0, width)
    and @goes_on_at(beyond)
    and @has_traced(half_of(was.bands, width), lean)
    and @has_fresh(was.bands, width - 1, x)
    and every number, band in @bands { band.has_lost(was.bands[number], @seam[number]) }
}

// The grid that the bands make, one below the other.
pub spec fn stacked(bands: [Band], width: Int) -> Grid {
  opaque

  claim result.width() == max(width, 0), every cost in result.entry { cost == 0 }
  claim every number, band in bands {
    band.grid().width() != width or band.grid().has_rows_of(result, number * band_rows)
  }

  Grid {
    entry: range_list(0, width).map(_ => u32(0)),
    details: range_list(0, width).map(x => range_list(0, band_rows * bands.size)
      .map(at => { bands[at / band_rows].grid().detail(at % band_rows + 1, x) })),
  }
}

// The costs that belong above band `number`: those in the last row of the band before it.
spec fn cost_above(bands: [Band], number: Int, x: Int) -> Int {
  if bands.get(number - 1) is some(band) { band.grid().cost(band_rows, x) } else { 0 }
}

spec fn are_costs_above(bands: [Band], number: Int, width: Int, costs: [u32]) -> Bool {
  costs.size == width and every x, cost in costs { cost == cost_above(bands, number, x) }
}

// Each of the first `count` bands has the costs that belong above it.
spec fn are_chained(bands: [Band], count: Int, width: Int) -> Bool {
  every number in 0..min(count, bands.size) {
    are_costs_above(bands, number, width, bands[number].grid().entry)
  }
}

// These are the costs in its last row.
pub spec fn CostTable.ends_in(self, width: Int, last_row: [u32]) -> Bool {
  are_costs_above(@bands, @bands.size, width, last_row)
}

proof fn stack_is_chained(truth: Grid, bands: [Band], last_row: [u32]) {
  require is_stack(truth, bands), truth.has_row(bands.size * band_rows, last_row)
  require every number, band in bands { truth.has_row(number * band_rows, band.grid().entry) }
  claim are_chained(bands, bands.size, truth.width()),
    are_costs_above(bands, bands.size, truth.width(), last_row)

  prove every number in 0..=bands.size {
    every x in 0..truth.width() {
      cost_above(bands, number, x) == truth.cost(number * band_rows, x)
    }
  } by {
    if number > 0 {
      rows_agree(bands[number - 1].grid(), truth, (number - 1) * band_rows, band_rows, x)
    }
  }
}

spec fn CostTable.fresh_has(self, x: Int) -> Bool { @fresh_start <= x < @fresh_start + @fresh.size }

// `fresh` has costs of its last row, which include these.
spec fn CostTable.is_fresh(self, span: Span) -> Bool {
  last = @bands.last() else return false
  @fresh_start == max(span.start, 0)
    and @fresh.size == max(min(span.end, last.width()) - @fresh_start, 0)
    and every i, cost in @fresh { cost == last.grid().cost(band_rows, @fresh_start + i) }
}

// Each cost in its last row is in `fresh`, or is the one that its pixel had before the latest seam.
pub spec fn CostTable.has_fresh(self, were: [Band], width: Int, end: Int) -> Bool {
  every x in 0..width {
    cost_above(@bands, @bands.size, x)
      == if @fresh_has(x) {
        Int(@fresh[x - @fresh_start])
      } else {
        cost_above(were, were.size, x_before(x, end))
      }
  }
}

// The band after `number` has new costs in the columns that are `done`, and those that differ from
// its old ones are in `changed`. Nothing else is new.
spec fn is_refilled(bands: [Band], were: [Band], number: Int, done: Span, changed: Span) -> Bool {
  are_like(bands, were)
    and (every i, band in bands { i == number + 1 or band == were[i] })
    and if 0 <= number and bands.get(number + 1) is some(next) {
      was = were[number + 1].grid()
      next.grid().width() == was.width() and every x, cost in next.grid().entry {
        (changed.has(x) or cost == was.entry[x])
          and cost
            == if done.has(x) { were[number].grid().cost(band_rows, x) } else { was.entry[x] }
      }
    }
}

// The band has lost its part of the seam, and has the costs that it had but for those in `changed`.
spec fn is_behind(band: Band, was: Band, seam: Column, changed: Span) -> Bool {
  band.grid().has_details_without(was.grid(), seam) and every x, cost in band.grid().entry {
    changed.has(x) or cost == was.grid().entry[x_before(x, seam[0])]
  }
}

// The bands up to `number` have lost the seam, and have the right costs above them. The later ones
// are as they were.
spec fn is_removing(
  bands: [Band],
  were: [Band],
  seam: [Column],
  width: Int,
  number: Int,
  changed: Span,
) -> Bool {
  bands.size == were.size
    and seam.size == were.size
    and number >= 0
    and are_chained(bands, number + 1, width - 1)
    and (number >= bands.size or is_behind(bands[number], were[number], seam[number], changed))
    and every i, band in bands {
      if i <= number {
        band.has_lost(were[i], seam[i])
          and band.is_sound()
          and band.width() == width - 1
          and band.first_lane == were[i].first_lane
      } else {
        band == were[i]
      }
    }
}

// The seam and the costs were right for these bands.
spec fn were_exact(were: [Band], seam: [Column], width: Int) -> Bool {
  seam.size == were.size
    and are_bands(were, width)
    and are_chained(were, were.size, width)
    and is_joined(seam, 0, width)
}

proof fn removal_begins(bands: [Band], were: [Band], seam: [Column], width: Int) {
  require were_exact(were, seam, width), bands.size == were.size, bands.size > 0
  require bands[0].is_sound(), bands[0].is_without(were[0], seam[0]), bands[1..] == were[1..]
  claim is_removing(bands, were, seam, width, 0, no_span)

  grid_follows(bands[0], were[0], seam[0])
  like_bands_lose_alike(bands[0], bands[0], were[0], seam[0])
}

// The region that's recomputed holds every cost that changed.
proof fn others_stay(
  bands: [Band],
  were: [Band],
  seam: [Column],
  width: Int,
  number: Int,
  changed: Span,
  affected: Span,
) {
  require were_exact(were, seam, width),
    is_removing(bands, were, seam, width, number, changed),
    number < bands.size
  require every x: Int {
    affected.has(x) or not may_change(seam[number], changed, band_rows, x)
  }

  claim every x in 0..width - 1 {
    affected.has(x)
      or bands[number].grid().cost(band_rows, x)
        == were[number].grid().cost(band_rows, x_before(x, seam[number][band_rows]))
  } by {
    costs_stay(bands[number].grid(), were[number].grid(), seam[number], changed, band_rows, x)
  }
}

proof fn removal_goes_on(
  bands: [Band],
  removed: [Band],
  before: [Band],
  were: [Band],
  seam: [Column],
  width: Int,
  number: Int,
  changed_above: Span,
  affected: Span,
  changed: Span,
) {
  require were_exact(were, seam, width),
    is_removing(before, were, seam, width, number, changed_above),
    number < before.size
  require every x: Int {
    affected.has(x) or not may_change(seam[number], changed_above, band_rows, x)
  }

  require removed.size == before.size,
    every i, band in removed {
      if i == number + 1 {
        band.is_sound() and band.is_without(were[i], seam[i])
      } else {
        band == before[i]
      }
    }

  require is_refilled(bands, removed, number, affected, changed)
  claim is_removing(bands, were, seam, width, number + 1, changed)

  next = number + 1
  others_stay(before, were, seam, width, number, changed_above, affected)
  if next < bands.size {
    grid_follows(removed[next], were[next], seam[next])
    like_bands_lose_alike(bands[next], removed[next], were[next], seam[next])
    prove is_behind(bands[next], were[next], seam[next], changed)
    prove are_costs_above(were, next, width, were[next].grid().entry)
    prove are_costs_above(bands, next, width - 1, bands[next].grid().entry)
  }
}

// The cell in one of its rows, the way up that its bands are.
pub spec fn cell_in(bands: [Band], row: Int, x: Int) -> Cell {
  at = row - 1 + rows_outside(bands)
  band = bands.get(at / band_rows) else return no_cell()
  band.cell(at % band_rows + 1, x)
}

pub spec fn half_of(bands: [Band], width: Int) -> Half {
  Half { grid: stacked(bands, width), top: rows_outside(bands), rows: rows_of(bands) }
}

// Each band's own costs are the whole table's.
proof fn chain_is_stacked(bands: [Band], width: Int, number: Int) {
  require width >= 0,
    are_bands(bands, width),
    are_chained(bands, bands.size, width),
    0 <= number < bands.size

  spec (band, whole) = (bands[number].grid(), stacked(bands, width))
  claim every row in 0..=band_rows {
    every x in -1..=width { band.cost(row, x) == whole.cost(number * band_rows + row, x) }
  }

  decreases number

  if number > 0 { chain_is_stacked(bands, width, number - 1) }
}

proof fn outside_is_free(bands: [Band], width: Int, row: Int) {
  require are_bands(bands, width), 0 <= row <= rows_outside(bands)
  claim is_start(stacked(bands, width), row)
  decreases row

  if row > 0 {
    outside_is_free(bands, width, row - 1)
    prove every x in 0..width { stacked(bands, width).detail(row, x) == 0 } by {
      details_are_of_cells(bands[0], row, x)
    }
  }
}

// A table's grid has the details of its cells, and its last row's costs are the grid's.
pub proof fn table_is_half(table: CostTable, width: Int, last_row: [u32]) {
  require table.is_exact(width), table.ends_in(width, last_row)

  spec (bands, half) = (table.bands, half_of(table.bands, width))
  claim is_start(half.grid, half.top), every x, cost in last_row { cost == half.cost(x) }
  claim every row in 1..=half.rows {
    every x in 0..width {
      half.grid.detail(half.top + row, x) == marked_detail_in(bands, width, row, x)
    }
  }

  outside_is_free(bands, width, half.top)
  if bands.size > 0 { chain_is_stacked(bands, width, bands.size - 1) }
  prove every row in 1..=half.rows {
    every x in 0..width {
      half.grid.detail(half.top + row, x) == marked_detail_in(bands, width, row, x)
    }
  } by {
    at = row - 1 + half.top
    details_are_of_cells(bands[at / band_rows], at % band_rows + 1, x)
  }
}

pub spec fn marked_detail_in(bands: [Band], width: Int, row: Int, x: Int) -> Int {
  cell_in(bands, row, x)
    .marked_detail(cell_in(bands, row, max(x - 1, 0)), cell_in(bands, row, min(x + 1, width - 1)))
}

// The lanes follow the band's costs, in its rows that are inside the picture.
spec fn follows_costs(band: Band, lanes: Column, lean: Lean) -> Bool {
  every row in max(band.first_lane, 1)..=band_rows {
    band.grid().cost(row, lanes[row]) < blocked
      and (row == band.first_lane or lanes[row - 1] == band.grid().way_up(row, lanes[row], lean))
  }
}

// The latest seam follows the costs that the table had.
pub spec fn CostTable.has_traced(self, half: Half, lean: Lean) -> Bool {
  every row in 1..=half.rows {
    half.grid.cost(half.top + row, @seam_at(row)) < blocked
      and (row == 1 or @seam_at(row - 1) == half.grid.way_up(half.top + row, @seam_at(row), lean))
  }
}

proof fn bands_trace_table(table: CostTable, width: Int, lean: Lean) {
  require width >= 0, table.is_exact(width), is_joined(table.seam, 0, width)
  require every number, band in table.bands { follows_costs(band, table.seam[number], lean) }

  spec half = half_of(table.bands, width)
  claim table.has_traced(half, lean)

  prove every row in 1..=half.rows {
    half.grid.cost(half.top + row, table.seam_at(row)) < blocked
      and (row == 1
        or table.seam_at(row - 1) == half.grid.way_up(half.top + row, table.seam_at(row), lean))
  } by {
    at = row - 1 + half.top
    (number, lane) = (at / band_rows, at % band_rows + 1)
    chain_is_stacked(table.bands, width, number)
  }
}

pub proof fn taken_cells_move(
  table: CostTable,
  was: CostTable,
  width: Int,
  end: Int,
  beyond: Int,
  lean: Lean,
  row: Int,
  x: Int,
) {
  require table.has_taken(was, width, end, beyond, lean),
    1 <= row <= rows_of(table.bands),
    0 <= x < width - 1
  claim cell_in(table.bands, row, x) == closed_cell(
    cell_in(was.bands, row, x_before(x, table.seam_at(row))),
    cell_in(was.bands, row, x_before(x, table.seam_at(max(row - 1, 1)))),
    cell_in(
      was.bands,
      row,
      x_before(x, if row < rows_of(table.bands) { table.seam_at(row + 1) } else { beyond }),
    ),
  )

  at = row - 1 + rows_outside(table.bands)
  (number, lane) = (at / band_rows, at % band_rows + 1)
  prove table.seam[number][lane - 1] == table.seam_at(max(row - 1, 1))
  lost_cells_move(table.bands[number], was.bands[number], table.seam[number], lane, x)
}

// The first `rows` rows have the same cells in both.
pub spec fn have_same_cells(bands: [Band], others: [Band], width: Int, rows: Int) -> Bool {
  every row in 1..=rows {
    every x in 0..width { cell_in(bands, row, x) == cell_in(others, row, x) }
  }
}
