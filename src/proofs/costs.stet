// What a table's bands make together, for its claims.
part of costs

// These can be the bands of a table that's this wide.
pub spec fn are_bands(bands: [Band], width: Int) -> Bool {
  every number, band in bands {
    band.is_sound()
      and band.width() == width
      and 0 <= band.first_lane <= band_rows
      and (number == 0 or band.first_lane == 0)
  }
}

pub spec fn CostTable.has_width(self, width: Int) -> Bool {
  @seam.size == @bands.size and are_bands(@bands, width)
}

// The seam is connected in each band from `first` on, and those agree on the rows that they share.
spec fn CostTable.has_seam(self, first: Int, width: Int) -> Bool {
  every number in max(first, 0)..@seam.size {
    is_seam(@seam[number], width)
      and (number + 1 == @seam.size
        or (@seam[number][band_rows] == @seam[number + 1][0]
          and @seam[number][band_rows + 1] == @seam[number + 1][1]))
  }
}

// How many of its first band's rows are outside the picture.
pub spec fn rows_outside(bands: [Band]) -> Int {
  if bands.first() is some(band) { max(band.first_lane - 1, 0) } else { 0 }
}

// Its rows in the picture are numbered from 1 to this, from the outer edge.
pub spec fn rows_of(bands: [Band]) -> Int { band_rows * bands.size - rows_outside(bands) }

// The latest seam's x in a row.
pub spec fn CostTable.seam_at(self, row: Int) -> Int {
  at = row - 1 + rows_outside(@bands)
  if 0 <= at < band_rows * @seam.size { @seam[at / band_rows][at % band_rows + 1] } else { 0 }
}

// The latest seam is connected, and ends at x.
pub spec fn CostTable.is_connected_to(self, x: Int, width: Int) -> Bool {
  (@bands.is_empty() or @seam_at(rows_of(@bands)) == x) and every row in 1..=rows_of(@bands) {
    0 <= @seam_at(row) < width and (row == 1 or -1 <= @seam_at(row) - @seam_at(row - 1) <= 1)
  }
}

// It's what the other table became by taking a seam that ends at x.
pub spec fn CostTable.has_taken(self, was: CostTable, width: Int, x: Int) -> Bool {
  @has_width(width - 1)
    and @bands.size == was.bands.size
    and rows_of(@bands) == rows_of(was.bands)
    and @is_connected_to(x, width)
}

// The grid that the bands make, one below the other.
pub spec fn stacked(bands: [Band], width: Int) -> Grid {
  opaque

  claim result.width() == max(width, 0), every cost in result.entry { cost == 0 }
  claim every number, band in bands {
    band.grid().width() != width or band.grid().has_rows_of(result, number * band_rows)
  }

  Grid {
    entry: range_list(0, width).map(_ => u32(0)),
    details: range_list(0, width).map(x => range_list(0, band_rows * bands.size)
      .map(at => { bands[at / band_rows].grid().detail(at % band_rows + 1, x) })),
  }
}

// The costs that belong above band `number`: those in the last row of the band before it.
spec fn cost_above(bands: [Band], number: Int, x: Int) -> Int {
  if bands.get(number - 1) is some(band) { band.grid().cost(band_rows, x) } else { 0 }
}

spec fn are_costs_above(bands: [Band], number: Int, width: Int, costs: [u32]) -> Bool {
  costs.size == width and every x, cost in costs { cost == cost_above(bands, number, x) }
}

// Each of the first `count` bands has the costs that belong above it.
spec fn are_chained(bands: [Band], count: Int, width: Int) -> Bool {
  every number in 0..min(count, bands.size) {
    are_costs_above(bands, number, width, bands[number].grid().entry)
  }
}

// No cost is out of date, if these are the ones in its last row.
pub spec fn CostTable.is_exact(self, width: Int, last_row: [u32]) -> Bool {
  are_chained(@bands, @bands.size, width) and are_costs_above(@bands, @bands.size, width, last_row)
}

proof fn stack_is_chained(truth: Grid, bands: [Band], last_row: [u32]) {
  require is_stack(truth, bands), truth.has_row(bands.size * band_rows, last_row)
  require every number, band in bands { truth.has_row(number * band_rows, band.grid().entry) }
  claim are_chained(bands, bands.size, truth.width()),
    are_costs_above(bands, bands.size, truth.width(), last_row)

  prove every number in 0..=bands.size {
    every x in 0..truth.width() {
      cost_above(bands, number, x) == truth.cost(number * band_rows, x)
    }
  } by {
    if number > 0 {
      rows_agree(bands[number - 1].grid(), truth, (number - 1) * band_rows, band_rows, x)
    }
  }
}
