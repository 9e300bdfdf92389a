// What a table's bands make together, for its claims.
part of costs

// These can be the bands of a table that's this wide.
pub spec fn are_bands(bands: [Band], width: Int) -> Bool {
  every number, band in bands {
    band.is_sound()
      and band.width() == width
      and 0 <= band.first_lane <= band_rows
      and (number == 0 or band.first_lane == 0)
  }
}

pub spec fn CostTable.has_width(self, width: Int) -> Bool {
  @seam.size == @bands.size and are_bands(@bands, width)
}

// The seam is connected in each band from `first` on, and those agree on the rows that they share.
spec fn CostTable.has_seam(self, first: Int, width: Int) -> Bool {
  every number in max(first, 0)..@seam.size {
    is_seam(@seam[number], width)
      and (number + 1 == @seam.size
        or (@seam[number][band_rows] == @seam[number + 1][0]
          and @seam[number][band_rows + 1] == @seam[number + 1][1]))
  }
}

// How many of its first band's rows are outside the picture.
pub spec fn rows_outside(bands: [Band]) -> Int {
  if bands.first() is some(band) { max(band.first_lane - 1, 0) } else { 0 }
}

// Its rows in the picture are numbered from 1 to this, from the outer edge.
pub spec fn rows_of(bands: [Band]) -> Int { band_rows * bands.size - rows_outside(bands) }

// The latest seam's x in a row.
pub spec fn CostTable.seam_at(self, row: Int) -> Int {
  at = row - 1 + rows_outside(@bands)
  if 0 <= at < band_rows * @seam.size { @seam[at / band_rows][at % band_rows + 1] } else { 0 }
}

// The latest seam is connected, and ends at x.
pub spec fn CostTable.is_connected_to(self, x: Int, width: Int) -> Bool {
  (@bands.is_empty() or @seam_at(rows_of(@bands)) == x) and every row in 1..=rows_of(@bands) {
    0 <= @seam_at(row) < width and (row == 1 or -1 <= @seam_at(row) - @seam_at(row - 1) <= 1)
  }
}

// It's what the other table became by taking a seam that ends at x.
pub spec fn CostTable.has_taken(self, was: CostTable, width: Int, x: Int) -> Bool {
  @has_width(width - 1)
    and @bands.size == was.bands.size
    and rows_of(@bands) == rows_of(was.bands)
    and @is_connected_to(x, width)
}
