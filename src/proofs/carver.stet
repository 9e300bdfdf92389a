// What the two halves make together, for the carver's claims.
part of carver

spec fn are_halves(halves: [CostTable], width: Int, height: Int) -> Bool {
  halves.size == 2
    and (every half in halves { half.is_exact(width) })
    and halves[1].bands.size > 0
    and rows_of(halves[0].bands) + rows_of(halves[1].bands) == height
}

spec fn seam_of(halves: [CostTable], height: Side) -> [Int] {
  opaque

  claim result.size == height
  claim every y, x in result { x == seam_at(halves, height, y) }

  range_list(0, height).map(y => seam_at(halves, height, y))
}

spec fn seam_at(halves: [CostTable], height: Int, y: Int) -> Int {
  [upper, lower] = halves else return 0
  if y < rows_of(upper.bands) { upper.seam_at(y + 1) } else { lower.seam_at(height - y) }
}

// The band has those rows of the picture, and is upside down if it's in the lower half.
spec fn has_cells_of(picture: Wallpaper, number: Int, made: Band) -> Bool {
  every row in 1..=band_rows {
    every x in 0..picture.width {
      picture.cell(number, row, x)
        == if number < picture.bands.size / 2 {
          made.cell(row, x)
        } else {
          made.cell(15 - row, x).flipped()
        }
    }
  }
}

spec fn is_band_of(picture: Wallpaper, number: Int, made: Band) -> Bool {
  has_cells_of(picture, number, made)
    and (every cost in made.grid().entry { cost == 0 })
    and made.is_sound()
    and made.width() == picture.width
    and made.first_lane
      == if number == picture.bands.size - 1 {
        band_rows * picture.bands.size + 1 - picture.height
      } else {
        Int(number == 0)
      }
}

// It's a half's last row of costs, with a blocked one on each side.
spec fn is_middle(row: [u32], half: CostTable, width: Int) -> Bool {
  width >= 0
    and row.size == width + 2
    and row[0] == blocked
    and row[width + 1] == blocked
    and half.ends_in(width, row[1..=width])
}

spec fn cell_at(halves: [CostTable], height: Int, x: Int, y: Int) -> Cell {
  [upper, lower] = halves else return no_cell()
  if y < rows_of(upper.bands) {
    cell_in(upper.bands, y + 1, x)
  } else {
    cell_in(lower.bands, height - y, x).flipped()
  }
}

spec fn picture_of(halves: [CostTable], width: Int, height: Side) -> Picture {
  opaque

  claim result.width == width, result.height() == height
  claim every y in 0..height {
    every x in 0..width { result.at(x, y) == cell_at(halves, height, x, y) }
  }

  Picture { width, rows: range_list(0, height).map(y => row_of(halves, width, height, y)) }
}

spec fn row_of(halves: [CostTable], width: Int, height: Int, y: Int) -> [Cell] {
  range_list(0, width).map(x => cell_at(halves, height, x, y))
}

// What's left of the picture.
pub spec fn Carver.picture(self) -> Picture { picture_of(@halves, @width, @height) }

// The latest seam's x in each row, from the top.
pub spec fn Carver.seam(self) -> [Int] { seam_of(@halves, @height) }

proof fn same_cells_make_same_picture(
  halves: [CostTable],
  others: [CostTable],
  width: Int,
  height: Side,
) {
  require every y in 0..height {
    every x in 0..width {
      cell_at(halves, height, x, y) == cell_at(others, height, x, y)
    }
  }

  claim picture_of(halves, width, height) == picture_of(others, width, height)

  prove every y in 0..height {
    row_of(halves, width, height, y) == row_of(others, width, height, y)
  }
}

spec fn halves_of(halves: [CostTable], width: Int) -> Halves {
  require halves.size == 2

  Halves { upper: half_of(halves[0].bands, width), lower: half_of(halves[1].bands, width) }
}

proof fn tables_make_picture(carver: Carver) {
  spec (width, halves) = (carver.width, halves_of(carver.halves, carver.width))
  claim halves.make(carver.picture())
  claim every at, cost in carver.middle[0] { cost == halves.upper.cost(at - 1) }
  claim every at, cost in carver.middle[1] { cost == halves.lower.cost(at - 1) }

  (picture, height) = (carver.picture(), carver.height)
  prove is_middle(carver.middle[0], carver.halves[0], width),
    is_middle(carver.middle[1], carver.halves[1], width)
  table_is_half(carver.halves[0], width, carver.middle[0][1..=width])
  table_is_half(carver.halves[1], width, carver.middle[1][1..=width])
  prove every y in 0..halves.upper.rows {
    every x in 0..width {
      marked_detail(picture, x, y) == marked_detail_in(carver.halves[0].bands, width, y + 1, x)
    }
  }

  prove every i in 0..halves.lower.rows {
    every x in 0..width {
      marked_detail(picture, x, height - 1 - i)
        == marked_detail_in(carver.halves[1].bands, width, i + 1, x)
    }
  }
}

spec fn are_best_ends(halves: Halves, ends: [Int; 2], lean: Lean) -> Bool {
  (upper, above, below) = (halves.upper, ends[0], ends[1])
  halves.is_best_crossing(below, lean)
    and 0 <= above < upper.grid.width()
    and 0 <= below < upper.grid.width()
    and above
      == if upper.rows == 0 {
        below
      } else {
        upper.grid.way_up(upper.top + upper.rows + 1, below, lean)
      }
}

spec fn have_taken(
  halves: [CostTable],
  were: [CostTable],
  width: Int,
  ends: [Int; 2],
  lean: Lean,
) -> Bool {
  halves.size == 2
    and were.size == 2
    and halves[0].has_taken(were[0], width, ends[0], ends[1], lean)
    and halves[1].has_taken(were[1], width, ends[1], ends[0], lean)
}

proof fn parts_make_seam(
  halves: [CostTable],
  were: [CostTable],
  width: Int,
  height: Side,
  ends: [Int; 2],
  lean: Lean,
) {
  require are_halves(were, width, height), have_taken(halves, were, width, ends, lean)
  require are_best_ends(halves_of(were, width), ends, lean)
  claim halves_of(were, width).have_found(seam_of(halves, height), lean)

  (seam, both) = (seam_of(halves, height), halves_of(were, width))
  prove is_connected(seam, width)
  prove every i in 0..both.lower.rows { seam.reversed()[i] == halves[1].seam_at(i + 1) }
}

proof fn seam_is_all_that_goes(
  halves: [CostTable],
  were: [CostTable],
  width: Int,
  height: Side,
  ends: [Int; 2],
  lean: Lean,
) {
  require are_halves(were, width, height), have_taken(halves, were, width, ends, lean)
  require are_best_ends(halves_of(were, width), ends, lean)
  claim picture_of(halves, width - 1, height)
    .is_without(picture_of(were, width, height), seam_of(halves, height))

  prove every y in 0..height {
    every x in 0..width - 1 {
      cell_at(halves, height, x, y) == closed_cell(
        cell_at(were, height, x_before(x, seam_at(halves, height, y)), y),
        cell_at(were, height, x_before(x, seam_at(halves, height, max(y - 1, 0))), y),
        cell_at(were, height, x_before(x, seam_at(halves, height, min(y + 1, height - 1))), y),
      )
    }
  } by {
    if y < rows_of(halves[0].bands) {
      taken_cells_move(halves[0], were[0], width, ends[0], ends[1], lean, y + 1, x)
    } else {
      taken_cells_move(halves[1], were[1], width, ends[1], ends[0], lean, height - y, x)
    }
  }
}

proof fn bands_make_picture(halves: [CostTable], made: [Band], picture: Wallpaper) {
  spec (count, height) = (picture.bands.size, picture.height)

  require made.size == count, every number, own in made { is_band_of(picture, number, own) }
  require halves.size == 2,
    halves[0].bands.size == count / 2,
    halves[1].bands.size == count - count / 2
  require every number, own in halves[0].bands { own.is_like(made[number]) }
  require every number, own in halves[1].bands { own.is_like(made[count - 1 - number]) }

  claim picture_of(halves, picture.width, height) == picture.cells()

  prove rows_of(halves[0].bands) == count / 2 * band_rows,
    rows_outside(halves[1].bands) == count * band_rows - height
  prove every y in 0..height {
    every x in 0..picture.width {
      cell_at(halves, height, x, y) == picture.cell(y / band_rows, y % band_rows + 1, x)
    }
  }
}
