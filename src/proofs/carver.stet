// What the two halves make together, for the carver's claims.
part of carver

spec fn are_halves(halves: [CostTable], width: Int, height: Int) -> Bool {
  halves.size == 2
    and (every half in halves { half.is_exact(width) })
    and halves[1].bands.size > 0
    and rows_of(halves[0].bands) + rows_of(halves[1].bands) == height
}

// The latest seam's x in each row, from the top.
spec fn seam_of(halves: [CostTable], height: Side) -> [Int] {
  opaque

  claim result.size == height
  claim every y, x in result { x == seam_at(halves, height, y) }

  range_list(0, height).map(y => seam_at(halves, height, y))
}

spec fn seam_at(halves: [CostTable], height: Int, y: Int) -> Int {
  [upper, lower] = halves else return 0
  if y < rows_of(upper.bands) { upper.seam_at(y + 1) } else { lower.seam_at(height - y) }
}

spec fn is_band_of(picture: Wallpaper, number: Int, made: Band) -> Bool {
  (every cost in made.grid().entry { cost == 0 })
    and made.is_sound()
    and made.width() == picture.width
    and made.first_lane
      == if number == picture.bands.size - 1 {
        band_rows * picture.bands.size + 1 - picture.height
      } else {
        Int(number == 0)
      }
}

proof fn halves_connect(halves: [CostTable], height: Side, width: Int, above: Int, below: Int) {
  require are_halves(halves, width - 1, height), -1 <= above - below <= 1
  require halves[0].is_connected_to(above, width), halves[1].is_connected_to(below, width)
  claim is_connected(seam_of(halves, height), width)
}

// It's a half's last row of costs, with a blocked one on each side.
spec fn is_middle(row: [u32], half: CostTable, width: Int) -> Bool {
  width >= 0
    and row.size == width + 2
    and row[0] == blocked
    and row[width + 1] == blocked
    and half.ends_in(width, row[1..=width])
}
