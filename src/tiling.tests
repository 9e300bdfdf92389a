test "neighbors interlock, with no gap and no overlap" {
  for row in 0..band_rows { expect inset(:widening, row) == -inset(:narrowing, row) }
}

test "a narrowing row depends only on its own strip, and a widening one on two more cells a side" {
  for row in 1..band_rows {
    expect inset(:widening, row) == inset(:widening, row - 1) - 1
    expect inset(:narrowing, row) == inset(:narrowing, row - 1) + 1
  }

  expect inset(:widening, 0) == inset(:narrowing, band_rows - 1) - 1
  expect inset(:narrowing, 0) == inset(:widening, band_rows - 1) + 1
}

test "each band of a strip is filled once, after the neighbors' rows that it reads" {
  bands = each(0, 1, 2, 7)
  var filled = [0, 0]
  for step in 0..=bands {
    parity = step % 2
    for slope in [Slope.widening, :narrowing] {
      band = band_for(step, slope, bands) else continue
      expect filled[parity] == band
      if slope is :widening { expect filled[1 - parity] > band }
      filled[parity] += 1
    }
  }

  expect filled == [bands, bands]
}
