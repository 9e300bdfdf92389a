fn every_tiling() -> Tiling {
  Tiling { band_rows: each(2, 4, 8, 16, 32, 64, 128, 256), pitch: 300 }
}

test "neighbors interlock, with no gap and no overlap" {
  tiling = every_tiling()
  for y in -1..4 * tiling.band_rows { expect tiling.inset(0, y) == -tiling.inset(1, y) }
}

test "a narrowing row depends only on its own strip, and a widening one on two more cells a side" {
  tiling = every_tiling()
  parity = each(0, 1)
  for y in 0..4 * tiling.band_rows {
    change = tiling.inset(parity, y) - tiling.inset(parity, y - 1)
    expect change == if tiling.is_widening(parity, y) { -1 } else { 1 }
  }
}

test "each row of a strip is filled once, after the neighbors' rows that it reads" {
  tiling = every_tiling()
  height = each(1, tiling.band_rows, 3 * tiling.band_rows + 1)
  var filled = [0, 0]
  for step in 0..tiling.step_count(height) {
    parity = step % 2
    rows = tiling.step_rows(step, height)
    for y in rows.start..rows.end {
      expect filled[parity] == y
      if tiling.is_widening(parity, y) { expect filled[1 - parity] >= y }
      filled[parity] += 1
    }
  }

  expect filled == [height, height]
}
