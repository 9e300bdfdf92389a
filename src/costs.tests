import ./plain { Sample, TestTiling }

type Width = Int where 1 <= it <= 40
type Height = Int where 1 <= it <= 20
type Few = Int where 1 <= it <= 6

fn table_for(rows: plain.Rows, tiling: TestTiling) -> CostTable {
  CostTable.new(plain.to_wallpaper(rows).details(), tiling.tiling())
}

fn expect_plain_costs(costs: CostTable, rows: plain.Rows) {
  for y, expected in plain.costs(rows) {
    expect costs.row(y) == expected.map(cost => u32(cost else Int(blocked)))
  }
}

test "trapezoids give the costs and the seam that plain rows do" (
  sample: Sample,
  width: Width,
  height: Height,
  tiling: TestTiling,
) {
  rows = sample.rows(width, height)
  costs = table_for(rows, tiling)
  expect_plain_costs(costs, rows)
  expect costs.cheapest_seam() == plain.cheapest_seam(rows)
}

test "no allowed seam is cheaper, out of all that there are" (
  sample: Sample,
  width: Few,
  height: Few,
) {
  rows = sample.rows(width, height)
  lowest = List.filled_by(width, x => x).filter_map(x => plain.lowest_cost_from(rows, x, 0)).min()
  seam = table_for(rows, :tiny).cheapest_seam() else {
    expect lowest is none
    return
  }

  var total = 0
  for y, x in seam {
    expect not rows[y][x].is_protected
    expect y == 0 or (x - seam[y - 1]).abs() <= 1
    total += plain.detail(rows, x, y)
  }

  expect lowest == total
}

test "ties go left at an even width, and right at an odd one" {
  for (width, x) in [(6, 0), (7, 6)] {
    flat = List.filled(3, List.filled(width, plain.Pixel { color: 9 }))
    expect table_for(flat, :tiny).cheapest_seam() == [x, x, x]
  }
}
