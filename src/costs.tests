import ./plain { Sample, TestTiling }

type Width = Int where 1 <= it <= 40
type Height = Int where 1 <= it <= 20
type Few = Int where 1 <= it <= 6

fn table_for(rows: plain.Rows, tiling: TestTiling) -> CostTable {
  CostTable.new(plain.to_wallpaper(rows).details(), tiling.tiling())
}

fn expect_plain_costs(costs: CostTable, rows: plain.Rows) {
  for y, expected in plain.costs(rows) {
    expect costs.row(y) == expected.map(cost => u32(cost else Int(blocked)))
  }
}

test "trapezoids give the costs and the seam that plain rows do" (
  sample: Sample,
  width: Width,
  height: Height,
  tiling: TestTiling,
) {
  rows = sample.rows(width, height)
  costs = table_for(rows, tiling)
  expect_plain_costs(costs, rows)
  expect costs.cheapest_seam() == plain.cheapest_seam(rows)
}

test "no allowed seam is cheaper, out of all that there are" (
  sample: Sample,
  width: Few,
  height: Few,
) {
  rows = sample.rows(width, height)
  lowest = List.filled_by(width, x => x).filter_map(x => plain.lowest_cost_from(rows, x, 0)).min()
  seam = table_for(rows, :tiny).cheapest_seam() else {
    expect lowest is none
    return
  }

  var total = 0
  for y, x in seam {
    expect not rows[y][x].is_protected
    expect y == 0 or (x - seam[y - 1]).abs() <= 1
    total += plain.detail(rows, x, y)
  }

  expect lowest == total
}

test "ties go left at an even width, and right at an odd one" {
  for (width, x) in [(6, 0), (7, 6)] {
    flat = List.filled(3, List.filled(width, plain.Pixel { color: 9 }))
    expect table_for(flat, :tiny).cheapest_seam() == [x, x, x]
  }
}

fn detail_or_zero(rows: plain.Rows, x: Int, y: Int) -> u16 {
  if 0 <= x < rows[y].size { u16(plain.detail(rows, x, y)) } else { 0 }
}

fn remove_from_both(edit costs: CostTable, edit rows: plain.Rows, seam: Seam) {
  plain.remove_seam(edit rows, seam)
  var beside = List<[u16; 2]>()
  for y, x in seam {
    beside.push([detail_or_zero(rows, x - 1, y), detail_or_zero(rows, x, y)])
  }

  costs.remove(seam, beside)
}

test "after each seam, the table is what a whole new one would be" (
  sample: Sample,
  width: Width,
  height: Height,
  tiling: TestTiling,
) {
  var rows = sample.rows(width, height), costs = table_for(rows, tiling)
  while costs.cheapest_seam() is some(seam) {
    remove_from_both(edit costs, edit rows, seam)
    expect_plain_costs(costs, rows)
  }

  expect plain.cheapest_seam(rows) is none
}

test "the same holds in a tall picture, whose seams wander across strips" {
  var rows = Sample { seed: 1, texture: each(:noise, :specks), protection: :nothing }.rows(30, 150)
  var costs = table_for(rows, each(:tiny, :blocks))
  while costs.cheapest_seam() is some(seam) {
    remove_from_both(edit costs, edit rows, seam)
    expect_plain_costs(costs, rows)
  }

  expect costs.width == 0
}

test "cells that a seam doesn't affect aren't recomputed" {
  var rows = List.filled(9, List.filled(40, plain.Pixel { color: 9 }))
  var costs = table_for(rows, :blocks)

  // This would show in the costs if its cell were recomputed.
  costs.strip(costs.strip_at(10, 4, 0)).refresh_detail(10, 4, 1000)
  remove_from_both(edit costs, edit rows, List.filled(9, 0))
  expect costs.row(4) == List.filled(39, u32(0))
}
