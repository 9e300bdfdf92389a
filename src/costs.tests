import ./banded { TestLayout }
import ./plain
import ./samples { Sample }
import ./seams

type Width = Int where 1 <= it <= 40
type Bands = Int where 1 <= it <= 3

// The table is for all of `rows`, which are whole bands.
fn table_for(rows: plain.Rows, layout: TestLayout) -> CostTable {
  options = layout.options()
  bands = List.filled_by(rows.size / band_rows, number => {
    Band.new(banded.to_pixels(rows, number), band_rows, false, number == 0, options.band)
  })

  CostTable.new(bands, rows[0].size, options.pitch)
}

fn CostTable.last_row_of(self, number: Int) -> List<u32> {
  var window = Window.new()
  width = @bands[number].width()
  @bands[number].show(Span { start: 0, end: width }, edit window)
  window.deal()
  window.sweep()
  window.exit[..width].list()
}

// Each band's last row comes from its stored costs, so this checks those too.
fn expect_plain_costs(costs: CostTable, rows: plain.Rows) {
  expected = plain.costs(rows).map(row => row.map(cost => u32(cost else Int(seams.blocked))))
  for number in 0..costs.bands.size {
    expect costs.last_row_of(number) == expected[number * band_rows + band_rows - 1]
  }

  expect costs.fresh == expected[rows.size - 1][costs.fresh_start..][..costs.fresh.size]
}

test "trapezoids give the costs that plain rows do" (
  sample: Sample,
  width: Width,
  bands: Bands,
  layout: TestLayout,
) {
  rows = sample.rows(width, bands * band_rows)
  costs = table_for(rows, layout)
  expect costs.fresh.size == width
  expect_plain_costs(costs, rows)
}

fn expect_plain_costs_after_each_seam(take rows: plain.Rows, layout: TestLayout) {
  var costs = table_for(rows, layout)
  while rows[0].size > 1 and plain.cheapest_seam(rows) is some(seam) {
    end = seam[rows.size - 1]
    costs.take_seam(rows[0].size, end, end, seams.lean_for(rows[0].size))
    expect costs.seam.flat_map(lanes => lanes[1..=band_rows].map(x => Int(x))) == seam
    plain.remove_seam(edit rows, seam)
    expect_plain_costs(costs, rows)
  }
}

test "after each seam, the table is what a whole new one would be" (
  sample: Sample,
  width: Width,
  bands: Bands,
  layout: TestLayout,
) {
  expect_plain_costs_after_each_seam(sample.rows(width, bands * band_rows), layout)
}

test "the same holds in a tall picture, whose seams wander across chunks" {
  set_time_limit(120s)
  sample = Sample { seed: 1, texture: each(:noise, :specks), protection: :nothing }
  expect_plain_costs_after_each_seam(sample.rows(30, 11 * band_rows), each(:tiny, :small))
}

test "cells that a seam doesn't affect aren't recomputed" {
  var costs =
    table_for(List.filled(3 * band_rows, List.filled(90, plain.Pixel { color: 9 })), :small)

  // These would go back to 0 if they were recomputed.
  _ = costs.bands[1].set_costs(Span { start: 30, end: 90 }, List.filled(80, u32(1000)))
  costs.take_seam(90, 0, 0, :left)
  expect costs.last_row_of(1)[50..] == List.filled(39, u32(1000))
  expect costs.fresh.size < 20
}

test "a change that's wider than a window is recomputed in parts" {
  set_time_limit(120s)
  var rows = List.filled(13 * band_rows, List.filled(400, plain.Pixel { color: 0 }))

  // Every path that can starts at the one gap in the top row, until the seam takes that.
  for x, edit pixel in rows[0] {
    pixel.color = if (x - 200).abs() <= 1 { 0 } else { 1 }
  }

  var costs = table_for(rows, :one_strip)
  seam = plain.cheapest_seam(rows) else panic("nothing is protected")
  costs.take_seam(400, seam[rows.size - 1], seam[rows.size - 1], :left)
  plain.remove_seam(edit rows, seam)
  expect costs.fresh.size > max_columns
  for number, row in plain.costs(rows).chunks(band_rows).list()[..12] {
    expect costs.bands[number + 1].all_costs() == row[band_rows - 1].map(cost => u32(cost else 0))
  }
}
