import random
import ./banded
import ./plain
import ./samples { Sample }

type Width = Int where 1 <= it <= 40
type SmallChunks = Int where 1 <= it <= 5

// The band is the second of `rows`.
fn expect_same(band: Band, rows: plain.Rows) {
  var window = Window.new()
  band.show(Span { start: 0, end: band.width() }, edit window)
  window.unpack()
  slots = band.slots()
  view = band.view(slots)
  expect banded.viewed_pixels(view) == banded.to_pixels(rows, 1)
  for row in 0..band_rows {
    y = band_rows + row
    for x, detail in window.details_in(if band.is_flipped { band_rows - 1 - row } else { row }) {
      expect detail
        == if rows[y][x].is_protected { Int(off_limits) } else { plain.detail(rows, x, y) }
    }
  }
}

test "whichever seams are removed, it has what's left of the pixels, and their details" (
  sample: Sample,
  width: Width,
  chunk_bits: SmallChunks,
  is_flipped: Bool,
) {
  var rows = sample.rows(width, 2 * band_rows + 1), rng = random.new(sample.seed)
  original = copy rows
  var origins = rows.map(_ => List.filled_by(width, x => x))
  options = Options { chunk_bits, seams_to_keep: width }
  var band = Band.new(banded.to_pixels(rows, 1), band_rows, is_flipped, false, options)
  var costs = List.filled_by(width + 16, x => u32(x))
  _ = band.set_costs(Span { start: 0, end: width }, costs)
  expect_same(band, rows)
  while band.width() > 1 {
    if rng.below(4) == 0 { band.flip() }

    // Some seams wander, and others keep to one slope.
    var x = rng.below(band.width()), seam = List<Int>()
    slope = rng.below(6) - 1
    for y in 0..rows.size {
      seam.push(x)
      origins[y].remove(x)
      x = (x + if slope <= 1 { slope } else { rng.below(3) - 1 }).clamp(0, band.width() - 1)
    }

    lanes = band.view([]).upright(column_of(k => u32(seam[band_rows - 1 + k])))
    band.remove(lanes)
    plain.remove_seam(edit rows, seam)
    costs.remove(lanes[0])
    expect band.all_costs() == costs[..band.width()]
    if band.width() % 4 != 1 { continue }
    expect_same(band, rows)
    wider = List.filled_by(
      rows.size,
      y => List
        .filled_by(width, column => column)
        .flat_map(column => {
          List.filled(if origins[y].has(column) { 1 } else { 2 }, original[y][column].color)
        })
        .map(color => plain.Pixel { color }),
    )

    expect band.widened().colors == banded.to_pixels(wider, 1).colors
  }
}

test "it says which costs changed" (changes: List<u8>, chunk_bits: SmallChunks) {
  rows = Sample { seed: 0, texture: :specks, protection: :nothing }.rows(60, 1)
  var band = Band.new(banded.to_pixels(rows, 0), 1, true, true, Options { chunk_bits })
  var costs = List.filled(50 + 16, u32(0))
  costs[50..].fill(9)
  xs = changes.map(change => 5 + Int(change) % 50)
  for x in xs { costs[x - 5] = 1 }
  expected = if xs.min() is some(start) {
    Span { start, end: (xs.max() else 0) + 1 }
  } else {
    no_span
  }

  expect band.set_costs(Span { start: 5, end: 55 }, costs) == expected
  expect band.all_costs() == List.filled_by(60, x => u32(Int(xs.has(x))))
}
