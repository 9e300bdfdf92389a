import ./banded { TestLayout }
import ./plain
import ./samples { Sample }

type Width = Int where 1 <= it <= 40
type Height = Int where 1 <= it <= 60
type Few = Int where 1 <= it <= 6

fn carver_for(rows: plain.Rows, options: Options) -> Carver {
  Carver.new(banded.to_wallpaper(rows), options)
}

// Takes a seam, and returns its x in each row.
fn Carver.next_seam(edit self) -> List<Int>? {
  if not @take_seam() { return none }
  upper = @halves[0].seam.flat_map(lanes => lanes[1..=band_rows].list())
  lower = @halves[1].seam.flat_map(lanes => lanes[1..=band_rows].list())
  (upper + lower.reversed())[..@height].map(x => Int(x))
}

fn expect_plain_seams(take rows: plain.Rows, options: Options, most_seams: Int) {
  var carver = carver_for(rows, options)
  for _ in 0..most_seams {
    expected = plain.cheapest_seam(rows)
    expect carver.next_seam() == expected
    plain.remove_seam(edit rows, expected else return)
  }
}

test "it takes the plain version's seams, until there are none" (
  sample: Sample,
  width: Width,
  height: Height,
  layout: TestLayout,
) {
  expect_plain_seams(sample.rows(width, height), layout.options(), width + 1)
}

test "so it does in the trapezoids and chunks that the command uses" {
  set_time_limit(120s)
  sample = Sample { seed: 2, texture: each(:noise, :specks, :landscape), protection: :scattered }
  expect_plain_seams(sample.rows(530, 140), Options {}, 6)
}

test "no allowed seam is cheaper, out of all that there are" (
  sample: Sample,
  width: Few,
  height: Few,
) {
  rows = sample.rows(width, height)
  lowest = List.filled_by(width, x => x).filter_map(x => plain.lowest_cost_from(rows, x, 0)).min()
  var carver = carver_for(rows, TestLayout.tiny.options())
  seam = carver.next_seam() else {
    expect lowest is none
    return
  }

  var total = 0
  for y, x in seam {
    expect not rows[y][x].is_protected
    expect y == 0 or (x - seam[y - 1]).abs() <= 1
    total += plain.detail(rows, x, y)
  }

  expect lowest == total
}

test "ties go left at an even width, and right at an odd one" {
  height = each(3, 40)
  for (width, x) in [(6, 0), (7, 6)] {
    var carver =
      carver_for(List.filled(height, List.filled(width, plain.Pixel { color: 9 })), Options {})
    expect carver.next_seam() == List.filled(height, x)
  }
}

test "wherever the middle moves, the seams stay the same" {
  set_time_limit(120s)
  busy = Sample { seed: 5, texture: :noise, protection: :scattered }.rows(60, 4 * band_rows + 3)
  calm = List.filled(4 * band_rows, List.filled(60, plain.Pixel { color: 9 }))
  var rows = each(busy + calm, calm + busy)
  var carver = carver_for(rows, Options { band: band.Options { seams_to_keep: 12 } })
  original = copy rows
  for turn in 0..12 {
    side = turn / 3 % 2
    before = carver.halves[side].bands.size
    carver.move_middle(side, 1 + turn % 2)
    expect carver.halves[side].bands.size == max(before - 1 - turn % 2, 1)
    seam = plain.cheapest_seam(rows)
    expect carver.next_seam() == seam
    plain.remove_seam(edit rows, seam else return)
  }

  expect carver.widened() == banded.to_wallpaper(plain.toward_width(original, 72))
}
