import ./plain { Sample, TestTiling }

type Width = Int where 1 <= it <= 40
type Height = Int where 1 <= it <= 20

fn expect_plain_seams(take rows: plain.Rows, tiling: Tiling, most_seams: Int) {
  picture = plain.to_wallpaper(rows)
  var carver = Carver.new(picture, tiling)
  for _ in 0..most_seams {
    expected = plain.cheapest_seam(rows)
    expect carver.take_seam() == expected
    plain.remove_seam(edit rows, expected else return)
  }
}

test "it takes the plain version's seams, until there are none" (
  sample: Sample,
  width: Width,
  height: Height,
  tiling: TestTiling,
) {
  expect_plain_seams(sample.rows(width, height), tiling.tiling(), width + 1)
}

test "so it does in the trapezoids that the command uses" {
  set_time_limit(120s)
  sample = Sample { seed: 2, texture: each(:noise, :specks), protection: :scattered }
  expect_plain_seams(sample.rows(530, 140), Tiling.for_width(530), 6)
}
