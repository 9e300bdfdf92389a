import ./plain { Pixel, Sample }

type Small = Int where 1 <= it <= 12
type Target = Int where 1 <= it <= 30
type Targets = List<Target> where it.size <= 4

test "each width is what the plain version makes of it alone" (
  sample: Sample,
  width: Small,
  height: Small,
  targets: Targets,
) {
  rows = sample.rows(width, height)
  attempts = with_widths(plain.to_wallpaper(rows), targets.map(target => Side(target)))
  for target in targets {
    expected = plain.to_wallpaper(plain.toward_width(rows, target))
    expect attempts[target]
      == if expected.width() == target { :made(expected) } else { :stuck(expected.width()) }
  }
}

fn row_at(colors: [u32], width: Side) -> List<u32> {
  picture = plain.to_wallpaper([colors.map(color => Pixel { color })])
  :made(result) = with_widths(picture, [width])[width] else panic("nothing is protected")
  result.colors.cells
}

test row_at {
  [0, 50, 51, 52, 200], 5 => [0, 50, 51, 52, 200]
  [0, 50, 51, 52, 200], 4 => [0, 50, 52, 200]
  [0, 50, 51, 52, 200], 6 => [0, 50, 51, 51, 52, 200]
  [7], 4                  => [7, 7, 7, 7]
}

test "a protected row stops narrowing and widening alike" {
  picture = plain.to_wallpaper([List.filled(3, Pixel { color: 1, is_protected: true })])
  expect with_widths(picture, [2, 3, 4])
    == Map.of_pairs([(Side(2), Attempt.stuck(3)), (3, :made(picture)), (4, :stuck(3))])
}
