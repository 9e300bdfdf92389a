import ./banded
import ./plain { Pixel }
import ./samples { Sample }

type Small = Int where 1 <= it <= 12
type Target = Int where 1 <= it <= 30
type Targets = List<Target> where it.size <= 4

fn with_widths(picture: Wallpaper, widths: [Side]) -> Map<Side, Attempt<Wallpaper>> {
  var resizer = Resizer.new(picture, widths), attempts = Map<Side, Attempt<Wallpaper>>()
  while resizer.next(view => banded.viewed_wallpaper(view)) is some((width, attempt)) {
    attempts[width] = attempt
  }

  attempts
}

test "each width is what the plain version makes of it alone" (
  sample: Sample,
  width: Small,
  height: Small,
  targets: Targets,
) {
  rows = sample.rows(width, height)
  attempts = with_widths(banded.to_wallpaper(rows), targets.map(target => Side(target)))
  for target in targets {
    expected = banded.to_wallpaper(plain.toward_width(rows, target))
    expect attempts[target]
      == if expected.width == target { :made(expected) } else { :stuck(expected.width) }
  }
}

fn row_at(colors: [u32], width: Side) -> List<u32> {
  picture = banded.to_wallpaper([colors.map(color => Pixel { color })])
  :made(result) = with_widths(picture, [width])[width] else panic("nothing is protected")
  banded.to_rows(result)[0].map(pixel => pixel.color)
}

test row_at {
  [0, 50, 51, 52, 200], 5 => [0, 50, 51, 52, 200]
  [0, 50, 51, 52, 200], 4 => [0, 50, 52, 200]
  [0, 50, 51, 52, 200], 6 => [0, 50, 51, 51, 52, 200]
  [7], 4                  => [7, 7, 7, 7]
}

test "a protected row stops narrowing and widening alike" {
  picture = banded.to_wallpaper([List.filled(3, Pixel { color: 1, is_protected: true })])
  stuck: Attempt<Wallpaper> = :stuck(3)
  expect with_widths(picture, [2, 3, 4])
    == Map.of_pairs([(Side(2), stuck), (3, :made(picture)), (4, :stuck(3))])
}

test "so it is in a picture of several bands" {
  rows = Sample { seed: 1, texture: each(:noise, :specks), protection: :scattered }.rows(12, 45)
  widths: List<Side> = [9, 12, 14, 21]
  attempts = with_widths(banded.to_wallpaper(rows), widths)
  for width in widths {
    expect attempts[width] == :made(banded.to_wallpaper(plain.toward_width(rows, width)))
  }
}
