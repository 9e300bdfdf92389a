import random
import ./banded
import ./plain { Pixel }
import ./samples { Sample }

fn scaled_rows(rows: plain.Rows, width: Side, height: Side) -> plain.Rows {
  banded.to_rows(scaled(banded.to_wallpaper(rows), Dimensions { width, height }))
}

fn rgba(red: u32, green: u32, blue: u32, opacity: u32) -> Pixel {
  Pixel { color: red | (green << 8) | (blue << 16) | (opacity << 24) }
}

fn grays(rows: [List<u32>]) -> plain.Rows {
  rows.map(row => row.map(gray => rgba(gray, gray, gray, 255)))
}

test "a pixel is the average of what it covers, by area, and halves go up" {
  expect scaled_rows(grays([[0, 90, 180], [9, 99, 189], [255, 255, 255]]), 2, 2)
    == grays([[33, 153], [183, 223]])
  expect scaled_rows(grays([[0, 1], [0, 1]]), 1, 1) == grays([[1]])
}

test "it's rounded only once" {
  // Rounding each row or each column first would give 1.
  expect scaled_rows(grays([[0, 1], [0, 0]]), 1, 1) == grays([[0]])
}

test "hidden colors don't count, and a pixel whose alpha rounds to 0 has none" {
  (red, expected) = each(
    (rgba(255, 0, 0, 255), rgba(255, 0, 0, 64)),
    (rgba(255, 0, 0, 2), rgba(255, 0, 0, 1)),
    (rgba(255, 0, 0, 1), rgba(0, 0, 0, 0)),
    (rgba(255, 0, 0, 0), rgba(0, 0, 0, 0)),
  )

  hidden = rgba(0, 0, 255, 0)
  expect scaled_rows([[red, hidden], [hidden, hidden]], 1, 1) == [[expected]]
}

test "covering a protected pixel protects, and touching one doesn't" {
  (x, expected) = each((1, "##.."), (2, ".#.."), (3, "..#."), (5, "...#"))
  row = List.filled_by(6, i => Pixel { color: 0, is_protected: i == x })
  marks = expected.bytes.map(mark => Pixel { color: 0, is_protected: mark == '#' })
  expect scaled_rows([row], 4, 1) == [marks]
  expect scaled_rows(plain.transposed([row]), 1, 4) == plain.transposed([marks])
}

// That's up to four bands.
type Length = Int where 1 <= it <= 45
type Opacity = kept | opaque | mostly_hidden

test "it makes what the plain version does, in every lane" (
  sample: Sample,
  opacity: Opacity,
  widths: (Length, Length),
  heights: (Length, Length),
) {
  var rng = random.new(sample.seed)
  var rows = sample.rows(max(widths.0, widths.1), max(heights.0, heights.1))
  for edit row in rows {
    for edit pixel in row {
      match opacity {
        :kept => {}
        :opaque => pixel.color |= 0xff00_0000
        :mostly_hidden => if rng.below(8) > 0 { pixel.color = 0 }
      }
    }
  }

  size = Dimensions { width: min(widths.0, widths.1), height: min(heights.0, heights.1) }
  expected = banded.to_wallpaper(plain.scaled(rows, size.width, size.height))
  expect scaled(banded.to_wallpaper(rows), size) == expected
  expect scaled_mask(banded.to_wallpaper(rows), size) == expected.bands.map(band => band.protected)
}

test "white stays white where a sum needs more than 32 bits" {
  white = rgba(255, 255, 255, 255)
  expect scaled_rows([List.filled(70_000, white)], 3, 1) == [List.filled(3, white)]
}
