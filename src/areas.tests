import random
import ./banded
import ./plain

type Small = Int where 1 <= it <= 31

// Clears an area, and adds its pixels to `found`.
fn flood(edit rows: plain.Rows, x: Int, y: Int, edit found: List<(Int, Int)>) {
  if not (0 <= y < rows.size and 0 <= x < rows[y].size and rows[y][x].is_protected) { return }
  rows[y][x].is_protected = false
  found.push((x, y))
  for (near_x, near_y) in [(x - 1, y), (x + 1, y), (x, y - 1), (x, y + 1)] {
    flood(edit rows, near_x, near_y, edit found)
  }
}

test "it finds the areas that a flood fill does" (seed: u32, width: Small, height: Small) {
  var rng = random.new(seed), expected = Areas { count: 0, widest: 0, tallest: 0 }
  percent = rng.below(100)
  var rows = List.filled_by(height, _ => List.filled_by(width, _ => plain.Pixel {
    color: 0,
    is_protected: rng.below(100) < percent,
  }))

  actual = measure(banded.to_wallpaper(rows))
  for i in 0..width * height {
    var found = List<(Int, Int)>()
    flood(edit rows, i % width, i / width, edit found)
    expected.count += Int(not found.is_empty())
    expected.widest = max(expected.widest, Set.of(found.map(pixel => pixel.0)).size)
    expected.tallest = max(expected.tallest, Set.of(found.map(pixel => pixel.1)).size)
  }

  expect actual == expected
}
