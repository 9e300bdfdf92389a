import random
import ./plain { Pixel, Sample }

type Small = Int where 1 <= it <= 9
type Target = Int where 1 <= it <= 15
type Targets = List<(Target, Target)> where it.size <= 4

fn outcomes_for(rows: plain.Rows, sizes: [Dimensions]) -> Map<Dimensions, Outcome<Wallpaper>> {
  reshape(plain.to_wallpaper(rows), sizes, 4, turned => turned.transposed())
}

test "each size is what the plain version makes of it alone" (
  sample: Sample,
  width: Small,
  height: Small,
  targets: Targets,
) {
  rows = sample.rows(width, height)
  sizes = targets.map(target => Dimensions { width: target.0, height: target.1 })
  outcomes = outcomes_for(rows, sizes)
  for size in sizes {
    match plain.reshape(rows, size.width, size.height) {
      some(expected) => expect outcomes[size] == :made(plain.to_wallpaper(expected))
      none => expect outcomes[size] is :prevented(_)
    }
  }
}

fn outcome_for(rows: plain.Rows, width: Side, height: Side) -> Outcome<Wallpaper> {
  size = Dimensions { width, height }
  outcomes_for(rows, [size])[size]
}

type Margin = Int where 1 <= it <= 5

// This doesn't use the plain version, so it holds even if both have misread the rules.
test "a protected subject comes through whole, at any size with room for it" (
  sample: Sample,
  margins: [Margin; 4],
  width: Target,
  height: Target,
) {
  [left, right, top, bottom] = margins
  var rows = Sample { ..sample, protection: :nothing }.rows(left + 4 + right, top + 3 + bottom)

  // The subject has so little detail that seams would love it.
  subject = List.filled_by(3, y => List.filled_by(4, x => u32(0x7700_0000 + 4 * y + x)))
  for y, colors in subject {
    for x, color in colors {
      rows[top + y][left + x] = Pixel { color, is_protected: true }
    }
  }

  :made(picture) = outcome_for(rows, width, height) else {
    expect width < 4 or height < 3
    return
  }

  result = plain.to_grid(plain.to_rows(picture))
  expect (result.width, result.height) == (width, height)
  corner = result.cells.find(subject[0][0]) else panic("the subject's corner is gone")
  for y, colors in subject {
    expect result.row(corner / width + y)[corner % width..][..4] == colors
  }
}

// In a drawing, # is protected.
fn drawn(lines: [Str]) -> plain.Rows {
  lines.map(line => line.bytes.map(byte => Pixel { color: byte, is_protected: byte == '#' }))
}

test "an obstacle says how far the picture got" {
  rows = drawn([".....", ".###.", ".###.", "....."])
  expect outcome_for(rows, 2, 4)
    == :prevented(Obstacle { at: Dimensions { width: 3, height: 4 }, direction: :vertical })
  expect outcome_for(rows, 4, 1)
    == :prevented(Obstacle { at: Dimensions { width: 4, height: 2 }, direction: :horizontal })
}

test "the height goes first if the width would leave it no seam" {
  expect outcome_for(drawn(["#.", "#.", "..", "#."]), 1, 3) is :made(_)

  // No seam gets from the right of the upper bar to the left of the lower, until rows are added.
  bars = drawn(["###.", "....", ".###"])
  expect outcome_for(bars, 3, 3) is :prevented(_)
  expect outcome_for(bars, 3, 4) is :made(_)
}

test "an obstacle that's foreseen is the one that carving runs into" (
  seed: u32,
  width: Small,
  height: Small,
  target: (Target, Target),
) {
  // A random walk paints one area, of any shape.
  var rng = random.new(seed)
  var rows = Sample { seed, texture: :noise, protection: :nothing }.rows(width, height)
  var x = rng.below(width), y = rng.below(height)
  for _ in 0..=rng.below(40) {
    rows[y][x].is_protected = true
    step = 2 * rng.below(2) - 1
    if rng.below(2) == 0 {
      x = (x + step).clamp(0, width - 1)
    } else {
      y = (y + step).clamp(0, height - 1)
    }
  }

  size = Dimensions { width: target.0, height: target.1 }
  carved = width_first(plain.to_wallpaper(rows), [size], 1, turned => turned.transposed())
  expect outcome_for(rows, size.width, size.height) == carved[size]
  expect (carved[size] is :made(_)) == (plain.reshape(rows, size.width, size.height) is not none)
}
