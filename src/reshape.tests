import random
import ./banded
import ./plain { Pixel }
import ./png/fixtures { to_grid }
import ./samples { Sample, noise, span, with_boxes }

type Small = Int where 1 <= it <= 9
type Target = Int where 1 <= it <= 15
type Targets = List<(Target, Target)> where it.size <= 4

fn outcomes_for(rows: plain.Rows, sizes: [Dimensions]) -> Map<Dimensions, Outcome<Wallpaper>> {
  picture = banded.to_wallpaper(rows)
  reshape(picture, proof_only(picture.size()), sizes, 4, transposed => transposed.transposed())
}

test "each size is what the plain version makes of it alone" (
  sample: Sample,
  width: Small,
  height: Small,
  targets: Targets,
) {
  rows = sample.rows(width, height)
  sizes = targets.map(target => Dimensions { width: target.0, height: target.1 })
  outcomes = outcomes_for(rows, sizes)
  for size in sizes {
    match plain.reshape(rows, size.width, size.height) {
      some(expected) => expect outcomes[size] == :made(banded.to_wallpaper(expected))
      none => expect outcomes[size] is :prevented(_)
    }
  }
}

fn outcome_for(rows: plain.Rows, width: Side, height: Side) -> Outcome<Wallpaper> {
  size = Dimensions { width, height }
  outcomes_for(rows, [size])[size]
}

type Margin = Int where 1 <= it <= 5

// This doesn't use the plain version, so it holds even if both have misread the rules.
test "a protected subject comes through whole, at any size with room for it" (
  sample: Sample,
  margins: [Margin; 4],
  width: Target,
  height: Target,
) {
  [left, right, top, bottom] = margins
  var rows = Sample { ..sample, protection: :nothing }.rows(left + 4 + right, top + 3 + bottom)

  // The subject has so little detail that seams would love it.
  subject = List.filled_by(3, y => List.filled_by(4, x => u32(0x7700_0000 + 4 * y + x)))
  for y, colors in subject {
    for x, color in colors {
      rows[top + y][left + x] = Pixel { color, is_protected: true }
    }
  }

  :made(picture) = outcome_for(rows, width, height) else {
    expect width < 4 or height < 3
    return
  }

  result = to_grid(banded.to_rows(picture))
  expect (result.width, result.height) == (width, height)
  corner = result.cells.find(subject[0][0]) else panic("the subject's corner is gone")
  for y, colors in subject {
    expect result.row(corner / width + y)[corner % width..][..4] == colors
  }
}

// In a drawing, # is protected.
fn drawn(lines: [Str]) -> plain.Rows {
  lines.map(line => line.bytes.map(byte => Pixel { color: byte, is_protected: byte == '#' }))
}

test "an obstacle says how far the picture got" {
  rows = drawn([".....", ".###.", ".###.", "....."])
  expect outcome_for(rows, 2, 4)
    == :prevented(Obstacle { at: Dimensions { width: 3, height: 4 }, direction: :vertical })
  expect outcome_for(rows, 4, 1)
    == :prevented(Obstacle { at: Dimensions { width: 4, height: 2 }, direction: :horizontal })
}

test "the height goes first if the width would leave it no seam" {
  expect outcome_for(drawn(["#.", "#.", "..", "#."]), 1, 3) is :made(_)

  // No seam gets from the right of the upper bar to the left of the lower, until rows are added.
  bars = drawn(["###.", "....", ".###"])
  expect outcome_for(bars, 3, 3) is :prevented(_)
  expect outcome_for(bars, 3, 4) is :made(_)
}

test "an obstacle that's foreseen is the one that carving runs into" (
  seed: u32,
  width: Small,
  height: Small,
  target: (Target, Target),
) {
  // A random walk paints one area, of any shape.
  var rng = random.new(seed)
  var rows = noise(seed, width, height)
  var x = rng.below(width), y = rng.below(height)
  for _ in 0..=rng.below(40) {
    rows[y][x].is_protected = true
    step = 2 * rng.below(2) - 1
    if rng.below(2) == 0 {
      x = (x + step).clamp(0, width - 1)
    } else {
      y = (y + step).clamp(0, height - 1)
    }
  }

  size = Dimensions { width: target.0, height: target.1 }
  carved = width_first(banded.to_wallpaper(rows), [size], 1, transposed => transposed.transposed())
  expect outcome_for(rows, size.width, size.height) == carved[size]
  expect (carved[size] is :made(_)) == (plain.reshape(rows, size.width, size.height) is not none)
}

// Paints one area, with strokes that each begin where the last one ended.
fn paint_area(edit rows: plain.Rows, edit rng: random.Rng, strokes: Int) {
  (width, height) = (rows[0].size, rows.size)
  var x = rng.below(width), y = rng.below(height)
  rows[y][x].is_protected = true
  for _ in 0..strokes {
    (across, down) = [(1, 0), (-1, 0), (0, 1), (0, -1)][rng.below(4)]
    for _ in 0..rng.below(max(width, height)) {
      (x, y) = ((x + across).clamp(0, width - 1), (y + down).clamp(0, height - 1))
      rows[y][x].is_protected = true
    }
  }
}

// What carving in both orders gives, with nothing foreseen or skipped.
fn without_shortcuts(rows: plain.Rows, sizes: [Dimensions]) -> Map<Dimensions, Outcome<Wallpaper>> {
  var outcomes =
    width_first(banded.to_wallpaper(rows), sizes, 1, transposed => transposed.transposed())
  retried = width_first(
    banded.to_wallpaper(plain.transposed(rows)),
    sizes.filter(size => outcomes[size] is :prevented(_)).map(size => size.transposed()),
    1,
    upright => banded.viewed_wallpaper(upright),
  )

  for size, outcome in retried {
    if outcome is :made(_) { outcomes[size.transposed()] = outcome }
  }

  outcomes
}

// Returns the sides at which a shortcut's answer changes, and one that takes two rounds of growth.
fn sides_near(side: Side, subject: Int) -> List<Side> {
  Set.of([subject - 1, subject, side, side + 1, 2 * side].filter_map(near => Side.of(near))).keys()
}

fn expect_shortcuts_change_nothing(rows: plain.Rows) {
  subjects = areas.measure(banded.to_wallpaper(rows))
  sizes = sides_near(rows[0].size, subjects.widest).flat_map(width => {
    sides_near(rows.size, subjects.tallest).map(height => Dimensions { width, height })
  })

  (actual, expected) = (outcomes_for(rows, sizes), without_shortcuts(rows, sizes))
  original = Dimensions { width: rows[0].size, height: rows.size }
  for size in sizes {
    expect (size, actual[size]) == (size, expected[size])
    if shortcuts.is_ruled_out(subjects, original, size) { expect expected[size] is :prevented(_) }
  }
}

// That's two to four bands, whichever way it's turned.
type Large = Int where 15 <= it <= 45
type AreaCount = Int where 1 <= it <= 3

test "in a picture of several bands, neither shortcut changes what carving gives" (
  sample: Sample,
  width: Large,
  height: Large,
  count: AreaCount,
) {
  set_time_limit(120s)
  var rng = random.new(sample.seed)
  var rows = Sample { ..sample, protection: :nothing }.rows(width, height)
  for _ in 0..count {
    paint_area(edit rows, edit rng, 1 + rng.below(12 / count / count))
  }

  expect_shortcuts_change_nothing(rows)
}

type Step = Int where -3 <= it <= 3

// The carver's proofs take each band's copies of its neighbors' rows as given. A copy that widening
// or transposing got wrong shows here.
test "a picture of several bands each way is what the plain version makes of it" (
  sample: Sample,
  width: Large,
  height: Large,
  steps: (Step, Step),
) {
  set_time_limit(120s)
  var rng = random.new(sample.seed), rows = sample.rows(width, height)
  paint_area(edit rows, edit rng, rng.below(8))
  outcome = outcome_for(rows, width + steps.0, height + steps.1)
  match plain.reshape(rows, width + steps.0, height + steps.1) {
    some(expected) => expect outcome == :made(banded.to_wallpaper(expected))
    none => expect outcome is :prevented(_)
  }
}

test "two areas that touch only at a corner, where bands meet, are separate" {
  // Together they span the width, but a seam can pass between them, once.
  y = each(13, 14, 15, 28)
  (upper, lower) = each((span(0, 10), span(10, 20)), (span(10, 20), span(0, 10)))
  rows = with_boxes(noise(1, 20, 40), [(upper, span(y - 5, y)), (lower, span(y, y + 5))])
  expect outcome_for(rows, 19, 40) is :made(_)
  expect_shortcuts_change_nothing(rows)
}

test "two that share an edge there are one" {
  y = each(13, 14, 15, 28)
  rows =
    with_boxes(noise(1, 20, 40), [(span(0, 11), span(y - 5, y)), (span(10, 20), span(y, y + 5))])
  expect outcome_for(rows, each(19, 21), 40)
    == :prevented(Obstacle { at: Dimensions { width: 20, height: 40 }, direction: :vertical })
  expect_shortcuts_change_nothing(rows)
}

test "the other order is tried at exactly the widest area's width" {
  // A seam needs more rows to get from the right of the upper bar to the left of the lower.
  rows = with_boxes(noise(1, 20, 30), [(span(0, 19), span(0, 8)), (span(1, 20), span(22, 30))])
  expect outcome_for(rows, 19, 30) is :prevented(_)
  made = plain.reshape(rows, 19, 40) else panic("the height can go first")
  expect outcome_for(rows, 19, 40) == :made(banded.to_wallpaper(made))
}

test "and at exactly the tallest one's height" {
  // Narrowed first, the bars end up in one column, and no left-to-right seam gets past both.
  rows = with_boxes(noise(1, 40, 30), [(span(0, 1), span(0, 16)), (span(39, 40), span(14, 30))])
  size = Dimensions { width: 2, height: 16 }
  first = width_first(banded.to_wallpaper(rows), [size], 1, transposed => transposed.transposed())
  expect first[size] is :prevented(_)
  expect outcome_for(rows, 2, 16) == without_shortcuts(rows, [size])[size]
  expect outcome_for(rows, 2, 16) is :made(_)
}

type LargeTarget = Int where 15 <= it <= 70

// Like the test of a whole subject above, this doesn't use the plain version.
test "a subject of any shape isn't bent, across bands and the middle" (
  sample: Sample,
  width: Large,
  height: Large,
  target: (LargeTarget, LargeTarget),
) {
  var rng = random.new(sample.seed)
  var rows = Sample { ..sample, protection: :nothing }.rows(width, height)
  paint_area(edit rows, edit rng, 1 + rng.below(8))

  // Each of its pixels has its own color, which says where it was.
  for y, edit row in rows {
    for x, edit pixel in row {
      if pixel.is_protected { pixel.color = u32(0x7700_0000 + 256 * y + x) }
    }
  }

  before = subject_of(rows)
  (columns, lines) =
    (Set.of(before.map(pixel => pixel.x)).size, Set.of(before.map(pixel => pixel.y)).size)
  :made(picture) = outcome_for(rows, target.0, target.1) else {
    expect target.0 < columns or target.1 < lines or columns == width or lines == height
    return
  }

  expect (picture.width, picture.height) == target
  expect subject_of(banded.to_rows(picture)) == before
}

data Placed { x: Int, y: Int, color: u32 }

// Returns the protected pixels, placed from the first of them.
fn subject_of(rows: plain.Rows) -> List<Placed> {
  var found = List<Placed>()
  for y, row in rows {
    for x, pixel in row {
      if pixel.is_protected { found.push(Placed { x, y, color: pixel.color }) }
    }
  }

  found.map(pixel => Placed { ..pixel, x: pixel.x - found[0].x, y: pixel.y - found[0].y })
}
