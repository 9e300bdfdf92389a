import random
import ./banded
import ./obstacle { Obstacle }
import ./plain
import ./samples { Sample, black, span, with_boxes }
import ./tiling { Span }

fn sized(text: Str) -> Dimensions { Dimensions.read(text) else panic("{text} isn't a size") }

fn listed(sizes: [Dimensions]) -> Text { sizes.map(size => "{size}").join(" ") }

fn listed_tries(original: Str, size: Str) -> Text {
  listed(tries_for(sized(original), sized(size)))
}

test "there are nine tries, from one that covers the size to one that fits in it" {
  expect listed_tries("3840x2160", "1080x1920")
    == "3413x1920 3122x1756 2830x1592 2538x1428 2247x1264 1955x1100 1663x936 1372x772 1080x608"
}

test listed_tries {
  "3840x2160", "1920x1080" => "1920x1080"
  "3840x2160", "1366x768"  => "1366x768 1365x768"
  "3840x2160", "7680x2161" => "3840x2160"
  "4x2", "8x1"             => "4x2 3x2 3x1 2x1"
  "500000x1", "2x1"        => "500000x1 437500x1 375001x1 312501x1 250001x1 187501x1 125002x1 62502x1 2x1"
  "500000x500000", "1x1"   => "1x1"
}

test "the tries are the plain version's" (original: Dimensions, size: Dimensions) {
  expect tries_for(original, size).map(found => (Int(found.width), Int(found.height)))
    == plain.tries(original.width, original.height, size.width, size.height)
}

// It also makes sure that heights are treated as widths are.
fn order_for(rows: plain.Rows, size: Str) -> Text {
  order = plan_for(banded.to_wallpaper(rows), sized(size)).order
  other_way = plan_for(banded.to_wallpaper(plain.transposed(rows)), sized(size).transposed()).order
  expect other_way.map(try_size => try_size.transposed()) == order
  listed(order)
}

// Returns the order for 4x8, from a 32x16 picture whose subjects are in its four middle rows.
fn order_with(subjects: [Span]) -> Text {
  order_for(with_boxes(black(32, 16), subjects.map(columns => (columns, span(6, 10)))), "4x8")
}

// The subject is 4 wide in the try that comes last. At 4x2 it fills the height, so that can't grow.
test "a subject may take exactly three quarters, and crowded tries come last" {
  expect order_with([span(10, 16)]) == "16x8 13x7 12x6 10x5 9x4 7x4 6x3 15x7"
  expect order_with([span(11, 17)]) == "15x7 13x7 12x6 10x5 9x4 7x4 6x3 16x8"
}

test "each area is measured by itself, once it's scaled" {
  expect order_with([span(8, 12), span(14, 18)]).starts_with("16x8")

  // At 16x8, the gap between these is gone.
  joined = order_with([span(8, 11), span(12, 16)])
  expect not joined.starts_with("16x8") and joined.contains("16x8")
}

test "a try that's no wider than the size isn't crowded by a wide subject" {
  expect order_for(with_boxes(black(16, 32), [(span(0, 14), span(0, 2))]), "8x4")
    .starts_with("8x16")
}

test "of the tries that a subject rules out, only the largest is carved, and last" {
  expect order_for(with_boxes(black(32, 16), [(span(0, 32), span(6, 8))]), "4x8") == "4x2 16x8"
}

data Made { try_size: Dimensions, picture: Wallpaper }

fn outcomes_for(rows: plain.Rows, sizes: [Dimensions]) -> Map<Dimensions, Outcome<Made>> {
  reshape_scaled(banded.to_wallpaper(rows), sizes, 4, (transposed, try_size) => Made {
    try_size,
    picture: transposed.transposed(),
  })
}

fn outcome_for(rows: plain.Rows, size: Dimensions) -> Outcome<Made> {
  outcomes_for(rows, [size])[size]
}

type Length = Int where 1 <= it <= 20
type Target = Int where 1 <= it <= 12
type Targets = List<(Target, Target)> where it.size <= 3
type BoxCount = Int where 0 <= it <= 4

fn with_subjects(sample: Sample, width: Int, height: Int, count: Int) -> plain.Rows {
  var rng = random.new(sample.seed)
  boxes = List.filled_by(count, _ => {
    (left, top) = (rng.below(width), rng.below(height))
    (right, bottom) = (left + rng.below(width - left), top + rng.below(height - top))
    (span(left, right + 1), span(top, bottom + 1))
  })

  with_boxes(Sample { ..sample, protection: :nothing }.rows(width, height), boxes)
}

fn expect_plain_outcomes(rows: plain.Rows, sizes: [Dimensions]) {
  outcomes = outcomes_for(rows, sizes)
  for size in sizes {
    if plain.chosen_try(rows, size.width, size.height) is some(chosen) {
      made = plain.reshape(chosen, size.width, size.height) else panic("that's why it was chosen")
      try_size = Dimensions { width: chosen[0].size, height: chosen.size }
      expect outcomes[size] == :made(Made { try_size, picture: banded.to_wallpaper(made) })
    } else {
      (width, height) = plain.tries(rows[0].size, rows.size, size.width, size.height)[0]
      largest = banded.to_wallpaper(plain.scaled(rows, width, height))
      carved = reshape.reshape(largest, proof_only(largest.size()), [size], 1, _ => true)
      :prevented(obstacle) = carved[size] else panic("no try reaches this size")
      expect outcomes[size] == :prevented(obstacle)
    }
  }
}

test "each size is what the plain version makes of it alone" (
  sample: Sample,
  width: Length,
  height: Length,
  count: BoxCount,
  targets: Targets,
) {
  set_time_limit(120s)
  sizes = targets.map(target => Dimensions { width: target.0, height: target.1 })
  expect_plain_outcomes(with_subjects(sample, width, height, count), sizes)
  expect_plain_outcomes(sample.rows(width, height), sizes)
}

test "a try that only carving shows to be stuck gives way to the next" {
  // Each subject is narrow, but together they're too wide at first.
  rows = with_boxes(black(64, 32), [
    (span(4, 16), span(8, 24)),
    (span(24, 36), span(8, 24)),
    (span(44, 56), span(8, 24)),
  ])
  expect plan_for(banded.to_wallpaper(rows), sized("16x32")).order[0] == sized("64x32")
  expect outcome_for(rows, sized("16x32")) is :made(made) and made.try_size.width < 32
  expect_plain_outcomes(rows, [sized("16x32"), sized("40x32")])
}

test "the largest try is the one that's explained, though others were carved" {
  // They're too wide together in the larger tries, and in the smaller they fill the height.
  rows = with_boxes(black(32, 32), [
    (span(0, 6), span(2, 30)),
    (span(12, 18), span(2, 30)),
    (span(24, 30), span(2, 30)),
  ])
  expect order_for(rows, "8x32") == "32x32 26x26 23x23 20x20 17x17 29x29"
  expect outcome_for(rows, sized("8x32"))
    == :prevented(Obstacle { at: sized("18x32"), direction: :vertical })
}

test "and also when it was ruled out" {
  rows = with_boxes(black(32, 16), [(span(0, 12), span(0, 16)), (span(16, 24), span(0, 16))])
  expect outcome_for(rows, sized("4x8"))
    == :prevented(Obstacle { at: sized("10x8"), direction: :vertical })
}

type Factor = Int where 1 <= it <= 5

// This and the next test don't use the plain version of scaling.
test "a size of the picture's own shape is just the scaled copy, whatever is protected" (
  sample: Sample,
  shape: (Target, Target),
  factors: (Factor, Factor),
) {
  (large, small) = (max(factors.0, factors.1), min(factors.0, factors.1))
  rows = sample.rows(shape.0 * large, shape.1 * large)
  size = Dimensions { width: shape.0 * small, height: shape.1 * small }
  expect outcome_for(rows, size)
    == :made(Made { try_size: size, picture: scale.scaled(banded.to_wallpaper(rows), size) })
}

type Large = Int where 8 <= it <= 60

test "a subject comes through whole and in proportion" (
  sample: Sample,
  width: Large,
  height: Large,
  target: (Large, Large),
) {
  rows = with_subjects(sample, width, height, 1)
  size = Dimensions { width: target.0, height: target.1 }
  :made(made) = outcome_for(rows, size) else return
  expect made.picture.size() == size
  expect (made.try_size.width * height - made.try_size.height * width).abs() < width + height

  // The scaled pixels that reach into the box are still together, and have their colors.
  top = rows.find_where(row => row.any(pixel => pixel.is_protected)) else panic("there's a box")
  left = rows[top].find_where(pixel => pixel.is_protected) else panic("it's in this row")
  right = left + rows[top].count(pixel => pixel.is_protected)
  bottom = top + rows.count(row => row[left].is_protected)
  (w, h) = (made.try_size.width, made.try_size.height)
  subject = banded.to_rows(scale.scaled(banded.to_wallpaper(rows), made.try_size))[
    top * h / height..(bottom * h).ceil_div(height)
  ].map(row => copy row[left * w / width..(right * w).ceil_div(width)])
  result = banded.to_rows(made.picture)
  corner = result.flatten().find_where(pixel => pixel.is_protected) else panic("it's gone")
  for y, row in subject {
    expect result[corner / size.width + y][corner % size.width..][..row.size] == row
  }
}
