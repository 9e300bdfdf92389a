import ./plain

fn sized(text: Str) -> Dimensions { Dimensions.read(text) else panic("{text} isn't a size") }

fn listed(sizes: [Dimensions]) -> Text { sizes.map(size => "{size}").join(" ") }

fn listed_tries(original: Str, size: Str) -> Text {
  listed(tries_for(sized(original), sized(size)))
}

test "there are nine tries, from one that covers the size to one that fits in it" {
  expect listed_tries("3840x2160", "1080x1920")
    == "3413x1920 3122x1756 2830x1592 2538x1428 2247x1264 1955x1100 1663x936 1372x772 1080x608"
}

test listed_tries {
  "3840x2160", "1920x1080" => "1920x1080"
  "3840x2160", "1366x768"  => "1366x768 1365x768"
  "3840x2160", "7680x2161" => "3840x2160"
  "4x2", "8x1"             => "4x2 3x2 3x1 2x1"
  "500000x1", "2x1"        => "500000x1 437500x1 375001x1 312501x1 250001x1 187501x1 125002x1 62502x1 2x1"
  "500000x500000", "1x1"   => "1x1"
}

test "the tries are the plain version's" (original: Dimensions, size: Dimensions) {
  expect tries_for(original, size).map(found => (Int(found.width), Int(found.height)))
    == plain.tries(original.width, original.height, size.width, size.height)
}

// Returns a black picture. A box is its first and last protected column, and then the same rows.
fn with_boxes(width: Int, height: Int, boxes: [[Int; 4]]) -> plain.Rows {
  List.filled_by(height, y => List.filled_by(width, x => plain.Pixel {
    color: 0xff00_0000,
    is_protected: boxes.any(box => box[0] <= x <= box[1] and box[2] <= y <= box[3]),
  }))
}

// It also makes sure that heights are treated as widths are.
fn order_for(rows: plain.Rows, size: Str) -> Text {
  order = plan_for(plain.to_wallpaper(rows), sized(size)).order
  turned = plan_for(plain.to_wallpaper(plain.transposed(rows)), sized(size).transposed()).order
  expect turned.map(start => start.transposed()) == order
  listed(order)
}

// The subject is 4 wide in the try that comes last. At 4x2 it fills the height, so that can't grow.
test "a subject may take exactly three quarters, and crowded tries come last" {
  expect order_for(with_boxes(32, 16, [[10, 15, 6, 9]]), "4x8")
    == "16x8 13x7 12x6 10x5 9x4 7x4 6x3 15x7"
  expect order_for(with_boxes(32, 16, [[11, 16, 6, 9]]), "4x8")
    == "15x7 13x7 12x6 10x5 9x4 7x4 6x3 16x8"
}

test "each area is measured by itself, once it's scaled" {
  expect order_for(with_boxes(32, 16, [[8, 11, 6, 9], [14, 17, 6, 9]]), "4x8").starts_with("16x8")

  // At 16x8, the gap between these is gone.
  joined = order_for(with_boxes(32, 16, [[8, 10, 6, 9], [12, 15, 6, 9]]), "4x8")
  expect not joined.starts_with("16x8") and joined.contains("16x8")
}

test "a try that's no wider than the size isn't crowded by a wide subject" {
  expect order_for(with_boxes(16, 32, [[0, 13, 0, 1]]), "8x4").starts_with("8x16")
}

test "of the tries that a subject rules out, only the largest is carved, and last" {
  expect order_for(with_boxes(32, 16, [[0, 31, 6, 7]]), "4x8") == "4x2 16x8"
}
