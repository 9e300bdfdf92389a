import ./plain

fn sized(text: Str) -> Dimensions { Dimensions.read(text) else panic("{text} isn't a size") }

fn listed(sizes: [Dimensions]) -> Text { sizes.map(size => "{size}").join(" ") }

fn listed_tries(original: Str, size: Str) -> Text {
  listed(tries_for(sized(original), sized(size)))
}

test "there are nine tries, from one that covers the size to one that fits in it" {
  expect listed_tries("3840x2160", "1080x1920")
    == "3413x1920 3122x1756 2830x1592 2538x1428 2247x1264 1955x1100 1663x936 1372x772 1080x608"
}

test listed_tries {
  "3840x2160", "1920x1080" => "1920x1080"
  "3840x2160", "1366x768"  => "1366x768 1365x768"
  "3840x2160", "7680x2161" => "3840x2160"
  "4x2", "8x1"             => "4x2 3x2 3x1 2x1"
  "500000x1", "2x1"        => "500000x1 437500x1 375001x1 312501x1 250001x1 187501x1 125002x1 62502x1 2x1"
  "500000x500000", "1x1"   => "1x1"
}

test "the tries are the plain version's" (original: Dimensions, size: Dimensions) {
  expect tries_for(original, size).map(found => (Int(found.width), Int(found.height)))
    == plain.tries(original.width, original.height, size.width, size.height)
}
