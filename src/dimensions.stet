// A picture's width and height, written as in 1920x1080.

// A seam's cost has to fit in 31 bits, and each of its pixels can add 4,080.
pub const max_side = 500_000

pub const max_pixels = 16_384 * 16_384

pub type Side = Int where 1 <= it <= max_side

// A column's x or its place.
pub type Position = u32 where it <= max_side

pub data Dimensions { width: Side, height: Side }

pub fn Dimensions.transposed(self) -> Dimensions { Dimensions { width: @height, height: @width } }

pub spec fn Dimensions.fits_in(self, other: Dimensions) -> Bool {
  @width <= other.width and @height <= other.height
}

pub fn Dimensions.is_too_large(self) -> Bool { @width * @height > max_pixels }

// Either side may change first, so one that grows counts with the other as it is in the original.
pub fn Dimensions.is_too_large_on_the_way(self, original: Dimensions) -> Bool {
  (@width > original.width and @width * original.height > max_pixels)
    or (@height > original.height and @height * original.width > max_pixels)
}

// The size is within the limit. So is the picture after either of its sides has changed, unless
// it's no larger than the original.
pub spec fn is_affordable(original: Dimensions, size: Dimensions) -> Bool {
  room = max(max_pixels, original.width * original.height)
  size.width * size.height <= max_pixels
    and size.width * original.height <= room
    and original.width * size.height <= room
}

// The two checks refuse just the sizes that they have to.
claim every original: Dimensions, size: Dimensions {
  is_affordable(original, size)
    == not (size.is_too_large() or size.is_too_large_on_the_way(original))
}

pub Dimensions is Shown {
  fn text(self) -> Text { "{@width}x{@height}" }
}

pub Dimensions is FromText {
  misfit = "must be WIDTHxHEIGHT, with each from 1 to 500000"

  fn read(text: Str) -> Dimensions? {
    (width, height) = text.cut('x')
    Dimensions { width: try read_side(width), height: try read_side(try height) }
  }
}

fn read_side(digits: Str) -> Side? { Side.of(try digits.parse_digits(10)) }

test "sizes are read strictly" {
  expect Dimensions.read("1920x1080") == Dimensions { width: 1920, height: 1080 }
  expect Dimensions.read("1x500000") == Dimensions { width: 1, height: 500_000 }
  expect Dimensions.read(
    each("", "5", "x5", "5x", "0x5", "5x500001", "+5x5", "5x5x5", "99999999999999999999x1")
  ) is none
}
