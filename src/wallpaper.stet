// A picture with its protected pixels, and the measure of detail that seams avoid.
import ./details { max_detail, off_limits }
import ./grid { Grid, Side }

// Red is in the lowest byte, and then come green, blue and alpha.
pub type Color = u32

pub data Wallpaper { colors: Grid<Color>, protected: Grid<Bool> }
  where protected.width == colors.width, protected.height == colors.height

pub fn Wallpaper.width(self) -> Side { @colors.width }
pub fn Wallpaper.height(self) -> Side { @colors.height }

pub fn Wallpaper.transposed(self) -> Wallpaper {
  claim result.width() == @height() and result.height() == @width()

  Wallpaper { colors: @colors.transposed(), protected: @protected.transposed() }
}

// A mask protects whatever is painted at all, so the soft edge of a brush counts.
pub fn is_painted(color: Color) -> Bool { color >> 24 != 0 and (color & 0xff_ffff) != 0 }

inline fn channel_difference(a: Color, b: Color, shift: Int) -> u32 {
  require 0 <= shift <= 24
  claim result <= 255

  (x, y) = ((a >> shift) & 0xff, (b >> shift) & 0xff)
  max(x, y) - min(x, y)
}

inline fn difference(a: Color, b: Color) -> u32 {
  claim result <= 4 * 255

  channel_difference(a, b, 0)
    + channel_difference(a, b, 8)
    + channel_difference(a, b, 16)
    + channel_difference(a, b, 24)
}

// Returns how much a pixel differs from its four neighbors. At the picture's edge, pass the pixel
// itself for the neighbor that's missing.
pub inline fn detail(pixel: Color, left: Color, right: Color, above: Color, below: Color) -> u16 {
  // So no pixel is mistaken for one that's off limits.
  claim result <= max_detail

  u16(
    difference(pixel, left)
      + difference(pixel, right)
      + difference(pixel, above)
      + difference(pixel, below)
  )
}

// Returns the detail of every pixel, or `off_limits` where it's protected.
pub fn Wallpaper.details(self) -> Grid<u16> {
  Grid.by_rows(@width(), @height(), u16(0), (y, edit details) => {
    above = @colors.row(max(y - 1, 0))
    below = @colors.row(min(y + 1, @height() - 1))
    measure_row(above, @colors.row(y), below, edit details)
    for x, is_protected in @protected.row(y) {
      details[x] = if is_protected { off_limits } else { details[x] }
    }
  })
}

simd fn measure_row(above: [Color], row: [Color], below: [Color], edit details: [u16]) {
  require row.size > 0, above.size == row.size, below.size == row.size, details.size == row.size

  last = row.size - 1
  for x in 1..last {
    details[x] = detail(row[x], row[x - 1], row[x + 1], above[x], below[x])
  }

  for x in [0, last] {
    details[x] = detail(row[x], row[max(x - 1, 0)], row[min(x + 1, last)], above[x], below[x])
  }
}
