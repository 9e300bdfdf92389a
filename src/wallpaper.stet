// A picture with its protected pixels.
import ./grid { Grid, Side }

// Red is in the lowest byte, and then come green, blue and alpha.
pub type Color = u32

pub data Wallpaper { colors: Grid<Color>, protected: Grid<Bool> }
  where protected.width == colors.width, protected.height == colors.height

pub fn Wallpaper.width(self) -> Side { @colors.width }
pub fn Wallpaper.height(self) -> Side { @colors.height }

pub fn Wallpaper.transposed(self) -> Wallpaper {
  claim result.width() == @height() and result.height() == @width()

  Wallpaper { colors: @colors.transposed(), protected: @protected.transposed() }
}

// A mask protects whatever is painted at all, so the soft edge of a brush counts.
pub fn is_painted(color: Color) -> Bool { color >> 24 != 0 and (color & 0xff_ffff) != 0 }
