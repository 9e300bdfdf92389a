// A rectangle of values, stored row by row.

// A seam's cost has to fit in 31 bits, and each of its pixels can add 4,080.
pub const max_side = 500_000

pub type Side = Int where 1 <= it <= max_side

pub type Grid<T: Plain> {
  pub readonly width: Side,
  pub readonly height: Side,
  pub readonly cells: List<T>,
} where cells.size == width * height

pub fn Grid.new<T: Plain>(width: Side, height: Side, take cells: List<T>) -> Grid<T> {
  require cells.size == width * height

  Grid { width, height, cells }
}

pub inline fn Grid.row<T: Plain>(self, y: Int) -> [T] {
  require 0 <= y < @height

  @cells.chunk(y, @width)
}

pub inline fn Grid.at<T: Plain>(self, x: Int, y: Int) -> T {
  require 0 <= x < @width, 0 <= y < @height

  @cells[y * @width + x]
}
