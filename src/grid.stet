// A rectangle of values, stored row by row.
import parallel

// A seam's cost has to fit in 31 bits, and each of its pixels can add 4,080.
pub const max_side = 500_000

pub type Side = Int where 1 <= it <= max_side

pub type Grid<T: Plain> {
  pub readonly width: Side,
  pub readonly height: Side,
  pub readonly cells: List<T>,
} where cells.size == width * height

pub fn Grid.new<T: Plain>(width: Side, height: Side, take cells: List<T>) -> Grid<T> {
  require cells.size == width * height

  Grid { width, height, cells }
}

// Makes a grid on all cores. `fill_row` gets each row's number, and the row filled with `blank`.
pub inline fn Grid.by_rows<T: Plain>(
  width: Side,
  height: Side,
  blank: T,
  fill_row: pure fn(Int, edit [T]),
) -> Grid<T> {
  var cells = List.filled(width * height, blank)
  parallel.each_index(height, y => {
    edit row = cells.chunk(y, width)
    fill_row(y, edit row)
  })

  Grid { width, height, cells }
}

pub inline fn Grid.row<T: Plain>(self, y: Int) -> [T] {
  require 0 <= y < @height

  @cells.chunk(y, @width)
}

pub inline fn Grid.at<T: Plain>(self, x: Int, y: Int) -> T {
  require 0 <= x < @width, 0 <= y < @height

  @cells[y * @width + x]
}

// Columns are turned this many at a time, so that each cache line is read only once.
const transposed_together = 16

// Returns the grid with its rows as columns.
pub fn Grid.transposed<T: Plain>(self) -> Grid<T> {
  claim result.width == @height and result.height == @width

  var cells = List.filled(@cells.size, @cells[0])
  cells.parallel_chunks(transposed_together * @height, (start, edit columns) => {
    first = start / @height
    count = columns.size / @height
    for y in 0..@height {
      for k, cell in @row(y)[first..first + count] { columns[k * @height + y] = cell }
    }
  })

  Grid { width: @height, height: @width, cells }
}

test "transposing swaps each cell's coordinates" {
  width = each(1, 15, 16, 17, 40)
  height = each(1, 3, 33)
  grid = Grid.new(width, height, List.filled_by(width * height, i => i))
  turned = grid.transposed()
  for y in 0..height {
    for x in 0..width { expect turned.at(y, x) == grid.at(x, y) }
  }
}
