// README.md's rules for a seam, on a plain picture. The carver's claims are in these terms, and
// none of this is ever run.
import ../details { distance, max_detail, off_limits }
import ./paths { leans }
import ../seams { Lean, is_connected, x_before }

// A pixel, with the colors that its band has for the ones above and below it.
pub spec data Cell { color: u32, is_protected: Bool, above: u32, below: u32 }

pub spec fn no_cell() -> Cell { Cell { color: 0, is_protected: false, above: 0, below: 0 } }

pub spec fn Cell.flipped(self) -> Cell { Cell { ..self, above: @below, below: @above } }

// At the picture's edge, a pixel counts as its own neighbor.
pub spec fn Cell.detail(self, left: Cell, right: Cell) -> Int {
  claim 0 <= result <= max_detail

  distance(@color, left.color)
    + distance(@color, right.color)
    + distance(@color, @above)
    + distance(@color, @below)
}

// The same, as a band stores it.
pub spec fn Cell.marked_detail(self, left: Cell, right: Cell) -> Int {
  if @is_protected { off_limits } else { @detail(left, right) }
}

pub spec data Picture { width: Int, rows: List<List<Cell>> }

pub spec fn Picture.height(self) -> Int { @rows.size }

pub spec fn Picture.at(self, x: Int, y: Int) -> Cell {
  opaque

  if 0 <= y < @rows.size and 0 <= x < @rows[y].size { @rows[y][x] } else { no_cell() }
}

pub spec fn Picture.detail(self, x: Int, y: Int) -> Int {
  claim 0 <= result <= max_detail

  @at(x, y).detail(@at(max(x - 1, 0), y), @at(min(x + 1, @width - 1), y))
}

// The seam goes from the top to the bottom, is connected, and has no protected pixel.
pub spec fn Picture.allows(self, seam: [Int]) -> Bool {
  seam.size == @height()
    and is_connected(seam, @width)
    and every y, x in seam { not @at(x, y).is_protected }
}

// The sum of a seam's details, in the rows from `start` up to `end`.
pub spec fn Picture.cost_in(self, seam: [Int], start: Int, end: Int) -> Int {
  claim 0 <= result <= max(end - start, 0) * max_detail
  decreases end - start

  if end <= start { return 0 }
  @cost_in(seam, start, end - 1) + @detail(seam.get(end - 1) else 0, end - 1)
}

pub spec fn Picture.cost(self, seam: [Int]) -> Int { @cost_in(seam, 0, seam.size) }

// It's cheaper than the other, or as cheap and in no row less far to the favored side.
pub spec fn Picture.prefers(self, seam: [Int], other: [Int], lean: Lean) -> Bool {
  @cost(seam) < @cost(other)
    or (@cost(seam) == @cost(other)
      and seam.size == other.size
      and every y, x in seam { leans(lean, x, other[y]) })
}

pub spec fn Picture.has_seam(self) -> Bool {
  any seam: List<Int> { @allows(seam) }
}

// Only one seam can be this, so it doesn't depend on how the work was shared out.
pub spec fn Picture.is_best(self, seam: [Int], lean: Lean) -> Bool {
  @allows(seam) and every other: List<Int> { not @allows(other) or @prefers(seam, other, lean) }
}

// A seam may pass a pixel and its neighbors on different sides, so those can come from other cells.
pub spec fn closed_cell(own: Cell, from_above: Cell, from_below: Cell) -> Cell {
  Cell { ..own, above: from_above.above, below: from_below.below }
}

// It has the other's pixels and mask in the same order, less those of the seam.
pub spec fn Picture.is_without(self, was: Picture, seam: [Int]) -> Bool {
  @width == was.width - 1
    and @height() == was.height()
    and seam.size == @height()
    and every y, taken in seam {
      every x in 0..@width {
        @at(x, y) == closed_cell(
          was.at(x_before(x, taken), y),
          was.at(x_before(x, seam[max(y - 1, 0)]), y),
          was.at(x_before(x, seam[min(y + 1, seam.size - 1)]), y),
        )
      }
    }
}

// The colors that each cell has for its neighbors are really theirs, also where two bands meet.
pub spec fn Picture.is_stitched(self) -> Bool {
  every y in 0..@height() {
    every x in 0..@width {
      @at(x, y).above == @at(x, max(y - 1, 0)).color
        and @at(x, y).below == @at(x, min(y + 1, @height() - 1)).color
    }
  }
}

pub proof fn stitches_hold(picture: Picture, was: Picture, seam: [Int]) {
  require was.is_stitched(), picture.is_without(was, seam)
  claim picture.is_stitched()
}

// Returns where a pixel is once a seam has taken another from its row.
spec fn x_after(x: Int, taken: Int) -> Int {
  if x < taken { x } else { x - 1 }
}

// A protected pixel is never lost, and a protected subject is never bent or torn: those pixels that
// were side by side, or one above the other, still are.
pub proof fn subject_stays_whole(picture: Picture, was: Picture, seam: [Int], x: Int, y: Int) {
  require was.allows(seam), picture.is_without(was, seam)
  require 0 <= x < was.width, 0 <= y < was.height(), was.at(x, y).is_protected

  spec now = x_after(x, seam[y])
  claim 0 <= now < picture.width,
    picture.at(now, y).is_protected,
    picture.at(now, y).color == was.at(x, y).color
  claim if was.at(x + 1, y).is_protected and x + 1 < was.width {
    x_after(x + 1, seam[y]) == now + 1
  }

  claim if was.at(x, y + 1).is_protected and y + 1 < was.height() { x_after(x, seam[y + 1]) == now }
}

pub proof fn costs_add_up(picture: Picture, seam: [Int], start: Int, middle: Int, end: Int) {
  require start <= middle <= end
  claim picture.cost_in(seam, start, end)
    == picture.cost_in(seam, start, middle) + picture.cost_in(seam, middle, end)
}
