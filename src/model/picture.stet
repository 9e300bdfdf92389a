// README.md's rules for a seam, on a plain picture. The carver's claims are in these terms, and
// none of this is ever run.
import ../details { distance, max_detail, off_limits }
import ./paths { leans }
import ../seams { Lean, is_connected, x_before }

// A pixel, with the colors that its band has for the ones above and below it.
pub spec data Cell { color: u32, is_protected: Bool, above: u32, below: u32 }

pub spec fn no_cell() -> Cell { Cell { color: 0, is_protected: false, above: 0, below: 0 } }

pub spec fn Cell.flipped(self) -> Cell { Cell { ..self, above: @below, below: @above } }

// At the picture's edge, a pixel counts as its own neighbor.
pub spec fn Cell.detail(self, left: Cell, right: Cell) -> Int {
  claim 0 <= result <= max_detail

  distance(@color, left.color)
    + distance(@color, right.color)
    + distance(@color, @above)
    + distance(@color, @below)
}

// The same, as a band stores it.
pub spec fn Cell.marked_detail(self, left: Cell, right: Cell) -> Int {
  if @is_protected { off_limits } else { @detail(left, right) }
}

pub spec data Picture { width: Int, rows: List<List<Cell>> }

pub spec fn Picture.height(self) -> Int { @rows.size }

pub spec fn Picture.at(self, x: Int, y: Int) -> Cell {
  opaque

  if 0 <= y < @rows.size and 0 <= x < @rows[y].size { @rows[y][x] } else { no_cell() }
}

pub spec fn Picture.detail(self, x: Int, y: Int) -> Int {
  claim 0 <= result <= max_detail

  @at(x, y).detail(@at(max(x - 1, 0), y), @at(min(x + 1, @width - 1), y))
}

// The seam goes from the top to the bottom, is connected, and has no protected pixel.
pub spec fn Picture.allows(self, seam: [Int]) -> Bool {
  seam.size == @height()
    and is_connected(seam, @width)
    and every y, x in seam { not @at(x, y).is_protected }
}

// The sum of a seam's details, in the rows from `start` up to `end`.
pub spec fn Picture.cost_in(self, seam: [Int], start: Int, end: Int) -> Int {
  claim 0 <= result <= max(end - start, 0) * max_detail
  decreases end - start

  if end <= start { return 0 }
  @cost_in(seam, start, end - 1) + @detail(seam.get(end - 1) else 0, end - 1)
}

pub spec fn Picture.cost(self, seam: [Int]) -> Int { @cost_in(seam, 0, seam.size) }

// It's cheaper than the other, or as cheap and in no row less far to the favored side.
pub spec fn Picture.prefers(self, seam: [Int], other: [Int], lean: Lean) -> Bool {
  @cost(seam) < @cost(other)
    or (@cost(seam) == @cost(other)
      and seam.size == other.size
      and every y, x in seam { leans(lean, x, other[y]) })
}

pub spec fn Picture.has_seam(self) -> Bool {
  any seam: List<Int> { @allows(seam) }
}

// Only one seam can be this, so it doesn't depend on how the work was shared out.
pub spec fn Picture.is_best(self, seam: [Int], lean: Lean) -> Bool {
  @allows(seam) and every other: List<Int> { not @allows(other) or @prefers(seam, other, lean) }
}

// It has the other's pixels and mask in the same order, less those of the seam.
pub spec fn Picture.is_without(self, was: Picture, seam: [Int]) -> Bool {
  @width == was.width - 1
    and @height() == was.height()
    and seam.size == @height()
    and every y, taken in seam {
      every x in 0..@width {
        before = was.at(x_before(x, taken), y)
        @at(x, y).color == before.color and @at(x, y).is_protected == before.is_protected
      }
    }
}

pub proof fn costs_add_up(picture: Picture, seam: [Int], start: Int, middle: Int, end: Int) {
  require start <= middle <= end
  claim picture.cost_in(seam, start, end)
    == picture.cost_in(seam, start, middle) + picture.cost_in(seam, middle, end)
}
