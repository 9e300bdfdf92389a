// One strip of a cost table. It owns its cells, so a thread can fill it while others read theirs.
import ./seams { blocked, path_cost }
import ./tiling { Parity, Span, Tiling }
import ./wallpaper { off_limits }

// `left` and `right` are the middles of the zigzag edges. Cells outside the picture are off limits,
// so nothing here has to know where the picture ends.
//
// Each stored row has a margin on both sides, for copies of the neighbors' nearest costs. There's
// also a row of zero costs above the picture.
pub type Strip {
  tiling: Tiling,
  parity: Parity,
  pub readonly left: Int,
  pub readonly right: Int,
  stride: Int,
  details: List<u16>,
  costs: List<u32>,
}

pub fn Strip.new(tiling: Tiling, number: Size, height: Size) -> Strip {
  left = first_edge(tiling) + number * tiling.pitch
  stride = tiling.pitch + 2 * (tiling.swing() + 1)
  var costs = List.filled((height + 1) * stride, blocked)
  costs[..stride].fill(0)
  Strip {
    tiling,
    parity: number % 2,
    left,
    right: left + tiling.pitch,
    stride,
    details: List.filled(costs.size, off_limits),
    costs,
  }
}

// The strips cover a column on each side of the picture too, since a seam's search looks at those.
fn first_edge(tiling: Tiling) -> Int { -1 - tiling.swing() }

pub fn count_for(tiling: Tiling, width: Int) -> Int {
  (width + 1 + tiling.swing() - first_edge(tiling)).ceil_div(tiling.pitch)
}

// Returns the columns that this strip holds in row y.
pub inline fn Strip.span(self, y: Int) -> Span {
  inset = @tiling.inset(@parity, y)
  Span { start: @left + inset, end: @right - inset }
}

inline fn Strip.slot(self, x: Int, y: Int) -> Int {
  (y + 1) * @stride + x - @left + @tiling.swing() + 1
}

pub inline fn Strip.cost(self, x: Int, y: Int) -> u32 { @costs[@slot(x, y)] }

// Takes this strip's part from a whole row of details.
pub fn Strip.load_details(edit self, y: Int, row: [u16]) {
  part = @span(y).within(Span { start: 0, end: row.size })
  if part.is_empty() { return }
  @details[@slot(part.start, y)..@slot(part.end, y)].copy_from(row[part.start..part.end])
}

// Puts this strip's part into a whole row of costs.
pub fn Strip.read_costs(self, y: Int, edit row: [u32]) {
  part = @span(y).within(Span { start: 0, end: row.size })
  if part.is_empty() { return }
  row[part.start..part.end].copy_from(@costs[@slot(part.start, y)..@slot(part.end, y)])
}

// Fills the widening and the narrowing trapezoid of one step.
pub simd fn Strip.fill(edit self, rows: Span, before: read Strip?, after: read Strip?) {
  for y in rows.start..rows.end {
    own = @span(y)
    if @tiling.is_widening(@parity, y) {
      if before is some(neighbor) { @copy_pair(neighbor, own.start - 1, y - 1) }
      if after is some(neighbor) { @copy_pair(neighbor, own.end - 1, y - 1) }
    }

    (at, count) = (@slot(own.start, y), own.end - own.start)
    above_at = at - @stride - 1
    @costs.edit_split(at, (edit earlier, edit later) => {
      fill_cells(
        earlier[above_at..above_at + count + 2],
        @details[at..at + count],
        edit later[..count],
      )
    })
  }
}

inline fn Strip.copy_pair(edit self, neighbor: Strip, x: Int, y: Int) {
  at = @slot(x, y)
  @costs[at] = neighbor.cost(x, y)
  @costs[at + 1] = neighbor.cost(x + 1, y)
}

const lanes = 8

// `above` begins one column to the left of the others.
inline fn fill_cells(above: [u32], details: [u16], edit costs: [u32]) {
  require details.size == costs.size, above.size == costs.size + 2

  if costs.size < lanes {
    for x in 0..costs.size {
      costs[x] = path_cost(details[x], above[x], above[x + 1], above[x + 2])
    }

    return
  }

  // The last block overlaps the one before it, which is faster than finishing cell by cell.
  last = costs.size - lanes
  for x in 0..last by lanes { fill_block(above, details, edit costs, x) }
  fill_block(above, details, edit costs, last)
}

inline fn fill_block(above: [u32], details: [u16], edit costs: [u32], x: Size) {
  require details.size == costs.size, above.size == costs.size + 2, x + lanes <= costs.size

  var block = [u32(0); lanes]
  for k in 0..lanes {
    block[k] = path_cost(details[x + k], above[x + k], above[x + k + 1], above[x + k + 2])
  }

  for k in 0..lanes { costs[x + k] = block[k] }
}
