// One strip of a cost table. It owns its cells, so a thread can fill it while others read theirs.
import parallel
import ./seams { Seam, blocked, path_cost }
import ./tiling { Parity, Span, Tiling, no_span }
import ./details { off_limits }

// Where a strip's cells are, in the picture and in memory. `left` and `right` are the middles of
// its zigzag edges.
//
// Each stored row has a margin on both sides, for copies of the neighbors' nearest costs. There's
// also a row of zero costs above the picture.
type Frame { tiling: Tiling, parity: Parity, left: Int, right: Int }

inline fn Frame.stride(self) -> Int { @tiling.pitch + 2 * (@tiling.swing() + 1) }

inline fn Frame.span(self, y: Int) -> Span {
  inset = @tiling.inset(@parity, y)
  Span { start: @left + inset, end: @right - inset }
}

// Returns the columns of its widest row.
inline fn Frame.extent(self) -> Span {
  Span { start: @left - @tiling.swing(), end: @right + @tiling.swing() }
}

inline fn Frame.offset(self, x: Int) -> Int { x - @left + @tiling.swing() + 1 }

inline fn Frame.slot(self, x: Int, y: Int) -> Int { (y + 1) * @stride() + @offset(x) }

// Cells outside the picture are off limits, so nothing here has to know where the picture ends.
pub type Strip {
  frame: Frame,
  details: List<u16>,
  costs: List<u32>,
  changed: List<Span>,          // The costs that its latest step changed, by the row's phase.
  all_changed: Span = no_span,  // Those spans, joined.
}

pub fn Strip.new(tiling: Tiling, number: Size, height: Size) -> Strip {
  left = first_edge(tiling) + number * tiling.pitch
  frame = Frame { tiling, parity: number % 2, left, right: left + tiling.pitch }
  var costs = List.filled((height + 1) * frame.stride(), blocked)
  costs[..frame.stride()].fill(0)
  Strip {
    frame,
    details: List.filled(costs.size, off_limits),
    costs,
    changed: List.filled(2 * tiling.band_rows, no_span),
  }
}

// The strips cover a column on each side of the picture too, since a seam's search looks at those.
fn first_edge(tiling: Tiling) -> Int { -1 - tiling.swing() }

pub fn count_for(tiling: Tiling, width: Int) -> Int {
  (width + 1 + tiling.swing() - first_edge(tiling)).ceil_div(tiling.pitch)
}

// Returns the columns that this strip holds in row y.
pub inline fn Strip.span(self, y: Int) -> Span { @frame.span(y) }

pub inline fn Strip.cost(self, x: Int, y: Int) -> u32 { @costs[@frame.slot(x, y)] }

// A seam's rows are too far apart in memory for the processor to foresee, so the loops that follow
// one ask for the cells that they're likely to need this many rows later.
pub const lookahead = 8

pub inline fn Strip.prefetch_cost(self, x: Int, y: Int) { @costs.prefetch(@frame.slot(x, y)) }

pub inline fn Strip.prefetch_detail(self, x: Int, y: Int) { @details.prefetch(@frame.slot(x, y)) }

// A cache line holds 32 details or 16 costs.
inline fn prefetch_cells(details: [u16], costs: [u32], start: Int, end: Int) {
  for at in start..end + 16 by 32 {
    details.prefetch(at)
    costs.prefetch(at)
    costs.prefetch(at + 16)
  }
}

// Gives a cell a new detail, unless it's off limits.
pub inline fn Strip.refresh_detail(edit self, x: Int, y: Int, detail: u16) {
  edit stored = @details[@frame.slot(x, y)]
  if stored != off_limits { stored = detail }
}

// Takes this strip's part from a whole row of details.
pub fn Strip.load_details(edit self, y: Int, row: [u16]) {
  part = @span(y).within(Span { start: 0, end: row.size })
  if part.is_empty() { return }
  @details[@frame.slot(part.start, y)..@frame.slot(part.end, y)].copy_from(
    row[part.start..part.end]
  )
}

// Puts this strip's part into a whole row of costs.
pub fn Strip.read_costs(self, y: Int, edit row: [u32]) {
  part = @span(y).within(Span { start: 0, end: row.size })
  if part.is_empty() { return }
  row[part.start..part.end].copy_from(@costs[@frame.slot(part.start, y)..@frame.slot(part.end, y)])
}

// Takes the cells that it has in common with a strip of an earlier layout.
pub fn Strip.copy_shared_cells(edit self, other: Strip, height: Size) {
  if @frame.extent().within(other.frame.extent()).is_empty() { return }
  for y in 0..height {
    part = @span(y).within(other.span(y))
    if part.is_empty() { continue }
    (to, from, count) =
      (@frame.slot(part.start, y), other.frame.slot(part.start, y), part.end - part.start)
    @details[to..to + count].copy_from(other.details[from..from + count])
    @costs[to..to + count].copy_from(other.costs[from..from + count])
  }
}

pub fn Strip.can_shrink(self) -> Bool { @frame.right - @frame.left > @frame.tiling.least_pitch() }

pub fn Strip.shrink(edit self) {
  require @can_shrink()

  @frame.right -= 1
}

// Moves all of its cells one column to the left, without touching them.
pub fn Strip.slide_left(edit self) {
  @frame.left -= 1
  @frame.right -= 1
}

const rows_per_pass = 128

// Moves the cells that are right of the seam one column to the left. A row's last cell comes from
// `next`, and without one the strip has to shrink afterward.
pub fn Strip.close_gap(edit self, seam: Seam, next: read Strip?) {
  frame = @frame
  stride = frame.stride()
  edit details = @details[stride..]
  edit costs = @costs[stride..]
  parallel.each_index(seam.size.ceil_div(rows_per_pass), pass => {
    edit pass_details = details.chunk_up_to(pass, rows_per_pass * stride)
    edit pass_costs = costs.chunk_up_to(pass, rows_per_pass * stride)
    for row, x in seam.chunk_up_to(pass, rows_per_pass) {
      y = pass * rows_per_pass + row
      own = frame.span(y)
      if x >= own.end { continue }
      gap = row * stride + frame.offset(max(x, own.start))
      last = row * stride + frame.offset(own.end - 1)
      prefetch_cells(pass_details, pass_costs, gap + lookahead * stride, last + lookahead * stride)
      pass_details.copy_items(gap + 1, gap, last - gap)
      pass_costs.copy_items(gap + 1, gap, last - gap)
      if next is some(neighbor) {
        neighbor.prefetch_detail(own.end, y + lookahead)
        neighbor.prefetch_cost(own.end, y + lookahead)
        pass_details[last] = neighbor.details[neighbor.frame.slot(own.end, y)]
        pass_costs[last] = neighbor.cost(own.end, y)
      }
    }
  })
}

inline fn Strip.changed_in(self, y: Int) -> Span { @changed[@frame.tiling.phase(@frame.parity, y)] }

// Returns false if no cell of a step can change. `stale` covers the step's stale cells.
pub fn Strip.is_affected(
  self,
  rows: Span,
  stale: Span,
  before: read Strip?,
  after: read Strip?,
) -> Bool {
  [
    stale,
    @changed_in(rows.start - 1),
    (before?.all_changed else no_span).spread(),
    (after?.all_changed else no_span).spread(),
  ].any(span => not span.within(@frame.extent()).is_empty())
}

// Takes a step in which nothing changes.
pub fn Strip.rest(edit self) {
  if not @all_changed.is_empty() { @changed.fill(no_span) }
  @all_changed = no_span
}

// Brings the widening and the narrowing trapezoid of one step up to date. It recomputes each row's
// `stale` cells, and those under a cost that changed.
pub simd fn Strip.fill(
  edit self,
  rows: Span,
  stale: [Span],
  before: read Strip?,
  after: read Strip?,
) {
  frame = @frame
  var changed = @changed_in(rows.start - 1), all_changed = no_span
  for y in rows.start..rows.end {
    own = frame.span(y)
    var todo = changed.spread().within(own).joined(stale[y].within(own))
    if frame.tiling.is_widening(frame.parity, y) {
      if before is some(neighbor) {
        todo = todo.joined(neighbor.changed_in(y - 1).spread().within(own))
      }

      if after is some(neighbor) {
        todo = todo.joined(neighbor.changed_in(y - 1).spread().within(own))
      }

      if not todo.is_empty() {
        if todo.start < own.start + 2 and before is some(neighbor) {
          @copy_pair(neighbor, own.start - 1, y - 1)
        }

        if todo.end > own.end - 2 and after is some(neighbor) {
          @copy_pair(neighbor, own.end - 1, y - 1)
        }
      }
    }

    changed = if todo.is_empty() { no_span } else { @fill_row(y, todo) }
    @changed[frame.tiling.phase(frame.parity, y)] = changed
    all_changed = all_changed.joined(changed)
  }

  @all_changed = all_changed
}

inline fn Strip.copy_pair(edit self, neighbor: Strip, x: Int, y: Int) {
  at = @frame.slot(x, y)
  @costs[at] = neighbor.cost(x, y)
  @costs[at + 1] = neighbor.cost(x + 1, y)
}

// Recomputes some cells of a row, and returns the span from the first that changed to the last.
inline fn Strip.fill_row(edit self, y: Int, todo: Span) -> Span {
  (at, count) = (@frame.slot(todo.start, y), todo.end - todo.start)
  later_at = at + lookahead * @frame.stride()
  prefetch_cells(@details, @costs, later_at - lookahead, later_at + count + lookahead)
  above_at = at - @frame.stride() - 1
  details = @details[at..at + count]
  @costs.edit_split(at, (edit earlier, edit later) => {
    above = earlier[above_at..above_at + count + 2]
    edit costs = later[..count]

    // Only the ends are compared, so the cells between them need no test.
    var start = 0, end = count
    while start < end and costs[start] == cost_at(above, details, start) { start += 1 }
    while start < end and costs[end - 1] == cost_at(above, details, end - 1) { end -= 1 }
    fill_cells(above[start..end + 2], details[start..end], edit costs[start..end])
    Span { start: todo.start + start, end: todo.start + end }
  })
}

const lanes = 8

// Here and below, `above` begins one column to the left of the other rows.
inline fn cost_at(above: [u32], details: [u16], x: Int) -> u32 {
  require 0 <= x < details.size, above.size == details.size + 2

  path_cost(details[x], above[x], above[x + 1], above[x + 2])
}

inline fn fill_cells(above: [u32], details: [u16], edit costs: [u32]) {
  require details.size == costs.size, above.size == costs.size + 2

  if costs.size < lanes {
    for x in 0..costs.size { costs[x] = cost_at(above, details, x) }
    return
  }

  // The last block overlaps the one before it, which is faster than finishing cell by cell.
  last = costs.size - lanes
  for x in 0..last by lanes { fill_block(above, details, edit costs, x) }
  fill_block(above, details, edit costs, last)
}

inline fn fill_block(above: [u32], details: [u16], edit costs: [u32], x: Size) {
  require details.size == costs.size, above.size == costs.size + 2, x + lanes <= costs.size

  var block = [u32(0); lanes]
  for k in 0..lanes { block[k] = cost_at(above, details, x + k) }
  for k in 0..lanes { costs[x + k] = block[k] }
}
