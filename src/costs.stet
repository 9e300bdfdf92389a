// A cost table for half of a picture: the cost of the cheapest path from its outer edge to each
// pixel. The lower half is upside down, so that the same code serves both.
import ./band { Band }
import ./columns { Column, band_rows, blank_column }
import ./seams { Lean }
import ./strip
import ./tiling { Pitch, Span, no_span }
import ./window { Window, max_columns }

pub type CostTable {
  window: Window = Window.new(),
  pub readonly bands: List<Band>,   // From the outer edge to the middle.
  pub readonly seam: List<Column>,  // The latest seam's x, in each lane of each band.

  // The costs in its last row that were computed last. That's all of them at first.
  pub readonly fresh: List<u32>,
  pub readonly fresh_start: Int = 0,
}

pub fn CostTable.new(take bands: List<Band>, width: Size, pitch: Pitch) -> CostTable {
  fresh = strip.fill(edit bands, width, pitch)
  CostTable { seam: List.filled(bands.size, blank_column), bands, fresh }
}

// Takes out the cheapest path to column x of its last row, and updates the costs. The seam goes on
// at `beyond` in the other half.
pub fn CostTable.take_seam(edit self, x: Int, beyond: Int, lean: Lean) {
  if @bands.is_empty() { return @fresh.clear() }
  @trace(x, beyond, lean)
  @bands[0].remove(@seam[0])
  var changed = no_span
  for number in 0..@bands.size {
    if edit @bands.get(number + 1) is some(next) { next.remove(@seam[number + 1]) }

    // Only the cells near the seam have a new detail, or other cells above them than they had.
    first = Int(@seam[number][1])
    stale = Span { start: first - 2, end: first + 2 }.spread(band_rows - 1)
    changed = @refill(number, stale.joined(changed.spread(band_rows)))
  }
}

inline fn CostTable.trace(edit self, last_x: Int, beyond: Int, lean: Lean) {
  var x = last_x, next_x = u32(beyond)
  for number, band in reverse @bands {
    edit path = @seam[number]
    near =
      Span { start: x, end: x + 1 }.spread(band_rows).within(Span { start: 0, end: band.width })
    band.show(near, edit @window)
    @window.trace(x - near.start, lean, near.start, edit path)
    path[band_rows + 1] = next_x
    band.straighten(edit path)
    (x, next_x) = (path[0], path[1])
  }
}

// Recomputes some costs of a band's last row, and returns those that changed for the next band.
inline fn CostTable.refill(edit self, number: Int, affected: Span) -> Span {
  all = Span { start: 0, end: @bands[number].width }
  todo = affected.within(all)
  is_last = number == @bands.size - 1
  @fresh_start = todo.start
  @fresh.clear()
  var changed = no_span
  for start in todo.start..todo.end by max_columns - 2 * band_rows {
    part = Span { start, end: min(start + max_columns - 2 * band_rows, todo.end) }
    shown = part.spread(band_rows).within(all)
    @bands[number].show(shown, edit @window)
    @window.sweep()
    costs = @window.exit[start - shown.start..]
    if is_last {
      @fresh.extend(costs[..part.end - start])
    } else {
      changed = changed.joined(@bands[number + 1].set_costs(part, costs))
    }
  }

  changed
}

pub fn CostTable.forget_origins(edit self) {
  for edit band in @bands { band.forget_origins() }
}
