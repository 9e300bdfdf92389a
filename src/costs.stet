// A cost table for half of a picture: the cost of the cheapest path from its outer edge to each
// pixel. The lower half is upside down, so that the same code serves both.
import ./band {
  Band, are_like, details_are_of_cells, grid_follows, lost_cells_move, like_bands_lose_alike,
  sound_details_fit,
}
import ./columns { Column, band_rows, blank_column }
import ./details { max_detail }
import ./model/grid { Grid, costs_stay, may_change, part_traces_whole, parts_agree, rows_agree }
import ./model/halves { Half }
import ./model/paths { is_start }
import ./model/picture { Cell, closed_cell, no_cell }
import ./seams { Lean, blocked, is_seam, x_before }
import ./strip { is_stack }
import ./tiling { Pitch, Span, no_span }
import ./window { Window, max_columns }

part proofs/costs

pub type CostTable {
  window: Window = Window.new(),
  pub readonly bands: List<Band>,   // From the outer edge to the middle.
  pub readonly seam: List<Column>,  // The latest seam's x, in each lane of each band.

  // The costs in its last row that were computed last. That's all of them at first.
  pub readonly fresh: List<u32>,
  pub readonly fresh_start: Int = 0,

  work: Int = 0,  // Roughly how long its recent seams took, in columns swept.
}

// What a seam takes in each band, apart from its sweeps.
const work_per_band = 150

pub fn CostTable.new(take bands: List<Band>, width: Size, pitch: Pitch) -> CostTable {
  proved require are_bands(bands, width)
  proved require every band in bands {
    every cost in band.grid().entry { cost == 0 }
  }

  claim are_like(result.bands, old bands),
    result.fresh_start == 0,
    result.ends_in(width, result.fresh)
  claim result.is_exact(width),
    result.bands.size == old bands.size,
    rows_of(result.bands) == rows_of(old bands)

  spec truth = stacked(bands, width)
  fresh = strip.fill(edit bands, width, pitch, proof_only(truth))
  proof stack_is_chained(truth, bands, fresh)
  CostTable { seam: List.filled(bands.size, blank_column), bands, fresh }
}

// Takes out the cheapest path to column x of its last row, and updates the costs. The seam goes on
// at `beyond` in the other half.
pub fn CostTable.take_seam(edit self, width: Size, x: Int, beyond: Int, lean: Lean) {
  require 0 <= x < width, 0 <= beyond < width, -1 <= beyond - x <= 1
  proved require @is_exact(width)
  claim @has_taken(old self, width, x, beyond, lean)

  if @bands.is_empty() { return @fresh.clear() }
  @trace(width, x, beyond, lean)
  proof bands_trace_table(self, width, lean)
  @remove_seam(width)
}

// Removes the seam that was traced, and recomputes the costs that it affects.
inline fn CostTable.remove_seam(edit self, width: Size) {
  proved require @bands.size > 0, @is_exact(width), is_joined(@seam, 0, width)
  claim @is_exact(width - 1), @bands.size == old @bands.size
  claim every number, band in @bands { band.has_lost((old @bands)[number], @seam[number]) }
  claim @has_fresh(old @bands, width - 1, @seam[@seam.size - 1][band_rows])

  spec were = @bands
  @bands[0].remove(@seam[0])
  proof removal_begins(@bands, were, @seam, width)
  var changed = no_span
  for number in 0..@bands.size {
    // The bands above are up to date, and this one is but for its last row.
    invariant is_removing(@bands, were, @seam, width, number, changed)
    invariant number < @bands.size or @has_fresh(were, width - 1, @seam[@seam.size - 1][band_rows])

    affected = affected_by(@seam[number], changed)
    @work += work_per_band + affected.end - affected.start
    var later = @lookahead(number, affected)
    @bands[later.band].prefetch_pixels(@seam[later.band])
    spec (before, changed_above) = (@bands, changed)
    proof others_stay(before, were, @seam, width, number, changed, affected)
    if edit @bands.get(number + 1) is some(next) { next.remove(@seam[number + 1]) }
    spec removed = @bands
    changed = @refill(number, affected, edit later)
    proof removal_goes_on(
      @bands, removed, before, were, @seam, width, number, changed_above, affected, changed,
    )
  }
}

// Returns the columns of a band's last row whose costs may change, given its part of the seam and
// the costs above it that changed.
inline fn affected_by(seam: Column, changed: Span) -> Span {
  claim every x: Int { result.has(x) or not may_change(seam, changed, band_rows, x) }

  // Only the cells near the seam have a new detail, or other cells above them than they had.
  first = Int(seam[1])
  stale = Span { start: first - 2, end: first + 2 }.spread(band_rows - 1)
  stale.joined(changed.spread(band_rows))
}

// Each seam is somewhere new, so most of what it reads has left the cache. Its bands are too far
// apart in memory for the processor to foresee, and so it's told what they'll probably need.
//
// It can wait for only about 16 cache lines at once. So a band's places are asked for in parts,
// between the stages of the work on an earlier band.
type Lookahead { band: Int, places: Span, asked_to: Int }

inline fn CostTable.lookahead(self, number: Int, affected: Span) -> Lookahead {
  band = min(number + 2, @bands.size - 1)
  drift = (Int(@seam[band][1]) - @seam[number][1]) / 2
  likely = Span { start: affected.start + min(drift, 0), end: affected.end + max(drift, 0) }
  places = @bands[band].places_of(likely.spread(band_rows + 8))
  Lookahead { band, places, asked_to: places.start }
}

inline fn Lookahead.ask_for_quarter(edit self, bands: [Band]) {
  end = min(@asked_to + (@places.end - @places.start + 3) / 4, @places.end)
  bands[@band].prefetch_details(Span { start: @asked_to, end })
  @asked_to = end
}

// How far a seam is likely to have strayed three bands later, with the columns that it reads there.
const likely_reach = 36

inline fn CostTable.trace(edit self, width: Size, last_x: Int, beyond: Int, lean: Lean) {
  proved require @is_exact(width),
    0 <= last_x < width,
    0 <= beyond < width,
    -1 <= beyond - last_x <= 1
  claim @seam.size == @bands.size, is_joined(@seam, 0, width)
  claim @seam.is_empty() or @seam[@seam.size - 1][band_rows] == last_x
  claim @goes_on_at(beyond)
  claim every number, band in @bands { follows_costs(band, @seam[number], lean) }

  var x = last_x, next_x = u32(beyond)
  for number, band in reverse @bands {
    invariant @seam.size == @bands.size and is_joined(@seam, number, width)
    invariant number > 0 or @goes_on_at(beyond)
    invariant number == @bands.size or @seam[@seam.size - 1][band_rows + 1] == beyond
    invariant if number == @bands.size {
      x == last_x and next_x == beyond
    } else {
      x == @seam[number][0]
        and next_x == @seam[number][1]
        and @seam[@seam.size - 1][band_rows] == last_x
    }

    if @bands.get(number - 5) is some(later) { later.prefetch_chunks(x) }
    if @bands.get(number - 3) is some(later) {
      places = later.places_of(Span { start: x - likely_reach, end: x + likely_reach })
      later.prefetch_details(places)
      later.prefetch_costs(places)
    }

    edit path = @seam[number]
    trace_band(band, x, next_x, lean, edit @window, edit path)
    (x, next_x) = (path[0], path[1])
  }
}

// Follows the cheapest path up from x in a band's last row. The seam goes on below that at
// `next_x`.
inline fn trace_band(
  band: Band,
  x: Int,
  next_x: u32,
  lean: Lean,
  edit window: Window,
  edit path: Column,
) {
  proved require band.is_sound(), 0 <= band.first_lane <= band_rows
  proved require 0 <= x < band.width(), next_x < band.width(), -1 <= next_x - x <= 1
  claim path[band_rows] == x, path[band_rows + 1] == next_x, is_seam(path, band.width())
  claim follows_costs(band, path, lean),
    every k in 0..band.first_lane { path[k] == path[band.first_lane] }

  near =
    Span { start: x, end: x + 1 }.spread(band_rows).within(Span { start: 0, end: band.width() })
  band.show(near, edit window)
  spec grid = window.grid()
  proof sound_details_fit(band)
  window.trace(x - near.start, lean, near.start, edit path)
  proof part_traces_whole(grid, band.grid(), near.start, path, lean)
  path[band_rows + 1] = next_x
  band.straighten(edit path)
}

// Recomputes some costs of a band's last row, and returns those that changed for the next band.
inline fn CostTable.refill(edit self, number: Int, affected: Span, edit later: Lookahead) -> Span {
  proved require 0 <= number < @bands.size, @bands[number].is_sound()
  proved require number + 1 == @bands.size or @bands[number + 1].width() == @bands[number].width()
  claim is_refilled(@bands, old @bands, number, affected, result)
  claim number + 1 < @bands.size or @is_fresh(affected)

  all = Span { start: 0, end: @bands[number].width() }
  todo = affected.within(all)
  is_last = number == @bands.size - 1
  @fresh_start = todo.start
  @fresh.clear()
  var changed = no_span, start = todo.start
  while start < todo.end {
    invariant todo.start <= start <= max(todo.start, todo.end)
    invariant is_refilled(
      @bands,
      old @bands,
      number,
      Span { start: todo.start, end: start },
      changed,
    )
    invariant not is_last
      or (@fresh.size == start - todo.start and @is_fresh(Span { start: todo.start, end: start }))

    part = Span { start, end: min(start + max_columns - 2 * band_rows, todo.end) }
    first = sweep(@bands, number, part, edit @window, edit later)
    costs = @window.exit[first..]
    if is_last {
      @fresh.extend(costs[..part.end - start])
    } else {
      changed = changed.joined(@bands[number + 1].set_costs(part, costs))
    }

    start = part.end
  }

  @bands[later.band].prefetch_costs(later.places)
  changed
}

// Computes part of a band's last row, and returns where that begins in the window's `exit`.
inline fn sweep(
  bands: [Band],
  number: Int,
  part: Span,
  edit window: Window,
  edit later: Lookahead,
) -> Int {
  proved require 0 <= number < bands.size,
    bands[number].is_sound(),
    0 <= part.start < part.end <= bands[number].width()
  claim 0 <= result and result + part.end - part.start <= max_columns
  claim every x in part.start..part.end {
    window.exit[result + x - part.start] == bands[number].grid().cost(band_rows, x)
  }

  band = bands[number]
  shown = part.spread(band_rows).within(Span { start: 0, end: band.width() })
  later.ask_for_quarter(bands)
  band.show(shown, edit window)
  spec grid = window.grid()
  proof sound_details_fit(band)
  later.ask_for_quarter(bands)
  window.deal()
  later.ask_for_quarter(bands)
  window.sweep()
  later.ask_for_quarter(bands)
  prove every x in part.start..part.end {
    window.exit[x - shown.start] == band.grid().cost(band_rows, x)
  } by {
    parts_agree(grid, band.grid(), shown.start, band_rows, x - shown.start)
  }

  part.start - shown.start
}

// Returns its work since the last call.
pub fn CostTable.take_work(edit self) -> Int { replace(edit @work, 0) }

// Moves its last band to the other half, whose last row has these costs.
pub fn CostTable.give_band(edit self, edit other: CostTable, other_row: [u32]) {
  require @bands.size > 1, other.bands.size > 0
  spec width = other_row.size
  proved require @is_exact(width), other.is_exact(width), other.ends_in(width, other_row)
  claim @is_exact(width), @fresh_start == 0, @ends_in(width, @fresh), @bands.size > 0
  claim other.is_exact(width),
    other.fresh_start == 0,
    other.ends_in(width, other.fresh),
    other.bands.size > 0
  claim rows_of(@bands) == rows_of(old @bands) - band_rows,
    rows_of(other.bands) == rows_of(old other.bands) + band_rows
  claim have_same_cells(@bands, old @bands, width, rows_of(@bands))
  claim have_same_cells(other.bands, old other.bands, width, rows_of(old other.bands))
  claim every row in rows_of(old other.bands) + 1..=rows_of(other.bands) {
    every x in 0..width {
      cell_in(other.bands, row, x)
        == cell_in(old @bands, rows_of(@bands) + rows_of(other.bands) + 1 - row, x).flipped()
    }
  }

  other.add_band(@take_band(), other_row)
}

// Gives up its last band. The row before that becomes its last, and is all `fresh`.
fn CostTable.take_band(edit self) -> Band {
  require @bands.size > 1
  proved require @is_exact(@bands[0].width())
  claim @bands == (old @bands)[..old @bands.size - 1], result == (old @bands)[@bands.size]
  claim @is_exact(result.width()), @fresh_start == 0, @ends_in(result.width(), @fresh)

  band = @bands.remove(@bands.size - 1)
  @seam.truncate(@bands.size)
  (@fresh, @fresh_start) = (band.all_costs(), 0)
  band
}

// Adds the band that the other half gave up, below `last_row`. The new last row is all `fresh`.
fn CostTable.add_band(edit self, take band: Band, last_row: [u32]) {
  proved require @is_exact(band.width()), @ends_in(band.width(), last_row), band.is_sound()
  proved require @bands.size > 0
  claim @fresh_start == 0, @ends_in(old band.width(), @fresh)
  claim have_same_cells(@bands, old @bands, old band.width(), rows_of(old @bands))
  claim every row in 1..=band_rows {
    every x in 0..old band.width() {
      cell_in(@bands, rows_of(old @bands) + row, x) == (old band).cell(15 - row, x).flipped()
    }
  }

  claim @is_exact(old band.width()),
    @bands.size == old @bands.size + 1,
    rows_of(@bands) == rows_of(old @bands) + band_rows

  all = Span { start: 0, end: band.width() }
  band.flip()
  _ = band.set_costs(all, last_row.list() + [u32(0); 16])
  @bands.push(band)
  prove are_chained(@bands, @bands.size, all.end)
  @seam.push(blank_column)
  var nothing = Lookahead { band: 0, places: no_span, asked_to: 0 }
  _ = @refill(@bands.size - 1, all, edit nothing)
}

pub fn CostTable.forget_seams(edit self) {
  claim are_like(@bands, old @bands),
    every number, band in @bands { band.grid() == (old @bands)[number].grid() }
  claim every width: Int {
    if (old self).is_exact(width) { @is_exact(width) }
  }

  for edit band in @bands { band.forget_seams() }
}
