// Fills a new cost table in interlocking trapezoids. Each strip of it owns the row that it has got
// to, so a thread can fill it while others read theirs.
import ./band { Band, are_like }
import ./columns { band_rows }
import ./dimensions { max_side }
import ./model/grid { Grid }
import ./seams { blocked }
import ./tiling {
  Pitch, Slope, Span, band_for, cell_is_filled_once, inset, strip_at, strip_count, strip_row, swing,
}
import ./window { Window, fill_row, max_columns }

part proofs/strip

// Its rows start at its `origin`. `set_costs` reads 16 more.
type Row = [u32; max_columns + 16]

type StripNumber = Int where 0 <= it <= max_side

type Strip {
  number: StripNumber,
  pitch: Pitch,
  width: Size,     // The picture's.
  band: Size = 0,  // The next one that it fills.
  costs: Row,
  window: Window = Window.new(),

  // The two outer costs on each side, above each row of its latest narrowing trapezoid.
  edges: [[u32; 4]; band_rows] = [[blocked; 4]; band_rows],

  // The last row of its latest widening trapezoid.
  widest: Row = [blocked; max_columns + 16],

  truth: ProofOnly<Grid>,
}
  claim @truth.width() == @width

  // Cells outside the picture stay blocked.
  claim every i in 0..@pitch + 2 * swing + 2 {
    0 <= origin_of(@number, @pitch) + i < @width or @costs[i] == blocked
  }

// The grid is what these bands make, one below the other, with costs of 0 above them.
pub spec fn is_stack(truth: Grid, bands: [Band]) -> Bool {
  (every cost in truth.entry { cost == 0 })
    and every number, band in bands { band.grid().has_rows_of(truth, number * band_rows) }
}

// Gives every band but the first its costs, and returns those of the last band's last row.
pub fn fill(edit bands: [Band], width: Size, pitch: Pitch, truth: ProofOnly<Grid>) -> List<u32> {
  proved require is_stack(truth, bands), truth.width() == width
  proved require bands.is_empty() or truth.has_row(0, bands[0].grid().entry)
  claim are_like(bands, old bands)

  // They're the costs of the cheapest paths, at any pitch.
  claim every number, band in bands { truth.has_row(number * band_rows, band.grid().entry) }
  claim truth.has_row(bands.size * band_rows, result)

  // The even and the odd strips are in lists of their own, since each step edits one and reads the
  // other.
  var working = strips_from(0, width, pitch, truth), resting = strips_from(1, width, pitch, truth)
  var last_row = List.filled(width, u32(0))
  for step in 0..bands.size + 1 {
    invariant last_row.size == width and is_stack(truth, bands) and are_like(bands, old bands)
    invariant is_turn(working, resting, step, bands.size, pitch, truth)
    invariant every number in 0..max(step, 1) {
      every x in 0..width { is_set(bands, last_row, truth, number, x) }
    }

    invariant if 0 < step <= bands.size {
      every own in resting { own.has_set(bands, last_row, step, swing) }
    }

    fill_step(edit working, resting, bands, step, proof_only(pitch), truth)
    hand_over(working, step, edit bands, edit last_row, truth)
    prove every x in 0..width { is_set(bands, last_row, truth, step, x) } by {
      if step > 0 { strips_cover(working, resting, step, pitch, truth, x) }
    }

    swap(edit working, edit resting)
  }

  prove every number in 0..bands.size {
    every x in 0..width { is_set(bands, last_row, truth, number, x) }
  }

  prove every x in 0..width { is_set(bands, last_row, truth, bands.size, x) }
  last_row
}

// Returns every other strip of a table, with costs of 0.
fn strips_from(first: Size, width: Size, pitch: Pitch, truth: ProofOnly<Grid>) -> List<Strip> {
  proved require first <= 1, truth.width() == width, is_stack(truth, [])
  claim are_strips(result, first, pitch, truth), every own in result { own.has_done(-1, 0) }

  count = (strip_count(width, pitch) - first + 1) / 2
  List.filled_by(count, k => {
    number = 2 * k + first
    Strip { number, pitch, width, costs: first_row(origin_of(number, pitch), width), truth }
  })
}

// Returns the column that's just left of a strip's widest row.
inline fn origin_of(number: StripNumber, pitch: Pitch) -> Int { number * pitch - 2 * swing - 1 }

fn first_row(origin: Int, width: Size) -> Row {
  claim every i in 0..max_columns {
    result[i] == if 0 <= origin + i < width { 0 } else { blocked }
  }

  var costs = [blocked; max_columns + 16]
  costs[max(-origin, 0)..min(width - origin, max_columns)].fill(0)
  costs
}

// Has the working strips take a step, on all cores.
fn fill_step(
  edit working: [Strip],
  resting: [Strip],
  bands: [Band],
  step: Size,
  pitch: ProofOnly<Pitch>,
  truth: ProofOnly<Grid>,
) {
  proved require step <= bands.size, is_stack(truth, bands)
  proved require is_turn(working, resting, step, bands.size, pitch, truth)
  claim is_turn(resting, working, step + 1, bands.size, pitch, truth)

  parity = step % 2
  working.parallel_each((k, edit own) => {
    own.take_step(bands, step, resting.get(k + parity - 1), resting.get(k + parity))
  })
}

// Fills a widening trapezoid, and the narrowing one below it.
fn Strip.take_step(edit self, bands: [Band], step: Size, before: read Strip?, after: read Strip?) {
  proved require step <= bands.size, is_stack(@truth, bands), @has_done(step - 2, bands.size)
  proved require step == 0 or @is_between(before, after)
  claim @has_done(step, bands.size)

  if band_for(step, :widening, bands.size) is some(number) {
    @fill(bands[number], :widening, before, after)
    @widest = @costs
  }

  if band_for(step, :narrowing, bands.size) is some(number) {
    @fill(bands[number], :narrowing, before, after)
  }
}

// Passes the last rows of a step's trapezoids to the bands below them.
fn hand_over(
  strips: [Strip],
  step: Size,
  edit bands: [Band],
  edit last_row: [u32],
  truth: ProofOnly<Grid>,
) {
  proved require step <= bands.size, is_stack(truth, bands), last_row.size == truth.width()
  proved require every own in strips { own.truth == truth and own.has_done(step, bands.size) }
  claim stays_set(bands, last_row, old bands, old last_row, truth)
  claim every own in strips { own.has_handed_over(bands, last_row, step) }

  for k, own in strips {
    invariant stays_set(bands, last_row, old bands, old last_row, truth)
    invariant every done in strips[..k] { done.has_handed_over(bands, last_row, step) }

    if step > 0 {
      own.set_row(own.widest, -swing, step, edit bands, edit last_row)
    }

    if step < bands.size {
      own.set_row(own.costs, swing, step + 1, edit bands, edit last_row)
    }
  }
}

// Sets its part of the row above band `number`. After the last band, that's `last_row`.
fn Strip.set_row(
  self,
  row: Row,
  inside: Int,
  number: Size,
  edit bands: [Band],
  edit last_row: [u32],
) {
  proved require number <= bands.size, is_stack(@truth, bands), last_row.size == @width
  proved require @holds(row, number * band_rows, inside)
  claim stays_set(bands, last_row, old bands, old last_row, @truth)
  claim @has_set(bands, last_row, number, inside)

  span = @span(inside)
  if span.is_empty() { return }
  costs = row[span.start - @origin()..]
  prove every x in span.start..span.end {
    costs[x - span.start] == @truth.cost(number * band_rows, x)
  }

  if edit bands.get(number) is some(band) {
    _ = band.set_costs(span, costs)
  } else {
    last_row[span.start..span.end].copy_from(costs[..span.end - span.start])
  }
}

inline fn Strip.origin(self) -> Int { origin_of(@number, @pitch) }

// Returns the picture's columns that a row with this inset has.
inline fn Strip.span(self, inside: Int) -> Span {
  claim result.start == max(@origin() + swing + 1 + inside, 0)
  claim result.end == min(@origin() + swing + 1 + @pitch - inside, @width)

  strip_row(@number, @pitch, inside).within(Span { start: 0, end: @width })
}

// Fills one trapezoid.
simd fn Strip.fill(edit self, band: Band, slope: Slope, before: read Strip?, after: read Strip?) {
  proved require band.grid().has_rows_of(@truth, @top())
  proved require @holds(@costs, @top(), if slope is :widening { swing } else { -swing })
  proved require slope is :narrowing or @is_between(before, after)
  claim @band == old @band + 1, @holds(@costs, @top(), inset(slope, band_rows - 1))
  claim slope is :widening or @has_edges(old @top(), band_rows)

  shown = @span(-swing)
  band.show(shown, edit @window)
  @window.unpack()
  prove every row in 0..band_rows {
    every x in shown.start..shown.end {
      @window.details[row][x - shown.start] == @truth.detail(@top() + row + 1, x)
    }
  } by {
    prove @window.grid().detail(row + 1, x - shown.start) == band.grid().detail(row + 1, x)
  }

  for row in 0..band_rows {
    // It has the costs above the row, between the edges that it had there.
    invariant @holds(
      @costs,
      @top() + row,
      if slope is :widening { swing - row } else { row - swing },
    )

    if slope is :narrowing { @save_edges(row) } else { @read_edges(row, before, after) }
    @fill_row(row, inset(slope, row), shown.start)
  }

  @band += 1
}

// Returns where the two costs above each end of a row are.
inline fn Strip.ends(self, slope: Slope, row: Int) -> (Int, Int) {
  (swing + inset(slope, row), swing + @pitch - inset(slope, row))
}

inline fn Strip.save_edges(edit self, row: Int) {
  proved require @has_edges(@top(), row), @holds(@costs, @top() + row, row - swing)
  claim @has_edges(@top(), row + 1)

  (left, right) = @ends(:narrowing, row)
  @edges[row] = [@costs[left], @costs[left + 1], @costs[right], @costs[right + 1]]
}

inline fn Strip.read_edges(edit self, row: Int, before: read Strip?, after: read Strip?) {
  proved require @holds(@costs, @top() + row, swing - row), @is_between(before, after)
  claim @holds(@costs, @top() + row, swing - row - 2)

  (left, right) = @ends(:widening, row)
  from_left = if before is some(other) { other.edges[row] } else { [blocked; 4] }
  from_right = if after is some(other) { other.edges[row] } else { [blocked; 4] }

  (@costs[left], @costs[left + 1]) = (from_left[2], from_left[3])
  (@costs[right], @costs[right + 1]) = (from_right[0], from_right[1])
}

// Moves its costs on to a row of its window, whose columns begin at `first`.
inline fn Strip.fill_row(edit self, row: Int, inside: Int, first: Int) {
  proved require 0 <= row < band_rows, -swing <= inside <= swing
  proved require every i in 0..@window.size {
    @window.details[row][i] == @truth.detail(@top() + row + 1, first + i)
  }

  // Each cell is filled after the three that it reads.
  proved require @holds(@costs, @top() + row, inside - 1)
  claim @holds(@costs, @top() + row + 1, inside)

  span = @span(inside)
  if span.is_empty() { return }
  (start, end) = (span.start - @origin(), span.end - @origin())
  var above = [u32(0); max_columns]
  above[..end - start + 2].copy_from(@costs[start - 1..end + 1])
  details = @window.details_in(row)[span.start - first..span.end - first]

  fill_row(above[..end - start + 2], details, edit @costs[start..end])
}
