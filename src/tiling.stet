// The shape of the trapezoids that a cost table is filled in.
//
// The table is cut into upright strips whose edges zigzag, one column for each row. So a strip is a
// stack of trapezoids, each one band of rows high, that widen and narrow in turn. While the even
// strips widen, the odd ones narrow.
//
//        even     odd    even
//      aaaaaaaaBBBBBBBBaaaaaaaa      With bands of two rows:
//       aaaaaaBBBBBBBBBBaaaaaa       step 0 fills the a's,
//      ccccccccBBBBBBBBcccccccc      step 1 the B's,
//     ccccccccccBBBBBBcccccccccc     step 2 the c's,
//      ccccccccDDDDDDDDcccccccc      and step 3 the D's.
//       ccccccDDDDDDDDDDcccccc
//
// A cell depends on the three above it. A widening trapezoid needs its neighbors' edges, which were
// filled one step earlier, and the narrowing one under it needs nothing from outside its strip. So
// in one step a thread fills both, and threads meet only once for each band.

// The columns from `start` up to `end`. It's empty unless `start < end`.
pub data Span { start: Int, end: Int }

pub const no_span = Span { start: 0, end: 0 }

pub inline fn Span.is_empty(self) -> Bool { @start >= @end }

pub inline fn Span.has(self, x: Int) -> Bool { @start <= x < @end }

pub inline fn Span.within(self, other: Span) -> Span {
  claim every x: Int { result.has(x) == (@has(x) and other.has(x)) }

  Span { start: max(@start, other.start), end: min(@end, other.end) }
}

// Returns the smallest span that covers both.
pub inline fn Span.joined(self, other: Span) -> Span {
  claim every x: Int {
    if @has(x) or other.has(x) { result.has(x) }
  }

  if @is_empty() { return other }
  if other.is_empty() { return self }
  Span { start: min(@start, other.start), end: max(@end, other.end) }
}

// Returns the cells of the next row that depend on these.
pub inline fn Span.spread(self) -> Span {
  claim every x: Int {
    if @has(x) { result.has(x - 1) and result.has(x) and result.has(x + 1) }
  }

  if @is_empty() { self } else { Span { start: @start - 1, end: @end + 1 } }
}

// Strips are numbered from the left, and this is the number's remainder by 2.
pub type Parity = Int where 0 <= it <= 1

pub type BandRows = Int where 2 <= it <= 256 and it.is_power_of_two()

// `pitch` is a new strip's width, halfway between its widest and its narrowest.
pub data Tiling { band_rows: BandRows, pitch: Int } where band_rows + 2 < pitch <= 4096

pub fn Tiling.for_width(width: Int) -> Tiling {
  require width >= 1

  // A narrow picture is one strip, with no room wasted.
  Tiling { band_rows: 32, pitch: min(width, 222) + 34 }
}

// How far an edge swings to each side of its middle.
pub inline fn Tiling.swing(self) -> Int { @band_rows / 2 }

// A strip can be squeezed until its narrowest row has two cells, which is all that a neighbor
// reads.
pub inline fn Tiling.least_pitch(self) -> Int { @band_rows + 2 }

// Returns row y's place among the two bands that a strip fills in one step.
pub inline fn Tiling.phase(self, parity: Parity, y: Int) -> Int {
  require -1 <= y <= 1 << 32
  claim 0 <= result < 2 * @band_rows

  (y + (3 - parity) * @band_rows) & (2 * @band_rows - 1)
}

pub inline fn Tiling.is_widening(self, parity: Parity, y: Int) -> Bool {
  require -1 <= y <= 1 << 32

  @phase(parity, y) < @band_rows
}

// Returns how far inside their middles both of a strip's edges are in row y.
pub inline fn Tiling.inset(self, parity: Parity, y: Int) -> Int {
  require -1 <= y <= 1 << 32
  claim -@swing() <= result <= @swing()

  phase = @phase(parity, y)
  if phase < @band_rows { @swing() - 1 - phase } else { phase - @band_rows - @swing() + 1 }
}

// Returns how many steps fill a table. The strips of parity `step % 2` work in each.
pub fn Tiling.step_count(self, height: Int) -> Int { height.ceil_div(@band_rows) + 1 }

// Returns the rows that a step fills.
pub fn Tiling.step_rows(self, step: Int, height: Int) -> Span {
  Span { start: (step - 1) * @band_rows, end: (step + 1) * @band_rows }.within(Span {
    start: 0,
    end: height,
  })
}
