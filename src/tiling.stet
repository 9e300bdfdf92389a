// The shape of the trapezoids that a cost table is filled in.
//
// The table is cut into upright strips whose edges zigzag, one column for each row. So a strip is a
// stack of trapezoids, each one band of rows high, that widen and narrow in turn. While the even
// strips widen, the odd ones narrow.
//
//        even     odd    even
//      aaaaaaaaBBBBBBBBaaaaaaaa      With bands of two rows:
//       aaaaaaBBBBBBBBBBaaaaaa       step 0 fills the a's,
//      ccccccccBBBBBBBBcccccccc      step 1 the B's,
//     ccccccccccBBBBBBcccccccccc     step 2 the c's,
//      ccccccccDDDDDDDDcccccccc      and step 3 the D's.
//       ccccccDDDDDDDDDDcccccc
//
// A cell depends on the three above it. A widening trapezoid needs its neighbors' edges, which were
// filled one step earlier, and the narrowing one under it needs nothing from outside its strip. So
// in one step a thread fills both, and threads meet only once for each band.
import ./columns { band_rows }
import ./window { max_columns }

// The columns from `start` up to `end`. It's empty unless `start < end`.
pub data Span { start: Int, end: Int }

pub const no_span = Span { start: 0, end: 0 }

pub inline fn Span.is_empty(self) -> Bool { @start >= @end }

pub spec fn Span.has(self, x: Int) -> Bool { @start <= x < @end }

pub inline fn Span.within(self, other: Span) -> Span {
  claim every x: Int { result.has(x) == (@has(x) and other.has(x)) }

  Span { start: max(@start, other.start), end: min(@end, other.end) }
}

// Returns the smallest span that covers both.
pub inline fn Span.joined(self, other: Span) -> Span {
  claim every x: Int {
    if @has(x) or other.has(x) { result.has(x) }
  }

  if @is_empty() { return other }
  if other.is_empty() { return self }
  Span { start: min(@start, other.start), end: max(@end, other.end) }
}

// Returns the cells that depend on these, some rows further on.
pub inline fn Span.spread(self, rows: Size) -> Span {
  claim every x: Int, step: Int {
    if @has(x) and -rows <= step <= rows { result.has(x + step) }
  }

  if @is_empty() { self } else { Span { start: @start - rows, end: @end + rows } }
}

// How far an edge swings to each side of its middle.
pub const swing = band_rows / 2

// A strip's width, halfway between its widest and its narrowest. Its narrowest row has the two
// cells that a neighbor reads, and its widest fits in a window, with a column on each side.
pub type Pitch = Int where band_rows + 2 <= it <= max_columns - band_rows - 2

pub type Slope = widening | narrowing

// Returns how far inside their middles both of a strip's edges are, in a row of a band.
pub inline fn inset(slope: Slope, row: Int) -> Int {
  require 0 <= row < band_rows
  claim -swing <= result <= swing

  if slope is :widening { swing - 1 - row } else { row + 1 - swing }
}

spec fn strip_has(strip: Int, pitch: Pitch, inside: Int, x: Int) -> Bool {
  strip * pitch - swing + inside <= x < (strip + 1) * pitch - swing - inside
}

// Returns the columns that a strip has in a row with this inset, even those outside the picture.
pub inline fn strip_row(strip: Size, pitch: Pitch, inside: Int) -> Span {
  claim every x: Int { result.has(x) == strip_has(strip, pitch, inside, x) }

  Span { start: strip * pitch - swing + inside, end: (strip + 1) * pitch - swing - inside }
}

pub fn strip_count(width: Size, pitch: Pitch) -> Size {
  claim result * pitch >= width + 2 * swing

  (width + 2 * swing).ceil_div(pitch)
}

// Returns the band in which a step fills trapezoids of this slope, if there is one. The strips
// whose number is even or odd like the step's work in it, and there's one more step than there are
// bands.
pub inline fn band_for(step: Int, slope: Slope, bands: Int) -> Int? {
  band = if slope is :widening { step - 1 } else { step }
  if 0 <= band < bands { band } else { none }
}

// Whether a strip's trapezoid in a band has this cell.
pub spec fn fills(strip: Int, pitch: Pitch, band: Int, row: Int, x: Int) -> Bool {
  require 0 <= row < band_rows

  inside = inset(if (strip + band) % 2 == 0 { :narrowing } else { :widening }, row)
  strip_has(strip, pitch, inside, x)
}

pub spec fn strip_at(pitch: Pitch, band: Int, row: Int, x: Int) -> Int {
  require 0 <= row < band_rows

  near = (x + swing) / pitch
  if fills(near, pitch, band, row, x) {
    near
  } else if fills(near + 1, pitch, band, row, x) {
    near + 1
  } else {
    near - 1
  }
}

// The trapezoids leave no gap, and don't overlap.
pub proof fn cell_is_filled_once(width: Int, pitch: Pitch, band: Int, row: Int, x: Int) {
  require band >= 0, 0 <= row < band_rows, 0 <= x < width

  spec owner = strip_at(pitch, band, row, x)
  claim owner >= 0 and owner * pitch < width + 2 * swing and fills(owner, pitch, band, row, x)
  claim every strip: Size { strip == owner or not fills(strip, pitch, band, row, x) }
}
