// One band of a picture that's being carved: its pixels, their details, and the costs above it.
//
// Besides its x and its place (see places.stet), a column has a *slot*. That's where its pixels are
// stored, which changes only on the rare occasions when those are packed together.
import ./changes { Changes }
import ./columns {
  Column, Pixels, View, band_rows, blank_column, column_of, flipped, greatest, has_lane, own_lanes,
  lanes_where, least, load, store,
}
import ./details {
  are_differences, detail_in, details_of, differences, max_detail, no_differences, off_limits,
}
import ./dimensions { Position }
import ./model/grid { Grid }
import ./model/picture { Cell, closed_cell }
import ./places { ChunkBits, Places }
import ./seams { is_seam, x_before }
import ./tiling { Span, no_span }
import ./widen { Taken }
import ./window { Window, copied_together, plane_byte, plane_words, stored_detail }

part band/removal, band/holes, proofs/band

pub data Options {
  chunk_bits: ChunkBits = 6,
  seams_to_keep: Size = 0,  // How many of its first seams can be put back.
}

// The spare word of a column's low plane has the low 16 bits of its slot. That's enough, since
// the slot is never this far past the place.
const slot_word = plane_words - 1
const farthest_slot = 1 << 16

pub type Band {
  places: Places,
  is_flipped: Bool,
  pub readonly first_lane: Int,  // The lane of the first row that's inside the picture.
  seams_to_keep: Size,
  kept: List<Taken> = [],

  // By slot.
  colors: List<Column>,
  protected: List<u16>,

  // By chunk.
  has_high: List<Bool>,

  // By place.
  low: List<u16>,
  high: List<u16> = [],  // It's empty until some chunk needs it.
  costs: List<u32>,
}

// A flipped band is upside down. `rows` counts its rows that are inside the picture, and
// `is_outermost` says that it's the one where paths begin. All costs start as 0.
pub fn Band.new(
  take pixels: Pixels,
  rows: Int,
  is_flipped: Bool,
  is_outermost: Bool,
  options: Options,
) -> Band {
  require pixels.colors.size > 0, 1 <= rows <= band_rows
  require rows == band_rows or is_flipped
  require every lanes in pixels.protected { lanes & ~own_lanes(rows) == 0 }
  claim result.is_sound(), result.width() == old pixels.colors.size
  claim result.first_lane == if is_outermost { band_rows + 1 - rows } else { 0 }
  claim every cost in result.grid().entry { cost == 0 }

  // It has the pixels and the mask that it was given.
  claim every x in 0..result.width() {
    result.colors_at(x)
        == (if is_flipped { flipped((old pixels.colors)[x]) } else { (old pixels.colors)[x] })
      and every row in 1..=band_rows {
        result.is_protected(row, x)
          == has_lane((old pixels.protected)[x], if is_flipped { 15 - row } else { row })
      }
  }

  Pixels { colors, protected } = take pixels
  width = colors.size
  places = Places.new(width, options.chunk_bits)
  var band = Band {
    has_high: List.filled(places.chunks(), false),
    places,
    is_flipped,
    first_lane: if is_outermost { band_rows + 1 - rows } else { 0 },
    colors,
    protected,
    seams_to_keep: options.seams_to_keep,
    low: List.filled(plane_words * (width + copied_together + 1), 0),
    costs: List.filled(width + copied_together + 1, 0),
  }

  band.kept.reserve_exact(options.seams_to_keep)
  if is_flipped { band.flip_pixels() }
  band.measure_all()
  band
}

pub inline fn Band.width(self) -> Size { @places.width }

simd fn Band.measure_all(edit self) {
  proved require @has_planes(), @places.count == @width(), @colors.size == @width()
  claim @is_stored(), @is_measured(0, @width()), every x in 0..@width() { @slot(x) == x }

  inside = @inside()
  var left = no_differences
  for x in 0..@width() {
    invariant @has_planes()
    invariant x == @width() or are_differences(left, @colors[max(x - 1, 0)], @colors[x])
    invariant every done in 0..x { @slot(done) == done }
    invariant every done in 0..x {
      every row in 1..=band_rows { @detail_at(row, done) == @packed_detail(row, done) }
    }

    prove @places.place(x) == x
    colors = @colors[x]
    right = differences(colors, @colors[min(x + 1, @width() - 1)])
    measured = details_of(colors, left, right)
    prove every row in 1..=band_rows {
      measured[row]
        == detail_in(@colors[max(x - 1, 0)], colors, @colors[min(x + 1, @width() - 1)], row)
    }

    @store_details(x, x, masked(measured, inside))
    prove every row in 1..=band_rows { @detail_at(row, x) == @packed_detail(row, x) }
    left = right
  }
}

simd fn Band.flip_pixels(edit self) {
  claim @colors.size == old @colors.size, @protected.size == old @protected.size
  claim every slot, colors in @colors { colors == flipped((old @colors)[slot]) }
  claim every slot, lanes in @protected {
    every k in 0..16 {
      has_lane(lanes, k) == has_lane((old @protected)[slot], 15 - k)
    }
  }

  for edit colors in @colors { colors = flipped(colors) }
  for edit lanes in @protected { lanes = lanes.reverse_bits() }
}

// Turns it over, for the other half of the picture. Its costs then have to be set again.
pub simd fn Band.flip(edit self) {
  require @first_lane == 0
  claim @first_lane == 0, @is_flip_of(old self), if (old self).is_sound() { @is_sound() }

  @is_flipped = not @is_flipped
  @flip_pixels()
  for edit seam in @kept {
    seam = Taken { xs: flipped(seam.xs), colors: flipped(seam.colors) }
  }

  flip_plane(edit @low)
  flip_plane(edit @high)
  prove every x in 0..@width() { @slot(x) == (old self).slot(x) }
  prove @is_flip_of(old self)
  prove every x in 0..@width() {
    every row in 1..=band_rows {
      @detail_at(row, x) == (old self).detail_at(15 - row, x)
        and @true_detail(row, x) == (old self).true_detail(15 - row, x)
    }
  }
}

inline fn flip_plane(edit words: [u16]) {
  claim every at in 0..words.size { words[at] == flipped_word(old words, at) }
  claim every place in 0..words.size {
    every row in 1..=band_rows {
      plane_byte(words, row, place) == plane_byte(old words, 15 - row, place)
    }
  }

  for start in 0..words.size by plane_words {
    invariant every at in 0..words.size {
      words[at] == if at < start { flipped_word(old words, at) } else { (old words)[at] }
    }

    own: [u16; plane_words] = load(words, start)
    var turned = copy own
    for k in 0..slot_word { turned[k] = own[slot_word - 1 - k].swap_bytes() }
    store(edit words, start, turned)
  }
}

// Returns all ones in each lane that has one of the band's own rows. The others get no detail.
inline fn Band.inside(self) -> Column {
  claim every row in 1..=band_rows {
    result[row] == if row < @first_lane { 0 } else { u32.max_value() }
  }

  first = u32(max(@first_lane, 1))
  column_of(k => if u32(k) >= first and k <= band_rows { u32.max_value() } else { 0 })
}

inline fn masked(details: Column, mask: Column) -> Column {
  claim every k in 0..16 {
    result[k] <= details[k]
      and (mask[k] != 0 or result[k] == 0)
      and (mask[k] != u32.max_value() or result[k] == details[k])
  }

  column_of(k => details[k] & mask[k])
}

inline fn is_large(details: Column) -> Bool {
  claim result or every k in 0..16 { details[k] <= 255 }

  lanes_where(k => details[k] > 255) != 0
}

inline fn plane(details: Column, shift: Int) -> [u16; plane_words] {
  proved require shift is 0 | 8
  claim every row in 1..=band_rows { plane_byte(result, row, 0) == u8.wrap(details[row] >> shift) }

  var bytes = [u8(0); 16], words = [u16(0); plane_words]
  for k in 0..16 { bytes[k] = u8.wrap(details[(k + 1) % 16] >> shift) }
  for k in 0..plane_words { words[k] = u16(bytes[2 * k]) | (u16(bytes[2 * k + 1]) << 8) }
  words
}

inline fn low_plane(details: Column, slot: Int) -> [u16; plane_words] {
  claim every row in 1..=band_rows { plane_byte(result, row, 0) == u8.wrap(details[row]) }
  claim result[slot_word] == u16.wrap(slot)

  var words = plane(details, 0)
  words[slot_word] = u16.wrap(slot)
  words
}

// Stores a column's details. A chunk's high plane is all zeros until it needs to be more.
inline fn Band.store_details(edit self, place: Int, slot: Int, measured: Column) {
  proved require every k in 0..16 { measured[k] <= max_detail }
  claim if (old self).has_planes() {
    @has_planes() and @has_stored(old self, place, slot, measured)
  }

  (protected, chunk) = (@protected[slot], place >> @places.chunk_bits)
  if protected == 0 and not is_large(measured) and not @has_high[chunk] {
    return store(edit @low, plane_words * place, low_plane(measured, slot))
  }

  if @high.is_empty() { @high = List.filled(@low.size, 0) }
  @has_high[chunk] = true
  details =
    column_of(k => if (protected & (u16(1) << k)) != 0 { u32(off_limits) } else { measured[k] })
  store(edit @low, plane_words * place, low_plane(details, slot))
  store(edit @high, plane_words * place, plane(details, 8))
}

inline fn Band.slot_at(self, place: Int) -> Int {
  claim result == slot_in(@low, place)

  place + (@low[plane_words * place + slot_word] -% u16.wrap(place))
}

// Makes the window hold these columns.
pub simd fn Band.show(self, span: Span, edit window: Window) {
  claim window.size == span.end - span.start and window.grid().is_part_of(@grid(), span.start)

  window.clear()
  var has_high = false
  @places.each_run(span, (x, run) => {
    invariant @has_shown_low(window, span.start, x) and not window.has_high
    invariant has_high or every done in span.start..x { not @has_high_at(done) }

    window.add(@low[plane_words * run.place..], @costs[run.place..], run.count)
    has_high = has_high | @has_high[run.chunk]
  })

  if not has_high { return }
  window.clear_high()
  @places.each_run(span, (x, run) => {
    invariant @has_shown_high(window, span.start, x)

    if not @has_high[run.chunk] { return }
    window.set_high(x - span.start, @high[plane_words * run.place..][..plane_words * run.count])
  })
}

// Returns the places from the first of some columns to the last.
pub simd fn Band.places_of(self, span: Span) -> Span {
  inside = span.within(Span { start: 0, end: @width() })
  if inside.is_empty() { return no_span }
  Span { start: @places.place_of(inside.start), end: @places.place_of(inside.end - 1) + 1 }
}

// These ask for memory that will be needed soon. A cache line has 4 columns' details, or 16 costs.
pub inline fn Band.prefetch_details(self, places: Span) {
  for line in places.start >> 2..(places.end + 3) >> 2 { @low.prefetch(4 * plane_words * line) }
}

pub inline fn Band.prefetch_chunks(self, x: Int) {
  @places.starts.prefetch((x >> @places.chunk_bits) + 1)
  @places.starts.prefetch((x >> @places.chunk_bits) + 16)
  @has_high.prefetch(x >> @places.chunk_bits)
}

pub inline fn Band.prefetch_costs(self, places: Span) {
  for line in places.start >> 4..(places.end + 15) >> 4 { @costs.prefetch(16 * line) }
}

// Asks for the pixels that removing a seam will read.
pub simd fn Band.prefetch_pixels(self, seam: Column) {
  @places.each_run(
    Span { start: max(Int(least(seam)) - 2, 0), end: min(Int(greatest(seam)) + 3, @width()) },
    (_, run) => {
      for place in run.place..run.place + run.count { @colors.prefetch(@slot_at(place)) }
      if @has_high[run.chunk] { @protected.prefetch(@slot_at(run.place)) }
    },
  )
}

// Returns the costs above all its columns.
pub fn Band.all_costs(self) -> List<u32> {
  claim result == @grid().entry

  var costs = List<u32>()
  @places.each_run(Span { start: 0, end: @width() }, (x, run) => {
    invariant costs.size == x and every done in 0..x { costs[done] == @cost_at(done) }

    costs.extend(@costs[run.place..][..run.count])
  })

  costs
}

// Sets the costs above some columns, and returns the span from the first that changed to the last.
// `costs` needs 16 more items than the span has columns.
pub simd fn Band.set_costs(edit self, span: Span, costs: [u32]) -> Span {
  claim @is_like(old self)
  claim @grid().width() == (old @grid()).width() and @grid().has_details_of(old @grid())
  claim every x in 0..@width() {
    @grid().entry[x] == if span.has(x) { costs[x - span.start] } else { (old @grid()).entry[x] }
  }

  claim every x in 0..@width() { result.has(x) or @grid().entry[x] == (old @grid()).entry[x] }

  var changes = Changes.new()
  @places.each_run(span, (x, run) => {
    invariant every i in 0..@width() {
      @cost_at(i) == if span.start <= i < x { costs[i - span.start] } else { (old self).cost_at(i) }
    }

    invariant every i in 0..@width() { changes.has(i) or @cost_at(i) == (old self).cost_at(i) }

    changes.overwrite(edit @costs[run.place..], costs[x - span.start..], x, run.count)
  })

  changes.span()
}

// Makes a path's lanes that are outside the picture follow its first row, as their pixels do.
pub inline fn Band.straighten(self, edit path: Column) {
  claim every k in 0..16 { path[k] == (old path)[max(k, @first_lane)] }

  for k in 0..@first_lane { path[k] = path[@first_lane] }
}

// Returns each column's slot, from the left.
pub fn Band.slots(self) -> List<u32> {
  claim result.size == @width() and every x, slot in result { slot == @slot(x) }

  var slots = List<u32>()
  slots.reserve_exact(@width())
  @places.each_run(Span { start: 0, end: @width() }, (start, run) => {
    invariant slots.size == start and every x, slot in slots { slot == @slot(x) }

    for i in 0..run.count { slots.push(u32(@slot_at(run.place + i))) }
  })

  slots
}

pub fn Band.view(self, slots: [u32]) -> View {
  View { colors: @colors, protected: @protected, slots, is_flipped: @is_flipped }
}

// Returns the band that it began as, with two of each pixel that a seam took.
pub fn Band.widened(self) -> Pixels { widen.widened(@view(@slots()), @kept) }

pub fn Band.forget_seams(edit self) {
  claim @is_like(old self), @grid() == old @grid()

  (@kept, @seams_to_keep) = ([], 0)
}
