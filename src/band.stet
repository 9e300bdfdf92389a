// One band of a picture that's being carved: its pixels, their details, and the costs above it.
//
// Besides its x and its place (see places.stet), a column has a *slot*. That's where its pixels are
// stored, which changes only on the rare occasions when those are packed together.
import ./changes { Changes }
import ./columns {
  Column, Pixels, View, band_rows, blank_column, column_of, flipped, greatest, has_lane, own_lanes,
  lanes_where, least, load, store,
}
import ./details {
  are_differences, detail_in, details_of, differences, max_detail, no_differences, off_limits,
}
import ./dimensions { Position }
import ./model/grid { Grid }
import ./model/picture { Cell, closed_cell }
import ./places { ChunkBits, Places }
import ./seams { is_seam, x_before }
import ./tiling { Span, no_span }
import ./widen { Taken }
import ./window { Window, copied_together, plane_byte, plane_words, stored_detail }

part proofs/band

pub data Options {
  chunk_bits: ChunkBits = 6,
  seams_to_keep: Size = 0,  // How many of its first seams can be put back.
}

// The spare word of a column's low plane has the low 16 bits of its slot. That's enough, since
// the slot is never this far past the place.
const slot_word = plane_words - 1
const farthest_slot = 1 << 16

pub type Band {
  places: Places,
  is_flipped: Bool,
  pub readonly first_lane: Int,  // The lane of the first row that's inside the picture.
  seams_to_keep: Size,
  kept: List<Taken> = [],

  // By slot.
  colors: List<Column>,
  protected: List<u16>,

  // By chunk.
  has_high: List<Bool>,

  // By place.
  low: List<u16>,
  high: List<u16> = [],  // It's empty until some chunk needs it.
  costs: List<u32>,
}

// A flipped band is upside down. `rows` counts its rows that are inside the picture, and
// `is_outermost` says that it's the one where paths begin. All costs start as 0.
pub fn Band.new(
  take pixels: Pixels,
  rows: Int,
  is_flipped: Bool,
  is_outermost: Bool,
  options: Options,
) -> Band {
  require pixels.colors.size > 0, 1 <= rows <= band_rows
  require rows == band_rows or is_flipped
  require every lanes in pixels.protected { lanes & ~own_lanes(rows) == 0 }
  claim result.is_sound(), result.width() == old pixels.colors.size
  claim result.first_lane == if is_outermost { band_rows + 1 - rows } else { 0 }
  claim every cost in result.grid().entry { cost == 0 }

  // It has the pixels and the mask that it was given.
  claim every x in 0..result.width() {
    result.colors_at(x)
        == (if is_flipped { flipped((old pixels.colors)[x]) } else { (old pixels.colors)[x] })
      and every row in 1..=band_rows {
        result.is_protected(row, x)
          == has_lane((old pixels.protected)[x], if is_flipped { 15 - row } else { row })
      }
  }

  Pixels { colors, protected } = take pixels
  width = colors.size
  places = Places.new(width, options.chunk_bits)
  var band = Band {
    has_high: List.filled(places.chunks(), false),
    places,
    is_flipped,
    first_lane: if is_outermost { band_rows + 1 - rows } else { 0 },
    colors,
    protected,
    seams_to_keep: options.seams_to_keep,
    low: List.filled(plane_words * (width + copied_together + 1), 0),
    costs: List.filled(width + copied_together + 1, 0),
  }

  band.kept.reserve_exact(options.seams_to_keep)
  if is_flipped { band.flip_pixels() }
  band.measure_all()
  band
}

pub inline fn Band.width(self) -> Size { @places.width }

simd fn Band.measure_all(edit self) {
  proved require @has_planes(), @places.count == @width(), @colors.size == @width()
  claim @is_stored(), @is_measured(0, @width()), every x in 0..@width() { @slot(x) == x }

  inside = @inside()
  var left = no_differences
  for x in 0..@width() {
    invariant @has_planes()
    invariant x == @width() or are_differences(left, @colors[max(x - 1, 0)], @colors[x])
    invariant every done in 0..x { @slot(done) == done }
    invariant every done in 0..x {
      every row in 1..=band_rows { @detail_at(row, done) == @packed_detail(row, done) }
    }

    prove @places.place(x) == x
    colors = @colors[x]
    right = differences(colors, @colors[min(x + 1, @width() - 1)])
    measured = details_of(colors, left, right)
    prove every row in 1..=band_rows {
      measured[row]
        == detail_in(@colors[max(x - 1, 0)], colors, @colors[min(x + 1, @width() - 1)], row)
    }

    @store_details(x, x, masked(measured, inside))
    prove every row in 1..=band_rows { @detail_at(row, x) == @packed_detail(row, x) }
    left = right
  }
}

simd fn Band.flip_pixels(edit self) {
  claim @colors.size == old @colors.size, @protected.size == old @protected.size
  claim every slot, colors in @colors { colors == flipped((old @colors)[slot]) }
  claim every slot, lanes in @protected {
    every k in 0..16 {
      has_lane(lanes, k) == has_lane((old @protected)[slot], 15 - k)
    }
  }

  for edit colors in @colors { colors = flipped(colors) }
  for edit lanes in @protected { lanes = lanes.reverse_bits() }
}

// Turns it over, for the other half of the picture. Its costs then have to be set again.
pub simd fn Band.flip(edit self) {
  require @first_lane == 0
  claim @first_lane == 0, @is_flip_of(old self), if (old self).is_sound() { @is_sound() }

  @is_flipped = not @is_flipped
  @flip_pixels()
  for edit seam in @kept {
    seam = Taken { xs: flipped(seam.xs), colors: flipped(seam.colors) }
  }

  flip_plane(edit @low)
  flip_plane(edit @high)
  prove every x in 0..@width() { @slot(x) == (old self).slot(x) }
  prove @is_flip_of(old self)
  prove every x in 0..@width() {
    every row in 1..=band_rows {
      @detail_at(row, x) == (old self).detail_at(15 - row, x)
        and @true_detail(row, x) == (old self).true_detail(15 - row, x)
    }
  }
}

inline fn flip_plane(edit words: [u16]) {
  claim every at in 0..words.size { words[at] == flipped_word(old words, at) }
  claim every place in 0..words.size {
    every row in 1..=band_rows {
      plane_byte(words, row, place) == plane_byte(old words, 15 - row, place)
    }
  }

  for start in 0..words.size by plane_words {
    invariant every at in 0..words.size {
      words[at] == if at < start { flipped_word(old words, at) } else { (old words)[at] }
    }

    own: [u16; plane_words] = load(words, start)
    var turned = copy own
    for k in 0..slot_word { turned[k] = own[slot_word - 1 - k].swap_bytes() }
    store(edit words, start, turned)
  }
}

// Returns all ones in each lane that has one of the band's own rows. The others get no detail.
inline fn Band.inside(self) -> Column {
  claim every row in 1..=band_rows {
    result[row] == if row < @first_lane { 0 } else { u32.max_value() }
  }

  first = u32(max(@first_lane, 1))
  column_of(k => if u32(k) >= first and k <= band_rows { u32.max_value() } else { 0 })
}

inline fn masked(details: Column, mask: Column) -> Column {
  claim every k in 0..16 {
    result[k] <= details[k]
      and (mask[k] != 0 or result[k] == 0)
      and (mask[k] != u32.max_value() or result[k] == details[k])
  }

  column_of(k => details[k] & mask[k])
}

inline fn is_large(details: Column) -> Bool {
  claim result or every k in 0..16 { details[k] <= 255 }

  lanes_where(k => details[k] > 255) != 0
}

inline fn plane(details: Column, shift: Int) -> [u16; plane_words] {
  proved require shift is 0 | 8
  claim every row in 1..=band_rows { plane_byte(result, row, 0) == u8.wrap(details[row] >> shift) }

  var bytes = [u8(0); 16], words = [u16(0); plane_words]
  for k in 0..16 { bytes[k] = u8.wrap(details[(k + 1) % 16] >> shift) }
  for k in 0..plane_words { words[k] = u16(bytes[2 * k]) | (u16(bytes[2 * k + 1]) << 8) }
  words
}

inline fn low_plane(details: Column, slot: Int) -> [u16; plane_words] {
  claim every row in 1..=band_rows { plane_byte(result, row, 0) == u8.wrap(details[row]) }
  claim result[slot_word] == u16.wrap(slot)

  var words = plane(details, 0)
  words[slot_word] = u16.wrap(slot)
  words
}

// Stores a column's details. A chunk's high plane is all zeros until it needs to be more.
inline fn Band.store_details(edit self, place: Int, slot: Int, measured: Column) {
  proved require every k in 0..16 { measured[k] <= max_detail }
  claim if (old self).has_planes() {
    @has_planes() and @has_stored(old self, place, slot, measured)
  }

  (protected, chunk) = (@protected[slot], place >> @places.chunk_bits)
  if protected == 0 and not is_large(measured) and not @has_high[chunk] {
    return store(edit @low, plane_words * place, low_plane(measured, slot))
  }

  if @high.is_empty() { @high = List.filled(@low.size, 0) }
  @has_high[chunk] = true
  details =
    column_of(k => if (protected & (u16(1) << k)) != 0 { u32(off_limits) } else { measured[k] })
  store(edit @low, plane_words * place, low_plane(details, slot))
  store(edit @high, plane_words * place, plane(details, 8))
}

inline fn Band.slot_at(self, place: Int) -> Int {
  claim result == slot_in(@low, place)

  place + (@low[plane_words * place + slot_word] -% u16.wrap(place))
}

// Makes the window hold these columns.
pub simd fn Band.show(self, span: Span, edit window: Window) {
  claim window.size == span.end - span.start and window.grid().is_part_of(@grid(), span.start)

  window.clear()
  var has_high = false
  @places.each_run(span, (x, run) => {
    invariant @has_shown_low(window, span.start, x) and not window.has_high
    invariant has_high or every done in span.start..x { not @has_high_at(done) }

    window.add(@low[plane_words * run.place..], @costs[run.place..], run.count)
    has_high = has_high | @has_high[run.chunk]
  })

  if not has_high { return }
  window.clear_high()
  @places.each_run(span, (x, run) => {
    invariant @has_shown_high(window, span.start, x)

    if not @has_high[run.chunk] { return }
    window.set_high(x - span.start, @high[plane_words * run.place..][..plane_words * run.count])
  })
}

// Returns the places from the first of some columns to the last.
pub simd fn Band.places_of(self, span: Span) -> Span {
  inside = span.within(Span { start: 0, end: @width() })
  if inside.is_empty() { return no_span }
  Span { start: @places.place_of(inside.start), end: @places.place_of(inside.end - 1) + 1 }
}

// These ask for memory that will be needed soon. A cache line has 4 columns' details, or 16 costs.
pub inline fn Band.prefetch_details(self, places: Span) {
  for line in places.start >> 2..(places.end + 3) >> 2 { @low.prefetch(4 * plane_words * line) }
}

pub inline fn Band.prefetch_chunks(self, x: Int) {
  @places.starts.prefetch((x >> @places.chunk_bits) + 1)
  @places.starts.prefetch((x >> @places.chunk_bits) + 16)
  @has_high.prefetch(x >> @places.chunk_bits)
}

pub inline fn Band.prefetch_costs(self, places: Span) {
  for line in places.start >> 4..(places.end + 15) >> 4 { @costs.prefetch(16 * line) }
}

// Asks for the pixels that removing a seam will read.
pub simd fn Band.prefetch_pixels(self, seam: Column) {
  @places.each_run(
    Span { start: max(Int(least(seam)) - 2, 0), end: min(Int(greatest(seam)) + 3, @width()) },
    (_, run) => {
      for place in run.place..run.place + run.count { @colors.prefetch(@slot_at(place)) }
      if @has_high[run.chunk] { @protected.prefetch(@slot_at(run.place)) }
    },
  )
}

// Returns the costs above all its columns.
pub fn Band.all_costs(self) -> List<u32> {
  claim result == @grid().entry

  var costs = List<u32>()
  @places.each_run(Span { start: 0, end: @width() }, (x, run) => {
    invariant costs.size == x and every done in 0..x { costs[done] == @cost_at(done) }

    costs.extend(@costs[run.place..][..run.count])
  })

  costs
}

// Sets the costs above some columns, and returns the span from the first that changed to the last.
// `costs` needs 16 more items than the span has columns.
pub simd fn Band.set_costs(edit self, span: Span, costs: [u32]) -> Span {
  claim @is_like(old self)
  claim @grid().width() == (old @grid()).width() and @grid().has_details_of(old @grid())
  claim every x in 0..@width() {
    @grid().entry[x] == if span.has(x) { costs[x - span.start] } else { (old @grid()).entry[x] }
  }

  claim every x in 0..@width() { result.has(x) or @grid().entry[x] == (old @grid()).entry[x] }

  var changes = Changes.new()
  @places.each_run(span, (x, run) => {
    invariant every i in 0..@width() {
      @cost_at(i) == if span.start <= i < x { costs[i - span.start] } else { (old self).cost_at(i) }
    }

    invariant every i in 0..@width() { changes.has(i) or @cost_at(i) == (old self).cost_at(i) }

    changes.overwrite(edit @costs[run.place..], costs[x - span.start..], x, run.count)
  })

  changes.span()
}

// Makes a path's lanes that are outside the picture follow its first row, as their pixels do.
pub inline fn Band.straighten(self, edit path: Column) {
  claim every k in 0..16 { path[k] == (old path)[max(k, @first_lane)] }

  for k in 0..@first_lane { path[k] = path[@first_lane] }
}

// A seam crosses at most 16 columns, and its removal reads two more on each side.
const most_near = 20

// The places of those columns, with room for a vector to be stored after any of them.
type Near = [u32; most_near + 32]

// Takes a pixel out of each lane, at the x that `seam` has for it, and measures the details beside
// those again. Each cost stays with its pixel in lane 0.
pub simd fn Band.remove(edit self, seam: Column) {
  require @width() > 0
  proved require @is_sound(), is_seam(seam, @width())
  claim @is_sound(), @is_without(old self, seam)

  if @width() == 1 {
    if @kept.size < @seams_to_keep { @keep(seam, 0, [u32(@places.place_of(0))]) }
    return @drop_column(0, @places.place_of(0))
  }

  // Only these columns, as they'll be numbered afterward, get other pixels or other neighbors.
  (start, end) = (max(Int(least(seam)) - 1, 0), min(Int(greatest(seam)), @width() - 2) + 1)
  (near, has_high) = @places_near(start, end + 1)
  if @kept.size < @seams_to_keep { @keep(seam, start, near[1..end - start + 2]) }
  spec was = self
  has_large = @take_out(seam, start, end, near, has_high)
  spec taken = self
  if has_high or has_large { @measure_large(start, end) }
  prove @is_without(was, seam)
  prove every x in 0..@width() {
    every row in 1..=band_rows { @detail_at(row, x) == @true_detail(row, x) }
  } by {
    details_stay(self, was, seam, row, x)
    prove has_high or not start <= x < end or not @is_protected(row, x) by {
      prove was.detail_at(row, x_before(x, seam[row]))
        == was.true_detail(row, x_before(x, seam[row]))
    }
  }

  prove @is_sound()
  spec sound = self
  if @places.is_sparse() {
    @close_holes()
    proof same_columns_stay_sound(self, sound)
  }
}

// Removes the seam's pixels, and sets the low plane from `start` up to `end`. Returns whether any
// of those details needs a high plane too.
inline fn Band.take_out(
  edit self,
  seam: Column,
  start: Int,
  end: Int,
  near: Near,
  has_high: Bool,
) -> Bool {
  proved require @is_sound(), @are_near(near, start, end + 1)
  proved require every k in 0..16 {
    (start == 0 or start < seam[k]) and (seam[k] < end or end == @width() - 1) and seam[k] <= end
  }

  proved require has_high or every x in start..=end { not @has_high_at(x) }
  claim @is_stored(), @is_without(old self, seam)
  claim every x in 0..@width() {
    every row in 1..=band_rows {
      if start <= x < end {
        has_high or result or @detail_at(row, x) == (old self).detail_without(seam, row, x)
      } else {
        @detail_at(row, x) == (old self).detail_at(row, x_before(x, end))
      }
    }
  }

  spec was = self
  has_large = @close_up(seam, start, end, near)
  spec closed = self
  prove @is_stored()
  if has_high { @shift_protection(seam, start, end, near) }
  prove every x in 0..@width() {
    every row in 1..=band_rows {
      @is_protected(row, x)
        == was.is_protected(row, if start <= x < end { x_before(x, seam[row]) } else { x })
    }
  } by {
    prove was.detail_at(row, x) == was.true_detail(row, x)
    prove x + 1 == @width() or was.detail_at(row, x + 1) == was.true_detail(row, x + 1)
  }

  // That has left the column at `end` spare.
  @drop_column(end, near[end - start + 1])
  prove every x in end..@width() { was.colors_without(seam, x) == was.colors_at(x + 1) }
  prove every x in 0..start { was.colors_without(seam, x) == was.colors_at(x) }
  has_large
}

// Moves the pixels and costs after the seam over by one, from `start` up to `end`.
inline fn Band.close_up(edit self, seam: Column, start: Int, end: Int, near: Near) -> Bool {
  proved require @is_stored(), @are_near(near, start, end + 1)
  proved require start == 0 or every k in 0..16 { start < seam[k] }
  claim @is_closed_up(old self, seam, start, end)
  claim result or every x in start..end {
    every row in 1..=band_rows { (old self).detail_without(seam, row, x) <= 255 }
  }

  spec was = self
  (inside, last, top) = (@inside(), @width() - 2, Int(seam[0]))
  var place = Int(near[1]), next_place = Int(near[2])
  var slot = @slot_at(place), next_slot = @slot_at(next_place)
  var next_old = @colors[next_slot], colors = closed_up(seam, start, @colors[slot], next_old)
  prove start == end or colors == was.colors_without(seam, start)
  prove start == 0 or @colors_at(start - 1) == was.colors_without(seam, start - 1)
  var left = differences(colors, if start == 0 { colors } else { @colors[@slot_at(near[0])] })
  var largest = blank_column
  for i, later_place in near[3..end - start + 3] {
    invariant @is_closed_up(was, seam, start, start + i)
    invariant if start + i < end {
      place == @places.place(start + i)
        and next_place == @places.place(start + i + 1)
        and slot == was.slot(start + i)
        and next_slot == was.slot(start + i + 1)
        and next_old == was.colors_at(start + i + 1)
        and colors == was.colors_without(seam, start + i)
        and are_differences(left, was.colors_without(seam, start + i - 1), colors)
    }

    invariant every x in start..start + i {
      every row in 1..=band_rows { was.detail_without(seam, row, x) <= largest[row] }
    }

    x = start + i
    later_slot = @slot_at(later_place)
    later_old = @colors[later_slot]
    prove x == last or (later_slot == was.slot(x + 2) and later_old == was.colors_at(x + 2))
    next = if x < last { closed_up(seam, x + 1, next_old, later_old) } else { colors }
    prove next == was.colors_without(seam, x + 1)
    right = differences(colors, next)
    details = masked(details_of(colors, left, right), inside)
    largest = column_of(k => max(largest[k], details[k]))
    from = place + Int(top <= x) * (next_place - place)
    prove @cost_at(x) == was.cost_at(x) and @cost_at(x + 1) == was.cost_at(x + 1)
    spec before = self
    @put_column(place, slot, colors, @costs[from], details)
    proof closes_one_more(self, before, was, seam, start, x, details)
    (colors, next_old, left) = (next, later_old, right)
    (place, next_place, slot, next_slot) = (next_place, later_place, next_slot, later_slot)
  }

  is_large(largest)
}

inline fn Band.put_column(
  edit self,
  place: Int,
  slot: Int,
  colors: Column,
  cost: u32,
  details: Column,
) {
  proved require slot == slot_in(@low, place)
  claim @has_put(old self, place, colors, cost, details)

  @colors[slot] = colors
  @costs[place] = cost
  store(edit @low, plane_words * place, low_plane(details, slot))
}

// Returns the places of the columns from `start - 1` to `end`, and whether any may have a high
// plane. At the picture's edge, the nearest one repeats.
inline fn Band.places_near(self, start: Int, end: Int) -> (Near, Bool) {
  proved require 0 <= start < end <= @width(), end - start + 2 <= most_near
  claim @are_near(result.0, start, end)
  claim result.1 or every x in start..end { not @has_high_at(x) }

  var near: Near = [0; most_near + 32], has_high = false
  span = Span { start: max(start - 1, 0), end: min(end + 1, @width()) }
  @places.each_run(span, (x, run) => {
    invariant every i in span.start - start + 1..x - start + 1 {
      near[i] == @places.place(start + i - 1)
    }

    var numbers = [u32(0); 32]
    first = Position(run.place)
    for k in 0..32 { numbers[k] = first + u32(k) }
    store(edit near, x - start + 1, numbers)
    has_high = has_high | @has_high[run.chunk]
  })

  if start == 0 { near[0] = near[1] }
  if end == @width() { near[end - start + 1] = near[end - start] }
  (near, has_high)
}

// Measures some columns again, where they may be protected or have details that need both planes.
simd fn Band.measure_large(edit self, start: Int, end: Int) {
  proved require @is_stored(), 0 <= start < end <= @width(), end - start + 2 <= most_near
  claim @is_remeasured(old self, start, end)

  spec was = self
  (near, _) = @places_near(start, end)
  inside = @inside()
  var slot = @slot_at(near[1]), left = differences(@colors[slot], @colors[@slot_at(near[0])])
  for x in start..end {
    invariant @is_remeasured(was, start, x)
    invariant x == end
      or (slot == was.slot(x) and are_differences(left, was.colors_at(x - 1), was.colors_at(x)))

    next_slot = @slot_at(near[x - start + 2])
    right = differences(@colors[slot], @colors[next_slot])
    prove @colors[slot] == was.colors_at(x) and @colors[next_slot] == was.colors_at(x + 1)
    details = masked(details_of(@colors[slot], left, right), inside)
    prove every row in 1..=band_rows {
      was.is_protected(row, x) or details[row] == was.true_detail(row, x)
    }

    @store_details(near[x - start + 1], slot, details)
    prove every other in 0..@width() { (other == x) == (@places.place(other) == @places.place(x)) }
    (slot, left) = (next_slot, right)
  }
}

// Returns column x as it is without the seam, given it and the next as they were.
inline fn closed_up(seam: Column, x: Int, own: Column, next: Column) -> Column {
  column = u32(x)
  column_of(k => if seam[k] <= column { next[k] } else { own[k] })
}

inline fn Band.shift_protection(edit self, seam: Column, start: Int, end: Int, near: Near) {
  proved require @is_stored(), @are_near(near, start, end + 1)
  claim @is_shifted(old self, seam, start, end)

  for x in start..end {
    invariant @is_shifted(old self, seam, start, x)

    (slot, next_slot, column) =
      (@slot_at(near[x - start + 1]), @slot_at(near[x - start + 2]), u32(x))
    prove slot == @slot(x) and next_slot == @slot(x + 1)
    moved = lanes_where(k => seam[k] <= column)
    @protected[slot] = blended(@protected[slot], @protected[next_slot], moved)
  }
}

// Returns the lanes of `next` that `moved` has, and the others of `own`.
inline fn blended(own: u16, next: u16, moved: u16) -> u16 {
  claim every k in 0..16 {
    has_lane(result, k) == has_lane(if has_lane(moved, k) { next } else { own }, k)
  }

  (own & ~moved) | (next & moved)
}

inline fn Band.keep(edit self, seam: Column, start: Int, places: [u32]) {
  var colors = blank_column
  for i, place in places {
    (x, own) = (u32(start + i), @colors[@slot_at(place)])
    colors = column_of(k => if seam[k] == x { own[k] } else { colors[k] })
  }

  @kept.push(Taken { xs: seam, colors })
}

inline fn Band.drop_column(edit self, x: Int, place: Int) {
  claim @width() == old @width() - 1
  claim if (old self).is_stored() and place == (old @places).place(x) {
    @is_stored() and @has_columns_of(old self, x)
  }

  chunk = place >> @places.chunk_bits
  after = Int(@places.starts[chunk + 1]) - x - 1
  @places.drop(x, chunk)
  shift_down(edit @costs[place..], edit @low[plane_words * place..], after)
  if @has_high[chunk] {
    @high.copy_items(plane_words * (place + 1), plane_words * place, plane_words * after)
  }

  spec is_ready = (old self).is_stored() and place == (old @places).place(x)
  prove every later in 0..@width() {
    if is_ready {
      @has_words_of(old self, later, if later < x { later } else { later + 1 })
    }
  }

  prove every later in 0..@width() {
    if is_ready {
      @slot(later) == (old self).slot(if later < x { later } else { later + 1 })
    }
  }
}

// Gives each of the first `count` places the cost and the low plane of the next one.
inline fn shift_down(edit costs: [u32], edit low: [u16], count: Int) {
  claim every i in 0..costs.size {
    costs.get(i) == (old costs).get(if i < count { i + 1 } else { i })
  }

  claim every at in 0..low.size {
    low.get(at) == (old low).get(if at < plane_words * count { at + plane_words } else { at })
  }

  for done in 0..count by 16 {
    left = u32(count - done)
    own: Column = load(costs, done)
    next: Column = load(costs, done + 1)
    store(edit costs, done, column_of(k => if u32(k) < left { next[k] } else { own[k] }))
    words: [u16; 16 * plane_words] = load(low, plane_words * done)
    var moved: [u16; 16 * plane_words] = load(low, plane_words * (done + 1))
    left_words = u16(plane_words * (count - done))
    for k in 0..16 * plane_words {
      moved[k] = if u16(k) < left_words { moved[k] } else { words[k] }
    }

    store(edit low, plane_words * done, moved)
  }
}

fn Band.close_holes(edit self) {
  claim @width() == old @width()
  claim if (old self).is_stored() { @is_stored() and @has_columns_of(old self, @width()) }

  @places.pack<u32, 1>(edit @costs)
  @places.pack<u16, plane_words>(edit @low)
  if not @high.is_empty() { @places.pack<u16, plane_words>(edit @high) }
  @places = Places.new(@width(), @places.chunk_bits)
  @find_high()
  prove every x in 0..@width() { @places.place(x) == x and @has_words_of(old self, x, x) }
  prove every x in 0..@width() {
    if (old self).is_stored() { @slot(x) == (old self).slot(x) }
  }

  prove if (old self).is_stored() { @has_planes() and @has_columns_of(old self, @width()) }
  if @colors.size - @width() >= min(@width(), farthest_slot / 2) { @pack_pixels() }
}

// Notes which chunks have a high plane, once there are no holes.
fn Band.find_high(edit self) {
  proved require @places.count == @width()
  claim @knows_high(), @has_high.size == @places.chunks()

  if @high.is_empty() {
    @has_high = List.filled(@places.chunks(), false)
    return
  }

  (words, chunk_words) = (@high[..plane_words * @width()], plane_words << @places.chunk_bits)
  @has_high =
    List.filled_by(@places.chunks(), chunk => has_any(words, chunk * chunk_words, chunk_words))
}

// Whether any of the `count` words from `start` on isn't zero. The list may end sooner.
simd fn has_any(words: [u16], start: Int, count: Int) -> Bool {
  claim result or every at in start..min(start + count, words.size) { words[at] == 0 }

  words[start..min(start + count, words.size)].any(word => word != 0)
}

// Frees the memory of the pixels that are gone.
fn Band.pack_pixels(edit self) {
  proved require @places.count == @width()
  claim if (old self).has_planes() { @is_stored() and @has_columns_of(old self, @width()) }

  slots = @slots()
  @colors = slots.map(slot => @colors[slot])
  @protected = slots.map(slot => @protected[slot])
  for x in 0..@width() {
    invariant every at, word in @low {
      word
        == if at % plane_words == slot_word and at / plane_words < x {
          u16.wrap(at / plane_words)
        } else {
          (old @low)[at]
        }
    }

    @low[plane_words * x + slot_word] = u16.wrap(x)
  }

  prove every x in 0..@width() {
    @places.place(x) == x and if (old self).has_planes() { @slot(x) == x }
  }
}

// Returns each column's slot, from the left.
pub fn Band.slots(self) -> List<u32> {
  claim result.size == @width() and every x, slot in result { slot == @slot(x) }

  var slots = List<u32>()
  slots.reserve_exact(@width())
  @places.each_run(Span { start: 0, end: @width() }, (start, run) => {
    invariant slots.size == start and every x, slot in slots { slot == @slot(x) }

    for i in 0..run.count { slots.push(u32(@slot_at(run.place + i))) }
  })

  slots
}

pub fn Band.view(self, slots: [u32]) -> View {
  View { colors: @colors, protected: @protected, slots, is_flipped: @is_flipped }
}

// Returns the band that it began as, with two of each pixel that a seam took.
pub fn Band.widened(self) -> Pixels { widen.widened(@view(@slots()), @kept) }

pub fn Band.forget_seams(edit self) {
  claim @is_like(old self), @grid() == old @grid()

  (@kept, @seams_to_keep) = ([], 0)
}
