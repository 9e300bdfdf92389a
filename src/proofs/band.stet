// What a band's lists mean, for its claims.
part of band

spec fn Band.cost_at(self, x: Int) -> u32 { @costs.get(@places.place(x)) else 0 }

spec fn Band.has_high_at(self, x: Int) -> Bool { @has_high.get(@places.chunk(x)) else false }

spec fn Band.detail_at(self, row: Int, x: Int) -> u16 {
  stored_detail(@low, @high, @has_high_at(x), row, @places.place(x))
}

// Its stored details, and the stored costs above them.
pub spec fn Band.grid(self) -> Grid {
  opaque

  claim result.width() == @places.width
  claim every x in 0..@places.width { result.entry[x] == @cost_at(x) }
  claim every row in 1..=band_rows {
    every x in 0..@places.width { result.detail(row, x) == @detail_at(row, x) }
  }

  Grid {
    entry: range_list(0, @places.width).map(x => @cost_at(x)),
    details: range_list(0, @places.width)
      .map(x => { range_list(1, band_rows + 1).map(row => @detail_at(row, x)) }),
  }
}

// The window has the costs and the low plane of the columns from `start` up to `end`.
spec fn Band.has_shown_low(self, window: Window, start: Int, end: Int) -> Bool {
  window.size == end - start and every i in 0..window.size {
    window.entry[i] == @cost_at(start + i) and every row in 1..=band_rows {
      plane_byte(window.low, row, i) == plane_byte(@low, row, @places.place(start + i))
    }
  }
}

// The window has their high plane up to `end`, and zeros after that.
spec fn Band.has_shown_high(self, window: Window, start: Int, end: Int) -> Bool {
  every i in 0..window.size {
    every row in 1..=band_rows {
      plane_byte(window.high, row, i)
        == if start + i < end and @has_high_at(start + i) {
          plane_byte(@high, row, @places.place(start + i))
        } else {
          0
        }
    }
  }
}

spec fn slot_in(low: [u16], place: Int) -> Int {
  claim place <= result < place + farthest_slot

  place + ((low.get(plane_words * place + slot_word) else 0) - place).floor_mod(farthest_slot)
}

spec fn Band.slot(self, x: Int) -> Int { slot_in(@low, @places.place(x)) }

// The pixels in a column. Beyond the picture's edge, the nearest column repeats.
pub spec fn Band.colors_at(self, x: Int) -> Column {
  @colors.get(@slot(max(min(x, @places.width - 1), 0))) else blank_column
}

pub spec fn Band.is_protected(self, row: Int, x: Int) -> Bool {
  has_lane(@protected.get(@slot(x)) else 0, row)
}

// The detail that a cell ought to have, going by the pixels and the mask.
pub spec fn Band.true_detail(self, row: Int, x: Int) -> Int {
  cell_detail(
    @colors_at(x - 1),
    @colors_at(x),
    @colors_at(x + 1),
    @is_protected(row, x),
    @first_lane,
    row,
  )
}

spec fn cell_detail(
  left: Column,
  own: Column,
  right: Column,
  is_protected: Bool,
  first_lane: Int,
  row: Int,
) -> Int {
  if is_protected { return off_limits }
  if row < max(first_lane, 1) or row > band_rows { 0 } else { detail_in(left, own, right, row) }
}

// The same, while each column's slot is its x.
spec fn Band.packed_detail(self, row: Int, x: Int) -> Int {
  cell_detail(
    @colors.get(max(x - 1, 0)) else blank_column,
    @colors.get(x) else blank_column,
    @colors.get(min(x + 1, @colors.size - 1)) else blank_column,
    has_lane(@protected.get(x) else 0, row),
    @first_lane,
    row,
  )
}

spec fn Band.has_room(self) -> Bool {
  @protected.size == @colors.size
    and @costs.size >= @places.count
    and @low.size >= plane_words * @places.count
    and @low.size % plane_words == 0
    and (@high.is_empty() or @high.size == @low.size)
    and @has_high.size == @places.count.ceil_div(1 << @places.chunk_bits)
}

// A chunk's high plane is all zeros until `has_high` says otherwise.
spec fn Band.knows_high(self) -> Bool {
  every x in 0..@places.width {
    every row in 1..=band_rows {
      @has_high_at(x) or plane_byte(@high, row, @places.place(x)) == 0
    }
  }
}

// Each column has a slot of its own, which is near enough to its place for 16 bits to find it.
spec fn Band.has_slots(self) -> Bool {
  0 <= @colors.size - @places.count < farthest_slot / 2
    and (every x in 0..@places.width { @slot(x) - x <= @colors.size - @places.width })
    and every later in 0..@places.width {
      every x in 0..later { @slot(later) - @slot(x) >= later - x }
    }
}

spec fn Band.has_planes(self) -> Bool { @has_room() and @knows_high() }

spec fn Band.is_stored(self) -> Bool { @has_planes() and @has_slots() }

spec fn Band.is_measured(self, start: Int, end: Int) -> Bool {
  every x in start..end {
    every row in 1..=band_rows { @detail_at(row, x) == @true_detail(row, x) }
  }
}

// Nothing is protected in the rows that are outside the picture.
spec fn Band.is_clear_outside(self) -> Bool {
  0 <= @first_lane <= band_rows and every x in 0..@places.width {
    every row in 1..@first_lane { not @is_protected(row, x) }
  }
}

// Every stored detail is the true one.
pub spec fn Band.is_sound(self) -> Bool {
  opaque

  @is_stored() and @is_clear_outside() and @is_measured(0, @places.width)
}

// The column at `place` has this slot and these details, where it isn't protected. The others are
// as they were.
spec fn Band.has_stored(self, was: Band, place: Int, slot: Int, measured: Column) -> Bool {
  every x in 0..@places.width {
    if @places.place(x) == place {
      (@slot(x) == slot or not place <= slot < place + farthest_slot)
        and every row in 1..=band_rows {
          @detail_at(row, x)
            == if has_lane(@protected.get(slot) else 0, row) {
              Int(off_limits)
            } else {
              measured[row]
            }
        }
    } else {
      @slot(x) == was.slot(x)
        and every row in 1..=band_rows { @detail_at(row, x) == was.detail_at(row, x) }
    }
  }
}

// Column x has the pixels, the mask, the details and the cost that the other's column had.
spec fn Band.has_column_of(self, other: Band, x: Int, other_x: Int) -> Bool {
  @cost_at(x) == other.cost_at(other_x)
    and @colors_at(x) == other.colors_at(other_x)
    and every row in 1..=band_rows {
      @is_protected(row, x) == other.is_protected(row, other_x)
        and @detail_at(row, x) == other.detail_at(row, other_x)
    }
}

// It has the other's columns, apart from any at `gone`.
spec fn Band.has_columns_of(self, other: Band, gone: Int) -> Bool {
  every x in 0..@places.width {
    @has_column_of(other, x, if x < gone { x } else { x + 1 })
  }
}

// It's the other one, upside down.
pub spec fn Band.is_flip_of(self, other: Band) -> Bool {
  @places.width == other.places.width and every x in 0..@places.width {
    (every k in 0..16 { @colors_at(x)[k] == other.colors_at(x)[15 - k] })
      and every row in 1..=band_rows { @is_protected(row, x) == other.is_protected(15 - row, x) }
  }
}

// Column x has the cost and both planes that the other's column had.
spec fn Band.has_words_of(self, other: Band, x: Int, other_x: Int) -> Bool {
  (place, other_place) = (@places.place(x), other.places.place(other_x))
  @cost_at(x) == other.cost_at(other_x)
    and @low.get(plane_words * place + slot_word)
      == other.low.get(plane_words * other_place + slot_word)
    and every row in 1..=band_rows {
      plane_byte(@low, row, place) == plane_byte(other.low, row, other_place)
        and plane_byte(@high, row, place) == plane_byte(other.high, row, other_place)
    }
}

spec fn flipped_word(plane: [u16], at: Int) -> u16 {
  k = at % plane_words
  if k == slot_word {
    plane.get(at) else 0
  } else {
    (plane.get(at + slot_word - 1 - 2 * k) else 0).swap_bytes()
  }
}

// The pixels that column x will have once a seam is gone.
spec fn Band.colors_without(self, seam: Column, x: Int) -> Column {
  opaque

  claim every k in 0..16 {
    result[k] == @colors_at(x_before(max(min(x, @places.width - 2), 0), seam[k]))[k]
  }

  inside = max(min(x, @places.width - 2), 0)
  column_of(k => @colors_at(x_before(inside, seam[k]))[k])
}

// The detail that a cell will have once a seam is gone, unless it's protected.
spec fn Band.detail_without(self, seam: Column, row: Int, x: Int) -> Int {
  cell_detail(
    @colors_without(seam, x - 1),
    @colors_without(seam, x),
    @colors_without(seam, x + 1),
    false,
    @first_lane,
    row,
  )
}

// It has the other's pixels, mask and costs, less those of the seam.
pub spec fn Band.is_without(self, was: Band, seam: Column) -> Bool {
  @places.width == was.places.width - 1
    and @first_lane == was.first_lane
    and every x in 0..@places.width {
      @colors_at(x) == was.colors_without(seam, x)
        and @cost_at(x) == was.cost_at(x_before(x, seam[0]))
        and every row in 1..=band_rows {
          @is_protected(row, x) == was.is_protected(row, x_before(x, seam[row]))
        }
    }
}

// Only the two pixels beside a seam get other neighbors.
proof fn details_stay(band: Band, was: Band, seam: Column, row: Int, x: Int) {
  require band.is_without(was, seam), is_seam(seam, was.places.width)
  require 1 <= row <= band_rows, 0 <= x < band.places.width
  claim seam[row] - 1 <= x <= seam[row]
    or band.true_detail(row, x) == was.true_detail(row, x_before(x, seam[row]))
  claim band.is_protected(row, x) or band.true_detail(row, x) == was.detail_without(seam, row, x)

  prove every near in x - 1..=x + 1 { band.colors_at(near) == was.colors_without(seam, near) }
}

// `near` has the places of the columns from `start - 1` to `end`.
spec fn Band.are_near(self, near: [u32], start: Int, end: Int) -> Bool {
  0 <= start < end <= @places.width
    and end - start + 2 <= near.size
    and every i in 0..end - start + 2 {
      near[i] == @places.place(max(min(start + i - 1, @places.width - 1), 0))
    }
}

// The columns from `start` up to `end` are as they'll be without the seam, in all but their mask
// and their high plane. The others are as they were.
spec fn Band.is_closed_up(self, was: Band, seam: Column, start: Int, end: Int) -> Bool {
  @colors.size == was.colors.size
    and @costs.size == was.costs.size
    and @low.size == was.low.size
    and every x in 0..@places.width {
      is_done = start <= x < end
      @slot(x) == was.slot(x)
        and @colors_at(x) == (if is_done { was.colors_without(seam, x) } else { was.colors_at(x) })
        and @cost_at(x) == was.cost_at(if is_done { x_before(x, seam[0]) } else { x })
        and every row in 1..=band_rows {
          plane_byte(@low, row, @places.place(x))
            == if is_done {
              was.detail_without(seam, row, x) % 256
            } else {
              plane_byte(was.low, row, was.places.place(x))
            }
        }
    }
}

// Only one place has changed, and it has the slot that it had.
spec fn Band.has_put(
  self,
  was: Band,
  place: Int,
  colors: Column,
  cost: u32,
  details: Column,
) -> Bool {
  slot = slot_in(was.low, place)
  @places == was.places
    and @low.size == was.low.size
    and 0 <= slot < was.colors.size
    and @colors == was.colors.with_item_at(slot, colors)
    and 0 <= place < was.costs.size
    and @costs == was.costs.with_item_at(place, cost)
    and every any_place in 0..@places.count {
      slot_in(@low, any_place) == slot_in(was.low, any_place) and every row in 1..=band_rows {
        plane_byte(@low, row, any_place)
          == if any_place == place {
            Int(details[row] % 256)
          } else {
            plane_byte(was.low, row, any_place)
          }
      }
    }
}

proof fn closes_one_more(
  band: Band,
  before: Band,
  was: Band,
  seam: Column,
  start: Int,
  x: Int,
  details: Column,
) {
  require was.is_stored(), before.places == was.places, 0 <= start <= x < was.places.width
  require before.is_closed_up(was, seam, start, x)
  require band.has_put(
    before,
    was.places.place(x),
    was.colors_without(seam, x),
    was.cost_at(x_before(x, seam[0])),
    details,
  )
  require every row in 1..=band_rows { details[row] == was.detail_without(seam, row, x) }
  claim band.is_closed_up(was, seam, start, x + 1)

  prove every other in 0..was.places.width {
    band.slot(other) == was.slot(other)
      and (other == x
        or (was.places.place(other) != was.places.place(x) and was.slot(other) != was.slot(x)))
  }
}

// The same goes for the mask.
spec fn Band.is_shifted(self, was: Band, seam: Column, start: Int, end: Int) -> Bool {
  @protected.size == was.protected.size and every x in 0..@places.width {
    every row in 1..=band_rows {
      @is_protected(row, x)
        == was.is_protected(row, if start <= x < end { x_before(x, seam[row]) } else { x })
    }
  }
}

// The columns from `start` up to `end` have their true details, and the others are as they were.
spec fn Band.is_remeasured(self, was: Band, start: Int, end: Int) -> Bool {
  @has_planes() and every x in 0..@places.width {
    @slot(x) == was.slot(x) and every row in 1..=band_rows {
      @detail_at(row, x)
        == if start <= x < end { was.true_detail(row, x) } else { was.detail_at(row, x) }
    }
  }
}

proof fn same_columns_stay_sound(band: Band, was: Band) {
  require was.is_sound(), band.is_stored(), band.has_columns_of(was, was.places.width)
  require band.places.width == was.places.width, band.first_lane == was.first_lane
  claim band.is_sound()
  claim every x: Int {
    band.places.width == 0 or band.colors_at(x) == was.colors_at(x)
  }
}

// It differs from the other in nothing but its costs and the seams that it keeps.
pub spec fn Band.is_like(self, other: Band) -> Bool {
  opaque

  @costs.size == other.costs.size
    and self == Band { ..other, costs: @costs, kept: @kept, seams_to_keep: @seams_to_keep }
}

pub spec fn are_like(bands: [Band], others: [Band]) -> Bool {
  bands.size == others.size and every number, band in bands { band.is_like(others[number]) }
}

pub proof fn like_bands_agree(band: Band, other: Band) {
  about band.is_like(other)

  require band.is_like(other)

  claim band.grid().has_details_of(other.grid())
  claim band.is_sound() or not other.is_sound(),
    band.width() == other.width(),
    band.first_lane == other.first_lane

  prove every x: Int {
    band.slot(x) == other.slot(x) and band.colors_at(x) == other.colors_at(x)
  }

  prove every x: Int, row: Int {
    band.detail_at(row, x) == other.detail_at(row, x)
      and band.true_detail(row, x) == other.true_detail(row, x)
  }

  prove band.has_room() == other.has_room(),
    band.knows_high() or not other.knows_high(),
    band.has_slots() or not other.has_slots()
  prove band.is_measured(0, band.places.width) or not other.is_measured(0, band.places.width)
}

pub proof fn sound_details_fit(band: Band) {
  require band.is_sound()
  claim band.grid().has_details_up_to(max_detail)
}

pub proof fn grid_follows(band: Band, was: Band, seam: Column) {
  require band.is_sound(), was.is_sound(), band.is_without(was, seam), is_seam(seam, was.width())
  claim band.grid().has_details_without(was.grid(), seam)
  claim every x, cost in band.grid().entry { cost == was.grid().entry[x_before(x, seam[0])] }

  prove every row in 1..=band_rows {
    every x in 0..band.width() {
      seam[row] - 1 <= x <= seam[row]
        or band.detail_at(row, x) == was.detail_at(row, x_before(x, seam[row]))
    }
  } by {
    details_stay(band, was, seam, row, x)
  }
}

// It has the other's pixels and mask, less those of the seam, whatever its costs.
pub spec fn Band.has_lost(self, was: Band, seam: Column) -> Bool {
  opaque

  @is_sound()
    and @places.width == was.places.width - 1
    and @first_lane == was.first_lane
    and every x in 0..@places.width {
      @colors_at(x) == was.colors_without(seam, x) and every row in 1..=band_rows {
        @is_protected(row, x) == was.is_protected(row, x_before(x, seam[row]))
      }
    }
}

pub proof fn like_bands_lose_alike(band: Band, other: Band, was: Band, seam: Column) {
  require band.is_like(other), other.is_sound(), other.is_without(was, seam)
  claim band.has_lost(was, seam)

  prove every x: Int {
    band.slot(x) == other.slot(x) and band.colors_at(x) == other.colors_at(x)
  }
}

pub spec fn Band.cell(self, row: Int, x: Int) -> Cell {
  (colors, lane) = (@colors_at(x), row.clamp(1, band_rows))
  Cell {
    color: colors[lane],
    is_protected: @is_protected(lane, x),
    above: colors[lane - 1],
    below: colors[lane + 1],
  }
}

pub proof fn details_are_of_cells(band: Band, row: Int, x: Int) {
  require band.is_sound(), 1 <= row <= band_rows, 0 <= x < band.width()
  claim band.grid().detail(row, x)
    == if row < band.first_lane {
      0
    } else {
      band.cell(row, x)
        .marked_detail(band.cell(row, max(x - 1, 0)), band.cell(row, min(x + 1, band.width() - 1)))
    }
}

pub proof fn like_bands_have_same_cells(band: Band, other: Band, row: Int, x: Int) {
  about band.is_like(other), band.cell(row, x)

  require band.is_like(other)

  claim band.cell(row, x) == other.cell(row, x)
}

pub proof fn lost_cells_move(band: Band, was: Band, seam: Column, row: Int, x: Int) {
  require band.has_lost(was, seam), 1 <= row <= band_rows, 0 <= x < band.width()
  claim band.first_lane == was.first_lane
  claim band.cell(row, x) == closed_cell(
    was.cell(row, x_before(x, seam[row])),
    was.cell(row, x_before(x, seam[row - 1])),
    was.cell(row, x_before(x, seam[row + 1])),
  )
}
