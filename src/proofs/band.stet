// What a band's lists mean, for its claims.
part of band

spec fn Band.cost_at(self, x: Int) -> u32 { @costs.get(@places.place(x)) else 0 }

spec fn Band.has_high_at(self, x: Int) -> Bool { @has_high.get(@places.chunk(x)) else false }

spec fn Band.detail_at(self, row: Int, x: Int) -> u16 {
  stored_detail(@low, @high, @has_high_at(x), row, @places.place(x))
}

// Its stored details, and the stored costs above them.
pub spec fn Band.grid(self) -> Grid {
  opaque

  claim result.width() == @places.width
  claim every x in 0..@places.width { result.entry[x] == @cost_at(x) }
  claim every row in 1..=band_rows {
    every x in 0..@places.width { result.detail(row, x) == @detail_at(row, x) }
  }

  Grid {
    entry: range_list(0, @places.width).map(x => @cost_at(x)),
    details: range_list(0, @places.width)
      .map(x => { range_list(1, band_rows + 1).map(row => @detail_at(row, x)) }),
  }
}

// The window has the costs and the low plane of the columns from `start` up to `end`.
spec fn Band.has_shown_low(self, window: Window, start: Int, end: Int) -> Bool {
  window.size == end - start and every i in 0..window.size {
    window.entry[i] == @cost_at(start + i) and every row in 1..=band_rows {
      plane_byte(window.low, row, i) == plane_byte(@low, row, @places.place(start + i))
    }
  }
}

// The window has their high plane up to `end`, and zeros after that.
spec fn Band.has_shown_high(self, window: Window, start: Int, end: Int) -> Bool {
  every i in 0..window.size {
    every row in 1..=band_rows {
      plane_byte(window.high, row, i)
        == if start + i < end and @has_high_at(start + i) {
          plane_byte(@high, row, @places.place(start + i))
        } else {
          0
        }
    }
  }
}

spec fn slot_in(low: [u16], place: Int) -> Int {
  claim place <= result < place + farthest_slot

  place + ((low.get(plane_words * place + slot_word) else 0) - place).floor_mod(farthest_slot)
}

spec fn Band.slot(self, x: Int) -> Int { slot_in(@low, @places.place(x)) }

// The pixels in a column. Beyond the picture's edge, the nearest column repeats.
pub spec fn Band.colors_at(self, x: Int) -> Column {
  @colors.get(@slot(max(min(x, @places.width - 1), 0))) else blank_column
}

pub spec fn Band.is_protected(self, row: Int, x: Int) -> Bool {
  has_lane(@protected.get(@slot(x)) else 0, row)
}

// The detail that a cell ought to have, going by the pixels and the mask.
pub spec fn Band.true_detail(self, row: Int, x: Int) -> Int {
  cell_detail(
    @colors_at(x - 1),
    @colors_at(x),
    @colors_at(x + 1),
    @is_protected(row, x),
    @first_lane,
    row,
  )
}

spec fn cell_detail(
  left: Column,
  own: Column,
  right: Column,
  is_protected: Bool,
  first_lane: Int,
  row: Int,
) -> Int {
  if is_protected { return off_limits }
  if row < max(first_lane, 1) or row > band_rows { 0 } else { detail_in(left, own, right, row) }
}

// The same, while each column's slot is its x.
spec fn Band.packed_detail(self, row: Int, x: Int) -> Int {
  cell_detail(
    @colors.get(max(x - 1, 0)) else blank_column,
    @colors.get(x) else blank_column,
    @colors.get(min(x + 1, @colors.size - 1)) else blank_column,
    has_lane(@protected.get(x) else 0, row),
    @first_lane,
    row,
  )
}

spec fn Band.has_room(self) -> Bool {
  @protected.size == @colors.size
    and @costs.size >= @places.count
    and @low.size >= plane_words * @places.count
    and @low.size % plane_words == 0
    and (@high.is_empty() or @high.size == @low.size)
    and @has_high.size == @places.count.ceil_div(1 << @places.chunk_bits)
}

// A chunk's high plane is all zeros until `has_high` says otherwise.
spec fn Band.knows_high(self) -> Bool {
  every x in 0..@places.width {
    every row in 1..=band_rows {
      @has_high_at(x) or plane_byte(@high, row, @places.place(x)) == 0
    }
  }
}

// Each column has a slot of its own, which is near enough to its place for 16 bits to find it.
spec fn Band.has_slots(self) -> Bool {
  0 <= @colors.size - @places.count < farthest_slot / 2
    and (every x in 0..@places.width { @slot(x) - x <= @colors.size - @places.width })
    and every later in 0..@places.width {
      every x in 0..later { @slot(later) - @slot(x) >= later - x }
    }
}

spec fn Band.has_planes(self) -> Bool { @has_room() and @knows_high() }

spec fn Band.is_stored(self) -> Bool { @has_planes() and @has_slots() }

spec fn Band.is_measured(self, start: Int, end: Int) -> Bool {
  every x in start..end {
    every row in 1..=band_rows { @detail_at(row, x) == @true_detail(row, x) }
  }
}

// Nothing is protected in the rows that are outside the picture.
spec fn Band.is_clear_outside(self) -> Bool {
  0 <= @first_lane <= band_rows and every x in 0..@places.width {
    every row in 1..@first_lane { not @is_protected(row, x) }
  }
}

// Every stored detail is the true one.
pub spec fn Band.is_sound(self) -> Bool {
  opaque

  @is_stored() and @is_clear_outside() and @is_measured(0, @places.width)
}

// The column at `place` has this slot and these details, where it isn't protected. The others are
// as they were.
spec fn Band.has_stored(self, was: Band, place: Int, slot: Int, measured: Column) -> Bool {
  every x in 0..@places.width {
    if @places.place(x) == place {
      (@slot(x) == slot or not place <= slot < place + farthest_slot)
        and every row in 1..=band_rows {
          @detail_at(row, x)
            == if has_lane(@protected.get(slot) else 0, row) {
              Int(off_limits)
            } else {
              measured[row]
            }
        }
    } else {
      @slot(x) == was.slot(x)
        and every row in 1..=band_rows { @detail_at(row, x) == was.detail_at(row, x) }
    }
  }
}

// Column x has the pixels, the mask, the details and the cost that the other's column had.
spec fn Band.has_column_of(self, other: Band, x: Int, other_x: Int) -> Bool {
  @cost_at(x) == other.cost_at(other_x)
    and @colors_at(x) == other.colors_at(other_x)
    and every row in 1..=band_rows {
      @is_protected(row, x) == other.is_protected(row, other_x)
        and @detail_at(row, x) == other.detail_at(row, other_x)
    }
}

// It has the other's columns, apart from any at `gone`.
spec fn Band.has_columns_of(self, other: Band, gone: Int) -> Bool {
  every x in 0..@places.width {
    @has_column_of(other, x, if x < gone { x } else { x + 1 })
  }
}

// It's the other one, upside down.
pub spec fn Band.is_flip_of(self, other: Band) -> Bool {
  @places.width == other.places.width and every x in 0..@places.width {
    (every k in 0..16 { @colors_at(x)[k] == other.colors_at(x)[15 - k] })
      and every row in 1..=band_rows { @is_protected(row, x) == other.is_protected(15 - row, x) }
  }
}

// Column x has the cost and both planes that the other's column had.
spec fn Band.has_words_of(self, other: Band, x: Int, other_x: Int) -> Bool {
  (place, other_place) = (@places.place(x), other.places.place(other_x))
  @cost_at(x) == other.cost_at(other_x)
    and @low.get(plane_words * place + slot_word)
      == other.low.get(plane_words * other_place + slot_word)
    and every row in 1..=band_rows {
      plane_byte(@low, row, place) == plane_byte(other.low, row, other_place)
        and plane_byte(@high, row, place) == plane_byte(other.high, row, other_place)
    }
}

spec fn flipped_word(plane: [u16], at: Int) -> u16 {
  k = at % plane_words
  if k == slot_word {
    plane.get(at) else 0
  } else {
    (plane.get(at + slot_word - 1 - 2 * k) else 0).swap_bytes()
  }
}
