// Takes a seam out of a band.
part of band

// A seam crosses at most 16 columns, and its removal reads two more on each side.
const most_near = 20

// The places of those columns, with room for a vector to be stored after any of them.
type Near = [u32; most_near + 32]

// Takes a pixel out of each lane, at the x that `seam` has for it, and measures the details beside
// those again. Each cost stays with its pixel in lane 0.
pub simd fn Band.remove(edit self, seam: Column) {
  require @width() > 0
  proved require @is_sound(), is_seam(seam, @width())
  claim @is_sound(), @is_without(old self, seam)

  if @width() == 1 {
    if @kept.size < @seams_to_keep { @keep(seam, 0, [u32(@places.place_of(0))]) }
    return @drop_column(0, @places.place_of(0))
  }

  // Only these columns, as they'll be numbered afterward, get other pixels or other neighbors.
  (start, end) = (max(Int(least(seam)) - 1, 0), min(Int(greatest(seam)), @width() - 2) + 1)
  (near, has_high) = @places_near(start, end + 1)
  if @kept.size < @seams_to_keep { @keep(seam, start, near[1..end - start + 2]) }
  spec was = self
  has_large = @take_out(seam, start, end, near, has_high)
  if has_high or has_large { @measure_large(start, end) }
  prove @is_without(was, seam)
  prove every x in 0..@width() {
    every row in 1..=band_rows { @detail_at(row, x) == @true_detail(row, x) }
  } by {
    details_stay(self, was, seam, row, x)
    prove has_high or not start <= x < end or not @is_protected(row, x) by {
      prove was.detail_at(row, x_before(x, seam[row]))
        == was.true_detail(row, x_before(x, seam[row]))
    }
  }

  prove @is_sound()
  spec sound = self
  if @places.is_sparse() {
    @close_holes()
    proof same_columns_stay_sound(self, sound)
  }
}

// Removes the seam's pixels, and sets the low plane from `start` up to `end`. Returns whether any
// of those details needs a high plane too.
inline fn Band.take_out(
  edit self,
  seam: Column,
  start: Int,
  end: Int,
  near: Near,
  has_high: Bool,
) -> Bool {
  proved require @is_sound(), @are_near(near, start, end + 1)
  proved require every k in 0..16 {
    (start == 0 or start < seam[k]) and (seam[k] < end or end == @width() - 1) and seam[k] <= end
  }

  proved require has_high or every x in start..=end { not @has_high_at(x) }
  claim @is_stored(), @is_without(old self, seam)
  claim every x in 0..@width() {
    every row in 1..=band_rows {
      if start <= x < end {
        has_high or result or @detail_at(row, x) == (old self).detail_without(seam, row, x)
      } else {
        @detail_at(row, x) == (old self).detail_at(row, x_before(x, end))
      }
    }
  }

  spec was = self
  has_large = @close_up(seam, start, end, near)
  prove @is_stored()
  if has_high { @shift_protection(seam, start, end, near) }
  prove every x in 0..@width() {
    every row in 1..=band_rows {
      @is_protected(row, x)
        == was.is_protected(row, if start <= x < end { x_before(x, seam[row]) } else { x })
    }
  } by {
    prove was.detail_at(row, x) == was.true_detail(row, x)
    prove x + 1 == @width() or was.detail_at(row, x + 1) == was.true_detail(row, x + 1)
  }

  // That has left the column at `end` spare.
  @drop_column(end, near[end - start + 1])
  prove every x in end..@width() { was.colors_without(seam, x) == was.colors_at(x + 1) }
  prove every x in 0..start { was.colors_without(seam, x) == was.colors_at(x) }
  has_large
}

// Moves the pixels and costs after the seam over by one, from `start` up to `end`.
inline fn Band.close_up(edit self, seam: Column, start: Int, end: Int, near: Near) -> Bool {
  proved require @is_stored(), @are_near(near, start, end + 1)
  proved require start == 0 or every k in 0..16 { start < seam[k] }
  claim @is_closed_up(old self, seam, start, end)
  claim result or every x in start..end {
    every row in 1..=band_rows { (old self).detail_without(seam, row, x) <= 255 }
  }

  spec was = self
  (inside, last, top) = (@inside(), @width() - 2, Int(seam[0]))
  var place = Int(near[1]), next_place = Int(near[2])
  var slot = @slot_at(place), next_slot = @slot_at(next_place)
  var next_old = @colors[next_slot], colors = closed_up(seam, start, @colors[slot], next_old)
  prove start == end or colors == was.colors_without(seam, start)
  prove start == 0 or @colors_at(start - 1) == was.colors_without(seam, start - 1)
  var left = differences(colors, if start == 0 { colors } else { @colors[@slot_at(near[0])] })
  var largest = blank_column
  for i, later_place in near[3..end - start + 3] {
    invariant @is_closed_up(was, seam, start, start + i)
    invariant if start + i < end {
      place == @places.place(start + i)
        and next_place == @places.place(start + i + 1)
        and slot == was.slot(start + i)
        and next_slot == was.slot(start + i + 1)
        and next_old == was.colors_at(start + i + 1)
        and colors == was.colors_without(seam, start + i)
        and are_differences(left, was.colors_without(seam, start + i - 1), colors)
    }

    invariant every x in start..start + i {
      every row in 1..=band_rows { was.detail_without(seam, row, x) <= largest[row] }
    }

    x = start + i
    later_slot = @slot_at(later_place)
    later_old = @colors[later_slot]
    prove x == last or (later_slot == was.slot(x + 2) and later_old == was.colors_at(x + 2))
    next = if x < last { closed_up(seam, x + 1, next_old, later_old) } else { colors }
    prove next == was.colors_without(seam, x + 1)
    right = differences(colors, next)
    details = masked(details_of(colors, left, right), inside)
    largest = column_of(k => max(largest[k], details[k]))
    from = place + Int(top <= x) * (next_place - place)
    prove @cost_at(x) == was.cost_at(x) and @cost_at(x + 1) == was.cost_at(x + 1)
    spec before = self
    @put_column(place, slot, colors, @costs[from], details)
    proof closes_one_more(self, before, was, seam, start, x, details)
    (colors, next_old, left) = (next, later_old, right)
    (place, next_place, slot, next_slot) = (next_place, later_place, next_slot, later_slot)
  }

  is_large(largest)
}

inline fn Band.put_column(
  edit self,
  place: Int,
  slot: Int,
  colors: Column,
  cost: u32,
  details: Column,
) {
  proved require slot == slot_in(@low, place)
  claim @has_put(old self, place, colors, cost, details)

  @colors[slot] = colors
  @costs[place] = cost
  store(edit @low, plane_words * place, low_plane(details, slot))
}

// Returns the places of the columns from `start - 1` to `end`, and whether any may have a high
// plane. At the picture's edge, the nearest one repeats.
inline fn Band.places_near(self, start: Int, end: Int) -> (Near, Bool) {
  proved require 0 <= start < end <= @width(), end - start + 2 <= most_near
  claim @are_near(result.0, start, end)
  claim result.1 or every x in start..end { not @has_high_at(x) }

  var near: Near = [0; most_near + 32], has_high = false
  span = Span { start: max(start - 1, 0), end: min(end + 1, @width()) }
  @places.each_run(span, (x, run) => {
    invariant every i in span.start - start + 1..x - start + 1 {
      near[i] == @places.place(start + i - 1)
    }

    var numbers = [u32(0); 32]
    first = Position(run.place)
    for k in 0..32 { numbers[k] = first + u32(k) }
    store(edit near, x - start + 1, numbers)
    has_high = has_high | @has_high[run.chunk]
  })

  if start == 0 { near[0] = near[1] }
  if end == @width() { near[end - start + 1] = near[end - start] }
  (near, has_high)
}

// Measures some columns again, where they may be protected or have details that need both planes.
simd fn Band.measure_large(edit self, start: Int, end: Int) {
  proved require @is_stored(), 0 <= start < end <= @width(), end - start + 2 <= most_near
  claim @is_remeasured(old self, start, end)

  spec was = self
  (near, _) = @places_near(start, end)
  inside = @inside()
  var slot = @slot_at(near[1]), left = differences(@colors[slot], @colors[@slot_at(near[0])])
  for x in start..end {
    invariant @is_remeasured(was, start, x)
    invariant x == end
      or (slot == was.slot(x) and are_differences(left, was.colors_at(x - 1), was.colors_at(x)))

    next_slot = @slot_at(near[x - start + 2])
    right = differences(@colors[slot], @colors[next_slot])
    prove @colors[slot] == was.colors_at(x) and @colors[next_slot] == was.colors_at(x + 1)
    details = masked(details_of(@colors[slot], left, right), inside)
    prove every row in 1..=band_rows {
      was.is_protected(row, x) or details[row] == was.true_detail(row, x)
    }

    @store_details(near[x - start + 1], slot, details)
    prove every other in 0..@width() { (other == x) == (@places.place(other) == @places.place(x)) }
    (slot, left) = (next_slot, right)
  }
}

// Returns column x as it is without the seam, given it and the next as they were.
inline fn closed_up(seam: Column, x: Int, own: Column, next: Column) -> Column {
  column = u32(x)
  column_of(k => if seam[k] <= column { next[k] } else { own[k] })
}

inline fn Band.shift_protection(edit self, seam: Column, start: Int, end: Int, near: Near) {
  proved require @is_stored(), @are_near(near, start, end + 1)
  claim @is_shifted(old self, seam, start, end)

  for x in start..end {
    invariant @is_shifted(old self, seam, start, x)

    (slot, next_slot, column) =
      (@slot_at(near[x - start + 1]), @slot_at(near[x - start + 2]), u32(x))
    prove slot == @slot(x) and next_slot == @slot(x + 1)
    moved = lanes_where(k => seam[k] <= column)
    @protected[slot] = blended(@protected[slot], @protected[next_slot], moved)
  }
}

// Returns the lanes of `next` that `moved` has, and the others of `own`.
inline fn blended(own: u16, next: u16, moved: u16) -> u16 {
  claim every k in 0..16 {
    has_lane(result, k) == has_lane(if has_lane(moved, k) { next } else { own }, k)
  }

  (own & ~moved) | (next & moved)
}

inline fn Band.keep(edit self, seam: Column, start: Int, places: [u32]) {
  var colors = blank_column
  for i, place in places {
    (x, own) = (u32(start + i), @colors[@slot_at(place)])
    colors = column_of(k => if seam[k] == x { own[k] } else { colors[k] })
  }

  @kept.push(Taken { xs: seam, colors })
}
