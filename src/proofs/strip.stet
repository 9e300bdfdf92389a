// How far each strip has got, for the claims of `fill`. `truth` is the whole table's grid.
part of strip

// The row of the table that's above the band that it has got to.
spec fn Strip.top(self) -> Int { @band * band_rows }

spec fn Strip.has(self, inside: Int, x: Int) -> Bool {
  @origin() + swing + 1 + inside <= x < @origin() + swing + 1 + @pitch - inside
}

// `costs` has those of a row, between the strip's edges when they have this inset.
spec fn Strip.holds(self, costs: Row, row: Int, inside: Int) -> Bool {
  every i in swing + 1 + inside..swing + 1 + @pitch - inside {
    0 <= i < costs.size and costs[i] == @truth.cost(row, @origin() + i)
  }
}

// It has the edges above the first `rows` rows of a narrowing trapezoid that's below row `top`.
spec fn Strip.has_edges(self, top: Int, rows: Int) -> Bool {
  every row in 0..min(rows, band_rows) {
    (left, right) = (@origin() + row + 1, @origin() + @pitch + 2 * swing - row - 1)
    @edges[row][0] == @truth.cost(top + row, left)
      and @edges[row][1] == @truth.cost(top + row, left + 1)
      and @edges[row][2] == @truth.cost(top + row, right)
      and @edges[row][3] == @truth.cost(top + row, right + 1)
  }
}

// The neighbor is strip `number`, and has filled the band that this one has got to, unless there's
// no such strip.
spec fn Strip.can_read(self, neighbor: Strip?, number: Int) -> Bool {
  other = neighbor else return number < 0 or number * @pitch >= @width + 2 * swing
  other.number == number
    and other.pitch == @pitch
    and other.truth == @truth
    and other.has_edges(@top(), band_rows)
}

spec fn Strip.is_between(self, before: Strip?, after: Strip?) -> Bool {
  @can_read(before, @number - 1) and @can_read(after, @number + 1)
}

// They're every other strip of the table, from number `first` on.
spec fn are_strips(strips: [Strip], first: Int, pitch: Pitch, truth: Grid) -> Bool {
  (2 * strips.size + first) * pitch >= truth.width() + 2 * swing and every k, own in strips {
    own.number == 2 * k + first and own.pitch == pitch and own.truth == truth
  }
}

// It has filled its trapezoids in this step. Before step 0, it has only the costs above the table.
spec fn Strip.has_done(self, step: Int, bands: Int) -> Bool {
  if step < 0 { return @band == 0 and @holds(@costs, 0, -swing) }
  (step == 0 or @holds(@widest, step * band_rows, -swing))
    and if step < bands {
      @band == step + 1
        and @holds(@costs, @top(), swing)
        and @has_edges(step * band_rows, band_rows)
    }
}

// The steps before this one are done, and it's the turn of the working strips.
spec fn is_turn(
  working: [Strip],
  resting: [Strip],
  step: Int,
  bands: Int,
  pitch: Pitch,
  truth: Grid,
) -> Bool {
  are_strips(working, step % 2, pitch, truth)
    and are_strips(resting, 1 - step % 2, pitch, truth)
    and (every own in working { own.has_done(step - 2, bands) })
    and every own in resting { own.has_done(step - 1, bands) }
}

// The cost at x is right in the row above band `number`. After the last band comes `last_row`.
spec fn is_set(bands: [Band], last_row: [u32], truth: Grid, number: Int, x: Int) -> Bool {
  costs = if bands.get(number) is some(band) { band.grid().entry[..] } else { last_row }
  costs.get(x) is some(cost) and cost == truth.cost(number * band_rows, x)
}

// The same goes for all of a strip's columns, when its edges have this inset.
spec fn Strip.has_set(self, bands: [Band], last_row: [u32], number: Int, inside: Int) -> Bool {
  every x in 0..@width {
    not @has(inside, x) or is_set(bands, last_row, @truth, number, x)
  }
}

// It has set the last rows of its trapezoids in this step.
spec fn Strip.has_handed_over(self, bands: [Band], last_row: [u32], step: Int) -> Bool {
  (step == 0 or @has_set(bands, last_row, step, -swing))
    and (step == bands.size or @has_set(bands, last_row, step + 1, swing))
}

// No cost that was right has gone wrong, and nothing but costs has changed.
spec fn stays_set(
  bands: [Band],
  last_row: [u32],
  were: [Band],
  old_row: [u32],
  truth: Grid,
) -> Bool {
  is_stack(truth, bands)
    and are_like(bands, were)
    and last_row.size == old_row.size
    and every number in 0..=bands.size {
      every x in 0..truth.width() {
        is_set(bands, last_row, truth, number, x) or not is_set(were, old_row, truth, number, x)
      }
    }
}

// One kind of strip at its widest and the other at its narrowest cover a row between them.
proof fn strips_cover(
  wide: [Strip],
  narrow: [Strip],
  step: Int,
  pitch: Pitch,
  truth: Grid,
  x: Int,
) {
  require step >= 1, 0 <= x < truth.width()
  require are_strips(wide, step % 2, pitch, truth), are_strips(narrow, 1 - step % 2, pitch, truth)
  claim (any own in wide { own.has(-swing, x) }) or any own in narrow { own.has(swing, x) }

  // Some trapezoid has the cell, in the last row of the band above.
  cell_is_filled_once(truth.width(), pitch, step - 1, band_rows - 1, x)
  number = strip_at(pitch, step - 1, band_rows - 1, x)
  prove if number % 2 == step % 2 {
    number / 2 < wide.size and wide[number / 2].has(-swing, x)
  } else {
    number / 2 < narrow.size and narrow[number / 2].has(swing, x)
  }
}
