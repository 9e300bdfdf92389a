// Makes a band wider, by putting the seams that were taken from it back, twice.
import ./columns { Column, Pixels, View, blank_column, column_of, greatest, lanes_where, least }

// What a seam took from a band: in each lane, the pixel's x at the time, and its color.
pub data Taken { xs: Column, colors: Column }

// A band as it was. `slots` has each column's index, and `taken` has the lanes that seams took.
type Restored { colors: List<Column>, taken: List<u16>, protected: List<u16>, slots: List<u32> }

// `seams` are in the order in which they were taken, and the same way up as the band is stored.
pub simd fn widened(left: View, seams: [Taken]) -> Pixels {
  width = left.slots.size + seams.size
  var band = Restored {
    colors: List(),
    taken: List.filled(width, 0),
    protected: List.filled(width, 0),
    slots: List.filled_by(left.slots.size, x => u32(x)),
  }

  band.colors.reserve_exact(width)
  for x, slot in left.slots {
    band.colors.push(left.upright(left.colors[slot]))
    band.protected[x] = left.protected_at(x)
  }

  for seam in reverse seams {
    band.put_back(left.upright(seam.xs), left.upright(seam.colors))
  }

  band.doubled(width + seams.size)
}

inline fn Restored.put_back(edit self, xs: Column, colors: Column) {
  (start, end) = (Int(least(xs)), Int(greatest(xs)))
  @slots.insert(end, u32(@colors.size))
  @colors.push(blank_column)

  // The pixels after the seam move over by one. The first column has none of those.
  var before = blank_column, taken_before: u16 = 0, protected_before: u16 = 0
  for i, slot in @slots[start..=end] {
    x = u32(start + i)
    (own, taken, protected) = (@colors[slot], @taken[slot], @protected[slot])
    (kept, moved) = (lanes_where(k => xs[k] > x), lanes_where(k => xs[k] < x))
    @colors[slot] =
      column_of(k => if xs[k] > x { own[k] } else if xs[k] < x { before[k] } else { colors[k] })
    @taken[slot] = (taken & kept) | (taken_before & moved) | ~(kept | moved)
    @protected[slot] = (protected & kept) | (protected_before & moved)
    (before, taken_before, protected_before) = (own, taken, protected)
  }
}

// Repeats each pixel that was taken.
simd fn Restored.doubled(self, width: Int) -> Pixels {
  // Every pixel is stored twice, and the next one may overwrite the second.
  var colors = List.filled(width + 1, blank_column), protected = List.filled(width, u16(0))
  var ends = [u32(0); 16]
  for slot in @slots {
    (column, taken) = (@colors[slot], @taken[slot])
    var guarded = @protected[slot]
    while guarded != 0 {
      lane = guarded.trailing_zeros()
      protected[ends[lane]] |= u16(1) << lane
      guarded &= guarded - 1
    }

    for lane in 0..16 {
      end = Int(ends[lane])
      colors[end + 1][lane] = column[lane]
      colors[end][lane] = column[lane]
    }

    ends = column_of(k => ends[k] + 1 + ((u32(taken) >> k) & 1))
  }

  colors.truncate(width)
  Pixels { colors, protected }
}
