// Fills a new cost table in interlocking trapezoids. Each strip of it owns the row that it has got
// to, so a thread can fill it while others read theirs.
import ./band { Band }
import ./columns { band_rows }
import ./seams { blocked }
import ./tiling { Pitch, Slope, Span, inset, swing, trapezoids }
import ./window { Window, fill_row, max_columns }

// Its rows start at column `origin`, which is just left of its widest. `set_costs` reads 16 more.
type Row = [u32; max_columns + 16]

type Strip {
  origin: Int,
  pitch: Pitch,
  width: Size,  // The picture's. Cells outside it stay blocked.
  costs: Row,
  window: Window = Window.new(),

  // The two outer costs on each side, above each row of its latest narrowing trapezoid.
  edges: [[u32; 4]; band_rows] = [[blocked; 4]; band_rows],

  // The last row of its latest widening trapezoid.
  widest: Row = [blocked; max_columns + 16],
}

// Gives every band but the first its costs, and returns those of the last band's last row.
pub fn fill(edit bands: [Band], width: Size, pitch: Pitch) -> List<u32> {
  claim every i, band in bands { band.is_like((old bands)[i]) }

  // The even and the odd strips are in lists of their own, since each step edits one and reads the
  // other.
  var by_parity = [List<Strip>(), List<Strip>()], last_row = List.filled(width, u32(0))
  for number in 0..(width + 2 * swing).ceil_div(pitch) {
    by_parity[number % 2].push(Strip.new(number, pitch, width))
  }

  for step in 0..=bands.size {
    parity = step % 2
    shapes = trapezoids(step, bands.size)
    by_parity.edit_two(parity, 1 - parity, (edit working, edit resting) => {
      working.parallel_each((k, edit own) => {
        for (number, slope) in shapes {
          own.fill(bands[number], slope, resting.get(k + parity - 1), resting.get(k + parity))
        }
      })
    })

    for own in by_parity[parity] {
      for (number, slope) in shapes {
        span = own.span(inset(slope, band_rows - 1))
        if span.is_empty() { continue }
        costs = (if slope is :widening { own.widest[..] } else { own.costs[..] })[span.start
          - own.origin..]
        if edit bands.get(number + 1) is some(next) {
          _ = next.set_costs(span, costs)
        } else {
          last_row[span.start..span.end].copy_from(costs[..span.end - span.start])
        }
      }
    }
  }

  last_row
}

fn Strip.new(number: Size, pitch: Pitch, width: Size) -> Strip {
  origin = number * pitch - 2 * swing - 1
  var costs = [blocked; max_columns + 16]
  costs[max(-origin, 0)..min(width - origin, max_columns)].fill(0)
  Strip { origin, pitch, width, costs }
}

// Returns the picture's columns that a row with this inset has.
inline fn Strip.span(self, inside: Int) -> Span {
  left = @origin + swing + 1
  Span { start: left + inside, end: left + @pitch - inside }.within(Span { start: 0, end: @width })
}

// Fills one trapezoid.
simd fn Strip.fill(edit self, band: Band, slope: Slope, before: read Strip?, after: read Strip?) {
  shown = @span(-swing)
  band.show(shown, edit @window)
  @window.unpack()
  for row in 0..band_rows {
    inside = inset(slope, row)

    // A row reads these two costs above each of its ends.
    (left, right) = (swing + inside, swing + @pitch - inside)
    if slope is :narrowing {
      @edges[row] = [@costs[left], @costs[left + 1], @costs[right], @costs[right + 1]]
    } else {
      for k in 0..2 {
        @costs[left + k] = if before is some(other) { other.edges[row][2 + k] } else { blocked }
        @costs[right + k] = if after is some(other) { other.edges[row][k] } else { blocked }
      }
    }

    span = @span(inside)
    if span.is_empty() { continue }
    (start, end) = (span.start - @origin, span.end - @origin)
    var above = [u32(0); max_columns]
    above[..end - start + 2].copy_from(@costs[start - 1..end + 1])
    details = @window.details_in(row)[span.start - shown.start..span.end - shown.start]
    fill_row(above[..end - start + 2], details, edit @costs[start..end])
  }

  if slope is :widening { @widest = @costs }
}
