// The connected areas of a mask. A seam passes each one wholly on its left or its right, so they
// keep their shapes whatever is carved. Pixels that touch only at a corner are separate.
import ./columns { band_rows }
import ./tiling { Span }
import ./wallpaper { Wallpaper }

// The widest area and the tallest needn't be the same one.
pub data Areas { count: Int, widest: Int, tallest: Int }

// An area that has joined another has that one as its `parent`. The others have themselves.
type Area { parent: Int, columns: Span, rows: Span }

pub fn measure(picture: Wallpaper) -> Areas {
  measure_mask(picture.bands.map(band => band.protected[..]))
}

// `mask` has each band's protected lanes.
pub fn measure_mask(mask: [[u16]]) -> Areas {
  var areas = List<Area>(), above = List<(Span, Int)>()
  for number, band in mask {
    for row, runs in runs_in(band) {
      above = add_row(edit areas, number * band_rows + row, runs, above)
    }
  }

  var found = Areas { count: 0, widest: 0, tallest: 0 }
  for i, area in areas {
    if area.parent != i { continue }
    found.count += 1
    found.widest = max(found.widest, area.columns.end - area.columns.start)
    found.tallest = max(found.tallest, area.rows.end - area.rows.start)
  }

  found
}

// Returns each row's runs of protected pixels, from the left.
fn runs_in(protected: [u16]) -> List<List<Span>> {
  var runs = List.filled(band_rows, List<Span>()), before: u16 = 0
  if not has_protection(protected) { return runs }
  for x, lanes in protected {
    var changed = lanes ^ before
    while changed != 0 {
      lane = changed.trailing_zeros()
      if edit runs[lane - 1].last() is some(run) and run.end > x {
        run.end = x
      } else {
        runs[lane - 1].push(Span { start: x, end: protected.size })
      }

      changed &= changed - 1
    }

    before = lanes
  }

  runs
}

simd fn has_protection(protected: [u16]) -> Bool { protected.any(lanes => lanes != 0) }

// Joins each run to the areas of the runs that it touches above. Returns the runs with their areas.
fn add_row(
  edit areas: List<Area>,
  y: Int,
  runs: [Span],
  above: [(Span, Int)],
) -> List<(Span, Int)> {
  var labeled = List<(Span, Int)>(), next = 0
  for run in runs {
    while next < above.size and above[next].0.end <= run.start { next += 1 }
    var own = Area { parent: areas.size, columns: run, rows: Span { start: y, end: y + 1 } }
    for (other, label) in above[next..] {
      if other.start >= run.end { break }
      root = root_of(edit areas, label)
      own.columns = own.columns.joined(areas[root].columns)
      own.rows = own.rows.joined(areas[root].rows)
      if own.parent == areas.size { own.parent = root } else { areas[root].parent = own.parent }
    }

    if own.parent == areas.size { areas.push(own) } else { areas[own.parent] = own }
    labeled.push((run, own.parent))
  }

  labeled
}

fn root_of(edit areas: [Area], start: Int) -> Int {
  var at = start
  while areas[at].parent != at {
    areas[at].parent = areas[areas[at].parent].parent
    at = areas[at].parent
  }

  at
}
