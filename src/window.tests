import random
import ./details { off_limits }

type Few = Int where 1 <= it <= block_columns
type Many = Int where 1 <= it <= max_columns

// How far apart the costs above a band are. The middle two are near the limits of 16 bits.
table Spread | range: Int {
  ties       | 2
  near_high  | 8_500
  near_low   | 62_500
  huge       | 1 << 30
}

table Details | range: Int {
  faint       | 2
  low         | 256
  high        | max_detail + 1
}

data Sample { seed: u32, spread: Spread, details: Details, has_walls: Bool }

// Returns the costs above a band, and its rows of details. Half of those are the largest there is.
fn Sample.band(self, width: Int) -> (List<u32>, List<List<u16>>) {
  var rng = random.new(@seed)
  base = rng.below(1 << 29)
  entry = List<u32>.filled_by(width, _ => if @has_walls and rng.below(5) == 0 {
    blocked
  } else {
    u32(base + rng.below(@spread.range))
  })

  rows = List.filled_by(band_rows, _ => List<u16>.filled_by(width, _ => {
    if @has_walls and rng.below(5) == 0 { return off_limits }
    u16(min(rng.below(2 * @details.range - 1), @details.range - 1))
  }))

  (entry, rows)
}

fn window_of(entry: [u32], rows: [List<u16>]) -> Window {
  var low = List.filled(plane_words * room, u16(0)), high = List.filled(low.size, u16(0))
  for y, row in rows {
    for x, detail in row {
      low[plane_words * x + y / 2] |= (detail & 0xff) << (8 * (y % 2))
      high[plane_words * x + y / 2] |= (detail >> 8) << (8 * (y % 2))
    }
  }

  var window = Window.new()
  window.add(low, entry.list() + List.filled(copied_together, u32(0)), entry.size)
  if high.any(word => word != 0) {
    window.clear_high()
    window.set_high(0, high[..plane_words * entry.size])
  }

  window
}

fn plain_costs(entry: [u32], rows: [List<u16>]) -> List<List<u32>> {
  var all = [entry.list()].list()
  for y, row in rows {
    next = List<u32>.filled_by(row.size, x => {
      above = all[y][max(x - 1, 0)..min(x + 2, row.size)].min() else blocked
      if above == blocked or row[x] == off_limits { blocked } else { above + row[x] }
    })

    all.push(next)
  }

  all
}

fn expect_plain_exit(entry: [u32], rows: [List<u16>]) {
  var window = window_of(entry, rows)
  window.deal()
  window.sweep()
  expect window.exit[..entry.size] == plain_costs(entry, rows)[band_rows]
}

test "a sweep gives the costs that plain rows do" (sample: Sample, width: Many) {
  (entry, rows) = sample.band(width)
  expect_plain_exit(entry, rows)
}

test "so it does with each number of blocks" {
  sample = Sample { seed: 1, spread: :ties, details: :low, has_walls: each(false, true) }
  (entry, rows) = sample.band(block_columns * each(1..=10) - each(0, 31))
  expect_plain_exit(entry, rows)
}

test "a cost at the very limit of 16 bits isn't taken for a blocked one" {
  detail = each(255, max_detail)
  var entry = List.filled(40, u32(7 + Int(walled) - band_rows * detail + each(-1, 0, 1)))
  entry[0] = 7
  expect_plain_exit(entry, List.filled(band_rows, List.filled(40, u16(detail))))
}

test "a trace takes the cheapest way up, and ties go to the side that's asked for" (
  sample: Sample,
  width: Few,
  end: u8,
  lean: Lean,
) {
  (entry, rows) = sample.band(width)
  costs = plain_costs(entry, rows)
  var x = Int(end) % width, window = window_of(entry, rows), path = blank_column
  if costs[band_rows][x] == blocked { return }
  window.trace(x, lean, 100, edit path)
  for y in reverse 0..band_rows {
    open = [x - 1, x, x + 1].filter(near => 0 <= near < width)
    x = open.min_by(near => (costs[y][near], if lean is :left { near } else { -near })) else -1
    expect path[y] == 100 + x
  }
}
