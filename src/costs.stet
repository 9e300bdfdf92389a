// The cost of the cheapest path from the top row to each pixel.
import parallel
import ./grid { Grid, Side }
import ./seams { Seam, blocked, cheapest, lean_for }
import ./strip { Strip, lookahead }
import ./tiling { Span, Tiling, no_span }

// The even and the odd strips are in lists of their own, since each step edits one and reads the
// other.
pub type CostTable {
  tiling: Tiling,
  pub readonly width: Size,
  height: Side,
  by_parity: [List<Strip>; 2],
}

pub fn CostTable.new(details: Grid<u16>, tiling: Tiling) -> CostTable {
  Grid { width, height, .. } = details
  by_parity = make_strips(tiling, width, height, (edit made) => {
    for y in 0..height { made.load_details(y, details.row(y)) }
  })

  var costs = CostTable { tiling, width, height, by_parity }
  costs.fill(List.filled(height, Span { start: 0, end: width }))
  costs
}

inline fn make_strips(
  tiling: Tiling,
  width: Size,
  height: Side,
  load: pure fn(edit Strip),
) -> [List<Strip>; 2] {
  strips = parallel.filled_by(strip.count_for(tiling, width), number => {
    var made = Strip.new(tiling, number, height)
    load(edit made)
    made
  })

  var by_parity = [List<Strip>(), List<Strip>()]
  for number, made in take strips { by_parity[number % 2].push(made) }
  by_parity
}

inline fn CostTable.strip_count(self) -> Int { @by_parity[0].size + @by_parity[1].size }

inline fn CostTable.strip(self, number: Size) -> edit Strip { @by_parity[number % 2][number / 2] }

// Returns the number of the strip that holds a cell. The search starts from the strip `near`.
inline fn CostTable.strip_at(self, x: Int, y: Int, near: Size) -> Size {
  var number = near
  while x < @strip(number).span(y).start { number -= 1 }
  while x >= @strip(number).span(y).end { number += 1 }
  number
}

// Recomputes each row's `stale` cells, and whatever that affects. Threads meet after each step.
fn CostTable.fill(edit self, stale: [Span]) {
  for number in 0..@strip_count() { @strip(number).rest() }
  for step in 0..@tiling.step_count(@height) {
    rows = @tiling.step_rows(step, @height)
    var all_stale = no_span
    for span in stale[rows.start..rows.end] { all_stale = all_stale.joined(span) }

    parity = step % 2
    @by_parity.edit_two(parity, 1 - parity, (edit working, edit resting) => {
      var affected = no_span
      for k, edit own in working {
        if own.is_affected(rows, all_stale, resting.get(k + parity - 1), resting.get(k + parity)) {
          affected = affected.joined(Span { start: k, end: k + 1 })
        } else {
          own.rest()
        }
      }

      working[affected.start..affected.end].parallel_each((i, edit own) => {
        k = affected.start + i
        own.fill(rows, stale, resting.get(k + parity - 1), resting.get(k + parity))
      })
    })
  }
}

fn CostTable.row(self, y: Int) -> List<u32> {
  var row = List.filled(@width, blocked)
  for number in 0..@strip_count() { @strip(number).read_costs(y, edit row) }
  row
}

// Returns none if every seam crosses a protected pixel.
pub fn CostTable.cheapest_seam(self) -> Seam? {
  lean = lean_for(@width)
  var x = try cheapest(@row(@height - 1), lean)
  var seam = List.filled(@height, x), near: Size = 0
  for y in reverse 0..@height - 1 {
    for side in [-4, 4] { @strip(near).prefetch_cost(x + side, y - lookahead) }
    var choices = [blocked; 3]
    for k in 0..3 {
      near = @strip_at(x - 1 + k, y, near)
      choices[k] = @strip(near).cost(x - 1 + k, y)
    }

    x += (cheapest(choices, lean) else panic("a cell that's reached has a way up")) - 1
    seam[y] = x
  }

  seam
}

// Takes a seam out, and updates the costs. `beside` has, for each row, the new details of the
// pixels that were to the seam's left and right. No other pixel's neighbors change.
pub fn CostTable.remove(edit self, seam: Seam, beside: [[u16; 2]]) {
  require seam.size == @height, beside.size == @height, @width > 0

  @close_gap(seam)
  @width -= 1
  var near: Size = 0
  for y, x in seam {
    if seam.get(y + lookahead) is some(later) { @strip(near).prefetch_detail(later, y + lookahead) }
    for side, detail in beside[y] {
      near = @strip_at(x - 1 + side, y, near)
      @strip(near).refresh_detail(x - 1 + side, y, detail)
    }
  }

  // Only these cells have a new detail, or other cells above them than they had.
  @fill(seam.map(x => Span { start: x - 2, end: x + 2 }))
}

// Cells move only in the strips that the seam crosses. The last of those gets a column narrower,
// and the ones after it just slide over.
fn CostTable.close_gap(edit self, seam: Seam) {
  var crossed = @strips_crossed(seam)
  if not @strip(crossed.end - 1).can_shrink() {
    @even_out_strips()
    crossed = @strips_crossed(seam)
  }

  last = crossed.end - 1
  for number in crossed.start..last {
    @by_parity.edit_two(number % 2, (number + 1) % 2, (edit own, edit others) => {
      own[number / 2].close_gap(seam, others[(number + 1) / 2])
    })
  }

  @strip(last).close_gap(seam, none)
  @strip(last).shrink()
  for number in crossed.end..@strip_count() { @strip(number).slide_left() }
}

fn CostTable.strips_crossed(self, seam: Seam) -> Span {
  var crossed = no_span, near: Size = 0
  for y, x in seam {
    near = @strip_at(x, y, near)
    crossed = crossed.joined(Span { start: near, end: near + 1 })
  }

  crossed
}

// Copies the cells into strips of the full pitch. Nothing is recomputed.
fn CostTable.even_out_strips(edit self) {
  @by_parity = make_strips(@tiling, @width, @height, (edit made) => {
    for number in 0..@strip_count() { made.copy_shared_cells(@strip(number), @height) }
  })
}
