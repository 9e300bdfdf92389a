// The cost of the cheapest path from the top row to each pixel.
import parallel
import ./grid { Grid, Side }
import ./seams { Seam, blocked, cheapest, lean_for }
import ./strip { Strip }
import ./tiling { Tiling }

// The even and the odd strips are in lists of their own, since each step edits one and reads the
// other.
pub type CostTable {
  tiling: Tiling,
  pub readonly width: Size,
  height: Side,
  by_parity: [List<Strip>; 2],
}

pub fn CostTable.new(details: Grid<u16>, tiling: Tiling) -> CostTable {
  strips = parallel.filled_by(strip.count_for(tiling, details.width), number => {
    var made = Strip.new(tiling, number, details.height)
    for y in 0..details.height { made.load_details(y, details.row(y)) }
    made
  })

  var by_parity = [List<Strip>(), List<Strip>()]
  for number, made in take strips { by_parity[number % 2].push(made) }

  var costs = CostTable { tiling, width: details.width, height: details.height, by_parity }
  costs.fill()
  costs
}

inline fn CostTable.strip_count(self) -> Int { @by_parity[0].size + @by_parity[1].size }

inline fn CostTable.strip(self, number: Size) -> edit Strip { @by_parity[number % 2][number / 2] }

// Returns the number of the strip that holds a cell. The search starts from the strip `near`.
inline fn CostTable.strip_at(self, x: Int, y: Int, near: Size) -> Size {
  var number = near
  while x < @strip(number).span(y).start { number -= 1 }
  while x >= @strip(number).span(y).end { number += 1 }
  number
}

fn CostTable.fill(edit self) {
  for step in 0..@tiling.step_count(@height) {
    rows = @tiling.step_rows(step, @height)
    parity = step % 2
    @by_parity.edit_two(parity, 1 - parity, (edit working, edit resting) => {
      working.parallel_each((k, edit own) => {
        own.fill(rows, resting.get(k + parity - 1), resting.get(k + parity))
      })
    })
  }
}

fn CostTable.row(self, y: Int) -> List<u32> {
  var row = List.filled(@width, blocked)
  for number in 0..@strip_count() { @strip(number).read_costs(y, edit row) }
  row
}

// Returns none if every seam crosses a protected pixel.
pub fn CostTable.cheapest_seam(self) -> Seam? {
  lean = lean_for(@width)
  var x = try cheapest(@row(@height - 1), lean)
  var seam = List.filled(@height, x), near: Size = 0
  for y in reverse 0..@height - 1 {
    var choices = [blocked; 3]
    for k in 0..3 {
      near = @strip_at(x - 1 + k, y, near)
      choices[k] = @strip(near).cost(x - 1 + k, y)
    }

    x += (cheapest(choices, lean) else panic("a cell that's reached has a way up")) - 1
    seam[y] = x
  }

  seam
}
