// Works out the costs in a few columns of one band, from the costs in the row above it. Only those
// rows between bands are ever stored, since it's quicker to compute the others than to fetch them.
import ./columns { Column, band_rows, blank_column, column_of, greatest, least, load, store }
import ./seams { Lean, blocked, cheapest, path_cost }
import ./details { max_detail, off_limits }
import ./model/grid { Grid, costs_stay_near }

part proofs/window

// A column's details are stored as two planes of bytes, since the high bytes are mostly zero and
// then needn't be read. In each plane, two rows share a word, and the last word is spare.
pub const plane_words = 8

pub const max_columns = 320

// Columns are copied this many at a time, so their lists need as many more at the end.
pub const copied_together = 16

const block_columns = 32
const pair_columns = 2 * block_columns
const room = max_columns + pair_columns

type Columns = Int where 0 <= it <= max_columns
type Rows = Int where 0 <= it <= band_rows
type Words = [u16; block_columns]

// Stands for `blocked` where costs have 16 bits.
const walled: u16 = 0xffff

// No path leaves a window's columns. So at a side where the picture goes on, the outer 14 columns
// are only there for the sake of the others.
pub type Window {
  pub readonly low: [u16; plane_words * room] = [0; plane_words * room],
  pub readonly high: [u16; plane_words * room] = [0; plane_words * room],
  pub readonly entry: [u32; room] = [0; room],
  pub readonly details: [[u16; max_columns]; band_rows] = [[0; max_columns]; band_rows],

  // The costs above the band and in each of its rows, with a blocked one on each side.
  exact: [[u32; room]; band_rows + 1] = [[blocked; room]; band_rows + 1],

  pub readonly exit: [u32; room] = [0; room],  // The costs in the band's last row.
  rows: Rows = band_rows,  // As a constant, this would unroll `sweep` until it outgrew the cache.
  pub readonly size: Columns = 0,
  pub readonly has_high: Bool = false,
}
  claim @rows == band_rows

pub fn Window.new() -> Window { Window {} }

pub inline fn Window.clear(edit self) { (@size, @has_high) = (0, false) }

// Appends the first `count` columns of a low plane, with the costs above them.
pub inline fn Window.add(edit self, low: [u16], costs: [u32], count: Size) {
  require @size + count <= max_columns
  claim @size == old @size + count
  claim every x in 0..@size {
    @entry[x] == if x < old @size { (old @entry)[x] } else { costs[x - old @size] }
  }

  claim every at in 0..plane_words * @size {
    @low[at]
      == if at < plane_words * old @size {
        (old @low)[at]
      } else {
        low[at - plane_words * old @size]
      }
  }

  size = @size
  for x in 0..count by copied_together {
    invariant every i in 0..size + x {
      @entry[i] == if i < size { (old @entry)[i] } else { costs[i - size] }
    }

    invariant every at in 0..plane_words * (size + x) {
      @low[at]
        == if at < plane_words * size { (old @low)[at] } else { low[at - plane_words * size] }
    }

    words: [u16; plane_words * copied_together] = load(low, plane_words * x)
    store(edit @low, plane_words * (size + x), words)
    above: Column = load(costs, x)
    store(edit @entry, size + x, above)
  }

  @size += count
}

// Gives its columns a high plane of zeros.
pub inline fn Window.clear_high(edit self) {
  @high[..plane_words * @size].fill(0)
  @has_high = true
}

// Sets the high plane from column `at` on.
pub inline fn Window.set_high(edit self, at: Int, high: [u16]) {
  @high[plane_words * at..][..high.size].copy_from(high)
}

inline fn words_of(value: fn(Int) -> u16) -> Words {
  claim every k in 0..block_columns { result[k] == value(k) }

  var words = [u16(0); block_columns]
  for k in 0..block_columns { words[k] = value(k) }
  words
}

// Within each 8 words, takes `run` words from `a` and from `b` in turn, out of one half of each.
inline fn zip(a: Words, b: Words, run: Int, half: Int) -> Words {
  words_of(k => {
    from = k / 8 * 8 + 4 * half + k % 8 / (2 * run) * run + k % run
    if k / run % 2 == 0 { a[from] } else { b[from] }
  })
}

// Returns a vector for each word of a column, which has that word from each of a block's columns.
// Column x is in lane `x % 4 * 8 + x / 4`.
inline fn row_pairs(plane: [u16], block: Int) -> [Words; plane_words] {
  proved require 0 <= block, (block + 1) * plane_words * block_columns <= plane.size
  claim every j in 0..plane_words {
    every lane in 0..block_columns {
      result[j][lane] == plane[plane_words * (block * block_columns + lane % 8 * 4 + lane / 8) + j]
    }
  }

  part = plane.chunk(block, plane_words * block_columns)
  var a = [[u16(0); block_columns]; plane_words], b = [[u16(0); block_columns]; plane_words]
  for j in 0..8 { a[j] = load(part, block_columns * j) }
  for j in 0..8 { b[j] = zip(a[j / 2 * 2], a[j / 2 * 2 + 1], 1, j % 2) }
  for j in 0..8 {
    a[j] = zip(b[j / 4 * 4 + j / 2 % 2], b[j / 4 * 4 + j / 2 % 2 + 2], 2, j % 2)
  }

  for j in 0..8 { b[j] = zip(a[j / 2], a[j / 2 + 4], 4, j % 2) }
  b
}

// Stores one plane of a block's details in two rows.
inline fn Window.put_rows(edit self, is_high: Bool, block: Int, pair: Int, words: Words) {
  claim every row in 0..band_rows {
    every x in 0..max_columns {
      @details[row][x]
        == if row / 2 == pair and x / block_columns == block {
          with_byte((old @details)[row][x], byte_of(words[x % block_columns], row % 2), is_high)
        } else {
          (old @details)[row][x]
        }
    }
  }

  put_row(edit @details[2 * pair], is_high, block, 0, words)
  put_row(edit @details[2 * pair + 1], is_high, block, 1, words)
}

inline fn put_row(
  edit row: [u16; max_columns],
  is_high: Bool,
  block: Int,
  half: Int,
  words: Words,
) {
  proved require 0 <= half <= 1
  claim every x in 0..max_columns {
    row[x]
      == if x / block_columns == block {
        with_byte((old row)[x], byte_of(words[x % block_columns], half), is_high)
      } else {
        (old row)[x]
      }
  }

  at = block * block_columns
  if is_high {
    low: Words = load(row, at)
    store(edit row, at, words_of(k => low[k] | ((words[k] <<% (8 - 8 * half)) & 0xff00)))
  } else {
    store(edit row, at, words_of(k => (words[k] >> (8 * half)) & 0xff))
  }
}

// Turns the planes into rows of details.
pub simd fn Window.unpack(edit self) {
  claim @is_unpacked()

  @unpack_plane(false)
  if @has_high { @unpack_plane(true) }
}

inline fn Window.unpack_plane(edit self, is_high: Bool) {
  claim @has_put(old @details, is_high, false, @size.ceil_div(block_columns) * block_columns, 0, 0)

  for block in 0..(@size + block_columns - 1) / block_columns {
    rows = row_pairs(if is_high { @high[..] } else { @low[..] }, block)
    for pair in 0..band_rows / 2 {
      invariant @has_put(
        old @details,
        is_high,
        false,
        block * block_columns,
        (block + 1) * block_columns,
        2 * pair,
      )

      @put_rows(is_high, block, pair, words_of(k => rows[pair][k % 4 * 8 + k / 4]))
    }
  }
}

// For a sweep, each 64 columns are *dealt* into a vector of the even ones and a vector of the odd.
// Then one of a cell's neighbors is in its own lane, which halves the shuffling. These two return
// the even column that's in a lane, and the lane of a column.
inline fn column_in(lane: Int) -> Int { lane / 16 * 32 + lane % 8 * 4 + lane / 8 % 2 * 2 }
inline fn lane_of(column: Int) -> Int { column / 32 * 16 + column / 2 % 2 * 8 + column % 32 / 4 }

inline fn Window.pairs(self) -> Int { (@size + pair_columns - 1) / pair_columns }

// Turns the planes into rows of details that are dealt.
pub simd fn Window.deal(edit self) {
  claim @is_dealt()

  @deal_plane(false)
  if @has_high { @deal_plane(true) }
}

inline fn Window.deal_plane(edit self, is_high: Bool) {
  claim @has_put(old @details, is_high, true, @size.ceil_div(pair_columns) * pair_columns, 0, 0)

  for i in 0..@pairs() {
    invariant @has_put(old @details, is_high, true, i * pair_columns, 0, 0)

    block = 2 * i
    first = row_pairs(if is_high { @high[..] } else { @low[..] }, block)
    second = row_pairs(if is_high { @high[..] } else { @low[..] }, block + 1)
    for pair in 0..band_rows / 2 {
      invariant @has_put(
        old @details,
        is_high,
        true,
        i * pair_columns,
        (i + 1) * pair_columns,
        2 * pair,
      )

      @put_rows(is_high, block, pair, every_other(first[pair], second[pair], 0))
      @put_rows(is_high, block + 1, pair, every_other(first[pair], second[pair], 1))
    }
  }
}

// Returns the even or the odd columns of two blocks, from their `row_pairs`.
inline fn every_other(first: Words, second: Words, odd: Int) -> Words {
  words_of(k => {
    from = k / 8 % 2 * 16 + odd * 8 + k % 8
    if k < 16 { first[from] } else { second[from] }
  })
}

pub inline fn Window.details_in(self, row: Int) -> [u16] { @details[row][..@size] }

// Returns the lowest cost above the band, if no cost in the band can be 16 bits more than that.
inline fn Window.base(edit self, blocks: Int) -> u32? {
  proved require @size <= blocks * block_columns
  claim @grid() == old @grid(), @is_padded()
  claim if result is some(base) {
    base + walled <= blocked
      and (every x in 0..@size { base <= @entry[x] })
      and if @grid().has_details_up_to(max_detail) { @grid().fits(base, walled) }
  }

  store(edit @entry, @size, [blocked; pair_columns])
  (base, highest) = extremes(@entry, 2 * blocks)
  most = if @has_high { max_detail } else { 255 }
  if Int(highest) - base + band_rows * most >= walled or base > blocked - u32(walled) {
    return none
  }

  spec grid = @grid()
  prove if grid.has_details_up_to(max_detail) { grid.fits(base, walled) } by {
    prove every row in 0..=band_rows {
      every x in 0..@size {
        grid.cost(row, x) == blocked or base <= grid.cost(row, x) < base + walled
      }
    } by {
      costs_stay_near(grid, base, highest, most, row, x)
    }
  }

  base
}

// Returns bounds on the first `16 * count` costs. Blocked ones don't count toward the upper one.
inline fn extremes(costs: [u32; room], count: Int) -> (u32, u32) {
  proved require count >= 0
  claim every x in 0..16 * count {
    result.0 <= costs[x] and (costs[x] >= blocked or costs[x] <= result.1)
  }

  var lowest = [blocked; 16], highest = blank_column
  for i in 0..count {
    invariant every x in 0..16 * i {
      lowest[x % 16] <= costs[x] and (costs[x] >= blocked or costs[x] <= highest[x % 16])
    }

    part: Column = load(costs, 16 * i)
    lowest = column_of(k => min(lowest[k], part[k]))
    highest = column_of(k => max(highest[k], part[k] & (blocked - 1)))
  }

  (least(lowest), greatest(highest))
}

inline fn Window.entry_above(self, base: u32, block: Int) -> Words {
  claim every k in 0..block_columns {
    result[k] == min(@entry[block * block_columns + k] - base, walled)
  }

  costs: [u32; block_columns] = load(@entry, block * block_columns)
  words_of(k => u16(min(costs[k] - base, u32(walled))))
}

const wall: Words = [walled; block_columns]

// Computes `exit`, once it's dealt.
pub simd fn Window.sweep(edit self) {
  require @size > 0

  // In 16 bits or in 32, it gets the costs of the cheapest paths.
  claim if (old self).is_dealt() and (old @grid()).has_details_up_to(max_detail) {
    every x in 0..@size { @exit[x] == (old @grid()).cost(band_rows, x) }
  }

  base = @base(2 * @pairs()) else {
    @unpack()
    @fill_exactly()
    @exit[..@size].copy_from(@exact[band_rows][1..=@size])
    return
  }

  // With a constant count, a whole row of costs stays in registers.
  match @pairs() {
    1 => @sweep_pairs<1>(base)
    2 => @sweep_pairs<2>(base)
    3 => @sweep_pairs<3>(base)
    4 => @sweep_pairs<4>(base)
    else => @sweep_pairs<5>(base)
  }
}

inline fn Window.sweep_pairs<n>(edit self, base: u32) {
  proved require (n - 1) * pair_columns < @size <= n * pair_columns, @is_padded()
  proved require base + walled <= blocked, every x in 0..@size { base <= @entry[x] }
  claim if (old self).is_dealt() and (old @grid()).fits(base, walled) {
    every x in 0..@size { @exit[x] == (old @grid()).cost(band_rows, x) }
  }

  spec grid = @grid()
  spec is_dealt = @is_dealt()
  var evens = [wall; n], odds = [wall; n]
  @deal_entry<n>(base, edit evens, edit odds)
  inside = u16(@size - (n - 1) * pair_columns)
  even_end = words_of(k => if u16(column_in(k)) < inside { 0 } else { walled })
  odd_end = words_of(k => if u16(column_in(k) + 1) < inside { 0 } else { walled })
  for row in 0..@rows {
    invariant if is_dealt {
      every x in -1..=n * pair_columns { dealt(evens, odds, x) == narrow_cost(grid, base, row, x) }
    }

    prove every x in 0..n * pair_columns {
      if is_dealt {
        masked_detail(@details[row], even_end, odd_end, n, x)
          == if x < @size { grid.detail(row + 1, x) } else { walled }
      }
    } by {
      dealing_is_undone(x)
    }

    sweep_row<n>(edit evens, edit odds, @details[row], even_end, odd_end)
  }

  put_exit<n>(edit @exit, evens, odds, base)
  prove every x in 0..@size {
    if is_dealt and grid.fits(base, walled) { @exit[x] == grid.cost(band_rows, x) }
  } by {
    narrow_is_exact(grid, base, band_rows, x)
  }
}

inline fn Window.deal_entry<n>(self, base: u32, edit evens: [Words; n], edit odds: [Words; n]) {
  claim every x in 0..n * pair_columns { dealt(evens, odds, x) == min(@entry[x] - base, walled) }

  for i in 0..n {
    invariant every x in 0..i * pair_columns {
      dealt(evens, odds, x) == min(@entry[x] - base, walled)
    }

    (first, second) = (@entry_above(base, 2 * i), @entry_above(base, 2 * i + 1))
    evens[i] =
      words_of(k => if k < 16 { first[column_in(k) % 32] } else { second[column_in(k) % 32] })
    odds[i] = words_of(k => if k < 16 {
      first[column_in(k) % 32 + 1]
    } else {
      second[column_in(k) % 32 + 1]
    })
  }
}

// Moves a row of costs on to the next. The last pair's details are walled where the ends say.
inline fn sweep_row<n>(
  edit evens: [Words; n],
  edit odds: [Words; n],
  details: [u16; max_columns],
  even_end: Words,
  odd_end: Words,
) {
  claim every x in 0..n * pair_columns {
    dealt(evens, odds, x)
      == swept(old evens, old odds, x, masked_detail(details, even_end, odd_end, n, x))
  }

  var before = wall
  for i in 0..n {
    invariant before == if i == 0 { wall } else { (old odds)[i - 1] }
    invariant every x in 0..i * pair_columns {
      dealt(evens, odds, x)
        == swept(old evens, old odds, x, masked_detail(details, even_end, odd_end, n, x))
    }

    (even, odd, after) =
      (evens[i], odds[i], if i == n - 1 { wall } else { evens[min(i + 1, n - 1)] })
    var even_details: Words = load(details, i * pair_columns)
    var odd_details: Words = load(details, i * pair_columns + block_columns)
    if i == n - 1 {
      even_details = words_of(k => even_details[k] | even_end[k])
      odd_details = words_of(k => odd_details[k] | odd_end[k])
    }

    (new_even, new_odd) = sweep_pair(before, even, odd, after, even_details, odd_details)
    evens[i] = new_even
    odds[i] = new_odd
    before = odd
  }
}

// Returns the next costs of 64 columns. `before` has the odd ones to their left, and `after` the
// even ones to their right.
inline fn sweep_pair(
  before: Words,
  even: Words,
  odd: Words,
  after: Words,
  even_details: Words,
  odd_details: Words,
) -> (Words, Words) {
  claim every x in 0..pair_columns {
    in_pair(result.0, result.1, x) == narrow_step(
      in_pair(even_details, odd_details, x),
      if x == 0 { before[31] } else { in_pair(even, odd, x - 1) },
      in_pair(even, odd, x),
      if x == pair_columns - 1 { after[0] } else { in_pair(even, odd, x + 1) },
    )
  }

  left = words_of(k => if k == 0 { before[31] } else { odd[lane_of((column_in(k) + 62) % 64)] })
  right = words_of(k => if k == 31 { after[0] } else { even[lane_of((column_in(k) + 2) % 64)] })
  middle = words_of(k => min(even[k], odd[k]))
  (
    words_of(k => min(left[k], middle[k]).saturating_add(even_details[k])),
    words_of(k => min(middle[k], right[k]).saturating_add(odd_details[k])),
  )
}

inline fn put_exit<n>(edit exit: [u32; room], evens: [Words; n], odds: [Words; n], base: u32) {
  claim every x in 0..n * pair_columns { exit[x] == widened(dealt(evens, odds, x), base) }

  for i in 0..n {
    store(edit exit, i * pair_columns, half_of_exit(evens[i], odds[i], 0, base))
    store(edit exit, i * pair_columns + block_columns, half_of_exit(evens[i], odds[i], 1, base))
  }
}

inline fn half_of_exit(even: Words, odd: Words, half: Int, base: u32) -> [u32; block_columns] {
  proved require 0 <= half <= 1
  claim every k in 0..block_columns {
    result[k] == widened(in_pair(even, odd, 32 * half + k), base)
  }

  costs = words_of(k => if k % 2 == 0 {
    even[lane_of(32 * half + k)]
  } else {
    odd[lane_of(32 * half + k)]
  })

  var exit = [u32(0); block_columns]
  for k in 0..block_columns {
    exit[k] = if costs[k] == walled { blocked } else { base + u32(costs[k]) }
  }

  exit
}

// This is the slower way, for costs that are too far apart for 16 bits.
simd fn Window.fill_exactly(edit self) {
  proved require @is_unpacked()
  claim every row in 0..=band_rows {
    every x in -1..=@size {
      min(@exact[row][x + 1], blocked) == @grid().cost(row, x)
        and (row == 0 or @exact[row][x + 1] <= blocked)
    }
  }

  size = @size
  @exact[0][1..=size].copy_from(@entry[..size])
  for edit costs in @exact { (costs[0], costs[size + 1]) = (blocked, blocked) }
  for row in 0..band_rows {
    fill_row(@exact[row][..size + 2], @details[row][..size], edit @exact[row + 1][1..=size])
  }
}

// `above` begins one column to the left of the other rows.
pub inline fn fill_row(above: [u32], details: [u16], edit costs: [u32]) {
  require details.size == costs.size, above.size == costs.size + 2
  claim every x in 0..costs.size {
    costs[x] == path_cost(details[x], above[x], above[x + 1], above[x + 2])
  }

  for x in 0..costs.size {
    costs[x] = path_cost(details[x], above[x], above[x + 1], above[x + 2])
  }
}

// Follows the cheapest path up from column `end` of the band's last row, and puts its columns in
// lanes 14 to 0 of `path`, each plus `offset`. It panics if no path gets to `end`.
pub simd fn Window.trace(edit self, end: Int, lean: Lean, offset: Int, edit path: Column) {
  require 0 <= end < @size <= block_columns
  claim path[band_rows] == end + offset and (old @grid()).allows(path, offset)
  claim if (old @grid()).has_details_up_to(max_detail) {
    (old @grid()).is_cheapest(path, offset, lean)
  }

  spec grid = @grid()
  @unpack()
  base = @base(1) else return @trace_exactly(end, lean, offset, edit path)
  came_from = @ways_up(base, end, lean)
  var x = end
  path[band_rows] = u32(x + offset)
  for row in reverse 0..band_rows {
    invariant path[row] == x + offset and path[band_rows] == end + offset
    invariant every done in row..=band_rows {
      narrow_cost(grid, base, done, path[done] - offset) < walled
    }

    invariant every done in row + 1..=band_rows {
      path[done - 1] - offset == narrow_way_up(grid, base, done, path[done] - offset, lean)
    }

    x = came_from[row][x]
    path[row] = u32(x + offset)
  }

  proof narrow_path_is_cheapest(grid, base, path, offset, lean)
}

// Returns the column that each cell's cheapest path comes from, for each row.
inline fn Window.ways_up(self, base: u32, end: Int, lean: Lean) -> [Words; band_rows] {
  proved require 0 <= end < @size <= block_columns, @is_unpacked(), @is_padded()
  proved require base + walled <= blocked, every x in 0..@size { base <= @entry[x] }
  claim narrow_cost(@grid(), base, band_rows, end) < walled
  claim every row in 0..band_rows { has_ways_up(@grid(), base, row + 1, lean, result[row]) }

  spec grid = @grid()
  inside = u16(@size)
  outside = words_of(k => if u16(k) < inside { 0 } else { walled })
  step: u16 = if lean is :left { 0xffff } else { 1 }
  var costs = @entry_above(base, 0), came_from = [[u16(0); block_columns]; band_rows]
  for row in 0..band_rows {
    invariant every k in 0..block_columns { costs[k] == narrow_cost(grid, base, row, k) }

    left = words_of(k => if k == 0 { walled } else { costs[k - 1] })
    right = words_of(k => if k == block_columns - 1 { walled } else { costs[k + 1] })
    prove every k in 0..block_columns {
      left[k] == narrow_cost(grid, base, row, k - 1)
        and right[k] == narrow_cost(grid, base, row, k + 1)
    }

    lowest = words_of(k => min(min(left[k], costs[k]), right[k]))
    favored = if lean is :left { left } else { right }
    came_from[row] = words_of(k => {
      other = if costs[k] == lowest[k] { u16(k) } else { u16(k) -% step }
      if favored[k] == lowest[k] { u16(k) +% step } else { other }
    })

    details: Words = load(@details[row], 0)

    costs = words_of(k => lowest[k].saturating_add(details[k] | outside[k]))
  }

  if costs[end] == walled { panic("a seam's cell is reached") }
  came_from
}

fn Window.trace_exactly(edit self, end: Int, lean: Lean, offset: Int, edit path: Column) {
  proved require 0 <= end < @size, @is_unpacked()
  claim path[band_rows] == end + offset and (old @grid()).allows(path, offset)
  claim (old @grid()).is_cheapest(path, offset, lean)

  spec grid = @grid()
  @fill_exactly()
  if @exact[band_rows][end + 1] == blocked { panic("a seam's cell is reached") }
  var x = end
  path[band_rows] = u32(x + offset)
  for row in reverse 0..band_rows {
    invariant path[row] == x + offset and path[band_rows] == end + offset
    invariant every done in row..=band_rows { grid.cost(done, path[done] - offset) < blocked }
    invariant every done in row + 1..=band_rows {
      path[done - 1] - offset == grid.way_up(done, path[done] - offset, lean)
    }

    above = @exact[row][x..x + 3]
    prove every k in 0..3 { min(above[k], blocked) == grid.cost(row, x + k - 1) }
    step = cheapest(above, lean) else panic("a cell that's reached has a way up")
    x += step - 1
    path[row] = u32(x + offset)
  }
}
