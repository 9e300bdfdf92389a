// Works out the costs in a few columns of one band, from the costs in the row above it. Only those
// rows between bands are ever stored, since it's quicker to compute the others than to fetch them.
import ./columns { Column, band_rows, blank_column, column_of, greatest, least, load, store }
import ./seams { Lean, blocked, cheapest, path_cost }
import ./details { max_detail, off_limits }
import ./model/grid { Grid, costs_stay_near }

part window/sweep, window/trace, proofs/window

// A column's details are stored as two planes of bytes, since the high bytes are mostly zero and
// then needn't be read. In each plane, two rows share a word, and the last word is spare.
pub const plane_words = 8

pub const max_columns = 320

// Columns are copied this many at a time, so their lists need as many more at the end.
pub const copied_together = 16

const block_columns = 32
const pair_columns = 2 * block_columns
const room = max_columns + pair_columns

type Columns = Int where 0 <= it <= max_columns
type Rows = Int where 0 <= it <= band_rows
type Words = [u16; block_columns]

// Stands for `blocked` where costs have 16 bits.
const walled: u16 = 0xffff

// No path leaves a window's columns. So at a side where the picture goes on, the outer 14 columns
// are only there for the sake of the others.
pub type Window {
  pub readonly low: [u16; plane_words * room] = [0; plane_words * room],
  pub readonly high: [u16; plane_words * room] = [0; plane_words * room],
  pub readonly entry: [u32; room] = [0; room],
  pub readonly details: [[u16; max_columns]; band_rows] = [[0; max_columns]; band_rows],

  // The costs above the band and in each of its rows, with a blocked one on each side.
  exact: [[u32; room]; band_rows + 1] = [[blocked; room]; band_rows + 1],

  pub readonly exit: [u32; room] = [0; room],  // The costs in the band's last row.
  rows: Rows = band_rows,  // As a constant, this would unroll `sweep` until it outgrew the cache.
  pub readonly size: Columns = 0,
  pub readonly has_high: Bool = false,
}
  claim @rows == band_rows

pub fn Window.new() -> Window { Window {} }

pub inline fn Window.clear(edit self) { (@size, @has_high) = (0, false) }

// Appends the first `count` columns of a low plane, with the costs above them.
pub inline fn Window.add(edit self, low: [u16], costs: [u32], count: Size) {
  require @size + count <= max_columns
  claim @size == old @size + count
  claim every x in 0..@size {
    @entry[x] == if x < old @size { (old @entry)[x] } else { costs[x - old @size] }
  }

  claim every at in 0..plane_words * @size {
    @low[at]
      == if at < plane_words * old @size {
        (old @low)[at]
      } else {
        low[at - plane_words * old @size]
      }
  }

  size = @size
  for x in 0..count by copied_together {
    invariant every i in 0..size + x {
      @entry[i] == if i < size { (old @entry)[i] } else { costs[i - size] }
    }

    invariant every at in 0..plane_words * (size + x) {
      @low[at]
        == if at < plane_words * size { (old @low)[at] } else { low[at - plane_words * size] }
    }

    words: [u16; plane_words * copied_together] = load(low, plane_words * x)
    store(edit @low, plane_words * (size + x), words)
    above: Column = load(costs, x)
    store(edit @entry, size + x, above)
  }

  @size += count
}

// Gives its columns a high plane of zeros.
pub inline fn Window.clear_high(edit self) {
  @high[..plane_words * @size].fill(0)
  @has_high = true
}

// Sets the high plane from column `at` on.
pub inline fn Window.set_high(edit self, at: Int, high: [u16]) {
  @high[plane_words * at..][..high.size].copy_from(high)
}

inline fn words_of(value: fn(Int) -> u16) -> Words {
  claim every k in 0..block_columns { result[k] == value(k) }

  var words = [u16(0); block_columns]
  for k in 0..block_columns { words[k] = value(k) }
  words
}

// Within each 8 words, takes `run` words from `a` and from `b` in turn, out of one half of each.
inline fn zip(a: Words, b: Words, run: Int, half: Int) -> Words {
  words_of(k => {
    from = k / 8 * 8 + 4 * half + k % 8 / (2 * run) * run + k % run
    if k / run % 2 == 0 { a[from] } else { b[from] }
  })
}

// Returns a vector for each word of a column, which has that word from each of a block's columns.
// Column x is in lane `x % 4 * 8 + x / 4`.
inline fn row_pairs(plane: [u16], block: Int) -> [Words; plane_words] {
  proved require 0 <= block, (block + 1) * plane_words * block_columns <= plane.size
  claim every j in 0..plane_words {
    every lane in 0..block_columns {
      result[j][lane] == plane[plane_words * (block * block_columns + lane % 8 * 4 + lane / 8) + j]
    }
  }

  part = plane.chunk(block, plane_words * block_columns)
  var a = [[u16(0); block_columns]; plane_words], b = [[u16(0); block_columns]; plane_words]
  for j in 0..8 { a[j] = load(part, block_columns * j) }
  for j in 0..8 { b[j] = zip(a[j / 2 * 2], a[j / 2 * 2 + 1], 1, j % 2) }
  for j in 0..8 {
    a[j] = zip(b[j / 4 * 4 + j / 2 % 2], b[j / 4 * 4 + j / 2 % 2 + 2], 2, j % 2)
  }

  for j in 0..8 { b[j] = zip(a[j / 2], a[j / 2 + 4], 4, j % 2) }
  b
}

// Stores one plane of a block's details in two rows.
inline fn Window.put_rows(edit self, is_high: Bool, block: Int, pair: Int, words: Words) {
  claim every row in 0..band_rows {
    every x in 0..max_columns {
      @details[row][x]
        == if row / 2 == pair and x / block_columns == block {
          with_byte((old @details)[row][x], byte_of(words[x % block_columns], row % 2), is_high)
        } else {
          (old @details)[row][x]
        }
    }
  }

  put_row(edit @details[2 * pair], is_high, block, 0, words)
  put_row(edit @details[2 * pair + 1], is_high, block, 1, words)
}

inline fn put_row(
  edit row: [u16; max_columns],
  is_high: Bool,
  block: Int,
  half: Int,
  words: Words,
) {
  proved require 0 <= half <= 1
  claim every x in 0..max_columns {
    row[x]
      == if x / block_columns == block {
        with_byte((old row)[x], byte_of(words[x % block_columns], half), is_high)
      } else {
        (old row)[x]
      }
  }

  at = block * block_columns
  if is_high {
    low: Words = load(row, at)
    store(edit row, at, words_of(k => low[k] | ((words[k] <<% (8 - 8 * half)) & 0xff00)))
  } else {
    store(edit row, at, words_of(k => (words[k] >> (8 * half)) & 0xff))
  }
}

// Turns the planes into rows of details.
pub simd fn Window.unpack(edit self) {
  claim @is_unpacked()

  @unpack_plane(false)
  if @has_high { @unpack_plane(true) }
}

inline fn Window.unpack_plane(edit self, is_high: Bool) {
  claim @has_put(old @details, is_high, false, @size.ceil_div(block_columns) * block_columns, 0, 0)

  for block in 0..(@size + block_columns - 1) / block_columns {
    rows = row_pairs(if is_high { @high[..] } else { @low[..] }, block)
    for pair in 0..band_rows / 2 {
      invariant @has_put(
        old @details,
        is_high,
        false,
        block * block_columns,
        (block + 1) * block_columns,
        2 * pair,
      )

      @put_rows(is_high, block, pair, words_of(k => rows[pair][k % 4 * 8 + k / 4]))
    }
  }
}

// For a sweep, each 64 columns are *dealt* into a vector of the even ones and a vector of the odd.
// Then one of a cell's neighbors is in its own lane, which halves the shuffling. These two return
// the even column that's in a lane, and the lane of a column.
inline fn column_in(lane: Int) -> Int { lane / 16 * 32 + lane % 8 * 4 + lane / 8 % 2 * 2 }
inline fn lane_of(column: Int) -> Int { column / 32 * 16 + column / 2 % 2 * 8 + column % 32 / 4 }

inline fn Window.pairs(self) -> Int { (@size + pair_columns - 1) / pair_columns }

// Turns the planes into rows of details that are dealt.
pub simd fn Window.deal(edit self) {
  claim @is_dealt()

  @deal_plane(false)
  if @has_high { @deal_plane(true) }
}

inline fn Window.deal_plane(edit self, is_high: Bool) {
  claim @has_put(old @details, is_high, true, @size.ceil_div(pair_columns) * pair_columns, 0, 0)

  for i in 0..@pairs() {
    invariant @has_put(old @details, is_high, true, i * pair_columns, 0, 0)

    block = 2 * i
    first = row_pairs(if is_high { @high[..] } else { @low[..] }, block)
    second = row_pairs(if is_high { @high[..] } else { @low[..] }, block + 1)
    for pair in 0..band_rows / 2 {
      invariant @has_put(
        old @details,
        is_high,
        true,
        i * pair_columns,
        (i + 1) * pair_columns,
        2 * pair,
      )

      @put_rows(is_high, block, pair, every_other(first[pair], second[pair], 0))
      @put_rows(is_high, block + 1, pair, every_other(first[pair], second[pair], 1))
    }
  }
}

// Returns the even or the odd columns of two blocks, from their `row_pairs`.
inline fn every_other(first: Words, second: Words, odd: Int) -> Words {
  words_of(k => {
    from = k / 8 % 2 * 16 + odd * 8 + k % 8
    if k < 16 { first[from] } else { second[from] }
  })
}

pub inline fn Window.details_in(self, row: Int) -> [u16] { @details[row][..@size] }
