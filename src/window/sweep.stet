// Works out the costs in a window's last row, in 16 bits where they fit.
part of window

// Returns the lowest cost above the band, if no cost in the band can be 16 bits more than that.
inline fn Window.base(edit self, blocks: Int) -> u32? {
  proved require @size <= blocks * block_columns
  claim @grid() == old @grid(), @is_padded()
  claim if result is some(base) {
    base + walled <= blocked
      and (every x in 0..@size { base <= @entry[x] })
      and if @grid().has_details_up_to(max_detail) { @grid().fits(base, walled) }
  }

  store(edit @entry, @size, [blocked; pair_columns])
  (base, highest) = extremes(@entry, 2 * blocks)
  most = if @has_high { max_detail } else { 255 }
  if Int(highest) - base + band_rows * most >= walled or base > blocked - u32(walled) {
    return none
  }

  spec grid = @grid()
  prove if grid.has_details_up_to(max_detail) { grid.fits(base, walled) } by {
    prove every row in 0..=band_rows {
      every x in 0..@size {
        grid.cost(row, x) == blocked or base <= grid.cost(row, x) < base + walled
      }
    } by {
      costs_stay_near(grid, base, highest, most, row, x)
    }
  }

  base
}

// Returns bounds on the first `16 * count` costs. Blocked ones don't count toward the upper one.
inline fn extremes(costs: [u32; room], count: Int) -> (u32, u32) {
  proved require count >= 0
  claim every x in 0..16 * count {
    result.0 <= costs[x] and (costs[x] >= blocked or costs[x] <= result.1)
  }

  var lowest = [blocked; 16], highest = blank_column
  for i in 0..count {
    invariant every x in 0..16 * i {
      lowest[x % 16] <= costs[x] and (costs[x] >= blocked or costs[x] <= highest[x % 16])
    }

    part: Column = load(costs, 16 * i)
    lowest = column_of(k => min(lowest[k], part[k]))
    highest = column_of(k => max(highest[k], part[k] & (blocked - 1)))
  }

  (least(lowest), greatest(highest))
}

inline fn Window.entry_above(self, base: u32, block: Int) -> Words {
  claim every k in 0..block_columns {
    result[k] == min(@entry[block * block_columns + k] - base, walled)
  }

  costs: [u32; block_columns] = load(@entry, block * block_columns)
  words_of(k => u16(min(costs[k] - base, u32(walled))))
}

const wall: Words = [walled; block_columns]

// Computes `exit`, once it's dealt.
pub simd fn Window.sweep(edit self) {
  require @size > 0

  // In 16 bits or in 32, it gets the costs of the cheapest paths.
  claim if (old self).is_dealt() and (old @grid()).has_details_up_to(max_detail) {
    every x in 0..@size { @exit[x] == (old @grid()).cost(band_rows, x) }
  }

  base = @base(2 * @pairs()) else {
    @unpack()
    @fill_exactly()
    @exit[..@size].copy_from(@exact[band_rows][1..=@size])
    return
  }

  // With a constant count, a whole row of costs stays in registers.
  match @pairs() {
    1 => @sweep_pairs<1>(base)
    2 => @sweep_pairs<2>(base)
    3 => @sweep_pairs<3>(base)
    4 => @sweep_pairs<4>(base)
    else => @sweep_pairs<5>(base)
  }
}

inline fn Window.sweep_pairs<n>(edit self, base: u32) {
  proved require (n - 1) * pair_columns < @size <= n * pair_columns, @is_padded()
  proved require base + walled <= blocked, every x in 0..@size { base <= @entry[x] }
  claim if (old self).is_dealt() and (old @grid()).fits(base, walled) {
    every x in 0..@size { @exit[x] == (old @grid()).cost(band_rows, x) }
  }

  spec grid = @grid()
  spec is_dealt = @is_dealt()
  var evens = [wall; n], odds = [wall; n]
  @deal_entry<n>(base, edit evens, edit odds)
  inside = u16(@size - (n - 1) * pair_columns)
  even_end = words_of(k => if u16(column_in(k)) < inside { 0 } else { walled })
  odd_end = words_of(k => if u16(column_in(k) + 1) < inside { 0 } else { walled })
  for row in 0..@rows {
    invariant if is_dealt {
      every x in -1..=n * pair_columns { dealt(evens, odds, x) == narrow_cost(grid, base, row, x) }
    }

    prove every x in 0..n * pair_columns {
      if is_dealt {
        masked_detail(@details[row], even_end, odd_end, n, x)
          == if x < @size { grid.detail(row + 1, x) } else { walled }
      }
    } by {
      dealing_is_undone(x)
    }

    sweep_row<n>(edit evens, edit odds, @details[row], even_end, odd_end)
  }

  put_exit<n>(edit @exit, evens, odds, base)
  prove every x in 0..@size {
    if is_dealt and grid.fits(base, walled) { @exit[x] == grid.cost(band_rows, x) }
  } by {
    narrow_is_exact(grid, base, band_rows, x)
  }
}

inline fn Window.deal_entry<n>(self, base: u32, edit evens: [Words; n], edit odds: [Words; n]) {
  claim every x in 0..n * pair_columns { dealt(evens, odds, x) == min(@entry[x] - base, walled) }

  for i in 0..n {
    invariant every x in 0..i * pair_columns {
      dealt(evens, odds, x) == min(@entry[x] - base, walled)
    }

    (first, second) = (@entry_above(base, 2 * i), @entry_above(base, 2 * i + 1))
    evens[i] =
      words_of(k => if k < 16 { first[column_in(k) % 32] } else { second[column_in(k) % 32] })
    odds[i] = words_of(k => if k < 16 {
      first[column_in(k) % 32 + 1]
    } else {
      second[column_in(k) % 32 + 1]
    })
  }
}

// Moves a row of costs on to the next. The last pair's details are walled where the ends say.
inline fn sweep_row<n>(
  edit evens: [Words; n],
  edit odds: [Words; n],
  details: [u16; max_columns],
  even_end: Words,
  odd_end: Words,
) {
  claim every x in 0..n * pair_columns {
    dealt(evens, odds, x)
      == swept(old evens, old odds, x, masked_detail(details, even_end, odd_end, n, x))
  }

  var before = wall
  for i in 0..n {
    invariant before == if i == 0 { wall } else { (old odds)[i - 1] }
    invariant every x in 0..i * pair_columns {
      dealt(evens, odds, x)
        == swept(old evens, old odds, x, masked_detail(details, even_end, odd_end, n, x))
    }

    (even, odd, after) =
      (evens[i], odds[i], if i == n - 1 { wall } else { evens[min(i + 1, n - 1)] })
    var even_details: Words = load(details, i * pair_columns)
    var odd_details: Words = load(details, i * pair_columns + block_columns)
    if i == n - 1 {
      even_details = words_of(k => even_details[k] | even_end[k])
      odd_details = words_of(k => odd_details[k] | odd_end[k])
    }

    (new_even, new_odd) = sweep_pair(before, even, odd, after, even_details, odd_details)
    evens[i] = new_even
    odds[i] = new_odd
    before = odd
  }
}

// Returns the next costs of 64 columns. `before` has the odd ones to their left, and `after` the
// even ones to their right.
inline fn sweep_pair(
  before: Words,
  even: Words,
  odd: Words,
  after: Words,
  even_details: Words,
  odd_details: Words,
) -> (Words, Words) {
  claim every x in 0..pair_columns {
    in_pair(result.0, result.1, x) == narrow_step(
      in_pair(even_details, odd_details, x),
      if x == 0 { before[31] } else { in_pair(even, odd, x - 1) },
      in_pair(even, odd, x),
      if x == pair_columns - 1 { after[0] } else { in_pair(even, odd, x + 1) },
    )
  }

  left = words_of(k => if k == 0 { before[31] } else { odd[lane_of((column_in(k) + 62) % 64)] })
  right = words_of(k => if k == 31 { after[0] } else { even[lane_of((column_in(k) + 2) % 64)] })
  middle = words_of(k => min(even[k], odd[k]))
  (
    words_of(k => min(left[k], middle[k]).saturating_add(even_details[k])),
    words_of(k => min(middle[k], right[k]).saturating_add(odd_details[k])),
  )
}

inline fn put_exit<n>(edit exit: [u32; room], evens: [Words; n], odds: [Words; n], base: u32) {
  claim every x in 0..n * pair_columns { exit[x] == widened(dealt(evens, odds, x), base) }

  for i in 0..n {
    store(edit exit, i * pair_columns, half_of_exit(evens[i], odds[i], 0, base))
    store(edit exit, i * pair_columns + block_columns, half_of_exit(evens[i], odds[i], 1, base))
  }
}

inline fn half_of_exit(even: Words, odd: Words, half: Int, base: u32) -> [u32; block_columns] {
  proved require 0 <= half <= 1
  claim every k in 0..block_columns {
    result[k] == widened(in_pair(even, odd, 32 * half + k), base)
  }

  costs = words_of(k => if k % 2 == 0 {
    even[lane_of(32 * half + k)]
  } else {
    odd[lane_of(32 * half + k)]
  })

  var exit = [u32(0); block_columns]
  for k in 0..block_columns {
    exit[k] = if costs[k] == walled { blocked } else { base + u32(costs[k]) }
  }

  exit
}

// This is the slower way, for costs that are too far apart for 16 bits.
simd fn Window.fill_exactly(edit self) {
  proved require @is_unpacked()
  claim every row in 0..=band_rows {
    every x in -1..=@size {
      min(@exact[row][x + 1], blocked) == @grid().cost(row, x)
        and (row == 0 or @exact[row][x + 1] <= blocked)
    }
  }

  size = @size
  @exact[0][1..=size].copy_from(@entry[..size])
  for edit costs in @exact { (costs[0], costs[size + 1]) = (blocked, blocked) }
  for row in 0..band_rows {
    fill_row(@exact[row][..size + 2], @details[row][..size], edit @exact[row + 1][1..=size])
  }
}

// `above` begins one column to the left of the other rows.
pub inline fn fill_row(above: [u32], details: [u16], edit costs: [u32]) {
  require details.size == costs.size, above.size == costs.size + 2
  claim every x in 0..costs.size {
    costs[x] == path_cost(details[x], above[x], above[x + 1], above[x + 2])
  }

  for x in 0..costs.size {
    costs[x] = path_cost(details[x], above[x], above[x + 1], above[x + 2])
  }
}
