// Takes the cheapest top-to-bottom seam from a picture, again and again.
//
// The upper and the lower half each have a cost table, and those meet in the middle. So two threads
// share each seam, and a change has only half as far to spread. Ties come out as they would from
// one table: of two cheapest seams, the parts that are further left make a cheapest seam too, so
// one of them is leftmost in every row, wherever the search starts. The same goes for the right.
import parallel
import ./band { Band }
import ./columns { Pixels, View, band_rows, rows_in }
import ./costs {
  CostTable, cell_in, half_of, marked_detail_in, rows_of, rows_outside, table_is_half,
  taken_cells_move,
}
import ./dimensions { Side }
import ./model/halves { Halves, blocked_halves_have_no_seam, found_seam_is_best, marked_detail }
import ./model/picture { Cell, Picture, closed_cell, no_cell, stitches_hold }
import ./seams { Lean, blocked, cheapest, is_connected, lean_for, x_before }
import ./tiling { Pitch }
import ./wallpaper { Viewed, Wallpaper }

part proofs/carver

pub data Options {
  band: band.Options = band.Options {},
  pitch: Pitch = 240,
  seams_per_balance: Int = 64,
}

pub type Carver {
  pub readonly width: Size,
  pub readonly height: Side,
  halves: List<CostTable>,  // The upper one has no bands if there's only one.

  // Each half's last row of costs, with a blocked one on each side.
  middle: [List<u32>; 2],
  totals: List<u32>,
  seams_per_balance: Int,
}
  claim are_halves(@halves, @width, @height)
  claim every side in 0..2 { is_middle(@middle[side], @halves[side], @width) }

pub fn Carver.new(take picture: Wallpaper, options: Options) -> Carver {
  claim result.picture() == (old picture).cells()

  (width, height, count) = (picture.width, picture.height, picture.bands.size)
  spec whole = picture
  var upper = bands_of(picture, options.band)
  spec made = upper
  var lower = upper.split_off(count / 2)
  lower.reverse()
  halves: List<CostTable> = [
    CostTable.new(upper, width, options.pitch),
    CostTable.new(lower, width, options.pitch),
  ]
  proof bands_make_picture(halves, made, whole)
  middle = [
    [blocked].list() + halves[0].fresh + [blocked],
    [blocked].list() + halves[1].fresh + [blocked],
  ]
  Carver {
    width,
    height,
    halves,
    middle,
    totals: List.filled(width, 0),
    seams_per_balance: options.seams_per_balance,
  }
}

// Returns a picture's bands from the top down. Those of its lower half are flipped.
fn bands_of(take picture: Wallpaper, options: band.Options) -> List<Band> {
  claim result.size == old picture.bands.size
  claim every number, made in result { is_band_of(old picture, number, made) }

  spec whole = picture
  (height, count) = (picture.height, picture.bands.size)
  var pixels = take picture.bands
  var made = List<Band?>.filled(count, none)
  parallel.each_index(count, number => {
    invariant pixels.size == count and made.size == count
    invariant every i in number..count { pixels[i] == whole.bands[i] }
    invariant every i in 0..number { made[i] is some(own) and is_band_of(whole, i, own) }

    own = replace(edit pixels[number], Pixels { colors: [], protected: [] })
    is_outermost = number == 0 or number == count - 1
    made[number] =
      Band.new(own, rows_in(number, height), number >= count / 2, is_outermost, options)
  })

  var bands = List<Band>()
  for number, own in take made {
    invariant bands.size == number and every i, done in bands { is_band_of(whole, i, done) }

    bands.push(own else panic("every band was made"))
  }

  bands
}

// Returns false if every seam crosses a protected pixel.
pub fn Carver.take_seam(edit self) -> Bool {
  spec was = old @picture()
  claim result == was.has_seam(), @width == old @width - Int(result)

  // The seam is the cheapest connected one with no protected pixel, and nothing else goes.
  spec lean = if old @width % 2 == 0 { Lean.left } else { Lean.right }
  claim if result {
    was.is_best(@seam(), lean) and @picture().is_without(was, @seam())
  } else {
    @picture() == was
  }

  // Each band's copies of the rows beside it stay right.
  claim if was.is_stitched() { @picture().is_stitched() }

  if @width % @seams_per_balance == 0 { @balance() }
  is_taken = @take_cheapest(lean_for(@width))
  proof if is_taken and was.is_stitched() { stitches_hold(@picture(), was, @seam()) }
  is_taken
}

fn Carver.take_cheapest(edit self, lean: Lean) -> Bool {
  spec was = old @picture()
  claim result == was.has_seam(), @width == old @width - Int(result)
  claim if result {
    was.is_best(@seam(), lean) and @picture().is_without(was, @seam())
  } else {
    @picture() == was
  }

  spec (were, halves) = (@halves, halves_of(@halves, @width))
  proof tables_make_picture(self)
  ends = @cheapest_ends(lean) else {
    proof blocked_halves_have_no_seam(halves, was)
    return false
  }

  take_in_halves(edit @halves, @width, ends, lean)
  spec seam = seam_of(@halves, @height)
  proof parts_make_seam(@halves, were, @width, @height, ends, lean)
  proof found_seam_is_best(halves, was, seam, lean)
  proof seam_is_all_that_goes(@halves, were, @width, @height, ends, lean)
  close_up(edit @middle[0], @halves[0], ends[0], proof_only(were[0]))
  close_up(edit @middle[1], @halves[1], ends[1], proof_only(were[1]))
  @width -= 1
  true
}

// Returns the cheapest seam's x in the last row of each half.
inline fn Carver.cheapest_ends(edit self, lean: Lean) -> [Int; 2]? {
  spec halves = halves_of(old @halves, old @width)
  claim if result is some(ends) {
    are_best_ends(halves, ends, lean)
  } else {
    every x in 0..@width { halves.total_at(x) >= blocked }
  }

  proof tables_make_picture(self)
  (upper, lower) = (@middle[0][..], @middle[1][1..=@width])
  prove every x in 0..@width { total_at(upper, lower, x) == halves.total_at(x) }
  below = try cheapest_crossing(upper, lower, lean, edit @totals[..@width])
  if @halves[0].bands.is_empty() { return [below, below] }
  near = upper[below..below + 3]
  step = cheapest(near, lean) else panic("a seam goes on in the upper half")
  [below + step - 1, below]
}

// Has each half take its part of a seam, on a thread of its own.
fn take_in_halves(edit halves: [CostTable], width: Size, ends: [Int; 2], lean: Lean) {
  proved require halves.size == 2, every half in halves { half.is_exact(width) }
  claim every side, half in halves {
    half.has_taken((old halves)[side], width, ends[side], ends[1 - side], lean)
  }

  halves.parallel_each((side, edit half) => half.take_seam(width, ends[side], ends[1 - side], lean))
}

// Updates a half's row in the middle, once it has taken a seam that ends at x.
fn close_up(edit row: List<u32>, half: CostTable, x: Int, was: ProofOnly<CostTable>) {
  proved require is_middle(row, was, row.size - 2),
    half.has_fresh(was.bands, row.size - 3, x),
    0 <= x < row.size - 2
  claim is_middle(row, half, old row.size - 3)

  row.remove(1 + x)
  refresh(edit row, half)
}

// Copies a half's fresh costs to its row in the middle.
fn refresh(edit row: [u32], half: CostTable) {
  require 0 <= half.fresh_start <= row.size - 2 - half.fresh.size
  claim every at, cost in row {
    cost == (half.fresh.get(at - 1 - half.fresh_start) else (old row)[at])
  }

  row[1 + half.fresh_start..][..half.fresh.size].copy_from(half.fresh)
}

// Changes spread further in hills than in a clear sky, and the quicker thread waits for the other.
// So this moves the middle toward the half that has had more to do. It changes no seam.
fn Carver.balance(edit self) {
  claim @picture() == old @picture()

  (upper, lower) = (@halves[0].take_work(), @halves[1].take_work())

  // That's half of what would even them out, since some of the difference is chance.
  count = @height / band_rows * (upper - lower).abs() / (4 * (upper + lower) + 1)
  @move_middle(Int(lower > upper), count)
}

// Has one half give the other some bands. It keeps the one where its paths begin.
fn Carver.move_middle(edit self, giver: Int, count: Int) {
  require 0 <= giver <= 1
  claim @picture() == old @picture()

  for _ in 0..min(count, @halves[giver].bands.size - 1) { @move_band(giver) }
}

fn Carver.move_band(edit self, giver: Int) {
  require 0 <= giver <= 1
  claim @picture() == old @picture()

  spec were = @halves
  @halves.edit_two(
    giver,
    1 - giver,
    (edit from, edit to) => from.give_band(edit to, @middle[1 - giver][1..=@width]),
  )
  prove every y in 0..@height {
    every x in 0..@width {
      cell_at(@halves, @height, x, y) == cell_at(were, @height, x, y)
    }
  }

  proof same_cells_make_same_picture(@halves, were, @width, @height)
  refresh(edit @middle[0], @halves[0])
  refresh(edit @middle[1], @halves[1])
}

// The cost of the cheapest seam that enters the lower half at x.
spec fn total_at(above: [u32], below: [u32], x: Int) -> Int {
  min(Int(above[x]), min(Int(above[x + 1]), Int(above[x + 2]))) + Int(below[x])
}

// Returns the x at which the cheapest seam enters the lower half. `above` begins one column to the
// left of the other rows.
simd fn cheapest_crossing(above: [u32], below: [u32], lean: Lean, edit totals: [u32]) -> Int? {
  require above.size == below.size + 2, totals.size == below.size
  claim (result is none) == every x in 0..below.size { total_at(above, below, x) >= blocked }
  claim if result is some(at) {
    0 <= at < below.size and every x in 0..below.size {
      total_at(above, below, at) < total_at(above, below, x)
        or (total_at(above, below, at) == total_at(above, below, x)
          and if lean is :left { at <= x } else { at >= x })
    }
  }

  var lowest = blocked
  for x in 0..below.size {
    invariant lowest <= blocked
    invariant every i in 0..x {
      totals[i] == min(total_at(above, below, i), u32.max_value()) and lowest <= totals[i]
    }

    invariant lowest == blocked or any i in 0..x { totals[i] == lowest }

    total = min(min(above[x], above[x + 1]), above[x + 2]).saturating_add(below[x])
    totals[x] = total
    lowest = min(lowest, total)
  }

  if lowest == blocked { return none }
  if lean is :left { totals.find(lowest) } else { totals.find_last(lowest) }
}

// Returns a band, counting from the top.
inline fn Carver.band(self, number: Int) -> read Band {
  (upper, lower) = (@halves[0].bands, @halves[1].bands)
  if number < upper.size { upper[number] } else { lower[upper.size + lower.size - 1 - number] }
}

// Passes what's left of the picture to `use`.
pub inline fn Carver.with_view<T: Owned>(self, use: fn(Viewed) -> T) -> T {
  slots = parallel.filled_by(@height.ceil_div(band_rows), number => @band(number).slots())
  var bands = List<View>()
  for number, own in slots { bands.push(@band(number).view(own)) }
  use(Viewed { width: @width, height: @height, bands })
}

// Returns the picture that it began with, with two of each pixel that a seam took. Its bands have
// to have kept all their seams.
pub fn Carver.widened(self) -> Wallpaper {
  bands = parallel.filled_by(@height.ceil_div(band_rows), number => @band(number).widened())
  Wallpaper { width: bands[0].colors.size, height: @height, bands }
}

// Frees the seams that were kept, once nothing will be widened again.
pub fn Carver.forget_seams(edit self) {
  claim @picture() == old @picture()

  spec were = @halves
  @halves[0].forget_seams()
  @halves[1].forget_seams()
  proof same_cells_make_same_picture(@halves, were, @width, @height)
}
