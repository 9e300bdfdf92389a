// Scales a picture down, by laying a coarser grid over it and averaging what each new pixel covers.
import parallel
import ./columns { Column, Pixels, band_rows, blank_column, has_lane, row_in_lane, rows_in }
import ./dimensions { Dimensions, Side, max_side }
import ./tiling { Span }
import ./wallpaper { Color, Wallpaper }

type Lane = Int where 0 <= it < 16

// A side that goes from `from` pixels to `to`. Along it, an old pixel is `to` units long and a new
// one `from`, so that all their edges are at whole numbers.
data Axis { from: Side, to: Side }

fn axes(from: Dimensions, to: Dimensions) -> (Axis, Axis) {
  (Axis { from: from.width, to: to.width }, Axis { from: from.height, to: to.height })
}

// They have some length in common, so touching isn't enough.
spec fn Axis.covers(self, new: Int, source: Int) -> Bool {
  source * @to < (new + 1) * @from and new * @from < (source + 1) * @to
}

// Returns the old pixels that a new one covers.
fn Axis.covered(self, new: Int) -> Span {
  require 0 <= new < @to
  claim 0 <= result.start < result.end <= @from
  claim every source: Int { result.has(source) == @covers(new, source) }

  Span { start: new * @from / @to, end: ((new + 1) * @from).ceil_div(@to) }
}

// Returns how many units a new pixel and an old one have in common.
fn Axis.overlap(self, new: Int, source: Int) -> Int {
  min((new + 1) * @from, (source + 1) * @to) - max(new * @from, source * @to)
}

// Halves go up.
pub fn rounded_quotient(total: Int, count: Int) -> Int {
  claim if total >= 0 and count > 0 { -count < 2 * (result * count - total) <= count }

  (2 * total + count) / (2 * count)
}

spec fn protects(picture: Wallpaper, x: Int, y: Int) -> Bool {
  picture.cell(y / band_rows, y % band_rows + 1, x).is_protected
}

pub fn scaled(picture: Wallpaper, size: Dimensions) -> Wallpaper {
  claim result.size() == size

  // A pixel is protected if it covers any part of a protected one.
  claim every y in 0..size.height, x in 0..size.width {
    every source_y in 0..picture.height, source_x in 0..picture.width {
      if protects(picture, source_x, source_y)
          and Axis { from: picture.width, to: size.width }.covers(x, source_x)
          and Axis { from: picture.height, to: size.height }.covers(y, source_y) {
        protects(result, x, y)
      }
    }
  }

  if size == picture.size() { return picture.duplicate() }
  (across, down) = axes(picture.size(), size)
  bands = parallel.filled_by(size.height.ceil_div(band_rows), number => Pixels {
    colors: colors_of_band(picture, number, across, down),
    protected: mask_of_band(picture, number, across, down),
  })

  Wallpaper { width: size.width, height: size.height, bands }
}

// Returns just the scaled picture's protected lanes, which takes a small part of the time.
pub fn scaled_mask(picture: Wallpaper, size: Dimensions) -> List<List<u16>> {
  (across, down) = axes(picture.size(), size)
  parallel.filled_by(size.height.ceil_div(band_rows), number => {
    mask_of_band(picture, number, across, down)
  })
}

fn mask_of_band(picture: Wallpaper, number: Int, across: Axis, down: Axis) -> List<u16> {
  merged_columns(merged_rows(picture, number, down), across)
}

// Returns the protected lanes of a band that has the new rows and the old columns.
fn merged_rows(picture: Wallpaper, number: Int, down: Axis) -> List<u16> {
  require down.from == picture.height, number >= 0
  claim result.size == picture.width
  claim every lane in 1..=rows_in(number, down.to) {
    every y in 0..picture.height {
      if down.covers(number * band_rows + lane - 1, y) { has_row(result, lane, picture, y) }
    }
  }

  var merged = List.filled(picture.width, u16(0))
  for lane in 1..rows_in(number, down.to) + 1 {
    rows = down.covered(number * band_rows + lane - 1)
    for y in rows.start..rows.end {
      invariant every done in 1..lane {
        every other in 0..picture.height {
          if down.covers(number * band_rows + done - 1, other) {
            has_row(merged, done, picture, other)
          }
        }
      }

      invariant every done in rows.start..y { has_row(merged, lane, picture, done) }

      merge_lane(edit merged, lane, picture.bands[y / band_rows].protected, y % band_rows + 1)
    }
  }

  merged
}

// The lane is protected wherever the picture's row y is.
spec fn has_row(mask: [u16], lane: Int, picture: Wallpaper, y: Int) -> Bool {
  every x, lanes in mask {
    if protects(picture, x, y) { has_lane(lanes, lane) }
  }
}

simd fn merge_lane(edit mask: [u16], lane: Lane, source: [u16], source_lane: Lane) {
  require source.size == mask.size
  claim every x in 0..mask.size {
    every k in 0..16 {
      has_lane(mask[x], k)
        == (has_lane((old mask)[x], k) or (k == lane and has_lane(source[x], source_lane)))
    }
  }

  for x, lanes in source { mask[x] |= ((lanes >> source_lane) & 1) << lane }
}

fn merged_columns(mask: [u16], across: Axis) -> List<u16> {
  require mask.size == across.from
  claim result.size == across.to
  claim every x in 0..across.to {
    every source, lanes in mask {
      if across.covers(x, source) { lanes & ~result[x] == 0 }
    }
  }

  List.filled_by(across.to, x => {
    columns = across.covered(x)
    var found: u16 = 0
    for source in columns.start..columns.end {
      invariant every done in columns.start..source { mask[done] & ~found == 0 }

      found |= mask[source]
    }

    found
  })
}

// What's summed for each pixel: its red, green and blue, each times its alpha, and then its alpha.
const terms = 4
const alpha = 3

// A new pixel has as many units as the picture has pixels, so no sum comes near wrapping. Guards
// would make scaling take 1.7 times as long.
claim max_side * max_side * 255 * 255 < 1 << 54

// An old row, as its band and its lane there, and how many units of it a new row covers.
data Share { band: Size, lane: Lane, units: u64 }

// It sums across whole bands first, since that takes a vector at a time, and then down. Nothing is
// rounded in between.
simd fn colors_of_band(picture: Wallpaper, number: Int, across: Axis, down: Axis) -> List<Column> {
  shares = List.filled_by(16, lane => shares_of(row_in_lane(number, lane, down.to), down))
  first = shares[0][0].band
  sources = picture.bands[first..=shares[15][shares[15].size - 1].band]
  var row_sums = List.filled(sources.size, [[u64(0); 16]; terms]), colors = List<Column>()
  colors.reserve_exact(across.to)
  for x in 0..across.to {
    columns = across.covered(x)
    for i, source in sources { row_sums[i] = sums_across(source.colors, x, columns, across) }
    var column = blank_column
    for lane, own in shares {
      var sums = [u64(0); terms]
      for share in own {
        for term in 0..terms {
          sums[term] +%= share.units *% row_sums[share.band - first][term][share.lane]
        }
      }

      column[lane] = average(sums, across.from * down.from)
    }

    colors.push(column)
  }

  colors
}

fn shares_of(y: Int, down: Axis) -> List<Share> {
  rows = down.covered(y)
  List.filled_by(rows.end - rows.start, i => {
    source = rows.start + i
    units = u64(down.overlap(y, source))
    Share { band: source / band_rows, lane: source % band_rows + 1, units }
  })
}

inline fn sums_across(colors: [Column], x: Int, columns: Span, across: Axis) -> [[u64; 16]; terms] {
  var sums = [[u64(0); 16]; terms]
  for source in columns.start..columns.end {
    (column, units) = (colors[source], u32(across.overlap(x, source)))
    for term in 0..terms {
      for k in 0..16 { sums[term][k] +%= u64(units) * u64(term_of(column[k], term)) }
    }
  }

  sums
}

inline fn term_of(color: Color, term: Int) -> u32 {
  part = (color >> (8 * term)) & 0xff
  if term == alpha { part } else { part * (color >> 24) }
}

// Colors are weighted by alpha, so that transparent pixels leave no dark fringe.
inline fn average(sums: [u64; terms], area: Int) -> Color {
  claim result == 0 or result >> 24 > 0

  opacity = Int(sums[alpha])
  var color = u32(rounded_quotient(opacity, area)) << 24
  if color == 0 { return 0 }
  for k in 0..3 {
    color |= u32(rounded_quotient(Int(sums[k]), opacity)) << (8 * k)
  }

  color
}
