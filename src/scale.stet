// Scales a picture down, by laying a coarser grid over it and averaging what each new pixel covers.
import parallel
import ./columns { Column, Pixels, band_rows, blank_column, row_in_lane, rows_in }
import ./dimensions { Dimensions, Side, max_side }
import ./tiling { Span }
import ./wallpaper { Color, Wallpaper }

// A side that goes from `from` pixels to `to`. Along it, an old pixel is `to` units long and a new
// one `from`, so that all their edges are at whole numbers.
data Axis { from: Side, to: Side }

fn axes(from: Dimensions, to: Dimensions) -> (Axis, Axis) {
  (Axis { from: from.width, to: to.width }, Axis { from: from.height, to: to.height })
}

// Returns the old pixels that a new one covers.
fn Axis.covered(self, new: Int) -> Span {
  Span { start: new * @from / @to, end: ((new + 1) * @from).ceil_div(@to) }
}

// Returns how many units a new pixel and an old one have in common.
fn Axis.overlap(self, new: Int, source: Int) -> Int {
  min((new + 1) * @from, (source + 1) * @to) - max(new * @from, source * @to)
}

// Halves go up.
pub fn rounded_quotient(total: Int, count: Int) -> Int { (2 * total + count) / (2 * count) }

pub fn scaled(picture: Wallpaper, size: Dimensions) -> Wallpaper {
  if size == picture.size() { return picture.duplicate() }
  (across, down) = axes(picture.size(), size)
  bands = parallel.filled_by(size.height.ceil_div(band_rows), number => Pixels {
    colors: colors_of_band(picture, number, across, down),
    protected: mask_of_band(picture, number, across, down),
  })

  Wallpaper { width: size.width, height: size.height, bands }
}

// Returns just the scaled picture's protected lanes, which takes a small part of the time.
pub fn scaled_mask(picture: Wallpaper, size: Dimensions) -> List<List<u16>> {
  (across, down) = axes(picture.size(), size)
  parallel.filled_by(size.height.ceil_div(band_rows), number => {
    mask_of_band(picture, number, across, down)
  })
}

// A pixel is protected if it covers any part of a protected one.
simd fn mask_of_band(picture: Wallpaper, number: Int, across: Axis, down: Axis) -> List<u16> {
  // This has the new rows and the old columns.
  var wide = List.filled(across.from, u16(0))
  for lane in 1..=rows_in(number, down.to) {
    rows = down.covered(number * band_rows + lane - 1)
    for y in rows.start..rows.end {
      (source, own) = (u16(2) << (y % band_rows), u16(1) << lane)
      for x, lanes in picture.bands[y / band_rows].protected {
        wide[x] |= if (lanes & source) != 0 { own } else { 0 }
      }
    }
  }

  List.filled_by(across.to, x => {
    columns = across.covered(x)
    var found: u16 = 0
    for lanes in wide[columns.start..columns.end] { found |= lanes }
    found
  })
}

// What's summed for each pixel: its red, green, blue and alpha, and then the first three times
// alpha.
const terms = 7
const alpha = 3

// A new pixel has as many units as the picture has pixels, so no sum comes near wrapping. Guards
// would make scaling take 1.7 times as long.
claim max_side * max_side * 255 * 255 < 1 << 54

// An old row, as its band and its lane there, and how many units of it a new row covers.
data Share { band: Size, lane: Lane, units: u64 }
type Lane = Int where 0 <= it < 16

// It sums across whole bands first, since that takes a vector at a time, and then down. Nothing is
// rounded in between.
simd fn colors_of_band(picture: Wallpaper, number: Int, across: Axis, down: Axis) -> List<Column> {
  shares = List.filled_by(16, lane => shares_of(row_in_lane(number, lane, down.to), down))
  first = shares[0][0].band
  sources = picture.bands[first..=shares[15][shares[15].size - 1].band]
  var row_sums = List.filled(sources.size, [[u64(0); 16]; terms]), colors = List<Column>()
  colors.reserve_exact(across.to)
  for x in 0..across.to {
    columns = across.covered(x)
    for i, source in sources { row_sums[i] = sums_across(source.colors, x, columns, across) }
    var column = blank_column
    for lane, own in shares {
      var sums = [u64(0); terms]
      for share in own {
        for term in 0..terms {
          sums[term] +%= share.units *% row_sums[share.band - first][term][share.lane]
        }
      }

      column[lane] = average(sums, across.from * down.from)
    }

    colors.push(column)
  }

  colors
}

fn shares_of(y: Int, down: Axis) -> List<Share> {
  rows = down.covered(y)
  List.filled_by(rows.end - rows.start, i => {
    source = rows.start + i
    units = u64(down.overlap(y, source))
    Share { band: source / band_rows, lane: source % band_rows + 1, units }
  })
}

inline fn sums_across(colors: [Column], x: Int, columns: Span, across: Axis) -> [[u64; 16]; terms] {
  var sums = [[u64(0); 16]; terms]
  for source in columns.start..columns.end {
    (column, units) = (colors[source], u32(across.overlap(x, source)))
    for term in 0..terms {
      for k in 0..16 { sums[term][k] +%= u64(units) * u64(term_of(column[k], term)) }
    }
  }

  sums
}

inline fn term_of(color: Color, term: Int) -> u32 {
  part = (color >> (8 * (term % 4))) & 0xff
  if term <= alpha { part } else { part * (color >> 24) }
}

// Colors are weighted by alpha, so that hidden ones leave no fringe, unless all of them are hidden.
inline fn average(sums: [u64; terms], area: Int) -> Color {
  opacity = Int(sums[alpha])
  var color = u32(rounded_quotient(opacity, area)) << 24
  for k in 0..3 {
    (total, weight) = if opacity == 0 { (Int(sums[k]), area) } else { (Int(sums[4 + k]), opacity) }
    color |= u32(rounded_quotient(total, weight)) << (8 * k)
  }

  color
}
