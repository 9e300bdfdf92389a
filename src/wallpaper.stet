// A picture with its protected pixels.
import parallel
import ./columns {
  Column, Pixels, View, band_rows, blank_column, column_of, has_lane, lanes_where, own_lanes,
  row_in_lane, rows_in, turn,
}
import ./dimensions { Dimensions, Side }
import ./model/picture { Cell, Picture, no_cell }

// Red is in the lowest byte, and then come green, blue and alpha.
pub type Color = u32

// Its bands go from the top down. They have a color and a bit of the mask for every pixel.
pub data Wallpaper { width: Side, height: Side, bands: List<Pixels> }
  where bands.size == height.ceil_div(band_rows)
    and every band in bands { band.colors.size == width }

pub fn Wallpaper.size(self) -> Dimensions { Dimensions { width: @width, height: @height } }

// The pixel in a lane of a band.
pub spec fn Wallpaper.cell(self, number: Int, lane: Int, x: Int) -> Cell {
  band = @bands.get(number) else return no_cell()
  if not (0 <= x < band.colors.size and 1 <= lane <= band_rows) { return no_cell() }
  colors = band.colors[x]
  Cell {
    color: colors[lane],
    is_protected: has_lane(band.protected[x], lane),
    above: colors[lane - 1],
    below: colors[lane + 1],
  }
}

pub spec fn Wallpaper.row(self, y: Int) -> [Cell] {
  range_list(0, @width).map(x => @cell(y / band_rows, y % band_rows + 1, x))
}

// The same picture, row by row.
pub spec fn Wallpaper.cells(self) -> Picture {
  Picture { width: @width, rows: range_list(0, @height).map(y => @row(y)) }
}

// Returns a band's colors with each fully transparent one as transparent black, so that what can't
// be seen isn't detail.
pub simd fn as_seen(band: [Column]) -> List<Column> {
  claim result.size == band.size
  claim every x in 0..band.size, lane in 0..16 {
    result[x][lane] == if band[x][lane] < 1 << 24 { 0 } else { band[x][lane] }
  }

  band.map(colors => column_of(lane => if colors[lane] >> 24 == 0 { 0 } else { colors[lane] }))
}

// A mask protects whatever is painted at all, so the soft edge of a brush counts.
pub fn is_painted(color: Color) -> Bool { (color >> 24 != 0) & ((color & 0xff_ffff) != 0) }

// Returns the lanes that are painted, in each column of a band of a mask.
pub simd fn painted_lanes(mask: [Column]) -> List<u16> {
  var painted = List.filled(mask.size, u16(0))
  for x, colors in mask { painted[x] = lanes_where(lane => is_painted(colors[lane])) }
  painted
}

// `painted` has the `painted_lanes` of each band. It's empty if there's no mask.
pub fn Wallpaper.of(
  height: Side,
  take colors: List<List<Column>>,
  take painted: List<List<u16>>,
) -> Wallpaper {
  require painted.is_empty() or painted.size == colors.size

  width = colors[0].size
  var bands = List<Pixels>()
  for number, band in take colors {
    var protected = if painted.is_empty() {
      List.filled(width, u16(0))
    } else {
      painted[number].take()
    }

    own = own_lanes(rows_in(number, height))
    for edit lanes in protected { lanes &= own }
    bands.push(Pixels { colors: band, protected })
  }

  Wallpaper { width, height, bands }
}

// A picture that's read where it is, such as what a carver has left of one.
pub data Viewed { width: Side, height: Side, bands: List<View> }
  where bands.size == height.ceil_div(band_rows)
    and every band in bands { band.slots.size == width }

pub inline fn Wallpaper.with_view<T: Owned>(self, use: fn(Viewed) -> T) -> T {
  slots = List.filled_by(@width, x => u32(x))
  var bands = List<View>()
  for band in @bands {
    bands.push(View { colors: band.colors, protected: band.protected, slots })
  }

  use(Viewed { width: @width, height: @height, bands })
}

pub fn Viewed.protected_count(self) -> Int {
  parallel.map(@bands, band => band.protected_count()).sum()
}

pub fn Wallpaper.transposed(self) -> Wallpaper {
  claim result.width == @height and result.height == @width

  @with_view(view => view.transposed())
}

// Returns the picture with its rows as columns.
pub fn Viewed.transposed(self) -> Wallpaper {
  claim result.width == @height and result.height == @width

  bands = parallel.filled_by(@width.ceil_div(band_rows), number => {
    transposed_band(@bands, number, @width, @height)
  })

  Wallpaper { width: @height, height: @width, bands }
}

// Each band gives only a kilobyte at a time, so the processor can't foresee what's read next.
const lookahead = 2

simd fn transposed_band(views: [View], number: Int, width: Side, height: Side) -> Pixels {
  xs = column_of(lane => u32(row_in_lane(number, lane, width)))
  own = own_lanes(rows_in(number, width))
  var colors = List<Column>(), protected = List.filled(height, u16(0))
  colors.reserve_exact(height)
  for i, view in views {
    if views.get(i + 2 * lookahead) is some(later) { later.slots.prefetch(xs[8]) }
    if views.get(i + lookahead) is some(later) {
      for x in xs { later.colors.prefetch(later.slots[x]) }
      later.protected.prefetch(later.slots[xs[8]])
    }

    var square = [blank_column; 16], any_protected: u16 = 0
    for lane in 0..16 {
      slot = view.slots[xs[lane]]
      square[lane] = view.upright(view.colors[slot])
      any_protected |= view.protected[slot]
    }

    turn(edit square)
    colors.extend(square[1..=rows_in(i, height)])
    if any_protected == 0 { continue }
    bits = column_of(lane => view.protected_at(xs[lane]))
    for row in 0..rows_in(i, height) {
      bit = u32(2) << row
      protected[i * band_rows + row] = lanes_where(lane => (bits[lane] & bit) != 0) & own
    }
  }

  Pixels { colors, protected }
}

// Copies it on all cores.
pub fn Wallpaper.duplicate(self) -> Wallpaper {
  Wallpaper { width: @width, height: @height, bands: parallel.map(@bands, band => copy band) }
}
