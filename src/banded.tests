// Converts between the plain version's rows and the program's bands.
import ./band
import ./carver
import ./columns { Pixels, View }
import ./plain { Pixel, Rows }
import ./wallpaper { Viewed, Wallpaper }

pub fn to_wallpaper(rows: Rows) -> Wallpaper {
  bands = List.filled_by(rows.size.ceil_div(14), number => to_pixels(rows, number))
  Wallpaper { width: rows[0].size, height: rows.size, bands }
}

pub fn to_rows(picture: Wallpaper) -> Rows {
  List.filled_by(picture.height, y => List.filled_by(picture.width, x => Pixel {
    color: picture.bands[y / 14].colors[x][y % 14 + 1],
    is_protected: ((picture.bands[y / 14].protected[x] >> (y % 14 + 1)) & 1) == 1,
  }))
}

// Narrow trapezoids and tiny chunks put many edges in a small picture.
pub table TestLayout | pitch: Int | chunk_bits: Int {
  tiny               | 16         | 1
  small              | 19         | 3
  one_strip          | 100        | 6
}

pub fn TestLayout.options(self) -> carver.Options {
  carver.Options {
    band: band.Options { chunk_bits: @chunk_bits },
    pitch: @pitch,
    seams_per_balance: 3,
  }
}

// Returns band `number` of a picture.
pub fn to_pixels(rows: Rows, number: Int) -> Pixels {
  var colors = List.filled(rows[0].size, [u32(0); 16]), protected = List.filled(colors.size, u16(0))
  for lane in 0..16 {
    y = 14 * number + lane - 1
    for x, pixel in rows[y.clamp(0, rows.size - 1)] {
      colors[x][lane] = pixel.color
      if pixel.is_protected and 1 <= lane <= 14 and y < rows.size { protected[x] |= u16(1) << lane }
    }
  }

  Pixels { colors, protected }
}

pub fn viewed_pixels(view: View) -> Pixels {
  Pixels {
    colors: view.slots.map(slot => view.upright(view.colors[slot])),
    protected: List.filled_by(view.slots.size, x => view.protected_at(x)),
  }
}

pub fn viewed_wallpaper(view: Viewed) -> Wallpaper {
  Wallpaper {
    width: view.width,
    height: view.height,
    bands: view.bands.map(band => viewed_pixels(band)),
  }
}
