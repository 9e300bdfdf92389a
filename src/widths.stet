// Makes a picture narrower or wider, by removing or duplicating top-to-bottom seams.
import parallel
import ./band
import ./carver { Carver, Options }
import ./columns { Pixels, band_rows, column_of, lanes_where }
import ./grid { Grid, Side }
import ./wallpaper { Wallpaper }

// `stuck` has the width at which every seam crossed a protected pixel.
pub type Attempt = made(Wallpaper) | stuck(Side)

// Returns the picture at each of the widths. They all use the first seams of one sequence, so a
// dozen widths take as long as the one that needs most seams.
pub fn with_widths(picture: Wallpaper, widths: [Side]) -> Map<Side, Attempt> {
  original = picture.width()
  snapshots = survivors_after(picture, widths.map(width => seams_for(original, width)))
  var attempts = Map<Side, Attempt>(), farther = List<Side>()
  for width in widths {
    survivors = snapshots[seams_for(original, width)]
    taken = original - survivors.width
    if taken == (width - original).abs() {
      attempts[width] =
        :made(restitch(picture, survivors, if width < original { :remove } else { :duplicate }))
    } else if width < original or taken == 0 {
      attempts[width] = :stuck(survivors.width)
    } else {
      farther.push(width)
    }
  }

  // The widths that this round didn't reach all got the same seams, and go on from there.
  if farther.first() is some(width) {
    widened = restitch(picture, snapshots[seams_for(original, width)], :duplicate)
    for reached, attempt in take with_widths(widened, farther) { attempts[reached] = attempt }
  }

  attempts
}

// A round duplicates at most half of the columns. If it took them all, it would stretch the subject
// as much as the background.
fn seams_for(original: Side, width: Side) -> Size {
  // No round overshoots, and each makes progress unless protection stops it.
  claim result <= (width - original).abs(), (result == 0) == (width == original)

  if width <= original { original - width } else { min(width - original, max(original / 2, 1)) }
}

// The original x of each pixel that no seam has taken, row by row.
data Survivors { width: Size, origins: List<u32> }

fn Survivors.each_taken(self, y: Size, original_width: Side, visit: fn(Int)) {
  var next = 0
  for x in 0..original_width {
    if next < @width and @origins[y * @width + next] == x { next += 1 } else { visit(x) }
  }
}

fn pixels_of(picture: Wallpaper, number: Int) -> Pixels {
  ys = column_of(k => u32((number * band_rows + k - 1).clamp(0, picture.height() - 1)))
  own = columns.own_lanes(min(picture.height() - number * band_rows, band_rows))
  Pixels {
    colors: List.filled_by(picture.width(), x => column_of(k => picture.colors.at(x, ys[k]))),
    protected: List.filled_by(
      picture.width(),
      x => lanes_where(k => picture.protected.at(x, ys[k])) & own,
    ),
  }
}

// Returns, for each count, what's left after that many seams, or as many as protection allows.
fn survivors_after(picture: Wallpaper, counts: [Size]) -> Map<Size, Survivors> {
  pixels =
    parallel.filled_by(picture.height().ceil_div(band_rows), number => pixels_of(picture, number))
  var carver =
    Carver.new(pixels, picture.height(), Options { band: band.Options { keeps_origins: true } })
  var snapshots = Map<Size, Survivors>()
  for count in counts.sorted() {
    while picture.width() - carver.width < count {
      if not carver.take_seam() { break }
    }

    var origins = List<u32>()
    for number in 0..carver.band_count() {
      own = carver.band(number)
      left = own.slots().map(slot => own.origins_in(slot))
      for row in 0..min(picture.height() - number * band_rows, band_rows) {
        for column in left { origins.push(column[row + 1]) }
      }
    }

    snapshots[count] = Survivors { width: carver.width, origins }
  }

  snapshots
}

// What becomes of each pixel that a seam took.
table Stitch | copies: Int {
  remove     | 0
  duplicate  | 2
}

fn restitch(picture: Wallpaper, survivors: Survivors, stitch: Stitch) -> Wallpaper {
  // The table never offers a protected pixel. This makes sure, from the mask itself.
  for y in 0..picture.height() {
    survivors.each_taken(y, picture.width(), x => {
      if picture.protected.at(x, y) { panic("a seam took a protected pixel") }
    })
  }

  Wallpaper {
    colors: restitch_grid(picture.colors, survivors, stitch),
    protected: restitch_grid(picture.protected, survivors, stitch),
  }
}

fn restitch_grid<T: Plain>(grid: Grid<T>, survivors: Survivors, stitch: Stitch) -> Grid<T> {
  width = survivors.width + stitch.copies * (grid.width - survivors.width)
  Grid.by_rows(width, grid.height, grid.cells[0], (y, edit out) => {
    row = grid.row(y)
    var from = 0, to = 0
    survivors.each_taken(y, grid.width, x => {
      out[to..to + x - from].copy_from(row[from..x])
      to += x - from
      out[to..to + stitch.copies].fill(row[x])
      to += stitch.copies
      from = x + 1
    })

    out[to..].copy_from(row[from..])
  })
}
