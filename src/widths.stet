// Makes a picture narrower or wider, by removing or duplicating top-to-bottom seams.
import ./carver { Carver }
import ./grid { Grid, Side }
import ./survivors { Survivors }
import ./tiling { Tiling }
import ./wallpaper { Wallpaper }

// `stuck` has the width at which every seam crossed a protected pixel.
pub type Attempt = made(Wallpaper) | stuck(Side)

// Returns the picture at each of the widths. They all use the first seams of one sequence, so a
// dozen widths take as long as the one that needs most seams.
pub fn with_widths(picture: Wallpaper, widths: [Side]) -> Map<Side, Attempt> {
  original = picture.width()
  snapshots = survivors_after(picture, widths.map(width => seams_for(original, width)))
  var attempts = Map<Side, Attempt>(), farther = List<Side>()
  for width in widths {
    survivors = snapshots[seams_for(original, width)]
    taken = original - survivors.width
    if taken == (width - original).abs() {
      attempts[width] =
        :made(restitch(picture, survivors, if width < original { :remove } else { :duplicate }))
    } else if width < original or taken == 0 {
      attempts[width] = :stuck(survivors.width)
    } else {
      farther.push(width)
    }
  }

  // The widths that this round didn't reach all got the same seams, and go on from there.
  if farther.first() is some(width) {
    widened = restitch(picture, snapshots[seams_for(original, width)], :duplicate)
    for reached, attempt in take with_widths(widened, farther) { attempts[reached] = attempt }
  }

  attempts
}

// A round duplicates at most half of the columns. If it took them all, it would stretch the subject
// as much as the background.
fn seams_for(original: Side, width: Side) -> Size {
  // No round overshoots, and each makes progress unless protection stops it.
  claim result <= (width - original).abs(), (result == 0) == (width == original)

  if width <= original { original - width } else { min(width - original, max(original / 2, 1)) }
}

// Returns, for each count, what's left after that many seams, or as many as protection allows.
fn survivors_after(picture: Wallpaper, counts: [Size]) -> Map<Size, Survivors> {
  if counts.all(count => count == 0) {
    return Map.of_pairs([(Size(0), Survivors.new(picture.width(), picture.height()))])
  }

  var carver = Carver.new(picture, Tiling.for_width(picture.width()))
  var snapshots = Map<Size, Survivors>()
  for count in counts.sorted() {
    while carver.seams_taken() < count {
      if carver.take_seam() is none { break }
    }

    snapshots[count] = carver.survivors
  }

  snapshots
}

// What becomes of each pixel that a seam took.
table Stitch | copies: Int {
  remove     | 0
  duplicate  | 2
}

fn restitch(picture: Wallpaper, survivors: Survivors, stitch: Stitch) -> Wallpaper {
  // The table never offers a protected pixel. This makes sure, from the mask itself.
  for y in 0..picture.height() {
    survivors.each_taken(y, picture.width(), x => {
      if picture.protected.at(x, y) { panic("a seam took a protected pixel") }
    })
  }

  Wallpaper {
    colors: restitch_grid(picture.colors, survivors, stitch),
    protected: restitch_grid(picture.protected, survivors, stitch),
  }
}

fn restitch_grid<T: Plain>(grid: Grid<T>, survivors: Survivors, stitch: Stitch) -> Grid<T> {
  width = survivors.width + stitch.copies * (grid.width - survivors.width)
  Grid.by_rows(width, grid.height, grid.cells[0], (y, edit out) => {
    row = grid.row(y)
    var from = 0, to = 0
    survivors.each_taken(y, grid.width, x => {
      out[to..to + x - from].copy_from(row[from..x])
      to += x - from
      out[to..to + stitch.copies].fill(row[x])
      to += stitch.copies
      from = x + 1
    })

    out[to..].copy_from(row[from..])
  })
}
