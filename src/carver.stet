// Takes the cheapest top-to-bottom seam from a picture, again and again.
import ./costs { CostTable }
import ./grid { Grid }
import ./seams { Seam }
import ./survivors { Flanks, Survivors }
import ./tiling { Tiling }
import ./wallpaper { Color, Wallpaper, detail }

pub type Carver { colors: read Grid<Color>, costs: CostTable, pub readonly survivors: Survivors }

pub fn Carver.new(picture: Wallpaper, tiling: Tiling) -> Carver {
  Carver {
    colors: picture.colors,
    costs: CostTable.new(picture.details(), tiling),
    survivors: Survivors.new(picture.width(), picture.height()),
  }
}

pub fn Carver.seams_taken(self) -> Int { @colors.width - @survivors.width }

// Returns the seam that it took, or none if every seam crosses a protected pixel.
pub fn Carver.take_seam(edit self) -> Seam? {
  seam = try @costs.cheapest_seam()
  flanks = @survivors.remove(seam)
  @costs.remove(seam, details_beside(@colors, seam, flanks, @survivors.width))
  seam
}

const rows_per_pass = 128

// Returns each row's details to the left and right of a seam that's gone. A seam moves one column
// at most, so the flanks of three rows have all of those pixels' neighbors.
fn details_beside(
  colors: Grid<Color>,
  seam: Seam,
  flanks: [Flanks],
  width: Size,
) -> List<[u16; 2]> {
  var beside = List.filled(seam.size, [u16(0); 2])
  beside.parallel_chunks(rows_per_pass, (first, edit rows) => {
    for y in first..first + rows.size {
      for k in [0, 3] { colors.cells.prefetch(y * colors.width + flanks[y][k]) }
    }

    for row, edit details in rows {
      y = first + row
      for side in 0..2 {
        x = seam[y] - 1 + side
        if x < 0 or x >= width { continue }
        details[side] = detail(
          color_at(colors, seam, flanks, x, y),
          color_at(colors, seam, flanks, max(x - 1, 0), y),
          color_at(colors, seam, flanks, min(x + 1, width - 1), y),
          color_at(colors, seam, flanks, x, max(y - 1, 0)),
          color_at(colors, seam, flanks, x, min(y + 1, seam.size - 1)),
        )
      }
    }
  })

  beside
}

inline fn color_at(colors: Grid<Color>, seam: Seam, flanks: [Flanks], x: Int, y: Int) -> Color {
  colors.at(flanks[y][x - seam[y] + 2], y)
}
