// Seam carving in the slow and obvious way, for tests to compare with, and pictures to try it on.
// It's written from README.md, and shares no logic with the program.
import random
import ./grid { Grid }
import ./wallpaper { Wallpaper }

pub data Pixel { color: u32, is_protected: Bool = false }
pub type Rows = List<List<Pixel>>

pub fn detail(rows: Rows, x: Int, y: Int) -> Int {
  own = rows[y][x].color.le_bytes()
  var total = 0
  for (near_x, near_y) in [(x - 1, y), (x + 1, y), (x, y - 1), (x, y + 1)] {
    if 0 <= near_y < rows.size and 0 <= near_x < rows[0].size {
      other = rows[near_y][near_x].color.le_bytes()
      for channel in 0..4 { total += (Int(own[channel]) - Int(other[channel])).abs() }
    }
  }

  total
}

pub fn to_wallpaper(rows: Rows) -> Wallpaper {
  pixels = rows.flatten()
  Wallpaper {
    colors: Grid.new(rows[0].size, rows.size, pixels.map(pixel => pixel.color)),
    protected: Grid.new(rows[0].size, rows.size, pixels.map(pixel => pixel.is_protected)),
  }
}

// Noise has few ties, two tones have many, and in a flat picture with specks most changes die out.
pub type Texture = noise | two_tones | specks
pub type Protection = nothing | scattered | dense
pub data Sample { seed: u32, texture: Texture, protection: Protection }

pub fn Sample.rows(self, width: Int, height: Int) -> Rows {
  var rng = random.new(@seed)
  List.filled_by(height, _ => List.filled_by(width, _ => Pixel {
    color: match @texture {
      :noise => u32.wrap(rng.next())
      :two_tones => u32(rng.below(2))
      :specks => if rng.below(12) == 0 { u32(rng.below(200)) } else { 0 }
    },
    is_protected: match @protection {
      :nothing => false
      :scattered => rng.below(20) == 0
      :dense => rng.below(4) == 0
    },
  }))
}
