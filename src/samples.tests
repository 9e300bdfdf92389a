// Pictures for tests to try.
import random
import ./plain { Pixel, Rows }
import ./tiling { Span }

// Noise has few ties, two tones have many, and in a flat picture with specks most changes die out.
// A landscape has a smooth sky over hills with grain.
pub type Texture = noise | two_tones | specks | landscape
pub type Protection = nothing | scattered | dense
pub data Sample { seed: u32, texture: Texture, protection: Protection }

pub fn Sample.rows(self, width: Int, height: Int) -> Rows {
  var rng = random.new(@seed)
  List.filled_by(height, y => List.filled_by(width, x => Pixel {
    color: match @texture {
      :noise => Pixel { color: u32.wrap(rng.next()) }.as_seen().color
      :two_tones => 0xff00_0000 + u32(rng.below(2))
      :landscape => if 2 * y + x % 17 < height {
        u32(0xffd0_4000 + 0x100 * (y / 3 % 100) + x / 7 % 200)
      } else {
        0xff20_8020 + (u32.wrap(rng.next()) & 0x07_0f07)
      }
      :specks => 0xff00_0000 + if rng.below(12) == 0 { u32(rng.below(200)) } else { 0 }
    },
    is_protected: match @protection {
      :nothing => false
      :scattered => rng.below(20) == 0
      :dense => rng.below(4) == 0
    },
  }))
}

// Returns noise with nothing protected.
pub fn noise(seed: u32, width: Int, height: Int) -> Rows {
  Sample { seed, texture: :noise, protection: :nothing }.rows(width, height)
}

pub fn black(width: Int, height: Int) -> Rows {
  List.filled(height, List.filled(width, Pixel { color: 0xff00_0000 }))
}

// Like any range, it stops before `end`.
pub fn span(start: Int, end: Int) -> Span { Span { start, end } }

// Protects some boxes. Each has its columns, and then its rows.
pub fn with_boxes(take rows: Rows, boxes: [(Span, Span)]) -> Rows {
  for (columns, lines) in boxes {
    for edit row in rows[lines.start..lines.end] {
      for edit pixel in row[columns.start..columns.end] { pixel.is_protected = true }
    }
  }

  rows
}
