// Pictures for tests to try.
import random
import ./plain { Pixel, Rows }

// Noise has few ties, two tones have many, and in a flat picture with specks most changes die out.
// A landscape has a smooth sky over hills with grain.
pub type Texture = noise | two_tones | specks | landscape
pub type Protection = nothing | scattered | dense
pub data Sample { seed: u32, texture: Texture, protection: Protection }

pub fn Sample.rows(self, width: Int, height: Int) -> Rows {
  var rng = random.new(@seed)
  List.filled_by(height, y => List.filled_by(width, x => Pixel {
    color: match @texture {
      :noise => Pixel { color: u32.wrap(rng.next()) }.as_seen().color
      :two_tones => 0xff00_0000 + u32(rng.below(2))
      :landscape => if 2 * y + x % 17 < height {
        u32(0xffd0_4000 + 0x100 * (y / 3 % 100) + x / 7 % 200)
      } else {
        0xff20_8020 + (u32.wrap(rng.next()) & 0x07_0f07)
      }
      :specks => 0xff00_0000 + if rng.below(12) == 0 { u32(rng.below(200)) } else { 0 }
    },
    is_protected: match @protection {
      :nothing => false
      :scattered => rng.below(20) == 0
      :dense => rng.below(4) == 0
    },
  }))
}
