// What the tests of reading and writing PNG share.
import random

// Each pixel has one of `levels` values in all three colors.
pub fn gray_grain(edit rng: random.Rng, pixels: Int, levels: Int) -> List<u8> {
  List.filled_by(pixels, _ => u8(rng.below(levels))).flat_map(gray => [gray, gray, gray].list())
}
