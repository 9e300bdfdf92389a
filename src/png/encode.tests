import random
import ./fixtures { Decoded, Grid, chunk, read_png, to_png }

type Width = Int where 1 <= it <= 20
type Height = Int where 1 <= it <= 70

test "a picture reads back the same" (seed: u32, width: Width, height: Height, is_opaque: Bool) {
  var rng = random.new(seed)
  alpha: u32 = if is_opaque { 0xff00_0000 } else { 0 }
  cells = List.filled_by(width * height, i => {
    grain = u32.wrap(rng.next()) & 0x0303_0303
    (grain + u32(i) * 0x0101) | alpha
  })

  color_space = chunk("sRGB", [0])
  colors = Grid { width, height, cells }
  file = to_png(colors, color_space, 1 + rng.below(4 * cells.size))
  expect read_png(file) == Decoded { colors, color_space }
  expect file[25] == if is_opaque { rgb } else { rgb_alpha }
}

test "one pixel that isn't opaque gives every piece an alpha channel" {
  var colors = Grid { width: 30, height: 20, cells: List.filled(600, 0xff10_2030) }
  colors.cells[each(0, 314, 599)] = 0xfe10_2030
  expect read_png(to_png(colors, [], 200)).colors == colors
}
