// Writes a picture as an 8-bit PNG file.
import ../grid { Grid }
import ../wallpaper { Color }
import ./chunks
import ./deflate { deflate }
import ./filters

const rgb: u8 = 2
const rgb_alpha: u8 = 6
const chunk_size = 1 << 24
const rows_per_pass = 32

// It has an alpha channel only if some pixel needs one. `color_space` is whole chunks.
pub fn encode(colors: Grid<Color>, color_space: [u8]) -> List<u8> {
  is_opaque = colors.cells.all(color => color >> 24 == 255)
  var header = List<u8>()
  header.put_be32(u32(colors.width))
  header.put_be32(u32(colors.height))
  header.extend([8, if is_opaque { rgb } else { rgb_alpha }, 0, 0, 0])

  var file = copy chunks.signature[..]
  chunks.put(edit file, "IHDR", header)
  file.extend(color_space)
  stream = deflate(filtered_lines(colors, if is_opaque { 3 } else { 4 }))
  for part in stream.chunks(chunk_size) { chunks.put(edit file, "IDAT", part) }
  chunks.put(edit file, "IEND", [])
  file
}

// A line is the number of a filter, and then a row's bytes as that filter leaves them.
fn filtered_lines(colors: Grid<Color>, channels: Int) -> List<u8> {
  row_size = colors.width * channels
  var lines = List.filled(colors.height * (1 + row_size), u8(0))
  lines.parallel_chunks(rows_per_pass * (1 + row_size), (start, edit part) => {
    first = start / (1 + row_size)
    var above = List.filled(row_size, u8(0)), row = List.filled(row_size, u8(0))
    if first > 0 { pack(colors.row(first - 1), edit above) }
    for i in 0..part.size / (1 + row_size) {
      pack(colors.row(first + i), edit row)
      edit line = part.chunk(i, 1 + row_size)
      filter = filters.apply_best(channels, above, row, edit line[1..])
      line[0] = u8(Int(filter))
      swap(edit above, edit row)
    }
  })

  lines
}

// Writes 3 or 4 bytes for each color, whichever fills `bytes`.
fn pack(colors: [Color], edit bytes: [u8]) {
  channels = bytes.size / colors.size

  // With 3 channels, each alpha byte is overwritten by the next color.
  last = colors.size - 1
  for x, color in colors[..last] { bytes.store_le32(x * channels, color) }
  last_bytes = colors[last].le_bytes()
  bytes[last * channels..].copy_from(last_bytes[..channels])
}
