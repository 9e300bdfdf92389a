// Writes a picture as an 8-bit PNG file.
import parallel
import ../columns { Column, band_rows, blank_column, column_of, least, store }
import ../wallpaper { Viewed }
import ./chunks
import ./deflate
import ./filters { padding }
import ./zlib

const rgb: u8 = 2
const rgb_alpha: u8 = 6

type NotOpaque {}

// Some rows, as a whole chunk. `checksum` and `size` are those of its lines.
type Piece { chunk: List<u8>, checksum: u32, size: Size }

// It takes the picture transposed, so that each band has a part of every row. There's an alpha
// channel only if some pixel needs one. `color_space` is whole chunks.
//
// Pieces are made apart. Their size is fixed, so the file is the same at any thread count.
pub fn encode(transposed: Viewed, color_space: [u8], piece_bytes: Int = 1 << 19) -> List<u8> {
  var kind = rgb
  pieces = pieces_of(transposed, 3, piece_bytes) catch NotOpaque(_) {
    kind = rgb_alpha
    pieces_of(transposed, 4, piece_bytes) catch _ { panic("four channels hold any color") }
  }

  var header = List<u8>(), file = copy chunks.signature[..]
  header.put_be32(u32(transposed.height))
  header.put_be32(u32(transposed.width))
  header.extend([8, kind, 0, 0, 0])
  chunks.put(edit file, "IHDR", header)
  file.extend(color_space)

  var checksum: u32 = 1
  file.reserve_exact(pieces.sum(piece => piece.chunk.size) + 64)
  for piece in take pieces {
    checksum = zlib.adler32_joined(checksum, piece.checksum, piece.size)
    file.extend(piece.chunk)
  }

  chunks.put(edit file, "IDAT", deflate.stream_end(checksum))
  chunks.put(edit file, "IEND", [])
  file
}

fn pieces_of(transposed: Viewed, channels: Int, piece_bytes: Int) -> List<Piece> {
  rows = piece_bytes.ceil_div(transposed.height * channels)
  parallel.filled_by(transposed.width.ceil_div(rows), number => {
    lines = filtered_lines(
      transposed,
      number * rows,
      min((number + 1) * rows, transposed.width),
      channels,
    )
    var body = if number == 0 { deflate.stream_header.list() } else { List<u8>() }
    var chunk = List<u8>()
    deflate.compress_piece(lines, edit body)
    chunk.reserve_exact(body.size + 12)
    chunks.put(edit chunk, "IDAT", body)
    Piece { chunk, checksum: zlib.adler32(1, lines), size: lines.size }
  })
}

// A line is the number of a filter, and then a row's bytes as that filter leaves them.
fn filtered_lines(transposed: Viewed, first: Int, end: Int, channels: Int) -> List<u8> {
  row_size = transposed.height * channels
  stride = row_size + 2 * padding

  // It has the row above the first too, which is all zeros at the top of the picture.
  var rows = List.filled((end - first + 1) * stride, u8(0))
  skipped = Int(first == 0)
  pack(transposed, first - 1 + skipped, end, channels, edit rows[skipped * stride..], stride)

  // Each line overwrites rows that are finished with.
  var line = List.filled(row_size + padding, u8(0))
  for i in 0..end - first {
    (above, row) = (rows.chunk(i, stride), rows.chunk(i + 1, stride))
    filter = filters.best_for(channels, above, row)
    filters.apply(filter, channels, above, row, edit line)
    rows[i * (1 + row_size)] = u8(Int(filter))
    rows[i * (1 + row_size) + 1..][..row_size].copy_from(line[..row_size])
  }

  rows.truncate((end - first) * (1 + row_size))
  rows
}

// Writes the bytes of some rows, each after its padding.
simd fn pack(
  transposed: Viewed,
  first: Int,
  end: Int,
  channels: Int,
  edit rows: [u8],
  stride: Int,
) {
  var least_color = [u32.max_value(); 16]
  for number, band in transposed.bands {
    if transposed.bands.get(number + 3) is some(farther) { farther.slots.prefetch(first) }
    later = transposed.bands[min(number + 1, transposed.bands.size - 1)]
    for i, slot in band.slots[first..end] {
      later.colors.prefetch(later.slots[first + i])
      colors = band.upright(band.colors[slot])
      least_color = column_of(k => min(least_color[k], colors[k]))
      at = i * stride + padding + number * band_rows * channels
      store(edit rows, at, if channels == 3 { packed(colors, 3) } else { packed(colors, 4) })
    }
  }

  if channels == 3 and least(least_color) < 0xff00_0000 { fail NotOpaque {} }
}

// Returns the bytes of a band's own lanes, and then some that the next band overwrites.
inline fn packed(colors: Column, channels: Int) -> [u8; 64] {
  var all = [u8(0); 64], bytes = [u8(0); 64]
  for k in 0..64 { all[k] = u8.wrap(colors[k / 4] >> (8 * (k % 4))) }
  for k in 0..64 { bytes[k] = all[(4 + k / channels * 4 + k % channels) % 64] }
  bytes
}
