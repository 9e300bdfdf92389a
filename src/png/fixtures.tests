// Makes and reads PNG files for tests. These use the program's own writer and reader, so they're no
// model of those. The scripts in test/ check them against Python's zlib.
import random
import ../banded { to_rows, to_wallpaper }
import ../plain { Pixel, Rows }
import ../wallpaper { Wallpaper }
import ./chunks
import ./decode
import ./deflate
import ./encode
import ./zlib

// A picture's colors, row by row.
pub data Grid { width: Int, height: Int, cells: List<u32> }

pub fn Grid.row(self, y: Int) -> [u32] { @cells.chunk(y, @width) }
pub fn Grid.at(self, x: Int, y: Int) -> u32 { @row(y)[x] }

pub fn to_grid(rows: Rows) -> Grid {
  Grid { width: rows[0].size, height: rows.size, cells: rows.flatten().map(pixel => pixel.color) }
}

pub fn to_png(colors: Grid, color_space: [u8], piece_bytes: Int = 1 << 19) -> List<u8> {
  columns = List.filled_by(colors.width, x => List.filled_by(colors.height, y => Pixel {
    color: colors.at(x, y),
  }))

  to_wallpaper(columns).with_view(view => encode.encode(view, color_space, piece_bytes))
}

pub fn to_zlib(bytes: [u8], piece_size: Int = 1 << 19) -> List<u8> {
  var stream = deflate.stream_header.list()
  for piece in bytes.chunks(piece_size) { deflate.compress_piece(piece, edit stream) }
  stream + deflate.stream_end(zlib.adler32(1, bytes))
}

pub fn chunk(kind: [u8], body: [u8]) -> List<u8> {
  var bytes = List<u8>()
  chunks.put(edit bytes, kind, body)
  bytes
}

// Puts the signature before some whole chunks, and the last chunk after them.
pub fn framed(contents: [u8]) -> List<u8> {
  concat([chunks.signature, contents, chunk("IEND", [])])
}

// A chunk goes just after the header, or just before the end.
pub type Place = early | late

pub fn with_chunk(file: [u8], kind: [u8], body: [u8], place: Place = :early) -> List<u8> {
  at = match place {
    :early => 33
    :late => file.size - 12
  }

  concat([file[..at], chunk(kind, body), file[at..]])
}

// Returns a PNG file that's one row high. Each pixel lists its samples, and `extra` is whole
// chunks.
pub fn row_png(color_type: u8, depth: Int, pixels: [List<Int>], extra: [u8] = []) -> List<u8> {
  bits =
    pixels.flatten().flat_map(sample => List.filled_by(depth, i => (sample >> (depth - 1 - i)) & 1))
  var line = List.filled(1 + bits.size.ceil_div(8), u8(0))
  for i, bit in bits { line[1 + i / 8] |= u8(bit << (7 - i % 8)) }
  size = concat([u32(pixels.size).be_bytes(), u32(1).be_bytes()])
  header = chunk("IHDR", size + [u8(depth), color_type, 0, 0, 0])
  framed(concat([header, extra, chunk("IDAT", to_zlib(line))]))
}

pub data Decoded { colors: Grid, color_space: List<u8> }

// Reads a PNG file, and makes sure that the lanes outside each band's rows are right too.
pub fn read_png(file: [u8]) -> Decoded {
  picture = decode.decode(copy file, band => copy band)
  whole = Wallpaper.of(picture.height, picture.bands, [])
  if whole != to_wallpaper(to_rows(whole)) { panic("a band's outer lanes are wrong") }
  Decoded { colors: to_grid(to_rows(whole)), color_space: picture.color_space }
}

// Each pixel has one of `levels` values in all three colors.
pub fn gray_grain(edit rng: random.Rng, pixels: Int, levels: Int) -> List<u8> {
  List.filled_by(pixels, _ => u8(rng.below(levels))).flat_map(gray => [gray, gray, gray].list())
}
