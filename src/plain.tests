// Seam carving in the slow and obvious way, for tests to compare with, and pictures to try it on.
// It's written from README.md, and shares no logic with the program.
import random
import ./band
import ./carver
import ./columns { Pixels, View }
import ./png/chunks
import ./png/decode
import ./png/deflate
import ./png/encode
import ./png/zlib
import ./wallpaper { Viewed, Wallpaper }

pub data Pixel { color: u32, is_protected: Bool = false }
pub type Rows = List<List<Pixel>>

// A fully transparent pixel counts as transparent black.
pub fn Pixel.as_seen(self) -> Pixel {
  if @color.le_bytes()[3] == 0 { Pixel { ..self, color: 0 } } else { self }
}

pub fn detail(rows: Rows, x: Int, y: Int) -> Int {
  own = rows[y][x].color.le_bytes()
  var total = 0
  for (near_x, near_y) in [(x - 1, y), (x + 1, y), (x, y - 1), (x, y + 1)] {
    if 0 <= near_y < rows.size and 0 <= near_x < rows[0].size {
      other = rows[near_y][near_x].color.le_bytes()
      for channel in 0..4 { total += (Int(own[channel]) - Int(other[channel])).abs() }
    }
  }

  total
}

// Returns the cheapest path's cost for each pixel, or none if every path to it is blocked.
pub fn costs(rows: Rows) -> List<List<Int?>> {
  var all = List<List<Int?>>()
  for y, row in rows {
    next = List<Int?>.filled_by(row.size, x => {
      if row[x].is_protected { return none }
      if y == 0 { return detail(rows, x, y) }
      above = try [x - 1, x, x + 1].filter_map(near => all[y - 1].get(near) else none).min()
      above + detail(rows, x, y)
    })

    all.push(next)
  }

  all
}

pub fn cheapest_seam(rows: Rows) -> List<Int>? {
  all = costs(rows)
  width = rows[0].size
  var seam = List<Int>()
  for row in reverse all {
    open = List
      .filled_by(width, x => x)
      .filter(x => row[x] is not none and (seam.is_empty() or (x - seam[0]).abs() <= 1))
    best = try open.min_by(x => (row[x] else 0, if width % 2 == 0 { x } else { -x }))
    seam.insert(0, best)
  }

  seam
}

// Tries every seam that goes on from a pixel, and returns the lowest cost.
pub fn lowest_cost_from(rows: Rows, x: Int, y: Int) -> Int? {
  if y == rows.size { return 0 }
  pixel = try rows[y].get(x)
  if pixel.is_protected { return none }
  rest = try [x - 1, x, x + 1].filter_map(next => lowest_cost_from(rows, next, y + 1)).min()
  detail(rows, x, y) + rest
}

pub fn remove_seam(edit rows: Rows, seam: [Int]) {
  for y, x in seam { rows[y].remove(x) }
}

// Returns the picture at a width, or at the width where protection stopped it.
pub fn toward_width(take rows: Rows, width: Int) -> Rows {
  while rows[0].size > width { remove_seam(edit rows, cheapest_seam(rows) else return rows) }
  while rows[0].size < width {
    var left = copy rows, columns = rows.map(row => List.filled_by(row.size, x => x))
    for _ in 0..min(width - rows[0].size, max(rows[0].size / 2, 1)) {
      seam = cheapest_seam(left) else break
      remove_seam(edit left, seam)
      for y, x in seam { columns[y].remove(x) }
    }

    if left == rows { return rows }
    for y, edit row in rows {
      for x in reverse 0..row.size {
        if not columns[y].has(x) { row.insert(x, row[x]) }
      }
    }
  }

  rows
}

pub fn transposed(rows: Rows) -> Rows { List.filled_by(rows[0].size, x => rows.map(row => row[x])) }

fn width_then_height(rows: Rows, width: Int, height: Int) -> Rows? {
  resized = toward_width(rows, width)
  if resized[0].size != width { return none }
  result = transposed(toward_width(transposed(resized), height))
  if result.size == height { result } else { none }
}

// Returns none if protection prevents the size.
pub fn reshape(rows: Rows, width: Int, height: Int) -> Rows? {
  width_then_height(rows, width, height)
    else width_then_height(transposed(rows), height, width).map(result => transposed(result))
}

fn nearest(total: Int, count: Int) -> Int { total / count + Int(2 * (total % count) >= count) }

// Cuts a side into `from * to` equal parts. Returns, for each new pixel, how many of its parts are
// in each old one.
fn parts_covered(from: Int, to: Int) -> List<Map<Int, Int>> {
  var counts = List.filled(to, Map<Int, Int>())
  for part in 0..from * to { counts[part / from].increment(part / to) }
  counts
}

// Each pixel comes with its area.
fn averaged(covered: [(Pixel, Int)]) -> Pixel {
  parts = covered.map(((pixel, area)) => (pixel.color.le_bytes(), area))
  var color: u32 = 0
  for channel in 0..4 {
    var total = 0, weights = 0
    for (bytes, area) in parts {
      weight = if channel == 3 { area } else { area * bytes[3] }
      total += weight * bytes[channel]
      weights += weight
    }

    if weights > 0 { color |= u32(nearest(total, weights)) << (8 * channel) }
  }

  Pixel { color, is_protected: covered.any(((pixel, _)) => pixel.is_protected) }.as_seen()
}

pub fn scaled(rows: Rows, width: Int, height: Int) -> Rows {
  columns = parts_covered(rows[0].size, width)
  parts_covered(rows.size, height).map(down => columns.map(across => {
    var covered = List<(Pixel, Int)>()
    for y, tall in down {
      for x, wide in across { covered.push((rows[y][x], tall * wide)) }
    }

    averaged(covered)
  }))
}

// Returns each try's width and height, largest first.
pub fn tries(w: Int, h: Int, width: Int, height: Int) -> List<(Int, Int)> {
  whole = 8 * w * h  // This stands for a scale of 1.
  ratios = [min(whole / w * width, whole), min(whole / h * height, whole)].sorted()
  var found = List<(Int, Int)>()
  for step in 0..9 {
    scale = ratios[1] - (ratios[1] - ratios[0]) / 8 * step
    found.push_unique((max(nearest(w * scale, whole), 1), max(nearest(h * scale, whole), 1)))
  }

  found
}

// Returns the width and the height of each connected protected area.
fn area_sizes(take rows: Rows) -> List<(Int, Int)> {
  var sizes = List<(Int, Int)>()
  for i in 0..rows.size * rows[0].size {
    var todo = [(i % rows[0].size, i / rows[0].size)].list(), xs = Set<Int>(), ys = Set<Int>()
    while todo.pop() is some((x, y)) {
      if not (0 <= y < rows.size and 0 <= x < rows[y].size and rows[y][x].is_protected) { continue }
      rows[y][x].is_protected = false
      xs.add(x)
      ys.add(y)
      todo.extend([(x - 1, y), (x + 1, y), (x, y - 1), (x, y + 1)])
    }

    if not xs.is_empty() { sizes.push((xs.size, ys.size)) }
  }

  sizes
}

fn is_crowded(rows: Rows, width: Int, height: Int) -> Bool {
  area_sizes(rows).any(((wide, tall)) => {
    (rows[0].size > width and F64(wide) > 0.75 * F64(width))
      or (rows.size > height and F64(tall) > 0.75 * F64(height))
  })
}

// Returns the scaled copy that a size is made from, or none if protection prevents it.
pub fn chosen_try(rows: Rows, width: Int, height: Int) -> Rows? {
  copies = tries(rows[0].size, rows.size, width, height).map(((w, h)) => scaled(rows, w, h))
  for scaled_copy in copies.sorted_by(each => is_crowded(each, width, height)) {
    if reshape(scaled_copy, width, height) is not none { return scaled_copy }
  }

  none
}

pub fn to_wallpaper(rows: Rows) -> Wallpaper {
  bands = List.filled_by(rows.size.ceil_div(14), number => to_pixels(rows, number))
  Wallpaper { width: rows[0].size, height: rows.size, bands }
}

pub fn to_rows(picture: Wallpaper) -> Rows {
  List.filled_by(picture.height, y => List.filled_by(picture.width, x => Pixel {
    color: picture.bands[y / 14].colors[x][y % 14 + 1],
    is_protected: ((picture.bands[y / 14].protected[x] >> (y % 14 + 1)) & 1) == 1,
  }))
}

// A picture's colors, row by row.
pub data Grid { width: Int, height: Int, cells: List<u32> }

pub fn Grid.row(self, y: Int) -> [u32] { @cells.chunk(y, @width) }
pub fn Grid.at(self, x: Int, y: Int) -> u32 { @row(y)[x] }

pub fn to_grid(rows: Rows) -> Grid {
  Grid { width: rows[0].size, height: rows.size, cells: rows.flatten().map(pixel => pixel.color) }
}

pub fn to_png(colors: Grid, color_space: [u8], piece_bytes: Int = 1 << 19) -> List<u8> {
  columns = List.filled_by(colors.width, x => List.filled_by(colors.height, y => Pixel {
    color: colors.at(x, y),
  }))

  to_wallpaper(columns).with_view(view => encode.encode(view, color_space, piece_bytes))
}

pub fn to_zlib(bytes: [u8], piece_size: Int = 1 << 19) -> List<u8> {
  var stream = deflate.stream_header.list()
  for piece in bytes.chunks(piece_size) { deflate.compress_piece(piece, edit stream) }
  stream + deflate.stream_end(zlib.adler32(1, bytes))
}

pub fn chunk(kind: Str, body: [u8]) -> List<u8> {
  var bytes = List<u8>()
  chunks.put(edit bytes, kind, body)
  bytes
}

// Returns a PNG file that's one row high. Each pixel lists its samples, and `extra` is whole
// chunks.
pub fn row_png(color_type: u8, depth: Int, pixels: [List<Int>], extra: [u8] = []) -> List<u8> {
  bits =
    pixels.flatten().flat_map(sample => List.filled_by(depth, i => (sample >> (depth - 1 - i)) & 1))
  var line = List.filled(1 + bits.size.ceil_div(8), u8(0)), file = copy chunks.signature[..]
  for i, bit in bits { line[1 + i / 8] |= u8(bit << (7 - i % 8)) }
  size = concat([u32(pixels.size).be_bytes(), u32(1).be_bytes()])
  chunks.put(edit file, "IHDR", size + [u8(depth), color_type, 0, 0, 0])
  file.extend(extra)
  chunks.put(edit file, "IDAT", to_zlib(line))
  chunks.put(edit file, "IEND", [])
  file
}

pub data Decoded { colors: Grid, color_space: List<u8> }

// Reads a PNG file, and makes sure that the lanes outside each band's rows are right too.
pub fn read_png(file: [u8]) -> Decoded {
  picture = decode.decode(copy file, band => copy band)
  whole = Wallpaper.of(picture.height, picture.bands, [])
  if whole != to_wallpaper(to_rows(whole)) { panic("a band's outer lanes are wrong") }
  Decoded { colors: to_grid(to_rows(whole)), color_space: picture.color_space }
}

// Noise has few ties, two tones have many, and in a flat picture with specks most changes die out.
// A landscape has a smooth sky over hills with grain.
pub type Texture = noise | two_tones | specks | landscape
pub type Protection = nothing | scattered | dense
pub data Sample { seed: u32, texture: Texture, protection: Protection }

pub fn Sample.rows(self, width: Int, height: Int) -> Rows {
  var rng = random.new(@seed)
  List.filled_by(height, y => List.filled_by(width, x => Pixel {
    color: match @texture {
      :noise => Pixel { color: u32.wrap(rng.next()) }.as_seen().color
      :two_tones => 0xff00_0000 + u32(rng.below(2))
      :landscape => if 2 * y + x % 17 < height {
        u32(0xffd0_4000 + 0x100 * (y / 3 % 100) + x / 7 % 200)
      } else {
        0xff20_8020 + (u32.wrap(rng.next()) & 0x07_0f07)
      }
      :specks => 0xff00_0000 + if rng.below(12) == 0 { u32(rng.below(200)) } else { 0 }
    },
    is_protected: match @protection {
      :nothing => false
      :scattered => rng.below(20) == 0
      :dense => rng.below(4) == 0
    },
  }))
}

// Narrow trapezoids and tiny chunks put many edges in a small picture.
pub table TestLayout | pitch: Int | chunk_bits: Int {
  tiny               | 16         | 1
  small              | 19         | 3
  one_strip          | 100        | 6
}

pub fn TestLayout.options(self) -> carver.Options {
  carver.Options {
    band: band.Options { chunk_bits: @chunk_bits },
    pitch: @pitch,
    seams_per_balance: 3,
  }
}

// Returns band `number` of a picture.
pub fn to_pixels(rows: Rows, number: Int) -> Pixels {
  var colors = List.filled(rows[0].size, [u32(0); 16]), protected = List.filled(colors.size, u16(0))
  for lane in 0..16 {
    y = 14 * number + lane - 1
    for x, pixel in rows[y.clamp(0, rows.size - 1)] {
      colors[x][lane] = pixel.color
      if pixel.is_protected and 1 <= lane <= 14 and y < rows.size { protected[x] |= u16(1) << lane }
    }
  }

  Pixels { colors, protected }
}

pub fn viewed_pixels(view: View) -> Pixels {
  Pixels {
    colors: view.slots.map(slot => view.upright(view.colors[slot])),
    protected: List.filled_by(view.slots.size, x => view.protected_at(x)),
  }
}

pub fn viewed_wallpaper(view: Viewed) -> Wallpaper {
  Wallpaper {
    width: view.width,
    height: view.height,
    bands: view.bands.map(band => viewed_pixels(band)),
  }
}
