// Reads any standard PNG file as 8-bit colors.
import parallel
import ../columns { Column, band_rows, blank_column, column_of, greatest, lanes_where, row_in_lane }
import ../dimensions { Side }
import ../tiling { Span }
import ../wallpaper { Color }
import ./blocks
import ./chunks { Chunk, Problem }
import ./filters { Filter }
import ./inflate { Inflater }
import ./scouts
import ./unfilter { Unfilter }
import ./zlib

// `color_space` has whole chunks, which say how the colors should be shown.
pub data Picture<T> { width: Side, height: Side, bands: List<T>, color_space: List<u8> }

table Layout | code: u8 | channels: Int | least_depth: Int | most_depth: Int {
  gray       | 0        | 1             | 1                | 16
  rgb        | 2        | 3             | 8                | 16
  indexed    | 3        | 1             | 1                | 8
  gray_alpha | 4        | 2             | 8                | 16
  rgb_alpha  | 6        | 4             | 8                | 16
}

type Depth = Int where 1 <= it <= 16

// How a 16-bit sample becomes one of 256 levels.
pub type Rounding = nearest | up

// `transparent` has the samples of the one gray or RGB value that's transparent, if there is one.
type Format {
  width: Side,
  height: Side,
  layout: Layout,
  depth: Depth,
  is_interlaced: Bool,
  palette: List<Color> = [],
  transparent: [Int; 3]? = none,
  rounding: Rounding = :nearest,
}

// Passes the colors of each band to `keep`, and returns what that makes of them.
pub fn decode<T: Owned>(
  take file: List<u8>,
  keep: pure fn([Column]) -> T,
  threads: Int = 1,
  rounding: Rounding = :nearest,
) -> Picture<T> {
  (stored, color_space) = read_chunks(file)
  format = Format { ..stored, rounding }
  stream = chunks.gather(file, "IDAT")
  bands = if format.is_simple() {
    format.read_bands(stream, keep, batch_bytes, threads)
  } else {
    format.read_any(stream, keep)
  }

  Picture { width: format.width, height: format.height, bands, color_space }
}

// What a chunk is for.
type Role = color_space | palette | transparency | pixels

table role_of(kind: Str) -> Role? {
  "iCCP" or "sRGB" or "gAMA" or "cHRM" or "cICP" => :color_space
  "PLTE" => :palette
  "tRNS" => :transparency
  "IDAT" => :pixels
  else   => none
}

table may_follow(later: Role, earlier: Role) -> Bool {
  _            | :pixels       => false
  :color_space | :palette      => false
  :palette     | :transparency => false
  _            | _             => true
}

fn is_sound_color_space(kind: Str, body: [u8]) -> Bool {
  match kind {
    "sRGB" => body.size == 1
    "gAMA" | "cICP" => body.size == 4
    "cHRM" => body.size == 32

    // A profile has a name, a zero, a byte for its compression method, and then its data.
    else => body.cut(0) is (name, some(rest)) and 1 <= name.size <= 79 and rest.size > 1
  }
}

fn read_chunks(file: [u8]) -> (Format, List<u8>) {
  all = chunks.split(file)
  var format = read_header(all.first() else fail Problem.damaged), color_space = List<u8>()
  var firsts = List<(Role, Chunk)>()
  for chunk in all[1..] {
    kind = chunk.kind.utf8() else fail Problem.damaged
    role = role_of(kind) else {
      if chunk.is_critical() { fail Problem.unsupported }
      continue
    }

    // A chunk that contradicts an earlier one, or is out of order, leaves the colors in doubt.
    if firsts.first_where(((_, first)) => first.kind == chunk.kind) is some((_, first)) {
      if role is :pixels or chunk.body == first.body { continue }
      fail Problem.color_repeated
    }

    if not firsts.all(((earlier, _)) => may_follow(role, earlier)) { fail Problem.color_misplaced }
    firsts.push((role, chunk))
    match role {
      :color_space if not is_sound_color_space(kind, chunk.body) => fail Problem.color_malformed

      // A gray profile would be wrong for the RGB pictures that are written.
      :color_space if kind == "iCCP" and format.layout is :gray | :gray_alpha => {}
      :color_space => chunks.put(edit color_space, chunk.kind, chunk.body)
      :palette => format.read_palette(chunk.body)
      :transparency => format.read_transparency(chunk.body)
      :pixels => {}
    }
  }

  (format, color_space)
}

fn read_header(chunk: Chunk) -> Format {
  if chunk.kind != "IHDR".bytes or chunk.body.size != 13 { fail Problem.damaged }
  [depth, code, 0, 0, interlace] = chunk.body[8..] else fail Problem.unsupported
  layout = Layout.all.first_where(layout => layout.code == code) else fail Problem.unsupported
  if not (layout.least_depth <= depth <= layout.most_depth and Int(depth).is_power_of_two())
      or interlace > 1 {
    fail Problem.unsupported
  }

  Format {
    width: read_side(chunk.body.load_be32(0)),
    height: read_side(chunk.body.load_be32(4)),
    layout,
    depth,
    is_interlaced: interlace == 1,
  }
}

fn read_side(pixels: u32) -> Side {
  if pixels == 0 { fail Problem.damaged }
  Side.of(pixels) else fail Problem.too_large
}

inline fn color_of(red: u8, green: u8, blue: u8, alpha: u8) -> Color {
  u32(red) | (u32(green) << 8) | (u32(blue) << 16) | (u32(alpha) << 24)
}

fn Format.read_palette(edit self, body: [u8]) {
  if body.size % 3 != 0 { fail Problem.color_malformed }
  @palette = body.chunks(3).map(entry => color_of(entry[0], entry[1], entry[2], 255))
}

fn Format.read_transparency(edit self, body: [u8]) {
  match @layout {
    :indexed => for i, alpha in body {
      edit entry = @palette.get(i) else fail Problem.color_malformed
      entry = (entry & 0xff_ffff) | (u32(alpha) << 24)
    }
    :gray | :rgb => {
      if body.size != 2 * @layout.channels { fail Problem.color_malformed }

      // Each has 16 bits, of which only the lowest `depth` count.
      var samples = [0; 3]
      for k in 0..3 {
        samples[k] = Int(body.load_be16(2 * (k % @layout.channels))) % (1 << @depth)
      }

      @transparent = samples
    }
    :gray_alpha | :rgb_alpha => {}  // Their own alpha channel says it all.
  }
}

fn Format.is_simple(self) -> Bool { not @is_interlaced and @depth <= 8 }

// About how many bytes are inflated at a time.
const batch_bytes = 1 << 18

// Reads a simple file. One thread inflates its lines while another makes bands of them.
fn Format.read_bands<T: Owned>(
  self,
  stream: [u8],
  keep: pure fn([Column]) -> T,
  batch: Size = batch_bytes,
  threads: Int = 1,
) -> List<T> {
  (line_size, unit_bytes) = (1 + @bytes_for(@width), @bytes_for(1))
  batch_rows = band_rows * batch.ceil_div(band_rows * line_size)

  // A band needs the row below it. So batches are read one row ahead, and find their first row in
  // their history.
  history = max(line_size + unfilter.margin, zlib.farthest_match)
  plan = scouts.plan_for(stream.size, @height * line_size, threads)
  var inflater = Inflater.new(stream, @height * line_size, history, plan) catch _ {
    fail Problem.damaged
  }

  batches = @height.ceil_div(batch_rows)
  buffer_size = history + min(batch_rows + 1, @height) * line_size + blocks.slack
  var buffers = List.filled_by(min(batches, 8), _ => List.filled(buffer_size, u8(0)))
  var rows = Unfilter.new((line_size - 1) / unit_bytes, unit_bytes), colors = List<Column>()
  var bands = List<T>(), checksum: u32 = 1
  shades = @shades()
  _ = buffers.pipeline(
    batches,
    (number, edit buffer) => {
      ys = batch_span(number, batch_rows, @height)
      inflater.read((ys.end - ys.start) * line_size, edit buffer) catch _ { fail Problem.damaged }
      true
    },
    (number, edit buffer) => {
      ys = batch_span(number, batch_rows, @height)
      checksum = zlib.adler32(checksum, buffer[history..][..(ys.end - ys.start) * line_size])
      for top in number * batch_rows..min((number + 1) * batch_rows, @height) by band_rows {
        start = history + (top - ys.start) * line_size
        kinds = List.filled_by(min(@height - top, band_rows + 1), row => {
          Filter.all.get(buffer[start + row * line_size]) else fail Problem.damaged
        })

        rows.next_band(buffer, start, kinds, top == 0)
        @convert(rows.band(), shades, edit colors)
        bands.push(keep(colors))
      }
    },
  )

  inflater.finish(checksum) catch _ { fail Problem.damaged }
  bands
}

// Returns the rows that a batch inflates.
fn batch_span(number: Int, batch_rows: Int, height: Side) -> Span {
  Span {
    start: if number == 0 { 0 } else { number * batch_rows + 1 },
    end: min((number + 1) * batch_rows + 1, height),
  }
}

// Returns the color of each sample, in a simple file with one sample in a pixel.
fn Format.shades(self) -> List<Color> {
  match @layout {
    :indexed => @palette
    :gray => List.filled_by(1 << @depth, sample => @keyed_color([sample; 3]))
    :rgb | :gray_alpha | :rgb_alpha => []
  }
}

simd fn Format.convert(self, units: [Column], shades: [Color], edit colors: List<Column>) {
  colors.grow_to(@width, blank_column)
  match @layout {
    :rgb_alpha => colors.copy_from(units)
    :gray_alpha => for x, unit in units {
      colors[x] = column_of(k => ((unit[k] & 0xff) * 0x01_0101) | (unit[k] >> 8 << 24))
    }
    :rgb => {
      key = @transparent_color()
      for x, unit in units {
        colors[x] = column_of(k => if unit[k] == key { unit[k] } else { unit[k] | 0xff00_0000 })
      }
    }
    :gray | :indexed => {
      // Masks are mostly runs of one column.
      var latest = [u32.max_value(); 16], found = blank_column
      (depth, most) = (Int(@depth), (u32(1) << @depth) - 1)
      for x, edit column in colors {
        (unit, shift) = (units[x * depth / 8], (8 - depth - x * depth) & 7)
        samples = column_of(k => (unit[k] >> shift) & most)
        if lanes_where(k => samples[k] != latest[k]) != 0 {
          if greatest(samples) >= shades.size { fail Problem.damaged }
          (latest, found) = (samples, column_of(k => shades[samples[k]]))
        }

        column = found
      }
    }
  }
}

// Returns the red, green and blue that are transparent, or a number that's no color's.
fn Format.transparent_color(self) -> u32 {
  some([red, green, blue]) = @transparent else return u32.max_value()
  color_of(u8(red), u8(green), u8(blue), 0)
}

// Reads any file, a pixel at a time.
fn Format.read_any<T: Owned>(self, stream: [u8], keep: pure fn([Column]) -> T) -> List<T> {
  cells = @read_pixels(stream)
  parallel.filled_by(@height.ceil_div(band_rows), number => {
    starts = List.filled_by(16, lane => row_in_lane(number, lane, @height) * @width)
    keep(List.filled_by(@width, x => column_of(lane => cells[starts[lane] + x])))
  })
}

// The pixels that one pass stores: every `across`th from column x, in every `down`th from row y.
data Pass { x: Int, y: Int, across: Int, down: Int }

const interlaced_passes: List<Pass> = [
  (0, 0, 8, 8),
  (4, 0, 8, 8),
  (0, 4, 4, 8),
  (2, 0, 4, 4),
  (0, 2, 2, 4),
  (1, 0, 2, 2),
  (0, 1, 1, 2),
].map(((x, y, across, down)) => Pass { x, y, across, down })

fn Format.passes(self) -> List<Pass> {
  if not @is_interlaced { return [Pass { x: 0, y: 0, across: 1, down: 1 }] }
  interlaced_passes.filter(pass => pass.x < @width and pass.y < @height)
}

fn Format.columns_in(self, pass: Pass) -> Int { (@width - pass.x).ceil_div(pass.across) }
fn Format.rows_in(self, pass: Pass) -> Int { (@height - pass.y).ceil_div(pass.down) }
fn Format.bytes_for(self, pixels: Int) -> Int { (pixels * @layout.channels * @depth).ceil_div(8) }

fn Format.read_pixels(self, stream: [u8]) -> List<Color> {
  size = @passes().sum(pass => @rows_in(pass) * (1 + @bytes_for(@columns_in(pass))))
  var lines = inflate.inflate(stream, size) catch _ { fail Problem.damaged }
  var cells = List.filled(@width * @height, Color(0)), at = 0
  for pass in @passes() {
    columns = @columns_in(pass)
    var above = List.filled(@bytes_for(columns), u8(0))
    for row in 0..@rows_in(pass) {
      filter = Filter.all.get(lines[at]) else fail Problem.damaged
      edit line = lines[at + 1..at + 1 + above.size]
      filters.undo(filter, @bytes_for(1), above, edit line)
      first = (pass.y + row * pass.down) * @width + pass.x
      for i in 0..columns { cells[first + i * pass.across] = @color_at(line, i) }
      above.copy_from(line)
      at += 1 + above.size
    }
  }

  cells
}

inline fn Format.color_at(self, line: [u8], pixel: Int) -> Color {
  at = pixel * @layout.channels
  match @layout {
    :indexed => @palette.get(@sample(line, at)) else fail Problem.damaged
    :gray => @keyed_color([@sample(line, at); 3])
    :rgb => @keyed_color([@sample(line, at), @sample(line, at + 1), @sample(line, at + 2)])
    :gray_alpha => {
      gray = @level(@sample(line, at))
      color_of(gray, gray, gray, @level(@sample(line, at + 1)))
    }
    :rgb_alpha => color_of(
      @level(@sample(line, at)),
      @level(@sample(line, at + 1)),
      @level(@sample(line, at + 2)),
      @level(@sample(line, at + 3)),
    )
  }
}

inline fn Format.keyed_color(self, samples: [Int; 3]) -> Color {
  alpha: u8 = if @transparent == samples { 0 } else { 255 }
  color_of(@level(samples[0]), @level(samples[1]), @level(samples[2]), alpha)
}

inline fn Format.sample(self, line: [u8], index: Int) -> Int {
  if @depth == 8 { return line[index] }
  if @depth == 16 { return line.load_be16(2 * index) }
  bit = index * @depth
  (Int(line[bit / 8]) >> (8 - @depth - bit % 8)) & ((1 << @depth) - 1)
}

// Scales a sample to one of 256 levels.
inline fn Format.level(self, sample: Int) -> u8 {
  if @depth == 8 { return u8(sample) }
  most = (1 << @depth) - 1
  bias = if @rounding is :up { most - 1 } else { most / 2 }
  u8((sample * 255 + bias) / most)
}
