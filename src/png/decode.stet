// Reads any standard PNG file as 8-bit colors.
import ../grid { Grid, Side }
import ../wallpaper { Color }
import ./chunks { Chunk, Problem }
import ./filters { Filter }
import ./inflate

// `color_space` has whole chunks, which say how the colors should be shown.
pub data Picture { colors: Grid<Color>, color_space: List<u8> }

table Layout | code: u8 | channels: Int | least_depth: Int | most_depth: Int {
  gray       | 0        | 1             | 1                | 16
  rgb        | 2        | 3             | 8                | 16
  indexed    | 3        | 1             | 1                | 8
  gray_alpha | 4        | 2             | 8                | 16
  rgb_alpha  | 6        | 4             | 8                | 16
}

type Depth = Int where 1 <= it <= 16

// `transparent` has the samples of the one gray or RGB value that's transparent, if there is one.
type Format {
  width: Side,
  height: Side,
  layout: Layout,
  depth: Depth,
  is_interlaced: Bool,
  palette: List<Color> = [],
  transparent: [Int; 3]? = none,
}

pub fn decode(file: [u8]) -> Picture {
  all = chunks.split(file)
  var format = read_header(all.first() else fail Problem.damaged)
  var stream = List<u8>(), color_space = List<u8>()
  for chunk in all[1..] {
    match chunk.kind.utf8() else fail Problem.damaged {
      "IDAT" => stream.extend(chunk.body)
      "PLTE" => format.read_palette(chunk.body)
      "tRNS" => format.read_transparency(chunk.body)
      // A gray profile would be wrong for the RGB pictures that are written.
      "iCCP" if format.layout is :gray | :gray_alpha => {}
      "iCCP" | "sRGB" | "gAMA" | "cHRM" | "cICP" =>
        chunks.put(edit color_space, chunk.kind, chunk.body)
      else => if chunk.is_critical() { fail Problem.unsupported }
    }
  }

  Picture { colors: format.read_pixels(stream), color_space }
}

fn read_header(chunk: Chunk) -> Format {
  if chunk.kind != "IHDR".bytes or chunk.body.size != 13 { fail Problem.damaged }
  [depth, code, 0, 0, interlace] = chunk.body[8..] else fail Problem.unsupported
  layout = Layout.all.first_where(layout => layout.code == code) else fail Problem.unsupported
  if not (layout.least_depth <= depth <= layout.most_depth and Int(depth).is_power_of_two())
      or interlace > 1 {
    fail Problem.unsupported
  }

  Format {
    width: read_side(chunk.body.load_be32(0)),
    height: read_side(chunk.body.load_be32(4)),
    layout,
    depth,
    is_interlaced: interlace == 1,
  }
}

fn read_side(pixels: u32) -> Side {
  if pixels == 0 { fail Problem.damaged }
  Side.of(pixels) else fail Problem.too_large
}

inline fn color_of(red: u8, green: u8, blue: u8, alpha: u8) -> Color {
  u32(red) | (u32(green) << 8) | (u32(blue) << 16) | (u32(alpha) << 24)
}

fn Format.read_palette(edit self, body: [u8]) {
  if body.size % 3 != 0 { fail Problem.damaged }
  @palette = body.chunks(3).map(entry => color_of(entry[0], entry[1], entry[2], 255))
}

fn Format.read_transparency(edit self, body: [u8]) {
  match @layout {
    :indexed => for i, alpha in body {
      edit entry = @palette.get(i) else fail Problem.damaged
      entry = (entry & 0xff_ffff) | (u32(alpha) << 24)
    }
    :gray | :rgb => {
      if body.size != 2 * @layout.channels { fail Problem.damaged }
      var samples = [0; 3]
      for k in 0..3 { samples[k] = body.load_be16(2 * (k % @layout.channels)) }
      @transparent = samples
    }
    :gray_alpha | :rgb_alpha => {}  // Their own alpha channel says it all.
  }
}

// The pixels that one pass stores: every `across`th from column x, in every `down`th from row y.
data Pass { x: Int, y: Int, across: Int, down: Int }

const interlaced_passes: List<Pass> = [
  (0, 0, 8, 8),
  (4, 0, 8, 8),
  (0, 4, 4, 8),
  (2, 0, 4, 4),
  (0, 2, 2, 4),
  (1, 0, 2, 2),
  (0, 1, 1, 2),
].map(((x, y, across, down)) => Pass { x, y, across, down })

fn Format.passes(self) -> List<Pass> {
  if not @is_interlaced { return [Pass { x: 0, y: 0, across: 1, down: 1 }] }
  interlaced_passes.filter(pass => pass.x < @width and pass.y < @height)
}

fn Format.columns_in(self, pass: Pass) -> Int { (@width - pass.x).ceil_div(pass.across) }
fn Format.rows_in(self, pass: Pass) -> Int { (@height - pass.y).ceil_div(pass.down) }
fn Format.bytes_for(self, pixels: Int) -> Int { (pixels * @layout.channels * @depth).ceil_div(8) }

fn Format.read_pixels(self, stream: [u8]) -> Grid<Color> {
  size = @passes().sum(pass => @rows_in(pass) * (1 + @bytes_for(@columns_in(pass))))
  var lines = inflate.inflate(stream, size) catch _ { fail Problem.damaged }
  var cells = List.filled(@width * @height, Color(0)), at = 0
  for pass in @passes() {
    columns = @columns_in(pass)
    var above = List.filled(@bytes_for(columns), u8(0))
    for row in 0..@rows_in(pass) {
      filter = Filter.all.get(lines[at]) else fail Problem.damaged
      edit line = lines[at + 1..at + 1 + above.size]
      filters.undo(filter, @bytes_for(1), above, edit line)
      first = (pass.y + row * pass.down) * @width + pass.x
      for i in 0..columns { cells[first + i * pass.across] = @color_at(line, i) }
      above.copy_from(line)
      at += 1 + above.size
    }
  }

  Grid.new(@width, @height, cells)
}

inline fn Format.color_at(self, line: [u8], pixel: Int) -> Color {
  at = pixel * @layout.channels
  match @layout {
    :indexed => @palette.get(@sample(line, at)) else fail Problem.damaged
    :gray => @keyed_color([@sample(line, at); 3])
    :rgb => @keyed_color([@sample(line, at), @sample(line, at + 1), @sample(line, at + 2)])
    :gray_alpha => {
      gray = @level(@sample(line, at))
      color_of(gray, gray, gray, @level(@sample(line, at + 1)))
    }
    :rgb_alpha => color_of(
      @level(@sample(line, at)),
      @level(@sample(line, at + 1)),
      @level(@sample(line, at + 2)),
      @level(@sample(line, at + 3)),
    )
  }
}

inline fn Format.keyed_color(self, samples: [Int; 3]) -> Color {
  alpha: u8 = if @transparent == samples { 0 } else { 255 }
  color_of(@level(samples[0]), @level(samples[1]), @level(samples[2]), alpha)
}

inline fn Format.sample(self, line: [u8], index: Int) -> Int {
  if @depth == 8 { return line[index] }
  if @depth == 16 { return line.load_be16(2 * index) }
  bit = index * @depth
  (Int(line[bit / 8]) >> (8 - @depth - bit % 8)) & ((1 << @depth) - 1)
}

// Scales a sample to the nearest of 256 levels.
inline fn Format.level(self, sample: Int) -> u8 {
  if @depth == 8 { return u8(sample) }
  most = (1 << @depth) - 1
  u8((sample * 255 + most / 2) / most)
}
