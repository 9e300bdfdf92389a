// The samples were written by another encoder. They're 11 by 9, their rows use each filter in turn,
// and they store the numbers that `stored` returns.
import random
import ./fixtures { chunk, framed, read_png, row_png, to_zlib, with_chunk }

const gray_1: [u8] = embed "samples/gray-1-interlaced.png"
const gray_4: [u8] = embed "samples/gray-4-keyed.png"
const gray_alpha_16: [u8] = embed "samples/gray-alpha-16.png"
const indexed_2: [u8] = embed "samples/indexed-2.png"
const rgb_8: [u8] = embed "samples/rgb-8.png"
const rgb_16: [u8] = embed "samples/rgb-16-keyed.png"
const rgb_alpha_8: [u8] = embed "samples/rgb-alpha-8-interlaced.png"

fn stored(x: Int, y: Int, channel: Int, depth: Int) -> Int {
  (x * 7919 + y * 104_729 + channel * 1_299_709 + x * y * 613) / 4 % (1 << depth)
}

fn rounded(x: Int, y: Int, channel: Int) -> Int { (stored(x, y, channel, 16) + 128) / 257 }

fn expect_channels(file: [u8], expected: fn(Int, Int, Int) -> Int) {
  colors = read_png(file).colors
  expect (colors.width, colors.height) == (11, 9)
  for y in 0..9 {
    for x in 0..11 {
      for channel, level in colors.at(x, y).le_bytes() { expect level == expected(x, y, channel) }
    }
  }
}

test "it reads every layout" {
  expect_channels(gray_1, (x, y, c) => if c < 3 { 255 * stored(x, y, 0, 1) } else { 255 })
  expect_channels(gray_4, (x, y, c) => {
    gray = stored(x, y, 0, 4)
    if c < 3 { 17 * gray } else if gray == 3 { 0 } else { 255 }
  })

  expect_channels(gray_alpha_16, (x, y, c) => rounded(x, y, c / 3))
  expect_channels(indexed_2, (x, y, c) => {
    index = stored(x, y, 0, 2)
    if c < 3 { 1 + 3 * index + c } else { [0, 128, 255, 255][index] }
  })

  expect_channels(rgb_8, (x, y, c) => if c < 3 { stored(x, y, c, 8) } else { 255 })
  expect_channels(rgb_16, (x, y, c) => if c < 3 {
    rounded(x, y, c)
  } else if (x, y) == (2, 1) {
    0
  } else {
    255
  })

  expect_channels(rgb_alpha_8, (x, y, c) => stored(x, y, c, 8))
}

test "a transparent white may be written with all 16 bits set" {
  key = chunk("tRNS", [0xff, 0xff])
  expect read_png(row_png(0, 8, [[0], [255]], key)).colors.cells == [0xff00_0000, 0x00ff_ffff]
}

test "at any depth, just the pixels with a transparent color's low bits are transparent" (
  key: [u16; 3],
) {
  (color_type, channels, depth) =
    each((0, 1, 1), (0, 1, 2), (0, 1, 4), (0, 1, 8), (0, 1, 16), (2, 3, 8), (2, 3, 16))
  extra = chunk("tRNS", key[..channels].flat_map(sample => sample.be_bytes().list()))

  // Each pixel after the first differs from it in one bit.
  var pixels =
    List.filled(1 + channels * depth, key[..channels].map(sample => Int(sample) % (1 << depth)))
  for bit, edit pixel in pixels[1..] { pixel[bit / depth] ^= 1 << (bit % depth) }
  for x, color in read_png(row_png(u8(color_type), depth, pixels, extra)).colors.cells {
    expect color >> 24 == if x == 0 { 0 } else { 255 }
  }
}

test "it keeps the color space, and no other chunk" {
  expect read_png(rgb_8).color_space == chunk("sRGB", [0])
}

test "a file that's cut short or has any byte changed is refused" {
  for at in 0..indexed_2.size {
    if at < 8 {
      expect read_png(indexed_2[..at]) fails Problem.not_png
    } else {
      expect read_png(indexed_2[..at]) fails Problem.cut_short
    }

    var damaged = copy indexed_2
    damaged[at] ^= 0x10
    expect read_png(damaged) fails _
  }
}

// Changes a chunk's body, and gives it the right checksum.
fn rewritten(file: [u8], kind: Str, change: fn(edit List<u8>)) -> List<u8> {
  framed(chunks.split(file).flat_map(original => {
    var body = copy original.body
    if original.kind == kind.bytes { change(edit body) }
    chunk(original.kind, body)
  }))
}

fn resized(width: u32, height: u32) -> List<u8> {
  rewritten(rgb_8, "IHDR", (edit body) => {
    body.store_be32(0, width)
    body.store_be32(4, height)
  })
}

test "chunks that disagree are refused" {
  expect read_png(resized(each(0, 10, 12, 500_000), each(9, 500_000))) fails Problem.damaged
  expect read_png(resized(500_001, 9)) fails Problem.too_large
  expect read_png(
    rewritten(indexed_2, "PLTE", (edit body) => body.truncate(9))
  ) fails Problem.damaged
  expect_refused_for_color(rewritten(indexed_2, "PLTE", (edit body) => body.truncate(each(3, 10))))
}

// Its name and a zero come before the compression method and the data.
const profile = concat(["Display", [0, 0], "data"])

test "a color profile is kept, unless it's for gray" {
  expect read_png(with_chunk(rgb_16, "iCCP", profile)).color_space == chunk("iCCP", profile)
  expect read_png(with_chunk(gray_4, "iCCP", profile)).color_space.is_empty()
}

fn expect_refused_for_color(file: [u8]) {
  reason = {
    _ = read_png(file)
    "it was read"
  } catch Problem(problem) {
    problem.message
  }

  expect reason.contains("color")
}

// These are the lengths in PNG's third edition.
test "color data is carried over at its own length, and refused at any other" {
  (kind, length) = each(("gAMA", 4), ("cHRM", 32), ("sRGB", 1), ("cICP", 4))
  body = List.filled(each(0..70), u8(1))
  file = with_chunk(each(gray_1, rgb_16), kind, body)
  if body.size == length {
    expect read_png(file).color_space == chunk(kind, body)
  } else {
    expect_refused_for_color(file)
  }
}

test "a profile needs a name of 1 to 79 bytes, and then a zero, a method and some data" {
  (name, rest) = (List.filled(each(0, 1, 4, 79, 80, 200), u8('n')), each(0..6))
  file = with_chunk(each(gray_1, rgb_16), "iCCP", name + [u8(0), 0, 120, 0, 0][..rest])
  if 1 <= name.size <= 79 and rest >= 3 {
    _ = read_png(file)
  } else {
    expect_refused_for_color(file)
  }
}

test "an unknown chunk that matters is refused" {
  expect read_png(with_chunk(rgb_8, "NEWS", [])) fails Problem.unsupported
}

test "a file has to begin with its header, and name its chunks in letters" {
  (signature, header, end) = (rgb_8[..8], rgb_8[8..33], rgb_8.last_items(12))
  expect read_png(concat([signature, end])) fails Problem.damaged
  expect read_png(concat([signature, header, end])) fails Problem.damaged
  expect read_png(concat([signature, rgb_8[33..]])) fails Problem.damaged
  expect read_png(with_chunk(rgb_8, ['a', 0xff, 0xff, 0xff], [])) fails Problem.damaged
}

test "a second palette or gamma, or a late one, is refused" {
  (light, dark) = (u32(100_000).be_bytes(), u32(45_455).be_bytes())
  expect_refused_for_color(with_chunk(indexed_2, "PLTE", [u8(0); 12], :late))
  expect_refused_for_color(with_chunk(gray_1, "tRNS", [0, 0], :late))
  expect_refused_for_color(with_chunk(gray_1, "gAMA", light, :late))
  expect_refused_for_color(with_chunk(with_chunk(gray_1, "gAMA", light), "gAMA", dark))
}

// The parts of a picture with one pixel. Each has one value, which fills its body.
type Part = color_space(u8) | palette(u8) | alpha(u8) | pixels

fn color_chunk(kind: Str, value: u8) -> List<u8> {
  match kind {
    "iCCP" => chunk(kind, profile + [value])
    "cHRM" => chunk(kind, [value; 32])
    "sRGB" => chunk(kind, [value])
    else => chunk(kind, [value; 4])
  }
}

fn file_of(parts: [Part], color_kind: Str) -> List<u8> {
  header = chunk("IHDR", [0, 0, 0, 1, 0, 0, 0, 1, 8, 3, 0, 0, 0])
  rest = parts.flat_map(part => match part {
    :color_space(value) => color_chunk(color_kind, value)
    :palette(gray) => chunk("PLTE", [gray; 3])
    :alpha(alpha) => chunk("tRNS", [alpha])
    :pixels => chunk("IDAT", to_zlib([0, 0]))
  })

  framed(header + rest)
}

test "however its chunks are moved or repeated, it's read only if it has one meaning" (seed: u32) {
  var rng = random.new(seed)
  color_kind = ["iCCP", "sRGB", "gAMA", "cHRM", "cICP"][rng.below(5)]
  var parts: List<Part> = [:palette(1), :pixels]
  for _ in 0..rng.below(4) {
    value = u8(1 + rng.below(2))
    added = [Part.color_space(value), :palette(value), :alpha(value)][rng.below(3)]
    parts.insert(rng.below(parts.size + 1), added)
  }

  // These are the orders that PNG allows. An exact repeat adds nothing.
  file = file_of(parts, color_kind)
  meaning: (u8?, u8, u8) = match Set.of(parts).keys() {
    [:palette(gray), :pixels] => (none, gray, 255)
    [:palette(gray), :alpha(alpha), :pixels] => (none, gray, alpha)
    [:color_space(space), :palette(gray), :pixels] => (some(space), gray, 255)
    [:color_space(space), :palette(gray), :alpha(alpha), :pixels] => (some(space), gray, alpha)
    else => {
      expect_refused_for_color(file)
      return
    }
  }

  (space, gray, alpha) = meaning
  color_space = space.map(value => color_chunk(color_kind, value)) else []
  picture = read_png(file)
  expect picture.colors.at(0, 0).le_bytes() == [gray, gray, gray, alpha]
  expect picture.color_space == color_space
}

test "an unknown filter is refused" {
  format = Format { width: 1, height: 1, layout: :gray, depth: 8, is_interlaced: false }
  expect format.read_pixels(to_zlib([4, 9])) == [0xff09_0909]
  expect format.read_pixels(to_zlib([5, 9])) fails Problem.damaged
  expect format.read_bands(to_zlib([5, 9]), band => band.size) fails Problem.damaged
}

test "no header makes it panic" (at: u8, byte: u8) {
  file =
    rewritten(each(gray_1, indexed_2, rgb_16), "IHDR", (edit body) => { body[Int(at) % 13] = byte })
  colors = read_png(file).colors catch _ { return }
  expect (colors.width, colors.height) == (file.load_be32(16), file.load_be32(20))
}

test "damage behind a chunk's checksum never gives another picture" (at: u16, byte: u8) {
  file = each(gray_1, gray_4, gray_alpha_16, indexed_2, rgb_8, rgb_16, rgb_alpha_8)
  damaged = rewritten(file, "IDAT", (edit body) => { body[Int(at) % body.size] = byte })
  picture = read_png(damaged) catch _ { return }
  expect picture == read_png(file)
}

type Width = Int where 1 <= it <= 40
type Height = Int where 1 <= it <= 45

test "a band at a time gives what a pixel at a time does" (
  seed: u32,
  layout: Layout,
  width: Width,
  height: Height,
) {
  var rng = random.new(seed), lines = List<u8>()
  depth = max(1 << rng.below(4), layout.least_depth)

  // The palette is sometimes too short for the indexes.
  palette = List.filled_by((1 << depth) - rng.below(2), _ => u32.wrap(rng.next()))
  format = Format {
    width,
    height,
    layout,
    depth,
    is_interlaced: false,
    palette,
    transparent: [1; 3],
  }

  for _ in 0..height {
    lines.push(u8(rng.below(5)))
    range = if rng.below(2) == 0 { 2 } else { 256 }
    for _ in 0..format.bytes_for(width) { lines.push(u8(rng.below(range))) }
  }

  stream = to_zlib(lines)
  batch = 1 + rng.below(2 * lines.size)
  expected = format.read_any(stream, band => copy band) catch _ {
    expect format.read_bands(stream, band => copy band, batch) fails Problem.damaged
    return
  }

  expect format.read_bands(stream, band => copy band, batch) == expected
}
