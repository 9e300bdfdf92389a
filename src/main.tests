// These tests run the real main on a simulated machine.
import random
import server/scenarios {
  CommandResult, check_all_or_nothing, check_concurrent, read_file_bytes, run_command, write_file,
}
import ./plain
import ./png/fixtures { Decoded, Grid, chunk, read_png, row_png, to_grid, to_png, with_chunk }
import ./samples { noise, span, with_boxes }

const red: u32 = 0xff00_00ff
const white: u32 = 0xffff_ffff
const black: u32 = 0xff00_0000

// What in.png has, and the same with the subject that mask.png protects.
const rows = noise(3, 8, 6)
const protected_rows = with_boxes(rows, [(span(2, 6), span(1, 4))])
const original = to_png(to_grid(rows), [])

fn png_of(width: Int, height: Int, color: fn(Int, Int) -> u32) -> List<u8> {
  cells = List.filled_by(width * height, i => color(i % width, i / width))
  to_png(Grid { width, height, cells }, [])
}

// A mask's color, if it has `paint` over the subject and is transparent elsewhere.
fn on_subject(paint: u32, x: Int, y: Int) -> u32 {
  if protected_rows[y][x].is_protected { paint } else { 0 }
}

// The machine has in.png, mask.png, and an art.png that isn't a picture.
fn with_tool(scene: fn()) {
  mask = png_of(8, 6, (x, y) => on_subject(red, x, y))
  files = [
    ("in.png", original[..]),
    ("mask.png", mask[..]),
    ("art.png", "This is only text.\n".bytes),
  ]
  scenarios.run(main, autostart: false, files: files, scene)
}

fn saved(path: Str) -> List<u8> { read_file_bytes(path) else panic("{path} is missing") }

fn saved_png(path: Str) -> Decoded { read_png(saved(path)) }

fn expect_written(source: plain.Rows, width: Int, height: Int) {
  expected = plain.reshape(source, width, height) else panic("protection allows this size")
  expect saved_png("out/{width}x{height}.png").colors == to_grid(expected)
}

fn failure(exit_code: u8, message: Str) -> CommandResult {
  CommandResult { exit_code, stderr: "wallpapers: {message}\n" }
}

// A run on art.png ends like this if its arguments pass. Any other end comes before it's decoded.
const not_png = failure(2, "can't read art.png: it isn't a PNG file")

const refused_as_bad_size = failure(
  2,
  "SIZE must be WIDTHxHEIGHT, with each from 1 to 500000, or NAME=WIDTHxHEIGHT, where NAME has 1 to 64 of a-z, 0-9, - and _, and begins with a letter or a digit (see --help)",
)

fn refused_as_too_large(size: Str) -> CommandResult {
  failure(2, "{size} is too large: making it needs more than 268435456 pixels")
}

// Making sizes

test "every size is written" with scenarios {
  with_tool(() => {
    expect run_command("in.png 5x6 8x6 20x3 1x1 5x9 5x6 --out out -j 2") == CommandResult {}
    for (width, height) in [(5, 6), (8, 6), (20, 3), (1, 1), (5, 9)] {
      expect_written(rows, width, height)
    }
  })
}

test "sizes that protection prevents are explained, and the others are written" with scenarios {
  with_tool(() => {
    result = run_command("in.png 3x6 4x3 6x2 12x5 --protect mask.png --out out")
    expect result.exit_code == 1
    expect result.stderr.lines() == [
      "wallpapers: protection prevents 3x6: at 4x6, every top-to-bottom seam crosses a protected pixel",
      "wallpapers: protection prevents 6x2: at 6x3, every left-to-right seam crosses a protected pixel",
    ]

    expect_written(protected_rows, 4, 3)
    expect_written(protected_rows, 12, 5)
    expect read_file_bytes("out/3x6.png") is none and read_file_bytes("out/6x2.png") is none
  })
}

// With --scale

test "with --scale, each size that's written gets one line with its try" with scenarios {
  with_tool(() => {
    expect run_command("in.png 4x3 3x6 20x3 4x3 --scale --out out")
      == CommandResult { stdout: "4x3 from 4x3\n3x6 from 8x6\n20x3 from 8x6\n" }
    expect_written(plain.scaled(rows, 4, 3), 4, 3)
    expect_written(rows, 3, 6)
    expect_written(rows, 20, 3)
  })
}

test "the mask has the original's size, and is scaled with it" with scenarios {
  with_tool(() => {
    expect run_command("-s in.png 3x6 -p mask.png -o out")
      == CommandResult { stdout: "3x6 from 4x3\n" }
    expect_written(plain.scaled(protected_rows, 4, 3), 3, 6)
    write_file("small.png", png_of(4, 3, (x, y) => on_subject(white, x, y)))
    expect run_command("-s in.png 4x3 -p small.png -o out")
      == failure(2, "the mask is 4x3, but the picture is 8x6")
  })
}

test "a size that no try reaches is explained by the largest, and gets no line" with scenarios {
  with_tool(() => {
    write_file("in.png", png_of(8, 6, (_, _) => white))
    expect run_command("in.png 2x3 4x3 -s -p in.png -o out") == CommandResult {
      ..failure(
        1,
        "protection prevents 2x3: at 4x3, every top-to-bottom seam crosses a protected pixel",
      ),
      stdout: "4x3 from 4x3\n",
    }

    expect read_file_bytes("out/2x3.png") is none and saved_png("out/4x3.png").colors.width == 4
  })
}

test "nor does a size that couldn't be saved" with scenarios {
  with_tool(() => {
    write_file("out/5x5.png/in-the-way", "")
    result = run_command("in.png 4x3 5x5 6x6 -s -o out")
    expect (result.exit_code, result.stdout) == (3, "4x3 from 4x3\n")
  })
}

// Names

test "a name changes where a size is saved, and nothing in the picture" with scenarios {
  flags = each("", "-s", "-p mask.png", "-s -p mask.png")
  with_tool(() => {
    expect run_command("in.png 5x4 7x9 6x5 -o plain {flags}").exit_code == 0
    expect run_command("in.png lock=5x4 7x9 home=5x4 5x4=6x5 -o out {flags}").exit_code == 0
    for (name, size) in [("lock", "5x4"), ("7x9", "7x9"), ("home", "5x4"), ("5x4", "6x5")] {
      expect saved("out/{name}.png") == saved("plain/{size}.png")
    }

    expect read_file_bytes("out/6x5.png") is none
  })
}

test "each file gets one line or one explanation, in the order given" with scenarios {
  why = "at 4x3, every top-to-bottom seam crosses a protected pixel"
  with_tool(() => {
    write_file("in.png", png_of(8, 6, (_, _) => white))
    sizes = "lock=4x3 b=2x3 8x6 4x3 2x3 home=4x3 lock=4x3 b=2x3 a=2x3 4x3=4x3"
    result = run_command("in.png {sizes} -s -p in.png -o out")
    expect result.exit_code == 1
    expect result.stdout.lines()
      == ["lock=4x3 from 4x3", "8x6 from 8x6", "4x3 from 4x3", "home=4x3 from 4x3"]
    expect result.stderr.lines() == [
      "wallpapers: protection prevents b=2x3: {why}",
      "wallpapers: protection prevents 2x3: {why}",
      "wallpapers: protection prevents a=2x3: {why}",
    ]

    expect read_file_bytes("out/a.png") is none and read_file_bytes("out/b.png") is none
  })
}

test "two sizes for one file are refused before any file is read" with scenarios {
  with_tool(() => {
    expect run_command("missing.png a=4x4 5x5 a=6x6 -o out")
      == failure(2, "a=4x4 and a=6x6 would both be saved as a.png")
    expect run_command("in.png 4x4=5x5 4x4 -o out")
      == failure(2, "4x4=5x5 and 4x4 would both be saved as 4x4.png")
    expect read_file_bytes("out/4x4.png") is none

    for (wanted, first, second, file) in [
      ("phone=1080x1920 1366x768 phone=1170x2532", "phone=1080x1920", "phone=1170x2532", "phone"),
      ("800x600=640x480 800x600", "800x600=640x480", "800x600", "800x600"),
      ("0800x600 800x600=640x480", "800x600", "800x600=640x480", "800x600"),
      ("wall=20000x20000 wall=800x600", "wall=20000x20000", "wall=800x600", "wall"),
    ] {
      expect run_command("art.png {wanted} --out sizes")
        == failure(2, "{first} and {second} would both be saved as {file}.png")
    }
  })
}

test "one size that's given twice for a file isn't refused" with scenarios {
  with_tool(() => {
    expect run_command("art.png 800x600 800x600=800x600 --out sizes") == not_png
    expect run_command("art.png phone=1080x1920 phone=01080x1920 -s --scale --out sizes") == not_png
  })
}

test "a bad name is refused before any file is read" with scenarios {
  longest = "n".repeat(64)
  with_tool(() => {
    sizes = "phone=1080x1920 1366x768 4k_dusk-2=3840x2160 {longest}=800x600"
    expect run_command("art.png {sizes} --out sizes") == not_png
    for name in ["../phone", "{longest}n", "", "/phone", "a/b", "..", "phone.png", "Phone", "_a"] {
      expect run_command("art.png {name}=1080x1920 --out sizes") == refused_as_bad_size
      expect run_command("art.png 1366x768 {name}=1080x1920 --out sizes") == refused_as_bad_size
    }

    expect run_command("art.png phone=1080x1920 wall=20000x20000 --out sizes")
      == refused_as_too_large("20000x20000")
  })
}

test "a name that begins with a dash is refused, and isn't taken for an option" with scenarios {
  with_tool(() => {
    for name in ["-phone", "-old", "-desk", "-home", "-4k", "-"] {
      expect run_command("in.png 4x4 {name}=5x5 -o out") == refused_as_bad_size
      expect run_command("in.png 4x4 {name}=5x5") == refused_as_bad_size
      expect run_command("-o out -- in.png {name}=5x5") == refused_as_bad_size
    }

    expect run_command("art.png 1366x768 -phone=1080x1920 --out sizes") == refused_as_bad_size
  })
}

test "a path that only looks like a dashed name is accepted" with scenarios {
  with_tool(() => {
    expect run_command("art.png 1366x768 -o old=800x600") == not_png
    write_file("-in=5x5", original)
    for (arguments, folder) in [
      ("in.png 4x4 -o a=5x5", "a=5x5"),
      ("in.png 4x4 --out=5x5", "5x5"),
      ("in.png 4x4 -oa=b", "a=b"),
      ("-o out -- -in=5x5 4x4", "out"),
    ] {
      expect run_command(arguments) == CommandResult {}
      expect saved_png("{folder}/4x4.png").colors.width == 4
    }
  })
}

// Masks

test "faint paint in a 16-bit mask protects" with scenarios {
  with_tool(() => {
    write_file("in.png", row_png(0, 8, [[10], [10], [10], [200]]))
    write_file("mask.png", row_png(0, 16, [[0], [1], [128], [65_535]]))
    expect run_command("in.png 2x1 -p mask.png -o out") == failure(
      1,
      "protection prevents 2x1: at 3x1, every top-to-bottom seam crosses a protected pixel",
    )
  })
}

table MaskKind | color_type: u8 | colors: Int | has_alpha: Bool | depths: List<Int> {
  gray         | 0              | 1           | false           | [1, 2, 4, 8, 16]
  rgb          | 2              | 3           | false           | [8, 16]
  indexed      | 3              | 1           | false           | [1, 2, 4, 8]
  gray_alpha   | 4              | 1           | true            | [8, 16]
  rgb_alpha    | 6              | 3           | true            | [8, 16]
}

test "a mask of any kind protects just what's painted" (seed: u32, kind: MaskKind) with scenarios {
  var rng = random.new(seed)
  depth = kind.depths[rng.below(kind.depths.size)]
  channels = kind.colors + Int(kind.has_alpha)
  palette = if kind is :indexed {
    chunk("PLTE", List.filled_by(3 << depth, i => u8(i / 3)))
  } else {
    []
  }

  // Faint samples are as likely as strong ones. The first pixel is always painted.
  var mask =
    List.filled_by(12, _ => List.filled_by(channels, _ => rng.below(1 << rng.below(depth + 1))))
  mask[0].fill((1 << depth) - 1)
  painted = List.filled_by(12, x => x).filter(x => {
    mask[x][..kind.colors].any(color => color > 0)
      and mask[x][kind.colors..].all(alpha => alpha > 0)
  })

  with_tool(() => {
    // A pixel's gray says where it was.
    write_file("in.png", row_png(0, 8, List.filled_by(12, x => [x].list())))
    write_file("mask.png", row_png(kind.color_type, depth, mask, palette))
    result = run_command("in.png {painted.size}x1 {max(painted.size - 1, 1)}x1 -p mask.png -o out")
    expect result.exit_code == u8(Int(painted.size > 1))
    expect saved_png("out/{painted.size}x1.png").colors.cells.map(color => Int(color & 0xff))
      == painted
  })
}

test "a fully transparent pixel can still be protected" with scenarios {
  with_tool(() => {
    write_file("in.png", png_of(8, 6, (_, _) => 0x00ff_ffff))
    expect run_command("in.png 3x6 -p mask.png -o out").exit_code == 1
  })
}

test "a second mask is refused, and doesn't replace the first" with scenarios {
  with_tool(() => {
    write_file("in.png", row_png(0, 8, [[10], [200]]))
    write_file("left.png", row_png(0, 8, [[255], [0]]))
    write_file("right.png", row_png(0, 8, [[0], [255]]))
    expect run_command("in.png 1x1 --protect left.png --protect right.png -o out")
      == failure(2, "--protect was given twice (see --help)")
    expect read_file_bytes("out/1x1.png") is none
  })
}

// Transparency

test "paint that's hidden under full transparency doesn't cost the subject" with scenarios {
  flags = each("", "--scale")
  with_tool(() => {
    write_file("in.png", png_of(100, 40, (x, y) => {
      if 30 <= x <= 69 { red } else if (x + y) % 2 == 1 { 0x00ff_ffff } else { 0 }
    }))

    expect run_command("in.png 64x40 -o out {flags}").exit_code == 0
    expect saved_png("out/64x40.png")
      == read_png(png_of(64, 40, (x, _) => if 12 <= x <= 51 { red } else { 0 }))
  })
}

test "a pixel that scaling makes fully transparent is black" with scenarios {
  with_tool(() => {
    write_file("in.png", png_of(3, 3, (x, y) => if (x, y) == (1, 1) { 0x0132_64c8 } else { 0 }))
    expect run_command("in.png 1x1 --scale -o out").exit_code == 0
    expect saved_png("out/1x1.png").colors.cells == [0]
  })
}

test "pictures that look the same give the same files, which hide no color" (
  seed: u32,
  is_scaled: Bool,
  is_masked: Bool,
) with scenarios {
  var rng = random.new(seed), erased = if is_masked { copy protected_rows } else { copy rows }
  for edit row in erased {
    for edit pixel in row {
      pixel.color = (u32.wrap(rng.next()) >> 8) | ([u32(0), 0, 0, 1, 255][rng.below(5)] << 24)
    }
  }

  clean = erased.map(row => row.map(pixel => pixel.as_seen()))
  (width, height) = (4 + rng.below(7), 3 + rng.below(6))
  flags = "{if is_scaled { "-s" } else { "" }} {if is_masked { "-p mask.png" } else { "" }}"
  source = if is_scaled { plain.chosen_try(clean, width, height) } else { some(clean) }
  with_tool(() => {
    for (picture, folder) in [(erased, "out"), (clean, "clean")] {
      write_file("in.png", to_png(to_grid(picture), []))
      expect run_command("in.png {width}x{height} -o {folder} {flags}").exit_code == 0
    }

    name = "{width}x{height}.png"
    expect saved("out/{name}") == saved("clean/{name}")
    expect saved_png("out/{name}").colors.cells.all(color => color == 0 or color >= 1 << 24)
    expect_written(source else panic("protection allows this size"), width, height)
  })
}

test "in any kind of file, just a pixel whose alpha rounds to 0 loses its color" with scenarios {
  palette = chunk("PLTE", [9; 6]) + chunk("tRNS", [0, 1])
  (file, faint) = each(
    (row_png(0, 8, [[8], [9]], chunk("tRNS", [0, 8])), 0xff09_0909),
    (
      row_png(2, 16, [[999; 3].list(), [0, 0, 0]], chunk("tRNS", [u8(3), 231].repeat(3))),
      0xff00_0000,
    ),
    (row_png(3, 1, [[0], [1]], palette), 0x0109_0909),
    (row_png(4, 8, [[9, 0], [9, 1]]), 0x0109_0909),
    (row_png(4, 16, [[65_535, 128], [65_535, 129]]), 0x01ff_ffff),
    (row_png(6, 16, [[999, 0, 0, 128], [999, 0, 0, 129]]), 0x0100_0004),
  )

  with_tool(() => {
    write_file("in.png", file)
    expect run_command("in.png 2x1 -o out") == CommandResult {}
    expect saved_png("out/2x1.png").colors.cells == [0, u32(faint)]
  })
}

// Color spaces

test "the color space is carried over" with scenarios {
  color_space = chunk("sRGB", [0])
  with_tool(() => {
    write_file("in.png", to_png(to_grid(rows), color_space))
    expect run_command("in.png 4x4 -o out") == CommandResult {}
    expect saved_png("out/4x4.png").color_space == color_space
  })
}

test "scaling carries the color space over" with scenarios {
  color_space = chunk("sRGB", [0])
  with_tool(() => {
    write_file("in.png", to_png(to_grid(rows), color_space))
    expect run_command("in.png 4x4 -s -o out").exit_code == 0
    expect saved_png("out/4x4.png").color_space == color_space
  })
}

test "damaged color data is refused, and isn't copied into the sizes" with scenarios {
  gamma = u32(45_455).be_bytes().list()
  damaged = each(
    with_chunk(original, "gAMA", []),
    with_chunk(original, "iCCP", "abcd"),
    with_chunk(original, "gAMA", gamma, :late),
  )

  with_tool(() => {
    write_file("in.png", damaged)
    result = run_command("in.png 4x4 -o out")
    expect result.exit_code == 2 and result.stderr.contains("color")

    // There's no folder in this file's way.
    write_file("out", "")
    write_file("in.png", with_chunk(original, "gAMA", gamma))
    expect run_command("in.png 4x4 -o .") == CommandResult {}
    expect saved_png("4x4.png").color_space == chunk("gAMA", gamma)
  })
}

// Options and refusals

test "the help has --scale and names" with scenarios {
  with_tool(() => {
    help = run_command("--help").stdout
    expect help.contains("-s, --scale") and help.contains("NAME=WIDTHxHEIGHT")
  })
}

test "--scale takes no value, and a second one changes nothing" with scenarios {
  with_tool(() => {
    expect run_command("in.png 4x4 --scale=2 -o out")
      == failure(2, "--scale doesn't take a value (see --help)")
    expect run_command("in.png 4x3 -s --scale -o out") == CommandResult { stdout: "4x3 from 4x3\n" }
  })
}

test "a bad option is refused before any file is read" with scenarios {
  with_tool(() => {
    expect run_command("art.png 800x600 --protect a.png -p b.png --out sizes")
      == failure(2, "--protect was given twice (see --help)")
    expect run_command("art.png 800x600 --threads 0 --out sizes")
      == failure(2, "--threads must be at least 1 (see --help)")
    expect run_command("art.png 800x600") == failure(2, "--out is needed (see --help)")
  })
}

test "bad input is refused with a reason" with scenarios {
  with_tool(() => {
    write_file("text.png", "hello")
    write_file("small.png", png_of(7, 6, (x, y) => on_subject(white, x, y)))
    write_file("black.png", png_of(8, 6, (x, y) => on_subject(black, x, y)))
    expect run_command("x.png 4x4 -o out") == failure(2, "\"x.png\": no such file or folder")
    expect run_command("text.png 4x4 -o out")
      == failure(2, "can't read text.png: it isn't a PNG file")
    expect run_command("in.png 4x4 -o out -p small.png")
      == failure(2, "the mask is 7x6, but the picture is 8x6")
    expect run_command("in.png 4x4 -o out -p black.png")
      == failure(2, "the mask protects nothing, since it's all black or transparent")
    for arguments in ["-o out", "4x4", "0x4 -o out", "4 -o out", "4x4 -o out -j 0"] {
      expect run_command("in.png {arguments}").exit_code == 2
    }

    expect read_file_bytes("out/4x4.png") is none
  })
}

test "if the picture and the mask are both bad, the picture's fault is reported" with scenarios {
  with_tool(() => {
    write_file("short.png", original[..20])
    expect run_command("art.png 800x600 --protect missing.png --out sizes") == not_png
    expect run_command("art.png 800x600 --protect short.png --out sizes") == not_png
    expect run_command("in.png 800x600 --protect short.png --out sizes")
      == failure(2, "can't read short.png: it's cut short")
    expect run_command("in.png 800x600 --protect missing.png --out sizes")
      == failure(2, "\"missing.png\": no such file or folder")
  })
}

test "a size of too many pixels is refused before any file is read" with scenarios {
  with_tool(() => {
    for (sizes, named) in [
      ("1920x1080 192000x108000", "192000x108000"),
      ("16385x16384", "16385x16384"),
      ("537x500000", "537x500000"),
      ("65536x65536", "65536x65536"),
      ("1366x768 30000x20000 40000x40000", "30000x20000"),
    ] {
      expect run_command("art.png {sizes} --out sizes") == refused_as_too_large(named)
      expect run_command("missing.png {sizes} --out sizes") == refused_as_too_large(named)
    }

    for size in ["16384x16384", "500000x536"] {
      expect run_command("art.png {size} --out sizes") == not_png
    }

    expect run_command("art.png 16385x16384 500001x1000 --out sizes").stderr
      .contains("must be WIDTHxHEIGHT, with each from 1 to 500000")
  })
}

// The picture is its own mask, so a size within the limit is prevented without any carving.
test "so is one that passes the limit on the way, whatever the mask protects" with scenarios {
  with_tool(() => {
    write_file("tall.png", png_of(1, 16_384, (_, _) => white))
    write_file("wide.png", png_of(16_384, 1, (_, _) => white))
    (tall, wide) = ("tall.png -p tall.png -o .", "wide.png -p wide.png -o .")
    expect run_command("{tall} 16384x1").exit_code == 1
    expect run_command("{wide} 1x16384").exit_code == 1

    write_file("1x16384.png", "older")
    expect run_command("{tall} 1x16384 16385x1 20000x1") == refused_as_too_large("16385x1")
    expect run_command("{wide} 16384x1 1x20000 1x16385") == refused_as_too_large("1x20000")
    expect run_command("{tall} 16385x1 16385x16384") == refused_as_too_large("16385x16384")
    expect read_file_bytes("1x16384.png") == "older".bytes.list()
    expect read_file_bytes("16384x1.png") is none
  })
}

test "--scale changes no refusal" with scenarios {
  with_tool(() => {
    write_file("tall.png", png_of(1, 16_384, (_, _) => white))
    expect run_command("art.png 1920x1080 --scale --out sizes") == not_png
    expect run_command("-s art.png 1080x1920 -o sizes") == not_png
    expect run_command("art.png --scale 1920x1080 192000x108000 --out sizes")
      == refused_as_too_large("192000x108000")
    expect run_command("tall.png 16385x1 --scale --out sizes") == refused_as_too_large("16385x1")
    expect run_command("missing.png 1366x768 --scale --out sizes")
      == failure(2, "\"missing.png\": no such file or folder")
    expect run_command("art.png 1920x0 --scale --out sizes") == refused_as_bad_size
  })
}

// Saving

test "neither input is overwritten" with scenarios {
  with_tool(() => {
    write_file("4x4.png", original)
    refusal = failure(2, "writing 4x4 would overwrite 4x4.png")
    expect run_command("4x4.png 5x5 4x4 -o .") == refusal
    expect run_command("in.png 4x4 -p 4x4.png -o .") == refusal
    expect read_file_bytes("4x4.png") == original
  })
}

test "a name can't overwrite an input, and frees its size's own file" with scenarios {
  with_tool(() => {
    expect run_command("in.png a=4x4 in=4x4 -o .")
      == failure(2, "writing in=4x4 would overwrite in.png")
    expect run_command("in.png mask=5x5 -p mask.png -o .")
      == failure(2, "writing mask=5x5 would overwrite mask.png")
    expect saved("in.png") == original and read_file_bytes("a.png") is none

    write_file("4x4.png", original)
    expect run_command("4x4.png a=4x4 -o .") == CommandResult {}
    expect saved("4x4.png") == original
  })
}

test "an older picture is replaced, unless its size is now prevented" with scenarios {
  with_tool(() => {
    for path in ["3x6.png", "8x6.png"] { write_file(path, "older") }
    expect run_command("in.png 3x6 8x6 -p mask.png -o .").exit_code == 1
    expect read_file_bytes("3x6.png") == "older".bytes.list()
    expect saved_png("8x6.png").colors == to_grid(rows)
  })
}

test "after a failed write, no more sizes are written" with scenarios {
  with_tool(() => {
    write_file("out/5x5.png/in-the-way", "")
    expect run_command("in.png 4x4 5x5 6x6 -o out").exit_code == 3
    expect_written(rows, 4, 4)
    expect read_file_bytes("out/6x6.png") is none
  })
}

test "a failed write outranks a prevented size, and both are reported in order" with scenarios {
  with_tool(() => {
    write_file("in.png", png_of(8, 6, (_, _) => white))
    write_file("out/a.png/in-the-way", "")
    result = run_command("in.png 4x6 own=8x6 a=8x6 b=8x6 --protect in.png --out out")
    expect (result.exit_code, result.stdout) == (3, "")
    [prevented, failed] = result.stderr.lines() else panic("it said {result.stderr}")
    expect prevented
      == "wallpapers: protection prevents 4x6: at 8x6, every top-to-bottom seam crosses a protected pixel"
    expect failed.contains("a.png")
    expect saved_png("out/own.png") == saved_png("in.png")
    expect read_file_bytes("out/4x6.png") is none and read_file_bytes("out/b.png") is none
  })
}

test "a folder that can't be made is reported" with scenarios {
  with_tool(() => { expect run_command("in.png 4x4 -o mask.png").exit_code == 3 })
}

test "whatever fails, a picture is whole or absent" with scenarios {
  with_tool(() => check_all_or_nothing("in.png 5x5 -o ."))
}

test "two runs that write one picture act as if one ran after the other" with scenarios {
  with_tool(() => check_concurrent("in.png 5x5 -o out", "in.png 5x5 -o out -p mask.png"))
}
