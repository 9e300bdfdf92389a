// The command: it reads the files, has the picture reshaped, and writes each size.
import cli
import cores
import io
import system
import ./dimensions { Dimensions }
import ./grid { Grid }
import ./png/chunks
import ./png/decode { Picture }
import ./png/encode
import ./reshape { Obstacle }
import ./wallpaper { Wallpaper }

// Reshapes a PNG wallpaper for other screens by seam carving. A SIZE is written as 1920x1080.
data Options {
  picture: cli.File,
  sizes: Sizes,
  out: cli.File,       // the folder to write each SIZE.png in
  protect: cli.File?,  // a PNG of the same size, painted over what must be kept
  threads: Threads?,   // use at most N threads (default: one for each core)
}

type Sizes = List<Dimensions> where it.size > 0
type Threads = Int where it >= 1

Options is cli.Cli {
  picture as "PICTURE",
  sizes as "SIZE",
  out as "-o --out FOLDER",
  protect as "-p --protect MASK",
  threads as "-j --threads N"
}

table Exit     | code: u8 {
  done         | 0
  prevented    | 1
  bad_input    | 2
  write_failed | 3
}

type Refusal { message: Text }

fn read_png(file: cli.File) -> Picture {
  decode.decode(io.read(file.path())) catch chunks.Problem(problem) {
    fail Refusal { message: "can't read {file.text()}: {problem.message}" }
  }
}

fn read_protection(mask: cli.File?, size: Dimensions) -> Grid<Bool> {
  file =
    mask else return Grid.new(size.width, size.height, List.filled(size.width * size.height, false))
  paint = read_png(file).colors
  mask_size = Dimensions { width: paint.width, height: paint.height }
  if mask_size != size {
    fail Refusal { message: "the mask is {mask_size}, but the picture is {size}" }
  }

  // A mask that was painted in black would otherwise let the subject be carved without a word.
  protected = paint.cells.map(color => wallpaper.is_painted(color))
  if not protected.has(true) {
    fail Refusal { message: "the mask protects nothing, since it's all black or transparent" }
  }

  Grid.new(size.width, size.height, protected)
}

fn output_path(folder: Path, size: Dimensions) -> Path { "{folder}/{size.width}x{size.height}.png" }

fn refuse_to_overwrite(input: cli.File, folder: Path, sizes: [Dimensions]) {
  for size in sizes {
    if io.is_same_file(input.path(), output_path(folder, size)) {
      fail Refusal { message: "writing {size} would overwrite {input.text()}" }
    }
  }
}

// Everything that can be refused is checked here, before the slow work. Returns the wallpaper and
// its color space.
fn prepare(options: Options) -> (Wallpaper, List<u8>) {
  Picture { colors, color_space } = read_png(options.picture)
  protected =
    read_protection(options.protect, Dimensions { width: colors.width, height: colors.height })
  refuse_to_overwrite(options.picture, options.out.path(), options.sizes)
  if options.protect is some(mask) { refuse_to_overwrite(mask, options.out.path(), options.sizes) }
  (Wallpaper.of(colors, protected), color_space)
}

type Finished { size: Dimensions, file: List<u8> }

// Returns false if protection prevented some size.
fn write_sizes(
  take picture: Wallpaper,
  color_space: [u8],
  sizes: [Dimensions],
  folder: Path,
) -> Bool {
  io.make_folders(folder)
  outcomes = reshape.reshape(picture, sizes, cores.count(), turned => Finished {
    size: Dimensions { width: turned.height, height: turned.width },
    file: encode.encode(turned.transposed_colors(), color_space),
  })

  var made_all = true
  for size in Set.of(sizes) {
    match outcomes[size] {
      :made(finished) => {
        if finished.size != size { panic("a picture has the wrong size") }
        io.save(output_path(folder, size), finished.file)
      }
      :prevented(obstacle) => {
        _ = report(:prevented, explanation(size, obstacle))
        made_all = false
      }
    }
  }

  made_all
}

fn explanation(size: Dimensions, obstacle: Obstacle) -> Text {
  "protection prevents {size}: at {obstacle.at}, every {obstacle.direction.words} seam crosses a protected pixel"
}

fn report(exit: Exit, message: Str) -> u8 {
  io.report(exit.code, "wallpapers: {system.unquoted_line(message)}")
}

fn main() -> u8 {
  options = cli.read<Options>("wallpapers") catch e { return cli.report(e) }
  if options.threads is some(count) { cores.at_most(count) }
  cores.use_huge_pages()

  (picture, color_space) = prepare(options) catch e {
    return match e {
      Refusal(refusal) => report(:bad_input, refusal.message)
      io.Error(error) => report(:bad_input, "{error}")
    }
  }

  made_all = write_sizes(picture, color_space, options.sizes, options.out.path()) catch e {
    return report(:write_failed, "{e}")
  }

  if made_all { Exit.done.code } else { Exit.prevented.code }
}
