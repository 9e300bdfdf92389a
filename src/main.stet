// The command: its options, the order of its steps, and what it reports.
import cli
import cores
import file_details
import io
import system
import ./artwork { Artwork, PngFile }
import ./dimensions { Dimensions, is_affordable, max_pixels }
import ./obstacle { Obstacle }
import ./outputs { Output }
import ./sizes

part main/files

// A file is only written by `io.save`, which leaves it whole or as it was. It's only read through
// `io.open`, since the other calls just say what's at a path.
claim never uses files except [
  io.make_folders,
  io.save,
  io.open,
  io.File.read_all,
  io.File.stat,
  io.stat,
  io.stat_no_follow,
  io.is_within,
  file_details.link_target,
]

// These two say that no file is opened or saved outside `run`, so its claims cover the whole
// program. Their blocks have nothing to add to `inside run`.
claim before io.open(_) inside run { true }
claim before io.save(_, _, _) inside run { true }

// Each save has its own look at what it would replace.
claim before io.save(path, _, _) inside Destination.save { io.stat_no_follow(path) called }

// Reshapes a PNG wallpaper for other screens by seam carving. A SIZE is written as 1920x1080.
// To save it as NAME.png, write NAME=WIDTHxHEIGHT, as in phone=1080x1920.
data Options {
  picture: cli.File,
  wanted: Outputs,
  out: cli.File,       // the folder to write each SIZE.png or NAME.png in
  protect: cli.File?,  // a PNG of the same size, painted over what must be kept
  scale: Bool,         // scale the picture down for each size before carving it
  threads: Threads?,   // use at most N threads (default: one for each core)
}

type Outputs = List<Output> where it.size > 0
type Threads = Int where it >= 1

Options is cli.Cli {
  picture as "PICTURE",
  wanted as "SIZE",
  out as "-o --out FOLDER",
  protect as "-p --protect MASK",
  scale as "-s --scale",
  threads as "-j --threads N"
}

table Exit     | code: u8 {
  done         | 0
  prevented    | 1
  bad_input    | 2
  write_failed | 3
}

fn main() -> u8 {
  // Left to the parser, -phone=4x4 would be a mask for -p, and -old=4x4 a folder for -o.
  if outputs.has_dashed_name(Env.args().map(argument => argument[..])) {
    return report(:bad_input, "SIZE {outputs.syntax} (see --help)")
  }

  // A second mask would otherwise replace the first without a word.
  options = cli.read<Options>("wallpapers", reject_repeats: true) catch e { return cli.report(e) }
  if options.threads is some(count) { cores.at_most(count) }
  cores.use_huge_pages()
  run(options)
}

spec fn is_identified(name: cli.File) -> Bool {
  any io.File.stat(file) returned _ { file.name == name.path().display() }
}

fn run(options: Options) -> u8 {
  // The picture and the mask have been opened and identified, and a save replaces neither of them,
  // nor a link, which might lead to one.
  claim before io.save(path, _, _) {
    is_identified(options.picture)
      and (if options.protect is some(mask) { is_identified(mask) })
      and last io.stat_no_follow(path) returned found
      and found?.kind is not some(:link)
      and every io.File.stat(_) returned input {
        if found is some(there) { there.device != input.device or there.inode != input.inode }
      }
  }

  // A picture is only saved in the output folder, under a file name that was asked for.
  claim before io.save(path, _, _) {
    any output in options.wanted { identical(path, output_path(options.out.path(), output)) }
  }

  // No file is read but the picture and the mask.
  claim before io.open(path) {
    identical(path, options.picture.path())
      or (options.protect is some(mask) and identical(path, mask.path()))
  }

  // No file is read if one picture would replace another.
  claim before io.open(_) {
    every a in options.wanted, b in options.wanted {
      if a.file_name() == b.file_name() { a.size == b.size }
    }
  }

  // No file is read if a size has too many pixels, and no folder is made until all sizes have
  // passed.
  claim before io.open(_) {
    every output in options.wanted { output.size.width * output.size.height <= max_pixels }
  }

  claim before io.make_folders(_, _) {
    any prepare(_) returned job {
      every output in options.wanted { is_affordable(job.artwork.picture.size(), output.size) }
    }
  }

  job = prepare(options) catch e { return report(:bad_input, "{e}") }
  prove every output in job.to_write { options.wanted.has(output) }
  exit = job.carry_out() catch e { return report(:write_failed, "{e}") }
  exit.code
}

// A run that has passed every check. `to_write` has one output for each file.
type Job { artwork: Artwork, to_write: List<Output>, is_scaled: Bool, destination: Destination }

type TooLarge { size: Dimensions }

TooLarge is Shown {
  fn text(self) -> Text {
    "{@size} is too large: making it needs more than {max_pixels} pixels"
  }
}

// Everything that can be refused is checked here, before the slow work.
fn prepare(options: Options) -> Job {
  to_write = outputs.one_per_file(options.wanted)
  wanted = to_write.map(output => output.size)
  if wanted.first_where(size => size.is_too_large()) is some(size) { fail TooLarge { size } }

  var inputs = List<Input>()
  artwork = read_artwork(options.picture, options.protect, edit inputs)
  original = artwork.picture.size()
  if wanted.first_where(size => size.is_too_large_on_the_way(original)) is some(size) {
    fail TooLarge { size }
  }

  destination = Destination { folder: options.out.path(), inputs }
  for output in to_write { destination.check_ahead(output) }
  Job { artwork, to_write, is_scaled: options.scale, destination }
}

// Makes all the sizes, and then saves or explains each in turn. It stops at a write that fails.
fn Job.carry_out(take self) -> Exit {
  proved require every output in @to_write { is_affordable(@artwork.picture.size(), output.size) }

  io.make_folders(@destination.folder)
  wanted = @to_write.map(output => output.size)
  outcomes = sizes.make(take @artwork, wanted, @is_scaled, cores.count())

  var exit = Exit.done
  for output in @to_write {
    match outcomes[output.size] {
      :made(finished) => {
        if finished.size != output.size { panic("a picture has the wrong size") }
        @destination.save(output, finished.file)
        if finished.scaled_to is some(try_size) { announce("{output} from {try_size}") }
      }
      :prevented(obstacle) => {
        _ = report(:prevented, explanation(output, obstacle))
        exit = :prevented
      }
    }
  }

  exit
}

// Unlike a plain print, this doesn't end the run after `| head`, which would cost the later sizes.
fn announce(line: Str) {
  io.write_stdout("{line}\n") catch e {
    if e.reason is not :closed { _ = report(:done, "can't print \"{line}\": {e.unquoted()}") }
  }
}

fn explanation(output: Output, obstacle: Obstacle) -> Text {
  "protection prevents {output}: at {obstacle.at}, every {obstacle.direction.words} seam crosses a protected pixel"
}

fn report(exit: Exit, message: Str) -> u8 {
  io.report(exit.code, "wallpapers: {system.unquoted_line(message)}")
}
