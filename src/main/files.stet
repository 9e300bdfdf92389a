// Reads the inputs, and saves the sizes without overwriting them.
part of main

// The picture or the mask. It's known by its `identity`, since its path may change. It's kept open,
// or a new file could get that identity once this one is removed.
type Input { name: cli.File, identity: io.Stat, file: io.File }

// Returns a file's contents, and adds it to `inputs`.
fn read_input(name: cli.File, edit inputs: List<Input>) -> PngFile {
  file = io.open(name.path())
  (identity, bytes) = (file.stat(), file.read_all())
  inputs.push(Input { name, identity, file })
  PngFile { name: name.text(), bytes }
}

fn read_artwork(picture: cli.File, mask: cli.File?, edit inputs: List<Input>) -> Artwork {
  threads = cores.count()
  picture_file = read_input(picture, edit inputs)
  given = mask else return Artwork.unmasked(picture_file, threads)
  mask_file = read_input(given, edit inputs) catch error {
    // If the picture is bad too, that's the fault to report.
    _ = Artwork.unmasked(picture_file, threads)
    fail error
  }

  Artwork.masked(picture_file, mask_file, threads)
}

// Where the sizes are saved, with the files that they mustn't replace.
type Destination { folder: Path, inputs: List<Input> }

fn output_path(folder: Path, output: Output) -> Path { "{folder}/{output.file_name()}" }

type Occupant = link | input(name: Text)

// The rule for saving: a size never replaces an input, or a link, which might lead to one. Returns
// which of those was `found`, or none if a size may be saved there.
fn Destination.occupant(self, found: io.Stat?) -> Occupant? {
  there = try found
  if there.kind is :link { return some(:link) }
  input = try @inputs.first_where(input => input.identity.is_same_file(there))
  some(:input(input.name.text()))
}

type Occupied { output: Output, by: Occupant }

Occupied is Shown {
  fn text(self) -> Text {
    match @by {
      :link => "can't write {@output}: {@output.file_name()} is a link"
      :input(name) => "writing {@output} would overwrite {name}"
    }
  }
}

// It looks again each time, since an input may have been moved here while the sizes were carved.
fn Destination.save(self, output: Output, file: [u8]) {
  path = output_path(@folder, output)
  if @occupant(io.stat_no_follow(path)) is some(by) { fail Occupied { output, by } }
  io.save(path, file)
}

// Applies the rule before any carving. A link only fails here if it leads to an input or out of the
// folder, and any other is left for `save`. Only this follows a link, just to see where it leads.
fn Destination.check_ahead(self, output: Output) {
  path = output_path(@folder, output).any_links()
  found = io.stat_no_follow(path) catch io.Error { reason: :not_folder, .. } { none }
  by = @occupant(found) else return
  if by is not :link { fail Occupied { output, by } }

  target = io.stat(path) catch _ { none }
  if @occupant(target) is some(input) { fail Occupied { output, by: input } }
  if leads_out(path, @folder) { fail Occupied { output, by: :link } }
}

// `is_within` doesn't follow a link to nothing, and fails on a loop.
fn leads_out(link: Path, folder: Path) -> Bool {
  (file_details.link_target(link).starts_with("../") or not io.is_within(link, folder)) catch _ {
    true
  }
}
