// The pictures that are asked for, each written as 1080x1920 or as phone=1080x1920.
import ./dimensions { Dimensions }

const max_name_size = 64

pub type Name = Text where is_name(it)

fn is_name(text: Str) -> Bool {
  1 <= text.size <= max_name_size
    and text[0] is 'a'..='z' | '0'..='9'
    and text.bytes.all(byte => byte is 'a'..='z' | '0'..='9' | '-' | '_')
}

pub data Output { name: Name?, size: Dimensions }

pub fn Output.file_name(self) -> Text {
  // It can't lead to another folder, and it isn't . or .. or a hidden file.
  claim not result.bytes.has('/') and not result.bytes.has('\\')
  claim result.size > 0 and result[0] != '.'

  if @name is some(name) { "{name}.png" } else { "{@size.width}x{@size.height}.png" }
}

pub Output is Shown {
  fn text(self) -> Text {
    if @name is some(name) { "{name}={@size}" } else { "{@size}" }
  }
}

pub const syntax = "must be WIDTHxHEIGHT, with each from 1 to 500000, or NAME=WIDTHxHEIGHT, where NAME has 1 to 64 of a-z, 0-9, - and _, and begins with a letter or a digit"

pub Output is FromText {
  misfit = syntax

  fn read(text: Str) -> Output? {
    (name, some(size)) = text.cut('=')
      else return Output { name: none, size: try Dimensions.read(text) }
    Output { name: try Name.of(name), size: try Dimensions.read(size) }
  }
}

// Is there a size whose name begins with one dash, where it would be taken for an option?
pub fn has_dashed_name(arguments: [Str]) -> Bool {
  arguments[..arguments.find("--") else arguments.size].any(argument => {
    (name, some(size)) = argument.cut('=') else return false
    name.starts_with("-") and not name.starts_with("--") and Dimensions.read(size) is not none
  })
}

// Two outputs of different sizes would be saved in one file.
pub data Clash { first: Output, second: Output }

pub Clash is Shown {
  fn text(self) -> Text {
    "{@first} and {@second} would both be saved as {@first.file_name()}"
  }
}

// Each output that's wanted has its file among those that are kept, with the same size.
spec fn covers(kept: [Output], wanted: [Output]) -> Bool {
  every output in wanted {
    any other in kept {
      other.file_name() == output.file_name() and other.size == output.size
    }
  }
}

// Returns the first output for each file, in the order given.
pub fn one_per_file(wanted: [Output]) -> List<Output> {
  // No size is lost, and no picture replaces another.
  claim if succeeds {
    covers(result, wanted) and every output in result { wanted.has(output) }
  }

  claim if succeeds {
    every i in 0..result.size, j in 0..i { result[i].file_name() != result[j].file_name() }
  }

  claim fails
    == any a in wanted, b in wanted { a.file_name() == b.file_name() and a.size != b.size }

  var by_file = Map<Text, Output>()
  for at, output in wanted {
    invariant every file, kept in by_file { kept.file_name() == file and wanted.has(kept) }
    invariant every done in wanted[..at] {
      by_file.get(done.file_name()) is some(kept) and kept.size == done.size
    }

    first = by_file.get_or_insert(output.file_name(), output)
    if first.size != output.size { fail Clash { first, second: output } }
  }

  by_file.values()
}
