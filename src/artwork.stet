// Decodes the picture and its mask, and checks that they go together.
import parallel
import ./columns { Column }
import ./dimensions { Dimensions }
import ./png/chunks
import ./png/decode { Picture, Rounding }
import ./wallpaper { Wallpaper }

// `color_space` has whole chunks, which are carried over into every size.
pub data Artwork { picture: Wallpaper, color_space: List<u8> }

// A file's contents, with the name to report it by.
pub data PngFile { name: Text, bytes: List<u8> }

pub type BadInput =
  | unreadable(name: Text, problem: chunks.Problem)
  | mismatched(mask: Dimensions, picture: Dimensions)
  | blank_mask

pub BadInput is Shown {
  fn text(self) -> Text {
    match self {
      :unreadable(name, problem) => "can't read {name}: {problem.message}"
      :mismatched(mask, picture) => "the mask is {mask}, but the picture is {picture}"
      :blank_mask => "the mask protects nothing, since it's all black or transparent"
    }
  }
}

pub fn Artwork.unmasked(take picture: PngFile, threads: Int) -> Artwork {
  Artwork.of(colors_in(edit picture, threads), [])
}

// Decodes the two side by side. If both are bad, the picture's fault is reported.
pub fn Artwork.masked(take picture: PngFile, take mask: PngFile, threads: Int) -> Artwork {
  (colors, paint) =
    parallel.both_complete(() => colors_in(edit picture, threads), () => paint_in(edit mask))

  picture_size = Dimensions { width: colors.width, height: colors.height }
  mask_size = Dimensions { width: paint.width, height: paint.height }
  if mask_size != picture_size { fail BadInput.mismatched(mask_size, picture_size) }

  // A mask that was painted in black would otherwise let the subject be carved without a word.
  if paint.bands.all(band => band.all(lanes => lanes == 0)) { fail BadInput.blank_mask }
  Artwork.of(colors, take paint.bands)
}

fn Artwork.of(take colors: Picture<List<Column>>, take painted: List<List<u16>>) -> Artwork {
  Artwork {
    picture: Wallpaper.of(colors.height, take colors.bands, painted),
    color_space: colors.color_space,
  }
}

fn colors_in(edit picture: PngFile, threads: Int) -> Picture<List<Column>> {
  picture.decode(band => wallpaper.as_seen(band), threads, :nearest)
}

// A mask is rounded up, or its faintest paint would become black or transparent.
fn paint_in(edit mask: PngFile) -> Picture<List<u16>> {
  mask.decode(band => wallpaper.painted_lanes(band), 1, :up)
}

// This takes the bytes, since the decoder works in their memory.
fn PngFile.decode<T: Owned>(
  edit self,
  keep: pure fn([Column]) -> T,
  threads: Int,
  rounding: Rounding,
) -> Picture<T> {
  decode.decode(@bytes.take(), keep, threads, rounding) catch chunks.Problem(problem) {
    fail BadInput.unreadable(@name, problem)
  }
}
