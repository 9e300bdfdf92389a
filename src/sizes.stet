// Makes each size's PNG file, in memory.
import ./artwork { Artwork }
import ./dimensions { Dimensions, is_affordable }
import ./png/encode
import ./reshape { Outcome }
import ./tries
import ./wallpaper { Viewed }

// `scaled_to` is the try that it was carved from, if the picture was scaled.
pub data Finished { size: Dimensions, scaled_to: Dimensions?, file: List<u8> }

// A size is carved once, however often it's wanted.
pub fn make(
  take artwork: Artwork,
  wanted: [Dimensions],
  is_scaled: Bool,
  threads: Int,
) -> Map<Dimensions, Outcome<Finished>> {
  proved require every size in wanted { is_affordable(artwork.picture.size(), size) }

  Artwork { picture, color_space } = take artwork
  sizes = Set.of(wanted).keys()
  if is_scaled {
    tries.reshape_scaled(picture, sizes, threads, (transposed, try_size) => {
      finish(transposed, color_space, try_size)
    })
  } else {
    reshape.reshape(picture, proof_only(picture.size()), sizes, threads, transposed => {
      finish(transposed, color_space, none)
    })
  }
}

fn finish(transposed: Viewed, color_space: [u8], scaled_to: Dimensions?) -> Finished {
  size = Dimensions { width: transposed.height, height: transposed.width }
  Finished { size, scaled_to, file: encode.encode(transposed, color_space) }
}
