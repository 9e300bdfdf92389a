import ./banded
import ./plain
import ./samples { Sample }

test is_painted {
  0xffff_ffff => true
  0x0100_0001 => true
  0xff00_0000 => false
  0x00ff_ffff => false
}

test "transposing swaps each pixel's coordinates" {
  sample = Sample { seed: 1, texture: :noise, protection: :dense }
  rows = sample.rows(each(1, 13, 14, 15, 40), each(1, 3, 28, 33))
  picture = banded.to_wallpaper(rows)
  expect picture.transposed() == banded.to_wallpaper(plain.transposed(rows))
  expect picture.with_view(view => view.protected_count())
    == rows.flatten().count(pixel => pixel.is_protected)
}

test "each pixel gets its own bit of the mask, in every band" {
  rows = Sample { seed: 1, texture: :noise, protection: :dense }.rows(9, each(1, 14, 15, 33))
  mask = rows.map(row => row.map(pixel => plain.Pixel {
    color: if pixel.is_protected { 0xffff_ffff } else { 0 },
  }))

  picture = banded.to_wallpaper(rows)
  painted = banded.to_wallpaper(mask).bands.map(band => painted_lanes(band.colors))
  expect Wallpaper.of(rows.size, picture.bands.map(band => band.colors), painted) == picture
}
