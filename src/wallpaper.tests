import ./plain

test detail {
  7, 7, 7, 7, 7                                         => 0
  0x0000_0a00, 0x0000_0b00, 0x0000_0800, 0x0100_0a00, 0 => 14
  0xffff_ffff, 0, 0, 0, 0                               => 4080
}

test "each pixel's detail is the plain version's" (sample: plain.Sample) {
  rows = sample.rows(each(1, 2, 21), each(1, 4))
  details = plain.to_wallpaper(rows).details()
  for y, row in rows {
    for x, pixel in row {
      expected = if pixel.is_protected { Int(off_limits) } else { plain.detail(rows, x, y) }
      expect details.at(x, y) == expected
    }
  }
}

test is_painted {
  0xffff_ffff => true
  0x0100_0001 => true
  0xff00_0000 => false
  0x00ff_ffff => false
}
