fn detail(pixel: u32, left: u32, right: u32, above: u32, below: u32) -> u32 {
  colors = column_of(k => if k == 0 { above } else if k == 2 { below } else { pixel })
  details_of(colors, differences(colors, [left; 16]), differences(colors, [right; 16]))[1]
}

test detail {
  7, 7, 7, 7, 7                                         => 0
  0x0000_0a00, 0x0000_0b00, 0x0000_0800, 0x0100_0a00, 0 => 14
  0xffff_ffff, 0, 0, 0, 0                               => 4080
}
