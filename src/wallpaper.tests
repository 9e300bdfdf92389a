test is_painted {
  0xffff_ffff => true
  0x0100_0001 => true
  0xff00_0000 => false
  0x00ff_ffff => false
}
