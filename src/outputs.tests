fn parsed(line: Str) -> List<Output> {
  line.words().map(word => Output.read(word) else panic("{word} is refused"))
}

test "a size is saved under its name, or else under its dimensions" {
  expect parsed("phone=1080x1920 01366x768 4k_dusk-2=3840x2160 007=01x1")
      .map(each => each.file_name())
    == ["phone.png", "1366x768.png", "4k_dusk-2.png", "007.png"]
}

test "a name has 1 to 64 characters" {
  size = each(0..=66)
  expect (Output.read("{"n".repeat(size)}=800x600") is not none) == (1 <= size <= 64)
}

test "a name has only small letters, digits, - and _, and begins with a letter or a digit" {
  char = Char(u8(each(0..256)))
  may_begin = "abcdefghijklmnopqrstuvwxyz0123456789".contains("{char}")
  may_follow = may_begin or char == '-' or char == '_'
  expect (Output.read("{char}a=4x4") is not none) == may_begin
  expect (Output.read("a{char}a=4x4") is not none) == may_follow
  expect (Output.read("a{char}=4x4") is not none) == may_follow
}

test "a name needs one size after it" {
  expect Output.read(each("phone", "phone=", "phone=4", "phone=0x4", "4x4=phone", "a=b=4x4"))
    is none
}

test "each file is kept once, where it was first asked for" {
  expect one_per_file(parsed("b=4x4 5x5 a=4x4 b=04x4 4x4 5x5=5x5 6x6=6x6 6x6"))
    == parsed("b=4x4 5x5 a=4x4 4x4 6x6=6x6")
}

test "two sizes can't share a file" {
  (first, second) = each(("a=4x5", "a=5x4"), ("4x4", "4x4=5x5"), ("4x4=5x5", "04x4"))
  [earlier, later] = parsed("{first} {second}") else panic("there are two")
  expect one_per_file(parsed("{first} b=4x4 {second}")) fails Clash {
    first: earlier,
    second: later,
  }
}
