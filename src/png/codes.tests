test "a code is complete and short enough, however lopsided the counts" {
  counts = each(List.filled_by(40, i => 1 << i), [0, 0, 0], [0, 0, 5], [5, 0, 0])
  longest = each(longest_written_code, zlib.longest_header_code)
  lengths = code_lengths(counts, longest)
  expect lengths.all(length => length <= longest)
  expect lengths.sum(length => if length == 0 { 0 } else { 1 << (15 - Int(length)) }) == 1 << 15
  for symbol, count in counts { expect count == 0 or lengths[symbol] > 0 }
}
