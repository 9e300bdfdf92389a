// What reading and writing a zlib stream have in common (RFC 1950 and RFC 1951).

pub const longest_code = 15
pub const longest_match = 258
pub const farthest_match = 32_768
pub const end_of_block = 256
pub const first_length_symbol = 257
pub const literal_symbols = 286
pub const distance_symbols = 30

// A symbol stands for the numbers from `base` up, and `extra_bits` more bits say which.
pub data Range { base: u16, extra_bits: u8 }

pub const length_ranges: List<Range> =
  ranges(3, 28, 4) + [Range { base: longest_match, extra_bits: 0 }]

pub const distance_ranges: List<Range> = ranges(1, distance_symbols, 2)

// After two groups of symbols with no extra bits, each group has one more.
fn ranges(first_base: Int, count: Int, group: Int) -> List<Range> {
  var all = List<Range>(), base = first_base
  for symbol in 0..count {
    extra_bits = max(symbol / group - 1, 0)
    all.push(Range { base: u16(base), extra_bits: u8(extra_bits) })
    base += 1 << extra_bits
  }

  all
}

// A block's header lists the lengths of its codes. Each of its symbols is one length, apart from
// these, which stand for at least `least` equal ones. `extra_bits` more bits say how many more.
pub table Shorthand | symbol: Int | least: Int | extra_bits: Int {
  same_again        | 16          | 3          | 2
  few_zeros         | 17          | 3          | 3
  many_zeros        | 18          | 11         | 7
}

pub const header_symbols = 19

pub fn Shorthand.most(self) -> Int { @least + (1 << @extra_bits) - 1 }

// Returns none for a symbol that's just a length.
pub inline fn Shorthand.of(symbol: Int) -> Shorthand? {
  Shorthand.all.first_where(shorthand => shorthand.symbol == symbol)
}

// A header has 3 bits for the length of each of its own codes.
pub const longest_header_code = 7

// The order in which a block's header lists the lengths of the code for its code lengths.
pub const header_order = [16, 17, 18, 0, 8, 7, 9, 6, 10, 5, 11, 4, 12, 3, 13, 2, 14, 1, 15]

// Returns each symbol's Huffman code, with its first bit lowest. A length of 0 is an unused symbol.
// Returns none if there aren't enough codes of those lengths.
pub fn codes_for(lengths: [u8]) -> List<u16>? {
  var codes = List.filled(lengths.size, u16(0)), next = 0
  for length in 1..=longest_code {
    for symbol, wanted in lengths {
      if wanted != length { continue }
      if next >= 1 << length { return none }
      codes[symbol] = u16(next).reverse_bits() >> (16 - length)
      next += 1
    }

    next *= 2
  }

  codes
}

const modulus = 65_521

// Returns the checksum of some earlier bytes and then these. With no earlier ones, pass 1.
pub simd fn adler32(earlier: u32, bytes: [u8]) -> u32 {
  var low = Int(earlier & 0xffff), high = Int(earlier >> 16)

  // Each lane adds up every 32nd byte, and those sums in turn. 22 rows is the most for which both
  // fit in 16 bits.
  whole = bytes.size.round_down(32 * 22)
  for at in 0..whole by 32 * 22 {
    part = bytes[at..at + 32 * 22]
    var sums = [u16(0); 32], earlier_sums = [u16(0); 32]
    for row in 0..22 {
      for k in 0..32 { earlier_sums[k] = earlier_sums[k] + sums[k] }
      for k in 0..32 { sums[k] = sums[k] + u16(part[32 * row + k]) }
    }

    var total: u32 = 0, weighted: u32 = 0
    for k in 0..32 { total += sums[k] }
    for k in 0..32 {
      weighted += 32 * u32(earlier_sums[k]) + u32(32 - k) * u32(sums[k])
    }

    (low, high) = ((low + total) % modulus, (high + 32 * 22 * low + weighted) % modulus)
  }

  for byte in bytes[whole..] {
    low += byte
    high += low
  }

  (u32(high % modulus) << 16) | u32(low % modulus)
}

// Returns the checksum of two lists of bytes, one after the other, given each one's.
pub fn adler32_joined(first: u32, second: u32, second_size: Size) -> u32 {
  added = Int(first & 0xffff) + modulus - 1
  low = (added + (second & 0xffff)) % modulus
  high = (Int(first >> 16) + (second >> 16) + second_size % modulus * added) % modulus
  (u32(high) << 16) | u32(low)
}

expect adler32(1, "Wikipedia") == 0x11e6_0398
expect adler32(1, List.filled(20_000, u8(255))) == 0x9f51_d664

test "the checksum is the one that RFC 1950 defines" (part: List<u8>, cut: u16) {
  bytes = part.repeat(2000 / (part.size + 1))
  var low = 1, high = 0
  for byte in bytes {
    low = (low + byte) % 65_521
    high = (high + low) % 65_521
  }

  at = Int(cut) % (bytes.size + 1)
  expect adler32(adler32(1, bytes[..at]), bytes[at..]) == 65_536 * high + low
  expect adler32_joined(adler32(1, bytes[..at]), adler32(1, bytes[at..]), bytes.size - at)
    == 65_536 * high + low
}

expect length_ranges[27] == Range { base: 227, extra_bits: 5 }
expect distance_ranges[29] == Range { base: 24_577, extra_bits: 13 }
expect codes_for([2, 1, 3, 3]) == [0b01, 0b0, 0b011, 0b111]
expect codes_for([1, 1, 1]) is none
