// Tables for decoding the Huffman codes of a deflate block.
import ./zlib { distance_ranges, end_of_block, first_length_symbol, length_ranges, longest_code }

// What a code stands for. Its lowest byte counts all the bits to consume, and the 4 bits after that
// count those of the code alone. Then come these flags, and the upper half has its value.
pub type Entry = u32

pub const literal: Entry = 1 << 12
pub const second_literal: Entry = 1 << 13  // The value has two bytes.
pub const ranged: Entry = 1 << 14          // The bits after the code are added to the value.
pub const block_end: Entry = 1 << 15

// Returns an entry's value, given the bits that begin with its code.
pub inline fn ranged_value(entry: Entry, bits: u64) -> Int {
  Int(entry >> 16) + Int((bits & ((u64(1) << Int(entry & 31)) - 1)) >> Int((entry >> 8) & 15))
}

// Each alphabet has an entry for each symbol, as if its code had no bits. A symbol that a valid
// stream never has gets no flag.
pub const literal_alphabet = List<Entry>.filled_by(288, symbol => {
  if symbol < end_of_block { return literal | (u32(symbol) << 16) }
  if symbol == end_of_block {
    block_end
  } else {
    range_entry(length_ranges, symbol - first_length_symbol)
  }
})

pub const distance_alphabet =
  List<Entry>.filled_by(32, symbol => range_entry(distance_ranges, symbol))

pub const header_alphabet =
  List<Entry>.filled_by(zlib.header_symbols, symbol => ranged | (u32(symbol) << 16))

fn range_entry(ranges: [zlib.Range], symbol: Int) -> Entry {
  range = ranges.get(symbol) else return 0
  ranged | (u32(range.base) << 16) | range.extra_bits
}

// Codes of up to `bits` bits are found at once. `size` is 2 to that power.
pub type Decoder<size> {
  pub readonly is_complete: Bool = false,
  short: [Entry; size] = [0; size],
  sorted: [Entry; 288] = [0; 288],  // In the order of their codes.
  counts: [u16; 16] = [0; 16],      // How many codes have each length.
}

pub fn Decoder.new<size>() -> Decoder<size> { Decoder<size> {} }

// Returns false if there aren't enough codes of those lengths. A length of 0 is an unused symbol.
pub fn Decoder.set<size>(edit self, lengths: [u8], alphabet: [Entry]) -> Bool {
  @counts = [0; 16]
  for length in lengths { @counts[length] += 1 }
  var starts = [0; 17], room = 1
  for length in 1..=longest_code {
    starts[length + 1] = starts[length] + @counts[length]
    room = 2 * room - @counts[length]
    if room < 0 { return false }
  }

  @is_complete = room == 0
  for symbol, length in lengths {
    if length == 0 { continue }
    @sorted[starts[length]] = alphabet[symbol] + 0x101 * u32(length)
    starts[length] += 1
  }

  // The table doubles for each length, which repeats the shorter codes.
  var code = 0, next = 0, filled = 1
  @short[0] = 0
  for length in 1..=size.trailing_zeros() {
    @short.copy_items(0, filled, filled)
    (code, filled) = (2 * code, 2 * filled)
    for _ in 0..@counts[length] {
      @short[u16(code).reverse_bits() >> (16 - length)] = @sorted[next]
      (code, next) = (code + 1, next + 1)
    }
  }

  true
}

// Lets one entry stand for two literals, wherever both of their codes fit.
pub fn Decoder.pair_literals<size>(edit self) {
  // An entry only reads earlier ones, which are still single.
  for at in reverse 0..size {
    first = @short[at]
    second = @short[at >> Int(first & 31)]
    fits = (first & 0xff) + (second & 0xff) <= size.trailing_zeros()
    pair = (first + (second & 0xff)) | (((second >> 16) & 0xff) << 24) | second_literal
    @short[at] = if ((first & second & literal) != 0) & fits { pair } else { first }
  }
}

// Returns the entry for the code that `bits` begin with, or 0 if it's long or there's none.
pub inline fn Decoder.find_short<size>(self, bits: u64) -> Entry {
  @short[Int(bits & u64(size - 1))]
}

// Returns 0 if `bits` begin with no code.
pub inline fn Decoder.find<size>(self, bits: u64) -> Entry {
  entry = @find_short(bits)
  if entry != 0 { entry } else { @find_long(bits) }
}

pub fn Decoder.find_long<size>(self, bits: u64) -> Entry {
  // `rank` counts from the first code of each length.
  var rank = 0, passed = 0
  for length in 1..=longest_code {
    rank = 2 * rank + Int((bits >> (length - 1)) & 1)
    if rank < @counts[length] { return @sorted[passed + rank] }
    (rank, passed) = (rank - @counts[length], passed + @counts[length])
  }

  0
}
