// Builds the Huffman codes that a block is written in. Reading them is in huffman.stet.
import cursor/low_bits { Writer }
import ./zlib { Range }

// That's one less than the format allows, so that four codes fit in a word, after the 7 bits that
// may be waiting there.
const longest_written_code = 14

pub type CodeLength = u8 where it <= longest_written_code
pub type Code { pub readonly lengths: List<CodeLength>, pub readonly codes: List<u16> }

// Returns a code for symbols that occur this often.
pub fn Code.new(counts: [Int], longest: Int = longest_written_code) -> Code {
  lengths = code_lengths(counts, longest)
  codes = zlib.codes_for(lengths) else panic("a Huffman tree has room for its leaves")
  Code { lengths: lengths.map(length => CodeLength(length)), codes }
}

pub inline fn Code.put(self, edit out: Writer, symbol: Int) {
  out.put(@codes[symbol], @lengths[symbol])
}

// Returns the bits that symbols take if they occur this often. The last ones stand for `ranges`.
pub fn Code.bits_for(self, counts: [Int], ranges: [Range]) -> Int {
  var bits = 0
  for symbol, count in counts { bits += count * @lengths[symbol] }
  for i, count in counts.last_items(ranges.size) { bits += count * ranges[i].extra_bits }
  bits
}

// Returns a symbol's code with the extra bits for a number in its range, and how many bits that is.
pub inline fn Code.in_range(self, symbol: Int, range: Range, number: u16) -> (u64, Int) {
  length = Int(@lengths[symbol])
  (u64(@codes[symbol]) | (u64(number - range.base) << length), length + range.extra_bits)
}

// Returns the lengths of a complete Huffman code for symbols that occur this often.
fn code_lengths(counts: [Int], longest: Int) -> List<u8> {
  var weights = copy counts

  // A code needs two symbols to be complete.
  if weights.count(weight => weight > 0) < 2 {
    for edit weight in weights[..2] { weight += 1 }
  }

  loop {
    depths = tree_depths(weights)
    if depths.all(depth => depth <= longest) { return depths }

    // Weights that are more alike make a shallower tree.
    for edit weight in weights { weight = weight.ceil_div(2) }
  }
}

// Trees are made in the order of their weights, so the lightest is always at the front of the
// leaves or of the trees.
fn tree_depths(weights: [Int]) -> List<u8> {
  var symbols = List.filled_by(weights.size, symbol => symbol).filter(symbol => weights[symbol] > 0)
  symbols.sort_by(symbol => weights[symbol])
  var nodes = symbols.map(symbol => weights[symbol]), parents = List.filled(2 * symbols.size - 1, 0)
  var leaf = 0, tree = symbols.size
  while nodes.size < parents.size {
    var weight = 0
    for _ in 0..2 {
      is_leaf = leaf < symbols.size and (tree == nodes.size or nodes[leaf] <= nodes[tree])
      edit lightest = if is_leaf { leaf } else { tree }
      weight += nodes[lightest]
      parents[lightest] = nodes.size
      lightest += 1
    }

    nodes.push(weight)
  }

  var node_depths = List.filled(nodes.size, u8(0)), depths = List.filled(weights.size, u8(0))
  for node in reverse 0..nodes.size - 1 { node_depths[node] = node_depths[parents[node]] + 1 }
  for node, symbol in symbols { depths[symbol] = node_depths[node] }
  depths
}
