// Inflates later parts of a stream on several threads, before the bytes ahead of them are known.
//
// A scout looks for something like a block's header near the start of its part, and decodes from
// there. Where a match reaches back before that, it writes a marker for the unknown byte. Its work
// is used only if the block before really ends where it started, so a wrong guess costs only time.
import masks
import cursor/low_bits
import ../columns { load, store }
import ./blocks { Reader, slack }
import ./zlib { farthest_match }

// How many scouts go out at once, how much of the stream each has, and how much it may make of
// that.
pub data Plan { count: Size, part_bytes: Size = 1 << 18, most_items: Size = 1 << 21 }

pub const no_scouts = Plan { count: 0 }

// Scouts make more work in all. A stream that shrank a lot is quick enough without them.
pub fn plan_for(stream_size: Size, inflated_size: Size, threads: Int) -> Plan {
  is_slow = stream_size >= 1 << 21 and inflated_size < 6 * stream_size
  if is_slow and threads > 2 { Plan { count: 12 } } else { no_scouts }
}

// An item below this is a byte. The others count through the 32 KB before a scout's start.
const first_marker = 256

// It has decoded the whole blocks from bit `start` to bit `end`, into `items` from 32,768 to
// `filled`.
type Scout { start: Size = 0, end: Size = 0, items: List<u16> = [], filled: Size = 0 }

pub type Scouts {
  stream: [u8],
  plan: Plan,
  all: List<Scout>,
  scouted_to: Size = 0,

  // The scout whose items are being taken, how far that has got, and what each item stands for.
  current: Size = 0,
  taken: Size = 0,
  left: Size = 0,
  meanings: List<u8> = [],
}

pub fn Scouts.new(stream: [u8], plan: Plan) -> Scouts {
  Scouts { stream, plan, all: List.filled_by(plan.count, _ => Scout {}) }
}

// Given where a block starts and the bytes before it, returns where a scout that started there got
// to, if one did. Its bytes then have to be taken.
pub fn Scouts.go_on_from(edit self, position: Size, before: [u8]) -> Size? {
  if @all.is_empty() or before.size < farthest_match { return none }
  if position >= @scouted_to and may_start_block(@stream, position) { @send_out(position) }
  @current = try @all.find_where(scout => scout.start == position and scout.end > position)
  (@taken, @left) = (farthest_match, @all[@current].filled - farthest_match)
  if @meanings.is_empty() { @meanings = List.filled_by(1 << 16, i => u8.wrap(i)) }
  @meanings[first_marker..][..farthest_match].copy_from(before.last_items(farthest_match))
  @all[@current].end
}

pub fn Scouts.has_bytes(self) -> Bool { @left > 0 }

// Returns how many bytes it put in `out`.
pub fn Scouts.take_bytes(edit self, edit out: [u8]) -> Int {
  count = min(@left, out.size)
  (items, meanings) = (@all[@current].items[@taken..][..count], @meanings[..])
  out[..count].parallel_chunks(1 << 15, (first, edit part) => {
    resolve(items[first..][..part.size], meanings, edit part)
  })

  (@taken, @left) = (@taken + count, @left - count)
  count
}

simd fn resolve(items: [u16], meanings: [u8], edit bytes: [u8]) {
  require items.size == bytes.size, meanings.size == 1 << 16

  whole = items.size.round_down(32)
  for at in 0..whole by 32 {
    block: [u16; 32] = load(items, at)
    var narrow = [u8(0); 32]
    for k in 0..32 { narrow[k] = u8.wrap(block[k]) }
    store(edit bytes, at, narrow)
    if masks.bitmask_x32(k => block[k] >= first_marker) == 0 { continue }
    marked = items[at..at + 32]
    for k, edit byte in bytes[at..at + 32] { byte = meanings[marked[k]] }
  }

  for at in whole..items.size { bytes[at] = meanings[items[at]] }
}

fn Scouts.send_out(edit self, position: Size) {
  (stream, plan) = (@stream, @plan)
  @all.parallel_each((i, edit scout) => {
    from = position + 8 * i * plan.part_bytes
    scout.explore(stream, from, min(from + 8 * plan.part_bytes, 8 * stream.size), plan.most_items)
  })

  @scouted_to = position + 8 * plan.count * plan.part_bytes
}

// Decodes the blocks that start from bit `from` up to bit `to`. It stops before one that it can't
// finish, and before the stream's last.
fn Scout.explore(edit self, stream: [u8], from: Size, to: Size, most_items: Size) {
  (@start, @end) = (0, 0)
  var reader = Reader.new(stream, from)
  start = find_block(stream, from, to, edit reader) else return
  if @items.is_empty() {
    @items = List.filled_by(farthest_match, i => u16(first_marker + i))
  }

  (@start, @end, @filled) = (start, start, farthest_match)
  var at = farthest_match
  loop {
    while not reader.is_between_blocks() {
      if at - farthest_match >= most_items { return }
      end = at + min(most_items, 1 << 16)
      @items.grow_to(end + slack, 0)
      at = reader.decode(edit @items, at, end, byte => u16(byte)) catch _ { return }
    }

    (@end, @filled) = (reader.position(), at)
    if @end >= to { return }
    reader.start_block() catch _ { return }
    if reader.is_last_block { return }
  }
}

// Bytes could be made to look like a header at every turn, so it gives up after this many.
const most_guesses = 1000

// Returns the first place where a block seems to start, and leaves the reader after its header.
simd fn find_block(stream: [u8], from: Size, to: Size, edit reader: Reader) -> Size? {
  var guesses = 0
  for first in from..to by 48 {
    bits = low_bits.peek_at(stream, first)
    var places = ~bits & ~(bits >> 1) & (bits >> 2) & ((u64(1) << 48) - 1)
    while places != 0 {
      position = first + places.trailing_zeros()
      places &= places - 1
      if not may_start_block(stream, position) { continue }
      guesses += 1
      if guesses > most_guesses { return none }
      reader.jump_to(position)
      reader.start_block() catch _ { continue }
      if reader.has_complete_code() { return position }
    }
  }

  none
}

// For three lengths of 3 bits each, how many of the 128 longest codes they use up.
const shares = List<u8>.filled_by(512, lengths => {
  u8([0, 3, 6].sum(shift => (128 >> ((lengths >> shift) & 7)) % 128))
})

// Tests for a block that isn't the last, has codes of its own, and lists them by a complete code.
inline fn may_start_block(stream: [u8], position: Size) -> Bool {
  head = low_bits.peek_at(stream, position)
  count = 4 + Int((head >> 13) & 15)
  lengths = low_bits.peek_at(stream, position + 17) & ((u64(1) << (3 * count)) - 1)
  var used = 0
  for k in 0..7 { used += shares[Int((lengths >> (9 * k)) & 511)] }
  ((head & 7) == 0b100) & (used == 128)
}
