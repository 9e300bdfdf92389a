// Decompresses a zlib stream whose size is known, a piece at a time.
import ./blocks { Corrupt, Reader, slack }
import ./scouts { Scouts }
import ./zlib { farthest_match }

// At best, two bits stand for 258 bytes.
const best_ratio = 1032

pub type Inflater {
  stream: [u8],
  reader: Reader,
  scouts: Scouts,
  unread: Size,  // How many bytes are still to be returned.
  history: Size,

  // The latest bytes. The last `ahead` of them haven't been returned yet.
  tail: List<u8> = [],
  ahead: Size = 0,
}

// Each piece will come after the `history` bytes before it, as far as there are any.
pub fn Inflater.new(stream: [u8], size: Size, history: Size, plan: scouts.Plan) -> Inflater {
  require history >= farthest_match

  // This comes first, so that a small file can't ask for much memory.
  if size / best_ratio > stream.size { fail Corrupt {} }

  header = stream.be16(0) else fail Corrupt {}
  is_deflate = (header & 0x0f00) == 0x0800 and header >> 12 <= 7
  needs_dictionary = (header & 0x20) != 0
  if not is_deflate or needs_dictionary or header % 31 != 0 { fail Corrupt {} }
  Inflater {
    stream,
    reader: Reader.new(stream, 16),
    scouts: Scouts.new(stream, plan),
    unread: size,
    history,
  }
}

// Puts the next `count` bytes in the buffer, after its first `history` bytes.
pub fn Inflater.read(edit self, count: Size, edit buffer: [u8]) {
  require count <= @unread, buffer.size >= @history + count + slack

  known = @tail.size - @ahead
  edit out = buffer[@history - known..]
  out[..@tail.size].copy_from(@tail)
  filled = @decode(edit out, @tail.size, known + count)
  if filled < known + count or filled - known > @unread { fail Corrupt {} }
  @unread -= count
  @ahead = filled - known - count
  @tail.clear()
  @tail.extend(out[max(known + count - @history, 0)..filled])
}

// Fails unless the stream ends after the bytes that were read, and has their checksum.
pub fn Inflater.finish(edit self, checksum: u32) {
  require @unread == 0

  var spare = [u8(0); slack + 1]
  if @decode(edit spare, 0, 1) > 0 or @stream.be32(@reader.position().ceil_div(8)) != checksum {
    fail Corrupt {}
  }
}

// Fails unless the stream holds exactly `size` bytes, and they match its checksum.
pub fn inflate(stream: [u8], size: Size, plan: scouts.Plan = scouts.no_scouts) -> List<u8> {
  claim if succeeds { result.size == size }

  var inflater = Inflater.new(stream, size, farthest_match, plan)
  var out = List.filled(farthest_match + size + slack, u8(0))
  inflater.read(size, edit out)
  out.remove_range(0, farthest_match)
  out.truncate(size)
  inflater.finish(zlib.adler32(1, out))
  out
}

// Writes from `start` until it reaches `end`, or has no more. Returns how much of `out` is filled.
fn Inflater.decode(edit self, edit out: [u8], start: Size, end: Size) -> Int {
  var at = start
  while at < end {
    if @scouts.has_bytes() {
      at += @scouts.take_bytes(edit out[at..end])
    } else if not @reader.is_between_blocks() {
      at = @reader.decode(edit out, at, end, byte => byte)
    } else if @reader.is_last_block {
      break
    } else if @scouts.go_on_from(@reader.position(), out[..at]) is some(position) {
      @reader.jump_to(position)
    } else {
      @reader.start_block()
    }
  }

  at
}
