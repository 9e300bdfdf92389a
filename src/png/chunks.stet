// The container of a PNG file: a signature, and then chunks that each have a checksum.
import crc

pub table Problem | message: Str {
  not_png         | "it isn't a PNG file"
  cut_short       | "it's cut short"
  damaged         | "it's damaged"
  color_malformed | "it's damaged: its color data is malformed"
  color_misplaced | "it's damaged: its color data is out of order"
  color_repeated  | "it's damaged: its color data is given twice, with different contents"
  unsupported     | "it uses a PNG extension that isn't supported"
  too_large       | "it's more than 500000 pixels wide or high"
}

pub const signature: [u8; 8] = [0x89, 'P', 'N', 'G', '\r', '\n', 0x1a, '\n']

pub data Chunk { kind: [u8], body: [u8] }

// A reader may skip a chunk that it doesn't know only if its kind starts in lower case.
pub fn Chunk.is_critical(self) -> Bool { @kind.first() is not some('a'..='z') }

// Returns the chunks that come before IEND.
pub fn split(file: [u8]) -> List<Chunk> {
  var rest = file.strip_prefix(signature) else fail Problem.not_png
  var all = List<Chunk>()
  loop {
    size = Int(rest.be32(0) else fail Problem.cut_short)
    checksum = rest.be32(size + 8) else fail Problem.cut_short
    if checksum != crc.crc32(0, rest[4..size + 8]) { fail Problem.damaged }
    chunk = Chunk { kind: rest[4..8], body: rest[8..size + 8] }
    if chunk.kind == "IEND".bytes { return all }
    all.push(chunk)
    rest = rest[size + 12..]
  }
}

// Joins the bodies of all the chunks of one kind, in the memory of a file that `split` accepts.
pub fn gather(take file: List<u8>, kind: [u8]) -> List<u8> {
  var at = signature.size, filled = 0
  while file[at + 4..at + 8] != "IEND".bytes {
    size = Int(file.load_be32(at))
    if file[at + 4..at + 8] == kind {
      file.copy_items(at + 8, filled, size)
      filled += size
    }

    at += size + 12
  }

  file.truncate(filled)
  file
}

pub fn put(edit file: List<u8>, kind: [u8], body: [u8]) {
  require kind.size == 4, body.size < 1 << 32

  file.put_be32(u32(body.size))
  file.extend(kind)
  file.extend(body)
  file.put_be32(crc.crc32(crc.crc32(0, kind), body))
}
