"""What the scripts share: a PNG reader and writer of their own, and some pictures."""
import random
import struct
import zlib


def write(path, rows):
    """Each row has three bytes for each pixel."""
    header = struct.pack(">IIBBBBB", len(rows[0]) // 3, len(rows), 8, 2, 0, 0, 0)
    stream = zlib.compress(b"".join(b"\0" + row for row in rows), 1)
    with open(path, "wb") as file:
        file.write(b"\x89PNG\r\n\x1a\n")
        for chunk in (b"IHDR" + header, b"IDAT" + stream, b"IEND"):
            file.write(struct.pack(">I", len(chunk) - 4) + chunk + struct.pack(">I", zlib.crc32(chunk)))


def read_lines(path):
    """Returns the width, the height and the filtered bytes, once their checksums and size pass."""
    with open(path, "rb") as file:
        data = file.read()
    at, stream = 8, b""
    while at < len(data):
        end = at + 8 + int.from_bytes(data[at:at + 4], "big")
        assert zlib.crc32(data[at + 4:end]) == int.from_bytes(data[end:end + 4], "big")
        if data[at + 4:at + 8] == b"IDAT":
            stream += data[at + 8:end]
        at = end + 4
    width, height = struct.unpack(">II", data[16:24])
    lines = zlib.decompress(stream)
    assert len(lines) == height * (1 + 3 * width)
    return width, height, lines


def read(path):
    width, _, lines = read_lines(path)
    rows, above = [], bytes(3 + 3 * width)
    for at in range(0, len(lines), 1 + 3 * width):
        kind, row = lines[at], bytearray(3) + lines[at + 1:at + 1 + 3 * width]
        for i in range(3, len(row)):
            a, b, c = row[i - 3], above[i], above[i - 3]
            if kind == 4:
                guess = min((a, b, c), key=lambda near: abs(a + b - c - near))
            else:
                guess = (0, a, b, (a + b) // 2)[kind]
            row[i] = (row[i] + guess) % 256
        rows.append(bytes(row[3:]))
        above = row
    return rows


def grainy(width, height):
    """Smooth valleys run down this picture, so one seam changes costs across many trapezoids."""
    rng = random.Random(1)
    grain = int.from_bytes(bytes((3, 31, 63, 7, 127)[i // 3 // 97 % 5] for i in range(3 * width)), "big")
    return [(rng.getrandbits(24 * width) & grain).to_bytes(3 * width, "big") for _ in range(height)]


def mask(width, height, columns, rows):
    painted = b"".join(b"\xff\xff\xff" if x in columns else b"\0\0\0" for x in range(width))
    return [painted if y in rows else bytes(3 * width) for y in range(height)]
