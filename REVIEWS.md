# Reviews

## 2027-01-08, of d259fdf
Two bugs, and neither loses data or gives a wrong picture.

### Bugs
**1. A picture or a mask that's reached through a link is refused if the link is in the output folder.**

    mkdir paintings theme        # and put any PNG at paintings/dusk.png
    cd theme
    ln -s ../paintings/dusk.png art.png
    wallpapers art.png 30x30 --out .

- *Right answer:* 30x30.png, and exit code 0. The picture is readable, and nothing would overwrite
  it. README.md says that the command can read the picture, and NOTES.md stops a run only for a link
  at an *output's* name. The same command works with `--out sizes`, and with ../paintings/dusk.png.
- *What it did:* it wrote nothing, exited with 2 and said `wallpapers: "art.png": access is denied`,
  after a paragraph that tells the artist to edit package.stet.
- The same happens for a linked mask, and for src/dusk.png where src is a link to ../paintings.

**2. A painting whose gray grain is a tiled texture can be more than 15% over zlib's level 6.**

A 1920x1080 picture has the color (20 + s/15 + g, 30 + s/19 + g, 200 - s/23 + g), where s is x + y
and the divisions are rounded down. The grain g is `T[y % 64][x % 64]`, from this Python:

    R = random.Random(1)
    T = [[R.randint(-5, 5) for x in range(64)] for y in range(64)]

Write it at its own size, and compare as test/file_sizes.py does.

- *Right answer:* at most 1,173,578 bytes. Level 6 makes 1,020,503 of the same filtered rows, and
  README.md promises at most 15% more for any screen-sized painting with gray grain.
- *What it did:* 1,197,334 bytes, which is 17% more.
- It's a narrow miss. Tiles of 64 or 128 pixels on two gradients were 15% to 17% over in nine
  pictures. Grain that doesn't repeat was never over 15%.

### Gaps for the owner to decide
README.md or NOTES.md names each of these, and each did as it says.
- **A prevented name keeps an older picture, which may have another size.** After `phone=50x40`, a
  prevented `phone=20x40` exits with 1, and phone.png is still 50x40. Before names, a leftover file
  at least had the size that it was called. A theme could ship the wrong one.
- **A mask that's painted in black on white protects the background.** From 100x40 to 64x40, a subject
  40 wide was cut to 4, with exit code 0 and no warning.
- **EXIF orientation and copyright text are dropped without a word.** A picture that relies on its
  orientation tag would come out on its side.
- **A very long side is slow, though it's within the limit.** From 3840x2160, `124275x1` took 97
  seconds and 4.8 GB, and `16384x16384` 46 seconds and 3.6 GB. Nothing is printed or saved meanwhile.

The owner has settled these three before, and they still hold:
- A protected diagonal that's one pixel thick and 40 wide was squashed to 20, with exit code 0.
- With one 6x4 mask of five pixels, `3x4` was written for one picture and prevented for another.
- With `a=4x4 lock=9x9 b=4x4` and a link at lock.png, a.png is saved and b.png isn't.

### What I tried, and found right
- About 18,000 random runs against a separate model, written in Go from README.md. The pixels, the
  printed lines and the exit codes all agreed. They had every PNG color type and depth, interlacing,
  many ties, four kinds of mask, growing, names, `--scale` and 1 to 8 threads. Pictures were carved
  with sides up to 4,300, and rewritten at their own size with sides up to 120,000.
- About 12,000 files with damaged streams, odd chunks or a missing end. None caused a panic. The one
  changed stream that gave another picture had a matching checksum, and zlib accepts it too.
- The ticket's three cases, bad names, paths that aren't UTF-8, pipes as inputs, and attempts to
  overwrite an input by a name, a link or `..`.
- A write that fails halfway, full or closed output streams, and eight runs into one folder at once.
- A dozen screens from eight kinds of 4K and 8K picture, and with four masks. The slowest were an 8K
  checkerboard of single pixels (34 seconds), and five subjects in a row with `--scale` (20).
