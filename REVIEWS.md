# Reviews

## 2027-01-08, a second look, of 79bb72d
One bug, in the size of the files. It loses no data and gives no wrong picture. The code is the same
as in the review below, so that review's two bugs are still open.

### Bug
**A diagonal gradient with faint gray grain comes out up to 53% over zlib's level 6.**

With the helpers in test/file_sizes.py:

    sky = painted(1920, 1080, lambda x, y: (40 + (x + y) // 20,) * 3)
    expect_near_level_6("sky", rewritten(with_gray_grain(sky, specks(5000))))

- *Right answer:* at most 32,779 bytes. Level 6 makes 28,504 of the same filtered rows, and README.md
  promises at most 15% more for a screen-sized painting with gray grain, "faint or strong". One speck
  in 5,000 is a strength that README.md names.
- *What it did:* 43,570 bytes, which is 53% more. The pixels are right.
- It breaks the same promise as bug 2 below, but this grain doesn't repeat, and the miss isn't narrow.
  Five of six slanting gradients missed it. Here are three, where s is x + y and divisions are rounded
  down:

| Color | Size | A speck in 5,000 | In 1,000 | In 200 | In 40 |
|-|-|-|-|-|-|
| Gray, 40 + s/20 | 1920x1080 | +53% | +28% | +12% | +9% |
| (10 + s/40, 30 + s/40, 90 + s/40) | 3840x2160 | +38% | +19% | +8% | +10% |
| (20 + s/60, 30 + s/45, 200 - s/35) | 3840x2160 | +29% | +29% | +25% | +6% |

The largest loss was 165 KB in one file. With no grain at all, these three are 29% to 67% over, but
nothing is promised about that. Black with a brushed grain, in streaks 8 pixels long, was 17% over.

### Gaps for the owner to decide
README.md or NOTES.md names the first three.
- **An original that's moved into the output folder during a run can be overwritten.** I started
  `art.png art=1080x1920 5000x5000 --out sizes` on an 8K picture, and moved art.png into sizes a second
  later. The phone size replaced it, with exit code 0. The same happens if the folder is swapped for a
  link to the original's. Rule 5 makes no exception for this.
- **Colors that are hidden under full transparency can cost the subject.** A plain red subject, 40 wide,
  stood on a transparent background with random colors left in it. From 100x40 to 64x40 with no mask,
  it was cut to 4, and the empty space was kept. With black under the transparency it stayed whole,
  though the two pictures look the same.
- **A gray picture loses its ICC profile without a word,** so one with an unusual tone curve would be
  shown lighter or darker.
- **Without `--scale`, memory grows with the number of different widths.** 50 widths took 1.1 GB from
  4K and 2.5 GB from 8K. From 4K, 200 strips under 300 pixels high took 5.5 GB, or 6.1 GB on one thread.
  With `--scale` those took 0.2 GB. Nothing is saved until all are made, so running out costs them all.
- **A malformed profile or gamma is copied into the output** if its chunk's checksum is right, as with an
  empty gAMA or an iCCP of four letters. The exit code is 0, and the pixels are unaffected.

### What I tried, and found right
- Carving and growing with sides of 70,000 to 500,000, also with the most detail that a pixel can have.
  The pixels agreed with a separate model.
- 500 files of 6 to 14 MB of pixels, nearly all inflated on several threads, with every zlib strategy,
  small windows, flushes, and pixels that are themselves a deflate stream. Of 2,000 damaged copies,
  all were refused but one, which gave the same picture.
- 1,500 random lists of sizes, together and one at a time. The bytes, lines and exit codes agreed, and
  a picture that had lost its last translucent pixel was written as RGB.
- About 80 odd command lines and paths, 20,000 names at once, a folder or a pipe at an output's name,
  signals, the picture emptied or the folder removed during a run, and exit code 102 under a memory limit.
- A dozen screens from 15 kinds of 4K picture and with eight masks, with `--scale` and without. The
  slowest took 11 seconds. More threads than cores, and a busy machine, caused no stall.

## 2027-01-08, of d259fdf
Two bugs, and neither loses data or gives a wrong picture.

### Bugs
**1. A picture or a mask that's reached through a link is refused if the link is in the output folder.**

    mkdir paintings theme        # and put any PNG at paintings/dusk.png
    cd theme
    ln -s ../paintings/dusk.png art.png
    wallpapers art.png 30x30 --out .

- *Right answer:* 30x30.png, and exit code 0. The picture is readable, and nothing would overwrite
  it. README.md says that the command can read the picture, and NOTES.md stops a run only for a link
  at an *output's* name. The same command works with `--out sizes`, and with ../paintings/dusk.png.
- *What it did:* it wrote nothing, exited with 2 and said `wallpapers: "art.png": access is denied`,
  after a paragraph that tells the artist to edit package.stet.
- The same happens for a linked mask, and for src/dusk.png where src is a link to ../paintings.

**2. A painting whose gray grain is a tiled texture can be more than 15% over zlib's level 6.**

A 1920x1080 picture has the color (20 + s/15 + g, 30 + s/19 + g, 200 - s/23 + g), where s is x + y
and the divisions are rounded down. The grain g is `T[y % 64][x % 64]`, from this Python:

    R = random.Random(1)
    T = [[R.randint(-5, 5) for x in range(64)] for y in range(64)]

Write it at its own size, and compare as test/file_sizes.py does.

- *Right answer:* at most 1,173,578 bytes. Level 6 makes 1,020,503 of the same filtered rows, and
  README.md promises at most 15% more for any screen-sized painting with gray grain.
- *What it did:* 1,197,334 bytes, which is 17% more.
- It's a narrow miss. Tiles of 64 or 128 pixels on two gradients were 15% to 17% over in nine
  pictures. Grain that doesn't repeat was never over 15%.

### Gaps for the owner to decide
README.md or NOTES.md names each of these, and each did as it says.
- **A prevented name keeps an older picture, which may have another size.** After `phone=50x40`, a
  prevented `phone=20x40` exits with 1, and phone.png is still 50x40. Before names, a leftover file
  at least had the size that it was called. A theme could ship the wrong one.
- **A mask that's painted in black on white protects the background.** From 100x40 to 64x40, a subject
  40 wide was cut to 4, with exit code 0 and no warning.
- **EXIF orientation and copyright text are dropped without a word.** A picture that relies on its
  orientation tag would come out on its side.
- **A very long side is slow, though it's within the limit.** From 3840x2160, `124275x1` took 97
  seconds and 4.8 GB, and `16384x16384` 46 seconds and 3.6 GB. Nothing is printed or saved meanwhile.

The owner has settled these three before, and they still hold:
- A protected diagonal that's one pixel thick and 40 wide was squashed to 20, with exit code 0.
- With one 6x4 mask of five pixels, `3x4` was written for one picture and prevented for another.
- With `a=4x4 lock=9x9 b=4x4` and a link at lock.png, a.png is saved and b.png isn't.

### What I tried, and found right
- About 18,000 random runs against a separate model, written in Go from README.md. The pixels, the
  printed lines and the exit codes all agreed. They had every PNG color type and depth, interlacing,
  many ties, four kinds of mask, growing, names, `--scale` and 1 to 8 threads. Pictures were carved
  with sides up to 4,300, and rewritten at their own size with sides up to 120,000.
- About 12,000 files with damaged streams, odd chunks or a missing end. None caused a panic. The one
  changed stream that gave another picture had a matching checksum, and zlib accepts it too.
- The ticket's three cases, bad names, paths that aren't UTF-8, pipes as inputs, and attempts to
  overwrite an input by a name, a link or `..`.
- A write that fails halfway, full or closed output streams, and eight runs into one folder at once.
- A dozen screens from eight kinds of 4K and 8K picture, and with four masks. The slowest were an 8K
  checkerboard of single pixels (34 seconds), and five subjects in a row with `--scale` (20).
