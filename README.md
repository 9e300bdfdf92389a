# Wallpapers for Every Screen

This command reshapes one PNG wallpaper for many screens without squashing its subject. It's for an
artist who paints a picture once, and needs it for desktops, laptops and phones. It works by removing
or duplicating *seams*, which are connected paths of pixels through the least detailed areas. It
reads and writes no format but PNG.

## Try it
You need the Stet toolchain. Run these two commands from the top of the project:

    stet build -o tmp/wallpapers
    tmp/wallpapers example/art.png desktop=3440x1440 phone=1080x1920 1920x1080 --scale --protect example/mask.png --out tmp/sizes

The picture is a 3840x2160 moon over the sea, and the mask is painted over the moon. The command
writes desktop.png, phone.png and 1920x1080.png in the folder tmp/sizes, and the moon is round in all
three. As it saves each one, it says which scaled copy of the picture it was carved from:

    desktop=3440x1440 from 3440x1935
    phone=1080x1920 from 3413x1920
    1920x1080 from 1920x1080

## Using it
Give it a picture, one or more sizes, and a folder to write them in with `--out`. They're saved in the
order given.

- **A size** such as `1920x1080` is saved as 1920x1080.png. With a name, as in `phone=1080x1920`, it's
  saved as phone.png.
- **`--protect MASK`** keeps your subject whole. The mask is a PNG of the same size as the picture,
  painted over what must be kept, and black or transparent elsewhere. It's optional.
- **`--scale`**, or `-s`, carves each size from a scaled copy of the picture, so that less of it is cut
  away. Without it, only seams change the picture, so a small size loses most of the background.
- **`--threads N`** limits the number of threads, which never changes a file.

If a size has no room for what you protected, the command says so, and still writes the other sizes.
The moon is too wide for this strip:

    tmp/wallpapers example/art.png strip=500x1920 --protect example/mask.png --out tmp/sizes

So the command answers:

    wallpapers: protection prevents strip=500x1920: at 639x2160, every top-to-bottom seam crosses a protected pixel

It exits with 0 if every size was written, 1 if protection prevented one, 2 for a bad argument or
input, and 3 if a file couldn't be written.

## How long it takes
These times and peaks of memory were all measured in one sitting, on four cores. The pictures are noise
from edge to edge (`grainy` in test/pictures.py). The phone is 1080x1920. The dozen screens are that
phone, 1170x2532, 1440x3200, 1920x1080, 1920x1200, 2048x1536, 2560x1440, 2560x1600, 2736x1824,
3000x2000, 3440x1440 and 5120x1440.

| Job | Without `--scale` | With `--scale` |
|-|-|-|
| The phone from 3840x2160 | 1.2 s, 90 MB | 0.8 s, 110 MB |
| The dozen screens from 3840x2160 | 2.1 s, 380 MB | 4.3 s, 320 MB |
| The phone from 7680x4320 | 5.9 s, 270 MB | 0.9 s, 250 MB |
| The dozen screens from 7680x4320 | 8.4 s, 670 MB | 6.2 s, 420 MB |
| The same, with one protected subject that's 3,600 wide | not timed | 4.3 s, 370 MB |
| The same, with five subjects in a row, each 1,000 wide | not timed | 21 s, 650 MB |

With `--scale`, sizes share less work. The last job is slow because each subject fits a phone by
itself, so only carving shows that a scaled copy is too large.

## What's proved, and what's tested
Stet proves a claim for every input, while a test only tries some. Most of the proofs are about the
*carver*, which takes top-to-bottom seams from a picture in memory. It finds every seam that the
command uses. With `--scale`, its picture is the scaled copy.

### Proved
**The carver keeps your subject,** for every picture and mask, and after any number of seams.
- It starts with the pixels and the mask that it's given.
- Each seam is connected from top to bottom, and has no protected pixel.
- It removes that seam's pixels and no others, and the rest keep their colors, their protection and
  their order. Protected pixels that were side by side, or one above the other, still are.
- It finds no seam only if every one crosses a protected pixel.

**Each seam is the cheapest that's allowed,** and a tie goes by the rule under "Which seams it takes".
So a seam doesn't depend on the number of threads, or on how the work is divided among them.

**Your files are safe.**
- A file is only written by an all-or-nothing save. Each save has its own look at its path just
  before, and goes on only if what's there is neither a link nor the file that was opened as the
  picture or the mask. The exit code when it is one of those is only tested.
- A picture is only saved for a size that was asked for, and its file's name can't lead to another
  folder: it's never empty, never begins with a dot, and has no slash or backslash. It's only tested
  that the name is NAME.png or WIDTHxHEIGHT.png, and that it's joined to the output folder's path.
- No file's contents are read but the picture's and the mask's.

**Scaling keeps the picture's proportions and its protection.**
- Every scaled copy that's tried has the same scale on both sides, to within a pixel, and enlarges
  neither.
- A copy has the dimensions that were chosen for it, and each of its pixels that covers part of a
  protected one is protected. That no others are is only tested.
- For a size that has the picture's exact shape, and is no larger, the only copy that's tried has that
  very size. That it's then written with no seam removed or duplicated is only tested.

**A list of sizes that can't be made is refused early.**
- No file is read if two different sizes would get one file, and that check refuses nothing else.
  Otherwise the list of files to write has each one that was asked for, once, with its size. That
  each then gets its picture, in order, is only tested.
- No file is read if a size has more pixels than the limit. Nothing is carved and no folder is made
  if a size would grow past the limit on the way. The two checks refuse no other size. The limit's
  value, which size is named, and the exit code are only tested.

**The step that clears hidden colors** makes each fully transparent pixel black and changes no other,
and averaging for `--scale` makes no hidden color. That every picture goes through that step, so that
hidden colors never change a file, is only tested.

**These fast ways give what the plain ones would.** "How it's fast" explains their terms.
- The trapezoids have each cell exactly once, and fill it from the finished costs above it.
- The region that's recomputed after a seam holds every cost that changed.
- Costs are worked out in 16 bits only where they fit, and are then the same as in 32.
- The fast formula for PNG's filters gives the same bytes as the plain one.

### Where the proofs stop
- They're about calls that return. That the command never panics is only tested.
- They take it from Stet that a parallel loop gives what a plain one would.
- The carver holds a picture in bands of 14 rows. A seam is the cheapest only if each band has a true
  copy of the row above it and the row below, since details are measured from those. It's proved that
  removing a seam keeps the copies true. That they're true after reading, scaling, transposing or
  widening a picture is only tested.

### Checked on every run
If one of these two checks fails, the command panics before it writes the picture.
- Each picture has a color and a bit of the mask for every pixel of its width and height, and those
  are the requested ones.
- It has as many protected pixels as the picture had when it was read, or as its scaled copy had.

The command can write only in the output folder, which Stet's runtime enforces. It has permission to
read anywhere, since an input may be a link to any place.

### Only tested
Most of these are compared with a slow and simple version of the whole job.
- All that surrounds the carver is only tested: reading its pixels out, transposing them to change the
  height, duplicating seams to grow, and sharing seams among sizes. So it's only tested that a subject
  is whole in the finished file, and that a size doesn't depend on the others.
- Tests show that every size is either written or explained, with the right exit code, and that the
  files are the same on 1, 2, 3 and 8 threads.
- They cover reading and writing PNG, which pixels a mask's file protects, and refusing damaged files.
- They show that a linked input is read, that a link at an output's name stops the run, and that a
  crash or a full disk leaves no half-written picture.
- With `--scale`, they cover the nine scales, a scaled pixel's color, which copy is used or explained,
  and the lines that are printed.
- They cover which names are accepted, and that a name's file is the same as that size's without one.
- On pictures of at most 45 pixels each way, they show that a size that's called prevented without
  being carved gets the explanation that carving would give, and that changing the height first is
  skipped only where it wouldn't help.
- They cover how large the files are. Times were only measured by hand, also to see that a size with
  several names is carved once.

## The details
### Which seams it takes
- A pixel's detail is the sum of its differences from its four neighbors, in red, green, blue and
  alpha. A seam's cost is the sum of its pixels' details. It's allowed if none of them is protected.
- The cheapest allowed seam goes first. In a tie, it's the leftmost while the width is even, and the
  rightmost while it's odd, so a plain background is trimmed evenly. Left-to-right seams take the
  top and the bottom in the same way.
- To grow, it duplicates the seams that it would have removed first, up to half of the picture at a
  time.
- The width changes first, and then the height. If protection stops that, it tries the other order.

### How it scales
- Take the size's width over the picture's, and its height over the picture's, but at most 1. Nine
  scales go in equal steps from the larger of the two down to the smaller. Each gives a *try*: the
  picture's sides times that scale, rounded, and at least 1. Halves always round up.
- A try's pixel is the average of what it covers, by area, with no gamma, and is rounded once. Its
  colors are weighted by alpha too, and if its alpha rounds to 0, it's transparent black. It's
  protected if it covers any part of a protected pixel.
- A try is *crowded* if it's wider than the size, and one of its connected protected areas is more
  than three quarters of the size's width. The same goes for its height.
- The uncrowded tries come first, and then the crowded ones, each largest first. The first that
  carving takes to the size is written. If none gets there, the explanation has the largest's numbers.

### Names
A name has 1 to 64 of the small letters a to z, the digits, `-` and `_`, and begins with a letter or a
digit. One size may have several names, and is then carved once and saved under each. Two different
sizes for one file, as in `800x600=640x480 800x600`, refuse the whole run before any file is read.

### Thin strokes and transparency
In a mask, paint a thin slanting stroke at least two pixels thick. Pixels that touch only at a corner
are separate subjects, so a seam can pass between them and squash a thinner stroke upright.

A fully transparent pixel counts as transparent black, and is written so, whatever paint was left
under it. That goes by its alpha after rounding to 8 bits. It can still be protected.

### How large the files are
A screen-sized painting with gray grain, faint or strong, is at most 15% larger than zlib's level 6
makes the same filtered rows. These were measured by test/file_sizes.py and test/gradients.py:

| Picture | Against level 6 |
|-|-|
| A 1920x1080 gradient, with gray grain of up to 1, 3 and 8 levels | 5%, 5% and 8% smaller |
| Three 1280x720 paintings, with anything from one speck in 5,000 pixels to 40 levels | from 13% smaller to 7% larger |
| 32 slanting gradients, with specks, fine grain or tiled grain | from 47% smaller to 4% larger |
| Black, with one speck in 50,000 pixels | 10% larger |

No kind of gray grain is known to miss the promise. Of about 1,000 more pictures that were measured
by hand, also with brushed grain, the worst was 13% larger: a colored diagonal with a speck in 200.

The writer searches each piece of a file twice, for repeats of 3 bytes or more and for only those of
16 or more, and keeps what's smaller. The search for short ones costs time, which shows most with
large sizes that need little carving.

### The largest size
A size may have up to 268,435,456 pixels, which is 16384x16384. If one is too large, the command
stops before it carves anything, makes no folder and writes no size:

    wallpapers: 192000x108000 is too large: making it needs more than 268435456 pixels

It names the first size whose width times its height is over the limit, before it reads any file.
If there's none, it names the first that would pass the limit on the way, whatever the mask protects.
That's one that's wider than the picture, and whose width times the picture's height is over the
limit, or one that's taller, and whose height times the picture's width is. With `--scale`, both
checks still go by the original.

### Your originals, and links
A size is never saved over the picture or the mask. If it would be from the start, the run is
refused. If one of them is moved to a size's place during the run, or the output folder becomes a
link to theirs, that write fails and no more sizes are written. This has two limits:
- The command looks just before each save, so it misses a move that comes while that file is being
  written.
- A copy counts as another file, and can be replaced. A move from another disk makes a copy.

The picture and the mask may be links, or be in linked folders. A link at a size's own file name
stops the run.

## Changing the program
NOTES.md has the rules that must always hold. To check a change, run `stet prove --thorough`, and then
`stet test --thorough --scripts`. The scripts in test/ need Python 3.

| To find | Read |
|-|-|
| The options, the order of the steps, and the claims about files | src/main.stet |
| Opening the inputs, and the rule for saving | src/main/files.stet |
| Decoding and checking the picture and the mask | src/artwork.stet |
| Making each size | src/sizes.stet, then src/tries.stet, src/reshape.stet and src/widths.stet |
| The carver's claims | `Carver.new` and `Carver.take_seam` in src/carver.stet, whose terms are in src/model/picture.stet |
| Why those claims hold | The rest of src/model/, and src/proofs/ |
| Reading and writing PNG | src/png/decode.stet and src/png/encode.stet |
| Compressing | src/png/deflate.stet, which uses src/png/repeats.stet and src/png/codes.stet |
| The slow version that tests compare with | src/plain.tests |
| What else the tests share | src/samples.tests, src/banded.tests, src/png/fixtures.tests and test/command.py |

### How it's fast
Seams land all over the picture, so most of the time goes to fetching memory.
- A picture is cut into bands of 14 rows, each stored column by column, so a seam's part of a band
  is a few vectors that lie together (src/columns.stet, src/band.stet).
- Threads fill each cost table in interlocking trapezoids, and meet once for each band
  (src/tiling.stet has a drawing, and src/strip.stet the code).
- After a seam, only the cells beside it and under a changed cost are recomputed (src/costs.stet).
- The upper and the lower half each have a table and a thread, and meet in the middle once for each
  seam (src/carver.stet). So one size keeps only two cores busy.
- Only one row of costs is stored for each band. The others are worked out in 16 bits, in registers,
  or in 32 where they wouldn't fit (src/window/sweep.stet).
- All the widths share one sequence of seams, and each width's heights start as soon as it's reached
  (src/reshape.stet). A size that a single subject can't fit in isn't carved (src/shortcuts.stet).
- With `--scale`, tries are put in order from their masks alone, and one whose subject can't reach
  the size is passed over. Sizes that are on the same try share its seams (src/tries.stet).
- A PNG's filters are undone for 16 rows at once (src/png/unfilter.stet), and a grainy one is
  inflated on several threads (src/png/scouts.stet).
