# Wallpapers for Every Screen

Reshapes a PNG wallpaper for other screens without squashing its subject. It removes or duplicates
*seams*, which are connected paths of pixels through the least detailed areas.

    stet build -o tmp/wallpapers
    tmp/wallpapers art.png 1920x1080 3440x1440 1080x1920 --protect mask.png --out sizes

That writes sizes/1920x1080.png and the other two. The mask is optional. It's a PNG of the same size
as the picture, painted over what must be kept, and black or transparent elsewhere. `--threads N`
limits the threads. If protection prevents a size, the command says so and writes the others:

    wallpapers: protection prevents 500x1920: at 800x2160, every top-to-bottom seam crosses a protected pixel

It exits with 0 if every size was written, 1 if protection prevented one, 2 for a bad argument or
input, and 3 if a file couldn't be written.

On four cores, a dozen sizes of a 3840x2160 picture take 6 to 9 seconds and 750 MB. From 7680x4320
they take about 35 seconds and 1.5 GB.

## Which seams it takes
- A pixel's detail is the sum of its differences from its four neighbors, in red, green, blue and
  alpha. A seam's cost is the sum of its pixels' details. It's allowed if none of them is protected.
- The cheapest allowed seam goes first. In a tie, it's the leftmost while the width is even, and the
  rightmost while it's odd, so a plain background is trimmed evenly. Left-to-right seams take the
  top and the bottom in the same way.
- To grow, it duplicates the seams that it would have removed first, up to half of the picture at a
  time.
- The width changes first, and then the height. If protection stops that, it tries the other order.

## How it's fast
- Threads fill the cost table in interlocking trapezoids, and meet once for each band of 32 rows
  (src/tiling.stet has a drawing).
- After a seam, only the cells beside it and under a changed cost are recomputed (src/strip.stet).
  That's often so few that one thread does it.
- Pixels don't move until a picture is written (src/survivors.stet), and costs move only in the
  strips that the seam crossed (src/costs.stet).
- All the widths share one sequence of seams, and their heights are made side by side
  (src/reshape.stet).

## What's proved, and what's tested
**Proved** for every input, each of one small step:
- A cell's cost is its detail plus the lowest of the three costs that it's given, capped at the cost
  that means "blocked". A cell that's off limits is always blocked. The dearest seam of the tallest
  picture stays under that cap.
- From a row of costs, the one that's chosen is the lowest, and a tie goes to the side that's asked
  for. Nothing is chosen only if all are blocked.

**Checked on every run:** no seam took a pixel that the mask protects, and each picture has the
requested dimensions. The command would stop with a panic and not write that picture. It can read
only the picture, the mask and the output folder, and write only in that folder.

**Only tested:**
- That those steps add up to the cheapest allowed seam. The table is compared with a plain version
  after every seam, and small pictures with a search of all their seams.
- That a protected subject comes through whole, and a size doesn't depend on the others.
- That the files are the same on 1, 2, 3 and 8 threads.
- Reading and writing PNG, and refusing damaged files.
- That the inputs aren't overwritten, and a crash or a full disk leaves no half-written picture.
