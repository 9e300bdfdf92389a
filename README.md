# Wallpapers for Every Screen

Reshapes a PNG wallpaper for other screens without squashing its subject. It removes or duplicates
*seams*, which are connected paths of pixels through the least detailed areas.

    stet build -o tmp/wallpapers
    tmp/wallpapers art.png 1920x1080 3440x1440 1080x1920 --protect mask.png --out sizes

That writes sizes/1920x1080.png and the other two. The mask is optional. It's a PNG of the same size
as the picture, painted over what must be kept, and black or transparent elsewhere. `--threads N`
limits the threads. If protection prevents a size, the command says so and writes the others:

    wallpapers: protection prevents 500x1920: at 800x2160, every top-to-bottom seam crosses a protected pixel

It exits with 0 if every size was written, 1 if protection prevented one, 2 for a bad argument or
input, and 3 if a file couldn't be written.

On four cores, a dozen sizes of a 3840x2160 landscape take about 1 second and 380 MB, and one phone
size 0.5 seconds and 85 MB. From 7680x4320 they take about 4 seconds and 680 MB, or 3 seconds and
250 MB.

## Which seams it takes
- A pixel's detail is the sum of its differences from its four neighbors, in red, green, blue and
  alpha. A seam's cost is the sum of its pixels' details. It's allowed if none of them is protected.
- The cheapest allowed seam goes first. In a tie, it's the leftmost while the width is even, and the
  rightmost while it's odd, so a plain background is trimmed evenly. Left-to-right seams take the
  top and the bottom in the same way.
- To grow, it duplicates the seams that it would have removed first, up to half of the picture at a
  time.
- The width changes first, and then the height. If protection stops that, it tries the other order.

## How it's fast
Seams land all over the picture, so most of the time goes to fetching memory.
- A picture is cut into bands of 14 rows, each stored column by column, so a seam's part of a band
  is a few vectors that lie together (src/columns.stet, src/band.stet).
- Threads fill each cost table in interlocking trapezoids, and meet once for each band
  (src/tiling.stet has a drawing, and src/strip.stet the code).
- After a seam, only the cells beside it and under a changed cost are recomputed (src/costs.stet).
- The upper and the lower half each have a table and a thread, and meet in the middle once for each
  seam (src/carver.stet). So one size keeps only two cores busy.
- Only one row of costs is stored for each band. The others are worked out in 16 bits, in registers,
  or in 32 where they wouldn't fit (src/window.stet).
- All the widths share one sequence of seams, and each width's heights start as soon as it's reached
  (src/reshape.stet). A size that a single subject can't fit in isn't carved at all.
- A PNG's filters are undone for 16 rows at once (src/png/unfilter.stet), and a grainy one is
  inflated on several threads (src/png/scouts.stet). Writing looks only for long repeats, which
  leaves gray grain about a quarter larger than a slower search would.

## What's proved, and what's tested
**Proved** for every input, each of one small step:
- In 32 bits, a cell's cost is its detail plus the lowest of the three costs that it's given, capped
  at the cost that means "blocked". A cell that's off limits is always blocked. The dearest seam of
  the tallest picture stays under that cap.
- Given the two rows of costs in the middle, the place where the seam enters the lower half has the
  lowest total, and a tie goes to the side that's asked for. None is chosen only if all are blocked.
- The branchless form of PNG's filters guesses what the plain form does.

**Checked on every run:** each picture has as many protected pixels as the mask, and the requested
dimensions. The command would stop with a panic and not write that picture. It can read only the
picture, the mask and the output folder, and write only in that folder.

**Only tested:**
- The costs in 16 bits, and following them from the middle to the edges. That's how nearly every seam
  is found.
- That those steps add up to the cheapest allowed seam. The tables are compared with a plain version
  after every seam, and small pictures with a search of all their seams.
- That a protected subject comes through whole, and a size doesn't depend on the others.
- That an obstacle that's foreseen is the one that carving would run into.
- That the files are the same on 1, 2, 3 and 8 threads.
- Reading and writing PNG, and refusing damaged files.
- That the inputs aren't overwritten, and a crash or a full disk leaves no half-written picture.
