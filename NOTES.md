# Notes

## Open questions
None.

## Rules that must always hold
1. A pixel that I protected is never removed, and my protected subject is never stretched or bent.
   `--scale` keeps it whole and in proportion: both sides get the same scale, to within a pixel, and
   every scaled pixel that covers part of a protected one reaches the finished picture unchanged.
2. Each seam that's removed is the cheapest one that avoids protected pixels.
3. A size's file is the same, byte for byte, at any thread count, whichever other sizes I ask for with
   it, under any name or none, and whatever colors my picture's fully transparent pixels have.
4. Every size that I ask for is written with exactly those dimensions, or I'm told that protection
   prevents it, unless the whole run is refused. One size that's prevented doesn't cost me the others.
5. With `--scale`, a size that has the picture's exact shape, and is no larger, is never prevented
   and has no seam removed or duplicated.
6. My original and my mask are never overwritten, even if I move them while the sizes are being
   carved. No name puts a file anywhere but directly in my output folder, and no picture is left half
   written.
7. A damaged file is refused with a reason, and never becomes a wrong picture.
8. A size that's too large is refused before any carving, and my output folder is left as it was.

With `--scale`, the rules about seams and protected pixels, here and below, are about the scaled copy
that's used. Rule 3 holds with it or without.

## Other rules
- Crowding is measured on the scaled mask, where areas that lay close together may have become one.
- Protected pixels aren't duplicated either, so protection can also prevent a larger size.
- Each connected area of the mask keeps its shape, but separate areas may move against each other.
- Protection is blamed once the cheapest seams run out in both orders. The command doesn't search for
  dearer ones that would have left more room, so with a dense scatter of single pixels it can refuse
  a size that other seams would reach.
- Any mask pixel that's neither pure black nor fully transparent protects, even by one part in
  65,535, so a mask that's painted in black on white protects the background. A mask that protects
  nothing is refused, since it's probably a mistake.
- An option with a value is refused if it's given twice, so there's at most one mask. A second
  `--scale` changes nothing.
- A side is from 1 to 500,000 pixels, so that a seam's cost fits in 31 bits. Time grows with the
  square of a very long side, so 500000x1 takes over a minute to reach 1x1.
- The picture's own area has no limit but memory, and running out of that gives exit code 102. But a
  picture that's over the limit for a size can't be written at its own size.
- The output folder is made if it's missing, and a picture that's already there is replaced. An
  older picture in the file of a size that's now prevented is left alone.
- All sizes are made before any is saved, so a Ctrl-C or a lack of memory before that costs them all.
  Without `--scale`, memory grows with the number of different widths.
- A link at an output's name is neither written through nor replaced. If it leads to an input or out
  of the folder, the whole run is refused. Otherwise it's a failed write, once its turn comes. A link
  to a missing file counts as leading out only if it begins with `../`.
- A size that's listed twice for one file is written once, and its line has the first spelling. That
  includes `800x600 800x600=800x600`. After a failed write, no more sizes are written.
- An argument that has one dash in front, and `=` and a size at the end, such as `-phone=1080x1920`,
  is a bad name. A mask or a folder that's really called that needs a space after `-p` or `-o`. With
  two dashes, it's an option.
- A size that's too large is reported without its name.
- If `--scale`'s lines can't be printed, as after `| head -1` or on a full disk, the sizes are all
  still written, and the exit code is about them alone. Each lost line is reported on standard error,
  unless the reader had stopped reading.
- A run that's killed while it saves may leave a hidden temporary file in the output folder.
- Output has 8 bits for each channel, and is RGB, or RGBA if a pixel isn't opaque. A 16-bit picture
  is rounded, and an animated PNG gives its still picture.
- Small files come before speed, and there's no option for that. A dozen screens from 4K may take up
  to 3.75 times as long as they would with only repeats of 16 bytes or more. A picture without grain
  is at most 2% larger than those alone would make it.
- The color profile and gamma are carried over, apart from a gray picture's ICC profile. Other
  metadata is dropped, such as copyright text and EXIF's orientation.
- A picture or a mask counts as damaged if its palette, transparency or color space is out of PNG's
  order, or is given twice with different contents. So does one whose gAMA, cHRM, sRGB or cICP hasn't
  the length that PNG prescribes, or whose profile lacks a name of 1 to 79 bytes, or data after its
  compression method. The reason then has the word "color". What's inside them isn't checked.
