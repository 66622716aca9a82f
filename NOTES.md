# Notes

## Open questions
None.

## Rules that must always hold
1. No two grains overlap, even across the seam.
2. No grain floats: each rests against the collar, or against a grain that was cemented before it and is still in the case.
3. The larva works at the deepest notch, and the best fit among those it tried there wins.
4. Every cemented grain comes from the mix of a stretch at or straight above its notch, and its center is no higher than that stretch's top. No stretch is passed over while its handful has a fit, and a notch is only closed when its last stretch has failed.
5. No grain of any mix is lost or used twice: each ends up either in the case or in the heap.
6. Every grain is convex, and has one of the sizes and one of the minerals that were chosen for its mix. It's never cut or recolored.
7. Without `--grains`, no mix runs out.
8. The same options, design and seed give the same picture. A design with one mix gives the same picture as those `--sizes` and `--minerals`.
9. With `--handle`, every grain in the case is wholly outside the strip, is exactly where it would be without `--handle`, and looks the same.
10. No run changes its own design file, unless the user sends its messages there. A refused run creates or changes no file.
11. Unless something ran out, the summary names just those mixes of the chart that have no grain in the case. Without `--design`, it names no mix.

## Other rules
### The larva
- The collar, which SPEC.md calls the starting rim, is 48 straight pieces, 1.6 mm deep. It's drawn below the tail, so a wrap is that much taller than `--length`.
- The rim is measured along evenly spaced lines, six to the smallest size of any mix in use, at the mouth. A notch is as high as the highest of three in a row, so a crack that's narrower than about half the smallest size isn't one. Its bottom, where its stretches start, is the rim on the middle line.
- A grain's center is its center of mass. It's seated with its center as near the bottom of the notch as it can get, though not below it, nor more than half its width to either side.
- The gap around a grain is measured straight out from the middle of each third of each edge, and weighted by the edge's length. A gap counts for at most 0.3 times the square root of the grain's area.
- The angles are spread evenly around a whole turn. If two fits score the same, the one that was tried first wins.
- A notch is closed for good, without a search of the rest of the heap. The rim is closed with it for an eighth of the narrowest tried grain's width to either side, except where the chart has other stretches than over the notch.

### The heap
- The larva takes each mix's handfuls in order, and starts over when it gets to the end, so a rejected grain may be tried again. A handful that fails has had its turn too. With a very large `--grains`, some of the rejects were never picked up.
- Small grains tend to win, so the rejects are mostly large. A case grows coarser toward its mouth, unless its grains are being replaced.
- A mix whose grains are replaced starts with no more of them than there are squares of its largest size in an equal share of the tube, though with at least one. The heap stays that small even though a thin stripe may fade.
- The rejects are drawn at the same scale as the case, and don't overlap either. Those that were picked off for the handle go on last, in the order that they were cemented, and the page is laid out around them all.

### The command
- Nothing limits the work that the options may ask for.
- On a cone, the handle's strip is measured square to the seam, from the tail's curve to the mouth's. A grain that only touches the strip isn't inside it.
- In a design file, a line of nothing but spaces is blank, and there may be several before the chart. A blank line inside the chart is a row of the wrong length. A mix's three parts may have any number of spaces or tabs around them.
- A terminal or a pipe may be both the design and the output.
