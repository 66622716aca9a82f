# Notes

## Open questions
None.

## Rules that must always hold
1. No two grains overlap, even across the seam where the pattern wraps around.
2. No grain floats: each rests against the starting rim or a grain that was cemented before it, and that's still in the case.
3. The larva works at the deepest notch, and the best fit among those it tried there wins.
4. No grain of any mix is lost or used twice: each ends up either in the case or in the heap.
5. Every grain is convex, and has one of the sizes and one of the minerals that I chose for its mix. It's never cut or recolored.
6. The same options, design and seed give the same picture. A design with one mix gives the same picture as those `--sizes` and `--minerals`.
7. Every cemented grain comes from the mix of a stretch at or straight above its notch, and its center is no higher than that stretch's top.
8. No stretch is passed over while its handful has a fit, and a notch is only closed when its last stretch has failed.
9. Without `--grains`, no mix runs out.
10. No part of any grain in the case lies inside the handle's strip.
11. Every grain in the case is exactly where it would be without `--handle`, and looks the same.
12. No run changes its own design file, and a refused run creates or changes no file.
13. Unless something ran out, the summary names just those mixes of the chart that have no grain in the case.

## Other rules
- A mouth as wide as the tail is allowed, and nothing limits the work that the options may ask for.
- The gap around a grain is measured straight out from the middle of each third of each edge, and weighted by the edge's length. A gap counts for at most 0.3 times the square root of the grain's area.
- A grain is seated with its center as near the bottom of the notch as it can get, though not below it, nor more than half its width to either side.
- A grain's longest measure is between 80% and 100% of its size.
- The larva takes each mix's handfuls in order, and starts over when it gets to the end, so a rejected grain may be tried again. A handful that fails has had its turn too. With a very large `--grains`, some of the rejects were never picked up.
- Small grains tend to win, so the rejects are mostly large. A case grows coarser toward its mouth, unless its grains are being replaced.
- With several mixes and no `--grains`, each mix starts with three handfuls, and each grain that's cemented is replaced by a new one of its mix. A mix starts with fewer, though at least one, if that many squares of its largest size would cover more than an equal share of the tube. The heap stays that small even though a thin stripe may fade.
- No grain sticks out past the mouth. A fit that would is left out. If one handful for each stretch has no fit, that notch is closed for good, without a search of the rest of the heap.
- The rim is closed with a notch for an eighth of the narrowest tried grain's width to either side, except where the chart has other stretches than over the notch.
- The rim is measured along evenly spaced lines, six to the smallest size of any mix in use, at the mouth. A notch is as high as the highest of three in a row, so a crack that's narrower than about half the smallest size isn't one. Its bottom, where its stretches start, is the rim on the middle line.
- A grain's center is its center of mass.
- The angles are spread evenly around a whole turn.
- If two fits score the same, the one that was tried first wins.
- If the heap runs out, or the larva needs a handful from an empty mix, the unfinished case is still drawn, the summary says so, and the exit code is 0.
- In a design file, a line of nothing but spaces is blank, and there may be several before the chart. A blank line inside the chart is a row of the wrong length. A mix's three parts may have any number of spaces or tabs around them.
- The starting rim is a silk collar of 48 straight pieces, 1.6 mm deep. It's drawn below the tail, so a wrap is that much taller than `--length`.
- The rejects are drawn at the same scale as the case, and don't overlap either.
- `--handle` is from 0 to half of `--tail`, rounded down. Half of the strip lies along each edge of the case, measured square to that edge. On a cone it runs all the way from the tail's curve to the mouth's.
- Once the case is built, each grain with any part inside the strip is picked off, with its silk. So is each grain that then breaks rule 2, even if it touches a later grain, and no other. Touching the strip's border isn't being inside it.
- Picked-off grains count as rejects, and go on the heap after the others, in the order that they were cemented. They don't change whether a mix ran out. A poster's page is laid out around that larger heap.
- Printing the picture into the design's own file, as with `>> design.txt`, is refused like an `--out` that names it. A terminal or a pipe may be both the design and the output.
- Without `--design` there's no chart, so the summary names no mix, even if the case is empty.
