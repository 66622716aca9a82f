# Notes

## Open questions
- The spec doesn't say what "snuggest" measures. Here it's the average gap around a grain, as described below.
- It doesn't say whether a rejected grain is gone for good. Here it goes back on the heap and may be tried again, so the heap of rejects is whatever is left at the end.
- It asks for a widening tube, but most mugs are straight, so a mouth as wide as the tail is allowed too.
- It doesn't say when the larva gives up on a notch. Here one handful that's too large closes it for good, even if the heap has grains that would fit. So `--tail 250 --mouth 250 --length 25 --sizes 4,40 --grains 3000 --handful 1` covers 59% of the tube, where the usual handful covers 82%. Should it try the rest of the heap first?
- It sets no limit on the work, so there's none on the number of grains or on `--angles`. A tube that's 2 m each way takes over 6 minutes with the usual sizes, and a million angles take 250 MB for each grain of the handful. Should such a job be refused, or made faster?

## Rules that must always hold
1. No two grains overlap, even across the seam where the pattern wraps around.
2. No grain floats: each rests against the starting rim or a grain that was cemented before it.
3. The larva works at the deepest notch, and the best fit among those it tried there wins.
4. No grain is lost or used twice: each ends up either in the case or in the heap.
5. Every grain is convex, and has one of the sizes and one of the minerals that I chose.
6. The same options and seed give the same picture.

## Other rules
- The gap around a grain is measured straight out from the middle of each third of each edge, and weighted by the edge's length. A gap counts for at most 0.3 times the square root of the grain's area.
- A grain is seated with its center as near the bottom of the notch as it can get, though not below it, nor more than half its width to either side.
- A grain's longest measure is between 80% and 100% of its size.
- The larva takes handfuls from the heap in order, and starts over when it gets to the end. With a very large `--grains`, some of the rejects were never picked up.
- Small grains tend to win, so a case grows coarser toward its mouth, and the rejects are mostly large.
- No grain sticks out past the mouth. A fit that would is left out, and if the whole handful would, that notch is closed for good, along with the rim for an eighth of the narrowest grain's width to either side.
- The rim is measured along evenly spaced lines, six to the smallest size at the mouth. A notch is as high as the highest of three in a row, so a crack that's narrower than about half the smallest size isn't one.
- The angles are spread evenly around a whole turn.
- If two fits score the same, the one that was tried first wins.
- If the heap runs out, the unfinished case is still drawn, the summary says so, and the exit code is 0.
- The starting rim is a silk collar of 48 straight pieces, 1.6 mm deep. It's drawn below the tail, so a wrap is that much taller than `--length`.
- The rejects are drawn at the same scale as the case, and don't overlap either.
