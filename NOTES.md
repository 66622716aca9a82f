# Notes

## Open questions
- The spec doesn't say what "snuggest" measures. Here it's the average gap around a grain, as README.md describes.
- It doesn't say whether a rejected grain is gone for good. Here it goes back on the heap and may be tried again, so the heap of rejects is whatever is left at the end.
- It asks for a widening tube, but most mugs are straight, so a mouth as wide as the tail is allowed too.

## Rules that must always hold
1. No two grains overlap, even across the seam where the pattern wraps around.
2. No grain floats: each rests against the starting rim or a grain that was cemented before it.
3. The larva works at the deepest notch, and the best fit among those it tried there wins.
4. No grain is lost or used twice: each ends up either in the case or in the heap.
5. Every grain is convex, and has one of the sizes and one of the minerals that I chose.
6. The same options and seed give the same picture.
