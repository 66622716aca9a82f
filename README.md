# Caddisfly Gravel Work

Makes mug and poster designs the way a caddisfly larva builds its case. From a seeded heap of convex
grains, it finds the deepest notch in the growing rim, tries a handful of grains there at several
angles, and cements the snuggest. The SVG shows the unrolled case with its silk seams, beside the
heap of rejects. It prints at life size, and the case's two edges join when it's rolled up.

## Running it
Build it with `stet build`, which writes tmp/main.

    # A poster
    tmp/main --out poster.svg

    # A wrap for a straight mug that's 250 mm around, in dark stone and gems
    tmp/main --wrap --tail 250 --mouth 250 --length 95 --sizes 4,7,7,15 \
      --minerals basalt,basalt,quartz,garnet,pyrite,turquoise --out mug.svg

    # A long, slender case, like a real one
    tmp/main --seed 7 --tail 60 --mouth 110 --length 260 --sizes 3,5,8 > slender.svg

| Option | Default | Meaning |
|-|-|-|
| `-o`, `--out` | print it | Where to save the picture |
| `--wrap` | | Draw just the case, with no heap or lettering |
| `--seed` | 1 | Which heap to make |
| `--sizes` | 3,4,6,9,13 | Millimeters across a grain, from 1 to a quarter of `--tail` |
| `--minerals` | the first six here | quartz, granite, sandstone, jasper, olivine, slate, garnet, turquoise, basalt, pyrite |
| `--grains` | 110% of the tube's area | How many grains are in the heap |
| `--tail`, `--mouth` | 160, 250 | Millimeters around the narrow and wide ends, up to 10,000. The difference can be up to twice `--length` |
| `--length` | 130 | Millimeters along the wall, up to 10,000 |
| `--handful`, `--angles` | 8, 24 | How many grains to try in each notch, and at how many angles |

Repeat a size or a mineral to get more of it. The snuggest fit is the one with the least average
gap around the grain, in proportion to its size. The usual poster has about 1,000 grains and takes
4 seconds, and one with 11,000 takes 40. A summary goes to standard error. The exit code is 2 for a
bad option, and 1 if the picture can't be saved.

## How sure it is
**Checked each time a grain is cemented,** in exact arithmetic:
- It doesn't overlap the starting rim, another grain, or a grain's copy across the seam.
- It's within 0.025 mm of the starting rim or an earlier grain.

It's proved that no grain gets into the case without meeting both. If the search ever proposed a
place that didn't, the program would stop with a panic. That it doesn't is only tested, and so is
working out where the copies across the seam lie.

**Proved:**
- Each grain of the first heap ends up in the case or among the rejects, exactly once, and the mound
  holds just the rejects.
- Of the fits found in a notch, the one that's cemented has the best score. Finding the fits and
  scoring them is only tested.
- The search for a notch returns the lowest one in the record of the rim. Keeping that record, and
  putting the grain in that notch, is only tested.

**Only tested:** that grains are convex, have the chosen sizes and minerals, and keep their shape
when they're placed; that a seed repeats its picture; and all the drawing. The tests read finished
posters back, and check them for overlapping, floating and missing grains with geometry of their own.
