# Caddisfly Gravel Work

Makes mug and poster designs the way a caddisfly larva builds its case. From a seeded heap of convex
grains, it finds the deepest notch in the growing rim, tries a handful of grains there at several
angles, and cements the snuggest. The SVG shows the unrolled case with its silk seams, beside the
heap of rejects. It prints at life size, and the case's two edges join when it's rolled up.

## Running it
Build it with `stet build`, which writes tmp/main.

    # A poster
    tmp/main --out poster.svg

    # A wrap for a straight mug that's 250 mm around, in dark stone and gems
    tmp/main --wrap --tail 250 --mouth 250 --length 95 --sizes 4,7,7,15 \
      --minerals basalt,basalt,quartz,garnet,pyrite,turquoise --out mug.svg

    # A long, slender case, like a real one
    tmp/main --seed 7 --tail 60 --mouth 110 --length 260 --sizes 3,5,8 > slender.svg

| Option | Default | Meaning |
|-|-|-|
| `-o`, `--out` | print it | Where to save the picture |
| `--wrap` | | Draw just the case, with no heap or lettering |
| `--seed` | 1 | Which heap to make |
| `--sizes` | 3,4,6,9,13 | Millimeters across a grain, from 1 to a quarter of `--tail` |
| `--minerals` | the first six here | quartz, granite, sandstone, jasper, olivine, slate, garnet, turquoise, basalt, pyrite |
| `--design` | | A file of mixes and a chart, in place of `--sizes` and `--minerals` |
| `--grains` | 110% of the tube's area, for one mix | How many grains of each mix are in the heap |
| `--tail`, `--mouth` | 160, 250 | Millimeters around the narrow and wide ends, up to 10,000. The difference can be up to twice `--length` |
| `--length` | 130 | Millimeters along the wall, up to 10,000 |
| `--handful`, `--angles` | 8, 24 | How many grains to try in each notch, and at how many angles |
| `--handle` | 0 | Whole millimeters to leave bare across the seam, up to half of `--tail` |

Repeat a size or a mineral to get more of it. The snuggest fit is the one with the least average
gap around the grain, in proportion to its size. A summary goes to standard error. The exit code is
2 for a bad option or design, 1 if the picture can't be saved, and 102 if memory runs out. If the
folder of `--out` is missing, or `--out` is itself a folder, that's reported before the build.

Grains that are large for the tube's length can leave much of it bare. If the larva's case covers
under 50% of the tube, before any strip is cleared for a handle, and nothing ran out, the summary
ends with `(over half of the tube is bare, since the grains that were left did not fit)`. The
picture is still made. For a fuller case, choose smaller sizes.

The usual poster has about 1,000 grains and takes under 2 seconds. One with 12,000 takes 15, and one
with 67,000 takes 2 minutes. Beyond that, the time grows with the square of the number of grains.

## Bands and words
    # A banded mug, with fine grains at its lip
    tmp/main --wrap --tail 250 --mouth 250 --length 95 --design designs/bands.txt --out bands.svg

    # A mug that says CADDIS
    tmp/main --wrap --tail 250 --mouth 250 --length 95 --design designs/caddis.txt --out caddis.svg

A design file has mixes, a blank line, and a chart:

    . 3,4,6 basalt,slate
    # 3 quartz
    o 9,13 garnet

    ..##..##
    oooooooo
    ........

A mix is a symbol, which is one printable ASCII character, and then sizes and minerals as the options
take them. A mix that the chart doesn't use is checked, and then ignored. The first bad line is
refused by its number. So that the design can't be lost, an `--out` that leads to its own file is
refused too, by any spelling or link.

The chart covers the tube as the picture shows it, with its top row at the mouth. Rows share the
length equally, and columns share the way around, so they widen on a cone. A point on a boundary
belongs to the cell above or to the right.

From the bottom of the deepest notch straight to the mouth, the cells form stretches of one symbol
each. The larva tries a handful of the first stretch's mix, and leaves out the fits that stick out of
the mouth or whose center is above that stretch. If none is left, it tries the next stretch in the
same notch. When the last one fails, the notch is closed.

**For a cell to show clearly, keep its grains and its neighbors' to half its shorter side.** The
cells of caddis.txt are about 6 mm each way on its mug, and its letters and their ground are of 2.5
and 3 mm grains. With grains as large as a cell the letters are ragged, and at one and a half times
they run together. On a cone, go by the width of the cells nearest the tail.

Stripes of pebbles in sand take up to about twice as long as their chart in sand alone. Very thin
rows cost time, since the larva goes through each stretch that's too low for its grains. On the mug,
a checkerboard of 1,122 rows of 3 mm grains takes half as long again as one of 16 rows, and rows
that thin cost more with pebbles.

Without `--grains`, no mix runs out. Each of several mixes has up to three handfuls in the heap, and
a grain that's cemented is replaced. One that never fits stays there and takes up a place, so give a
thin stripe only sizes that suit it. With `--grains`, the larva stops when it needs a mix that's
empty, and the summary names that mix.

If nothing ran out, the summary names each mix of the chart that has no grain in the case as it's
drawn, in the design's order: `(no grain of mix o is in the case)`. Either its grains never fit, or
they all came off for the handle.

## Room for the handle
    # The CADDIS mug, with 30 mm left bare for its handle
    tmp/main --wrap --tail 250 --mouth 250 --length 95 --design designs/caddis.txt \
      --handle 30 --out caddis.svg

Half of the strip lies along each edge of the case, and is as wide at the mouth as at the tail. The
larva builds the same case as it would without `--handle`. Then each grain with any part in the
strip is picked off, with its silk, and counted as a reject. No grain may float, so any that's
left resting on neither the collar nor an earlier grain comes off too. Each of those can bring down
others, and one mug lost 29 that way. Nothing is moved or filled in.

The strip shows the dark ground. The collar still crosses it, and the silk of the grains beside it
may reach in. Large grains leave a ragged edge, so more than the strip is bare. Clearing a very
large case adds about a fifth to its time.

## How sure it is
The checks and proofs are about the case that's built. Reading the command line and the design file,
drawing the picture and writing the summary are only tested. On a cone, the rules about the seam and
the handle's strip trust the library's sine and cosine.

**Checked on every run,** in exact arithmetic. It's proved that no grain gets past these checks. If
one failed, the program would stop with a panic and no picture. That this never happens is only
tested, and so are the collar's own shape and place.
- Every grain is convex, and its longest measure is from 80% to 100% of one of its mix's sizes.
- A grain in the case or the drawn heap is only turned and moved, and never flipped. No distance
  between two of its corners changes by more than 0.003 mm. Where it shows again across the seam,
  that copy matches it as closely.
- No grain overlaps the collar or another grain, even across the seam.
- No grain floats. Each is within 0.025 mm of the collar or an earlier grain.

**Proved,** for any run that ends with a picture:
- The larva uses the tube, handful, angles and chart that were asked for, and every grain has one of
  its own mix's minerals. How many grains each mix starts with, and how often each size and mineral
  comes up, are only tested.
- Every grain ends up in the case or among the rejects, exactly once.
- Without `--grains`, no mix runs out. That's proved for two or more mixes, and only tested for one.
  It doesn't promise a full case, since the grains that are left may not fit.
- The pattern joins up at the seam: exactly on a straight tube, and to 0.001 mm on a cone. On a
  straight tube, no grains overlap however often the pattern is repeated. On a cone, that's only
  tested beyond one repeat to each side.
- The larva always works at the deepest open notch, going by its measurements of the grains that it
  has laid. It stops only when no notch is open, or a mix that it needs is empty. Measuring a
  grain's top and a notch's depth is only tested.
- The larva tries the chart's stretches in order, from the notch to the mouth, each with a handful
  of its own mix. It goes on to the next only if nothing fits, and closes the notch only when all
  have failed. Finding the notch on the chart, and how much of the rim is closed with it, are only
  tested.
- Each grain of a handful gets as many tries as `--angles` says, unless it's found to be too large
  for the room that's left. Of the tries that fit, the one with the best score is cemented. What
  goes into that is only tested: that a grain that's found too large would fit at no angle,
  spreading the angles, pushing the grain into the notch, scoring its gaps, and checking that it's
  below the mouth, with its center no higher than the stretch's top.
- With `--handle`, no grain that stays has moved, or has any part inside the strip. With a handle of
  0, the case is left as it is.
- A grain outside the strip stays if it's found to touch the collar or an earlier grain that
  stays. That no touch is overlooked, and that the strip is no wider than was asked, are only
  tested.

It's also proved that nothing is saved until the check for overwriting the design has passed, and
that the program has no other way to change a file. The check itself, with its spellings and links,
is only tested, and so is the early check of `--out`'s folder.

The compiler also checks that building and drawing use no clock, chance or input, so nothing but the
options and the design goes into a picture.

**Only tested:** what's named above, the order of handfuls, and ties.
- Finished posters are read back and audited with geometry of the tests' own. That looks for grains
  that overlap, float, are missing, dented or the wrong size, and for a layout that isn't life size
  or runs off the page. The lettering is measured in one wide font, DejaVu Serif.
- The audit also lays the drawn grains down again in order, and checks that each went over the
  deepest notch. It excuses notches beside a grain that's near the mouth, which may have been closed.
- With a design, the audit checks that each grain is from a stretch at or above its notch, isn't
  centered above it, and didn't pass over one that had room to spare.
- A poster with a handle is audited against the same one without, for grains that are in the strip,
  moved, floating or picked off for nothing. A wrap has to be the same text, less the picked-off
  grains and their silk.
- On the two mugs in designs/, most of the grains in every cell are of that cell's mix.
- Scores are compared with a slow, plain version. Where a grain comes to rest is compared with a
  list of every place where it could.
- The key's counts, and the mixes that the summary calls missing, are compared with the grains that
  are drawn. Its warning of a bare case is compared with the percentage of a run with no handle.
- The fits in a notch are compared with those from seating every grain at every angle, and no grain
  is found too large for a seat that it has just the room for.
- A dozen mixes of sand and pebbles are timed. So are eleven designs of them, each against its chart
  in sand alone. slow/stripes.sh, which the gate doesn't run, does that for a mug of 20,000 grains.
