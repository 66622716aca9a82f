# Caddisfly Gravel Work

This command makes poster and mug designs in the way that a caddisfly larva builds its stone case.
It fits grains around a tube one at a time, and draws the tube slit open and laid flat, as SVG. The
picture prints at life size, and its two sides join up when it's rolled.

## Making a poster
Build the command with `stet build`, which writes tmp/main. Then run it:

    $ tmp/main --out poster.svg
    caddis: 996 cemented, 90 rejected, 87% of the tube covered

Open poster.svg in a browser. It shows the case with its seams of silk, beside the heap of grains
that were rejected. The line that's printed is the summary, which goes to standard error. The same
options always give the same picture, so choose another `--seed` to get a different one.

## Making a mug
A *wrap* is the case alone, with no heap or lettering. This one is for a straight mug that's 250 mm
around, in dark stone and gems:

    $ tmp/main --wrap --tail 250 --mouth 250 --length 95 --sizes 4,7,7,15 \
        --minerals basalt,basalt,quartz,garnet,pyrite,turquoise --out mug.svg
    caddis: 618 cemented, 72 rejected, 86% of the tube covered

Repeat a size or a mineral to get more of it.

## How the larva builds
The tube's narrow end is its *tail*, and its wide end is its *mouth*. The line where it's slit open
is the *seam*, which becomes the left and right sides of the picture.

The larva starts from the *collar*, a band of silk around the tail, and builds toward the mouth. The
top of what it has built so far is the *rim*, and a dip in the rim is a *notch*. It has a heap of
convex grains to build with, and it repeats these steps:

1. It finds the deepest notch.
2. It takes a *handful*, which is the next few grains in the heap, and tries each of them in that
   notch at several angles. A try *fits* if it doesn't stick out of the mouth.
3. It cements the snuggest fit, which has the least average gap around it, in proportion to its
   size. The other grains stay in the heap.
4. If nothing fits, it *closes* the notch, and leaves it bare.

It stops when no notch is open, or when it runs out of grains. What's left in the heap is rejected.

## Options
| Option | Default | Meaning |
|-|-|-|
| `-o`, `--out` | print it | Where to save the picture |
| `--wrap` | | Draw just the case, with no heap or lettering |
| `--seed` | 1 | Which heap to make |
| `--sizes` | 3,4,6,9,13 | Millimeters across a grain, from 1 to a quarter of `--tail` |
| `--minerals` | the first six here | quartz, granite, sandstone, jasper, olivine, slate, garnet, turquoise, basalt, pyrite |
| `--design` | | A file of mixes and a chart, in place of `--sizes` and `--minerals` |
| `--grains` | 110% of the tube's area, for one mix | How many grains of each mix are in the heap |
| `--tail`, `--mouth` | 160, 250 | Millimeters around the two ends, up to 10,000. The mouth can be as wide as the tail, or wider by up to twice `--length` |
| `--length` | 130 | Millimeters along the wall, up to 10,000 |
| `--handful`, `--angles` | 8, 24 | How many grains to try in each notch, and at how many angles |
| `--handle` | 0 | Whole millimeters to leave bare across the seam, up to half of `--tail` |

For a long, slender case like a real one, try `--tail 60 --mouth 110 --length 260 --sizes 3,5,8`.

The usual poster has about 1,000 grains, and takes about 2 seconds. One with 12,000 takes 15
seconds, and one with 67,000 takes 2 minutes. Beyond that, the time grows with the square of the
number of grains.

## Bands and words
A design file lays different grains in different parts of the tube. The first of these mugs is
banded, with fine grains at its lip, and the second says CADDIS:

    tmp/main --wrap --tail 250 --mouth 250 --length 95 --design designs/bands.txt --out bands.svg
    tmp/main --wrap --tail 250 --mouth 250 --length 95 --design designs/caddis.txt --out caddis.svg

The file has mixes, a blank line, and a chart:

    . 3,4,6 basalt,slate
    # 3 quartz
    o 9,13 garnet

    ..##..##
    oooooooo
    ........

A *mix* is a symbol, which is one printable ASCII character, and then sizes and minerals as the
options take them. A mix that the chart doesn't use is checked, and then ignored. If the file has a
mistake, the first bad line is refused by its number.

The *chart* covers the tube as the picture shows it, with its top row at the mouth. Rows share the
length equally, and columns share the way around, so they widen on a cone. A point on a boundary
belongs to the cell above or to the right.

From the bottom of a notch straight to the mouth, each run of cells with one symbol is a *stretch*.
The larva tries a handful of the first stretch's mix, and a grain only fits if its center is no
higher than that stretch's top. If nothing fits, it tries the next stretch in the same notch. When
the last one fails, it closes the notch.

**For a cell to show clearly, keep its grains and its neighbors' to half its shorter side.** The
cells of caddis.txt are about 6 mm each way on its mug, and its letters and their ground are of 2.5
and 3 mm grains. With grains as large as a cell the letters are ragged, and at one and a half times
that they run together. On a cone, go by the width of the cells nearest the tail.

Without `--grains`, no mix runs out. Each of several mixes starts with up to three handfuls in the
heap, and a grain that's cemented is replaced by a new one of its mix. One that never fits stays
there and takes up a place, so give a thin stripe only sizes that suit it.

Stripes of pebbles in sand take up to about twice as long as the same chart in sand alone. Very thin
rows cost time too, since the larva goes through each stretch that's too low for its grains. On the
mug, a checkerboard of 1,122 rows of 3 mm grains takes half as long again as one of 16 rows, and
rows that thin cost more with pebbles.

## Room for the handle
This is the CADDIS mug, with 30 mm left bare for its handle:

    $ tmp/main --wrap --tail 250 --mouth 250 --length 95 --design designs/caddis.txt \
        --handle 30 --out caddis.svg
    caddis: 5505 cemented, 862 rejected, 75% of the tube covered

Half of the strip lies along each side of the picture, and it's as wide at the mouth as at the tail.
The larva builds the same case as it would without `--handle`. Then each grain with any part in the
strip is picked off, with its silk, and counted as a reject. No grain may float, so any that's left
resting on neither the collar nor an earlier grain comes off too. Each of those can bring down
others, and one mug lost 29 that way. No other grain comes off, and nothing is moved or filled in.

The strip shows the dark ground. The collar still crosses it, and the silk of the grains beside it
may reach in. Large grains leave a ragged border, so more than the strip is bare. Clearing a very
large case adds about a fifth to its time.

## Warnings and errors
The summary may end with warnings. The picture is still made, and the exit code is 0.
- `(the heap ran out before the mouth)` means that `--grains` gave too few grains, so the case is
  unfinished. With a design, the larva stops when it needs a mix that's empty, and the warning names
  that mix. The other two warnings are only given if nothing ran out.
- `(no grain of mix o is in the case)` means that this mix of the chart isn't in the case as it's
  drawn. Either its grains never fit, or they all came off for the handle. Each such mix is named,
  in the design's order.
- `(over half of the tube is bare, since the grains that were left did not fit)` means that the
  larva covered under 50% of the tube, before any strip was cleared for a handle. Grains that are
  large for the tube's length cause this, so choose smaller sizes.

The exit code is 2 for a bad option or design, 1 if the picture can't be saved or printed, and 102
if memory runs out. If the folder of `--out` is missing, or `--out` is itself a folder, that's
reported before the build.

The command refuses to put the picture into the design's own file, whether by an `--out` with any
spelling or link, or by `>> design.txt`. That guard covers the picture, and not where you send the
messages, so `2>> design.txt` does add the summary to your design.

## How sure it is
A rule that's *proved* holds for every run that ends with a picture. One that's *only tested* has
held on the inputs that the tests try. `stet prove --thorough` checks the first kind, and
`stet test --thorough --scripts` checks the second.

### Checked on every run
These rules are checked in exact arithmetic as the case is built, and it's proved that no grain gets
past the checks. If one failed, the command would stop with a panic and no picture.
- Every grain is convex, and its longest measure is from 80% to 100% of one of its mix's sizes.
- A grain in the case or the drawn heap is only turned and moved, and never flipped. No distance
  between two of its corners changes by more than 0.003 mm. Where it shows again across the seam,
  that copy matches it as closely.
- No grain overlaps the collar or another grain, even across the seam.
- No grain floats. Each is within 0.025 mm of the collar or an earlier grain.

### Proved
On a cone, the rules about the seam and the handle's strip trust the library's sine and cosine.
- **The options.** The larva uses the tube, handful, angles and chart that were asked for, and every
  grain has one of its own mix's minerals.
- **The heap.** Every grain ends up in the case or among the rejects, exactly once. With two or more
  mixes and no `--grains`, no mix runs out, though the grains that are left may not fit.
- **The seam.** The pattern joins up exactly on a straight tube, and to 0.001 mm on a cone. On a
  straight tube, no grains overlap however often the pattern is repeated.
- **The notch.** Going by its measurements of the grains that it has laid, the larva always works at
  the deepest open notch. It stops only when no notch is open, or a mix that it needs is empty.
- **The chart.** The larva tries the stretches in order, from the notch to the mouth, each with a
  handful of its own mix. It goes on to the next only if no try fits, and closes the notch only when
  all have failed.
- **The best fit.** Of the tries that fit, the one with the best score is cemented. Each grain of a
  handful gets as many tries as `--angles` says wherever it has *ample room*, which means that the
  stretch's top is at least the grain's width plus its height above the bottom of the notch. With no
  design, that top is the mouth. With less room, it gets them unless it's found to be too large.
- **The handle.** No grain that stays has moved, or has any part inside the strip. A grain outside
  the strip stays if it's found to touch the collar or an earlier grain that stays. With a handle of
  0, the case is left as it is.
- **The files.** Nothing is saved until the guard on the design has passed, and the command has no
  other way to change a file.
- **The picture.** The compiler checks that building and drawing use no clock, chance or input, so
  nothing but the options and the design goes into a picture.

### Only tested
The proofs stop short of these.
- **The checks on every run.** That they never fail is only tested, and so are the collar's own
  shape and place.
- **The options.** Reading the command line and the design file is only tested.
- **The heap.** The tests cover how many grains each mix starts with, how often each size and
  mineral comes up, the order of handfuls, and that a lone mix doesn't run out.
- **The seam.** On a cone, it's only tested that no grains overlap beyond one repeat to each side.
- **The notch.** Measuring a grain's top and a notch's depth is only tested.
- **The chart.** The tests cover finding the notch on the chart, and how much of the rim is closed
  with it.
- **The best fit.** With less than ample room, the larva saves time by passing over a grain that it
  finds too large. **It isn't proved that such a grain would have fitted at no angle.** The tests
  also cover ties, spreading the angles, pushing a grain into the notch, scoring its gaps, and
  checking that it's below the mouth, with its center no higher than the stretch's top.
- **The handle.** It's only tested that no touch is overlooked, and that the strip is no wider than
  was asked.
- **The files.** The tests cover the guard itself, with its spellings and links, the early check of
  `--out`, and the report of a save that fails after the build.
- **The picture.** Drawing it and writing the summary are only tested.

### What the tests do
- Finished posters are read back and audited with geometry of the tests' own. The audit looks for
  grains that overlap, float, or are missing, dented or the wrong size, and for a layout that isn't
  life size or runs off the page. It measures the lettering in one wide font, DejaVu Serif.
- The audit also lays the drawn grains down again in order, and checks that each went over the
  deepest notch. It excuses notches beside a grain that's near the mouth, which may have been
  closed.
- With a design, the audit checks that each grain is from a stretch at or above its notch, isn't
  centered above it, and didn't pass over one that had room to spare. On the two mugs in designs/,
  most of the grains in every cell have to be of that cell's mix.
- A poster with a handle is audited against the same one without, for grains that are in the strip,
  moved, floating or picked off for nothing. A wrap has to be the same text, less the picked-off
  grains and their silk.
- Scores are compared with a slow, plain version. Where a grain comes to rest is compared with a
  list of every place where it could.
- The fits in a notch are compared with those from trying every grain at every angle, and no grain
  may be found too large for a place that it has just the room for.
- The key's counts, and the mixes that the summary calls missing, are compared with the grains that
  are drawn. The warning of a bare case is compared with the percentage of a run with no handle.
- One small poster is compared with src/golden/poster.svg, byte for byte.
- A dozen mixes of sand and pebbles are timed. So are eleven designs of them, each against its chart
  in sand alone. slow/stripes.sh does that for a mug of 20,000 grains, and has to be run by hand.
