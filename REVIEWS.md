# Reviews

## 2027-01-07, after `--handle`
One bug, which is slowness. No wrong picture, panic or lost grain was found.

### What was tried
- About 3,900 random tubes, mixes and designs, with tails from 4 to 10,000 mm, from straight to the
  widest cone, each with and without `--handle`. The pictures were read back with separate geometry.
  No grain overlapped, floated, moved, lay in the strip or went missing, and the summaries' counts
  were right. Two runs passed 100 s and were stopped. Both had specks and boulders in thin rows.
- The edges of `--handle`, `--sizes` and `--seed`, and huge `--grains`, `--handful` and `--angles`.
- Designs with a byte order mark, control characters, stray blanks, the same text twice, or symbols
  that SVG has to escape. Designs read from a pipe or a link, and the program's own SVG as a design.
- Saving through a link, to a full disk, and from four runs at once. Seven pictures, in a browser.

### Bug: a mug with thin stripes of pebbles in sand takes minutes
Input:

    { printf '. 1,2 quartz\no 30,40 garnet\n\n'; for i in $(seq 10); do printf '.\no\n'; done; } > d.txt
    tmp/main --wrap --tail 250 --mouth 250 --length 95 --design d.txt --out mug.svg

Right answer: a picture in about half a minute. README.md gives 15 s for 12,000 grains and 2 minutes
for 67,000, and this mug has 19,830. The same chart with `o 1,2 garnet` has 17,923, and takes 28 s.
The pebbles are larger than README.md advises for their cells, but its only warning is about looks,
and the ticket on designs expects pebbles in a thin stripe.

What it did: printed nothing for 471 s, and then finished. A second run was stopped at 560 s.

Milder designs do it too. Each has one column, written here from mouth to tail. These times and
those above are with up to four runs at once, except in the first row, which ran alone.

| Sand `.` | Pebbles `o` | Chart | Grains | Time | With `o` as fine as the sand |
|-|-|-|-|-|-|
| 2 | 25 | `.o.o.o.o.o` | 9,326 | 94 s | 17 s |
| 1,2 | 13 | `.o` ten times | 17,560 | 110 s | 28 s |
| 1 | 25 | `..o..o..o.` | | stopped at 560 s | 107 s, with one stripe |

### For the owner to decide
1. **`--handle` takes off grains that are outside the strip.** The ticket says that they all stay.
   The program picks off those that lose their support, which is the open question in NOTES.md.
   README.md calls them "the few", but each can bring down others, and the summary doesn't say so.
   - The usual poster with `--handle 25` lost some on 33 of 40 seeds, and 10 with `--seed 19`.
   - The two shipped mugs with `--handle 30` lost at most 3, on 12 seeds each.
   - `--wrap --tail 250 --mouth 250 --length 95 --sizes 2,2,2,2,2,2,2,2,30 --seed 9 --handle 30`
     lost 29, besides the 108 in the strip.
   - The worst seen was a long random design with `--angles 1` and a handle of almost half its tail.
     Of the 92 grains outside the strip, 3 were left.
2. **A case can be mostly bare with no warning,** though `--help` says that there are enough grains
   to reach the mouth. `--tail 250 --mouth 250 --length 25 --sizes 3,40` cements 14 grains and covers
   28%. The heap hasn't run out, but what's left in it doesn't fit. Should the summary say so?
3. **`--design d.txt --out d.txt` replaces the design with the picture,** with no warning. Should
   that be refused?
