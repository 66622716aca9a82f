# Reviews

## 2027-01-07, after `--handle`
One bug, which is slowness. No wrong picture, panic or lost grain was found.

### What was tried
- About 3,900 random tubes, mixes and designs, with tails from 4 to 10,000 mm, from straight to the
  widest cone, each with and without `--handle`. The pictures were read back with separate geometry.
  No grain overlapped, floated, moved, lay in the strip or went missing, and the summaries' counts
  were right. Two runs passed 100 s and were stopped. Both had specks and boulders in thin rows.
- The edges of `--handle`, `--sizes` and `--seed`, and huge `--grains`, `--handful` and `--angles`.
- Designs with a byte order mark, control characters, stray blanks, the same text twice, or symbols
  that SVG has to escape. Designs read from a pipe or a link, and the program's own SVG as a design.
- Saving through a link, to a full disk, and from four runs at once. Seven pictures, in a browser.

### Bug: a mug with thin stripes of pebbles in sand takes minutes
Input:

    { printf '. 1,2 quartz\no 30,40 garnet\n\n'; for i in $(seq 10); do printf '.\no\n'; done; } > d.txt
    tmp/main --wrap --tail 250 --mouth 250 --length 95 --design d.txt --out mug.svg

Right answer: a picture in about half a minute. README.md gives 15 s for 12,000 grains and 2 minutes
for 67,000, and this mug has 19,830. The same chart with `o 1,2 garnet` has 17,923, and takes 28 s.
The pebbles are larger than README.md advises for their cells, but its only warning is about looks,
and the ticket on designs expects pebbles in a thin stripe.

What it did: printed nothing for 471 s, and then finished. A second run was stopped at 560 s.

Milder designs do it too. Each has one column, written here from mouth to tail. These times and
those above are with up to four runs at once, except in the first row, which ran alone.

| Sand `.` | Pebbles `o` | Chart | Grains | Time | With `o` as fine as the sand |
|-|-|-|-|-|-|
| 2 | 25 | `.o.o.o.o.o` | 9,326 | 94 s | 17 s |
| 1,2 | 13 | `.o` ten times | 17,560 | 110 s | 28 s |
| 1 | 25 | `..o..o..o.` | | stopped at 560 s | 107 s, with one stripe |

### For the owner to decide
1. **`--handle` takes off grains that are outside the strip.** The ticket says that they all stay.
   The program picks off those that lose their support, which is the open question in NOTES.md.
   README.md calls them "the few", but each can bring down others, and the summary doesn't say so.
   - The usual poster with `--handle 25` lost some on 33 of 40 seeds, and 10 with `--seed 19`.
   - The two shipped mugs with `--handle 30` lost at most 3, on 12 seeds each.
   - `--wrap --tail 250 --mouth 250 --length 95 --sizes 2,2,2,2,2,2,2,2,30 --seed 9 --handle 30`
     lost 29, besides the 108 in the strip.
   - The worst seen was a long random design with `--angles 1` and a handle of almost half its tail.
     Of the 92 grains outside the strip, 3 were left.
2. **A case can be mostly bare with no warning,** though `--help` says that there are enough grains
   to reach the mouth. `--tail 250 --mouth 250 --length 25 --sizes 3,40` cements 14 grains and covers
   28%. The heap hasn't run out, but what's left in it doesn't fit. Should the summary say so?
3. **`--design d.txt --out d.txt` replaces the design with the picture,** with no warning. Should
   that be refused?

## 2027-01-07, a second look at the same code
No new bug was found. The bug and the three questions above still stand.

### What was tried
- 3,000 random posters, half of them with specks and boulders that mostly end up as rejects. In the
  drawn heap, no grain overlapped, floated or went missing. The key's totals and the percentage
  agreed with the picture. Two runs took 45 and 75 s, on tubes 1 or 2 mm long and meters around.
- For the other 1,500, changes that should make no difference: splitting the chart's cells, drawing
  the case as a wrap, and giving a lone mix as `--sizes` and `--minerals`. None made any.
- 297 of those posters, measured in Chromium. No lettering ran into other lettering or a drawing.
  Four had parts beyond the dark background. The one that was looked at is 55 m wide, and Chromium
  stops drawing the background at about 33 m.
- The seam of 60 straight wraps. Every facet, marking and thread that crosses one edge goes on at
  the other.
- Charts of 3 million cells, a tube 1 m long and 20 mm around, the widest cones, and a heap of
  25,000 rejects. On a mug of 34,000 grains, `--handle` added about what README.md says.
- Designs cut short, replaced during a run, in UTF-16, or with odd line endings or misplaced blank
  lines. One that's cut just after a row, or inside the first, is still a valid design.
- Odd file names, named pipes, closed or full output streams, and a limit on file size. A save that
  fails, or a run that's killed while it builds, leaves the old picture as it was.

### For the owner to decide
1. **A chart made from a dithered picture is slow.** A checkerboard of `. 2.5,3 basalt` and
   `# 2.5,3 quartz`, with 1,122 rows of 2,953 cells, is a gray at 300 dots an inch on the README's
   mug. It takes 137 s for 6,222 grains, where 16 rows of 42 take 10 s for 6,080. A chart that large
   with solid shapes is no slower than a small one. This isn't counted as a bug, since the ticket
   has the larva try every stretch in turn. Should README.md say that thin rows cost time?
2. **A band can be missing altogether, with no warning.** With `. 3,4 basalt` and `o 13 garnet`, and
   a chart of one row of `o` above 15 of `.`, the README's mug gets no garnet at all. The pebbles
   are larger than README.md advises, but it only warns of ragged cells and of sizes that never fit.
   The summary says `3299 cemented, 48 rejected, 81% of the tube covered`, and a wrap has no key to
   show it. Should the summary name a mix that was never cemented?
3. **A mistyped folder in `--out` is only reported once the case is built,** which can be minutes
   later, and that work is lost. Should it be checked first?
4. **Sand in the heap stands in thin spires when a mix has boulders.** To see it, make a poster of
   the README's mug with `--handle 100`, mixes `. 1.5 quartz` and `o 60 garnet`, and five rows of `.`
   above one of `o`. No rule is broken, but it doesn't look like a heap.
