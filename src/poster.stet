// Lays out the poster: the unrolled case on the left, and on the right a title, a key to the
// minerals and the heap of rejects. The case and the heap are drawn at the same scale.
import markup
import ./casing { Case, Stone }
import ./grain { Grain, Mineral }
import ./outline { Bounds }
import ./paint
import ./shape { Shape, Vector }
import ./sheet
import ./wrap

// These are in hundredths of the largest drawing's size, so that the lettering suits any tube.
const margin = 7
const caption_height = 6
const heading_width = 60
const heading_height = 14
const key_columns = 3
const key_row_height = 6

const up = Vector { x: 0.0, y: 1.0 }

// The text starts at (x, y), or has its middle there. `size` is its height.
fn lettering(words: Str, x: Int, y: Int, size: Int, is_centered: Bool = false) -> Html {
  anchor = if is_centered { "middle" } else { "start" }
  scale = "{F64(size) / 100.0}"
  "<text transform='translate({x} {y}) scale({scale} -{scale})' text-anchor='{anchor}'>{words}</text>\n"
}

// A line of the key, with one of the mineral's grains as a sample.
data KeyEntry { sample: Grain, cemented: Int, rejected: Int }

fn key_entries(cemented: [Stone], rejected: [Stone]) -> List<KeyEntry> {
  Mineral.all.filter_map(mineral => {
    in_case = cemented.filter(stone => stone.grain.mineral == mineral)
    in_heap = rejected.filter(stone => stone.grain.mineral == mineral)
    first = try (in_case.first() else in_heap.first())
    KeyEntry { sample: first.grain, cemented: in_case.size, rejected: in_heap.size }
  })
}

// Draws the title and the key, below and to the right of the origin.
fn heading(entries: [KeyEntry], seed: Int, unit: Int) -> Html {
  var parts: List<Html> = [
    lettering("Caddisfly Gravel Work", 0, -5 * unit, 6 * unit),
    lettering(
      "One grain at a time: turned, tried, and bound with silk. No. {seed}",
      0,
      -9 * unit,
      2 * unit,
    ),
  ]

  for at, entry in entries {
    x = at % key_columns * heading_width * unit / key_columns
    y = -(heading_height + at / key_columns * key_row_height + 2) * unit
    body = Shape.of(entry.sample.outline)
    scale = 4.2 * F64(unit) / body.diameter()
    center = Vector { x: F64(x + 2 * unit), y: F64(y) }
    parts.push(paint.stone(entry.sample, body.mapped(it => it.times(scale).plus(center)), up))
    parts.push(lettering(entry.sample.mineral.name, x + 5 * unit, y, 2 * unit))
    tally = "{entry.cemented} of {entry.cemented + entry.rejected} used"
    parts.push(lettering(tally, x + 5 * unit, y - 2 * unit, 5 * unit / 4))
  }

  "{parts}"
}

// Returns the part of the ground that the mound takes up.
fn bounds_of(mound: Case) -> Bounds {
  var half_width = 0, top = 0
  for stone in mound.stones {
    box = stone.place.here.bounds
    half_width = max(half_width, max(-box.left, box.right))
    top = max(top, box.top)
  }

  Bounds { left: -half_width, right: half_width, bottom: 0, top }
}

pub fn draw(built: Case, mound: Case, seed: Int) -> Text {
  fan = wrap.bounds(built.tube)
  heap = bounds_of(mound)
  entries = key_entries(built.stones, mound.stones)
  unit = max(max(fan.width(), fan.height()), heap.width()) / 100

  // Both drawings stand on y = 0, and the case begins at x = 0.
  column_left = fan.width() + margin * unit
  column_width = max(heap.width(), heading_width * unit)
  heap_middle = column_left + column_width / 2
  key_height = entries.size.ceil_div(key_columns) * key_row_height
  top = max(fan.height(), heap.height() + (heading_height + key_height + 2) * unit)
  view = Bounds {
    left: -margin * unit,
    right: column_left + column_width + margin * unit,
    bottom: -(caption_height + margin - 2) * unit,
    top: top + margin * unit,
  }

  rejects = mound.stones.map(stone => paint.stone(stone.grain, Shape.of(stone.place.here), up))
  caption_y = -caption_height * unit
  case_caption = "The case, unrolled: {built.stones.size.with_noun("grain", "grains")}"
  heap_caption = "The heap: {mound.stones.size.with_noun("reject", "rejects")}"
  sheet.document(view, """
    <rect x='{view.left}' y='{view.bottom}' width='{view.width()}' height='{view.height()}' fill='#12292d'/>
    <g transform='translate({-fan.left} {(top - fan.height()) / 2 - fan.bottom})'>{wrap.draw(built)}</g>
    <path d='M{column_left},{-unit / 8}h{column_width}' stroke='#5d7f7c' stroke-width='{unit / 4}'/>
    <g id='heap' transform='translate({heap_middle} 0)'>
    {rejects}</g>
    <g id='lettering' font-family='Georgia, Times New Roman, serif' font-size='100' fill='#f1e6c8'>
    <g transform='translate({heap_middle - heading_width * unit / 2} {top})'>{heading(entries, seed, unit)}</g>
    {lettering(case_caption, fan.width() / 2, caption_y, 5 * unit / 2, is_centered: true)}
    {lettering(heap_caption, heap_middle, caption_y, 5 * unit / 2, is_centered: true)}
    </g>
    """)
}
