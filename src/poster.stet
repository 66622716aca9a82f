// Lays out the poster: the unrolled case on the left, and on the right a title, a key to the
// minerals and the heap of rejects. The case and the heap are drawn at the same scale.
import markup
import ./casing { Case, Stone }
import ./grain { Grain, Mineral }
import ./outline { Bounds }
import ./paint
import ./shape { Shape, Vector }
import ./sheet
import ./unrolled

// These are in hundredths of the largest drawing's size, so that the lettering suits any tube.
const margin = 7
const caption_height = 6
const heading_width = 60
const heading_height = 14
const key_columns = 3
const key_row_height = 6

const up = Vector { x: 0.0, y: 1.0 }

// A line of lettering. `size` is its height.
data Line { words: Text, size: Int }

// The viewer chooses the font, so this allows for a wide one.
fn Line.width(self) -> Int { @words.size * @size * 55 / 100 }

// The line starts at (x, y), or has its middle there.
fn Line.draw(self, x: Int, y: Int, is_centered: Bool = false) -> Html {
  anchor = if is_centered { "middle" } else { "start" }
  scale = "{F64(@size) / 100.0}"
  "<text transform='translate({x} {y}) scale({scale} -{scale})' text-anchor='{anchor}'>{@words}</text>\n"
}

// A line of the key, with one of the mineral's grains as a sample.
data KeyEntry { sample: Grain, cemented: Int, rejected: Int }

fn key_entries(cemented: [Stone], rejected: [Stone]) -> List<KeyEntry> {
  Mineral.all.filter_map(mineral => {
    in_case = cemented.filter(stone => stone.grain.mineral == mineral)
    in_heap = rejected.filter(stone => stone.grain.mineral == mineral)
    first = try (in_case.first() else in_heap.first())
    KeyEntry { sample: first.grain, cemented: in_case.size, rejected: in_heap.size }
  })
}

// Draws the title and the key, below and to the right of the origin.
fn heading(title: Line, subtitle: Line, entries: [KeyEntry], unit: Int) -> Html {
  var parts: List<Html> = [title.draw(0, -5 * unit), subtitle.draw(0, -9 * unit)]
  for at, entry in entries {
    x = at % key_columns * heading_width * unit / key_columns
    y = -(heading_height + at / key_columns * key_row_height + 2) * unit
    body = Shape.of(entry.sample.outline)
    scale = 4.2 * F64(unit) / body.diameter()
    center = Vector { x: F64(x + 2 * unit), y: F64(y) }
    parts.push(paint.stone(entry.sample, body.mapped(it => it.times(scale).plus(center)), up))
    parts.push(Line { words: entry.sample.mineral.name, size: 2 * unit }.draw(x + 5 * unit, y))
    tally = "{entry.cemented} of {entry.cemented + entry.rejected} used"
    parts.push(Line { words: tally, size: 5 * unit / 4 }.draw(x + 5 * unit, y - 2 * unit))
  }

  "{parts}"
}

fn caption(name: Str, drawn: Case, noun: Str, unit: Int) -> Line {
  Line { words: "{name}: {drawn.stones.size.with_noun(noun, "{noun}s")}", size: 5 * unit / 2 }
}

// Returns the part of the ground that the mound takes up.
fn bounds_of(mound: Case) -> Bounds {
  var half_width = 0, top = 0
  for stone in mound.stones {
    box = stone.place.here.bounds
    half_width = max(half_width, max(-box.left, box.right))
    top = max(top, box.top)
  }

  Bounds { left: -half_width, right: half_width, bottom: 0, top }
}

pub fn draw(built: Case, mound: Case, seed: Int) -> Text {
  fan = unrolled.bounds(built.tube)
  heap = bounds_of(mound)
  entries = key_entries(built.stones, mound.stones)
  unit = max(max(fan.width(), fan.height()), heap.width()) / 100

  title = Line { words: "Caddisfly Gravel Work", size: 6 * unit }
  motto = "One grain at a time: turned, tried, and bound with silk."
  subtitle = Line { words: "{motto} No. {seed}", size: 2 * unit }
  case_caption = caption("The case, unrolled", built, "grain", unit)
  heap_caption = caption("The heap", mound, "reject", unit)

  // Both drawings stand on y = 0, and the case's column begins at x = 0.
  case_width = max(fan.width(), case_caption.width())
  column_left = case_width + margin * unit
  column_width = max(heap.width(), heading_width * unit)
  heap_middle = column_left + column_width / 2
  heading_left = heap_middle - heading_width * unit / 2
  heading_right = heading_left + max(title.width(), subtitle.width())
  key_height = entries.size.ceil_div(key_columns) * key_row_height
  top = max(fan.height(), heap.height() + (heading_height + key_height + 2) * unit)
  view = Bounds {
    left: -margin * unit,
    right: max(column_left + column_width + margin * unit, heading_right),
    bottom: -(caption_height + margin - 2) * unit,
    top: top + margin * unit,
  }

  rejects = mound.stones.map(stone => paint.stone(stone.grain, Shape.of(stone.place.here), up))
  caption_y = -caption_height * unit
  fan_x = (case_width - fan.width()) / 2 - fan.left
  sheet.document(view, """
    <rect x='{view.left}' y='{view.bottom}' width='{view.width()}' height='{view.height()}' fill='#12292d'/>
    <g transform='translate({fan_x} {(top - fan.height()) / 2 - fan.bottom})'>{unrolled.draw(built)}</g>
    <path d='M{column_left},{-unit / 8}h{column_width}' stroke='#5d7f7c' stroke-width='{unit / 4}'/>
    <g id='heap' transform='translate({heap_middle} 0)'>
    {rejects}</g>
    <g id='lettering' font-family='Georgia, Times New Roman, serif' font-size='100' fill='#f1e6c8'>
    <g transform='translate({heading_left} {top})'>{heading(title, subtitle, entries, unit)}</g>
    {case_caption.draw(case_width / 2, caption_y, is_centered: true)}
    {heap_caption.draw(heap_middle, caption_y, is_centered: true)}
    </g>
    """)
}
