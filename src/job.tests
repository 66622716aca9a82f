import ./shape

const banded_mug: [u8] = embed "../designs/bands.txt"
const named_mug: [u8] = embed "../designs/caddis.txt"

// This tries fewer angles than README.md does, to be quick. test/designs.sh runs its commands.
test "on the two mugs, most of the grains in every cell are of its own mix" {
  set_time_limit(120s)
  plan = design.read(each(banded_mug, named_mug).utf8_lossy(), 250)
  mug = Options {
    out: none,
    wrap: true,
    sizes: none,
    minerals: none,
    design: none,
    grains: none,
    tail: 250,
    mouth: 250,
    length: 95,
    angles: 4,
  }

  builder = Job { chosen: mug, plan }.build()
  expect builder.has_finished()

  // Each grain counts for or against the cell that its center is in.
  columns = plan.chart.columns
  var votes = Map<(Int, Int), Int>()
  for stone in builder.case.stones {
    center = shape.Shape.of(stone.place.here).center()
    column = shape.whole(((center.x / 250_000.0 + 0.5) * F64(columns.size)).floor())
      .floor_mod(columns.size)
    row = shape.whole((center.y / 95_000.0 * F64(columns[0].size)).floor())
    votes.get_or_insert((column, row), 0) += if stone.grain.symbol == columns[column][row] {
      1
    } else {
      -1
    }
  }

  expect votes.size == columns.size * columns[0].size
  expect votes.filter((_, vote) => vote <= 0) == Map()
}
