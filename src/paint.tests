import ./grain { Mix }
import ./outline { Outline, Point }

fn spots_in(svg: Str) -> List<Point> {
  svg.split_in(ascii_set(" 'Mzh")).filter_map(word => {
    (x, y) = word.cut(',')
    Point { x: try x.to_int(), y: try (try y).to_int() }
  })
}

test "a grain's facets and markings stay on the grain" (seed: Int, mineral: Mineral) {
  drawn = Mix { sizes: [8000], minerals: [mineral] }.heap_of(1, seed)[0]
  spots = spots_in(stone(drawn, Shape.of(drawn.outline), Vector { x: 0.0, y: 1.0 }).text())
  expect spots.size > 5 * drawn.outline.corners.size
  for spot in spots {
    expect not outline.are_apart(drawn.outline, Outline([spot, spot, spot]))
  }
}

test "each mineral has its own color, and its kind of markings" {
  loose = Mix { sizes: [8000], minerals: [:slate] }.heap_of(1, 1)[0]
  up = Vector { x: 0.0, y: 1.0 }
  pictures = Mineral.all.map(mineral => {
    stone(Grain { ..loose, mineral }, Shape.of(loose.outline), up).xml()
  })

  fills = pictures.map(picture => "{(picture.cut_text("fill='").1 else "").first_bytes(7)}")
  expect Set.of(fills).size == Mineral.all.size

  // Veins take one path of strokes, flecks two and layers four. A glint takes none.
  strokes_of = [(Mineral.quartz, 1), (:granite, 2), (:sandstone, 4), (:garnet, 0)]
  for (mineral, count) in strokes_of { expect pictures[Int(mineral)].count(" stroke=") == count }
}
