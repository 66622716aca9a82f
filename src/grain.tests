type GrainSize = Int where 1000 <= it <= 2_500_000

// Every other corner is strictly to the left of each edge.
fn is_convex(polygon: Outline) -> Bool {
  corners = polygon.corners
  for at, a in corners {
    b = corners[(at + 1) % corners.size]
    on_left = corners.count(c => (b.x - a.x) * (c.y - a.y) > (b.y - a.y) * (c.x - a.x))
    if on_left != corners.size - 2 { return false }
  }

  true
}

test "a grain is convex, centered, and of the chosen size and mineral" (
  seed: Int,
  size: GrainSize,
  mineral: Mineral,
) {
  for made in Mix { sizes: [size], minerals: [mineral] }.heap_of(20, seed) {
    across = Shape.of(made.outline).diameter()
    expect is_convex(made.outline) and made.mineral == mineral
    expect 0.8 * F64(size) <= across <= F64(size)
    expect Shape.of(made.outline).center().length() < 2.0
  }
}

fn mixed() -> Mix {
  Mix { sizes: [2000, 9000], minerals: [:slate, :slate, :garnet] }
}

test "a heap has every choice, and more of one that's repeated" {
  heap = mixed().heap_of(3000, 1)
  expect 1900 < heap.count(made => made.mineral == :slate) < 2100
  expect 1400 < heap.count(made => Shape.of(made.outline).diameter() <= 2000.0) < 1600
}

test "the seed decides the heap" {
  expect mixed().heap_of(9, 1) == mixed().heap_of(30, 1)[..9]
  expect mixed().heap_of(9, 1) != mixed().heap_of(9, 2)
}

test "a heap that covers an area has no grain to spare" {
  areas = mixed().heap_covering(500_000_000, 1).map(made => made.outline.area())
  expect areas[..areas.size - 1].sum() < 500_000_000 <= areas.sum()
}
