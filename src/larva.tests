import ./grain { Gravel, Mineral }

fn cone() -> Tube { Tube { tail: 30_000, mouth: 45_000, length: 20_000 } }

fn gravel() -> Gravel { Gravel { sizes: [2000, 4000, 7000], minerals: Mineral.all } }

fn usual() -> Habits { Habits { handful: 6, angles: 12 } }

fn coverage(builder: Larva) -> Int {
  100 * builder.case.stones.sum(stone => stone.place.here.area()) / builder.case.tube.area()
}

test "the larva fills the tube, and leaves the rest in the heap" {
  builder = build(cone(), gravel().heap_of(150, 1), usual(), 2000)
  expect builder.has_finished() and coverage(builder) >= 70
  numbers = builder.case.stones.map(stone => stone.grain.number) + builder.heap.map(it => it.number)
  expect numbers.sorted() == List.filled_by(150, number => number)
}

test "trying more grains and angles makes a tighter case" {
  heap = gravel().heap_of(150, 2)
  careless = build(cone(), heap, Habits { handful: 1, angles: 1 }, 2000)
  expect coverage(careless) + 5 < coverage(build(cone(), heap, usual(), 2000))
}

test "a small heap is used up, and leaves the case unfinished" {
  count = each(0, 1, 9)
  builder = build(cone(), gravel().heap_of(count, 3), usual(), 2000)
  expect builder.case.stones.size == count and not builder.has_finished()
}

test "grains that are too large for the tube's length are all rejected" {
  short = Tube { tail: 30_000, mouth: 30_000, length: 300 }
  builder = build(short, gravel().heap_of(20, 4), usual(), 2000)
  expect builder.heap.size == 20 and builder.has_finished()
}

test "each grain of the handful is tried at each angle, and the losers wait their turn" {
  var builder = Larva(cone(), gravel().heap_of(8, 5), Habits { handful: 3, angles: 2 }, 2000)
  fits = builder.try_handful(builder.notch_at(0))
  expect fits.map(fit => fit.heap_index) == [0, 0, 1, 1, 2, 2]
  expect fits[0].spot != fits[1].spot
  builder.fill(0, fits)
  expect builder.handful().map(at => builder.heap[at].number) == [3, 4, 5]
}

test "a cemented grain is only turned and moved" (seed: Int) {
  quick = Habits { handful: 2, angles: 5 }
  for stone in build(cone(), gravel().heap_of(10, seed), quick, 2000).case.stones {
    loose = Shape.of(stone.grain.outline)
    placed = Shape.of(stone.place.here)
    expect placed.corners.size == loose.corners.size and stone.place.here.area() > 0
    for at in 0..loose.corners.size {
      for other in 0..at {
        before = loose.corners[at].minus(loose.corners[other]).length()
        expect (placed.corners[at].minus(placed.corners[other]).length() - before).abs() < 1.5
      }
    }
  }
}

// The heap is too small to reach the mouth, so no notch is sealed.
test "each grain goes over what was then the deepest notch" {
  tall = Tube { tail: 30_000, mouth: 45_000, length: 90_000 }
  var edge = Rim(tall, 2000)
  for stone in build(tall, gravel().heap_of(80, 6), usual(), 2000).case.stones {
    column = edge.deepest_notch() else panic("the case is unfinished")
    placed = Shape.of(stone.place.here)
    center = edge.frame(column).to_local(placed.center())
    expect center.x.abs() <= placed.diameter() / 2.0 + 20.0 and center.y >= -2.0
    edge.raise(stone.place.here)
  }
}
