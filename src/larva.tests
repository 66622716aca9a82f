import random
import ./chart { chart_of }
import ./fixtures { block_around, polygon, slate }
import ./grain { Mineral, Mix, plain_symbol }
import ./plain
import ./shape { Vector }

fn cone() -> Tube { Tube { tail: 30_000, mouth: 45_000, length: 20_000 } }

fn assorted() -> Mix { Mix { sizes: [2000, 4000, 7000], minerals: Mineral.all } }

fn usual() -> Habits { Habits { handful: 6, angles: 12 } }

// The only stretch when there's no design.
const whole_length = Stretch { symbol: plain_symbol, from: 0, to: 1 }

// These two are for a case with no design, and a heap that isn't replenished.
fn plain_larva(on: Tube, heap: [Grain], habits: Habits, smallest_grain: Int) -> Larva {
  Larva(on, copy heap, habits, smallest_grain, Chart.filled(plain_symbol))
}

fn plain_build(on: Tube, heap: [Grain], habits: Habits, smallest_grain: Int) -> Larva {
  build(on, heap, habits, smallest_grain, Chart.filled(plain_symbol), source: none)
}

fn Larva.fits_at(self, column: Int, stretch: Stretch) -> List<Fit> {
  @try_handful(stretch.symbol, @notch_at(column, stretch.symbol), @room_in(column, stretch))
}

test "the larva fills the tube, and leaves the rest in the heap" {
  builder = plain_build(cone(), assorted().heap_of(150, 1), usual(), 2000)
  expect builder.has_finished() and builder.case.percent_covered() >= 70
  numbers = builder.case.stones.map(stone => stone.grain.number) + builder.heap.map(it => it.number)
  expect numbers.sorted() == List.filled_by(150, number => number)
}

test "trying more grains and angles makes a tighter case" {
  heap = assorted().heap_of(150, 2)
  careless = plain_build(cone(), heap, Habits { handful: 1, angles: 1 }, 2000)
  careful = plain_build(cone(), heap, usual(), 2000)
  expect careless.case.percent_covered() + 5 < careful.case.percent_covered()
}

test "a small heap is used up, and leaves the case unfinished" {
  count = each(0, 1, 9)
  builder = plain_build(cone(), assorted().heap_of(count, 3), usual(), 2000)
  expect builder.case.stones.size == count and not builder.has_finished()
}

test "grains that are too large for the tube's length are all rejected" {
  short = Tube { tail: 30_000, mouth: 30_000, length: 300 }
  builder = plain_build(short, assorted().heap_of(20, 4), usual(), 2000)
  expect builder.heap.size == 20 and builder.has_finished()
}

test "each grain of the handful is tried at each angle, and the losers wait their turn" {
  var builder =
    plain_larva(cone(), assorted().heap_of(8, 5), Habits { handful: 3, angles: 2 }, 2000)
  fits = builder.fits_at(0, whole_length)
  expect fits.map(fit => fit.heap_index) == [0, 0, 1, 1, 2, 2]
  expect fits[0].spot != fits[1].spot
  expect builder.fill(plain_symbol, fits)
  expect builder.handful(plain_symbol).map(at => builder.heap[at].number) == [3, 4, 5]
}

test "a cemented grain is only turned and moved" (seed: Int) {
  quick = Habits { handful: 2, angles: 5 }
  for stone in plain_build(cone(), assorted().heap_of(10, seed), quick, 2000).case.stones {
    loose = Shape.of(stone.grain.outline)
    placed = Shape.of(stone.place.here)
    expect placed.corners.size == loose.corners.size and stone.place.here.area() > 0
    for at in 0..loose.corners.size {
      for other in 0..at {
        before = loose.corners[at].minus(loose.corners[other]).length()
        expect (placed.corners[at].minus(placed.corners[other]).length() - before).abs() < 1.5
      }
    }
  }
}

// The heap is too small to reach the mouth, so no notch is sealed.
test "each grain goes over what was then the deepest notch" {
  tall = Tube { tail: 30_000, mouth: 45_000, length: 90_000 }
  var rim = Rim(tall, 2000)
  for stone in plain_build(tall, assorted().heap_of(80, 6), usual(), 2000).case.stones {
    column = rim.deepest_notch() else panic("the case is unfinished")
    placed = Shape.of(stone.place.here)
    center = rim.frame(column).to_local(placed.center())
    expect center.x.abs() <= placed.diameter() / 2.0 + 20.0 and center.y >= -2.0
    rim.raise(stone.place.here)
  }
}

test "each fit is as deep as it can go, and its score is the average gap around it" {
  on = each(cone(), Tube { tail: 30_000, mouth: 30_000, length: 20_000 })
  mix = each(assorted(), Mix { sizes: [1000, 1000, 7000], minerals: [:slate] })
  var builder =
    plain_larva(on, mix.heap_of(40, 7), Habits { handful: 2, angles: 3 }, mix.smallest())
  while not builder.heap.is_empty() and builder.rim.deepest_notch() is some(column) {
    obstacles = plain.obstacles_in(builder.case)
    for fit in builder.fits_at(column, whole_length) {
      expect not plain.has_deeper_seat(fit.spot, builder.rim.frame(column), obstacles)
      expect (F64(fit.slack) / 1e6 - plain.average_gap(fit.spot, obstacles)).abs() < 0.001
    }

    builder.work(column)
  }
}

test "the larva sees all that a grain could feel from the far side of a notch" {
  specks = Mix { sizes: [1000], minerals: [:garnet] }.heap_of(60, 1)
  var builder = plain_build(cone(), specks, Habits { handful: 1, angles: 1 }, 1000)
  builder.heap = Mix { sizes: [7000], minerals: [:garnet] }.heap_of(1, 1)
  loose = Shape.of(builder.heap[0].outline)
  aside = Vector { x: each(-0.5, 0.5) * loose.diameter(), y: 0.0 }
  bottom = builder.rim.frame(100)
  spot = loose.mapped(corner => bottom.to_flat(corner.plus(aside))).rounded()
  expect builder.notch_at(100, plain_symbol).slack(spot)
    == Notch(builder.case, bottom, 1e9).slack(spot)
}

test "of two fits that score the same, the one that was tried first wins" {
  spot = assorted().heap_of(1, 1)[0].outline
  slacks = [9, 4, 7, 4]
  fits = List.filled_by(4, heap_index => Fit { heap_index, spot, slack: slacks[heap_index] })
  expect snuggest(fits)?.heap_index == 1
}

test "handfuls go through the heap in order, and start over at its end" (seed: Int) {
  handful = each(1, 3, 5)
  var builder =
    plain_larva(cone(), assorted().heap_of(9, seed), Habits { handful, angles: 1 }, 2000)
  var queue = List.filled_by(9, number => number)
  while not queue.is_empty() and builder.rim.deepest_notch() is some(column) {
    tried = copy queue.first_items(handful)
    expect builder.handful(plain_symbol).map(at => builder.heap[at].number) == tried
    builder.work(column)
    queue =
      (queue[tried.size..] + tried).filter(number => builder.heap.any(it => it.number == number))
  }
}

test "a notch that nothing fits is closed for an eighth of the narrowest grain to either side" {
  heap = [16_000, 8000].map(width => {
    slate(polygon([(-width / 2, -900), (width / 2, -900), (0, 1800)]), number: width)
  })

  // The columns are 0.5 mm wide.
  var builder = plain_larva(Tube { tail: 80_000, mouth: 80_000, length: 300 }, heap, usual(), 3000)
  builder.work(0)
  expect builder.heap == heap
  expect builder.rim.heights == [300, 300, 300] + List.filled(155, 0) + [300, 300]
}

// Returns a heap of squares, each with this symbol and width. At one angle, a square that's w wide
// sits on the collar with its center w / 2 + 4 micrometers up.
fn squares(kinds: [(Char, Int)]) -> List<Grain> {
  List.filled_by(kinds.size, number => {
    (symbol, width) = kinds[number]
    Grain { ..slate(block_around(0, 0, width / 2, width / 2), number), symbol }
  })
}

// Its tube is 12 mm long, and its columns are 0.5 mm wide.
fn larva_for(rows: Str, kinds: [(Char, Int)], handful: Int = 1) -> Larva {
  on = Tube { tail: 80_000, mouth: 80_000, length: 12_000 }
  Larva(on, squares(kinds), Habits { handful, angles: 1 }, 3000, chart_of(rows))
}

fn Larva.cemented(self) -> List<Int> { @case.stones.map(stone => stone.grain.number) }

test "a grain's center may be at the top of its stretch, but no higher" {
  (width, winner) = each((5992, 1), (5994, 0))
  var builder = larva_for("b b b a", [('b', 2000), ('a', width)])
  builder.work(0)
  expect builder.cemented() == [winner]
}

test "a stretch isn't passed over while one grain of its handful fits" {
  var builder = larva_for("b b b a", [('b', 2000), ('a', 9000), ('a', 5000)], handful: 2)
  builder.work(0)
  expect builder.cemented() == [2]
}

test "a mix that comes again higher up gets a new handful, and that stretch's top" {
  var builder = larva_for("a a a a b a", [('a', 5000), ('a', 9000), ('b', 9000)])
  builder.work(0)
  expect builder.cemented() == [1]
}

test "a notch is closed only when its last stretch has failed" {
  (width, cemented): (Int, List<Int>) = each((11_000, [2]), (13_000, []))
  var builder = larva_for("c c c c b a", [('a', 9000), ('b', 9000), ('c', width)])
  builder.work(0)
  expect builder.cemented() == cemented and builder.ran_out_of is none
  expect (builder.rim.heights[0] == 12_000) == cemented.is_empty()
}

test "the stretches start at the bottom of the notch, and not at its sides" {
  var builder = larva_for("b b b a", [('a', 5900), ('b', 2000), ('a', 1000)])
  builder.work(0)
  expect builder.rim.heights[5] == 5904 and builder.rim.heights[6] == 0
  builder.work(6)
  expect builder.cemented() == [0, 2]
}

test "the larva stops at an empty mix, even if a later stretch has a fit" {
  var builder = larva_for("c c c c b a", [('a', 9000), ('c', 2000)])
  builder.work(0)
  expect builder.ran_out_of == 'b' and builder.heap.size == 2 and builder.rim.heights.max() == 0
}

test "an empty mix doesn't stop the larva until it's needed" {
  builder = larva_for("b a", [('a', 2000), ('a', 2000)])
  built = build(builder.case.tube, builder.heap, builder.habits, 3000, builder.chart, none)
  expect built.cemented() == [0, 1] and built.ran_out_of == 'a'
}

test "a notch isn't closed into a column that has other stretches" {
  var builder = larva_for("aab aab", [('a', 16_000), ('b', 2000)])
  builder.work(0)
  expect builder.rim.heights == List.filled(5, 12_000) + List.filled(155, 0)

  // The chart's first two columns are alike, and meet after the rim's column 52.
  builder.work(52)
  expect builder.rim.heights[47..58] == [0] + List.filled(9, 12_000) + [0]
}

test "a notch is closed by the narrowest grain that was tried for any stretch" {
  var builder = larva_for("b b b a", [('a', 8000), ('b', 16_000)])
  builder.work(80)
  expect builder.rim.heights.count(height => height > 0) == 5
}

// A plain model keeps a queue for each mix, and sends each handful to the back of it.
test "each mix keeps its own place in the order of handfuls" (seed: Int) {
  handful = each(1, 2, 5)
  var rng = random.new(seed), queues = Map<Char, List<Int>>()
  heap = squares(List.filled_by(24, _ => (['a', 'b'][rng.below(2)], 2000 * rng.between(1, 7))))
  for loose in heap { queues.get_or_insert(loose.symbol, []).push(loose.number) }
  var builder = Larva(cone(), heap, Habits { handful, angles: 1 }, 2000, chart_of("ab ba ab"))
  while builder.rim.deepest_notch() is some(column) {
    stretches = builder.stretches(column, builder.rim.heights[column])
    stretch = stretches[rng.below(stretches.size)]
    edit queue = queues.get_or_insert(stretch.symbol, [])
    tried = copy queue.first_items(handful)
    expect builder.handful(stretch.symbol).map(at => builder.heap[at].number) == tried
    if tried.is_empty() { break }
    if not builder.try_stretch(column, stretch) { builder.rim.seal(column) }
    queue = (queue[tried.size..] + tried).filter(number => not builder.cemented().has(number))
  }
}

test "with a source, pebbles fill a thin stripe and leave the heap as large as it was" {
  source = Quarry {
    mixes: [
      Mix { symbol: 'o', sizes: [7000], minerals: [:garnet] },
      Mix { symbol: '.', sizes: [3000], minerals: [:slate] },
    ],
    seed: 1,
  }

  count = each(1, 4)
  heap = source.heap_of([count, count])
  builder =
    build(cone(), heap, Habits { handful: 2, angles: 4 }, 3000, chart_of(". . . . o"), source)
  expect builder.has_finished() and builder.heap.size == heap.size
  expect builder.case.stones.count(stone => stone.grain.mineral == :garnet) > 4
  numbers = builder.cemented() + builder.heap.map(it => it.number)
  expect numbers.sorted() == List.filled_by(numbers.size, number => number)
}

type Rows = Int where 1 <= it <= 12

// The plain way is to seat every grain at every angle, and then see which there's room for.
test "no fit is lost by passing over the grains that are too large" (seed: Int, rows: Rows) {
  set_time_limit(120s)
  on = Tube { tail: 28_000, mouth: each(28_000, 52_000), length: 12_000 }
  source = Quarry {
    mixes: [
      Mix { symbol: 'o', sizes: [4000, 7000], minerals: Mineral.all },
      Mix { symbol: '.', sizes: [2000], minerals: Mineral.all },
    ],
    seed,
  }

  stripes = chart_of(List.filled_by(rows, row => ["o.", "..", "oo"][row % 3]).join(" "))
  var builder =
    Larva(on, source.heap_of([20, 100]), Habits { handful: 2, angles: 4 }, 2000, stripes)
  while builder.ran_out_of is none and builder.rim.deepest_notch() is some(column) {
    for stretch in builder.stretches(column, builder.rim.heights[column]).first_items(2) {
      target = builder.notch_at(column, stretch.symbol)
      spots =
        builder.handful(stretch.symbol).flat_map(at => target.seats(builder.heap[at].outline, 4))
      expect builder.fits_at(column, stretch).map(fit => fit.spot)
        == spots.filter(spot => builder.room_in(column, stretch).holds(spot))
    }

    builder.work(column)
  }
}
