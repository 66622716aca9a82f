// Makes the heap of grains that the larva chooses from.
import math { tau }
import random
import ./form
import ./outline { Outline }
import ./shape { Shape, Vector }

// Each mineral breaks in its own way. `slimness` is the least width, as a percentage of length.
pub table Mineral | fewest_corners: Int | most_corners: Int | slimness: Int {
  quartz          | 5                   | 7                 | 65
  granite         | 6                   | 9                 | 70
  sandstone       | 8                   | 11                | 70
  jasper          | 6                   | 9                 | 62
  garnet          | 6                   | 8                 | 88
  olivine         | 6                   | 9                 | 68
  turquoise       | 8                   | 11                | 68
  slate           | 5                   | 7                 | 50
  basalt          | 6                   | 9                 | 70
  pyrite          | 5                   | 6                 | 85
}

// The symbol of the only mix, when there's no design.
pub const plain_symbol: Char = '.'

// The outline has its center of mass at the origin. The symbol is that of its mix.
pub data Grain { number: Int, mineral: Mineral, outline: Outline, symbol: Char = plain_symbol }

// The kinds of grain that go by one symbol. The sizes are in micrometers. An entry that's repeated
// is drawn that much more often.
pub data Mix { sizes: List<Int>, minerals: List<Mineral>, symbol: Char = plain_symbol }
  where sizes.size > 0, minerals.size > 0

pub fn Mix.smallest(self) -> Int { @sizes.min() else panic("a mix has a size") }

pub fn Mix.largest(self) -> Int { @sizes.max() else panic("a mix has a size") }

// The grain is convex, belongs to this mix, and has one of its sizes and one of its minerals.
pub spec fn Mix.allows(self, made: Grain) -> Bool {
  form.is_convex(made.outline)
    and made.symbol == @symbol
    and @minerals.has(made.mineral)
    and any size in @sizes { form.has_size(made.outline, size) }
}

fn uniform(edit rng: random.Rng, low: F64, high: F64) -> F64 { low + (high - low) * rng.float() }

// Corners that are taken in order around an ellipse always make a convex polygon. Each stays near
// its own share of the turn, so that rounding can't dent the polygon, and it's never a sliver.
fn chip(edit rng: random.Rng, mineral: Mineral) -> Shape {
  count = rng.between(mineral.fewest_corners, mineral.most_corners)
  width = uniform(edit rng, F64(mineral.slimness), F64(min(mineral.slimness + 25, 100))) / 100.0
  start = rng.float()
  turn = Vector.toward(tau * rng.float())
  var corners = List<Vector>()
  for at in 0..count {
    spot = Vector.toward(tau * (start + (F64(at) + uniform(edit rng, -0.3, 0.3)) / F64(count)))
    corners.push(Vector { x: spot.x, y: spot.y * width }.turned(turn))
  }

  Shape { corners }
}

// A grain depends only on the seed and its number, so a larger heap begins with the smaller one.
pub fn Mix.grain(self, seed: Int, number: Int) -> Grain {
  claim @allows(result) and result.number == number

  var rng = random.stream(seed, number)
  size = @sizes[rng.below(@sizes.size)]
  mineral = @minerals[rng.below(@minerals.size)]
  rough = chip(edit rng, mineral)
  center = rough.center()

  // This leaves a margin for rounding, so that the grain is within 80% to 100% of its size.
  scale = F64(size) * uniform(edit rng, 0.802, 0.998) / rough.diameter()
  made = rough.mapped(it => it.minus(center).times(scale)).rounded()
  if not form.has_no_dent(made) { panic("a new grain isn't convex") }
  if not form.fits_size(made, size) { panic("a new grain is the wrong size") }
  Grain { number, mineral, outline: made, symbol: @symbol }
}

// The grains are numbered from `first`.
pub fn Mix.heap_of(self, count: Size, seed: Int, first: Size = 0) -> List<Grain> {
  claim result.size == count
  claim every at, made in result { @allows(made) and made.number == first + at }

  List.filled_by(count, at => @grain(seed, first + at))
}

// Returns the smallest heap whose grains add up to this many square micrometers.
pub fn Mix.heap_covering(self, area: Int, seed: Int) -> List<Grain> {
  claim every at, made in result { @allows(made) and made.number == at }

  var heap = List<Grain>(), covered = 0
  while covered < area {
    next = @grain(seed, heap.size)
    covered += next.outline.area()
    heap.push(next)
  }

  heap
}

// Grains that are numbered in order are all different.
pub proof fn numbered_grains_differ(heap: [Grain], one: Grain) {
  require every at, made in heap { made.number == at }
  claim heap.count(loose => loose == one) <= 1

  if not heap.is_empty() { numbered_grains_differ(heap[..heap.size - 1], one) }
}
