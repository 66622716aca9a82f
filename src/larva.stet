// Builds a case as a larva does, one grain at a time.
import ./casing { Case }
import ./grain { Grain }
import ./notch { Notch }
import ./outline { Outline }
import ./rim { Rim }
import ./shape { Shape, Vector }
import ./tube { Tube }

// How many grains the larva tries in each notch, and at how many angles it tries each.
pub data Habits { handful: Int, angles: Int } where handful >= 1, angles >= 1

// One way that a grain could go into the notch. `heap_index` says which grain.
data Fit { heap_index: Int, spot: Outline, slack: Int }

// The earliest wins a tie.
fn snuggest(fits: [Fit]) -> Fit? {
  claim (result is none) == fits.is_empty()
  claim if result is some(best) {
    fits.has(best) and every fit in fits { best.slack <= fit.slack }
  }

  fits.min_by(fit => fit.slack)
}

fn stays_below_mouth(on: Tube, spot: Outline) -> Bool {
  spot.corners.all(corner => on.height_of(Vector.of(corner)) <= F64(on.length))
}

pub type Larva {
  pub readonly case: Case,
  pub readonly heap: List<Grain>,
  edge: Rim,
  pub readonly habits: Habits,
  // The larva works through the heap from here, and wraps around, so every grain gets its turn.
  next: Size,
}
  // No grain sticks out past the mouth.
  claim every stone in @case.stones { stays_below_mouth(@case.tube, stone.place.here) }
  // The record of the rim has every grain of the case, and no other.
  claim @edge.follows(@case.tube, @case.stones.map(stone => stone.place.here))

fn Larva.new(on: Tube, take heap: List<Grain>, habits: Habits, smallest_grain: Int) -> Larva {
  Larva { case: Case(on), heap, edge: Rim(on, smallest_grain), habits, next: 0 }
}

// Returns the positions in the heap of the grains whose turn it is.
fn Larva.handful(self) -> List<Int> {
  claim result.size == min(@habits.handful, @heap.size)
  claim every at, position in result {
    0 <= position < @heap.size and every other in 0..at { result[other] != position }
  }

  List.filled_by(min(@habits.handful, @heap.size), offset => (@next + offset) % @heap.size)
}

// Returns the notch at a column, with all that the handful could run into there.
fn Larva.notch_at(self, column: Int) -> Notch {
  var widest = 0.0
  for at in @handful() { widest = max(widest, Shape.of(@heap[at].outline).diameter()) }

  Notch(@case, @edge.frame(column), widest)
}

// Tries each grain of the handful at each angle, and keeps those that don't stick out of the mouth.
fn Larva.try_handful(self, target: Notch) -> List<Fit> {
  // Each fit is a seat of its own grain, and has that seat's score.
  claim every fit in result {
    @handful().has(fit.heap_index)
      and target.seats(@heap[fit.heap_index].outline, @habits.angles).has(fit.spot)
      and stays_below_mouth(@case.tube, fit.spot)
      and fit.slack == target.slack(fit.spot)
  }

  // No other seat is left out.
  claim every at in @handful() {
    every spot in target.seats(@heap[at].outline, @habits.angles) {
      if stays_below_mouth(@case.tube, spot) {
        any fit in result { fit.spot == spot }
      }
    }
  }

  var fits = List<Fit>()
  for heap_index in @handful() {
    for spot in target.seats(@heap[heap_index].outline, @habits.angles) {
      if stays_below_mouth(@case.tube, spot) {
        fits.push(Fit { heap_index, spot, slack: target.slack(spot) })
      }
    }
  }

  fits
}

// Every grain is either in the case or in the heap, so this never changes.
pub spec fn Larva.copies_of(self, one: Grain) -> Int {
  @case.stones.count(stone => stone.grain == one) + @heap.count(loose => loose == one)
}

// Moves the grain that fits best from the heap to the case, or seals the notch if there's no fit.
fn Larva.fill(edit self, column: Int, fits: [Fit]) {
  proved require every fit in fits { stays_below_mouth(@case.tube, fit.spot) }
  claim every one: Grain { @copies_of(one) == (old self).copies_of(one) }
  claim before Rim.seal(_, _, _) { fits.is_empty() }
  claim if fits.is_empty() {
    @case.stones == old @case.stones
  } else {
    @case.stones.size == (old @case.stones).size + 1 and any best in fits {
      (every fit in fits { best.slack <= fit.slack })
        and @case.stones[@case.stones.size - 1].place.here == best.spot
        and (old @heap).get(best.heap_index) == @case.stones[@case.stones.size - 1].grain
    }
  }

  tried = @handful()
  @next = (@next + tried.size) % @heap.size
  best = snuggest(fits) else {
    // These grains would do no better a step to the side, and a large one has many such steps.
    narrowest = tried.map(at => @heap[at].outline.bounds.width()).min() else panic("none was tried")
    @edge.seal(column, reach: narrowest / 8)
    return
  }

  chosen = @heap.remove(best.heap_index)
  if best.heap_index < @next { @next -= 1 }
  @case.cement(chosen, best.spot) catch refusal { panic("a seated grain {refusal}") }
  @edge.raise(best.spot)
}

// Takes one turn. Every grain that gets into the case comes through here.
fn Larva.work(edit self, column: Int) {
  proved require @edge.deepest_notch() == column

  spec before = old self
  spec target = before.notch_at(column)
  spec count = before.case.stones.size

  // What's cemented is one of the handful, seated in this notch.
  claim @case.stones.size <= count + 1
  claim if @case.stones.get(count) is some(added) {
    any at in before.handful() {
      added.grain == before.heap[at]
        and target.seats(before.heap[at].outline, @habits.angles).has(added.place.here)
    }
  }

  // If any of them has a seat below the mouth, then one is cemented, and no such seat is snugger.
  claim every at in before.handful() {
    every spot in target.seats(before.heap[at].outline, @habits.angles) {
      if stays_below_mouth(@case.tube, spot) {
        @case.stones.get(count) is some(added)
          and target.slack(added.place.here) <= target.slack(spot)
      }
    }
  }

  @fill(column, @try_handful(@notch_at(column)))
}

// Works until the case reaches the mouth all around, or the heap is used up.
pub fn build(on: Tube, heap: [Grain], habits: Habits, smallest_grain: Int) -> Larva {
  // No grain is lost, made up or used twice.
  claim every one: Grain { result.copies_of(one) == heap.count(loose => loose == one) }
  claim result.case.tube == on and result.habits == habits
  claim result.heap.is_empty() or result.has_finished()
  claim never uses Case.cement except [Larva.work]
  claim never uses Rim.seal except [Larva.work]

  var builder = Larva(on, copy heap, habits, smallest_grain)
  while not builder.heap.is_empty() and builder.edge.deepest_notch() is some(column) {
    builder.work(column)
  }

  builder
}

// This is false if the heap ran out first.
pub fn Larva.has_finished(self) -> Bool { @edge.deepest_notch() is none }
