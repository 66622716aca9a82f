// Builds a case as a larva does, one grain at a time.
import ./casing { Case }
import ./chart { Chart, Share, Stretch }
import ./grain { Grain }
import ./notch { Notch }
import ./outline { Outline }
import ./quarry { Quarry }
import ./rim { Rim }
import ./room { Room, stays_below_mouth }
import ./shape { Shape }
import ./tube { Tube }

// How many grains the larva tries in each notch, and at how many angles it tries each.
pub data Habits { handful: Int, angles: Int } where handful >= 1, angles >= 1

// One way that a grain could go into the notch. `heap_index` says which grain.
data Fit { heap_index: Int, spot: Outline, slack: Int }

// The earliest wins a tie.
fn snuggest(fits: [Fit]) -> Fit? {
  claim (result is none) == fits.is_empty()
  claim if result is some(best) {
    fits.has(best) and every fit in fits { best.slack <= fit.slack }
  }

  fits.min_by(fit => fit.slack)
}

// Returns where the first few grains of a mix are, among those at `from..to`.
fn positions_of(heap: [Grain], symbol: Char, from: Int, to: Int, most: Int) -> List<Int> {
  require 0 <= from <= to <= heap.size, most >= 0
  claim result.size == min(most, heap[from..to].count(loose => loose.symbol == symbol))
  claim every at, position in result {
    from <= position < to
      and heap[position].symbol == symbol
      and every other in 0..at { result[other] < position }
  }

  var found = List<Int>()
  for position in from..to {
    // No grain of the mix has been skipped so far.
    invariant found.size == heap[from..position].count(loose => loose.symbol == symbol)
      and found.size <= most

    if found.size == most { break }
    if heap[position].symbol == symbol { found.push(position) }
  }

  found
}

pub type Larva {
  pub readonly case: Case,
  pub readonly heap: List<Grain>,
  rim: Rim,
  pub readonly habits: Habits,
  pub readonly chart: Chart,
  // By symbol, where each mix's next handful starts in the heap. It starts over at the end, so
  // every grain gets its turn. A mix that it hasn't tried yet starts at 0.
  next: Map<Char, Size> = Map(),
  // The larva has stopped, since it needed a handful of the mix with this symbol and there was
  // none.
  pub readonly ran_out_of: Char? = none,
  // The grains that have been added to the first heap.
  pub readonly replacements: ProofOnly<List<Grain>> = proof_only([]),
}
  // No grain sticks out past the mouth.
  claim every stone in @case.stones { stays_below_mouth(@case.tube, stone.place.here) }
  // The record of the rim has every grain of the case, and no other.
  claim @rim.follows(@case.tube, @case.stones.map(stone => stone.place.here))

fn Larva.new(
  on: Tube,
  take heap: List<Grain>,
  habits: Habits,
  smallest_grain: Int,
  chart: Chart,
) -> Larva {
  Larva { case: Case(on), heap, rim: Rim(on, smallest_grain), habits, chart }
}

// Returns the positions in the heap of the grains of a mix whose turn it is.
fn Larva.handful(self, symbol: Char) -> List<Int> {
  claim result.size == min(@habits.handful, @heap.count(loose => loose.symbol == symbol))
  claim every at, position in result {
    0 <= position < @heap.size
      and @heap[position].symbol == symbol
      and every other in 0..at { result[other] != position }
  }

  start = @next.get(symbol) else 0
  ahead = positions_of(@heap, symbol, start, @heap.size, most: @habits.handful)
  ahead + positions_of(@heap, symbol, 0, start, most: @habits.handful - ahead.size)
}

// Returns the notch at a column, with all that the mix's handful could run into there.
fn Larva.notch_at(self, column: Int, symbol: Char) -> Notch {
  var widest = 0.0
  for at in @handful(symbol) { widest = max(widest, Shape.of(@heap[at].outline).diameter()) }

  Notch(@case, @rim.frame(column), widest)
}

// Returns the stretches up a column, from this height to the mouth.
fn Larva.stretches(self, column: Int, height: Int) -> List<Stretch> {
  @chart.stretches(@rim.way_around(column), Share { part: height, whole: @case.tube.length })
}

// Returns the room that a stretch leaves over the notch at a column.
fn Larva.room_in(self, column: Int, stretch: Stretch) -> Room {
  claim result.tube == @case.tube and result.bottom == @rim.heights[column]
  claim result.top_row == stretch.to and result.row_count == @chart.columns[0].size

  Room {
    tube: @case.tube,
    bottom: @rim.heights[column],
    top_row: stretch.to,
    row_count: @chart.row_count(),
  }
}

// Returns the seats that there's room for, of each grain of the mix's handful at each angle. It
// saves time by not seating a grain that the room rules out.
fn Larva.try_handful(self, symbol: Char, target: Notch, room: Room) -> List<Fit> {
  // Each fit is a seat of its own grain, and has that seat's score.
  claim every fit in result {
    @handful(symbol).has(fit.heap_index)
      and target.seats(@heap[fit.heap_index].outline, @habits.angles).has(fit.spot)
      and room.holds(fit.spot)
      and fit.slack == target.slack(fit.spot)
  }

  // No other seat is left out, unless the room is less than ample and its grain was ruled out.
  claim every at in @handful(symbol) {
    every spot in target.seats(@heap[at].outline, @habits.angles) {
      if room.must_keep(target, @heap[at].outline, spot) {
        any fit in result { fit.spot == spot }
      }
    }
  }

  var fits = List<Fit>()
  held = @handful(symbol)
  for done, heap_index in held {
    // No seat has been left out so far. Without this, the proof takes a long search.
    invariant every at in held[..done] {
      every spot in target.seats(@heap[at].outline, @habits.angles) {
        if room.must_keep(target, @heap[at].outline, spot) {
          any fit in fits { fit.spot == spot }
        }
      }
    }

    loose = @heap[heap_index].outline
    if room.rules_out(target, loose) { continue }
    for spot in target.seats(loose, @habits.angles) {
      if room.holds(spot) {
        fits.push(Fit { heap_index, spot, slack: target.slack(spot) })
      }
    }
  }

  fits
}

// Every grain is either in the case or in the heap, so only a replacement changes this.
pub spec fn Larva.copies_of(self, one: Grain) -> Int {
  @case.stones.count(stone => stone.grain == one) + @heap.count(loose => loose == one)
}

spec fn Larva.loose_of(self, symbol: Char) -> Int { @heap.count(loose => loose.symbol == symbol) }

// Going from `before` to this took no grain from the heap but the one that was cemented, if any.
spec fn Larva.is_a_step_from(self, before: Larva) -> Bool {
  added = @case.stones.get(before.case.stones.size)
  @case.stones.size + @heap.size == before.case.stones.size + before.heap.size
    and (every one: Grain { @copies_of(one) == before.copies_of(one) })
    and every symbol: Char {
      before.loose_of(symbol)
        == @loose_of(symbol) + if added?.grain.symbol == symbol { 1 } else { 0 }
    }
}

// Ends the turn of a mix's handful, and moves the grain that fits best from the heap to the case.
// Returns false if there's no fit.
fn Larva.fill(edit self, symbol: Char, fits: [Fit]) -> Bool {
  proved require every fit in fits { stays_below_mouth(@case.tube, fit.spot) }
  claim @is_a_step_from(old self)
  claim result == not fits.is_empty()
  claim if fits.is_empty() {
    identical(self, Larva { ..old self, next: @next })
  } else {
    @case.stones.size == (old @case.stones).size + 1 and any best in fits {
      (every fit in fits { best.slack <= fit.slack })
        and @case.stones[@case.stones.size - 1].place.here == best.spot
        and (old @heap).get(best.heap_index) == @case.stones[@case.stones.size - 1].grain
    }
  }

  @next[symbol] = 1 + (@handful(symbol).last() else panic("none was tried"))
  best = snuggest(fits) else return false
  chosen = @heap.remove(best.heap_index)
  for _, edit start in @next {
    if best.heap_index < start { start -= 1 }
  }

  @case.cement(chosen, best.spot) catch refusal { panic("a seated grain {refusal}") }
  @rim.raise(best.spot)
  true
}

// Tries a handful for one stretch, and returns whether a grain was cemented. Every grain that gets
// into the case comes through here.
fn Larva.try_stretch(edit self, column: Int, stretch: Stretch) -> Bool {
  proved require @rim.deepest_notch() == column

  spec before = old self
  spec target = before.notch_at(column, stretch.symbol)
  spec room = before.room_in(column, stretch)
  spec count = before.case.stones.size

  // A handful with no fit only loses its turn.
  claim @is_a_step_from(before)
  claim if not result { identical(self, Larva { ..old self, next: @next }) }

  // What's cemented is one of the handful, seated in this notch, and there's room for it.
  claim @case.stones.size == if result { count + 1 } else { count }
  claim if @case.stones.get(count) is some(added) {
    added.grain.symbol == stretch.symbol
      and room.holds(added.place.here)
      and any at in before.handful(stretch.symbol) {
        added.grain == before.heap[at]
          and target.seats(before.heap[at].outline, @habits.angles).has(added.place.here)
      }
  }

  // If the handful has a seat that must be kept, then a grain is cemented, and no such seat is
  // snugger. Where the room is ample, that's every seat with room.
  claim every at in before.handful(stretch.symbol) {
    every spot in target.seats(before.heap[at].outline, @habits.angles) {
      if room.must_keep(target, before.heap[at].outline, spot) {
        @case.stones.get(count) is some(added)
          and target.slack(added.place.here) <= target.slack(spot)
      }
    }
  }

  symbol = stretch.symbol
  @fill(symbol, @try_handful(symbol, @notch_at(column, symbol), @room_in(column, stretch)))
}

// Takes one turn: cements a grain in the notch, or closes it, or finds a mix empty.
fn Larva.work(edit self, column: Int) {
  proved require @rim.deepest_notch() == column

  spec above = (old self).stretches(column, (old self).rim.heights[column])
  spec count = (old self).case.stones.size

  // The stretches are tried in order until one has a fit, and the notch is closed only if none has.
  claim before Larva.try_stretch(_, notch, stretch) {
    notch == column
      and above.get(Larva.try_stretch.calls.size) == stretch
      and not Larva.try_stretch returned true
  }

  claim before Rim.seal(_, _) {
    Larva.try_stretch.calls.size == above.size and not Larva.try_stretch returned true
  }

  // The larva only stops for the mix of the stretch whose turn it is.
  claim if @ran_out_of != old @ran_out_of {
    above.get(Larva.try_stretch.calls.size) is some(needed)
      and @ran_out_of == needed.symbol
      and @loose_of(needed.symbol) == 0
      and identical(@rim, old @rim)
      and @case.stones.size == count
  }

  claim @is_a_step_from(old self)

  // What's cemented is from the mix of one of those stretches, and isn't centered above it.
  claim @case.stones.size <= count + 1
  claim if @case.stones.get(count) is some(added) {
    any stretch in above {
      added.grain.symbol == stretch.symbol
        and (old self).room_in(column, stretch).holds(added.place.here)
    }
  }

  bottom = @rim.heights[column]
  stretches = @stretches(column, bottom)
  var narrowest = Int.max_value()
  for at, stretch in stretches {
    // Each stretch below this one has been tried, and its handful has only lost its turn.
    invariant identical(self, Larva { ..old self, next: @next })
    invariant Larva.try_stretch.calls.size == at and not Larva.try_stretch returned true

    width = @handful(stretch.symbol).map(held => @heap[held].outline.bounds.width()).min() else {
      @ran_out_of = stretch.symbol
      return
    }

    if @try_stretch(column, stretch) { return }
    narrowest = min(narrowest, width)
  }

  // These grains would do no better a step to the side, and a large one has many such steps. Where
  // the chart changes, other grains might.
  for beside in @rim.columns_near(column, reach: narrowest / 8) {
    if @stretches(beside, bottom) == stretches { @rim.seal(beside) }
  }
}

// Adds a new grain of a mix to the end of the heap.
fn Larva.replace(edit self, symbol: Char, source: Quarry) {
  claim @heap.last() is some(added)
    and @heap == old @heap + [added]
    and @replacements == old @replacements + [added]
    and source.allows(added)
    and added.symbol == symbol
    and added.number == @case.stones.size + (old @heap).size

  fresh = source.grain(symbol, number: @case.stones.size + @heap.size)
  @replacements = proof_only(@replacements + [fresh])
  @heap.push(fresh)
}

// Works until no notch is open, or a mix that's needed is used up. A notch that nothing fits is
// closed, so even a finished case may be bare. If there's a `source`, each grain that's cemented is
// replaced from it.
pub fn build(
  on: Tube,
  heap: [Grain],
  habits: Habits,
  smallest_grain: Int,
  chart: Chart,
  source: Quarry?,
) -> Larva {
  // No grain is lost or used twice, and none is made up but the source's.
  claim every one: Grain {
    result.copies_of(one) == (heap + result.replacements).count(loose => loose == one)
  }

  claim every at, fresh in result.replacements {
    source is some(pit) and pit.allows(fresh) and fresh.number == heap.size + at
  }

  // With a source, a mix can only be empty if it always was.
  claim if source is not none and result.ran_out_of is some(symbol) {
    every loose in heap { loose.symbol != symbol }
  }

  claim result.case.tube == on and result.habits == habits and result.chart == chart
  claim match result.ran_out_of {
    some(symbol) => not result.has_finished()
      and every loose in result.heap { loose.symbol != symbol }
    none => result.has_finished()
  }

  claim never uses Case.cement except [Larva.try_stretch]
  claim never uses Larva.try_stretch except [Larva.work]
  claim never uses Rim.seal except [Larva.work]

  var builder = Larva(on, copy heap, habits, smallest_grain, chart)
  while builder.ran_out_of is none and builder.rim.deepest_notch() is some(column) {
    invariant every one: Grain {
      builder.copies_of(one)
        == heap.count(loose => loose == one) + builder.replacements.count(loose => loose == one)
    }

    invariant builder.case.stones.size + builder.heap.size == heap.size + builder.replacements.size

    invariant if source is not none {
      every symbol: Char {
        builder.loose_of(symbol) == heap.count(loose => loose.symbol == symbol)
      }
    }

    invariant if builder.ran_out_of is some(symbol) {
      not builder.has_finished() and builder.loose_of(symbol) == 0
    }

    count = builder.case.stones.size
    builder.work(column)

    // A turn that finds a mix empty cements nothing, so no grain is replaced. Without this, the
    // proof takes a long search.
    prove if builder.ran_out_of is some(symbol) {
      builder.case.stones.size == count and builder.loose_of(symbol) == 0
    }

    if source is some(pit) and builder.case.stones.get(count) is some(added) {
      builder.replace(added.grain.symbol, pit)
    }
  }

  builder
}

// No notch is open. This is false if a mix ran out first.
pub fn Larva.has_finished(self) -> Bool { @rim.deepest_notch() is none }
