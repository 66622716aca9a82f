// Makes the grains of several mixes. They're numbered in the order that they're made.
import ./grain { Grain, Mix }

pub data Quarry { mixes: List<Mix>, seed: Int } where mixes.size > 0

pub fn Quarry.smallest(self) -> Int {
  @mixes.map(mix => mix.smallest()).min() else panic("there's a mix")
}

pub fn Quarry.largest(self) -> Int {
  @mixes.map(mix => mix.largest()).max() else panic("there's a mix")
}

// The grain is convex, and has a size and a mineral of the mix that it belongs to.
pub spec fn Quarry.allows(self, made: Grain) -> Bool {
  any mix in @mixes { mix.allows(made) }
}

pub fn Quarry.grain(self, symbol: Char, number: Int) -> Grain {
  claim @allows(result) and result.symbol == symbol and result.number == number

  mix = @mixes.first_where(mix => mix.symbol == symbol) else panic("no mix has this symbol")
  mix.grain(@seed, number)
}

// Returns a heap with this many grains of each mix.
pub fn Quarry.heap_of(self, counts: [Size]) -> List<Grain> {
  require counts.size == @mixes.size
  claim every at, made in result { @allows(made) and made.number == at }
  claim every at, mix in @mixes {
    if counts[at] > 0 {
      any made in result { made.symbol == mix.symbol }
    }
  }

  var heap = List<Grain>()
  for at, mix in @mixes {
    heap.append(mix.heap_of(counts[at], @seed, first: heap.size))
  }

  heap
}

// A heap whose grains are replaced has this many handfuls of each mix, if there's room.
const spare_handfuls = 3

// Returns how many grains of a mix to start with, if each that's cemented will be replaced. As many
// are rejected in the end, and they may all be of the largest size, so the tube's area limits them.
fn Quarry.starting_count(self, mix: Mix, tube_area: Int, handful: Int) -> Size {
  claim result >= 1

  room = tube_area / @mixes.size / mix.largest().pow(2)
  max(1, min(room, spare_handfuls * min(handful, room)))
}

// Unless the user counts them out, a lone mix has this much area, as a percentage of the tube's.
const heap_percent = 110

// The heap that the larva starts with. If there's a `source`, it replaces each grain that's
// cemented.
pub data Stock { heap: List<Grain>, source: Quarry? = none }

// `count` is how many grains of each mix the user asked for.
pub fn Quarry.stock(self, count: Size?, tube_area: Int, handful: Int) -> Stock {
  claim every at, made in result.heap { @allows(made) and made.number == at }
  claim if result.source is some(pit) { pit == self }

  // Several mixes that weren't counted out each start with a grain, and are replenished.
  claim if count is none and @mixes.size > 1 {
    result.source is not none and every mix in @mixes {
      any made in result.heap { made.symbol == mix.symbol }
    }
  }

  if count is some(each_mix) {
    return Stock { heap: @heap_of(List.filled(@mixes.size, each_mix)) }
  }

  if @mixes is [only] {
    return Stock { heap: only.heap_covering(tube_area * heap_percent / 100, @seed) }
  }

  // There's no telling how much of the tube each of several mixes will cover.
  Stock {
    heap: @heap_of(@mixes.map(mix => @starting_count(mix, tube_area, handful))),
    source: self,
  }
}
