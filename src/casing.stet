// The larva's case. A grain can only get in through `cement`, which refuses one that would overlap,
// float or change its form, so the code that finds a place for it needn't be trusted.
import ./form
import ./grain { Grain }
import ./outline { Outline, are_apart, are_in_contact, are_touching, have_line_between }
import ./tube { Tube, Place }

pub data Stone { grain: Grain, place: Place }

// The stones are in the order that they were cemented.
pub type Case {
  pub readonly tube: Tube,
  pub readonly collar: List<Place>,
  pub readonly stones: List<Stone>,
}
  // What's cemented is the grain's own outline, turned and moved.
  claim every stone in @stones { form.is_placing_of(stone.place.here, stone.grain.outline) }
  // The copies across the seam are one lap away, and have the same form.
  claim every piece in @collar { @tube.has_true_copies(piece) }
  claim every stone in @stones {
    @tube.has_true_copies(stone.place)
      and form.is_placing_of(stone.place.earlier, stone.place.here)
      and form.is_placing_of(stone.place.later, stone.place.here)
  }
  claim every stone in @stones { stone.place == @tube.with_copies(stone.place.here) }
  // No grain is so far around that it could meet another beyond those copies.
  claim every stone in @stones {
    every corner in stone.place.here.corners { @tube.is_within_a_lap(corner) }
  }
  // No two grains overlap, even across the seam.
  claim every at in 0..@stones.size {
    every before in 0..at { is_clear_of(@stones[at].place.here, @stones[before].place) }
  }
  // No grain overlaps the collar, or reaches around the tube to overlap itself.
  claim every stone in @stones {
    every piece in @collar { is_clear_of(stone.place.here, piece) }
  }
  claim every stone in @stones { have_line_between(stone.place.here, stone.place.later) }
  // Each grain rests against the collar or an earlier grain.
  claim every at in 0..@stones.size {
    (any piece in @collar { rests_on(@stones[at].place.here, piece) })
      or any before in 0..at { rests_on(@stones[at].place.here, @stones[before].place) }
  }

spec fn is_clear_of(spot: Outline, other: Place) -> Bool {
  have_line_between(spot, other.here)
    and have_line_between(spot, other.earlier)
    and have_line_between(spot, other.later)
}

spec fn rests_on(spot: Outline, other: Place) -> Bool {
  are_in_contact(spot, other.here)
    or are_in_contact(spot, other.earlier)
    or are_in_contact(spot, other.later)
}

fn misses(spot: Outline, other: Place) -> Bool {
  claim if result { is_clear_of(spot, other) }

  are_apart(spot, other.here) and are_apart(spot, other.earlier) and are_apart(spot, other.later)
}

pub fn touches(spot: Outline, other: Place) -> Bool {
  claim if result { rests_on(spot, other) }

  are_touching(spot, other.here)
    or are_touching(spot, other.earlier)
    or are_touching(spot, other.later)
}

pub fn Case.new(on: Tube) -> Case {
  claim result.stones.is_empty()

  Case { tube: on, collar: on.collar(), stones: [] }
}

fn Case.holds_up(self, spot: Outline) -> Bool {
  @collar.any(piece => touches(spot, piece)) or @stones.any(stone => touches(spot, stone.place))
}

pub type Refusal = strays | is_misshapen | overlaps | floats

// Adds a grain whose outline, turned and moved into place, is `spot`.
pub fn Case.cement(edit self, added: Grain, spot: Outline) {
  claim if fails { @stones == old @stones }
  claim if succeeds {
    @stones.size == (old @stones).size + 1
      and @stones[..@stones.size - 1] == old @stones
      and @stones[@stones.size - 1].grain == added
      and @stones[@stones.size - 1].place.here == spot
      and @stones[@stones.size - 1].place == @tube.with_copies(spot)
  }

  claim if fails Refusal.floats { not @holds_up(spot) }

  if not spot.corners.all(corner => @tube.has_in_reach(corner)) { fail Refusal.strays }

  place = @tube.with_copies(spot)
  is_true_to_form = form.keeps_form(spot, added.outline)
    and form.keeps_form(place.earlier, spot)
    and form.keeps_form(place.later, spot)
  if not is_true_to_form { fail Refusal.is_misshapen }

  is_clear = are_apart(spot, place.later)
    and @collar.all(piece => misses(spot, piece))
    and @stones.all(stone => misses(spot, stone.place))
  if not is_clear { fail Refusal.overlaps }

  if not @holds_up(spot) { fail Refusal.floats }

  @stones.push(Stone { grain: added, place })
}

// Returns how much of the tube the grains cover, rounded down.
pub fn Case.percent_covered(self) -> Int {
  100 * @stones.sum(stone => stone.place.here.area()) / @tube.area()
}

// Visits all that a new grain could run into.
pub fn Case.for_each_obstacle(self, visit: fn(Outline)) {
  for piece in @collar { piece.for_each_copy(visit) }
  for stone in @stones { stone.place.for_each_copy(visit) }
}

// Two grains that don't overlap can't be the same one in the same place.
pub proof fn stones_differ(built: Case, at: Int, before: Int) {
  require 0 <= before < at < built.stones.size
  claim built.stones[before] != built.stones[at]

  prove have_line_between(built.stones[at].place.here, built.stones[before].place.here)
  prove built.stones[at].place.here.corners.has(built.stones[at].place.here.corners[0])
}

// On a straight tube, no two grains overlap however many times the pattern is repeated sideways.
pub proof fn repeats_never_overlap(built: Case, at: Int, before: Int, laps: Int, repeat: Outline) {
  require built.tube.tail == built.tube.mouth, 0 <= before < at < built.stones.size
  require is_shifted(repeat, built.stones[before].place.here, laps * built.tube.tail)
  claim have_line_between(built.stones[at].place.here, repeat)

  spot = built.stones[at].place.here
  other = built.stones[before].place

  // From two laps on, a vertical line parts them. Any nearer repeat is one that the case holds.
  if laps >= 2 {
    prove outline.comes_before(spot.corners, repeat.corners, 1, 0)
  } else if laps <= -2 {
    prove outline.comes_before(spot.corners, repeat.corners, -1, 0)
  } else if laps == 1 {
    prove repeat.corners == other.later.corners
  } else if laps == -1 {
    prove repeat.corners == other.earlier.corners
  } else {
    prove repeat.corners == other.here.corners
  }
}

spec fn is_shifted(moved: Outline, first: Outline, across: Int) -> Bool {
  moved.corners.size == first.corners.size and every at, corner in moved.corners {
    corner.x == first.corners[at].x + across and corner.y == first.corners[at].y
  }
}
