import ./outline { Point }

// Returns a case of 4 mm blocks, each given by its lower left corner. The seam is at x = ±20,000.
fn case_of(blocks: [(Int, Int)]) -> Case {
  var built = Case(Tube { tail: 40_000, mouth: 40_000, length: 50_000 })
  for number, (x, y) in blocks {
    corners = [(0, 0), (4000, 0), (4000, 4000), (0, 4000)]
    block = Outline(corners.map(((across, up)) => Point { x: x + across, y: y + up }))
    built.cement(Grain { number, mineral: :slate, outline: block }, block)
  }

  built
}

fn picked_off(blocks: [(Int, Int)], width: Int) -> List<Int> {
  built = case_of(blocks)
  cleared = clear_strip(built, width)
  expect cleared.case.stones == built.stones.filter(it => not cleared.picked_off.has(it.grain))
  cleared.picked_off.map(it => it.number)
}

test "a grain is picked off if any part is in the strip, and stays if it only touches it" {
  // The strip is from 17,000 to 23,000. The last two blocks were cemented wholly past the seam.
  (left, is_picked) =
    each((13_000, false), (13_001, true), (18_000, true), (22_999, true), (23_000, false))

  x = each(left, -left - 4000)
  expect picked_off([(x, 10)], 6000).size == if is_picked { 1 } else { 0 }
}

test "a grain that lies right across a thin strip is picked off, but not if there's no strip" {
  expect picked_off([(18_000, 10)], 1000) == [0]
  expect picked_off([(18_000, 10)], 0) == []
}

test "grains that rested only on a picked-off grain come off with it" {
  stairs = [(15_000, 10), (12_000, 4020), (9000, 8030), (0, 10)]
  expect picked_off(stairs, 6000) == [0, 1, 2]
}

test "a grain stays if it also rests on an earlier grain that stays, but not on a later one" {
  in_strip = (15_000, 10)
  bridge = (12_000, 4020)
  pier = (9000, 10)
  expect picked_off([in_strip, pier, bridge], 6000) == [0]
  expect picked_off([in_strip, bridge, pier], 6000) == [0, 1]
}

test "a grain stays if it rests on the copy of one that was cemented past the seam" {
  expect picked_off([(23_000, 10), (-16_000, 4020), (18_000, 10)], 6000) == [2]
}
