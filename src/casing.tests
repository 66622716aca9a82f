import ./fixtures { block, lay, slate }

// The seam is at x = -20,000 and again at x = 20,000.
fn empty_case() -> Case { Case(Tube { tail: 40_000, mouth: 40_000, length: 50_000 }) }

fn Case.cement_block(edit self, x: Int, y: Int, width: Int = 4000) {
  lay(edit self, block(x, y, width, 4000))
}

test "a grain may rest on the collar or on another grain" {
  var built = empty_case()
  built.cement_block(0, 10)
  built.cement_block(1000, 4020)
  expect built.stones.map(stone => stone.grain.number) == [0, 1]
}

test "a grain that floats or overlaps is refused" {
  var built = empty_case()
  expect built.cement_block(0, 26) fails :floats
  expect built.cement_block(0, -1) fails :overlaps
  built.cement_block(0, 10)
  expect built.cement_block(3999, 10) fails :overlaps
  expect built.cement_block(0, 4036) fails :floats
  expect built.stones.size == 1
}

test "grains overlap and rest across the seam, in both directions" {
  (first, across) = each((18_000, -22_000), (-22_000, 18_000))
  var built = empty_case()
  built.cement_block(first, 10)
  expect built.cement_block(across, 2000) fails :overlaps
  built.cement_block(across, 4020)
}

test "a grain can't reach around the tube to meet itself" {
  var built = empty_case()
  expect built.cement_block(-20_000, 10, width: 40_000) fails :overlaps
}

test "a grain can't be cemented with another grain's outline" {
  var built = empty_case()
  loose = slate(block(-2000, -2000, 4000, 4000))
  expect built.cement(loose, block(0, 10, 3990, 4000)) fails :is_misshapen
  built.cement(loose, block(0, 10, 4000, 4000))
}

test "a grain can't creep around the tube to overlap another from two laps away" {
  side = each(-1, 1)
  var built = empty_case()
  built.cement_block(side * 1000 - 2000, 10)
  built.cement_block(side * 37_999 - 2000, 4020)
  expect built.cement_block(side * 41_000 - 2000, 8030) fails :strays
}
