import ./shape { Shape }

fn sand_and_pebbles() -> Quarry {
  Quarry {
    mixes: [
      Mix { symbol: 's', sizes: [2000, 1000], minerals: [:quartz] },
      Mix { symbol: 'p', sizes: [9000, 10_000], minerals: [:garnet] },
    ],
    seed: 3,
  }
}

test "a heap has each mix's own grains, and no number twice" {
  heap = sand_and_pebbles().heap_of([2, 3])
  expect heap.map(made => made.symbol) == ['s', 's', 'p', 'p', 'p']
  expect heap.map(made => made.number) == [0, 1, 2, 3, 4]
  for made in heap {
    is_pebble = made.symbol == 'p'
    expect (made.mineral == :garnet) == is_pebble
    expect (Shape.of(made.outline).diameter() > 2000.0) == is_pebble
    expect made == sand_and_pebbles().grain(made.symbol, made.number)
  }
}

test "the smallest and largest sizes are those of any mix" {
  expect sand_and_pebbles().smallest() == 1000 and sand_and_pebbles().largest() == 10_000
}

test "a mix starts with three handfuls, or what fits its share of the tube, and never with none" {
  (square_mm, handful, sand, pebbles) =
    each((9000, 8, 24, 24), (2000, 8, 24, 10), (2000, Int.max_value(), 250, 10), (4, 8, 1, 1))

  source = sand_and_pebbles()
  expect source.mixes.map(mix => source.starting_count(mix, square_mm * 1_000_000, handful))
    == [sand, pebbles]
}

test "only several mixes that weren't counted out are replenished" {
  several = sand_and_pebbles()
  expect several.stock(2, 9_000_000_000, 8) == Stock { heap: several.heap_of([2, 2]) }
  expect several.stock(none, 9_000_000_000, 8)
    == Stock { heap: several.heap_of([24, 24]), source: several }

  sand = several.mixes[0]
  expect Quarry { mixes: [sand], seed: 3 }.stock(none, 100_000_000, 8)
    == Stock { heap: sand.heap_covering(110_000_000, 3) }
}
