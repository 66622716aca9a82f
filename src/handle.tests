import server/scenarios { run_command, write_file }
import ./audit
import ./fixtures { block, lay }
import ./main { with_tool }
import ./runs { AnyTube, Measures, Percent, small, summary_of }

// Returns a case of 4 mm blocks, each given by its lower left corner. The seam is at x = ±20,000.
fn case_of(blocks: [(Int, Int)]) -> Case {
  var built = Case(Tube { tail: 40_000, mouth: 40_000, length: 50_000 })
  for (x, y) in blocks { lay(edit built, block(x, y, 4000, 4000)) }
  built
}

fn picked_off(blocks: [(Int, Int)], width: Int) -> List<Int> {
  built = case_of(blocks)
  cleared = clear_strip(built, width)
  expect cleared.case.stones == built.stones.filter(it => not cleared.picked_off.has(it.grain))
  cleared.picked_off.map(it => it.number)
}

test "a grain is picked off if any part is in the strip, and stays if it only touches it" {
  // The strip is from 17,000 to 23,000. The last two blocks were cemented wholly past the seam.
  (left, is_picked) =
    each((13_000, false), (13_001, true), (18_000, true), (22_999, true), (23_000, false))

  x = each(left, -left - 4000)
  expect picked_off([(x, 10)], 6000).size == if is_picked { 1 } else { 0 }
}

test "a grain that lies right across a thin strip is picked off, but not if there's no strip" {
  expect picked_off([(18_000, 10)], 1000) == [0]
  expect picked_off([(18_000, 10)], 0) == []
}

test "grains that rested only on a picked-off grain come off with it" {
  stairs = [(15_000, 10), (12_000, 4020), (9000, 8030), (0, 10)]
  expect picked_off(stairs, 6000) == [0, 1, 2]
}

test "a grain stays if it also rests on an earlier grain that stays, but not on a later one" {
  in_strip = (15_000, 10)
  bridge = (12_000, 4020)
  pier = (9000, 10)
  expect picked_off([in_strip, pier, bridge], 6000) == [0]
  expect picked_off([in_strip, bridge, pier], 6000) == [0, 1]
}

test "a grain stays if it rests on the copy of one that was cemented past the seam" {
  expect picked_off([(23_000, 10), (-16_000, 4020), (18_000, 10)], 6000) == [2]
}

// Compares the poster with the one that has no handle. The handle's width is in millimeters.
fn audit_handle(tube: Measures, width: Int, more: Str) {
  whole = run_command("{tube.arguments()} {more}")
  made = run_command("{tube.arguments()} {more} --handle {width}")
  cone = tube.cone()
  before = audit.grains_in(whole.stdout, "case")
  left = audit.grains_in(made.stdout, "case")
  expect cone.strip_fault_in(before, left, F64(width * 1000)) is none
  expect cone.fault_in(left) is none and cone.layout_fault_in(made.stdout) is none

  // What's picked off goes on the heap, after the other rejects.
  picked_off = Set.of(before.map(it => it.number)).difference(Set.of(left.map(it => it.number)))
  in_heap = audit.grains_in(made.stdout, "heap")
  expect in_heap.map(it => it.number)
    == audit.grains_in(whole.stdout, "heap").map(it => it.number) + picked_off.keys()
  expect audit.Cone { tail: 1e9, mouth: 1e9, length: 1e9 }.fault_in(in_heap) is none
  expect summary_of(made).warnings == summary_of(whole).warnings
}

test "a full case with a handle keeps the rules" with scenarios {
  set_time_limit(120s)
  tube = Measures { tail: 40, mouth: each(40, 60, 100), length: 30 }
  width = each(1, 7, 20)
  mixes = each("--sizes 3,4,10", "--design design.txt")
  with_tool(() => {
    write_file("design.txt", "a 4 slate\nb 3,10 quartz\n\nab\nba\n")
    audit_handle(tube, width, "{mixes} --handful 3 --angles 4")
  })
}

test "a handle clears its strip and keeps the rules, for any tube and gravel" (
  seed: Int,
  tube: AnyTube,
  grains: Percent,
  share: Percent,
) with scenarios {
  set_time_limit(120s)
  width = max(1, tube.measures().tail / 2 * share / 100)
  sizes = runs.sizes_argument(tube.sizes())
  more = "--seed={seed} {sizes} --grains {grains / 3} --handful 2 --angles 2"
  with_tool(() => audit_handle(tube.measures(), width, more))
}

test "a handle takes the picked-off grains and their silk out of a wrap, and changes nothing else"
    with scenarios {
  with_tool(() => {
    whole = run_command("{small} --wrap").stdout
    expect run_command("{small} --wrap --handle 0").stdout == whole

    made = run_command("{small} --wrap --handle 9").stdout
    before = audit.grains_in(whole, "case")
    left = audit.grains_in(made, "case")
    expect 0 < left.size < before.size
    expect left == audit.grains_in(run_command("{small} --handle 9").stdout, "case")

    // A grain has a line of its own, and one path in each of the three groups of silk.
    var expected = "", drawn = 0
    for line in whole.lines() {
      if line.contains("<polygon") {
        if left.has(before[drawn]) { expected.add("{line}\n") }
        drawn += 1
      } else if line.starts_with("<g stroke=") {
        paths = line.trim_suffix("</g>").split_text("<path").list()
        expected.add(paths[0])
        for at, path in paths[1..] {
          if left.has(before[at]) { expected.add("<path{path}") }
        }

        expected.add("</g>\n")
      } else {
        expected.add("{line}\n")
      }
    }

    expect made == expected
  })
}
