// These tests run the real main on a simulated machine.
import file_details
import random
import server/scenarios { CommandResult, read_file, run_command, write_file }
import ./audit
import ./grain
import ./runs {
  AnyChart, AnyTube, Few, Measures, Percent, ShortLength, mix_sizes, run_design, summary_of,
}
import ./shape

fn with_tool(scene: fn()) { scenarios.run(main, autostart: false, scene) }

const small = "--tail 30 --mouth 40 --length 12 --sizes 2.5,6 --angles 4"

test "the same seed gives the same picture, printed or saved" with scenarios {
  with_tool(() => {
    printed = run_command(small)
    expect printed.exit_code == 0 and printed.stdout.starts_with("<svg ")
    expect run_command("{small} --out a.svg").stdout == ""
    expect read_file("a.svg") == printed.stdout
    expect run_command("{small} --seed 2").stdout != printed.stdout
  })
}

const golden_poster: [u8] = embed "golden/poster.svg"

test "a small poster is printed exactly as it was approved" with scenarios {
  with_tool(() => {
    made = run_command(
      "--tail 16 --mouth 22 --length 4 --sizes 4 --minerals garnet,slate --grains 3 --handle 2"
    )
    expect made.exit_code == 0 and made.stdout == golden_poster.utf8_lossy()
    expect made.stderr
      == "caddis: 2 cemented, 1 rejected, 18% of the tube covered (the heap ran out before the mouth)\n"
  })
}

test "a larva that tries one grain at one angle still builds a case" with scenarios {
  with_tool(() => {
    expect run_command("--handful 1 --angles 1 --seed=-3 --out case.svg")
      == CommandResult { stderr: "caddis: 798 cemented, 270 rejected, 76% of the tube covered\n" }
  })
}

test "the summary says when the heap ran out" with scenarios {
  with_tool(() => {
    expect run_command("{small} --grains 0").stderr
      == "caddis: 0 cemented, 0 rejected, 0% of the tube covered (the heap ran out before the mouth)\n"
    expect summary_of(run_command(small)).warnings.is_empty()
  })
}

test "a bad option is refused by name" with scenarios {
  (arguments, message) = each(
    ("--sizes 0.9", "--sizes must be millimeters from 1 to 2500"),
    ("--sizes 3,,4", "--sizes must be millimeters"),
    ("--sizes nan", "--sizes must be millimeters"),
    ("--sizes=", "--sizes must be millimeters"),
    ("--sizes 3,40.001", "--sizes can't be more than a quarter of --tail"),
    ("--minerals slate,cheese", "--minerals must be among quartz,granite,"),
    ("--mouth 159", "--mouth can't be less than --tail"),
    ("--mouth 421", "--mouth can't exceed --tail by more than twice --length"),
    (
      "--tail 40 --mouth 101 --length 30 --sizes 5",
      "--mouth can't exceed --tail by more than twice --length",
    ),
    ("--length 0", "--length"),
    ("--handful 0", "--handful"),
    ("--angles 0", "--angles"),
    ("--grains -1", "--grains"),
  )

  with_tool(() => {
    refused = run_command(arguments)
    expect refused.exit_code == 2 and refused.stdout == ""
    expect refused.stderr.contains(message)
  })
}

test "a picture that can't be saved is reported" with scenarios {
  with_tool(() => {
    failed = run_command("{small} --out missing/a.svg")
    expect failed.exit_code == 1
    expect failed.stderr.contains("no such file or folder")
  })
}

// The check before the build leaves a file that's already there alone, so only the save can fail.
test "a save that fails after the build is reported, and leaves the old picture" with scenarios {
  with_tool(() => {
    write_file("a.svg", "old")
    scenarios.set_disk_fault(:full)
    expect run_command("{small} --out a.svg")
      == CommandResult { exit_code: 1, stderr: "caddis: \"a.svg\": the disk is full\n" }
    expect read_file("a.svg") == "old"
  })
}

test "the poster has the heap and a key to its minerals, and the wrap has just the case"
    with scenarios {
  with_tool(() => {
    whole_poster = run_command("{small} --minerals garnet --grains 1").stdout
    expect whole_poster.contains("<g id='case'") and whole_poster.contains("<g id='heap'")
    expect whole_poster.contains(">garnet<") and not whole_poster.contains(">quartz<")
    expect whole_poster.contains(">1 of 1 used<") and whole_poster.contains(">The heap: 0 rejects<")

    // The collar adds 1.6 mm to the tube's length.
    mug = run_command("--tail 30 --mouth 30 --length 12 --sizes 6 --wrap").stdout
    expect mug.contains("width='30mm' height='13.6mm'")
    expect mug.contains("<g id='case'") and not mug.contains("<g id='heap'")
  })
}

test "the wrap has the same grains as the poster, in the same places" with scenarios {
  with_tool(() => {
    on_mug = audit.grains_in(run_command("{small} --wrap").stdout, "case")
    expect on_mug.size > 20 and on_mug == audit.grains_in(run_command(small).stdout, "case")
  })
}

test "the key, the captions and the summary count the grains that are drawn" with scenarios {
  // The second tube is too short for any grain, so its key has only rejects.
  tube = each(
    "--tail 30 --mouth 40 --length 12",
    "--tail 30 --mouth 30 --length 1",
    "--tail 30 --mouth 40 --length 12 --handle 9",
  )

  loose = grain.Gravel { sizes: [4000], minerals: [:slate, :quartz, :slate] }.heap_of(70, 9)
  with_tool(() => {
    made = run_command("{tube} --sizes 4 --minerals slate,quartz,slate --grains 70 --seed 9")
    used = Set.of(audit.grains_in(made.stdout, "case").map(it => it.number))
    rejects = audit.grains_in(made.stdout, "heap").size
    var key = List<Text>()
    for mineral in [grain.Mineral.quartz, :slate] {
      kind = loose.filter(it => it.mineral == mineral)
      expect kind.any(it => not used.has(it.number))
      key.append([mineral.name, "{kind.count(it => used.has(it.number))} of {kind.size} used"])
    }

    words = audit.lettering_in(made.stdout)
    expect words[1].ends_with(" No. 9")
    expect words[2..]
      == key + ["The case, unrolled: {used.size} grains", "The heap: {rejects} rejects"]
    expect summary_of(made).cemented == used.size and summary_of(made).rejected == rejects
  })
}

test "a slender case's caption starts on the page" with scenarios {
  with_tool(() => {
    svg = run_command(
      "--tail 20 --mouth 30 --length 260 --sizes 3,5 --grains 100 --angles 2"
    ).stdout
    caption = audit.lines_in(svg).filter(line => line.words.starts_with("The case"))[0]

    // In Times New Roman, these words are 12 times as wide as their size.
    expect caption.words == "The case, unrolled: 100 grains" and caption.is_centered
    expect caption.at.x - 6.0 * caption.size > audit.left_edge_of(svg)
  })
}

test "the usual heap has a tenth more area than the tube, and the summary says how much is covered"
    with scenarios {
  with_tool(() => {
    made = run_command("{small} --seed 5")
    var in_case = audit.grains_in(made.stdout, "case")
    in_case.dedup_by(it => it.number)
    drawn = (in_case + audit.grains_in(made.stdout, "heap")).sorted_by(it => it.number)
    tube_area = 35_000.0 * 12_000.0
    expect drawn[..drawn.size - 1].sum(it => it.area()) < 1.1 * tube_area
    expect drawn.sum(it => it.area()) >= 1.1 * tube_area

    covered = (100.0 * in_case.sum(it => it.area()) / tube_area).floor()
    expect F64(summary_of(made).percent) == covered
    expect run_command("{small} --seed 5 --grains {drawn.size}") == made
  })
}

// Returns the first 12 grains of a case, in order, on a straight tube whose mouth they can't reach.
fn first_cemented(habits: Str) -> List<audit.Polygon> {
  svg = run_command("--tail 40 --mouth 40 --length 90 --sizes 6 --grains 40 {habits}").stdout
  var drawn = audit.grains_in(svg, "case")
  drawn.dedup_by(it => it.number)
  drawn[..12]
}

test "--handful says how many grains compete for each notch" with scenarios {
  handful = each(1, 2, 3)
  with_tool(() => {
    winners = first_cemented("--handful {handful} --angles 7").map(it => it.number)
    expect winners.map(number => number / handful) == List.filled_by(12, turn => turn)
    expect Set.of(winners.map(number => number % handful)).size == handful
  })
}

test "--angles says how many ways a grain may face, evenly around a whole turn" with scenarios {
  angles = each(1, 2, 3)
  loose = grain.Gravel { sizes: [6000], minerals: [:slate] }.heap_of(40, 1)
  with_tool(() => {
    var ways = Set<Int>()
    for placed in first_cemented("--minerals slate --handful 2 --angles {angles}") {
      edge = shape.Shape.of(loose[placed.number].outline).edge(0)
      steps = (placed.heading() - edge.y.atan2(edge.x).to_degrees()) * F64(angles) / 360.0
      expect (steps - steps.round()).abs() < 0.002
      ways.add(shape.whole(steps).floor_mod(angles))
    }

    expect ways.size == angles
  })
}

// The sizes are in micrometers.
fn audit_poster(tube: Measures, sizes: [Int], grains: Int, more: Str) {
  arguments = "{tube.arguments()} {runs.sizes_argument(sizes)} --grains {grains} {more}"
  svg = run_command(arguments).stdout
  is_finished = not audit.grains_in(svg, "heap").is_empty()
  audit_grains(svg, tube.cone(), sizes, grains, is_finished)
}

fn audit_grains(svg: Str, cone: audit.Cone, sizes: [Int], grains: Int, is_finished: Bool) {
  in_case = audit.grains_in(svg, "case")
  in_heap = audit.grains_in(svg, "heap")
  expect cone.fault_in(in_case) is none
  expect cone.notch_fault_in(in_case, sizes, is_finished) is none
  for at, reject in in_heap {
    expect not in_heap[..at].any(other => audit.overlap(reject, other))
  }

  // The rejects rest on flat ground or on each other.
  expect audit.Cone { tail: 1e9, mouth: 1e9, length: 1e9 }.fault_in(in_heap) is none
  expect cone.layout_fault_in(svg) is none
  for drawn in in_case + in_heap {
    expect drawn.is_convex() and sizes.any(size => drawn.has_size(size))
  }

  numbers = Set.of(in_case.map(it => it.number)).keys() + in_heap.map(it => it.number)
  expect numbers.sorted() == List.filled_by(grains, number => number)
}

test "the poster keeps the rules, for any tube and gravel" (
  seed: Int,
  tube: AnyTube,
  grains: Percent,
  handful: Few,
  angles: Few,
) with scenarios {
  set_time_limit(120s)
  more = "--seed={seed} --handful {handful} --angles {angles}"
  with_tool(() => audit_poster(tube.measures(), tube.sizes(), grains / 3, more))
}

test "a full case keeps the rules" with scenarios {
  (tail, mouth, length, sizes): (Int, Int, Int, List<Int>) = each(
    (40, 60, 30, [2000, 4000, 10_000]),
    (40, 40, 30, [2000, 4000, 10_000]),
    (40, 100, 30, [3000, 10_000]),
    (30, 45, 22, [3000, 4000]),
    (4, 20, 8, [1000]),
    (4, 4, 1, [1000]),
    (9999, 10_000, 4000, [600_000, 2_499_000]),
  )

  with_tool(
    () => audit_poster(Measures { tail, mouth, length }, sizes, 200, "--handful 3 --angles 4")
  )
}

test "the lettering fits the page, whichever drawing is largest and however long the seed"
    with scenarios {
  (tail, mouth, length, grains) =
    each((4, 4, 400, 0), (20, 30, 260, 30), (400, 400, 4, 30), (4, 4, 1, 600))

  seed = each(1, Int.min_value())
  tube = Measures { tail, mouth, length }
  with_tool(() => {
    made = run_command("{tube.arguments()} --sizes 1 --grains {grains} --angles 1 --seed={seed}")
    expect tube.cone().layout_fault_in(made.stdout) is none
  })
}

test "the help gives the usual sizes and minerals" with scenarios {
  with_tool(() => {
    help = run_command("--help").stdout
    expect help.contains("(3,4,6,9,13 by default)")
    expect help.contains("(quartz,granite,sandstone,jasper,olivine,slate by default)")
  })
}

test "the usual sizes are refused on a tail that's too narrow for them" with scenarios {
  with_tool(() => {
    refused = run_command("--tail 51")
    expect refused.exit_code == 2 and refused.stderr.contains("more than a quarter of --tail")
  })
}

test "a design with one mix gives the same picture as its sizes and minerals" with scenarios {
  file = each("x 2.5,6 slate,quartz\n\nx", "z 1 pyrite\n# 2.5,6 slate,quartz\n\n###\n###\n###\n")
  more = each("", "--wrap", "--grains 9", "--grains 90 --seed 4", "--handful 99")
  with_tool(() => {
    designed = run_design(file, "--tail 30 --mouth 40 --length 12 --angles 4 {more}")
    expect designed.exit_code == 0
    expect designed.stdout == run_command("{small} --minerals slate,quartz {more}").stdout
  })
}

test "a mix that the chart doesn't use changes nothing" with scenarios {
  more = each("", "--grains 20")
  file = "a 3 slate\nb 5 quartz\n\nab\nba\n"
  with_tool(() => {
    arguments = "--tail 30 --mouth 40 --length 12 --angles 4 {more}"
    expect run_design("z 1,7 pyrite\n{file}", arguments) == run_design(file, arguments)
  })
}

test "a design's case is saved, and the summary names a mix that ran out" with scenarios {
  set_time_limit(120s)
  (file, arguments, summary_end): (Text, Str, Str) = each(
    (
      "x 3,4,6,9,13 quartz,granite,sandstone,jasper,olivine,slate\n\nxx\nxx\n",
      "",
      " 996 cemented, 90 rejected, 87% of the tube covered",
    ),
    (
      "b 4 quartz\na 4 basalt\n\nb\na\n",
      "--tail 250 --mouth 250 --length 95 --grains 3",
      " 3 cemented, 3 rejected, 0% of the tube covered (mix a ran out before the mouth)",
    ),
    (
      "o 40 garnet\n. 3 quartz\n\n{".\n".repeat(11)}o\n",
      "--tail 250 --mouth 250 --length 60 --grains 5",
      " 5 cemented, 5 rejected, 0% of the tube covered (mix . ran out before the mouth)",
    ),
    (
      "b 2 quartz\r\n# 2 garnet\r\nz 9 slate\r\n\r\n#b\r\n\r\n",
      "--tail 40 --mouth 60 --length 30 --grains 2",
      " 2 cemented, 2 rejected, 0% of the tube covered (mix # ran out before the mouth)",
    ),
    (
      "o 16 garnet\n. 6,9 basalt\n\n{".\n".repeat(11)}o\n",
      "--tail 250 --mouth 250 --length 96 --wrap",
      "% of the tube covered",
    ),
    (
      ". 2 quartz\no 13 garnet\n\n{".\no\n".repeat(4)}",
      "--wrap --tail 80 --mouth 80 --length 40",
      " 1089 cemented, 33 rejected, 86% of the tube covered",
    ),
    (
      "\\ 4 quartz\n\n\\\n",
      "--grains 0",
      " 0 cemented, 0 rejected, 0% of the tube covered (mix \\ ran out before the mouth)",
    ),
  )

  with_tool(() => {
    made = run_design(file, "--out case.svg {arguments}")
    expect made.exit_code == 0 and made.stdout == "" and made.stderr.ends_with("{summary_end}\n")
    expect read_file("case.svg") is some(svg) and svg.starts_with("<svg ")
  })
}

test "a bad design is refused, and no picture is written" with scenarios {
  (file, arguments, message) = each(
    (". 4 basalt\n# 4 quartz\n\n..#.\n.#.\n..?.\n", "", "line 5: this row's length is 3"),
    (". 4 basalt\no 41 garnet\n\n..\n", "", "line 2: sizes can't be more than a quarter of --tail"),
    (". 3 slate\n# 3 quartz\n. 4 basalt\n\n.#\n", "", "line 3: '.' is defined twice"),
    (". 4 basalt\n", "", "there's no chart"),
    (". 4 basalt\n", "--out nofolder/case.svg", "there's no chart"),
    (". 4 quartz\n\n.\n", "--minerals quartz", "--design can't be used with"),
    (". 4 quartz\n\n.\n", "--sizes 3,4,6,9,13", "--design can't be used with"),
    (". 4 quartz\n\n.\n", "--design missing.txt", "no such file or folder"),
  )

  with_tool(() => {
    refused = run_design(file, "--out case.svg {arguments}")
    expect refused.exit_code == 2 and refused.stdout == "" and refused.stderr.contains(message)
    expect read_file("case.svg") is none
  })
}

test "a line of a design that isn't UTF-8 is named" with scenarios {
  with_tool(() => {
    write_file("design.txt", concat([". 4 quartz\n\n.\n", [0xe9]]))
    refused = run_command("--design design.txt")
    expect refused.exit_code == 2 and refused.stderr.contains("line 4: ")
  })
}

test "the key has a mineral once, however many mixes have it" with scenarios {
  with_tool(() => {
    file = "a 3 slate\nb 4 slate\nc 5 garnet\n\nc\nb\na\n"
    words = audit.lettering_in(run_design(file, "--grains 5").stdout)
    expect words[2..6] == ["garnet", "0 of 5 used", "slate", "5 of 10 used"]
    expect words[6..] == ["The case, unrolled: 5 grains", "The heap: 10 rejects"]
  })
}

// The rows have a digit for each cell. Returns how many grains were cemented.
fn audit_design(tube: Measures, rows: [Text], grains: Int?, more: Str) -> Int {
  arguments = "{tube.arguments()} {runs.grains_argument(grains)} {more}"
  made = run_design(runs.design_file(rows), arguments)
  told = summary_of(made)
  is_finished = not told.has_run_out()
  expect is_finished or grains is not none

  sizes = Set.of(rows.join("").bytes.map(digit => mix_sizes[Int(digit - '0')])).keys()
  cone = tube.cone()
  audit_grains(made.stdout, cone, sizes, told.cemented + told.rejected, is_finished)

  var in_case = audit.grains_in(made.stdout, "case")
  expect cone.design_fault_in(in_case, audit.Pattern { rows, sizes: mix_sizes }, sizes) is none

  in_case.dedup_by(it => it.number)
  in_heap = audit.grains_in(made.stdout, "heap")
  if grains is some(each_mix) {
    expect sizes.all(size => (in_case + in_heap).count(it => it.has_size(size)) == each_mix)
  } else if sizes.size > 1 {
    // A mix's rejects are one grain, or else they're less than its equal share of the tube.
    share = (cone.tail + cone.mouth) / 2.0 * cone.length / F64(sizes.size)
    for size in sizes {
      rejects = in_heap.filter(it => it.has_size(size))
      expect rejects.size == 1 or rejects.sum(it => it.area()) < share
    }
  }

  told.cemented
}

test "a full case keeps to its chart" with scenarios {
  set_time_limit(120s)
  rows = each("1 3 0", "01 23", "1 1 1 1 1 1 1 1 1 1 1 3", "1002 2100 0210 0021", "3131313")
  tube = Measures { tail: 28, mouth: each(28, 60), length: 24 }
  with_tool(() => {
    chart = rows.words().map(row => "{row}")
    expect audit_design(tube, chart, none, "--handful 3 --angles 3") > 30
  })
}

test "the poster keeps the rules, for any chart" (
  seed: Int,
  chart: AnyChart,
  grains: Percent?,
  handful: Few,
  angles: Few,
) with scenarios {
  set_time_limit(120s)
  more = "--seed={seed} --handful {handful} --angles {angles}"
  with_tool(() => {
    _ = audit_design(chart.measures(), chart.rows(), grains.map(count => count / 4), more)
  })
}

const banded_mug: [u8] = embed "../designs/bands.txt"
const named_mug: [u8] = embed "../designs/caddis.txt"

// This tries fewer angles than README.md does, to be quick. test/designs.sh runs its commands.
test "on the two mugs, most of the grains in every cell are of its own mix" {
  set_time_limit(120s)
  plan = design.read(each(banded_mug, named_mug).utf8_lossy(), 250)
  mug = Options {
    out: none,
    wrap: true,
    sizes: none,
    minerals: none,
    design: none,
    grains: none,
    tail: 250,
    mouth: 250,
    length: 95,
    angles: 4,
  }

  builder = build(mug, plan)
  expect builder.has_finished()

  // Each grain counts for or against the cell that its center is in.
  columns = plan.chart.columns
  var votes = Map<(Int, Int), Int>()
  for stone in builder.case.stones {
    center = shape.Shape.of(stone.place.here).center()
    column = shape.whole(((center.x / 250_000.0 + 0.5) * F64(columns.size)).floor())
      .floor_mod(columns.size)
    row = shape.whole((center.y / 95_000.0 * F64(columns[0].size)).floor())
    votes.get_or_insert((column, row), 0) += if stone.grain.mix == columns[column][row] {
      1
    } else {
      -1
    }
  }

  expect votes.size == columns.size * columns[0].size
  expect votes.filter((_, vote) => vote <= 0) == Map()
}

test "the summary counts the grains that are picked off for the handle as rejects" with scenarios {
  set_time_limit(120s)
  (arguments, summary) = each(
    (
      "--wrap --tail 250 --mouth 250 --length 95 --sizes 4,7,7,15 --seed 5 --handle 30",
      "542 cemented, 169 rejected, 73% of the tube covered",
    ),
    ("--handle 25", "835 cemented, 251 rejected, 73% of the tube covered"),
    (
      "--tail 40 --mouth 100 --length 30 --sizes 3,5 --handle 20",
      "185 cemented, 132 rejected, 55% of the tube covered",
    ),
    (
      "--tail 120 --mouth 120 --length 50 --design design.txt --seed 2 --handle 16",
      "504 cemented, 143 rejected, 71% of the tube covered",
    ),
    (
      "--tail 250 --mouth 250 --length 95 --sizes 10 --grains 40 --handle 30",
      "33 cemented, 7 rejected, 6% of the tube covered (the heap ran out before the mouth)",
    ),
    (
      "--tail 60 --mouth 60 --length 40 --sizes 6 --seed 2 --handle 1",
      "119 cemented, 51 rejected, 74% of the tube covered",
    ),
    ("--handle 0", "996 cemented, 90 rejected, 87% of the tube covered"),
  )

  with_tool(() => {
    write_file("design.txt", ". 4,6 basalt\n# 4 quartz\n\n#.\n.#\n")
    made = run_command("{arguments} --out case.svg")
    expect made == CommandResult { exit_code: 0, stderr: "caddis: {summary}\n" }
    expect read_file("case.svg") is some(svg) and svg.starts_with("<svg ")
  })
}

test "a handle is whole millimeters, from 0 to half of the tail" with scenarios {
  (arguments, is_allowed) = each(
    ("--handle 80", true),
    ("--handle 81", false),
    ("--tail 61 --handle 30", true),
    ("--tail 61 --handle 31", false),
    ("--handle -1", false),
    ("--handle 2.5", false),
    ("--handle wide", false),
    ("--handle=", false),
    ("--handle {Int.max_value()}", false),
    ("--handle", false),
  )

  with_tool(() => {
    made = run_command("--grains 3 --out case.svg {arguments}")
    expect made.exit_code == if is_allowed { 0 } else { 2 }
    expect made.stdout == "" and made.stderr.contains("--handle") != is_allowed
    expect (read_file("case.svg") is not none) == is_allowed
  })
}

// Compares the poster with the one that has no handle. The handle's width is in millimeters.
fn audit_handle(tube: Measures, width: Int, more: Str) {
  whole = run_command("{tube.arguments()} {more}")
  made = run_command("{tube.arguments()} {more} --handle {width}")
  cone = tube.cone()
  before = audit.grains_in(whole.stdout, "case")
  left = audit.grains_in(made.stdout, "case")
  expect cone.strip_fault_in(before, left, F64(width * 1000)) is none
  expect cone.fault_in(left) is none and cone.layout_fault_in(made.stdout) is none

  // What's picked off goes on the heap, after the other rejects.
  picked_off = Set.of(before.map(it => it.number)).difference(Set.of(left.map(it => it.number)))
  in_heap = audit.grains_in(made.stdout, "heap")
  expect in_heap.map(it => it.number)
    == audit.grains_in(whole.stdout, "heap").map(it => it.number) + picked_off.keys()
  expect audit.Cone { tail: 1e9, mouth: 1e9, length: 1e9 }.fault_in(in_heap) is none
  expect summary_of(made).warnings == summary_of(whole).warnings
}

test "a handle clears its strip and keeps the rules, for any tube and gravel" (
  seed: Int,
  tube: AnyTube,
  grains: Percent,
  share: Percent,
) with scenarios {
  set_time_limit(120s)
  width = max(1, tube.measures().tail / 2 * share / 100)
  sizes = runs.sizes_argument(tube.sizes())
  more = "--seed={seed} {sizes} --grains {grains / 3} --handful 2 --angles 2"
  with_tool(() => audit_handle(tube.measures(), width, more))
}

test "a full case with a handle keeps the rules" with scenarios {
  set_time_limit(120s)
  tube = Measures { tail: 40, mouth: each(40, 60, 100), length: 30 }
  width = each(1, 7, 20)
  gravel = each("--sizes 3,4,10", "--design design.txt")
  with_tool(() => {
    write_file("design.txt", "a 4 slate\nb 3,10 quartz\n\nab\nba\n")
    audit_handle(tube, width, "{gravel} --handful 3 --angles 4")
  })
}

test "a handle takes the picked-off grains and their silk out of a wrap, and changes nothing else"
    with scenarios {
  with_tool(() => {
    whole = run_command("{small} --wrap").stdout
    expect run_command("{small} --wrap --handle 0").stdout == whole

    made = run_command("{small} --wrap --handle 9").stdout
    before = audit.grains_in(whole, "case")
    left = audit.grains_in(made, "case")
    expect 0 < left.size < before.size
    expect left == audit.grains_in(run_command("{small} --handle 9").stdout, "case")

    // A grain has a line of its own, and one path in each of the three groups of silk.
    var expected = "", drawn = 0
    for line in whole.lines() {
      if line.contains("<polygon") {
        if left.has(before[drawn]) { expected.add("{line}\n") }
        drawn += 1
      } else if line.starts_with("<g stroke=") {
        paths = line.trim_suffix("</g>").split_text("<path").list()
        expected.add(paths[0])
        for at, path in paths[1..] {
          if left.has(before[at]) { expected.add("<path{path}") }
        }

        expected.add("</g>\n")
      } else {
        expected.add("{line}\n")
      }
    }

    expect made == expected
  })
}

const checks = ". 4 basalt\n# 4 quartz\n\n.#\n"

test "the picture isn't saved over its design" with scenarios {
  with_tool(() => {
    write_file("mine.txt", checks)
    arguments = "--tail 60 --mouth 60 --length 30 --design mine.txt"
    refused = run_command("{arguments} --out ./mine.txt")
    expect refused.exit_code == 2 and refused.stdout == "" and refused.stderr.contains("--out")
    expect read_file("mine.txt") == checks

    summary = "caddis: 216 cemented, 48 rejected, 84% of the tube covered\n"
    expect run_command("{arguments} --out case.svg")
      == CommandResult { exit_code: 0, stderr: summary }
  })
}

type Alias = in_this_folder | down_and_up | symbolic_link | hard_link | through_linked_folder
type Aliases = List<Alias> where it.size <= 4

// Returns another name for a file in the working folder. Its new links start with `prefix`.
fn other_name(file: Str, aliases: Aliases, prefix: Str) -> Text {
  var name = "{file}"
  for at, alias in aliases {
    link = "{prefix}{at}"
    match alias {
      :in_this_folder => name = "./{name}"
      :down_and_up => {
        io.make_folders("./{link}")
        name = "{link}/../{name}"
      }
      :symbolic_link => {
        file_details.make_symlink(system.any_path(name), "./{link}")
        name = link
      }
      :hard_link => {
        file_details.make_hard_link("./{file}", "./{link}")
        name = link
      }
      :through_linked_folder => {
        file_details.make_symlink(".", "./{link}")
        name = "{link}/{name}"
      }
    }
  }

  name
}

// Returns each name in the working folder, and what's in those that are files.
fn working_folder() -> List<(Text, Text?)> {
  io.list(".").map(entry => {
    (entry.name, if entry.stat.kind is :file { read_file(entry.name) } else { none })
  })
}

test "no run changes its design, however it and --out are named" (
  for_design: Aliases,
  for_out: Aliases,
) with scenarios {
  target = each("mine.txt", "twin.txt")
  with_tool(() => {
    write_file("mine.txt", checks)
    write_file("twin.txt", checks)
    arguments = "--tail 16 --mouth 16 --length 4 --design {other_name("mine.txt", for_design, "d")}"
    out = other_name(target, for_out, "o")
    before = working_folder()
    made = run_command("{arguments} --out {out}")
    if target == "mine.txt" {
      expect made.exit_code == 2 and made.stdout == "" and made.stderr.contains("--out")
      expect working_folder() == before
    } else {
      expect made.exit_code == 0 and read_file("mine.txt") == checks
      expect io.read_text(system.any_path(out)) == run_command(arguments).stdout
    }
  })
}

// This takes minutes to build, so a test that waits for it runs out of time.
const huge = "--wrap --tail 250 --mouth 250 --length 95 --sizes 1"

test "a missing folder is reported before the case is built" with scenarios {
  with_tool(() => {
    message = "caddis: \"nofolder/mug.svg\": no such file or folder\n"
    expect run_command("{huge} --out nofolder/mug.svg")
      == CommandResult { exit_code: 1, stderr: message }
  })
}

test "an --out that's a folder is reported before the case is built" with scenarios {
  with_tool(() => {
    write_file("pictures/old.svg", "old\n")
    expect run_command("{huge} --out pictures")
      == CommandResult { exit_code: 1, stderr: "caddis: \"pictures\": it's a folder\n" }
  })
}

type Name = absent | a_file | a_folder | to_absent | to_a_file | to_a_folder | here
type Names = List<Name> where 1 <= it.size <= 3

test "--out gets the picture, or else the reason that it can't comes before the case is built" (
  names: Names,
  ends_in_slash: Bool,
) with scenarios {
  path = names.map(name => if name is :here { "." } else { name.name }).join("/")
  out = if ends_in_slash { "{path}/" } else { path }
  with_tool(() => {
    write_file("a_file", "old")
    io.make_folders("a_folder")
    file_details.make_symlink("absent", "to_absent")
    file_details.make_symlink("a_file", "to_a_file")
    file_details.make_symlink("a_folder", "to_a_folder")
    before = working_folder()
    made = run_command("{small} --grains 2 --out {out}")
    if made.exit_code == 0 {
      expect io.read_text(system.any_path(out)) == run_command("{small} --grains 2").stdout
      expect (io.list_names(".") + io.list_names("a_folder")).all(name => not name.starts_with("."))
      return
    }

    refused = run_command("{huge} --out {out}")
    expect refused == made and working_folder() == before

    // The message is the one that saving gives.
    var message = ""
    io.save_or_print(system.any_path(out), add => add("new")) catch e { message = "caddis: {e}\n" }
    expect refused == CommandResult { exit_code: 1, stderr: message }
  })
}

test "a bad option or design is reported before an --out that can't be saved" with scenarios {
  arguments = each("--angles 0", "--design absent.txt", "--design design.txt --tail 15")
  with_tool(() => {
    write_file("design.txt", checks)
    expect run_command("{arguments} --out nofolder/a.svg").exit_code == 2
  })
}

test "the summary names each mix of the chart that has no grain in the case" with scenarios {
  set_time_limit(120s)
  (file, arguments, summary): (Text, Str, Str) = each(
    (
      ". 3,4 basalt\no 13 garnet\n\no\n{".\n".repeat(15)}",
      "--wrap --tail 80 --mouth 80 --length 95",
      "1051 cemented, 46 rejected, 82% of the tube covered (no grain of mix o is in the case)",
    ),
    (
      "x 3 quartz\nz 5 pyrite\no 20 garnet\n. 3,4 basalt\n\noooooooooo\n"
        + "..........\n".repeat(7)
        + "x.........\n".repeat(2),
      "--tail 80 --mouth 80 --length 40 --handle 40",
      "202 cemented, 297 rejected, 36% of the tube covered (no grain of mix x is in the case) (no grain of mix o is in the case)",
    ),
  )

  with_tool(() => {
    made = run_design(file, "--out case.svg {arguments}")
    expect made == CommandResult { exit_code: 0, stderr: "caddis: {summary}\n" }
    expect read_file("case.svg") is some(svg) and svg.starts_with("<svg ")
  })
}

const mostly_bare = "over half of the tube is bare, since the grains that were left did not fit"

// Returns the warning, if any, that a run with no handle should end with, going by its own
// percentage.
fn bareness_of(whole: CommandResult) -> List<Text> {
  if summary_of(whole).percent < 50 { [mostly_bare] } else { [] }
}

type Strip = Int where 0 <= it <= 14

test "the summary's warnings agree with the picture, for any chart" (
  seed: Int,
  chart: AnyChart,
  grains: Percent?,
  strip: Strip,
  is_wrap: Bool,
) with scenarios {
  set_time_limit(120s)
  var order: List<Int> = [0, 1, 2, 3], rng = random.new(seed)
  rng.shuffle(edit order)
  file = runs.design_file(chart.rows(), order)
  arguments = "{chart.measures().arguments()} --seed={seed} --handful 2 --angles 2"
    + " {runs.grains_argument(grains.map(count => count / 4))} {if is_wrap { "--wrap" } else { "" }}"
  with_tool(() => {
    made = run_design(file, "{arguments} --handle {strip}")
    expect made.exit_code == 0
    told = summary_of(made)
    if told.has_run_out() {
      expect order.any(digit => told.warnings == ["mix {digit} ran out before the mouth"])
      return
    }

    in_case = audit.grains_in(made.stdout, "case")
    var missing = List<Text>()
    for digit in order {
      is_used = chart.rows().any(row => row.contains("{digit}"))
      if is_used and not in_case.any(it => it.has_size(mix_sizes[digit])) {
        missing.push("no grain of mix {digit} is in the case")
      }
    }

    expect told.warnings == missing + bareness_of(run_design(file, arguments))
  })
}

test "the summary says why a case is mostly bare" with scenarios {
  (arguments, summary) = each(
    (
      "--tail 250 --mouth 250 --length 25 --sizes 3,40",
      "14 cemented, 7 rejected, 28% of the tube covered",
    ),
    (
      "--tail 40 --mouth 40 --length 1 --sizes 10",
      "0 cemented, 2 rejected, 0% of the tube covered",
    ),
    (
      "--design design.txt --tail 120 --mouth 120 --length 15",
      "147 cemented, 25 rejected, 30% of the tube covered (no grain of mix o is in the case)",
    ),
  )

  with_tool(() => {
    write_file("design.txt", "o 30 garnet\n. 3 quartz\n\no\no\n.\n")
    made = run_command("{arguments} --out case.svg")
    expect made == CommandResult { exit_code: 0, stderr: "caddis: {summary} ({mostly_bare})\n" }
    expect read_file("case.svg") is some(svg) and svg.starts_with("<svg ")
  })
}

test "with no design, the summary's only warnings are for an empty heap or a mostly bare case" (
  seed: Int,
  length: ShortLength,
  grains: Percent?,
  strip: Strip,
) with scenarios {
  count = runs.grains_argument(grains.map(in_heap => in_heap / 4))
  arguments = "--tail 28 --mouth 28 --length {length} --sizes 7 --seed={seed} --angles 2 {count}"
  with_tool(() => {
    whole = run_command(arguments)
    expected: List<Text> = if summary_of(whole).has_run_out() {
      ["the heap ran out before the mouth"]
    } else {
      bareness_of(whole)
    }

    expect summary_of(run_command("{arguments} --handle {strip}")).warnings == expected
  })
}

test "a case is mostly bare at 49%, and not at 50%" with scenarios {
  (seed, ending) =
    each((41, "49% of the tube covered ({mostly_bare})"), (3, "50% of the tube covered"))
  with_tool(() => {
    expect run_command("--tail 16 --mouth 16 --length 4 --sizes 4 --seed {seed}").stderr
      == "caddis: 5 cemented, 6 rejected, {ending}\n"
  })
}

test "the help doesn't promise that the grains reach the mouth" with scenarios {
  with_tool(() => {
    help = run_command("--help").stdout.words().list().join(" ")
    expect help.contains("may not fit") and not help.contains("reach the mouth")
  })
}
