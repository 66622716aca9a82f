import server/scenarios { read_file, run_command }
import ./audit
import ./main { with_tool }
import ./shape

test "the defaults are those in README.md" {
  usual = Options {
    out: none,
    wrap: false,
    sizes: none,
    minerals: none,
    design: none,
    grains: none,
  }

  expect usual.seed == 1 and usual.handle == 0
  expect usual.to_tube() == Tube { tail: 160_000, mouth: 250_000, length: 130_000 }
  expect usual.to_habits() == Habits { handful: 8, angles: 24 }
  expect usual.to_mix() == Mix {
    sizes: [3000, 4000, 6000, 9000, 13_000],
    minerals: [:quartz, :granite, :sandstone, :jasper, :olivine, :slate],
  }
}

test "the help gives the usual sizes and minerals" with scenarios {
  with_tool(() => {
    help = run_command("--help").stdout
    expect help.contains("(3,4,6,9,13 by default)")
    expect help.contains("(quartz,granite,sandstone,jasper,olivine,slate by default)")
  })
}

test "the help doesn't promise that the grains reach the mouth" with scenarios {
  with_tool(() => {
    help = run_command("--help").stdout.words().list().join(" ")
    expect help.contains("may not fit") and not help.contains("reach the mouth")
  })
}

test "a bad option is refused by name" with scenarios {
  (arguments, message) = each(
    ("--sizes 0.9", "--sizes must be millimeters from 1 to 2500"),
    ("--sizes 3,,4", "--sizes must be millimeters"),
    ("--sizes nan", "--sizes must be millimeters"),
    ("--sizes=", "--sizes must be millimeters"),
    ("--sizes 3,40.001", "--sizes can't be more than a quarter of --tail"),
    ("--minerals slate,cheese", "--minerals must be among quartz,granite,"),
    ("--mouth 159", "--mouth can't be less than --tail"),
    ("--mouth 421", "--mouth can't exceed --tail by more than twice --length"),
    (
      "--tail 40 --mouth 101 --length 30 --sizes 5",
      "--mouth can't exceed --tail by more than twice --length",
    ),
    ("--length 0", "--length"),
    ("--handful 0", "--handful"),
    ("--angles 0", "--angles"),
    ("--grains -1", "--grains"),
  )

  with_tool(() => {
    refused = run_command(arguments)
    expect refused.exit_code == 2 and refused.stdout == ""
    expect refused.stderr.contains(message)
  })
}

test "the usual sizes are refused on a tail that's too narrow for them" with scenarios {
  with_tool(() => {
    refused = run_command("--tail 51")
    expect refused.exit_code == 2 and refused.stderr.contains("more than a quarter of --tail")
  })
}

test "a handle is whole millimeters, from 0 to half of the tail" with scenarios {
  (arguments, is_allowed) = each(
    ("--handle 80", true),
    ("--handle 81", false),
    ("--tail 61 --handle 30", true),
    ("--tail 61 --handle 31", false),
    ("--handle -1", false),
    ("--handle 2.5", false),
    ("--handle wide", false),
    ("--handle=", false),
    ("--handle {Int.max_value()}", false),
    ("--handle", false),
  )

  with_tool(() => {
    made = run_command("--grains 3 --out case.svg {arguments}")
    expect made.exit_code == if is_allowed { 0 } else { 2 }
    expect made.stdout == "" and made.stderr.contains("--handle") != is_allowed
    expect (read_file("case.svg") is not none) == is_allowed
  })
}

// Returns the first 12 grains of a case, in order, on a straight tube whose mouth they can't reach.
fn first_cemented(habits: Str) -> List<audit.Polygon> {
  svg = run_command("--tail 40 --mouth 40 --length 90 --sizes 6 --grains 40 {habits}").stdout
  var drawn = audit.grains_in(svg, "case")
  drawn.dedup_by(it => it.number)
  drawn[..12]
}

test "--handful says how many grains compete for each notch" with scenarios {
  handful = each(1, 2, 3)
  with_tool(() => {
    winners = first_cemented("--handful {handful} --angles 7").map(it => it.number)
    expect winners.map(number => number / handful) == List.filled_by(12, turn => turn)
    expect Set.of(winners.map(number => number % handful)).size == handful
  })
}

test "--angles says how many ways a grain may face, evenly around a whole turn" with scenarios {
  angles = each(1, 2, 3)
  loose = grain.Mix { sizes: [6000], minerals: [:slate] }.heap_of(40, 1)
  with_tool(() => {
    var ways = Set<Int>()
    for placed in first_cemented("--minerals slate --handful 2 --angles {angles}") {
      edge = shape.Shape.of(loose[placed.number].outline).edge(0)
      steps = (placed.heading() - edge.y.atan2(edge.x).to_degrees()) * F64(angles) / 360.0
      expect (steps - steps.round()).abs() < 0.002
      ways.add(shape.whole(steps).floor_mod(angles))
    }

    expect ways.size == angles
  })
}
