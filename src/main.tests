// The tests of the command as a whole. Those of its options, its output, its summary and so on are
// in those modules' files, and run it through `with_tool` too.
import server/scenarios { CommandResult, read_file, run_command }
import ./audit
import ./runs { small, summary_of }

// Runs a scene on a simulated machine, where `run_command` calls the real main.
pub fn with_tool(scene: fn()) { scenarios.run(main, autostart: false, scene) }

test "the same seed gives the same picture, printed or saved" with scenarios {
  with_tool(() => {
    printed = run_command(small)
    expect printed.exit_code == 0 and printed.stdout.starts_with("<svg ")
    expect run_command("{small} --out a.svg").stdout == ""
    expect read_file("a.svg") == printed.stdout
    expect run_command("{small} --seed 2").stdout != printed.stdout
  })
}

const golden_poster: [u8] = embed "golden/poster.svg"

test "a small poster is printed exactly as it was approved" with scenarios {
  with_tool(() => {
    made = run_command(
      "--tail 16 --mouth 22 --length 4 --sizes 4 --minerals garnet,slate --grains 3 --handle 2"
    )
    expect made.exit_code == 0 and made.stdout == golden_poster.utf8_lossy()
    expect made.stderr
      == "caddis: 2 cemented, 1 rejected, 18% of the tube covered (the heap ran out before the mouth)\n"
  })
}

test "a larva that tries one grain at one angle still builds a case" with scenarios {
  with_tool(() => {
    expect run_command("--handful 1 --angles 1 --seed=-3 --out case.svg")
      == CommandResult { stderr: "caddis: 798 cemented, 270 rejected, 76% of the tube covered\n" }
  })
}

test "the usual heap has a tenth more area than the tube, and the summary says how much is covered"
    with scenarios {
  with_tool(() => {
    made = run_command("{small} --seed 5")
    var in_case = audit.grains_in(made.stdout, "case")
    in_case.dedup_by(it => it.number)
    drawn = (in_case + audit.grains_in(made.stdout, "heap")).sorted_by(it => it.number)
    tube_area = 35_000.0 * 12_000.0
    expect drawn[..drawn.size - 1].sum(it => it.area()) < 1.1 * tube_area
    expect drawn.sum(it => it.area()) >= 1.1 * tube_area

    covered = (100.0 * in_case.sum(it => it.area()) / tube_area).floor()
    expect F64(summary_of(made).percent) == covered
    expect run_command("{small} --seed 5 --grains {drawn.size}") == made
  })
}
