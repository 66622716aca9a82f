import server/scenarios { run_command }
import ./audit
import ./main { with_tool }
import ./runs { Measures, run_design, small, summary_of }

test "the poster has the heap and a key to its minerals, and the wrap has just the case"
    with scenarios {
  with_tool(() => {
    whole_poster = run_command("{small} --minerals garnet --grains 1").stdout
    expect whole_poster.contains("<g id='case'") and whole_poster.contains("<g id='heap'")
    expect whole_poster.contains(">garnet<") and not whole_poster.contains(">quartz<")
    expect whole_poster.contains(">1 of 1 used<") and whole_poster.contains(">The heap: 0 rejects<")

    // The collar adds 1.6 mm to the tube's length.
    mug = run_command("--tail 30 --mouth 30 --length 12 --sizes 6 --wrap").stdout
    expect mug.contains("width='30mm' height='13.6mm'")
    expect mug.contains("<g id='case'") and not mug.contains("<g id='heap'")
  })
}

test "the wrap has the same grains as the poster, in the same places" with scenarios {
  with_tool(() => {
    on_mug = audit.grains_in(run_command("{small} --wrap").stdout, "case")
    expect on_mug.size > 20 and on_mug == audit.grains_in(run_command(small).stdout, "case")
  })
}

test "the key, the captions and the summary count the grains that are drawn" with scenarios {
  // The second tube is too short for any grain, so its key has only rejects.
  tube = each(
    "--tail 30 --mouth 40 --length 12",
    "--tail 30 --mouth 30 --length 1",
    "--tail 30 --mouth 40 --length 12 --handle 9",
  )

  loose = grain.Mix { sizes: [4000], minerals: [:slate, :quartz, :slate] }.heap_of(70, 9)
  with_tool(() => {
    made = run_command("{tube} --sizes 4 --minerals slate,quartz,slate --grains 70 --seed 9")
    used = Set.of(audit.grains_in(made.stdout, "case").map(it => it.number))
    rejects = audit.grains_in(made.stdout, "heap").size
    var key = List<Text>()
    for mineral in [grain.Mineral.quartz, :slate] {
      kind = loose.filter(it => it.mineral == mineral)
      expect kind.any(it => not used.has(it.number))
      key.append([mineral.name, "{kind.count(it => used.has(it.number))} of {kind.size} used"])
    }

    words = audit.lettering_in(made.stdout)
    expect words[1].ends_with(" No. 9")
    expect words[2..]
      == key + ["The case, unrolled: {used.size} grains", "The heap: {rejects} rejects"]
    expect summary_of(made).cemented == used.size and summary_of(made).rejected == rejects
  })
}

test "the key has a mineral once, however many mixes have it" with scenarios {
  with_tool(() => {
    file = "a 3 slate\nb 4 slate\nc 5 garnet\n\nc\nb\na\n"
    words = audit.lettering_in(run_design(file, "--grains 5").stdout)
    expect words[2..6] == ["garnet", "0 of 5 used", "slate", "5 of 10 used"]
    expect words[6..] == ["The case, unrolled: 5 grains", "The heap: 10 rejects"]
  })
}

test "a slender case's caption starts on the page" with scenarios {
  with_tool(() => {
    svg = run_command(
      "--tail 20 --mouth 30 --length 260 --sizes 3,5 --grains 100 --angles 2"
    ).stdout
    caption = audit.lines_in(svg).filter(line => line.words.starts_with("The case"))[0]

    // In Times New Roman, these words are 12 times as wide as their size.
    expect caption.words == "The case, unrolled: 100 grains" and caption.is_centered
    expect caption.at.x - 6.0 * caption.size > audit.left_side_of(svg)
  })
}

test "the lettering fits the page, whichever drawing is largest and however long the seed"
    with scenarios {
  (tail, mouth, length, grains) =
    each((4, 4, 400, 0), (20, 30, 260, 30), (400, 400, 4, 30), (4, 4, 1, 600))

  seed = each(1, Int.min_value())
  tube = Measures { tail, mouth, length }
  with_tool(() => {
    made = run_command("{tube.arguments()} --sizes 1 --grains {grains} --angles 1 --seed={seed}")
    expect tube.cone().layout_fault_in(made.stdout) is none
  })
}
