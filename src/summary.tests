import random
import server/scenarios { CommandResult, read_file, run_command, write_file }
import ./audit
import ./main { with_tool }
import ./runs { AnyChart, Percent, ShortLength, mix_sizes, run_design, small, summary_of }

const mostly_bare = "over half of the tube is bare, since the grains that were left did not fit"

test "the summary counts the grains that are picked off for the handle as rejects" with scenarios {
  set_time_limit(120s)
  (arguments, summary) = each(
    (
      "--wrap --tail 250 --mouth 250 --length 95 --sizes 4,7,7,15 --seed 5 --handle 30",
      "542 cemented, 169 rejected, 73% of the tube covered",
    ),
    ("--handle 25", "835 cemented, 251 rejected, 73% of the tube covered"),
    (
      "--tail 40 --mouth 100 --length 30 --sizes 3,5 --handle 20",
      "185 cemented, 132 rejected, 55% of the tube covered",
    ),
    (
      "--tail 120 --mouth 120 --length 50 --design design.txt --seed 2 --handle 16",
      "504 cemented, 143 rejected, 71% of the tube covered",
    ),
    (
      "--tail 250 --mouth 250 --length 95 --sizes 10 --grains 40 --handle 30",
      "33 cemented, 7 rejected, 6% of the tube covered (the heap ran out before the mouth)",
    ),
    (
      "--tail 60 --mouth 60 --length 40 --sizes 6 --seed 2 --handle 1",
      "119 cemented, 51 rejected, 74% of the tube covered",
    ),
    ("--handle 0", "996 cemented, 90 rejected, 87% of the tube covered"),
  )

  with_tool(() => {
    write_file("design.txt", ". 4,6 basalt\n# 4 quartz\n\n#.\n.#\n")
    made = run_command("{arguments} --out case.svg")
    expect made == CommandResult { exit_code: 0, stderr: "caddis: {summary}\n" }
    expect read_file("case.svg") is some(svg) and svg.starts_with("<svg ")
  })
}

test "the summary says when the heap ran out" with scenarios {
  with_tool(() => {
    expect run_command("{small} --grains 0").stderr
      == "caddis: 0 cemented, 0 rejected, 0% of the tube covered (the heap ran out before the mouth)\n"
    expect summary_of(run_command(small)).warnings.is_empty()
  })
}

test "a design's case is saved, and the summary names a mix that ran out" with scenarios {
  set_time_limit(120s)
  (file, arguments, summary_end): (Text, Str, Str) = each(
    (
      "x 3,4,6,9,13 quartz,granite,sandstone,jasper,olivine,slate\n\nxx\nxx\n",
      "",
      " 996 cemented, 90 rejected, 87% of the tube covered",
    ),
    (
      "b 4 quartz\na 4 basalt\n\nb\na\n",
      "--tail 250 --mouth 250 --length 95 --grains 3",
      " 3 cemented, 3 rejected, 0% of the tube covered (mix a ran out before the mouth)",
    ),
    (
      "o 40 garnet\n. 3 quartz\n\n{".\n".repeat(11)}o\n",
      "--tail 250 --mouth 250 --length 60 --grains 5",
      " 5 cemented, 5 rejected, 0% of the tube covered (mix . ran out before the mouth)",
    ),
    (
      "b 2 quartz\r\n# 2 garnet\r\nz 9 slate\r\n\r\n#b\r\n\r\n",
      "--tail 40 --mouth 60 --length 30 --grains 2",
      " 2 cemented, 2 rejected, 0% of the tube covered (mix # ran out before the mouth)",
    ),
    (
      "o 16 garnet\n. 6,9 basalt\n\n{".\n".repeat(11)}o\n",
      "--tail 250 --mouth 250 --length 96 --wrap",
      "% of the tube covered",
    ),
    (
      ". 2 quartz\no 13 garnet\n\n{".\no\n".repeat(4)}",
      "--wrap --tail 80 --mouth 80 --length 40",
      " 1089 cemented, 33 rejected, 86% of the tube covered",
    ),
    (
      "\\ 4 quartz\n\n\\\n",
      "--grains 0",
      " 0 cemented, 0 rejected, 0% of the tube covered (mix \\ ran out before the mouth)",
    ),
  )

  with_tool(() => {
    made = run_design(file, "--out case.svg {arguments}")
    expect made.exit_code == 0 and made.stdout == "" and made.stderr.ends_with("{summary_end}\n")
    expect read_file("case.svg") is some(svg) and svg.starts_with("<svg ")
  })
}

test "the summary names each mix of the chart that has no grain in the case" with scenarios {
  set_time_limit(120s)
  (file, arguments, summary): (Text, Str, Str) = each(
    (
      ". 3,4 basalt\no 13 garnet\n\no\n{".\n".repeat(15)}",
      "--wrap --tail 80 --mouth 80 --length 95",
      "1051 cemented, 46 rejected, 82% of the tube covered (no grain of mix o is in the case)",
    ),
    (
      "x 3 quartz\nz 5 pyrite\no 20 garnet\n. 3,4 basalt\n\noooooooooo\n"
        + "..........\n".repeat(7)
        + "x.........\n".repeat(2),
      "--tail 80 --mouth 80 --length 40 --handle 40",
      "202 cemented, 297 rejected, 36% of the tube covered (no grain of mix x is in the case) (no grain of mix o is in the case)",
    ),
  )

  with_tool(() => {
    made = run_design(file, "--out case.svg {arguments}")
    expect made == CommandResult { exit_code: 0, stderr: "caddis: {summary}\n" }
    expect read_file("case.svg") is some(svg) and svg.starts_with("<svg ")
  })
}

test "the summary says why a case is mostly bare" with scenarios {
  (arguments, summary) = each(
    (
      "--tail 250 --mouth 250 --length 25 --sizes 3,40",
      "14 cemented, 7 rejected, 28% of the tube covered",
    ),
    (
      "--tail 40 --mouth 40 --length 1 --sizes 10",
      "0 cemented, 2 rejected, 0% of the tube covered",
    ),
    (
      "--design design.txt --tail 120 --mouth 120 --length 15",
      "147 cemented, 25 rejected, 30% of the tube covered (no grain of mix o is in the case)",
    ),
  )

  with_tool(() => {
    write_file("design.txt", "o 30 garnet\n. 3 quartz\n\no\no\n.\n")
    made = run_command("{arguments} --out case.svg")
    expect made == CommandResult { exit_code: 0, stderr: "caddis: {summary} ({mostly_bare})\n" }
    expect read_file("case.svg") is some(svg) and svg.starts_with("<svg ")
  })
}

test "a case is mostly bare at 49%, and not at 50%" with scenarios {
  (seed, ending) =
    each((41, "49% of the tube covered ({mostly_bare})"), (3, "50% of the tube covered"))
  with_tool(() => {
    expect run_command("--tail 16 --mouth 16 --length 4 --sizes 4 --seed {seed}").stderr
      == "caddis: 5 cemented, 6 rejected, {ending}\n"
  })
}

// Returns the warning, if any, that a run with no handle should end with, going by its own
// percentage.
fn bareness_of(whole: CommandResult) -> List<Text> {
  if summary_of(whole).percent < 50 { [mostly_bare] } else { [] }
}

type Strip = Int where 0 <= it <= 14

test "the summary's warnings agree with the picture, for any chart" (
  seed: Int,
  chart: AnyChart,
  grains: Percent?,
  strip: Strip,
  is_wrap: Bool,
) with scenarios {
  set_time_limit(120s)
  var order: List<Int> = [0, 1, 2, 3], rng = random.new(seed)
  rng.shuffle(edit order)
  file = runs.design_file(chart.rows(), order)
  arguments = "{chart.measures().arguments()} --seed={seed} --handful 2 --angles 2"
    + " {runs.grains_argument(grains.map(count => count / 4))} {if is_wrap { "--wrap" } else { "" }}"
  with_tool(() => {
    made = run_design(file, "{arguments} --handle {strip}")
    expect made.exit_code == 0
    told = summary_of(made)
    if told.has_run_out() {
      expect order.any(digit => told.warnings == ["mix {digit} ran out before the mouth"])
      return
    }

    in_case = audit.grains_in(made.stdout, "case")
    var missing = List<Text>()
    for digit in order {
      is_used = chart.rows().any(row => row.contains("{digit}"))
      if is_used and not in_case.any(it => it.has_size(mix_sizes[digit])) {
        missing.push("no grain of mix {digit} is in the case")
      }
    }

    expect told.warnings == missing + bareness_of(run_design(file, arguments))
  })
}

test "with no design, the summary's only warnings are for an empty heap or a mostly bare case" (
  seed: Int,
  length: ShortLength,
  grains: Percent?,
  strip: Strip,
) with scenarios {
  count = runs.grains_argument(grains.map(in_heap => in_heap / 4))
  arguments = "--tail 28 --mouth 28 --length {length} --sizes 7 --seed={seed} --angles 2 {count}"
  with_tool(() => {
    whole = run_command(arguments)
    expected: List<Text> = if summary_of(whole).has_run_out() {
      ["the heap ran out before the mouth"]
    } else {
      bareness_of(whole)
    }

    expect summary_of(run_command("{arguments} --handle {strip}")).warnings == expected
  })
}
