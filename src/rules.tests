// Has the command make whole posters, and audits each for the rules that must always hold.
import server/scenarios { run_command }
import ./audit
import ./main { with_tool }
import ./runs { AnyChart, AnyTube, Few, Measures, Percent, mix_sizes, run_design, summary_of }

fn audit_grains(svg: Str, cone: audit.Cone, sizes: [Int], grains: Int, is_finished: Bool) {
  in_case = audit.grains_in(svg, "case")
  in_heap = audit.grains_in(svg, "heap")
  expect cone.fault_in(in_case) is none
  expect cone.notch_fault_in(in_case, sizes, is_finished) is none
  for at, reject in in_heap {
    expect not in_heap[..at].any(other => audit.overlap(reject, other))
  }

  // The rejects rest on flat ground or on each other.
  expect audit.Cone { tail: 1e9, mouth: 1e9, length: 1e9 }.fault_in(in_heap) is none
  expect cone.layout_fault_in(svg) is none
  for drawn in in_case + in_heap {
    expect drawn.is_convex() and sizes.any(size => drawn.has_size(size))
  }

  numbers = Set.of(in_case.map(it => it.number)).keys() + in_heap.map(it => it.number)
  expect numbers.sorted() == List.filled_by(grains, number => number)
}

// The sizes are in micrometers.
fn audit_poster(tube: Measures, sizes: [Int], grains: Int, more: Str) {
  arguments = "{tube.arguments()} {runs.sizes_argument(sizes)} --grains {grains} {more}"
  svg = run_command(arguments).stdout
  is_finished = not audit.grains_in(svg, "heap").is_empty()
  audit_grains(svg, tube.cone(), sizes, grains, is_finished)
}

test "a full case keeps the rules" with scenarios {
  (tail, mouth, length, sizes): (Int, Int, Int, List<Int>) = each(
    (40, 60, 30, [2000, 4000, 10_000]),
    (40, 40, 30, [2000, 4000, 10_000]),
    (40, 100, 30, [3000, 10_000]),
    (30, 45, 22, [3000, 4000]),
    (4, 20, 8, [1000]),
    (4, 4, 1, [1000]),
    (9999, 10_000, 4000, [600_000, 2_499_000]),
  )

  with_tool(
    () => audit_poster(Measures { tail, mouth, length }, sizes, 200, "--handful 3 --angles 4")
  )
}

test "the poster keeps the rules, for any tube and gravel" (
  seed: Int,
  tube: AnyTube,
  grains: Percent,
  handful: Few,
  angles: Few,
) with scenarios {
  set_time_limit(120s)
  more = "--seed={seed} --handful {handful} --angles {angles}"
  with_tool(() => audit_poster(tube.measures(), tube.sizes(), grains / 3, more))
}

// The rows have a digit for each cell. Returns how many grains were cemented.
fn audit_design(tube: Measures, rows: [Text], grains: Int?, more: Str) -> Int {
  arguments = "{tube.arguments()} {runs.grains_argument(grains)} {more}"
  made = run_design(runs.design_file(rows), arguments)
  told = summary_of(made)
  is_finished = not told.has_run_out()
  expect is_finished or grains is not none

  sizes = Set.of(rows.join("").bytes.map(digit => mix_sizes[Int(digit - '0')])).keys()
  cone = tube.cone()
  audit_grains(made.stdout, cone, sizes, told.cemented + told.rejected, is_finished)

  var in_case = audit.grains_in(made.stdout, "case")
  expect cone.design_fault_in(in_case, audit.Pattern { rows, sizes: mix_sizes }, sizes) is none

  in_case.dedup_by(it => it.number)
  in_heap = audit.grains_in(made.stdout, "heap")
  if grains is some(each_mix) {
    expect sizes.all(size => (in_case + in_heap).count(it => it.has_size(size)) == each_mix)
  } else if sizes.size > 1 {
    // A mix's rejects are one grain, or else they're less than its equal share of the tube.
    share = (cone.tail + cone.mouth) / 2.0 * cone.length / F64(sizes.size)
    for size in sizes {
      rejects = in_heap.filter(it => it.has_size(size))
      expect rejects.size == 1 or rejects.sum(it => it.area()) < share
    }
  }

  told.cemented
}

test "a full case keeps to its chart" with scenarios {
  set_time_limit(120s)
  rows = each("1 3 0", "01 23", "1 1 1 1 1 1 1 1 1 1 1 3", "1002 2100 0210 0021", "3131313")
  tube = Measures { tail: 28, mouth: each(28, 60), length: 24 }
  with_tool(() => {
    chart = rows.words().map(row => "{row}")
    expect audit_design(tube, chart, none, "--handful 3 --angles 3") > 30
  })
}

test "the poster keeps the rules, for any chart" (
  seed: Int,
  chart: AnyChart,
  grains: Percent?,
  handful: Few,
  angles: Few,
) with scenarios {
  set_time_limit(120s)
  more = "--seed={seed} --handful {handful} --angles {angles}"
  with_tool(() => {
    _ = audit_design(chart.measures(), chart.rows(), grains.map(count => count / 4), more)
  })
}
