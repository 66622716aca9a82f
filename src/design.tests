import server/scenarios { read_file, run_command, write_file }
import ./main { with_tool }
import ./runs { run_design, small }

const sample = ". 3,4.5 basalt,slate\n# 3 quartz\no 9,13 garnet\n\n..#\noo.\n"

test "a design has its mixes, and its chart with the last row at the tail" {
  expect read(sample, 160) == Design {
    mixes: [
      Mix { symbol: '.', sizes: [3000, 4500], minerals: [:basalt, :slate] },
      Mix { symbol: '#', sizes: [3000], minerals: [:quartz] },
      Mix { symbol: 'o', sizes: [9000, 13_000], minerals: [:garnet] },
    ],
    chart: Chart { columns: [['o', '.'], ['o', '.'], ['.', '#']] },
  }
}

test "line endings, spare blank lines and spaces, and unused mixes make no difference" {
  variant = each(
    sample.replace("\n", "\r\n"),
    sample.trim_suffix("\n"),
    "{sample}\n \r\n\n",
    sample.replace("\n\n", "\n \n\n"),
    sample.replace(" ", "   "),
    "\u{feff}{sample}",
    "z 1,40 pyrite\n{sample}",
  )

  expect read(variant, 160) == read(sample, 160)
}

test "any printable ASCII character but a space may be a symbol" {
  symbol = Char(u8(each(33..127)))
  expect read("{symbol} 3 slate\n\n{symbol}", 160).mixes[0].symbol == symbol
}

fn refusal(text: Str, tail_mm: Int = 160) -> Text {
  _ = read(text, tail_mm) catch flaw { return "{flaw}" }
  "accepted"
}

test "a design needs a chart" {
  expect read(each("", "\n\n", ". 3 slate", ". 3 slate\n\n \n"), 160) fails :no_chart
}

test "the first bad line is named, with what's wrong" {
  (text, message) = each(
    (". 3\n\n.", "line 1: a mix must be a symbol, sizes and minerals"),
    (". 3, 4 slate\n\n.", "line 1: a mix must be"),
    ("  3 slate\n\n.", "line 1: a mix must be"),
    (". 3 slate\n..\n..", "line 2: a mix must be"),
    (".. 3 slate\n\n.", "line 1: a symbol must be one printable ASCII character"),
    ("é 3 slate\n\né", "line 1: a symbol must be"),
    ("\u{7f} 3 slate\n\n.", "line 1: a symbol must be"),
    (". 3 slate\n# 3 slate\n. 4 slate\n\n#", "line 3: '.' is defined twice"),
    (". 3 slate\n# 0.9 slate\n\n.", "line 2: sizes must be millimeters from 1 to 2500"),
    (". 3 slate\n# 3,40.001 slate\n\n.", "line 2: sizes can't be more than a quarter of --tail"),
    (". 3 slate,cheese\n# 0 slate", "line 1: minerals must be among quartz,granite,"),
    (". 3 slate\n\n..\n.?\n.", "line 4: '?' isn't the symbol of any mix"),
    (". 3 slate\n\n. \n..", "line 3: ' ' isn't the symbol"),
    (". 3 slate\n\n..\n.é", "line 4: 'é' isn't the symbol"),
    ("\n..", "line 2: '.' isn't the symbol"),
    (". 3 slate\n\n\n..\n...\n.?", "line 5: this row's length is 3, but the first row's is 2"),
    (". 3 slate\r\n\r\n..\r\n\r\n..", "line 4: this row's length is 0"),
  )

  expect refusal(text).starts_with(message)
}

test "the limit on sizes follows the tail" {
  expect refusal(". 10 slate\n\n.", 40) == "accepted"
  expect refusal(". 10 slate\n\n.", 39).starts_with("line 1: ")
}

test "any text is read or refused without a panic" (pieces: List<u8>, junk: Text) {
  parts: List<Str> = [". 3 slate\n", "# 4 garnet\r\n", "\n", "\n", ".", "#", ".#\n", " ", junk]
  _ = refusal(pieces.map(piece => parts[piece % parts.size]).join(""))
}

test "a design with one mix gives the same picture as its sizes and minerals" with scenarios {
  file = each("x 2.5,6 slate,quartz\n\nx", "z 1 pyrite\n# 2.5,6 slate,quartz\n\n###\n###\n###\n")
  more = each("", "--wrap", "--grains 9", "--grains 90 --seed 4", "--handful 99")
  with_tool(() => {
    designed = run_design(file, "--tail 30 --mouth 40 --length 12 --angles 4 {more}")
    expect designed.exit_code == 0
    expect designed.stdout == run_command("{small} --minerals slate,quartz {more}").stdout
  })
}

test "a mix that the chart doesn't use changes nothing" with scenarios {
  more = each("", "--grains 20")
  file = "a 3 slate\nb 5 quartz\n\nab\nba\n"
  with_tool(() => {
    arguments = "--tail 30 --mouth 40 --length 12 --angles 4 {more}"
    expect run_design("z 1,7 pyrite\n{file}", arguments) == run_design(file, arguments)
  })
}

test "a bad design is refused, and no picture is written" with scenarios {
  (file, arguments, message) = each(
    (". 4 basalt\n# 4 quartz\n\n..#.\n.#.\n..?.\n", "", "line 5: this row's length is 3"),
    (". 4 basalt\no 41 garnet\n\n..\n", "", "line 2: sizes can't be more than a quarter of --tail"),
    (". 3 slate\n# 3 quartz\n. 4 basalt\n\n.#\n", "", "line 3: '.' is defined twice"),
    (". 4 basalt\n", "", "there's no chart"),
    (". 4 basalt\n", "--out nofolder/case.svg", "there's no chart"),
    (". 4 quartz\n\n.\n", "--minerals quartz", "--design can't be used with"),
    (". 4 quartz\n\n.\n", "--sizes 3,4,6,9,13", "--design can't be used with"),
    (". 4 quartz\n\n.\n", "--design missing.txt", "no such file or folder"),
  )

  with_tool(() => {
    refused = run_design(file, "--out case.svg {arguments}")
    expect refused.exit_code == 2 and refused.stdout == "" and refused.stderr.contains(message)
    expect read_file("case.svg") is none
  })
}

test "a line of a design that isn't UTF-8 is named" with scenarios {
  with_tool(() => {
    write_file("design.txt", concat([". 4 quartz\n\n.\n", [0xe9]]))
    refused = run_command("--design design.txt")
    expect refused.exit_code == 2 and refused.stderr.contains("line 4: ")
  })
}
