import file_details
import system
import server/scenarios { CommandResult, read_file, run_command, write_file }
import ./main { with_tool }
import ./runs { small }

const checks = ". 4 basalt\n# 4 quartz\n\n.#\n"

test "the picture isn't saved over its design" with scenarios {
  with_tool(() => {
    write_file("mine.txt", checks)
    arguments = "--tail 60 --mouth 60 --length 30 --design mine.txt"
    refused = run_command("{arguments} --out ./mine.txt")
    expect refused.exit_code == 2 and refused.stdout == "" and refused.stderr.contains("--out")
    expect read_file("mine.txt") == checks

    summary = "caddis: 216 cemented, 48 rejected, 84% of the tube covered\n"
    expect run_command("{arguments} --out case.svg")
      == CommandResult { exit_code: 0, stderr: summary }
  })
}

type Alias = in_this_folder | down_and_up | symbolic_link | hard_link | through_linked_folder
type Aliases = List<Alias> where it.size <= 4

// Returns another name for a file in the working folder. Its new links start with `prefix`.
fn other_name(file: Str, aliases: Aliases, prefix: Str) -> Text {
  var name = "{file}"
  for at, alias in aliases {
    link = "{prefix}{at}"
    match alias {
      :in_this_folder => name = "./{name}"
      :down_and_up => {
        io.make_folders("./{link}")
        name = "{link}/../{name}"
      }
      :symbolic_link => {
        file_details.make_symlink(system.any_path(name), "./{link}")
        name = link
      }
      :hard_link => {
        file_details.make_hard_link("./{file}", "./{link}")
        name = link
      }
      :through_linked_folder => {
        file_details.make_symlink(".", "./{link}")
        name = "{link}/{name}"
      }
    }
  }

  name
}

// Returns each name in the working folder, and what's in those that are files.
fn working_folder() -> List<(Text, Text?)> {
  io.list(".").map(entry => {
    (entry.name, if entry.stat.kind is :file { read_file(entry.name) } else { none })
  })
}

test "no run changes its design, however it and --out are named" (
  for_design: Aliases,
  for_out: Aliases,
) with scenarios {
  target = each("mine.txt", "twin.txt")
  with_tool(() => {
    write_file("mine.txt", checks)
    write_file("twin.txt", checks)
    arguments = "--tail 16 --mouth 16 --length 4 --design {other_name("mine.txt", for_design, "d")}"
    out = other_name(target, for_out, "o")
    before = working_folder()
    made = run_command("{arguments} --out {out}")
    if target == "mine.txt" {
      expect made.exit_code == 2 and made.stdout == "" and made.stderr.contains("--out")
      expect working_folder() == before
    } else {
      expect made.exit_code == 0 and read_file("mine.txt") == checks
      expect io.read_text(system.any_path(out)) == run_command(arguments).stdout
    }
  })
}

// This takes minutes to build, so a test that waits for it runs out of time.
const huge = "--wrap --tail 250 --mouth 250 --length 95 --sizes 1"

test "a missing folder is reported before the case is built" with scenarios {
  with_tool(() => {
    message = "caddis: \"nofolder/mug.svg\": no such file or folder\n"
    expect run_command("{huge} --out nofolder/mug.svg")
      == CommandResult { exit_code: 1, stderr: message }
  })
}

test "an --out that's a folder is reported before the case is built" with scenarios {
  with_tool(() => {
    write_file("pictures/old.svg", "old\n")
    expect run_command("{huge} --out pictures")
      == CommandResult { exit_code: 1, stderr: "caddis: \"pictures\": it's a folder\n" }
  })
}

type Name = absent | a_file | a_folder | to_absent | to_a_file | to_a_folder | here
type Names = List<Name> where 1 <= it.size <= 3

test "--out gets the picture, or else the reason that it can't comes before the case is built" (
  names: Names,
  ends_in_slash: Bool,
) with scenarios {
  path = names.map(name => if name is :here { "." } else { name.name }).join("/")
  out = if ends_in_slash { "{path}/" } else { path }
  with_tool(() => {
    write_file("a_file", "old")
    io.make_folders("a_folder")
    file_details.make_symlink("absent", "to_absent")
    file_details.make_symlink("a_file", "to_a_file")
    file_details.make_symlink("a_folder", "to_a_folder")
    before = working_folder()
    made = run_command("{small} --grains 2 --out {out}")
    if made.exit_code == 0 {
      expect io.read_text(system.any_path(out)) == run_command("{small} --grains 2").stdout
      expect (io.list_names(".") + io.list_names("a_folder")).all(name => not name.starts_with("."))
      return
    }

    refused = run_command("{huge} --out {out}")
    expect refused == made and working_folder() == before

    // The message is the one that saving gives.
    var message = ""
    io.save_or_print(system.any_path(out), add => add("new")) catch e { message = "caddis: {e}\n" }
    expect refused == CommandResult { exit_code: 1, stderr: message }
  })
}

test "a bad option or design is reported before an --out that can't be saved" with scenarios {
  arguments = each("--angles 0", "--design absent.txt", "--design design.txt --tail 15")
  with_tool(() => {
    write_file("design.txt", checks)
    expect run_command("{arguments} --out nofolder/a.svg").exit_code == 2
  })
}

test "a picture that can't be saved is reported" with scenarios {
  with_tool(() => {
    failed = run_command("{small} --out missing/a.svg")
    expect failed.exit_code == 1
    expect failed.stderr.contains("no such file or folder")
  })
}

// The check before the build leaves a file that's already there alone, so only the save can fail.
test "a save that fails after the build is reported, and leaves the old picture" with scenarios {
  with_tool(() => {
    write_file("a.svg", "old")
    scenarios.set_disk_fault(:full)
    expect run_command("{small} --out a.svg")
      == CommandResult { exit_code: 1, stderr: "caddis: \"a.svg\": the disk is full\n" }
    expect read_file("a.svg") == "old"
  })
}
