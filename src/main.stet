// Reads the options, has the larva build its case, and writes the picture.
import cli
import io
import system
import ./design { Design }
import ./job { Job }
import ./options { Options }
import ./output
import ./summary

fn read_design(chosen: Options) -> Design {
  claim if chosen.design is none { succeeds and result.mixes == [chosen.to_mix()] }

  file = chosen.design else return Design.plain(chosen.to_mix())

  // A byte that isn't UTF-8 makes a bad line, which can then be named.
  design.read(io.read(file.path()).utf8_lossy(), chosen.tail)
}

fn main() -> u8 {
  // No file is touched until it's known that the picture won't go into the design.
  claim before io.save_or_print(_, _) { output.would_overwrite returned false }
  claim never uses files except [files.read, io.save_or_print]

  chosen = cli.read<Options>("caddis") catch e { return cli.report(e) }
  plan = read_design(chosen) catch e {
    return io.report(2, "caddis: --design: {system.unquoted_line("{e}")}")
  }

  out = chosen.out?.path()
  is_refused = output.would_overwrite(chosen.design?.path(), out) catch e {
    return io.report(1, "caddis: {e}")
  }

  if is_refused {
    return io.report(2, "caddis: the picture would overwrite the design, so choose another --out")
  }

  if out is some(file) {
    output.try_saving(file) catch e { return io.report(1, "caddis: {e}") }
  }

  job = Job { chosen, plan }
  made = job.run()
  picture = job.draw(made)
  io.save_or_print(out, add => add(picture)) catch e { return io.report(1, "caddis: {e}") }

  io.print_error("caddis: {summary.text(made, job.named_mixes())}")
  0
}
