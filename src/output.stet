// Checks where the picture is to go, before any time is spent on building it.
import io

// The picture would go into the design's own file. With no `out`, it goes to standard output. A
// terminal or a pipe loses nothing if it's both read and written, so it doesn't count.
pub fn would_overwrite(design: Path?, out: Path?) -> Bool {
  file = design else return false
  if io.stat(file)?.kind != :file { return false }

  // A path that's invalid leads to no file, and saving says what's wrong with it.
  io.is_same_file(file, out else "/dev/stdout") catch io.Error { reason: :invalid, .. } { false }
}

type Abandoned {}

// Fails just as saving would if there's no folder for `out`, or it's a folder itself. To find out,
// this starts a save and abandons it, which leaves nothing behind.
pub fn try_saving(out: Path) {
  // What's there already isn't opened twice, since that would end a named pipe's output. If it
  // can't be looked at, the save says why.
  found = io.stat(out) catch _ { none }
  if found is some(there) and there.kind is not :folder { return }
  io.save_or_print(out, _ => fail Abandoned {}) catch Abandoned(_) {}
}
