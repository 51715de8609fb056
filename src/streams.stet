// Finds out whether a standard stream goes to a file that mustn't be written to.
must only panic explicitly

import io

pub const output: Path = "/dev/stdout"
pub const errors: Path = "/dev/stderr"

// Whether the path is of an ordinary file, and the stream goes to that.
pub fn goes_to(stream: Path, path: Path) -> Bool {
  io.stat(path)?.kind == :file and io.is_same_file(path, stream)
}

// The same, but a name that can't be looked up leads to no file. Whatever opens it will say why.
pub fn is_seen_to_go_to(stream: Path, path: Path) -> Bool {
  goes_to(stream, path) catch _ { false }
}

// Whether the stream goes to a file that --in names, or to an --out that's standard error's,
// however wrong the command line is.
pub fn is_barred(stream: Path) -> Bool {
  outs = named_by("--out", "--out=") + named_by("-o", "-o")
  barred = named_by("--in", "--in=") + outs.filter(out => is_seen_to_go_to(errors, out))
  barred.any(path => is_seen_to_go_to(stream, path))
}

// Every value that an option is given, as the next word or after `joined`. This doesn't parse the
// other words, since a mistake in one of them mustn't hide it.
fn named_by(option: Literal, joined: Literal) -> List<Path> {
  words = Env.args()
  var paths = List<Path>()
  for at, word in words {
    value = if word == option { words.get(at + 1) } else { word.after_prefix(joined) }
    if value is some(name) { paths.push("{name}") }
  }

  paths
}
