// Finds out whether a standard stream goes to a file that mustn't be written to.
must only panic explicitly

import io

pub const output: Path = "/dev/stdout"
pub const errors: Path = "/dev/stderr"

// Whether the path is of an ordinary file, and the stream goes to that.
pub fn goes_to(stream: Path, path: Path) -> Bool {
  io.stat(path)?.kind == :file and io.is_same_file(path, stream)
}

// Whether the stream goes to a file that --in names, however wrong the command line is.
pub fn is_barred(stream: Path) -> Bool {
  named_by("--in", "--in=").any(path => {
    // A name that can't be looked up leads to no file.
    goes_to(stream, path) catch _ { false }
  })
}

// Every value that an option is given, as the next word or after `joined`. This doesn't parse the
// other words, since a mistake in one of them mustn't hide it.
fn named_by(option: Literal, joined: Literal) -> List<Path> {
  words = Env.args()
  var paths = List<Path>()
  for at, word in words {
    value = if word == option { words.get(at + 1) } else { word.after_prefix(joined) }
    if value is some(name) { paths.push("{name}") }
  }

  paths
}
