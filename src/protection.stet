// Decides which files may be written to, by the audio, the trace or a message. No file may have two
// uses, of which one would overwrite the other.
must only panic explicitly

import cli
import io
import ./wav { Recording }

// These are refused in this order. One with no message is refused in silence, since the message
// would land in the file.
pub table Clash   | message: LogLine? {
  out_is_errors   | none
  input_is_errors | none
  input_is_output | "--in can't be standard output"
  out_is_input    | "--out can't be the --in file"
  out_is_stream   | "--out can't be standard input or output"
}

// Refuses all but the last Clash. This has to come before anything that could fail with a message.
pub fn check(input: Path?, out: Path?) {
  // If --out can't be looked up, whatever opens it will say why.
  if out is some(path) and Stream.errors.goes_to_ignoring_failure(path) { fail Clash.out_is_errors }
  heard = input else return

  // Anything but an ordinary file, such as a terminal, is about to be refused for what it is.
  if Stream.errors.goes_to(heard) { fail Clash.input_is_errors }
  if Stream.output.goes_to(heard) { fail Clash.input_is_output }
  if out is some(path) and io.is_same_file(heard, path) { fail Clash.out_is_input }
}

// Refuses the last Clash, or else overwrites --out. A command's own refusals all come before this.
pub fn open_out(path: Path, rate: wav.SampleRate) -> Recording {
  if io.is_same_file(path, Stream.input.path) or io.is_same_file(path, Stream.output.path) {
    fail Clash.out_is_stream
  }

  Recording(path, rate)
}

// Says what's wrong with the command line, or prints the help, unless that would damage a file.
// Returns the exit code.
pub fn explain(problem: cli.Error) -> u8 {
  is_help = problem.reason is :help
  stream: Stream = if is_help { :output } else { :errors }
  if stream.would_damage_a_named_file() { return 2 }
  code = cli.report(problem)

  // If the help was lost, returning 0 would have the runtime say so.
  if is_help and Stream.errors.would_damage_a_named_file() and Stdout.flush() is :failed(_) {
    return 2
  }

  code
}

pub table Stream | path: Path {
  input          | "/dev/stdin"
  output         | "/dev/stdout"
  errors         | "/dev/stderr"
}

// Whether the path is of an ordinary file, and the stream goes to that. It fails if the path can't
// be looked up.
fn Stream.goes_to(self, path: Path) -> Bool {
  io.stat(path)?.kind == :file and io.is_same_file(path, @path)
}

fn Stream.goes_to_ignoring_failure(self, path: Path) -> Bool {
  @goes_to(path) catch _ { false }
}

// Whether the stream goes to a file that any --in names, or to an --out that's standard error's,
// however wrong the command line is.
fn Stream.would_damage_a_named_file(self) -> Bool {
  outs = named_by("--out", "--out=") + named_by("-o", "-o")
  protected =
    named_by("--in", "--in=") + outs.filter(out => Stream.errors.goes_to_ignoring_failure(out))
  protected.any(path => @goes_to_ignoring_failure(path))
}

// Every value that an option is given, as the next word or after `joined`. This doesn't parse the
// other words, since a mistake in one of them mustn't hide it.
fn named_by(option: Literal, joined: Literal) -> List<Path> {
  words = Env.args()
  var paths = List<Path>()
  for at, word in words {
    value = if word == option { words.get(at + 1) } else { word.after_prefix(joined) }
    if value is some(name) { paths.push("{name}") }
  }

  paths
}
