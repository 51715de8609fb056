// bats: a bat detector for a made-up meadow.
must only panic explicitly

import cli
import io
import tasks
import ./detector { Dial }
import ./dialogue
import ./game { Game }
import ./listening { ChunkSize, Elapsed, RecordedSeconds, Seconds, Stretch }
import ./meadow { Meadow }
import ./protection
import ./signal { Gain, Hertz, Kilohertz, audio_rate, meadow_rate }
import ./track { Track }
import ./wav { Recording }

// A bat detector for a made-up meadow. Turn the dial, and find out who is hunting.
type Command =
  | play(Play)      // tune across the meadow, and name the hunters before dark
  | listen(Listen)  // leave the dial at one frequency, and print the trace
  | record(Record)  // save what the microphone picks up, to listen to later
  | guide           // print the field guide

data Play {
  seed: Int?,      // which night it is (a random one by default)
  out: cli.File?,  // save all that you hear as a WAV file
}

data Listen {
  dial: DialOption,  // hear from 1 to 11 kHz above this frequency
  gain: Gain = 1,  // make the sound and the trace this many times as loud
  seconds: Seconds?,  // how long to listen (6, or a whole file)
  seed: Int?,  // which night it is (1 by default)
  input: cli.File?,  // listen to a WAV file, in place of the meadow
  from: Elapsed?,  // leave out this many seconds of the file
  out: cli.File?,  // save the audio as a WAV file
  tone: ToneOption?,  // listen to a steady tone, in place of the meadow
  chunk: ChunkSize = listening.usual_chunk_size,  // feed the detector this many samples at a time
}

const usual_seconds = 6
const usual_seed = 1

data Record {
  out: cli.File,                             // the WAV file to save
  seconds: RecordedSeconds = usual_seconds,  // how long to record
  seed: Int = usual_seed,                    // which night it is
  tone: ToneOption?,                         // record a steady tone, in place of the meadow
}

type DialOption = Kilohertz where Dial.of(it.units) is not none, "has to be from 15 to 120 kHz"

type ToneOption = Kilohertz
  where Hertz.of(it.units) is not none, "has to be from 0 to below 192 kHz"

Command is cli.Cli
Play is cli.Cli { out as "-o --out FILE" }

Listen is cli.Cli {
  dial as "--dial KHZ",
  input as "--in FILE",
  from as "--from S",
  out as "-o --out FILE",
  tone as "--tone KHZ"
}

Record is cli.Cli { out as "-o --out FILE", tone as "--tone KHZ" }

// Whatever is fed to the program, it only asks for a little of it at a time.
claim never uses Stdin except [io.stdin, io.Reader.read_line]
claim before io.Reader.read_line(_, most) { most <= 1024 }

// Nor does it read more than a little of a file at a time, even by a name such as /dev/stdin. Of
// these, only the first three read contents.
claim before io.File.read_exact(_, _, size) { size <= 200_000 }

claim never uses files.read except [
  io.stdin,
  io.Reader.read_line,
  io.File.read_exact,
  io.is_same_file,
  io.stat,
  io.open,
  io.open_to_write,
  io.File.size,
  io.File.stat,
  io.File.sync,
]

// It may look up any name, but the only file that it opens to read is the one that's listened to.
claim never uses io.open except [Track.open]

claim before Track.open(opened) {
  any cli.read<Command>(_, _, _, _, _) returned command {
    command is :listen(options) and options.input?.path().display() == opened.display()
  }
}

// Neither the help nor a wrong option's message is printed until its stream has been checked.
claim before cli.read<Command>(_, _, _, _, prints_help) { not prints_help }

claim before cli.report(problem) {
  last protection.Stream.would_damage_a_named_file(stream) returned false
    and stream == (if problem.reason is :help { :output } else { :errors })
}

// No file is opened for writing until it has been compared with standard error's.
claim before io.open_to_write(written, _, _) {
  any protection.Stream.goes_to_ignoring_failure(stream, path) returned false {
    stream == :errors and path.display() == written.display()
  }
}

const first_dial = 16_000  // The lowest bat is in this band, so the player can work upward.

fn play(options: Play) {
  // There's one game, and on every turn its hunters are the bats that sing.
  claim Game.new.calls.size <= 1
  claim before listening.listen(heard, _, _, _) {
    last Game.new returned begun and heard.sound().singers() == begun.hunters
  }

  claim before Game.guess(judged, _) {
    last Game.new returned begun and judged.hunters == begun.hunters
  }

  // It listens at the dial that was asked for, with no gain, and judges the bat that was named.
  claim before listening.listen(_, stretch, _, _) {
    last dialogue.parse returned request and request == :listen(stretch.dial) and stretch.boost == 1
  }

  claim before Game.guess(_, named) {
    last dialogue.parse returned request and request == :guess(named)
  }

  seed = options.seed else Random.below(1_000_000)
  field = Meadow(seed)
  var night = Game(field.hunters), dial: Dial = first_dial
  var source = listening.meadow_source(field)
  recording = start_recording(options.out?.path())
  var input = io.stdin()
  show(dialogue.welcome(seed))
  while not night.is_over() {
    show(dialogue.prompt(night, dial))
    request = read_request(edit input, dial) else break
    if not Terminal.is_terminal(:input) { show("\n") }  // Nothing echoed the end of the line.

    match request {
      :listen(wanted) => if night.take_turn() is some(start_second) {
        dial = wanted
        stretch = Stretch { dial, size: game.turn_seconds * audio_rate, start_second }
        source = hear(source, stretch, recording)
      } else {
        show(dialogue.too_dark)
      }
      :guess(bat) => show(dialogue.reply(night.guess(bat), bat))
      :off_the_dial => show(dialogue.off_the_dial)
      :unknown => show(dialogue.unknown)
      :guide => show(dialogue.guide())
      :help => show(dialogue.help)
      :quit => break
    }
  }

  show(dialogue.farewell(night))
  if recording is some(saved) { saved.finish() }
}

const longest_line = 1024  // In bytes, with its ending. No request comes near this.

// Reads what the next line asks for, or returns none at the end of the input.
fn read_request(edit input: io.Reader, dial: Dial) -> dialogue.Request? {
  var is_too_long = false
  loop {
    line = input.read_line(longest_line) catch io.Error { reason: :too_large, .. } {
      // The line is still unread, and doesn't end within this many bytes.
      input.skip(input.buffered().first_items(longest_line).size)
      is_too_long = true
      continue
    }

    return if is_too_long { :unknown } else { dialogue.parse((try line).utf8_lossy(), dial) }
  }
}

fn listen(options: Listen) {
  claim before listening.listen(_, tuned, _, _) {
    tuned.dial == options.dial.units
      and tuned.boost == options.gain
      and tuned.size == (options.seconds else 6) * audio_rate
  }

  if options.from is not none { fail Conflict.from_without_input }
  source = microphone(options.seed else usual_seed, options.tone)
  stretch = Stretch {
    dial: options.dial.units,
    size: (options.seconds else usual_seconds) * audio_rate,
    chunk_size: options.chunk,
    boost: options.gain,
  }

  recording = start_recording(options.out?.path())
  with_syncing(recording, () => { _ = hear(source, stretch, recording) })
}

fn replay(input: Path, options: Listen) {
  // --out isn't touched until the file is known to have audio, and what's heard is what was asked
  // for.
  claim before io.open_to_write(_, _, _) {
    last listening.stretch_of returned found and found is not none
  }

  claim before listening.replay(_, heard, _, _) {
    last listening.stretch_of(_, dial, from, most, _, gain) returned found
      and found == heard
      and dial == options.dial.units
      and from == (options.from else 0)
      and most == options.seconds
      and gain == options.gain
  }

  if options.seed is not none or options.tone is not none { fail Conflict.two_sources }
  file = Track.open(input)
  stretch = listening.stretch_of(
    file,
    options.dial.units,
    options.from else 0,
    options.seconds,
    options.chunk,
    options.gain,
  ) else fail track.Refusal { name: input.display(), problem: :too_short(file.surplus) }

  recording = start_recording(options.out?.path())
  with_syncing(
    recording,
    () => listening.replay(
      file,
      stretch,
      (position, audio) => save(recording, position, audio),
      (size, text) => report(recording, size, text),
    ),
  )

  if file.surplus is some(surplus) { Log.line("bats: {input.display()}: {surplus}") }
}

fn with_syncing(recording: Recording?, work: fn() fails io.Error) {
  if recording is some(saved) {
    _ = tasks.cancel_when(() => work(), () => saved.keep_syncing())
    saved.finish()
  } else {
    work()
  }
}

fn record(options: Record) {
  recording = protection.open_out(options.out.path(), meadow_rate)
  listening.record(microphone(options.seed, options.tone), options.seconds, (position, samples) => {
    recording.write(position, samples)
    recording.set_size(position + samples.size)
  })

  recording.finish()
}

fn microphone(seed: Int, tone: ToneOption?) -> listening.Source {
  if tone is some(frequency) {
    listening.tone_source(frequency.units)
  } else {
    listening.meadow_source(Meadow(seed))
  }
}

// Options that don't go together.
table Conflict       | message: LogLine {
  two_sources        | "--in can't be used with --seed or --tone"
  from_without_input | "--from needs --in"
}

fn start_recording(out: Path?) -> Recording? { protection.open_out(try out, audio_rate) }

fn hear(
  take source: listening.Source,
  stretch: Stretch,
  recording: Recording?,
) -> listening.Source {
  listening.listen(
    source,
    stretch,
    (position, audio) => save(recording, position, audio),
    (size, text) => report(recording, size, text),
  )
}

fn save(recording: Recording?, position: Size, audio: [i16]) {
  if recording is some(saved) { saved.write(position, audio) }
}

fn report(recording: Recording?, size: Size, text: Str) {
  if recording is some(saved) { saved.set_size(size) }
  show(text)
}

fn show(text: Str) { io.write_stdout(text) }

fn Command.input(self) -> Path? {
  if self is :listen(options) { options.input?.path() } else { none }
}

fn Command.out(self) -> Path? {
  match self {
    :play(options) => options.out?.path()
    :listen(options) => options.out?.path()
    :record(options) => options.out.path()
    :guide => none
  }
}

fn run(command: Command) {
  // The only file that it changes is one that it has found not to be the input.
  claim never uses files except [
    files.read,
    io.open_to_write,
    io.File.resize,
    io.File.write_at,
    io.File.sync,
  ]
  claim before io.open_to_write(written, _, _) {
    if command is :listen(options) and options.input?.path() is some(input) {
      io.is_same_file(input, written) returned false
    }
  }

  protection.check(command.input(), command.out())
  match command {
    :play(options) => play(options)
    :listen(options) => if options.input?.path() is some(input) {
      replay(input, options)
    } else {
      listen(options)
    }
    :record(options) => record(options)
    :guide => show(dialogue.guide())
  }
}

fn refuse(why: LogLine) -> u8 { protection.explain(cli.invalid("bats", why)) }

fn main() -> u8 {
  command = cli.read<Command>("bats", prints_help: false) catch e { return protection.explain(e) }
  run(command) catch e {
    return match e {
      protection.Clash(clash) => if clash.message is some(why) { refuse(why) } else { 2 }
      Conflict(conflict) => refuse(conflict.message)
      track.Refusal(refusal) => io.report(1, "bats: {refusal.name}: {refusal.problem}")
      io.Error(error) => if error.reason is :closed { 141 } else { io.report(1, "bats: {error}") }
    }
  }

  0
}
