// bats: a bat detector for a made-up meadow.
must only panic explicitly

import cli
import io
import ./command_line { Command, Conflict, Listen, Record, ToneOption, usual_seconds, usual_seed }
import ./dialogue
import ./listening { Stretch }
import ./meadow { Meadow }
import ./output
import ./playing
import ./protection
import ./recorder
import ./signal { audio_rate, meadow_rate }
import ./sources
import ./track { Track }

// Whatever is fed to the program, it only asks for a little of it at a time.
claim never uses Stdin except [io.stdin, io.Reader.read_line]
claim before io.Reader.read_line(_, most) { most <= 1024 }

// Nor does it read more than a little of a file at a time, even by a name such as /dev/stdin. Of
// these, only the first three read contents.
claim before io.File.read_exact(_, _, size) { size <= 200_000 }

claim never uses files.read except [
  io.stdin,
  io.Reader.read_line,
  io.File.read_exact,
  io.is_same_file,
  io.stat,
  io.open,
  io.open_to_write,
  io.File.size,
  io.File.stat,
  io.File.sync,
]

// It may look up any name, but the only file that it opens to read is the one that's listened to.
claim never uses io.open except [Track.open]

claim before Track.open(opened) {
  any cli.read<Command>(_, _, _, _, _) returned command {
    command is :listen(options) and options.input?.path().display() == opened.display()
  }
}

// Neither the help nor a wrong option's message is printed until its stream has been checked.
claim before cli.read<Command>(_, _, _, _, prints_help) { not prints_help }

claim before cli.report(problem) {
  last protection.Stream.would_damage_a_named_file(stream) returned false
    and stream == (if problem.reason is :help { :output } else { :errors })
}

// No file is opened for writing until it has been compared with standard error's.
claim before io.open_to_write(written, _, _) {
  any protection.Stream.goes_to_ignoring_failure(stream, path) returned false {
    stream == :errors and path.display() == written.display()
  }
}

fn listen(options: Listen) {
  claim before listening.listen(_, tuned, _, _) {
    tuned.dial == options.dial.units
      and tuned.boost == options.gain
      and tuned.size == (options.seconds else 6) * audio_rate
  }

  if options.from is not none { fail Conflict.from_without_input }
  source = microphone(options.seed else usual_seed, options.tone)
  stretch = Stretch {
    dial: options.dial.units,
    size: (options.seconds else usual_seconds) * audio_rate,
    chunk_size: options.chunk,
    boost: options.gain,
  }

  recording = output.start_recording(options.out?.path())
  output.with_syncing(recording, () => { _ = output.listen(source, stretch, recording) })
}

fn replay(input: Path, options: Listen) {
  // --out isn't touched until the file is known to have audio, and what's heard is what was asked
  // for.
  claim before io.open_to_write(_, _, _) {
    last listening.stretch_of returned found and found is not none
  }

  claim before listening.replay(_, heard, _, _) {
    last listening.stretch_of(_, dial, from, most, _, gain) returned found
      and found == heard
      and dial == options.dial.units
      and from == (options.from else 0)
      and most == options.seconds
      and gain == options.gain
  }

  if options.seed is not none or options.tone is not none { fail Conflict.two_sources }
  file = Track.open(input)
  stretch = listening.stretch_of(
    file,
    options.dial.units,
    options.from else 0,
    options.seconds,
    options.chunk,
    options.gain,
  ) else fail track.Refusal { name: input.display(), problem: :too_short(file.surplus) }

  recording = output.start_recording(options.out?.path())
  output.with_syncing(recording, () => output.replay(file, stretch, recording))
  if file.surplus is some(surplus) { Log.line("bats: {input.display()}: {surplus}") }
}

fn record(options: Record) {
  recording = protection.open_out(options.out.path(), meadow_rate)
  recorder.record(microphone(options.seed, options.tone), options.seconds, (position, samples) => {
    recording.write(position, samples)
    recording.set_size(position + samples.size)
  })

  recording.finish()
}

fn microphone(seed: Int, tone: ToneOption?) -> sources.Source {
  if tone is some(frequency) {
    sources.tone_source(frequency.units)
  } else {
    sources.meadow_source(Meadow(seed))
  }
}

fn run(command: Command) {
  // The only file that it changes is one that it has found not to be the input.
  claim never uses files except [
    files.read,
    io.open_to_write,
    io.File.resize,
    io.File.write_at,
    io.File.sync,
  ]
  claim before io.open_to_write(written, _, _) {
    if command is :listen(options) and options.input?.path() is some(input) {
      io.is_same_file(input, written) returned false
    }
  }

  protection.check(command.input(), command.out())
  match command {
    :play(options) => playing.play(options)
    :listen(options) => if options.input?.path() is some(input) {
      replay(input, options)
    } else {
      listen(options)
    }
    :record(options) => record(options)
    :guide => output.show(dialogue.guide())
  }
}

fn refuse(why: LogLine) -> u8 { protection.explain(cli.invalid("bats", why)) }

fn main() -> u8 {
  command = cli.read<Command>("bats", prints_help: false) catch e { return protection.explain(e) }
  run(command) catch e {
    return match e {
      protection.Clash(clash) => if clash.message is some(why) { refuse(why) } else { 2 }
      Conflict(conflict) => refuse(conflict.message)
      track.Refusal(refusal) => io.report(1, "bats: {refusal.name}: {refusal.problem}")
      io.Error(error) => if error.reason is :closed { 141 } else { io.report(1, "bats: {error}") }
    }
  }

  0
}
