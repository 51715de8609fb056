// bats: a bat detector for a made-up meadow.
must only panic explicitly

import cli
import io
import ./detector { Dial }
import ./listening { ChunkSize, Seconds, Stretch }
import ./signal { Hertz, Kilohertz }
import ./wav { Recording }

// A bat detector for a made-up meadow. Turn the dial, and find out who is hunting.
type Command =
  | listen(Listen)  // leave the dial at one frequency, and print the trace

data Listen {
  dial: DialOption,                               // hear from 1 to 11 kHz above this frequency
  seconds: Seconds = 6,                           // how long to listen
  seed: Int = 1,                                  // which night it is
  out: cli.File?,                                 // save the audio as a WAV file
  tone: ToneOption?,                              // listen to a steady tone, in place of the meadow
  chunk: ChunkSize = listening.usual_chunk_size,  // feed the detector this many samples at a time
}

type DialOption = Kilohertz where Dial.of(it.units) is not none, "has to be from 15 to 120 kHz"

type ToneOption = Kilohertz
  where Hertz.of(it.units) is not none, "has to be from 0 to below 192 kHz"

Command is cli.Cli

Listen is cli.Cli {
  dial as "--dial KHZ", out as "-o --out FILE", tone as "--tone KHZ"
}

fn listen(options: Listen) {
  var source = if options.tone is some(tone) {
    listening.tone_source(tone.units)
  } else {
    listening.meadow_source(options.seed)
  }

  stretch = Stretch {
    dial: options.dial.units,
    seconds: options.seconds,
    chunk_size: options.chunk,
  }

  var recording = start_recording(options.out?.path())
  hear(edit source, stretch, edit recording)
  if recording is some(saved) { saved.finish() }
}

fn start_recording(path: Path?) -> Recording? { Recording(try path) }

fn hear(edit source: listening.Source, stretch: Stretch, edit recording: Recording?) {
  listening.listen(edit source, stretch, (audio, text) => {
    if edit recording is some(saved) { saved.add(audio) }
    show(text)
  })
}

fn show(text: Str) {
  if not text.is_empty() { io.write_stdout(text) }
}

fn main() -> u8 {
  command = cli.read<Command>("bats") catch e { return cli.report(e) }
  match command {
    :listen(options) => listen(options)
  } catch e {
    return if e.reason is :closed { 141 } else { io.report(1, "bats: {e}") }
  }

  0
}
