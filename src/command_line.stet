// The commands and their options. The comments on them are what --help prints.
must only panic explicitly

import cli
import ./detector { Dial }
import ./listening { ChunkSize, Seconds, StartSecond }
import ./recorder { RecordedSeconds }
import ./signal { Gain, Hertz, Kilohertz }

// A bat detector for a made-up meadow. Turn the dial, and find out who is hunting.
pub type Command =
  | play(Play)      // tune across the meadow, and name the hunters before dark
  | listen(Listen)  // leave the dial at one frequency, and print the trace
  | record(Record)  // save what the microphone picks up, to listen to later
  | guide           // print the field guide

pub data Play {
  seed: Int?,      // which night it is (a random one by default)
  out: cli.File?,  // save all that you hear as a WAV file
}

pub data Listen {
  dial: DialOption,  // hear from 1 to 11 kHz above this frequency
  gain: Gain = 1,  // make the sound and the trace this many times as loud
  seconds: Seconds?,  // how long to listen (6, or a whole file)
  seed: Int?,  // which night it is (1 by default)
  input: cli.File?,  // listen to a WAV file, in place of the meadow
  from: StartSecond?,  // leave out this many seconds of the file
  out: cli.File?,  // save the audio as a WAV file
  tone: ToneOption?,  // listen to a steady tone, in place of the meadow
  chunk: ChunkSize = listening.usual_chunk_size,  // feed the detector this many samples at a time
}

pub const usual_seconds = 6
pub const usual_seed = 1

pub data Record {
  out: cli.File,                             // the WAV file to save
  seconds: RecordedSeconds = usual_seconds,  // how long to record
  seed: Int = usual_seed,                    // which night it is
  tone: ToneOption?,                         // record a steady tone, in place of the meadow
}

pub type DialOption = Kilohertz where Dial.of(it.units) is not none, "has to be from 15 to 120 kHz"

pub type ToneOption = Kilohertz
  where Hertz.of(it.units) is not none, "has to be from 0 to below 192 kHz"

Command is cli.Cli
Play is cli.Cli { out as "-o --out FILE" }

Listen is cli.Cli {
  dial as "--dial KHZ",
  input as "--in FILE",
  from as "--from S",
  out as "-o --out FILE",
  tone as "--tone KHZ"
}

Record is cli.Cli { out as "-o --out FILE", tone as "--tone KHZ" }

// Options that don't go together.
pub table Conflict   | message: LogLine {
  two_sources        | "--in can't be used with --seed or --tone"
  from_without_input | "--from needs --in"
}

pub fn Command.input(self) -> Path? {
  if self is :listen(options) { options.input?.path() } else { none }
}

pub fn Command.out(self) -> Path? {
  match self {
    :play(options) => options.out?.path()
    :listen(options) => options.out?.path()
    :record(options) => options.out.path()
    :guide => none
  }
}
