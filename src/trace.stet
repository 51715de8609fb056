// The trace is a spectrogram of the audio, in text. It's drawn in strips of two seconds, with a row
// for each kHz of the band, and the darker a mark is, the louder the sound.
must only panic explicitly

import math { tau }
import ./design
import ./detector { Dial }
import ./signal { audio_rate }

pub const strip_seconds = 2

const rows = 11  // Row r is for the pitch r + 1 kHz.
const columns_a_second = 32
const columns = strip_seconds * columns_a_second
const column_size = audio_rate / columns_a_second

// A column shows the loudest of many short frames, so that it can't miss a brief call.
const frame_size = 48
const frame_hop = 25

// Each mark is about 10 dB above the one before. The noise just reaches the first.
table mark_for(height: Int) -> u8 {
  0..=45      => ' '
  46..=109    => '.'
  110..=349   => ':'
  350..=1099  => '+'
  1100..=2999 => '*'
  else        => '#'
}

// These pick one row's pitch out of a frame, and are scaled to give a tone's height times 2^16.
type Probe = [i16; frame_size]
const cosine_probes: [Probe; rows] = design.tabulate(row => probe(row, 0.0))
const sine_probes: [Probe; rows] = design.tabulate(row => probe(row, 0.25))

fn probe(row: Int, lag: F64) -> Probe {
  design.tabulate(n => {
    hann = 1.0 - (tau * F64(n) / F64(frame_size)).cos()
    wave = (tau * ((F64(row) + 1.0) * 1000.0 * F64(n) / F64(audio_rate) - lag)).cos()
    weight = design.fixed_point(2.0 * hann * wave / F64(frame_size), 16)
    i16.of(weight) else panic("no weight is over a twelfth")
  })
}

pub type Trace {
  dial: Dial,
  second: Size,                                                 // When this strip starts.
  pending: List<i16> = List.filled(frame_size - frame_hop, 0),  // What the next column has so far.
  marks: List<[u8; rows]> = [],                                 // The strip's finished columns.
}

pub fn Trace.new(dial: Dial, start_second: Size) -> Trace { Trace { dial, second: start_second } }

// Takes the next audio, and appends each strip that it completes to `text`.
pub fn Trace.feed(edit self, audio: [i16], edit text: Text) {
  for sample in audio {
    @pending.push(sample)
    if @pending.size == column_span {
      @marks.push(column_of(@pending))
      @pending.remove_range(0, column_size)
      if @marks.size == columns { @draw(edit text) }
    }
  }
}

// Appends the last strip, if it's a short one.
pub fn Trace.finish(take self, edit text: Text) {
  if not @marks.is_empty() { @draw(edit text) }
}

// A column's first frame reaches back into the column before.
const column_span = column_size + frame_size - frame_hop

simd fn column_of(audio: [i16]) -> [u8; rows] {
  require audio.size == column_span

  var column = [u8(' '); rows]
  for row in 0..rows {
    var strongest = 0
    for frame in 0..column_size / frame_hop {
      var x = 0, y = 0
      for n in 0..frame_size {
        x += Int(audio[frame * frame_hop + n]) * cosine_probes[row][n]
        y += Int(audio[frame * frame_hop + n]) * sine_probes[row][n]
      }

      strongest = max(strongest, (x >> 16) * (x >> 16) + (y >> 16) * (y >> 16))
    }

    column[row] = mark_for(strongest.isqrt())
  }

  column
}

// Each row is labeled with the frequency in the meadow, and not the pitch that's heard.
fn Trace.draw(edit self, edit text: Text) {
  for row in reverse 0..rows {
    text.add("{kilohertz(@dial + 1000 * (row + 1)).pad_start(7)} |")
    for column in @marks { text.push_char(Char(column[row])) }
    text.add("|\n")
  }

  var axis = ""
  for _ in 0..@marks.size by columns_a_second {
    axis.add("- {@second} s ".pad_end(columns_a_second, '-'))
    @second += 1
  }

  text.add("    kHz +{axis.first_bytes(@marks.size)}+\n")
  @marks.clear()
}

// Writes a frequency in kHz, with no more decimals than it needs.
pub fn kilohertz(hertz: Size) -> Text {
  decimals = (hertz % 1000).zero_pad(3)
  if hertz % 1000 == 0 { "{hertz / 1000}" } else { "{hertz / 1000}.{decimals.trim_end_chars("0")}" }
}
