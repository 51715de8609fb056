// Listens as the program does, and keeps all that's heard.
import ./listening { Stretch }
import ./signal { audio_rate }
import ./sources { Source }
import ./track { Track }

// The tests' own copies of two of the program's numbers, so that a slip there can't change both. A
// stretch's audio begins this many audio samples into its sound, and a file's stops as far short.
pub const skipped_audio = 92

// The mixer's oscillator is at angle zero this many of the meadow's samples before the sound
// begins.
pub const oscillator_lead = 1063

pub data Notes { audio: List<i16> = [], text: Text = "" }

// Pieces of audio wait here, by their position, until a report takes them in.
locked type Notebook { notes: Notes = Notes {}, pieces: Map<Int, List<i16>> = Map() }

port Ears {
  save(position: Size, audio: [i16])
  report(size: Size, text: Str)
  notes() -> Notes
}

Notebook is Ears {
  fn save(edit self, position: Size, audio: [i16]) {
    if @pieces.has(position) { panic("no piece is saved twice") }
    @pieces[position] = copy audio
  }

  fn report(edit self, size: Size, text: Str) {
    while @notes.audio.size < size {
      piece = @pieces.swap_remove(@notes.audio.size) else panic("what's reported has no gap")
      @notes.audio.extend(piece)
    }

    if @notes.audio.size != size { panic("each report ends where a piece does") }
    @notes.text.add(text)
  }

  fn notes(self) -> Notes {
    if not @pieces.is_empty() { panic("all that's saved is reported") }
    @notes
  }
}

pub fn hear(edit source: Source, stretch: Stretch) -> Notes {
  earlier = stretch.start_second * audio_rate
  with Ears = Notebook {} {
    source = listening.listen(
      source,
      stretch,
      (position, audio) => Ears.save(position - earlier, audio),
      (size, text) => Ears.report(size - earlier, text),
    )
    Ears.notes()
  }
}

pub fn replay(file: Track, stretch: Stretch) -> Notes {
  with Ears = Notebook {} {
    listening.replay(
      file,
      stretch,
      (position, audio) => Ears.save(position, audio),
      (size, text) => Ears.report(size, text),
    )
    Ears.notes()
  }
}
