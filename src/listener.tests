// Listens as the program does, and keeps all that's heard.
import ./listening { Source, Stretch }

pub data Notes { audio: List<i16> = [], text: Text = "" }

locked type Notebook { notes: Notes = Notes {} }

port Ears {
  note(position: Size, audio: [i16], text: Str)
  notes() -> Notes
}

Notebook is Ears {
  fn note(edit self, position: Size, audio: [i16], text: Str) {
    if position != @notes.audio.size { panic("each part follows the one before") }
    @notes.audio.extend(audio)
    @notes.text.add(text)
  }

  fn notes(self) -> Notes { @notes }
}

pub fn hear(edit source: Source, stretch: Stretch) -> Notes {
  with Ears = Notebook {} {
    source =
      listening.listen(source, stretch, (position, audio, text) => Ears.note(position, audio, text))
    Ears.notes()
  }
}
