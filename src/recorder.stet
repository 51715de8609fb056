// Records what the microphone picks up, with no detector.
must only panic explicitly

import ./pieces { is_passed_on, pass_on }
import ./signal { meadow_rate }
import ./sources { Source, sound_resumes }

// A WAV file can hold about an hour and a half of what the microphone picks up.
pub type RecordedSeconds = Int where 1 <= it <= 3600

const recorded_piece_size = meadow_rate / 4

// Passes on the source's next seconds just as they are, in pieces and in order. `save` gets each
// with the number of samples before it.
pub fn record<E>(take source: Source, seconds: RecordedSeconds, save: fn(Size, [i16]) fails E) {
  // It passes on every sample that `listening.listen` would hear in that time, in its place, and no
  // others.
  spec origin = (old source).sound()
  claim before pass_on(position, piece, _) {
    position + piece.size <= seconds * meadow_rate
      and every n in 0..piece.size { piece[n] == origin.sample(position + n) }
  }

  claim if succeeds {
    every n in 0..seconds * meadow_rate { is_passed_on(n) }
  }

  var piece = List.filled(recorded_piece_size, i16(0))
  for number in 0..seconds * meadow_rate / recorded_piece_size {
    invariant source.sound() == origin.after(number * recorded_piece_size)
    invariant every n in 0..number * recorded_piece_size { is_passed_on(n) }

    position = number * recorded_piece_size
    source.fill(edit piece)
    proof sound_resumes(origin, position, piece.size)
    prove every n in 0..piece.size { piece[n] == origin.sample(position + n) } by {
      sound_resumes(origin, position, n)
    }

    pass_on(position, piece, save)
  }
}
