// Samples are passed on to be saved a piece at a time, so that any number take little memory.
must only panic explicitly

import ./signal { audio_rate }

// A number of samples. A day of audio has the most.
pub type Position = Int where 0 <= it <= 86_400 * audio_rate

// Every piece leaves through here, so that claims can say what's saved.
pub fn pass_on<E>(position: Position, piece: [i16], save: fn(Position, [i16]) fails E) {
  save(position, piece)
}

pub spec fn is_passed_on(n: Int) -> Bool {
  any pass_on(position, piece, _) returned _ { position <= n < position + piece.size }
}
