// Prints the trace of what's heard, and saves its audio if there's an --out.
must only panic explicitly

import io
import tasks
import ./listening { Stretch }
import ./protection
import ./signal { audio_rate }
import ./sources { Source }
import ./track { Track }
import ./wav { Recording }

pub fn start_recording(out: Path?) -> Recording? { protection.open_out(try out, audio_rate) }

pub fn with_syncing(recording: Recording?, work: fn() fails io.Error) {
  if recording is some(saved) {
    _ = tasks.cancel_when(() => work(), () => saved.keep_syncing())
    saved.finish()
  } else {
    work()
  }
}

pub fn listen(take source: Source, stretch: Stretch, recording: Recording?) -> Source {
  listening.listen(
    source,
    stretch,
    (position, audio) => save(recording, position, audio),
    (size, text) => report(recording, size, text),
  )
}

pub fn replay(file: Track, stretch: Stretch, recording: Recording?) {
  proved require stretch.fits(file.rate, file.size)

  listening.replay(
    file,
    stretch,
    (position, audio) => save(recording, position, audio),
    (size, text) => report(recording, size, text),
  )
}

fn save(recording: Recording?, position: Size, audio: [i16]) {
  if recording is some(saved) { saved.write(position, audio) }
}

fn report(recording: Recording?, size: Size, text: Str) {
  if recording is some(saved) { saved.set_size(size) }
  show(text)
}

pub fn show(text: Str) { io.write_stdout(text) }
