// The game's loop, which reads each line and answers it. The rules are in game.stet.
must only panic explicitly

import io
import ./command_line { Play }
import ./detector { Dial }
import ./dialogue
import ./game { Game }
import ./listening { Stretch }
import ./meadow { Meadow }
import ./output { show }
import ./signal { audio_rate }
import ./sources

const first_dial = 16_000  // The lowest bat is in this band, so the player can work upward.

pub fn play(options: Play) {
  // There's one game, and on every turn its hunters are the bats that sing.
  claim Game.new.calls.size <= 1
  claim before listening.listen(heard, _, _, _) {
    last Game.new returned begun and heard.sound().singers() == begun.hunters
  }

  claim before Game.guess(judged, _) {
    last Game.new returned begun and judged.hunters == begun.hunters
  }

  // It listens at the dial that was asked for, with no gain, and judges the bat that was named.
  claim before listening.listen(_, stretch, _, _) {
    last dialogue.parse returned request and request == :listen(stretch.dial) and stretch.boost == 1
  }

  claim before Game.guess(_, named) {
    last dialogue.parse returned request and request == :guess(named)
  }

  seed = options.seed else Random.below(1_000_000)
  field = Meadow(seed)
  var night = Game(field.hunters), dial: Dial = first_dial
  var source = sources.meadow_source(field)
  recording = output.start_recording(options.out?.path())
  var input = io.stdin()
  show(dialogue.welcome(seed))
  while not night.is_over() {
    show(dialogue.prompt(night, dial))
    request = read_request(edit input, dial) else break
    if not Terminal.is_terminal(:input) { show("\n") }  // Nothing echoed the end of the line.

    match request {
      :listen(wanted) => if night.take_turn() is some(start_second) {
        dial = wanted
        stretch = Stretch { dial, size: game.turn_seconds * audio_rate, start_second }
        source = output.listen(source, stretch, recording)
      } else {
        show(dialogue.too_dark)
      }
      :guess(bat) => show(dialogue.reply(night.guess(bat), bat))
      :off_the_dial => show(dialogue.off_the_dial)
      :unknown => show(dialogue.unknown)
      :guide => show(dialogue.guide())
      :help => show(dialogue.help)
      :quit => break
    }
  }

  show(dialogue.farewell(night))
  if recording is some(saved) { saved.finish() }
}

const longest_line = 1024  // In bytes, with its ending. No request comes near this.

// Reads what the next line asks for, or returns none at the end of the input.
fn read_request(edit input: io.Reader, dial: Dial) -> dialogue.Request? {
  var is_too_long = false
  loop {
    line = input.read_line(longest_line) catch io.Error { reason: :too_large, .. } {
      // The line is still unread, and doesn't end within this many bytes.
      input.skip(input.buffered().first_items(longest_line).size)
      is_too_long = true
      continue
    }

    return if is_too_long { :unknown } else { dialogue.parse((try line).utf8_lossy(), dial) }
  }
}
