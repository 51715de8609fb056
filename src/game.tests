import ./listener
import ./listening { Stretch }
import ./sources

fn night() -> Game { Game([:gong, :pip, :piper]) }

test "naming all three wins, with a bonus for the light that's left" {
  var game = night()
  expect game.take_turn() == 0 and game.take_turn() == 2
  expect game.guess(:pip) == :right and game.guess(:sprite) == :wrong
  expect game.guess(:gong) == :right and not game.is_over() and game.score() == 175
  expect game.guess(:piper) == :right and game.is_over() and game.score() == 275 + 2 * 56
}

test "three misses end the night, and a repeated guess counts for nothing" {
  var game = night()
  expect game.guess(:pip) == :right and game.guess(:pip) == :repeated
  expect game.guess(:sprite) == :wrong and game.guess(:sprite) == :repeated
  expect game.guess(:seesaw) == :wrong and not game.is_over()
  expect game.guess(:skimmer) == :wrong and game.is_over() and not game.is_won()
  expect game.score() == 25
}

test "there's light for thirty turns, and guessing goes on in the dark" {
  var game = night()
  for turn in 0..30 { expect game.take_turn() == 2 * turn }
  expect game.take_turn() is none and game.seconds_left() == 0
  expect game.guess(:gong) == :right
}

// Returns the trace's rows for one turn, without their labels.
fn marks_at(edit source: sources.Source, dial: Int) -> Text {
  var marks = ""
  text = listener.hear(edit source, Stretch { dial, size: turn_seconds * 24_000 }).text
  for line in text.lines().first_items(11) { marks.add(line[8..]) }
  marks
}

test "one turn at its frequency shows each hunter, and an empty band shows only specks" {
  set_time_limit(120s)
  field = meadow.Meadow(each(0..8))
  var source = sources.meadow_source(field)
  for bat in field.hunters {
    expect marks_at(edit source, (bat.to - 4) * 1000).contains("+")
  }

  expect marks_at(edit source, 100_000).trim_chars(ascii_set(" .|")) == ""
}
