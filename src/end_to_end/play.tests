// The game, and its recording.
import server/scenarios { CommandResult, read_file_bytes, run_command }
import ../dialogue
import ../main { played, with_tool }

const field_guide = """
    Bat             kHz       Look for
    Thistle gong    24 to 20  slow, deep knocks, three a second
    Hedge seesaw    31 to 28  low, high, low, high, like a gate in the wind
    Barley skimmer  68 to 30  quick ticks that cross the whole band
    Clover pip      62 to 45  quick, even drips, each with a heavy foot
    Moth stitcher   62 to 46  drips like a pip's, but always in twos
    Dew sprite      75 to 58  high drips, in threes
    Glass whistler  78 to 86  long whistles that climb
    Lantern piper   83        short, level pipes on one note
    Any of them may break into a solid smear. That's a feeding buzz.

  """

test "the field guide has every bat" with scenarios {
  with_tool(() => {
    expect run_command("guide") == CommandResult { exit_code: 0, stdout: field_guide }
  })
}

const greeting = """
  Dusk falls on the meadow, on night 3.
  Three kinds of bat are hunting, and you have 60 seconds of light to find them.
  Three wrong names end the night.


  """

const choices = """

    42      turn the dial to 42 kHz, and hear 43 to 53 kHz for two seconds
    + or -  turn it up or down by 10 kHz, and listen
    Enter   listen again
    pip     name a hunter: 100 points if it's out, and -25 if it isn't
    guide   show the field guide again
    quit    go home


  """

const winning_turns = """
  [16 kHz, 60 s left, 0 named, 0 wrong] Yes! A Clover pip flickers past, against the last of the light.
  [16 kHz, 60 s left, 1 named, 0 wrong] You've already tried the Clover pip.
  [16 kHz, 60 s left, 1 named, 0 wrong] The dial runs from 15 to 120 kHz.
  [16 kHz, 60 s left, 1 named, 0 wrong] That isn't a frequency or a bat in the guide. Type help for the choices.
  [16 kHz, 60 s left, 1 named, 0 wrong] No, there's no Lantern piper here tonight.
  [16 kHz, 60 s left, 1 named, 1 wrong] Yes! A Thistle gong flickers past, against the last of the light.
  [16 kHz, 60 s left, 2 named, 1 wrong] Yes! A Dew sprite flickers past, against the last of the light.

  Tonight's hunters:
    Dew sprite      named
    Thistle gong    named
    Clover pip      named
  You named them all with 60 seconds of light left, at 2 points a second.
  Score: 395

  """

const losing_turns = """
  [16 kHz, 60 s left, 0 named, 0 wrong] No, there's no Lantern piper here tonight.
  [16 kHz, 60 s left, 0 named, 1 wrong] No, there's no Hedge seesaw here tonight.
  [16 kHz, 60 s left, 0 named, 2 wrong] No, there's no Barley skimmer here tonight.

  Tonight's hunters:
    Dew sprite      got away
    Thistle gong    got away
    Clover pip      got away
  Score: -75

  """

test "a game that's won and one that's lost have just these words" with scenarios {
  (input, turns) = each(
    ("pip\nPIP\n9\nbanana\nlantern\nthistle gong\ndew\n", winning_turns),
    ("piper\nseesaw\nskimmer\npip\n", losing_turns),
  )
  with_tool(() => {
    // Nothing echoes the input here, so the program ends each prompt's line itself.
    stdout = greeting + field_guide + choices + turns.replace("] ", "] \n")
    expect run_command("play --seed 3", input: input) == CommandResult { exit_code: 0, stdout }
  })
}

// On night 3, the hunters are the gong, the pip and the sprite.
test "a game is won by naming the three hunters" with scenarios {
  with_tool(() => {
    result =
      run_command("play --seed 3", input: "41\npip\npiper\npiper\nbanana\n9\ngong\nsprite\n41\n")
    expect result.exit_code == 0 and result.stderr == ""
    for line in [
      "[16 kHz, 60 s left, 0 named, 0 wrong] \n     52 |",
      "Yes! A Clover pip flickers past",
      "No, there's no Lantern piper here tonight.\n",
      "You've already tried the Lantern piper.\n",
      dialogue.unknown,
      "The dial runs from 15 to 120 kHz.\n",
      "[41 kHz, 58 s left, 2 named, 1 wrong] ",
    ] {
      expect result.stdout.contains(line)
    }

    expect result.stdout.ends_with("Score: 391\n") and result.stdout.count("kHz +-") == 1
  })
}

test "the hunters are revealed after three misses, a quit or the end of input" with scenarios {
  (input, score) = each(("piper\nseesaw\nskimmer\npip\n", -75), ("quit\npip\n", 0), ("", 0))
  with_tool(() => {
    result = run_command("play --seed 3", input: input)
    expect result.exit_code == 0 and result.stdout.ends_with("Score: {score}\n")
    expect result.stdout.contains("  Clover pip      got away\n")
  })
}

test "a line that's too long is one mistyped line, whatever is at its ends" with scenarios {
  padding = " ".repeat(each(1021, 1024, 4093, 200_000))
  line = each("pip{padding}", "{padding}pip")
  rest = each("", "\n", "\r\ngong\n")
  with_tool(() => {
    expect run_command("play --seed 3", input: " {line}{rest}")
      == run_command("play --seed 3", input: "banana{rest}")
  })
}

test "a line of 1,024 bytes is still read" with scenarios {
  with_tool(() => {
    result = run_command("play --seed 3", input: "pip\n".pad_start(1024))
    expect result.stdout.ends_with("Score: 100\n")
  })
}

test "a game records each turn, and the meadow goes on between them" with scenarios {
  with_tool(() => {
    expect run_command("play --seed 3 --out game.wav", input: "20\n41\n").exit_code == 0
    expect run_command("listen --seed 3 --dial 20 --seconds 2 --out first.wav").exit_code == 0
    expect run_command("listen --seed 3 --dial 41 --seconds 2 --out again.wav").exit_code == 0
    saved = read_file_bytes("game.wav") else panic("it was saved")
    expect saved.size == 44 + 2 * 96_000 and saved.load_le32(40) == 2 * 96_000
    expect read_file_bytes("first.wav") is some(first) and first[44..] == saved[44..96_044]
    expect read_file_bytes("again.wav") is some(again) and again[44..] != saved[96_044..]
  })
}

test "a game's turns at one dial sound like one long listen to the night that it names"
    with scenarios {
  set_time_limit(120s)
  with_tool(() => {
    welcome = run_command("play -o a.wav", input: "41\n\n").stdout.lines()[0]
    night = welcome.trim_prefix("Dusk falls on the meadow, on night ").trim_suffix(".")
    turns = played()
    expect run_command("listen --dial 41 --seconds 4 --seed {night} -o a.wav").exit_code == 0
    expect turns.size == 4 * 48_000 and turns == played()
  })
}
