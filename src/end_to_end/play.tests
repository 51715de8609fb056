// The game, and its recording.
import server/scenarios { read_file_bytes, run_command }
import ../dialogue
import ../main { played, with_tool }

// On night 3, the hunters are the gong, the pip and the sprite.
test "a game is won by naming the three hunters" with scenarios {
  with_tool(() => {
    result =
      run_command("play --seed 3", input: "41\npip\npiper\npiper\nbanana\n9\ngong\nsprite\n41\n")
    expect result.exit_code == 0 and result.stderr == ""
    for line in [
      "[16 kHz, 60 s left, 0 named, 0 wrong] \n     52 |",
      "Yes! A Clover pip flickers past",
      "No, there's no Lantern piper here tonight.\n",
      "You've already tried the Lantern piper.\n",
      dialogue.unknown,
      "The dial runs from 15 to 120 kHz.\n",
      "[41 kHz, 58 s left, 2 named, 1 wrong] ",
    ] {
      expect result.stdout.contains(line)
    }

    expect result.stdout.ends_with("Score: 391\n") and result.stdout.count("kHz +-") == 1
  })
}

test "the hunters are revealed after three misses, a quit or the end of input" with scenarios {
  (input, score) = each(("piper\nseesaw\nskimmer\npip\n", -75), ("quit\npip\n", 0), ("", 0))
  with_tool(() => {
    result = run_command("play --seed 3", input: input)
    expect result.exit_code == 0 and result.stdout.ends_with("Score: {score}\n")
    expect result.stdout.contains("  Clover pip      got away\n")
  })
}

test "a line that's too long is one mistyped line, whatever is at its ends" with scenarios {
  padding = " ".repeat(each(1021, 1024, 4093, 200_000))
  line = each("pip{padding}", "{padding}pip")
  rest = each("", "\n", "\r\ngong\n")
  with_tool(() => {
    expect run_command("play --seed 3", input: " {line}{rest}")
      == run_command("play --seed 3", input: "banana{rest}")
  })
}

test "a line of 1,024 bytes is still read" with scenarios {
  with_tool(() => {
    result = run_command("play --seed 3", input: "pip\n".pad_start(1024))
    expect result.stdout.ends_with("Score: 100\n")
  })
}

test "a game records each turn, and the meadow goes on between them" with scenarios {
  with_tool(() => {
    expect run_command("play --seed 3 --out game.wav", input: "20\n41\n").exit_code == 0
    expect run_command("listen --seed 3 --dial 20 --seconds 2 --out first.wav").exit_code == 0
    expect run_command("listen --seed 3 --dial 41 --seconds 2 --out again.wav").exit_code == 0
    saved = read_file_bytes("game.wav") else panic("it was saved")
    expect saved.size == 44 + 2 * 96_000 and saved.load_le32(40) == 2 * 96_000
    expect read_file_bytes("first.wav") is some(first) and first[44..] == saved[44..96_044]
    expect read_file_bytes("again.wav") is some(again) and again[44..] != saved[96_044..]
  })
}

test "a game's turns at one dial sound like one long listen to the night that it names"
    with scenarios {
  set_time_limit(120s)
  with_tool(() => {
    welcome = run_command("play -o a.wav", input: "41\n\n").stdout.lines()[0]
    night = welcome.trim_prefix("Dusk falls on the meadow, on night ").trim_suffix(".")
    turns = played()
    expect run_command("listen --dial 41 --seconds 4 --seed {night} -o a.wav").exit_code == 0
    expect turns.size == 4 * 48_000 and turns == played()
  })
}
