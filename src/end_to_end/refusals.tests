// Wrong options, and files that can't be used. The scripts in test/ have the refusals that need
// real streams.
import server/scenarios { CommandResult, read_file_bytes, run_command, write_file }
import ../main { with_tool }
import ../wav_files { silence }

test "a number that's out of range is refused, and its option is named" with scenarios {
  (option, value) = each(
    ("--dial", "14.999"),
    ("--dial", "120.001"),
    ("--dial", "40.0001"),
    ("--dial", "bat"),
    ("--tone", "192"),
    ("--tone", "-1"),
    ("--seconds", "0"),
    ("--seconds", "86401"),
    ("--chunk", "0"),
  )
  with_tool(() => {
    dial = if option == "--dial" { "" } else { "--dial 40" }
    result = run_command("listen {option} {value} {dial}")
    expect result.exit_code == 2 and result.stdout == "" and result.stderr.contains(option)
  })
}

test "a wrong option for record is named, and nothing is saved" with scenarios {
  (options, wrong) = each(
    ("--seconds 1", "--out"),
    ("-o a.wav --seconds 0", "--seconds"),
    ("-o a.wav --seconds 3601", "--seconds"),
    ("-o a.wav --tone 192", "--tone"),
  )
  with_tool(() => {
    result = run_command("record {options}")
    expect result.exit_code == 2 and result.stdout == "" and result.stderr.contains(wrong)
    expect read_file_bytes("a.wav") is none
  })
}

test "a wrong gain is refused before --out is touched, and only listen takes one" with scenarios {
  command = each(
    "listen --dial 40 --gain 9",
    "listen --dial 40 --gain 0",
    "listen --dial 40 --gain 1.5",
    "listen --dial 40 --gain -1",
    "listen --dial 40 --gain loud",
    "listen --dial 40 --in missing.wav --gain 9",
    "play --seed 3 --gain 2",
    "record --gain 1",
  )
  out = each("", "--out a.wav")
  with_tool(() => {
    write_file("a.wav", "old")
    result = run_command("{command} {out}")
    expect result.exit_code == 2 and result.stdout == "" and result.stderr.contains("--gain")
    expect read_file_bytes("a.wav") == "old".bytes
  })
}

test "a refusal is one line, with no trace, and comes before --out is touched" with scenarios {
  set_time_limit(120s)
  (options, code, words) = each(
    ("--in good.wav --seed 1", 2, "--seed"),
    ("--in good.wav --tone 43", 2, "--tone"),
    ("--from 0", 2, "--from"),
    ("--in good.wav --from -1", 2, "--from"),
    ("--in good.wav --from 86401", 2, "--from"),
    ("--in good.wav --from 0.5", 2, "--from"),
    ("--in a.wav", 2, "--out"),
    ("--in good.wav --from 86400", 1, "good.wav: the recording is too short"),
    ("--in short.wav", 1, "short.wav: the recording is too short"),
    ("--in missing.wav", 1, "\"missing.wav\": no such file"),
    ("--in text.wav", 1, "text.wav: it isn't a WAV file"),
    ("--in .", 1, "folder"),
    ("--in /dev/null", 1, "\"/dev/null\": it's a pipe, a socket or a device"),
  )
  with_tool(() => {
    write_file("good.wav", silence(192_000, 1480))
    write_file("short.wav", silence(192_000, 1479))
    write_file("text.wav", "Dusk falls on the meadow.")
    write_file("a.wav", "old")
    result = run_command("listen --dial 40 {options} --out a.wav")
    expect result.exit_code == code and result.stdout == ""
    expect result.stderr.lines().size == 1 and result.stderr.contains(words)
    expect read_file_bytes("a.wav") == "old".bytes
  })
}

test "options that don't go together are refused before the file is read" with scenarios {
  (options, code, words) = each(
    ("--from 1", 2, "--from"),
    ("--in notes.wav", 1, "notes.wav"),
    ("--in notes.wav --seed 1", 2, "--seed"),
  )
  with_tool(() => {
    write_file("notes.wav", "Dusk falls on the meadow.\n")
    result = run_command("listen --dial 40 {options}")
    expect result.exit_code == code and result.stdout == "" and result.stderr.contains(words)
  })
}

test "a file that can't be made is reported before any listening" with scenarios {
  with_tool(() => {
    expect run_command("listen --dial 40 --out nowhere/a.wav")
      == CommandResult { exit_code: 1, stderr: "bats: \"nowhere/a.wav\": no such file or folder\n" }
  })
}

test "so is a device, with the reason" with scenarios {
  command = each("listen --dial 40", "play", "record")
  with_tool(() => {
    expect run_command("{command} --out /dev/null") == CommandResult {
      exit_code: 1,
      stderr: "bats: \"/dev/null\": it's a pipe, a socket or a device that can't be used here\n",
    }
  })
}
