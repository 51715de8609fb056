// Saving to --out, and what's left when that fails.
import codec
import server/scenarios { main_host, read_file_bytes, run_command, start_command, write_file }
import ../main { played, played_samples, with_tool }
import ../tones
import ../wav_files { silence }

test "the audio is saved as a WAV file, in place of what was there" with scenarios {
  with_tool(() => {
    write_file("a.wav", "x".repeat(100_000))
    expect run_command("listen --dial 40 --tone 43 --seconds 1 --out a.wav").exit_code == 0
    saved = read_file_bytes("a.wav") else panic("it was saved")
    expect saved.size == 44 + 48_000
    expect codec.hex(saved[..44])
      == "52494646a4bb000057415645666d74201000000001000100c05d000080bb0000020010006461746180bb0000"

    // At 3 kHz, a cycle is eight samples.
    samples = played_samples()
    for n in 100..23_900 { expect (Int(samples[n]) + samples[n + 4]).abs() <= 3 }
    expect (tones.measure(samples, 3000, 0, 24_000).0 - 5000.0).abs() < 10.0
  })
}

test "the saved audio is the same for any chunk size" with scenarios {
  with_tool(() => {
    expect run_command("listen --dial 40 --seconds 1 -o a.wav").exit_code == 0
    expect run_command("listen --dial 40 --seconds 1 -o b.wav --chunk 1001").exit_code == 0
    expect read_file_bytes("a.wav") is some(first) and read_file_bytes("b.wav") == first
  })
}

// Each of these saves two seconds, if its input is one empty line.
const recorders: List<Text> = ["listen --dial 16 --seconds 2 -o a.wav", "play --seed 1 -o a.wav"]

test "a write that fails is reported, and the header doesn't take in what was lost" with scenarios {
  set_time_limit(120s)

  // It takes four changes to make the file and its header.
  (command, earlier_changes) = (each(recorders), each(4, 5, 12))
  with_tool(() => {
    main_host().edit_disk(disk => { disk.failing_changes = [earlier_changes] })
    result = run_command(command, input: "\n")
    expect result.exit_code == 1 and result.stderr.starts_with("bats: \"a.wav\": ")
    expect played().is_empty()
  })
}

test "a night whose write fails is reported, and plays as far as it got" with scenarios {
  set_time_limit(120s)
  with_tool(() => {
    // It takes four changes to make the file and its header, and two for each quarter second.
    main_host().edit_disk(disk => { disk.failing_changes = [6] })
    result = run_command("record --seconds 1 -o a.wav")
    expect result.exit_code == 1 and result.stderr.starts_with("bats: \"a.wav\": ")
    expect played().size == 768_000 / 4
  })
}

test "a sync that fails is reported" with scenarios {
  set_time_limit(120s)
  command = each(recorders + ["record --seconds 1 -o a.wav"])
  with_tool(() => {
    write_file("a.wav", "old")
    main_host().edit_disk(disk => { disk.syncs_before_failure = 1 })
    expect run_command(command, input: "\n").exit_code == 1
  })
}

test "a recording that's cut short plays about as far as the trace had got" with scenarios {
  set_time_limit(120s)
  with_tool(() => {
    command = "listen --dial 16 --seconds 3 -o a.wav"
    expect run_command(command).exit_code == 0
    whole = played()
    process = start_command(command)
    process.close_output()
    expect process.wait_for_exit(1m) == 141 and whole.starts_with(played())

    // That's the first strip, and the rest of the part that completed it.
    expect 2 * 48_000 <= played().size <= 2 * 48_000 + 12_000
  })
}

test "a failed write or a closed pipe ends the listening to a file too" with scenarios {
  set_time_limit(120s)
  with_tool(() => {
    write_file("in.wav", silence(384_000, 20_000))
    process = start_command("listen --dial 40 --in in.wav")
    process.close_output()
    expect process.wait_for_exit(1m) == 141

    main_host().edit_disk(disk => { disk.failing_changes = [4] })
    result = run_command("listen --dial 40 --in in.wav -o a.wav")
    expect result.exit_code == 1 and result.stderr.starts_with("bats: \"a.wav\": ")
    expect played().is_empty()
  })
}
