// Recording what the microphone picks up.
import codec
import server/scenarios { CommandResult, read_file_bytes, run_command, write_file }
import ../main { played_samples, with_tool }
import ../meadow { Meadow }

test "a tone is recorded from its first sample, in place of what was there" with scenarios {
  with_tool(() => {
    write_file("a.wav", "x".repeat(1_000_000))
    expect run_command("record --tone 96 --seconds 1 --out a.wav") == CommandResult { exit_code: 0 }
    saved = read_file_bytes("a.wav") else panic("it was saved")
    expect saved.size == 44 + 768_000
    expect codec.hex(saved[..44])
      == "5249464624b80b0057415645666d7420100000000100010000dc050000b80b00020010006461746100b80b00"

    // At 96 kHz, a cycle is four samples.
    for n, sample in played_samples() {
      expect (Int(sample) - [0, 10_000, 0, -10_000][n % 4]).abs() <= 2
    }
  })
}

test "six seconds of night 1 are recorded by default" with scenarios {
  set_time_limit(120s)
  with_tool(() => {
    expect run_command("record -o a.wav") == CommandResult { exit_code: 0 }
    var field = Meadow(1), expected = List.filled(6 * 384_000, i16(0))
    field.fill(edit expected)
    expect played_samples() == expected
  })
}
