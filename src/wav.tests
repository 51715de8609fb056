import system { FakeDisk }

with Fs, Disk, FileInfo, FileControl = FakeDisk.new()

fn sync_for_a_while(recording: Recording) {
  _ = tasks.cancel_when(() => tasks.sleep(100ms), () => recording.keep_syncing())
}

test "audio reaches the disk before the recording is finished" {
  recording = Recording("a.wav", 24_000)
  recording.write(0, [1, -2])
  recording.set_size(2)
  sync_for_a_while(recording)
  Disk.restart(each(0..10))
  expect io.read("a.wav") == header(24_000, 4) + [1, 0, 254, 255]
}

test "an early sync that fails is reported, though the next would have worked" {
  recording = Recording("a.wav", 24_000)
  recording.write(0, [1, -2])
  recording.set_size(2)
  Fs.failing_syncs = 1
  sync_for_a_while(recording)
  expect Fs.failing_syncs == 0
  expect recording.finish() fails io.Error { .. }
}

test "audio may be written in any order, and the header only takes in what it's told to" {
  recording = Recording("a.wav", 24_000)
  recording.write(2, [3])
  recording.write(0, [1])
  recording.set_size(1)
  expect io.read("a.wav") == header(24_000, 2) + [1, 0, 0, 0, 3, 0]
  recording.write(1, [2])
  recording.set_size(3)
  expect io.read("a.wav") == header(24_000, 6) + [1, 0, 2, 0, 3, 0]
}
