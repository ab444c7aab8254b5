import system { FakeDisk, FakeLog, FakeStdout }

test "the demo follows the leader, and saves its pictures"
    with Fs, Disk, FileInfo, FileControl = FakeDisk.new() {
  var stdout = FakeStdout.new()
  code = with Console = edit stdout, Log = FakeLog.new() { main() }
  expect code == 0
  expect stdout.out.utf8_lossy().lines() == [
    "sweeping: after 3.06s, the song is at 3.06s, in line 1",
    "held: after 12s, the song is at 9.6s, in line 2",
    "repeated: after 13.7s, the song is at 6.7s, in line 2",
    "jumped: after 19.5s, the song is at 20.5s, in line 4",
  ]

  expect Fs.files.size == 12
}
