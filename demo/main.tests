import system { FakeDisk, FakeLog, FakeStdout }

test "the demo follows the leader, and saves its pictures"
    with Fs, Disk, FileInfo, FileControl = FakeDisk.new() {
  var stdout = FakeStdout.new()
  code = with Console = edit stdout, Log = FakeLog.new() { main() }
  looping = "and line 3 follows line 4 every time"
  expect code == 0
  expect stdout.out.utf8_lossy().lines() == [
    "sweeping: after 3.06s, the song is at 3.06s, in line 1 (Verse)",
    "held: after 12s, the song is at 9.6s, in line 2 (Verse)",
    "repeated: after 13.7s, the song is at 6.7s, in line 2 (Verse)",
    "jumped: after 19.5s, the song is at 20.5s, in line 4 (Chorus)",
    "waiting: after 26s, the song is at 10.8s, in line 3 (Chorus), with 200ms to wait, {looping}",
    "looping: after 63s, the song is at 14.8s, in line 3 (Chorus), {looping}",
    "ended: after 80s, the song is at 31.8s, in line 4 (Chorus)",
  ]

  expect Fs.files.size == 21
}
