import system { FakeDisk }

with Fs, Disk, FileInfo, FileControl = FakeDisk.new(), Process = unix.FakeProcess.new()

test "a state folder that's another user's is refused" {
  Fs.user = Process.user() + 1
  expect lock("state") fails :untrusted
}
