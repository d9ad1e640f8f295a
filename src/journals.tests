import clock { FakeRandom }
import exec { FakeExec, FakeStreams, Scripts }
import net
import system { FakeDisk }
import unix
import ./samples { begin_run }
import ./views { as_recorded }

with Fs, Disk, FileInfo, FileControl = FakeDisk.new(),
  Random = FakeRandom.new(),
  Exec, Scripts = FakeExec.new(),
  Net = FakeStreams.new(),
  unix.Process = unix.FakeProcess.new()

test "what's recorded survives a power cut" {
  expect as_recorded("state") is none
  begin_run()
  Disk.restart(each(0..10))
  expect as_recorded("state")?.run.running == :setup(0)
}

test "a torn record is cut off before the next is added" {
  begin_run()
  io.save("state/journal", concat([io.read("state/journal"), "0123"]))
  var journal = reopen("state") else panic("there's a journal")
  journal.record(:ended(:setup(0), :timed_out, Map()))
  expect as_recorded("state")?.run == journal.run
}

test "the reserve makes room on a full disk" {
  begin_run()
  var journal = reopen("state") else panic("there's a journal")
  Fs.free_bytes = each(0, 5)  // With 5, a part of the record is written first.
  journal.record(:ended(:setup(0), :exited(1), Map()))
  journal.record(:began(:undo(0)))
  expect as_recorded("state")?.run == journal.run
}
