import clock { FakeRandom }
import exec { FakeExec, FakeStreams, Scripts }
import net
import system { FakeDisk }
import ./samples

with Fs, Disk, FileInfo, FileControl = FakeDisk.new(),
  Random = FakeRandom.new(),
  Exec, Scripts = FakeExec.new(),
  Net = FakeStreams.new(),
  Process = unix.FakeProcess.new()

// Leaves a journal whose first setup has begun.
fn begin_run() {
  io.make_folders("state")
  var journal = create("state", Header { id: "one", folder: "/work", plan: samples.plan() })
  journal.record(:began(:setup(0)))
}

test "what's recorded survives a power cut" {
  expect read("state") is none
  begin_run()
  Disk.restart(each(0..10))
  expect read("state")?.run.running == :setup(0)
}

test "a torn record is cut off before the next is added" {
  begin_run()
  io.save("state/journal", concat([io.read("state/journal"), "0123"]))
  var journal = reopen("state") else panic("there's a journal")
  journal.record(:ended(:setup(0), :timed_out, Map()))
  expect read("state")?.run == journal.run
}

test "the reserve makes room on a full disk" {
  begin_run()
  var journal = reopen("state") else panic("there's a journal")
  Fs.free_bytes = each(0, 5)  // With 5, a part of the record is written first.
  journal.record(:ended(:setup(0), :exited(1), Map()))
  journal.record(:began(:undo(0)))
  expect read("state")?.run == journal.run
}

test "a state folder that's removed is made again, with all of its records" {
  begin_run()
  var journal = reopen("state") else panic("there's a journal")
  io.remove_tree("state")
  journal.record(:ended(:setup(0), :exited(0), Map()))
  Disk.restart(each(0..10))
  expect read("state")?.run == journal.run
}

test "a state folder that's made again has a reserve too" {
  begin_run()
  var journal = reopen("state") else panic("there's a journal")
  io.remove_tree("state")
  journal.record(:ended(:setup(0), :exited(1), Map()))
  Fs.free_bytes = 0
  journal.record(:began(:undo(0)))
  expect read("state")?.run == journal.run
}

test "another run's journal isn't written over when the folder has been made again" {
  begin_run()
  var journal = reopen("state") else panic("there's a journal")
  io.remove_tree("state")
  io.make_folders("state")
  other = Header { id: "two", folder: "/work", plan: samples.plan() }
  _ = create("state", other)
  expect journal.record(:ended(:setup(0), :exited(0), Map())) fails Unwritable { .. }
  expect read("state")?.header == other
}

test "a state folder that's another user's is refused" {
  Fs.user = Process.user() + 1
  expect lock("state") fails :untrusted
}
