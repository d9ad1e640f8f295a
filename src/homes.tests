import clock { FakeRandom }
import exec { FakeExec, FakeStreams, Scripts }
import net
import system { FakeDisk }
import ./folders
import ./journals { Unwritable, create, reopen }
import ./outcomes { Outcome }
import ./plans
import ./samples { begin_run }
import ./views { as_recorded }

with Fs, Disk, FileInfo, FileControl = FakeDisk.new(),
  Random = FakeRandom.new(),
  Exec, Scripts = FakeExec.new(),
  Net = FakeStreams.new(),
  unix.Process = unix.FakeProcess.new()

test "a state folder that's removed is made again, with all of its records" {
  begin_run()
  var journal = reopen("state") else panic("there's a journal")
  io.remove_tree("state")
  journal.record(:ended(:setup(0), :exited(0), Map()))
  Disk.restart(each(0..10))
  expect as_recorded("state")?.run == journal.run
}

test "a state folder that's made again has a reserve too" {
  begin_run()
  var journal = reopen("state") else panic("there's a journal")
  io.remove_tree("state")
  journal.record(:ended(:setup(0), :exited(1), Map()))
  Fs.free_bytes = 0
  journal.record(:began(:undo(0)))
  expect as_recorded("state")?.run == journal.run
}

// What a command may do to the state folder. The older journal is any that `Remnant` describes.
type Mishap =
  | nothing
  | journal_removed
  | folder_emptied
  | folder_removed
  | folder_replaced
  | older_journal_moved_in
  | older_journal_written_over
  | older_folder_restored

fn Mishap.strike(self, older_journal: [u8]) {
  if self is :folder_removed | :folder_replaced | :older_folder_restored { io.remove_tree("state") }
  if self is :folder_replaced | :older_folder_restored { io.make_private_folders("state") }
  match self {
    :nothing | :folder_removed | :folder_replaced => {}
    :journal_removed => io.remove("state/journal")
    :folder_emptied => for name in io.list_names("state") { io.remove("state/{name}") }
    :older_journal_moved_in => io.save("state/journal", older_journal)
    :older_journal_written_over => if io.read("state/journal") != older_journal {
      file = io.open_to_write("state/journal")
      file.resize(0)
      file.write_at(0, older_journal)
    }
    :older_folder_restored => {
      io.save("state/journal", older_journal)
      io.save("state/command.lock", "")
    }
  }
}

// A journal that a command may put back, and that holds no debt but this run's.
type Remnant =
  | own
  | own_torn
  | finished
  | finished_and_as_long
  | only_testing
  | left_behind
  | damaged

// `own` is this run's journal at some earlier moment, and `size` is how long it is now.
fn Remnant.contents(self, own: [u8], size: Size) -> List<u8> {
  other = Header { id: "two", folder: "/work", plan: plans.Plan { steps: [], test: "test" } }
  testing = other.line() + other.event_line(:began(:test))
  finished = testing + other.event_line(:ended(:test, :exited(0), Map()))
  match self {
    :own => copy own
    :own_torn => concat([own, "0123 torn\n"])
    :finished => finished.into_bytes()
    :finished_and_as_long => finished.pad_end(size).into_bytes()
    :only_testing => testing.into_bytes()
    :left_behind => {
      left = Header { ..other, plan: samples.plan(), moved_to: "/elsewhere" }
      (left.line() + left.event_line(:began(:setup(0)))).into_bytes()
    }
    :damaged => own.replace("/work", "/edited")
  }
}

fn is_locked(path: Path) -> Bool {
  _ = io.lock(path, 0s) catch io.Error { reason: :busy, .. } { return true }
  false
}

test "whatever befalls the state folder, the next record leaves it whole and locked" (
  blows: [(Mishap, Remnant, u8); 4],
) {
  _lock = state_folders.lock("state")
  var journal = create("state", samples.header())
  var copies = List<List<u8>>()
  for index, (mishap, remnant, age) in blows {
    copies.push(io.read("state/journal"))
    journal.record(:began(:setup(index)))
    copies.push(io.read("state/journal"))
    mishap.strike(remnant.contents(copies[Int(age) % copies.size], io.read("state/journal").size))
    journal.record(:ended(:setup(index), :exited(0), Map()))
    expect as_recorded("state")?.run == journal.run
    expect is_locked("state/") and is_locked("state/command.lock")
  }

  Fs.free_bytes = 0
  journal.record(:began(:undo(3)))
  Disk.restart(0)
  expect as_recorded("state")?.run == journal.run
}

test "another run's journal that owes something isn't written over" {
  begin_run()
  var journal = reopen("state") else panic("there's a journal")
  io.remove_tree("state")
  io.make_folders("state")
  other = samples.header("two")
  var theirs = create("state", other)
  theirs.record(:began(:setup(0)))
  _ = take theirs
  expect journal.record(:ended(:setup(0), :exited(0), Map())) fails Unwritable { .. }
  expect as_recorded("state")?.header == other
}

test "nor is what another invocation has added to a copy of this run's journal" {
  begin_run()
  var journal = reopen("state") else panic("there's a journal")
  added = journal.header.event_line(:ended(:setup(0), Outcome.unseen(), Map()))
  theirs = concat([io.read("state/journal"), added])
  io.save("state/journal", theirs)
  expect journal.record(:ended(:setup(0), :exited(0), Map())) fails Unwritable { .. }
  expect io.read("state/journal") == theirs
}

test "a folder that's moved aside is refused, and is taken up again if it's moved back" {
  _lock = state_folders.lock("state")
  var journal = create("state", samples.header())
  journal.record(:began(:setup(0)))
  io.rename("state", "aside")
  file_details.chmod("aside/journal", 0o644)
  journal.record(:ended(:setup(0), :exited(0), Map()))
  expect as_recorded("aside") fails :left(_)
  expect file_details.metadata("aside/journal", follow: false)?.mode == 0o600

  io.rename("state", "second")
  io.rename("aside", "state")
  journal.record(:began(:undo(0)))
  expect as_recorded("second") fails :left(_)
  expect as_recorded("state")?.run == journal.run

  journal.record(:ended(:undo(0), :exited(0), Map()))
  expect as_recorded("second") is none
}

test "a run from before folders were told apart is never stranded" (is_older: Bool) {
  io.make_folders("state")
  folder_id = if is_older { none } else { folders.id_of(".") }
  header = Header { id: "one", folder: "/tmp", plan: samples.plan(), state: "/was/here", folder_id }
  expect create("state", header).is_stranded() == not is_older
}
