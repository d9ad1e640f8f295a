// The state folder, and the journal in it. Every change to a run goes through `Journal.record`.
import file_details
import io
import unix
import ./outcomes { Outcome }
import ./records { Header, Replayed }
import ./runs { Event, Run }
import ./shell

pub type StateError = busy | untrusted

pub StateError is Shown {
  fn text(self) -> Text {
    match self {
      :busy => "another unwind is using the state folder"
      :untrusted => "the state folder has to be yours, and writable by nobody else"
    }
  }
}

// After this, the run in memory may be ahead of the disk, so nothing more may be recorded.
pub data Unwritable { reason: Text }

pub Unwritable is Shown {
  fn text(self) -> Text { "stopping, since the journal can't be written: {@reason}" }
}

// A journal is open only while no earlier invocation's command is running.
pub unique type Journal {
  pub readonly state: Path,
  pub readonly header: Header,
  pub readonly run: Run,
  pub readonly turn: shell.Turn,
  log: io.Appender,
  remade_folder_lock: io.Lock? = none,
}

fn journal_path(state: Path) -> Path { "{state}/journal" }
fn reserve_path(state: Path) -> Path { "{state}/journal.reserve" }

// A few disk blocks, and over twice what each step's undo records take.
fn reserve_bytes(header: Header) -> Size { 16_384 + 256 * header.plan.steps.size }

// Makes the folder if need be, and keeps other invocations out until the result is dropped.
pub fn lock(state: Path) -> io.Lock {
  io.make_private_folders(state)

  // A wrapper that was just killed may take a moment to let go.
  held = io.lock("{state}/", 2s) catch io.Error { reason: :busy, .. } { fail StateError.busy }

  // Whoever can write a journal chooses the commands that recovery runs.
  folder = file_details.metadata_of(held.file)
  if folder.user != Process.user() or (folder.mode & 0o022) != 0 { fail StateError.untrusted }
  held
}

// Returns none if no run has used this folder.
fn read(state: Path) -> Replayed? {
  contents = io.read(journal_path(state)) catch io.Error { reason: :missing, .. } { return none }
  records.replay(contents)
}

pub data Glimpse { run: Run, is_live: Bool }

// Reads the latest run without waiting or changing anything.
pub fn look(state: Path) -> Glimpse? {
  if not io.exists(state) { return none }
  _lock = io.lock("{state}/", 0s, shared: true) catch io.Error { reason: :busy, .. } {
    return Glimpse { run: (try read(state)).run, is_live: true }
  }

  var run = (try read(state)).run
  if run.running is some(job) { run.apply(:ended(job, Outcome.unseen(), Map())) }
  Glimpse { run, is_live: false }
}

// Opens the latest run's journal, to add to it. The caller holds the lock.
pub fn reopen(state: Path) -> Journal? {
  claim before read(_) { shell.wait_for_turn returned _ }

  if not io.exists(journal_path(state)) { return none }
  turn = shell.wait_for_turn(state)
  Replayed { header, run, size } = try read(state)
  var log = io.open_appender(journal_path(state))
  log.cut_to(size)
  log.sync()
  Journal { state, header, run, turn, log }
}

// Replaces the latest run's journal, which must owe nothing. The caller holds the lock.
pub fn create(state: Path, take header: Header) -> Journal {
  claim if succeeds { result.run.test is none }

  turn = shell.wait_for_turn(state)
  io.save(reserve_path(state), List.filled(reserve_bytes(header), u8(0)), durable: false)
  io.save_private(journal_path(state), header.line())
  log = io.open_appender(journal_path(state))
  Journal { state, run: Run.new(header.plan), header, turn, log }
}

// Returns once the event is on the disk.
pub fn Journal.record(edit self, event: Event) {
  require @run.allows(event)
  proved require @run.allows(event)
  claim if succeeds { last io.Appender.sync returned _ }

  // It's this event that is written, and it's synced after that.
  claim before io.Appender.add(_, line) { line == (old @header).event_line(event).bytes }
  claim if succeeds {
    io.Appender.add returned _ and after io.Appender.add returned _ { io.Appender.sync returned _ }
  }

  // A result is a fact, and has to be reported even if it can't be saved. An intention that can't
  // be saved comes to nothing.
  if event is :ended(_, _, _) {
    @run.apply(event)
    @append(@header.event_line(event))
  } else {
    @append(@header.event_line(event))
    @run.apply(event)
  }
}

// Keeps the test's result for this invocation's report alone. Nothing more may be recorded.
pub fn Journal.note_unsaved_test(edit self, outcome: Outcome) {
  @run.apply(:ended(:test, outcome, Map()))
}

fn Journal.append(edit self, line: Str) {
  saved_size = @log.size
  {
    @write(line) catch e {
      @repair(e, saved_size)
      @write(line)
    }
  } catch e {
    fail Unwritable { reason: "{e}" }
  }
}

fn Journal.write(edit self, line: Str) {
  @log.add(line)
  @log.sync()
}

// Fixtures have to come down even if the test fills the disk, or removes the state folder, as
// `git clean` does.
fn Journal.repair(edit self, failure: io.Error, saved_size: Size) {
  if failure.reason is :full {
    io.remove(reserve_path(@state), durable: false)
    @log.cut_to(saved_size)
    return
  }

  if io.exists(journal_path(@state)) { fail failure }
  if not io.exists(@state) { @remade_folder_lock = lock(@state) }
  @turn.renew(@state)
  io.save_private(journal_path(@state), @log.file.read_exact(0, saved_size) else fail failure)
  @log = io.open_appender(journal_path(@state))
}
