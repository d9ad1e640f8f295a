// A run's journal, open for adding to. Every change to a run goes through `Journal.record`.
import io
import ./homes { Home }
import ./outcomes { Outcome }
import ./records { Header, Replayed }
import ./runs { Event, Run }
import ./shell
import ./state_folders { journal_path }
import ./views

// After this, the run in memory may be ahead of the disk, so nothing more may be recorded.
pub data Unwritable { reason: Text }

pub Unwritable is Shown {
  fn text(self) -> Text { "stopping, since the journal can't be written: {@reason}" }
}

// Outside `keeping.release`, a journal is open only while no earlier invocation's command is
// running.
pub unique type Journal {
  pub readonly home: Home,
  pub readonly header: Header,
  pub readonly run: Run,
  pub readonly turn: shell.Turn,
  log: io.Appender,
  // All that has been recorded, in case a command removes or replaces the file.
  contents: List<u8>,
}
  claim @run.plan == @header.plan and @run.has_skips(@header.skipped())

fn reserve_path(state: Path) -> Path { "{state}/journal.reserve" }

// A few disk blocks, and over twice what each step's undo records take.
fn reserve_bytes(header: Header) -> Size { 16_384 + 256 * header.plan.steps.size }

fn save_reserve(state: Path, header: Header) {
  io.save(reserve_path(state), List.filled(reserve_bytes(header), u8(0)), durable: false)
}

// Opens the latest run's journal, to add to it. The caller holds the lock.
pub fn reopen(state: Path) -> Journal? {
  claim before views.as_recorded(_) { shell.wait_for_turn returned _ }

  if not io.exists(journal_path(state)) { return none }
  open(state, shell.wait_for_turn(state))
}

// Opens it even if a command of an earlier invocation is still running, so no command may be run
// from the result. It's only for `keeping.release`.
pub fn reopen_without_waiting(state: Path) -> Journal? { open(state, shell.open_turn(state)) }

fn open(state: Path, take turn: shell.Turn) -> Journal? {
  Replayed { header, run, size } = try views.as_recorded(state)
  home = homes.open(state)
  var log = home.open_log()
  log.cut_to(size)
  log.sync()
  contents = log.file.read_all()
  if run.is_unfinished() { homes.refuse_copy(state, header, contents) }
  Journal { home, header, run, turn, log, contents }
}

// Replaces the latest run's journal, which must owe nothing. The caller holds the lock.
pub fn create(state: Path, take header: Header) -> Journal {
  claim if succeeds { result.run.test is none and not result.run.is_kept() }

  turn = shell.wait_for_turn(state)
  save_reserve(state, header)
  contents = header.line().into_bytes()
  io.save_private(journal_path(state), contents)
  home = homes.open(state)
  log = home.open_log()
  run = Run.new(header.plan, header.skipped())
  Journal { home, header, run, turn, log, contents }
}

pub fn Journal.is_stranded(self) -> Bool { @home.is_stranded(@header) }

// Returns once the event is on the disk.
pub fn Journal.record(edit self, event: Event) {
  proved require @run.allows(event)
  claim if succeeds { last io.Appender.sync returned _ }

  // It's this event that is written, and it's synced after that.
  claim before io.Appender.add(_, line) { line == (old @header).event_line(event).bytes }
  claim if succeeds {
    io.Appender.add returned _ and after io.Appender.add returned _ { io.Appender.sync returned _ }
  }

  // A result is a fact, and has to be reported even if it can't be saved. An intention that can't
  // be saved comes to nothing.
  if event is :lost(_, _) | :ended(_, _, _) {
    @run.apply(event)
    @append(@header.event_line(event))
  } else {
    @append(@header.event_line(event))
    @run.apply(event)
  }

  @home.return_if_finished(@header, @run, @contents)
}

// Keeps the test's result for this invocation's report alone. Nothing more may be recorded.
pub fn Journal.note_unsaved_test(edit self, outcome: Outcome) {
  proved require @run.running == :test

  @run.apply(:ended(:test, outcome, Map()))
}

// What can keep a record from being written, and can be put right.
type Obstacle =
  | full_disk
  | tampering  // The journal or its folder was removed or replaced, as by `git clean`.

// Fixtures have to come down whatever a command does to the disk, so an obstacle is cleared, once.
fn Journal.append(edit self, line: Str) {
  {
    obstacle = @try_to_write(line) else return
    match obstacle {
      :full_disk => @free_reserve()
      :tampering => @log = @home.put_back(edit @header, edit @contents, edit @turn)
    }

    if not @is_intact() { fail @log.file.error(:changed) }
    @write(line)

    // The reserve may have gone with the journal, but the run can go on without one.
    if obstacle is :tampering {
      save_reserve(@home.name, @header) catch _ {}
    }
  } catch e {
    fail Unwritable { reason: "{e}" }
  }
}

// Returns none if the line is written.
fn Journal.try_to_write(edit self, line: Str) -> Obstacle? {
  {
    if not @is_intact() { return :tampering }
    @write(line)
  } catch e {
    if e.reason is :full { return :full_disk }
    if e.reason is :changed { return :tampering }
    fail e
  }

  none
}

// Looks for the tampering that the log can't notice by itself: a folder that's displaced, and a
// file that's written over with another run's journal of the same size.
fn Journal.is_intact(self) -> Bool {
  start = @contents.first_items(records.identifying_bytes)
  not @home.is_displaced(@header) and @log.file.read_exact(0, start.size) == start
}

fn Journal.write(edit self, line: Str) {
  @log.add(line)
  @log.sync()
  @contents.extend(line)
}

fn Journal.free_reserve(edit self) {
  io.remove(reserve_path(@home.name), durable: false)
  @log.cut_to(@contents.size)
}
