// A run's journal, open for adding to. Every change to a run goes through `Journal.record`.
import file_details
import io
import ./boots
import ./homes { Home }
import ./outcomes { Outcome }
import ./records { Header, Replayed }
import ./runs { Event, Run }
import ./shell
import ./state_folders { journal_path }
import ./values

// After this, the run in memory may be ahead of the disk, so nothing more may be recorded.
pub data Unwritable { reason: Text }

pub Unwritable is Shown {
  fn text(self) -> Text { "stopping, since the journal can't be written: {@reason}" }
}

// Outside this module, a journal is open only while no earlier invocation's command is running.
pub unique type Journal {
  pub readonly home: Home,
  pub readonly header: Header,
  pub readonly run: Run,
  pub readonly turn: shell.Turn,
  log: io.Appender,
  // All that has been recorded, in case a command removes or replaces the file.
  contents: List<u8>,
}
  claim @run.plan == @header.plan and @run.has_skips(@header.skipped())

fn reserve_path(state: Path) -> Path { "{state}/journal.reserve" }

// A few disk blocks, and over twice what each step's undo records take.
fn reserve_bytes(header: Header) -> Size { 16_384 + 256 * header.plan.steps.size }

fn save_reserve(state: Path, header: Header) {
  io.save(reserve_path(state), List.filled(reserve_bytes(header), u8(0)), durable: false)
}

// Returns none if no run has used this folder, or if its run has left it and is seen to be
// finished.
fn read(state: Path) -> Replayed? {
  contents = io.read(journal_path(state)) catch io.Error { reason: :missing, .. } { return none }
  latest = records.replay(contents)
  successor = latest.header.moved_to else return latest
  homes.refuse_until_finished(latest.header.id, successor)
  none
}

// Reads just what's recorded of the latest run, without locking or changing anything.
pub fn read_trusted(state: Path) -> Run? {
  state_folders.check_trust(try file_details.metadata(state, follow: true))
  (try read(state)).run
}

// The latest run, as the next invocation that records anything will take it.
fn read_current(state: Path) -> Replayed? {
  var latest = try read(state)
  if boots.has_restarted_since_kept(latest.run) { latest.run.apply(:released) }
  latest
}

pub data Glimpse { run: Run, is_live: Bool }

// Reads the latest run without waiting or changing anything.
pub fn look(state: Path) -> Glimpse? {
  if not io.exists(state) { return none }
  _lock = io.lock("{state}/", 0s, shared: true) catch io.Error { reason: :busy, .. } {
    return Glimpse { run: (try read_current(state)).run, is_live: true }
  }

  latest = try read_current(state)
  var run = latest.run
  if run.running is some(:setup(index)) {
    // If the output can't be read for now, the step is still shown as owed, with no reason.
    printed = values.salvage(state, latest.header, index) catch _ { values.Printed {} }

    if printed.loss is some(loss) { run.apply(:lost(index, loss)) }
  }

  if run.running is some(job) { run.apply(:ended(job, Outcome.unseen(), Map())) }
  Glimpse { run, is_live: false }
}

// Opens the latest run's journal, to add to it. The caller holds the lock.
pub fn reopen(state: Path) -> Journal? {
  claim before read(_) { shell.wait_for_turn returned _ }

  if not io.exists(journal_path(state)) { return none }
  open(state, shell.wait_for_turn(state))
}

// Ends the latest run's keeping, if it's kept. The caller holds the lock. This doesn't wait for
// what's left of a killed try, or a crash in those seconds would leave the run kept.
pub fn release(state: Path) {
  claim before Journal.record(_, event) { event is :released and Journal.record never called }
  claim if succeeds { Journal.record never failed }

  if read(state)?.run.is_kept() != true { return }  // This saves a sync.
  var journal = open(state, shell.open_turn(state)) else return
  if journal.run.is_kept() { journal.record(:released) }
}

fn open(state: Path, take turn: shell.Turn) -> Journal? {
  Replayed { header, run, size } = try read(state)
  home = homes.open(state)
  var log = home.open_log()
  log.cut_to(size)
  log.sync()
  contents = log.file.read_all()
  if run.is_unfinished() { homes.refuse_copy(state, header, contents) }
  Journal { home, header, run, turn, log, contents }
}

// Replaces the latest run's journal, which must owe nothing. The caller holds the lock.
pub fn create(state: Path, take header: Header) -> Journal {
  claim if succeeds { result.run.test is none and not result.run.is_kept() }

  turn = shell.wait_for_turn(state)
  save_reserve(state, header)
  contents = header.line().into_bytes()
  io.save_private(journal_path(state), contents)
  home = homes.open(state)
  log = home.open_log()
  run = Run.new(header.plan, header.skipped())
  Journal { home, header, run, turn, log, contents }
}

pub fn Journal.is_stranded(self) -> Bool { @home.is_stranded(@header) }

// Returns once the event is on the disk.
pub fn Journal.record(edit self, event: Event) {
  require @run.allows(event)
  proved require @run.allows(event)
  claim if succeeds { last io.Appender.sync returned _ }

  // It's this event that is written, and it's synced after that.
  claim before io.Appender.add(_, line) { line == (old @header).event_line(event).bytes }
  claim if succeeds {
    io.Appender.add returned _ and after io.Appender.add returned _ { io.Appender.sync returned _ }
  }

  // A result is a fact, and has to be reported even if it can't be saved. An intention that can't
  // be saved comes to nothing.
  if event is :lost(_, _) | :ended(_, _, _) {
    @run.apply(event)
    @append(@header.event_line(event))
  } else {
    @append(@header.event_line(event))
    @run.apply(event)
  }

  @home.return_if_finished(@header, @run, @contents)
}

// Keeps the test's result for this invocation's report alone. Nothing more may be recorded.
pub fn Journal.note_unsaved_test(edit self, outcome: Outcome) {
  @run.apply(:ended(:test, outcome, Map()))
}

// What can keep a record from being written, and can be put right.
type Obstacle =
  | full_disk
  | tampering  // The journal or its folder was removed or replaced, as by `git clean`.

// Fixtures have to come down whatever a command does to the disk, so an obstacle is cleared, once.
fn Journal.append(edit self, line: Str) {
  {
    obstacle = @try_to_write(line) else return
    match obstacle {
      :full_disk => @free_reserve()
      :tampering => @log = @home.put_back(edit @header, edit @contents, edit @turn)
    }

    if not @is_intact() { fail @log.file.error(:changed) }
    @write(line)

    // The reserve may have gone with the journal, but the run can go on without one.
    if obstacle is :tampering {
      save_reserve(@home.name, @header) catch _ {}
    }
  } catch e {
    fail Unwritable { reason: "{e}" }
  }
}

// Returns none if the line is written.
fn Journal.try_to_write(edit self, line: Str) -> Obstacle? {
  {
    if not @is_intact() { return :tampering }
    @write(line)
  } catch e {
    if e.reason is :full { return :full_disk }
    if e.reason is :changed { return :tampering }
    fail e
  }

  none
}

// Looks for the tampering that the log can't notice by itself: a folder that's displaced, and a
// file that's written over with another run's journal of the same size.
fn Journal.is_intact(self) -> Bool {
  start = @contents.first_items(records.identifying_bytes)
  not @home.is_displaced(@header) and @log.file.read_exact(0, start.size) == start
}

fn Journal.write(edit self, line: Str) {
  @log.add(line)
  @log.sync()
  @contents.extend(line)
}

fn Journal.free_reserve(edit self) {
  io.remove(reserve_path(@home.name), durable: false)
  @log.cut_to(@contents.size)
}
