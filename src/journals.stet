// The state folder, and the journal in it. Every change to a run goes through `Journal.record`.
import file_details
import io
import system
import unix
import ./boots
import ./outcomes { Outcome }
import ./places { Place }
import ./records { Header, Replayed }
import ./runs { Event, Run }
import ./shell
import ./values

pub type StateError = busy | untrusted | copied(original: Text) | left(successor: Text)

pub StateError is Shown {
  fn text(self) -> Text {
    match self {
      :busy => "another unwind is using the state folder"
      :untrusted => "the state folder has to be yours, and writable by nobody else"
      :copied(original) =>
        "the state folder is a copy of {original}, so remove it, and leave the cleanup to that one"
      :left(successor) => "this folder's run went on in {successor}, so finish its cleanup there. "
        + "If that's done, or that folder is gone, remove the journal in this one"
    }
  }
}

// After this, the run in memory may be ahead of the disk, so nothing more may be recorded.
pub data Unwritable { reason: Text }

pub Unwritable is Shown {
  fn text(self) -> Text { "stopping, since the journal can't be written: {@reason}" }
}

// Outside this module, a journal is open only while no earlier invocation's command is running.
pub unique type Journal {
  pub readonly state: Path,
  pub readonly header: Header,
  pub readonly run: Run,
  pub readonly turn: shell.Turn,
  log: io.Appender,
  // All that has been recorded, in case a command removes or replaces the file.
  contents: List<u8>,
  place: Place,
  // The folder that the caller has locked, if the run has left it, and the lock on the one it's in.
  first_place: Place? = none,
  remade_folder_lock: io.Lock? = none,
}
  claim @run.plan == @header.plan and @run.has_skips(@header.skipped())

const journal_name = "journal"

fn journal_path(state: Path) -> Path { "{state}/{journal_name}" }
fn reserve_path(state: Path) -> Path { "{state}/journal.reserve" }

// A few disk blocks, and over twice what each step's undo records take.
fn reserve_bytes(header: Header) -> Size { 16_384 + 256 * header.plan.steps.size }

fn save_reserve(state: Path, header: Header) {
  io.save(reserve_path(state), List.filled(reserve_bytes(header), u8(0)), durable: false)
}

// Makes the folder if need be, and keeps other invocations out until the result is dropped.
pub fn lock(state: Path) -> io.Lock {
  io.make_private_folders(state)

  // A wrapper that was just killed may take a moment to let go.
  held = io.lock("{state}/", 2s) catch io.Error { reason: :busy, .. } { fail StateError.busy }

  check_trust(file_details.metadata_of(held.file))
  held
}

// Whoever can write a journal chooses the commands that recovery runs, and the variables that
// `values` sets in the user's shell.
fn is_trusted(folder: unix.Metadata) -> Bool {
  folder.user == Process.user() and (folder.mode & 0o022) == 0
}

fn check_trust(folder: unix.Metadata) {
  if not is_trusted(folder) { fail StateError.untrusted }
}

// Returns none if no run has used this folder, or if its run has left it and is seen to be
// finished.
fn read(state: Path) -> Replayed? {
  contents = io.read(journal_path(state)) catch io.Error { reason: :missing, .. } { return none }
  latest = records.replay(contents)
  successor = latest.header.moved_to else return latest
  if replay_if_readable(system.any_path(successor)) is some(other)
      and other.header.id == latest.header.id
      and not other.run.is_unfinished() {
    return none
  }

  fail StateError.left(successor)
}

fn replay_if_readable(state: Path) -> Replayed? {
  records.replay(io.read(journal_path(state))) catch _ { return none }
}

// Reads just what's recorded of the latest run, without locking or changing anything.
pub fn read_trusted(state: Path) -> Run? {
  check_trust(try file_details.metadata(state, follow: true))
  (try read(state)).run
}

// The latest run, as the next invocation that records anything will take it.
fn read_current(state: Path) -> Replayed? {
  var latest = try read(state)
  if boots.has_restarted_since_kept(latest.run) { latest.run.apply(:released) }
  latest
}

pub data Glimpse { run: Run, is_live: Bool }

// Reads the latest run without waiting or changing anything.
pub fn look(state: Path) -> Glimpse? {
  if not io.exists(state) { return none }
  _lock = io.lock("{state}/", 0s, shared: true) catch io.Error { reason: :busy, .. } {
    return Glimpse { run: (try read_current(state)).run, is_live: true }
  }

  latest = try read_current(state)
  var run = latest.run
  if run.running is some(:setup(index)) {
    // If the output can't be read for now, the step is still shown as owed, with no reason.
    printed = values.salvage(state, latest.header, index) catch _ { values.Printed {} }

    if printed.loss is some(loss) { run.apply(:lost(index, loss)) }
  }

  if run.running is some(job) { run.apply(:ended(job, Outcome.unseen(), Map())) }
  Glimpse { run, is_live: false }
}

// Opens the latest run's journal, to add to it. The caller holds the lock.
pub fn reopen(state: Path) -> Journal? {
  claim before read(_) { shell.wait_for_turn returned _ }

  if not io.exists(journal_path(state)) { return none }
  open(state, shell.wait_for_turn(state))
}

// Ends the latest run's keeping, if it's kept. The caller holds the lock. This doesn't wait for
// what's left of a killed try, or a crash in those seconds would leave the run kept.
pub fn release(state: Path) {
  claim before Journal.record(_, event) { event is :released and Journal.record never called }
  claim if succeeds { Journal.record never failed }

  if read(state)?.run.is_kept() != true { return }  // This saves a sync.
  var journal = open(state, shell.open_turn(state)) else return
  if journal.run.is_kept() { journal.record(:released) }
}

fn open(state: Path, take turn: shell.Turn) -> Journal? {
  Replayed { header, run, size } = try read(state)
  place = places.open(state)
  var log = place.folder.open_appender(journal_name)
  log.cut_to(size)
  log.sync()
  contents = log.file.read_all()
  if run.is_unfinished() and header.state is some(home) and is_copy(state, contents, home) {
    fail StateError.copied(home)
  }

  Journal { state, header, run, turn, log, contents, place }
}

// Whether the journal in `home` is another file, and has all that this one has. A copy's locks say
// nothing of the original's run, which may be live, or may have been finished since.
fn is_copy(state: Path, contents: [u8], home: Str) -> Bool {
  path = journal_path(system.any_path(home))
  original = io.read(path) catch io.Error { reason: :missing | :not_folder | :denied, .. } {
    return false
  }

  records.events_in(original).starts_with(records.events_in(contents))
    and not io.is_same_file(path, journal_path(state))
}

// Replaces the latest run's journal, which must owe nothing. The caller holds the lock.
pub fn create(state: Path, take header: Header) -> Journal {
  claim if succeeds { result.run.test is none and not result.run.is_kept() }

  turn = shell.wait_for_turn(state)
  save_reserve(state, header)
  contents = header.line().into_bytes()
  io.save_private(journal_path(state), contents)
  place = places.open(state)
  log = place.folder.open_appender(journal_name)
  run = Run.new(header.plan, header.skipped())
  Journal { state, run, header, turn, log, contents, place }
}

// Whether the state folder has moved, and the run's working folder is no longer at its path. What's
// there now may be another project. If only one of those is so, the run is taken to be at home.
pub fn Journal.is_stranded(self) -> Bool {
  (some(home), some(original)) = (@header.state, @header.folder_id) else return false
  not @place.is_at(system.any_path(home)) and not original.is_at(@header.folder)
}

// Returns once the event is on the disk.
pub fn Journal.record(edit self, event: Event) {
  require @run.allows(event)
  proved require @run.allows(event)
  claim if succeeds { last io.Appender.sync returned _ }

  // It's this event that is written, and it's synced after that.
  claim before io.Appender.add(_, line) { line == (old @header).event_line(event).bytes }
  claim if succeeds {
    io.Appender.add returned _ and after io.Appender.add returned _ { io.Appender.sync returned _ }
  }

  // A result is a fact, and has to be reported even if it can't be saved. An intention that can't
  // be saved comes to nothing.
  if event is :lost(_, _) | :ended(_, _, _) {
    @run.apply(event)
    @append(@header.event_line(event))
  } else {
    @append(@header.event_line(event))
    @run.apply(event)
  }

  // The folder that the user named can then be used again, whatever becomes of this one.
  if @first_place is some(first) and not @run.is_unfinished() { @leave(first, @contents) }
}

// Keeps the test's result for this invocation's report alone. Nothing more may be recorded.
pub fn Journal.note_unsaved_test(edit self, outcome: Outcome) {
  @run.apply(:ended(:test, outcome, Map()))
}

// Fixtures have to come down even if a command fills the disk, removes the state folder as
// `git clean` does, or replaces it as `git checkout` can.
fn Journal.append(edit self, line: Str) {
  {
    @write(line) catch e {
      if e.reason is :full {
        io.remove(reserve_path(@state), durable: false)
        @log.cut_to(@contents.size)
        @write(line)
      } else if e.reason is :changed {
        @put_back()
        @write(line)
        save_reserve(@state, @header) catch _ {}  // The run can go on without one.
      } else {
        fail e
      }
    }
  } catch e {
    fail Unwritable { reason: "{e}" }
  }
}

fn Journal.write(edit self, line: Str) {
  // The log doesn't notice if it's written over with another run's journal of the same size.
  start = @contents.first_items(records.identifying_bytes)
  if @is_displaced() or @log.file.read_exact(0, start.size) != start {
    fail @log.file.error(:changed)
  }

  @log.add(line)
  @log.sync()
  @contents.extend(line)
}

// Whether the next invocation would look for this run in another folder than the one that's held.
fn Journal.is_displaced(self) -> Bool {
  if @place.is_at(@place.path()) { return not @place.is_at(@state) }
  if @is_copied_at(@place.path()) { return true }

  // A folder that has moved along with its project is still the run's.
  not @place.is_at(@state) and not (@is_stranded() and @place.folder.exists(journal_name))
}

fn Journal.is_copied_at(self, state: Path) -> Bool {
  replay_if_readable(state)?.header.id == @header.id
}

// Whether writing over the place's journal forgets nothing that another invocation could act on.
fn Journal.may_replace(self, place: Place) -> Bool {
  found = place.folder.read(journal_name) catch io.Error { reason: :missing, .. } { return true }
  other = records.replay(found) catch _ { return true }
  if other.header.moved_to is not none { return true }
  if other.header.id != @header.id { return other.run.is_clean() }
  records.events_in(@contents).starts_with(records.events_in(found[..other.size]))
}

fn Journal.put_back(edit self) {
  left = if @is_displaced() { @resettle() } else { none }
  if not @may_replace(@place) { fail io.error(journal_path(@state), :changed) }
  @turn.renew(@state)
  @contents = with_header(@header, @contents)
  io.save_private(journal_path(@state), @contents)
  @log = @place.folder.open_appender(journal_name)

  // The run must never have a second journal that's obeyed.
  if take left is some(place) {
    @leave(place, with_header(Header { ..@header, moved_to: @place.real_path }, @contents))
    if @first_place is none {
      @first_place = place
    } else if @is_first(@place) {
      @first_place = none
    }
  }
}

fn with_header(header: Header, journal: [u8]) -> List<u8> {
  concat([header.line(), records.events_in(journal)])
}

fn Journal.is_first(self, place: Place) -> Bool {
  @first_place is some(first) and first.is_same(place)
}

// Takes the folder where the next invocation will look, and returns the one that's left, if any.
fn Journal.resettle(edit self) -> Place? {
  @state = @remake_folder()
  next = places.open(@state)
  if next.is_same(@place) { return none }
  @remade_folder_lock = if @is_first(next) { none } else { lock(@state) }
  was_stranded = @is_stranded()
  left = replace(edit @place, next)

  // The run's own move to another folder isn't a move of its project.
  if not was_stranded and @place.real_path != left.real_path { @header.state = @place.real_path }
  left
}

// Makes the folder where the next invocation will look, if need be, and returns its path. A
// relative one follows our own working folder, which may have been swapped for a copy or removed.
fn Journal.remake_folder(self) -> Path {
  home = @place.path()
  if @place.is_at(home) or not @is_copied_at(home) {
    for name in [@state, @place.full_name(@state)] {
      remake(name) catch io.Error { reason: :missing | :exists | :not_folder, .. } { continue }
      return name
    }
  }

  remake(home)
  home
}

// A folder that a command has made has the mode that its umask gives. Nothing in it is obeyed.
fn remake(state: Path) {
  if file_details.metadata(state, follow: false) is some(made)
      and made.kind is :folder
      and made.user == Process.user()
      and not is_trusted(made) {
    file_details.chmod(state, 0o700)
  }

  io.make_private_folders(state)
}

// Saves a journal in a folder that the run has left, unless that's gone. The cleanup doesn't wait
// on this, since stopping would leave the old journal there just the same.
fn Journal.leave(self, place: Place, journal: [u8]) {
  {
    if not @may_replace(place) { return }
    place.folder.remove(journal_name)  // A save would keep that file's mode.
    place.folder.save(journal_name, journal, mode: 0o600)
  } catch e {
    if e.reason is not :missing {
      io.print_error("unwind: an old journal of this run is out of date, so remove it: {e}")
    }
  }
}
