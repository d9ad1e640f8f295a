// Follows a state folder that a command has removed, unlinked, moved or replaced. A run must have
// just one journal that's obeyed, and that has to be where the next invocation will look.
//
// An invocation knows the folder by a `Home`, whose name and place agree until a command displaces
// it. Before each record, `whereabouts` says which case that is, and `put_back` acts on it.
//
// Later invocations have only two fields of the journal's header to go by:
// - `state` is the real path at which the run last put its journal. If the journal is found
//   elsewhere, someone has moved or copied it. See `is_stranded` and `refuse_copy`.
// - `moved_to` is set only in a folder that the run has left, and is the real path of the one where
//   it went on. See `refuse_until_finished`.
import file_details
import io
import system
import unix
import ./places { Place }
import ./records { Header, Replayed }
import ./runs { Run }
import ./shell
import ./state_folders { StateError, journal_name, journal_path }

pub type Home {
  // The path that the next invocation will look at. It begins as the one that the user gave.
  pub readonly name: Path,
  // The folder that the journal is being written in, whatever has become of that name.
  place: Place,
  // The folder that this invocation began with, while the run is in another. The caller of `open`
  // has that one locked throughout, and `lock` is for the other.
  first_place: Place? = none,
  lock: io.Lock? = none,
}

// The caller holds the folder's lock for as long as it uses the result.
pub fn open(state: Path) -> Home { Home { name: state, place: places.open(state) } }

pub fn Home.open_log(self) -> io.Appender { @place.folder.open_appender(journal_name) }

// What has become of the place.
type Whereabouts =
  | unmoved           // It's where it was, and the name leads to it.
  | moved_along       // It has moved, and either the name or its whole project has moved with it.
  | unlinked          // It's where it was, but the name doesn't lead to it, as when a link is cut.
  | swapped_for_copy  // It has moved or gone, and its old path has a copy of this run's journal.
  | gone              // It has been removed, or moved aside by itself.

fn Home.whereabouts(self, header: Header) -> Whereabouts {
  if @place.is_at(@place.path()) {
    return if @place.is_at(@name) { :unmoved } else { :unlinked }
  }

  if peek(@place.path())?.header.id == header.id { return :swapped_for_copy }
  if @place.is_at(@name) { return :moved_along }
  if @is_stranded(header) and @place.folder.exists(journal_name) { :moved_along } else { :gone }
}

// Whether the next invocation would look for the run in another folder than the place.
pub fn Home.is_displaced(self, header: Header) -> Bool {
  @whereabouts(header) is not :unmoved | :moved_along
}

// Whether the state folder has moved, and the run's working folder is no longer at its path. What's
// there now may be another project. If only one of those is so, the project hasn't moved.
pub fn Home.is_stranded(self, header: Header) -> Bool {
  (some(state), some(original)) = (header.state, header.folder_id) else return false
  not @place.is_at(system.any_path(state)) and not original.is_at(header.folder)
}

// Saves the whole journal where the next invocation will look, takes the turn there, and returns
// the new file. If that's another folder, the header is brought up to date in `journal` too.
pub fn Home.put_back(
  edit self,
  edit header: Header,
  edit journal: List<u8>,
  edit turn: shell.Turn,
) -> io.Appender {
  claim header.plan == old header.plan and header.skips == old header.skips

  left = match @whereabouts(header) {
    :unmoved | :moved_along => none  // Only the journal's file was removed or written over.
    :unlinked | :gone => @move_to(@remake_by_name(), edit header)
    :swapped_for_copy => @move_to(@remake_at_old_path(), edit header)
  }

  if not may_replace(@place, header, journal) { fail io.error(journal_path(@name), :changed) }
  turn.renew(@name)
  journal = with_header(header, journal)
  io.save_private(journal_path(@name), journal)
  log = @open_log()
  if take left is some(place) { @leave(place, header, journal) }
  log
}

// Makes the folder that the name stands for, if need be, and returns a path that leads to it. A
// relative name follows our own working folder, which may have been removed and made again.
fn Home.remake_by_name(self) -> Path {
  for name in [@name, @place.full_name(@name)] {
    remake(name) catch io.Error { reason: :missing | :exists | :not_folder, .. } { continue }
    return name
  }

  @remake_at_old_path()
}

fn Home.remake_at_old_path(self) -> Path {
  remake(@place.path())
  @place.path()
}

// A folder that a command has made has the mode that its umask gives. Nothing in it is obeyed.
fn remake(state: Path) {
  if file_details.metadata(state, follow: false) is some(made)
      and made.kind is :folder
      and made.user == Process.user()
      and not state_folders.is_trusted(made) {
    file_details.chmod(state, 0o700)
  }

  io.make_private_folders(state)
}

// Takes this name and locks its folder. Returns the place that's left, unless it's the same one.
fn Home.move_to(edit self, take name: Path, edit header: Header) -> Place? {
  @name = name
  next = places.open(@name)
  if next.is_same(@place) { return none }
  @lock = if @is_first(next) { none } else { state_folders.lock(@name) }
  was_stranded = @is_stranded(header)
  left = replace(edit @place, next)

  // The run's own move to another folder isn't a move of its project.
  if not was_stranded and @place.real_path != left.real_path { header.state = @place.real_path }
  left
}

fn Home.is_first(self, place: Place) -> Bool {
  @first_place is some(first) and first.is_same(place)
}

// Marks the journal in a place that the run has left, so that it isn't obeyed.
fn Home.leave(edit self, take left: Place, header: Header, journal: [u8]) {
  save_in_left(left, Header { ..header, moved_to: @place.real_path }, journal)
  if @first_place is none { @first_place = left } else if @is_first(@place) { @first_place = none }
}

// If the run has left the folder that the user named, and is finished, that gets the journal with
// no mark. It can then be used again, whatever becomes of the other.
pub fn Home.return_if_finished(self, header: Header, run: Run, journal: [u8]) {
  if @first_place is some(first) and not run.is_unfinished() {
    save_in_left(first, header, journal)
  }
}

// Saves the journal under this header in a folder that the run has left, unless that's gone. The
// cleanup doesn't wait on this, since stopping would leave the old journal there just the same.
fn save_in_left(place: Place, header: Header, journal: [u8]) {
  {
    if not may_replace(place, header, journal) { return }
    place.folder.remove(journal_name)  // A save would keep that file's mode.
    place.folder.save(journal_name, with_header(header, journal), mode: 0o600)
  } catch e {
    if e.reason is not :missing {
      io.print_error("unwind: an old journal of this run is out of date, so remove it: {e}")
    }
  }
}

// Whether writing this journal over the place's forgets nothing that another invocation could act
// on.
fn may_replace(place: Place, header: Header, journal: [u8]) -> Bool {
  found = place.folder.read(journal_name) catch io.Error { reason: :missing, .. } { return true }
  other = records.replay(found) catch _ { return true }
  if other.header.moved_to is not none { return true }
  if other.header.id != header.id { return other.run.is_clean() }
  records.events_in(journal).starts_with(records.events_in(found[..other.size]))
}

fn with_header(header: Header, journal: [u8]) -> List<u8> {
  concat([header.line(), records.events_in(journal)])
}

// Refuses a folder that this run has left, unless the run is seen to be finished in its successor.
pub fn refuse_until_finished(run_id: Str, successor: Str) {
  is_finished = peek(system.any_path(successor)) is some(other)
    and other.header.id == run_id
    and not other.run.is_unfinished()
  if not is_finished { fail StateError.left(successor) }
}

// Refuses a folder if the one at the header's path has another file with all that's in this
// journal. A copy's locks say nothing of the original's run, which may be live, or may have been
// finished since.
pub fn refuse_copy(state: Path, header: Header, journal: [u8]) {
  original = header.state else return
  path = journal_path(system.any_path(original))
  found = io.read(path) catch io.Error { reason: :missing | :not_folder | :denied, .. } { return }
  if records.events_in(found).starts_with(records.events_in(journal))
      and not io.is_same_file(path, journal_path(state)) {
    fail StateError.copied(original)
  }
}

// The journal in some other folder, if it can be read. It's only compared, and is never obeyed.
fn peek(folder: Path) -> Replayed? {
  records.replay(io.read(journal_path(folder))) catch _ { return none }
}
