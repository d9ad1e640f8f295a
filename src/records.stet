// The journal's format: a header, and then a line for each event. A line is a CRC-32 in hex, a
// space and JSON. An event's checksum also covers its run's id, so that an older journal's blocks,
// which a power cut can expose, are never taken for this run's.
import crc
import json { Json }
import ./folders { FolderId }
import ./outcomes { Outcome }
import ./plans { Plan, ValueName }
import ./runs { Event, Job, Loss, Run, Skips, Values }

const checksum_digits = 8

// A journal's first bytes, which have its header's checksum and its run's id, tell it from another.
pub const identifying_bytes = 64

// The header holds all that recovery needs, so the plan's file may change or go. Older journals
// lack the optional fields.
pub data Header {
  id: Text,
  folder: Text,
  plan: Plan,
  state: Text? = none,  // The run's state folder, unless someone has moved it.
  skips: Skips? = none,
  folder_id: FolderId? = none,
  moved_to: Text? = none,  // If this journal was left behind, the folder where its run went on.
}

Header is Json { is_saved = true }

pub fn Header.skipped(self) -> Skips { @skips else Map() }

// An event as the journal spells it, with a case for each cause of a loss.
type SavedEvent =
  | began(Job)
  | lost(Size, ValueName)
  | contradicted(Size, ValueName)
  | ended(Job, Outcome, Values)
  | waived(Size)
  | kept(boot: Text)
  | released

SavedEvent is Json { is_saved = true }

fn to_saved(take event: Event) -> SavedEvent {
  claim from_saved(result) == event

  match take event {
    :began(job) => :began(job)
    :lost(index, Loss { name, cause: :wiped }) => :lost(index, name)
    :lost(index, Loss { name, cause: :contradicted }) => :contradicted(index, name)
    :ended(job, outcome, values) => :ended(job, outcome, values)
    :waived(index) => :waived(index)
    :kept(boot) => :kept(boot)
    :released => :released
  }
}

fn from_saved(take saved: SavedEvent) -> Event {
  match take saved {
    :began(job) => :began(job)
    :lost(index, name) => :lost(index, Loss { name, cause: :wiped })
    :contradicted(index, name) => :lost(index, Loss { name, cause: :contradicted })
    :ended(job, outcome, values) => :ended(job, outcome, values)
    :waived(index) => :waived(index)
    :kept(boot) => :kept(boot)
    :released => :released
  }
}

// `size` is where the last whole record ends.
pub data Replayed { header: Header, run: Run, size: Size }

pub data Damaged { line_number: Int }

pub Damaged is Shown {
  fn text(self) -> Text {
    "the journal is damaged at line {@line_number}, so what's owed can't be worked out"
  }
}

fn checksum(run_id: Str, payload: [u8]) -> Text {
  crc.crc32(crc.crc32(0, run_id), payload).hex(checksum_digits)
}

fn seal(run_id: Str, payload: Str) -> Text { "{checksum(run_id, payload)} {payload}\n" }

fn unseal(run_id: Str, line: [u8]) -> [u8]? {
  (sum, some(payload)) = line.cut(' ') else return none
  if sum == checksum(run_id, payload).bytes { payload } else { none }
}

// This also finds a record that a damaged newline has joined to the one before it.
fn ends_with_record(run_id: Str, line: [u8]) -> Bool {
  for at in checksum_digits..line.size {
    // An event is an object, or a string if it holds nothing.
    is_payload = line[at..].starts_with(` {"`) or line[at..].starts_with(` "`)
    if is_payload and unseal(run_id, line[at - checksum_digits..]) is not none { return true }
  }

  false
}

pub fn Header.line(self) -> Text { seal("", json.encode(self)) }

pub fn Header.event_line(self, event: Event) -> Text { seal(@id, json.encode(to_saved(event))) }

// All that follows a journal's header. No two runs have a line of this in common.
pub fn events_in(journal: [u8]) -> [u8] { journal.cut('\n').1 else [] }

// Each record is synced before the next is written or anything acts on it. So a crash can tear
// only the last, which is safe to leave out. A bad record before a good one is damage, and a guess
// at it could repeat an undo or lose one.
pub fn replay(journal: [u8]) -> Replayed {
  claim if succeeds {
    result.run.plan == result.header.plan and result.run.has_skips(result.header.skipped())
  }

  end = journal.find_last('\n') else fail Damaged { line_number: 1 }
  lines = journal[..end].split('\n').list()
  first = unseal("", lines[0]) else fail Damaged { line_number: 1 }
  header = json.decode_saved<Header>(first) catch _ { fail Damaged { line_number: 1 } }

  var run = Run.new(header.plan, header.skipped()), size = lines[0].size + 1
  for index in 1..lines.size {
    damaged = Damaged { line_number: index + 1 }
    payload = unseal(header.id, lines[index]) else {
      if lines[index..].any(line => ends_with_record(header.id, line)) { fail damaged }
      break
    }

    event = from_saved(json.decode_saved<SavedEvent>(payload) catch _ { fail damaged })
    if not run.allows(event) { fail damaged }
    run.apply(event)
    size += lines[index].size + 1
  }

  Replayed { header, run, size }
}
