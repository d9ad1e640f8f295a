// Whether a run is still kept. The journal says so until a release is recorded. But a restart of
// the machine ends the keeping too, since the servers that the setups left are gone, and nothing
// records that when it happens. So each command settles the question in one of three ways:
//
// - `down`, `run` and `up` call `release`. They end the keeping anyway, so they need no boot id.
// - `test`, `recover` and `waive` call `release_if_restarted`, since they go on to act on it.
// - `status` and `values` take the run `as_of_now`, since they change nothing. `values` does that
//   only where it affects what's printed (see `views.for_values`).
import io
import ./journals { Journal }
import ./runs { Run, keeps_debts }
import ./views

// The kernel draws this id as it starts, so no change of the clock affects it.
pub fn current_boot() -> Text { io.read_text("/proc/sys/kernel/random/boot_id").trim() }

fn has_restarted_since_kept(run: Run) -> Bool {
  claim if succeeds {
    if run.keeping is :kept(boot) {
      last current_boot returned now and result == (now != boot)
    } else {
      not result
    }
  }

  run.keeping is :kept(boot) and boot != current_boot()
}

// Keeps the run, if all of its fixtures stand.
pub fn keep(edit journal: Journal, boot: Str) {
  claim journal.run.test == old journal.run.test and keeps_debts(old journal.run, journal.run)
  claim if succeeds { Journal.record never failed }

  if journal.run.allows(:kept(boot)) { journal.record(:kept(boot)) }
}

// Ends the latest run's keeping, if it's kept. The caller holds the lock. This doesn't wait for
// what's left of a killed try, or a crash in those seconds would leave the run kept.
pub fn release(state: Path) {
  claim before Journal.record(_, event) { event is :released and Journal.record never called }
  claim if succeeds { Journal.record never failed }

  if views.as_recorded(state)?.run.is_kept() != true { return }  // This saves a sync.
  var journal = journals.reopen_without_waiting(state) else return
  if journal.run.is_kept() { journal.record(:released) }
}

pub fn release_if_restarted(edit journal: Journal) {
  claim before Journal.record(_, event) { event is :released and Journal.record never called }
  claim keeps_debts(old journal.run, journal.run)
  claim if succeeds { Journal.record never failed }
  claim if succeeds and journal.run.is_kept() { last has_restarted_since_kept returned false }
  claim journal.run.keeping == old journal.run.keeping or has_restarted_since_kept returned true

  if not has_restarted_since_kept(journal.run) { return }
  io.print_error("unwind: the machine has restarted, which ends the keeping")
  journal.record(:released)
}

// The run as `release_if_restarted` would leave it, with nothing recorded.
pub fn as_of_now(take run: Run) -> Run {
  if has_restarted_since_kept(run) { run.apply(:released) }
  run
}
