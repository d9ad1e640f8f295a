// The ways to read a state folder's latest run without changing anything.
//
// - `status` takes `for_status`. It only prints a report, so it doesn't check who can write the
//   folder. It shows the run as the next recovery will find it, after any crash or restart.
// - `values` takes `for_values`. Its lines are run by `eval`, so the folder has to be trusted. It
//   shows only values that are recorded, so it needn't know whether the run is live.
// - Every other command acts on the run. It locks the folder, which checks its trust, and takes
//   `as_recorded` by way of `journals.reopen`, which refuses a copy. It then records what a crash
//   or a restart has changed, where `for_status` only supposes it.
import file_details
import io
import ./homes
import ./keeping
import ./outcomes { Outcome }
import ./records { Replayed }
import ./runs { Run }
import ./state_folders { journal_path }
import ./values

// Just what the journal says. Returns none if no run has used this folder, or if its run has left
// it and is seen to be finished.
pub fn as_recorded(state: Path) -> Replayed? {
  contents = io.read(journal_path(state)) catch io.Error { reason: :missing, .. } { return none }
  latest = records.replay(contents)
  successor = latest.header.moved_to else return latest
  homes.refuse_until_finished(latest.header.id, successor)
  none
}

pub data Status { run: Run, is_live: Bool }

pub fn for_status(state: Path) -> Status? {
  if not io.exists(state) { return none }
  _lock = io.lock("{state}/", 0s, shared: true) catch io.Error { reason: :busy, .. } {
    return Status { run: keeping.as_of_now((try as_recorded(state)).run), is_live: true }
  }

  Replayed { header, run: recorded, .. } = try as_recorded(state)
  var run = keeping.as_of_now(recorded)
  if run.running is some(:setup(index)) {
    // If the output can't be read for now, the step is still shown as owed, with no reason.
    printed = values.salvage(state, header, index) catch _ { values.Printed {} }

    if printed.loss is some(loss) { run.apply(:lost(index, loss)) }
  }

  if run.running is some(job) { run.apply(:ended(job, Outcome.unseen(), Map())) }
  Status { run, is_live: false }
}

pub fn for_values(state: Path) -> Run? {
  state_folders.check_trust(try file_details.metadata(state, follow: true))
  Replayed { run, .. } = try as_recorded(state)

  // While an undo is owed, the values are shown whether or not the run is kept. So the boot id is
  // read only if nothing but the keeping could hold some, as when every step is skipped.
  depends_on_keeping = run.is_clean() and run.steps.any(step => not step.values.is_empty())
  if depends_on_keeping { keeping.as_of_now(run) } else { run }
}
