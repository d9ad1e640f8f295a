// Carries out a run: each command is journaled, then run, and then its outcome is journaled.
import io
import tasks
import ./calls
import ./interrupts { Interrupts }
import ./journals { Journal }
import ./keeping
import ./outcomes { Outcome }
import ./reports
import ./rules { is_all_saved }
import ./runs { Job, Run, keeps_debts }
import ./shell
import ./strays
import ./values { Printed }

// Stops at the first setup that doesn't pass, or at a signal.
pub fn set_up_all(edit journal: Journal, edit signal: Interrupts) {
  claim before Journal.record(_, event) { rules.is_sound_for_own_command(event) }
  claim every shell.execute(call, _) returned _ { call.job is :setup(_) }
  claim journal.run.test == old journal.run.test
  claim journal.run.keeping == old journal.run.keeping
  claim if succeeds { is_all_saved() }

  // No setup begins without a new look for a signal.
  claim before record_intention(_, _) {
    last Interrupts.has_come returned false
      and after record_outcome returned _ { Interrupts.has_come called }
  }

  // Every setup that may have run leaves its undo owed.
  claim every shell.execute(call, _) returned outcome {
    if call.job is :setup(index) and outcome is not :not_started(_) { journal.run.is_owed(index) }
  }

  for index in 0..journal.run.steps.size {
    invariant is_all_saved()
    invariant journal.run.test == old journal.run.test
    invariant journal.run.keeping == old journal.run.keeping
    invariant every shell.execute(call, _) returned outcome {
      call.job is :setup(step)
        and step < index
        and (outcome is :not_started(_) or journal.run.is_owed(step))
    }

    if journal.run.is_skipped(index) { continue }
    if signal.has_come() or not journal.run.allows(:began(:setup(index))) { return }
    set_up(edit journal, index, edit signal) catch io.Error(e) {
      // It's the file for the setup's output that failed, so the run can still unwind.
      io.print_error("unwind: {e}")
      return clear_abandoned_job(edit journal)
    }
  }
}

// Runs the test, unless a fixture doesn't stand or a signal has come.
pub fn try_test(edit journal: Journal, edit signal: Interrupts, arguments: [Text] = []) {
  claim every shell.execute(call, _) returned outcome {
    call.job is :test and journal.run.test == outcome
  }

  claim before shell.execute(call, _) { call.arguments == arguments }
  claim keeps_debts(old journal.run, journal.run) and journal.run.keeping == old journal.run.keeping

  // The try is counted if it's run, and nothing changes if it isn't.
  claim every shell.execute(_, _) returned _ { journal.run.tries == old journal.run.tries + 1 }
  claim (shell.execute returned _)
    or (journal.run.tries == old journal.run.tries and journal.run.test == old journal.run.test)

  claim if succeeds { is_all_saved() }
  claim before record_intention(_, _) { last Interrupts.has_come returned false }

  if signal.has_come() or not journal.run.allows(:began(:test)) { return }
  call = record_intention(edit journal, :test, arguments)
  outcome = signal.may_cancel(() => shell.execute(call, journal.turn))
  finish_test_or_undo(edit journal, :test, outcome)
}

// Runs a kept run's test, once what's left of a try that was killed is gone.
pub fn retry(edit journal: Journal, edit signal: Interrupts, arguments: [Text]) {
  clear_abandoned_job(edit journal)
  try_test(edit journal, edit signal, arguments)
}

// Whether the journal has the step's loss, if there was one.
spec fn has_noted(index: Size, printed: Printed) -> Bool {
  if printed.loss is some(loss) {
    last Journal.record(_, event) returned _ and event == :lost(index, loss)
  }
}

fn set_up(edit journal: Journal, index: Size, edit signal: Interrupts) {
  proved require journal.run.allows(:began(:setup(index)))
  claim journal.run.test == old journal.run.test and journal.run.keeping == old journal.run.keeping
  claim if succeeds or fails io.Error { Journal.record never failed }
  claim keeps_debts(old journal.run, journal.run)
  claim every shell.execute(call, _) returned outcome {
    call.job == :setup(index) and (outcome is :not_started(_) or journal.run.is_owed(index))
  }

  // Once it's recorded as begun, recovery takes whatever is in the output file for its values.
  claim before Journal.record(_, _) { values.new_output returned _ }

  // The values that are recorded are the ones that were read from its output, and so is a loss.
  claim before Journal.record(_, event) {
    if event is :ended(_, _, recorded) {
      last values.read returned scanned and recorded == scanned.values and has_noted(index, scanned)
    }
  }

  // A job may print until it's stopped, so the output is read after that.
  claim before Journal.record(_, _) {
    after stop_strays returned _ { values.read returned _ }
  }

  output = values.new_output(journal.home.name, journal.header, index)
  call = record_intention(edit journal, :setup(index))
  (outcome, printed) = tasks.cancel_when(
    () => {
      ended = signal.may_cancel(() => shell.execute(call, journal.turn))
      settle_setup(journal, index, output, ended)
    },
    () => values.keep_synced(output),
  )

  record_outcome(edit journal, :setup(index), outcome, printed)
  announce(journal.run, :setup(index), outcome)
}

// A setup passes only if it printed every value that it promised. If it doesn't pass, all that it
// left running is stopped, or that could make a fixture after the undo.
fn settle_setup(
  journal: Journal,
  index: Size,
  output: io.File,
  ended: Outcome,
) -> (Outcome, Printed) {
  claim if succeeds and result.0 is :exited(0) {
    every name in journal.run.plan.steps[index].prints { result.1.values.has(name) }
  }

  claim if succeeds and result.0 is :exited(0) { result.1.loss is none }

  promised = journal.run.plan.steps[index].prints
  size_at_end = output.size()
  var outcome = ended
  if ended is :exited(0) {
    printed = values.read(output, journal.header, index, is_finished: true)
    missing =
      promised.first_where(name => not printed.values.has(name)) else return (ended, printed)
    outcome = :missing_value(missing)
  }

  if ended is not :not_started(_) { stop_strays(journal, :setup(index)) }
  is_finished = ended is :exited(0) and output.size() == size_at_end
  (outcome, values.read(output, journal.header, index, is_finished))
}

// Tries each undo that's owed once, last step first, apart from those that are held back or
// have lost a value.
pub fn unwind(edit journal: Journal) {
  require journal.run.running is none and not journal.run.is_kept()
  claim before Journal.record(_, event) { rules.is_sound_for_own_command(event) }
  claim if succeeds { is_all_saved() }
  claim journal.run.test == old journal.run.test and not journal.run.is_kept()
  claim every shell.execute(call, _) returned _ { call.job is :undo(_) }
  claim before undo(_, next) {
    every undo(_, earlier) returned _ { earlier > next }
  }

  // An undo stays owed unless its command ran and passed.
  claim every step in 0..journal.run.steps.size {
    if (old journal.run).is_owed(step) { journal.run.is_owed(step) or has_undone(step) }
  }

  // No undo is passed over, unless its value was lost or a step that relies on it is still owed.
  claim if succeeds {
    every step in 0..journal.run.steps.size { is_seen_to(journal.run, step) }
  }

  for index in reverse 0..journal.run.steps.size {
    invariant journal.run.running is none and journal.run.plan == old journal.run.plan
    invariant not journal.run.is_kept()
    invariant is_all_saved()

    // An undo changes only its own step, so those that have been passed stay as they were left.
    invariant every step in index..journal.run.steps.size { is_seen_to(journal.run, step) }

    if journal.run.allows(:began(:undo(index))) {
      undo(edit journal, index)
    } else if journal.run.is_owed(index)
        and reports.loss_warning(journal.run, index) is some(warning) {
      io.print_error("unwind: {warning}")
    }
  }
}

pub spec fn has_undone(step: Size) -> Bool {
  any shell.execute(call, _) returned :exited(0) { call.job == :undo(step) }
}

spec fn is_seen_to(run: Run, step: Size) -> Bool {
  not run.is_owed(step)
    or undo(_, step) returned _
    or run.steps[step].loss is not none
    or any later in step + 1..run.steps.size {
      run.is_owed(later) and run.plan.relies_on(later, step)
    }
}

fn undo(edit journal: Journal, index: Size) {
  proved require journal.run.allows(:began(:undo(index)))
  claim if succeeds { is_all_saved() }
  claim journal.run.test == old journal.run.test and journal.run.keeping == old journal.run.keeping
  claim if succeeds {
    any shell.execute(call, _) returned _ { call.job == :undo(index) }
  }

  call = record_intention(edit journal, :undo(index))
  outcome = shell.execute(call, journal.turn)
  finish_test_or_undo(edit journal, :undo(index), outcome)
}

// Finishes a run that another invocation began, unless it's kept. It never runs a setup or the
// test.
pub fn recover(edit journal: Journal) {
  claim before shell.execute(call, _) { call.job is :undo(_) }
  claim if succeeds and not journal.run.is_kept() { unwind returned _ }

  // Nothing of a kept run is undone, unless the machine has restarted.
  claim before shell.execute(_, _) {
    not (old journal.run).is_kept() or keeping.has_restarted_since_kept returned true
  }

  keeping.release_if_restarted(edit journal)
  clear_abandoned_job(edit journal)
  if journal.run.is_kept() {
    return io.print_error(
      "unwind: the run is kept, so nothing is undone. `unwind down` will undo it."
    )
  }

  unwind(edit journal)
}

pub type CannotWaive = not_owed(name: Text) | held_back(name: Text, holder: Text) | kept

pub CannotWaive is Shown {
  fn text(self) -> Text {
    match self {
      :not_owed(name) => "no undo is owed for a step named {name}"
      :held_back(name, holder) => "{holder} needs {name}, so undo or waive {holder} first"
      :kept => "the run is kept, so nothing can be waived until `unwind down`"
    }
  }
}

// Records that the user has dealt with a step, so that its undo is no longer owed.
pub fn waive(edit journal: Journal, name: Str) {
  keeping.release_if_restarted(edit journal)
  if journal.run.is_kept() { fail CannotWaive.kept }
  clear_abandoned_job(edit journal)
  index = journal.run.plan.steps.find_where(step => step.name == name)
    else fail CannotWaive.not_owed(name)
  if not journal.run.is_owed(index) { fail CannotWaive.not_owed(name) }
  if journal.run.held_back_by(index) is some(holder) {
    fail CannotWaive.held_back(name, journal.run.plan.steps[holder].name)
  }

  journal.record(:waived(index))
}

// Stops what may be left of the command, and records and announces how it ended. `set_up` does that
// for a setup, whose output has to be read too.
fn finish_test_or_undo(edit journal: Journal, job: Job, outcome: Outcome) {
  proved require journal.run.running == job
  claim journal.run.test == if job is :test { outcome } else { old journal.run.test }
  claim journal.run.keeping == old journal.run.keeping
    and journal.run.tries == old journal.run.tries

  // Any other outcome can hide that the command's tracker was killed, and has left it running.
  if outcome is not :exited(_) | :not_started(_) {
    stop_strays(journal, job) catch e {
      // On the disk the command has to stay running, so that recovery stops it before any undo.
      if job is :test { journal.note_unsaved_test(outcome) }
      fail e
    }
  }

  record_outcome(edit journal, job, outcome, Printed {})
  announce(journal.run, job, outcome)
}

// Stops and records any command that's still journaled as running, with an unknown result. Its
// wrapper died, or it's a setup whose output couldn't be read.
fn clear_abandoned_job(edit journal: Journal) {
  claim keeps_debts(old journal.run, journal.run)
  claim journal.run.test == old journal.run.test or journal.run.test is some(:unknown(_))
  claim journal.run.keeping == old journal.run.keeping
    and journal.run.tries == old journal.run.tries
  claim if succeeds { journal.run.running is none and Journal.record never failed }

  // Its result is unknown, and is recorded only once its processes are gone.
  claim before Journal.record(_, _) { Journal.record never failed }
  claim before Journal.record(_, event) {
    if event is :ended(job, outcome, _) {
      outcome is :unknown(_) and last stop_strays(_, stopped) returned _ and stopped == job
    }
  }

  // A loss is recorded after a crash too.
  claim before Journal.record(_, event) {
    if event is :ended(:setup(index), _, _) {
      last values.salvage returned scanned and has_noted(index, scanned)
    }
  }

  job = journal.run.running else return
  stop_strays(journal, job)
  printed = match job {
    :setup(index) => values.salvage(journal.home.name, journal.header, index)
    :test | :undo(_) => Printed {}
  }

  record_outcome(edit journal, job, Outcome.unseen(), printed)
}

// Every command begins here. Returns how to run it.
fn record_intention(edit journal: Journal, job: Job, arguments: [Text] = []) -> shell.Call {
  proved require journal.run.allows(:began(job))
  claim if succeeds { journal.run.running == job and result.job == job }

  journal.record(:began(job))
  calls.call_for(journal, job, arguments)
}

// Every command's record is closed here, once nothing of it is left that has to be stopped.
fn record_outcome(edit journal: Journal, job: Job, outcome: Outcome, printed: Printed) {
  proved require journal.run.running == job
  claim journal.run.keeping == old journal.run.keeping
  claim if job is not :test { journal.run.test == old journal.run.test }

  // A setup's end settles no undo but its own, and that only if it never started.
  claim if job is :setup(index) {
    every step in 0..(old journal.run).steps.size {
      if (old journal.run).is_owed(step) and (step != index or outcome is not :not_started(_)) {
        journal.run.is_owed(step)
      }
    }
  }

  if job is :setup(index) and printed.loss is some(loss) { journal.record(:lost(index, loss)) }
  journal.record(:ended(job, outcome, printed.values))
  if job is :setup(_) { values.remove_output(journal.home.name) }
}

fn stop_strays(journal: Journal, job: Job) {
  claim if succeeds { strays.stop returned _ }

  strays.stop(journal.header.id, reports.title(journal.run, job), shell.grace)
}

fn announce(run: Run, job: Job, outcome: Outcome) {
  io.print_error("unwind: {reports.title(run, job)}: {outcome}")
}
