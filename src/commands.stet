// What each of unwind's commands does, from taking the state folder to choosing the exit code.
import codec
import io
import system
import ./folders
import ./interrupts { Interrupts }
import ./journals { Journal }
import ./keeping
import ./plans { Plan }
import ./records { Header }
import ./reports { trouble_code }
import ./rules
import ./runner
import ./runs { Run, Skips }
import ./shell
import ./state_folders
import ./views

// What a new run does once its setups have passed. The boot is read beforehand, so that nothing is
// set up which then can't be kept.
pub type Goal = test | keep_on_failure(boot: Text) | keep(boot: Text)

// Does the work and prints the report, even if the journal fails partway.
fn report_after<E: Shown>(
  edit journal: Journal,
  exit_code: fn(Run) -> u8,
  work: fn(edit Journal) fails E,
) -> u8 {
  var had_trouble = false
  work(edit journal) catch e {
    io.print_error("unwind: {e}")
    had_trouble = true
  }

  io.print_error(reports.summary(journal.run))
  code = exit_code(journal.run)
  if had_trouble and code == 0 { trouble_code } else { code }
}

fn finish_earlier_run(take journal: Journal) -> u8 {
  claim has_run_no_test()

  // Recovery succeeds only if each undo that was owed has run and passed, and that's been recorded.
  claim if result == 0 {
    every step in 0..journal.run.steps.size {
      if journal.run.is_owed(step) { runner.has_undone(step) }
    }
  }

  claim if result == 0 { rules.is_all_saved() }

  report_after(edit journal, reports.cleanup_exit_code, runner.recover)
}

pub fn run_plan(
  state: Path,
  plan: Plan,
  skipped: Skips,
  goal: Goal,
  edit signal: Interrupts,
) -> u8 {
  claim if succeeds { passes_on_failure(result) } else { has_run_no_test() }
  claim if succeeds and result == 0 { start_run returned 0 and Journal.record never failed }

  _lock = state_folders.lock(state)
  keeping.release(state)
  if journals.reopen(state) is some(earlier) and earlier.run.is_unfinished() {
    io.print_error("unwind: finishing an earlier run")
    if finish_earlier_run(earlier) != 0 {
      io.print_error("unwind: no new run can start until that cleanup is complete")
      return reports.no_result_code
    }

    if signal.has_come() { return reports.no_result_code }
    io.print_error("unwind: starting the new run")
  }

  start_run(state, plan, skipped, goal, edit signal)
}

fn start_run(state: Path, plan: Plan, skipped: Skips, goal: Goal, edit signal: Interrupts) -> u8 {
  claim if succeeds { passes_on_failure(result) } else { has_run_no_test() }

  claim before journals.create(_, made) { made.skipped() == skipped }

  // The cleanup follows, however the setups and the test went, unless the run is kept or unwind
  // itself has failed.
  claim after pursue(kept, _, _) returned _ { kept.run.is_kept() or runner.unwind called }

  // A run succeeds only if its test passed, and all that it set up was then undone.
  claim if succeeds and result == 0 and goal is not :keep(_) {
    any shell.execute(call, _) returned :exited(0) { call.job is :test }
  }

  claim if succeeds and result == 0 { Journal.record never failed }
  claim if succeeds and result == 0 and goal is not :keep(_) {
    after shell.execute(call, _) returned outcome {
      if call.job is :setup(index) and outcome is not :not_started(_) { runner.has_undone(index) }
    }
  }

  // `up` succeeds only if its run is recorded as kept, and then it has run nothing but setups.
  claim if succeeds and result == 0 and goal is :keep(_) {
    any Journal.record(_, event) returned _ { event is :kept(_) }
  }

  claim if succeeds and result == 0 and goal is :keep(_) {
    every shell.execute(call, _) returned _ { call.job is :setup(_) }
  }

  header = Header {
    id: codec.hex(Random.bytes(8)),
    folder: io.real_path("."),
    plan,
    state: io.real_path(state),
    skips: if skipped.is_empty() { none } else { skipped },
    folder_id: folders.id_of("."),
  }

  var journal = journals.create(state, header)
  report_after(
    edit journal,
    run => if goal is :keep(_) and run.is_kept() { 0 } else { reports.exit_code(run) },
    (edit started) => {
      pursue(edit started, goal, edit signal)
      if not started.run.is_kept() { runner.unwind(edit started) }
    },
  )
}

// All of a new run but its cleanup.
fn pursue(edit journal: Journal, goal: Goal, edit signal: Interrupts) {
  proved require journal.run.test is none and not journal.run.is_kept()
  claim if succeeds { rules.is_all_saved() }
  claim every shell.execute(call, _) returned outcome {
    match call.job {
      :setup(index) => outcome is :not_started(_) or journal.run.is_owed(index)
      :test => goal is not :keep(_) and journal.run.test == outcome
      :undo(_) => false
    }
  }

  claim if journal.run.test == :exited(0) {
    any shell.execute(call, _) returned :exited(0) { call.job is :test }
  }

  // Only `up` keeps a run whose test hasn't failed, and a plain run is never kept.
  claim if journal.run.is_kept() {
    match goal {
      :test => false
      :keep_on_failure(_) => journal.run.test is some(:exited(1..=255) | :killed(_) | :timed_out)
      :keep(_) => any Journal.record(_, event) returned _ { event is :kept(_) }
    }
  }

  runner.set_up_all(edit journal, edit signal)
  match goal {
    :test => runner.try_test(edit journal, edit signal)
    :keep_on_failure(boot) => {
      runner.try_test(edit journal, edit signal)
      if journal.run.test is some(outcome) and outcome.is_failure() {
        keeping.keep(edit journal, boot)
      }
    }
    :keep(boot) => if not signal.has_come() { keeping.keep(edit journal, boot) }
  }
}

pub fn test_kept_run(state: Path, arguments: [Text], edit signal: Interrupts) -> u8 {
  claim if succeeds { passes_on_failure(result) } else { has_run_no_test() }

  // It succeeds only if this try passed, whatever an earlier one did.
  claim if succeeds and result == 0 {
    shell.execute returned :exited(0) and Journal.record never failed
  }

  // It runs nothing but the test, with these arguments, and never after a restart.
  claim before shell.execute(call, _) {
    call.job is :test
      and call.arguments == arguments
      and last keeping.has_restarted_since_kept returned false
  }

  if not io.exists(state) { return report_none_kept() }
  _lock = state_folders.lock(state)
  var journal = journals.reopen(state) else return report_none_kept()
  keeping.release_if_restarted(edit journal)
  if not journal.run.is_kept() { return report_none_kept() }

  earlier_tries = journal.run.tries
  report_after(
    edit journal,
    run => reports.try_exit_code(run, earlier_tries),
    (edit kept) => runner.retry(edit kept, edit signal, arguments),
  )
}

pub fn recover(state: Path, ends_keeping: Bool) -> u8 {
  claim if not ends_keeping { keeping.release never called }

  if not io.exists(state) { return report_no_run() }
  _lock = state_folders.lock(state)
  if ends_keeping { keeping.release(state) }
  finish_earlier_run(journals.reopen(state) else return report_no_run())
}

pub fn status(state: Path) -> u8 {
  seen = views.for_status(state) else return report_no_run()
  Console.print("run: {if seen.is_live { "in progress" } else { "ended" }}")
  Console.print(reports.summary(seen.run))
  reports.cleanup_exit_code(seen.run)
}

pub fn print_values(state: Path) -> u8 {
  run = views.for_values(state) else return 0
  io.write_stdout(system.raw_name_bytes(reports.exports(run)))
  0
}

pub fn waive(state: Path, step: Str) -> u8 {
  if not io.exists(state) { fail runner.CannotWaive.not_owed(step) }
  _lock = state_folders.lock(state)
  var journal = journals.reopen(state) else fail runner.CannotWaive.not_owed(step)
  runner.waive(edit journal, step)
  io.print_error(reports.summary(journal.run))
  0
}

fn report_no_run() -> u8 { io.report(0, "unwind: no run is recorded") }

fn report_none_kept() -> u8 { io.report(trouble_code, "unwind: no run is kept") }

// Whether `code` passes on the test's failure, if the test ran and didn't pass.
pub spec fn passes_on_failure(code: u8) -> Bool {
  every shell.execute(call, _) returned outcome {
    if call.job is :test {
      match outcome {
        :exited(0) => true
        :exited(own) => code == own
        :killed(signal) => code == 128 + signal
        :timed_out => code == 124
        else => code == 121
      }
    }
  }
}

spec fn has_run_no_test() -> Bool {
  every shell.execute(call, _) returned _ { call.job is not :test }
}
