// The three rules that every record keeps. main.stet claims them of the whole program.
import ./journals { Journal }
import ./outcomes { Outcome }
import ./runner
import ./runs { Event, Job }
import ./shell

// What's recorded for a command is how that command ended. For one that an earlier invocation
// started, that's unknown.
pub spec fn is_true_record(event: Event) -> Bool {
  if event is :ended(_, recorded, _) {
    if shell.execute called { is_as_it_ended(event) } else { recorded is :unknown(_) }
  }
}

spec fn is_as_it_ended(event: Event) -> Bool {
  if event is :ended(job, recorded, _) {
    last shell.execute(call, _) returned actual
      and call.job == job
      and is_fair_record(job, actual, recorded)
  }
}

// A setup also fails if its values are missing or can't be read. Its undo then stays owed.
spec fn is_fair_record(job: Job, actual: Outcome, recorded: Outcome) -> Bool {
  recorded == actual
    or (job is :setup(_) and actual is :exited(0) and recorded is :missing_value(_))
    or (job is :setup(_) and recorded is :unknown(_))
}

// A command stays recorded as running, which bars every undo, until a search for its processes has
// found none. Only one that never started, a setup that passed, and a test or an undo that exited
// by itself need no search.
pub spec fn follows_search(event: Event) -> Bool {
  if event is :ended(job, outcome, _) and not needs_no_search(job, outcome) {
    last runner.stop_strays(_, stopped) returned _ and stopped == job
  }
}

spec fn needs_no_search(job: Job, outcome: Outcome) -> Bool {
  outcome is :not_started(_) | :exited(0) or (job is not :setup(_) and outcome is :exited(_))
}

// Nothing is recorded once the run in memory may be ahead of the disk.
pub spec fn is_all_saved() -> Bool {
  Journal.record never failed and Journal.note_unsaved_test never called
}

// All three rules, for a function that records only the commands that it ran itself. The proof of
// main's claims can't follow a loop over the steps, so the two that there are, `runner.set_up_all`
// and `runner.unwind`, each claim this.
pub spec fn is_sound_for_own_command(event: Event) -> Bool {
  is_as_it_ended(event) and follows_search(event) and is_all_saved()
}
