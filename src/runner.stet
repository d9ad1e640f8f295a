// Carries out a run: each command is journaled, then run, and then its outcome is journaled.
import io
import ./journals { Journal }
import ./reports
import ./runs { Job }
import ./shell

// Stops at the first setup that doesn't pass.
pub fn set_up_and_test(edit journal: Journal) {
  for index in 0..journal.run.steps.size { perform_if_due(edit journal, :setup(index)) }
  perform_if_due(edit journal, :test)
}

// Tries each undo that's owed once, last step first, apart from those that are held back.
pub fn unwind(edit journal: Journal) {
  for index in reverse 0..journal.run.steps.size { perform_if_due(edit journal, :undo(index)) }
}

// Finishes a run that another invocation began. It never runs a setup or the test.
pub fn recover(edit journal: Journal) {
  if journal.run.running is some(job) {
    journal.record(:ended(job, :unknown("unwind didn't see it end"), Map()))
  }

  unwind(edit journal)
}

fn perform_if_due(edit journal: Journal, job: Job) {
  if not journal.run.allows(:began(job)) { return }
  call = call_for(journal, job)
  journal.record(:began(job))
  outcome = shell.execute(call, journal.turn)
  journal.record(:ended(job, outcome, Map()))
  io.print_error("unwind: {call.title}: {outcome}")
}

fn call_for(journal: Journal, job: Job) -> shell.Call {
  plan = journal.run.plan
  line = match job {
    :setup(index) => plan.steps[index].setup
    :test => plan.test
    :undo(index) => plan.steps[index].undo
  }

  shell.Call {
    job,
    title: reports.title(journal.run, job),
    line,
    folder: journal.header.folder,
    run_id: journal.header.id,
  }
}
