// Carries out a run: each command is journaled, then run, and then its outcome is journaled.
import io
import tasks
import ./journals { Journal }
import ./outcomes { Outcome }
import ./plans { ValueName }
import ./reports
import ./runs { Job, Values }
import ./shell
import ./values

// Stops at the first setup that doesn't pass.
pub fn set_up_and_test(edit journal: Journal) {
  for index in 0..journal.run.steps.size { perform_if_due(edit journal, :setup(index)) }
  perform_if_due(edit journal, :test)
}

// Tries each undo that's owed once, last step first, apart from those that are held back.
pub fn unwind(edit journal: Journal) {
  for index in reverse 0..journal.run.steps.size { perform_if_due(edit journal, :undo(index)) }
}

// Finishes a run that another invocation began. It never runs a setup or the test.
pub fn recover(edit journal: Journal) {
  if journal.run.running is some(job) {
    printed = if job is :setup(index) { salvage_values(journal, index) } else { Map() }
    journal.record(:ended(job, :unknown("unwind didn't see it end"), printed))
  }

  unwind(edit journal)
}

fn salvage_values(journal: Journal, index: Size) -> Values {
  output = io.open(values.output_path(journal.state)) catch io.Error { reason: :missing, .. } {
    return Map()
  }

  values.read(output, journal.run.plan.steps[index].prints, setup_passed: false)
}

fn perform_if_due(edit journal: Journal, job: Job) {
  if not journal.run.allows(:began(job)) { return }
  call = call_for(journal, job)
  (outcome, printed) = if job is :setup(index) {
    output = values.new_output(journal.state)
    journal.record(:began(job))
    ended =
      tasks.cancel_when(() => shell.execute(call, journal.turn), () => values.keep_synced(output))
    collect_values(output, journal.run.plan.steps[index].prints, ended)
  } else {
    journal.record(:began(job))
    (shell.execute(call, journal.turn), Map())
  }

  journal.record(:ended(job, outcome, printed))
  io.print_error("unwind: {call.title}: {outcome}")
}

// A setup passes only if it printed every value that it promised.
fn collect_values(output: io.File, promised: [ValueName], outcome: Outcome) -> (Outcome, Values) {
  printed = values.read(output, promised, setup_passed: outcome is :exited(0))
  if outcome is :exited(0)
      and promised.first_where(name => not printed.has(name)) is some(missing) {
    return (:missing_value(missing), printed)
  }

  (outcome, printed)
}

fn call_for(journal: Journal, job: Job) -> shell.Call {
  plan = journal.run.plan
  line = match job {
    :setup(index) => plan.steps[index].setup
    :test => plan.test
    :undo(index) => plan.steps[index].undo
  }

  // If a setup never printed DIR, its undo mustn't remove the caller's own $DIR.
  given = journal.run.values_for(job)
  inherited = Set.of(Env.names())
  unset = plan.steps.flat_map(
    step => step.prints.filter(name => inherited.has(name) and not given.has(name))
  )

  shell.Call {
    job,
    title: reports.title(journal.run, job),
    line,
    folder: journal.header.folder,
    run_id: journal.header.id,
    values: given,
    unset,
    output: if job is :setup(_) { values.output_path(journal.state) } else { none },
  }
}
