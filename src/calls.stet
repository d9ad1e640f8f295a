// Works out how a command is to be run: its line, timeout, folder and variables.
import ./journals { Journal }
import ./plans { Plan, ValueName }
import ./reports
import ./runs { Job, Values }
import ./shell
import ./values

// Whether the call has its job's own line, timeout and values, and its run's folder and id.
spec fn is_call_of(journal: Journal, call: shell.Call) -> Bool {
  opaque

  plan = journal.run.plan
  is_planned = match call.job {
    :setup(index) => plan.steps.get(index) is some(step)
      and call.line == step.setup
      and call.timeout == (step.timeout else forever)
    :test => call.line == plan.test and call.timeout == (plan.test_timeout else forever)
    :undo(index) => plan.steps.get(index) is some(step)
      and call.line == step.undo
      and call.timeout == (step.timeout else forever)
  }

  is_planned
    and journal.run.are_values_for(call.job, call.values)
    and call.folder == journal.header.folder
    and call.run_id == journal.header.id
}

pub fn call_for(journal: Journal, job: Job, arguments: [Text]) -> shell.Call {
  // No call is made for the setup or the undo of a step that the journal's header skips.
  proved require if job is :setup(index) | :undo(index) {
    journal.run.plan.steps.get(index) is some(step) and not journal.header.skipped().has(step.name)
  }

  claim result.job == job and result.arguments == arguments
  claim is_call_of(journal, result)
  claim last Journal.is_stranded returned found and result.is_stranded == found

  plan = journal.run.plan
  (line, timeout) = match job {
    :setup(index) => (plan.steps[index].setup, plan.steps[index].timeout)
    :test => (plan.test, plan.test_timeout)
    :undo(index) => (plan.steps[index].undo, plan.steps[index].timeout)
  }

  given = journal.run.values_for(job)
  shell.Call {
    job,
    title: reports.title(journal.run, job),
    line,
    arguments,
    timeout: timeout else forever,
    folder: journal.header.folder,
    is_stranded: journal.is_stranded(),
    run_id: journal.header.id,
    values: given,
    unset: names_to_unset(plan, given),
    output: if job is :setup(_) { values.output_path(journal.home.name) } else { none },
  }
}

// The caller's variables that a command mustn't inherit: those that a step prints, and that this
// command isn't given. If a setup never printed DIR, its undo mustn't remove the caller's own $DIR.
fn names_to_unset(plan: Plan, given: Values) -> List<ValueName> {
  caller_names = Set.of(Env.names())
  plan.steps.flat_map(
    step => step.prints.filter(
      name => caller_names.has(name) and not given.has(name) and not may_inherit(name)
    )
  )
}

// Without the caller's PATH, the shell would use a default of its own.
fn may_inherit(name: ValueName) -> Bool { name == "PATH" }
