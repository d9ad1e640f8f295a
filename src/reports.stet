// What the user is told about a run: the test's result, and apart from it the cleanup's.
import ./runs { Job, Run }

pub const no_result_code: u8 = 121
pub const cleanup_owed_code: u8 = 122
pub const kept_code: u8 = 123
pub const timed_out_code: u8 = 124  // This and the next are the codes that timeout(1) uses.
pub const trouble_code: u8 = 125

pub fn cleanup_exit_code(run: Run) -> u8 {
  claim (result == 0) == (not run.is_kept() and every step in run.steps { step.stage is not :owed })
  claim (result == 123) == run.is_kept()

  if run.is_kept() { kept_code } else if run.is_clean() { 0 } else { cleanup_owed_code }
}

pub fn exit_code(run: Run) -> u8 {
  // A failed test's own code comes through, whatever became of the cleanup.
  claim if run.test is some(:exited(code)) and code != 0 { result == code }

  // Success is reported just when the test passed and nothing is left behind.
  claim (result == 0)
    == (run.test == :exited(0)
      and not run.is_kept()
      and every step in run.steps { step.stage is not :owed })

  match run.test else return no_result_code {
    :exited(0) => cleanup_exit_code(run)
    :exited(code) => code
    :killed(signal) => 128 + signal
    :timed_out => timed_out_code
    :needed_terminal | :interrupted | :missing_value(_) | :not_started(_) | :unknown(_) =>
      no_result_code
  }
}

// For an invocation that was to add a try to a kept run. If it couldn't, the result that the run
// has is an earlier invocation's.
pub fn try_exit_code(run: Run, earlier_tries: Size) -> u8 {
  claim (result == 0) == (run.tries != earlier_tries and run.test == :exited(0))

  if run.tries == earlier_tries { return no_result_code }
  if run.test == :exited(0) { 0 } else { exit_code(run) }
}

pub fn title(run: Run, job: Job) -> Text {
  match job {
    :setup(index) => "setup {run.plan.steps[index].name}"
    :test => "test"
    :undo(index) => "undo {run.plan.steps[index].name}"
  }
}

// Returns none if the step has lost no value.
pub fn loss_warning(run: Run, index: Size) -> Text? {
  (step, loss) = (run.plan.steps[index].name, try run.steps[index].loss)
  cause = match loss.cause {
    :contradicted => "{loss.name} was printed with different values by setup {step}, so it's lost"
    :wiped =>
      "{loss.name} was lost from the output of setup {step}, as happens with `> /dev/stdout`"
  }

  "{cause}. Its undo won't be run. Clean up by hand, and then waive {step}."
}

// Steps are listed in the order of their undos, and only if their setups may have begun or they're
// skipped.
pub fn summary(run: Run) -> Text {
  var lines: List<Text> = ["test: {test_state(run)}"]
  if run.tries > 1 { lines.push("tries: {run.tries} ({run.failed_tries} failed)") }
  lines.push("cleanup: {cleanup_state(run)}")
  for index, step in reverse run.plan.steps {
    if step_state(run, index) is some(state) { lines.push("  {step.name}: {state}") }
  }

  lines.join("\n")
}

// Lines for a shell to `eval`, with the values of each step whose undo is owed. A skipped step's
// are among them until the run's cleanup is complete.
pub fn exports(run: Run) -> Text {
  if run.is_clean() and not run.is_kept() { return "" }
  var lines = ""
  for index, step in run.plan.steps {
    if not run.is_owed(index) and not run.is_skipped(index) { continue }
    for name in step.prints {
      value = run.steps[index].values.get(name) else continue
      lines.add("export {name}='{value.replace("'", `'\''`)}'\n")
    }
  }

  lines
}

fn test_state(run: Run) -> Text {
  if run.test is some(outcome) { return "{outcome}" }
  if run.running == :test { return "running" }
  for index, step in run.steps {
    if step.setup is some(outcome) and outcome is not :exited(0) {
      return "not run ({title(run, :setup(index))}: {outcome})"
    }
  }

  "not run"
}

fn cleanup_state(run: Run) -> Str {
  if run.is_kept() { "kept" } else if run.is_clean() { "complete" } else { "incomplete" }
}

fn step_state(run: Run, index: Size) -> Text? {
  match run.steps[index].stage {
    :untouched => none
    :undone => "undone"
    :waived => "waived"
    :skipped => "skipped"
    :owed if run.is_kept() => "kept"
    :owed if run.running == :undo(index) => "being undone"
    :owed if run.held_back_by(index) is some(later) => "held back by {run.plan.steps[later].name}"
    :owed if run.steps[index].loss is some(loss) => "owed ({loss.name} was lost)"
    :owed if run.steps[index].undo is some(outcome) => "owed (undo: {outcome})"
    :owed => "owed"
  }
}
