// A plan: the steps to set up and undo, and the test that runs between the two.
import json { Json }
import time

// Linux passes no longer argument or variable to a program (MAX_ARG_STRLEN, less the final NUL).
pub const max_argument_bytes = 131_071

// dash or bash sets or clears these, so a command would get the shell's value and not the printed
// one. It's `parse` that refuses them, so that an older journal can still be read.
const shell_variables: List<Text> = [
  "BASH", "BASHOPTS", "BASHPID", "COMP_WORDBREAKS", "EPOCHREALTIME", "EPOCHSECONDS", "HISTCMD",
  "IFS", "LINENO", "OLDPWD", "OPTERR", "OPTIND", "POSIXLY_CORRECT", "PPID", "PS1", "PS2", "PS4",
  "PWD", "RANDOM", "SECONDS", "SHELLOPTS", "SHLVL", "SRANDOM", "_",
]

pub type StepName = Text where is_step_name(it), "must be letters, digits, _ and -"
pub type ValueName = Text where is_value_name(it), "must be a shell variable, and not UNWIND_*"

// This is checked up front, so that nothing is set up whose undo could never be started.
pub type ShellLine = Text
  where not it.is_blank() and not it.has(0) and it.size <= max_argument_bytes,
    "must be a command of under 128 KiB, with no NUL"

pub data Step {
  name: StepName,
  setup: ShellLine,
  undo: ShellLine,
  needs: List<StepName> = [],
  prints: List<ValueName> = [],
  timeout: time.Seconds? = none,
} where is_timeout(timeout), "the timeout must be above 0"

pub data Plan { steps: List<Step>, test: ShellLine, test_timeout: time.Seconds? = none }
  where is_timeout(test_timeout), "the test_timeout must be above 0"

pub Plan is Json

pub type PlanError =
  | malformed(reason: Text)
  | repeated_step(name: Text)
  | repeated_value(name: Text)
  | shell_variable(name: Text)
  | unknown_need(step: Text, need: Text)

pub PlanError is Shown {
  fn text(self) -> Text {
    match self {
      :malformed(reason) => "the plan is invalid: {reason}"
      :repeated_step(name) => "the plan has two steps named {name}"
      :repeated_value(name) => "the plan prints {name} twice"
      :shell_variable(name) => "the plan prints {name}, which the shell sets itself"
      :unknown_need(step, need) => "step {step} needs {need}, which isn't an earlier step"
    }
  }
}

fn is_step_name(name: Str) -> Bool {
  not name.is_empty() and name.bytes.all(c => c.is_letter() or c.is_digit() or c is '_' | '-')
}

fn is_value_name(name: Str) -> Bool {
  first = name.get(0) else return false
  not first.is_digit()
    and not name.starts_with("UNWIND_")
    and name.bytes.all(c => c.is_letter() or c.is_digit() or c == '_')
}

fn is_timeout(timeout: time.Seconds?) -> Bool {
  if timeout is some(time_limit) { time_limit > 0s } else { true }
}

// Whether each need of the first `count` steps names an earlier step, and `needs` finds it.
spec fn has_known_needs(plan: Plan, count: Int) -> Bool {
  every index in 0..min(count, plan.steps.size) {
    every need in plan.steps[index].needs {
      any other in 0..index { plan.steps[other].name == need and plan.needs(index, other) }
    }
  }
}

// Whether no two of the first `count` steps have the same name, or print the same one.
spec fn has_distinct_names(steps: [Step], count: Int) -> Bool {
  every later in 0..min(count, steps.size) {
    every index in 0..later {
      steps[index].name != steps[later].name
        and every name in steps[index].prints { not steps[later].prints.has(name) }
    }
  }
}

pub fn parse(source: [u8]) -> Plan {
  claim if succeeds { has_known_needs(result, result.steps.size) }
  claim if succeeds { has_distinct_names(result.steps, result.steps.size) }

  plan = json.decode_strict<Plan>(source) catch e { fail PlanError.malformed("{e}") }
  var earlier_steps = Set<Text>(), values = Set<Text>()
  for done, step in plan.steps {
    invariant has_known_needs(plan, done) and has_distinct_names(plan.steps, done)
    invariant every name: Text {
      earlier_steps.has(name) == any at in 0..done { plan.steps[at].name == name }
    }

    invariant every at in 0..done {
      every name in plan.steps[at].prints { values.has(name) }
    }

    for need in step.needs {
      if not earlier_steps.has(need) { fail PlanError.unknown_need(step.name, need) }
    }

    if not earlier_steps.add(step.name) { fail PlanError.repeated_step(step.name) }
    add_printed(edit values, step.prints)
  }

  plan
}

fn add_printed(edit values: Set<Text>, names: [ValueName]) {
  claim if succeeds {
    every name in names { values.has(name) and not (old values).has(name) }
  }

  claim every name in old values { values.has(name) }

  for name in names {
    if shell_variables.has(name) or name.starts_with("BASH_") {
      fail PlanError.shell_variable(name)
    }

    if not values.add(name) { fail PlanError.repeated_value(name) }
  }
}

// Whether the step at `index` lists the one at `other` in its needs.
pub fn Plan.needs(self, index: Int, other: Int) -> Bool {
  0 <= other < index < @steps.size and @steps[index].needs.has(@steps[other].name)
}

// Whether the step at `other` is the one at `index`, or one that it needs through any chain.
pub spec fn Plan.relies_on(self, index: Int, other: Int) -> Bool {
  decreases max(index - other, 0)

  other == index
    or any between in other + 1..index + 1 { @needs(between, other) and @relies_on(index, between) }
}

// For each step, whether the one at `index` relies on it.
pub fn Plan.support_of(self, index: Size) -> List<Bool> {
  claim result.size == @steps.size
  claim every other in 0..@steps.size { result[other] == @relies_on(index, other) }

  var needed = Set<Text>(), is_support = List.filled(@steps.size, false)
  for other in reverse 0..index + 1 {
    // `needed` has the needs of the steps that have been found so far.
    invariant every name: Text {
      needed.has(name) == any at in 0..@steps.size {
        is_support[at] and @steps[at].needs.any(need => need == name)
      }
    }

    if other != index and not needed.has(@steps[other].name) { continue }
    is_support[other] = true
    add_names(edit needed, @steps[other].needs)
  }

  is_support
}

fn add_names(edit set: Set<Text>, names: [StepName]) {
  claim every name: Text {
    set.has(name) == ((old set).has(name) or names.any(listed => listed == name))
  }

  for name in names { set.add(name) }
}
