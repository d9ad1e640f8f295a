// Works out what --skip and --set ask for, and refuses what doesn't fit the plan.
import ./plans { Plan, Step, StepName }
import ./runs { Skips, Values }

pub type SkipError =
  | unknown_step(name: Text)
  | missing_value(step: Text, name: Text)
  | unwanted_value(name: Text)
  | no_equals(word: Text)
  | unusable_value(name: Text)

pub SkipError is Shown {
  fn text(self) -> Text {
    match self {
      :unknown_step(name) => "--skip {name}: the plan has no such step"
      :missing_value(step, name) => "--skip {step}: it prints {name}, so add --set {name}=VALUE"
      :unwanted_value(name) => "--set {name}: no skipped step prints that name"
      :no_equals(word) => "--set {word}: expected NAME=VALUE"
      :unusable_value(name) => "--set {name}: the value can't be empty or have a newline"
    }
  }
}

spec fn fills_step(plan: Plan, name: StepName, values: Values) -> Bool {
  any step in plan.steps {
    step.name == name and every printed in step.prints { values.has(printed) }
  }
}

// `names` has the argument of each --skip, and `assignments` that of each --set.
pub fn parse(plan: Plan, names: [Text], assignments: [Text]) -> Skips {
  // Just the steps that were named are skipped, and each has a value for all that it prints.
  claim if succeeds {
    every name: StepName { result.has(name) == names.any(named => named == name) }
  }

  claim if succeeds {
    every name, values in result { fills_step(plan, name, values) }
  }

  steps = Map.of(plan.steps, step => (step.name, step))
  given = read_assignments(assignments)
  var skips: Skips = Map(), printed = Set<Text>()
  for done, name in names {
    invariant every skipped: StepName {
      skips.has(skipped) == names[..done].any(named => named == skipped)
    }

    step = steps.get(name) else fail SkipError.unknown_step(name)
    skips[step.name] = values_of(step, given)
    for value in step.prints { printed.add(value) }
  }

  for name, _ in given {
    if not printed.has(name) { fail SkipError.unwanted_value(name) }
  }

  skips
}

fn read_assignments(assignments: [Text]) -> Map<Text, Text> {
  var given = Map<Text, Text>()
  for word in assignments {
    (name, some(value)) = word.cut('=') else fail SkipError.no_equals(word)
    if value.is_empty() or value.has('\n') { fail SkipError.unusable_value(name) }
    given[name] = value
  }

  given
}

fn values_of(step: Step, given: Map<Text, Text>) -> Values {
  claim if succeeds {
    every name in step.prints { result.has(name) }
  }

  var values: Values = Map()
  for name in step.prints {
    values[name] = given.get(name) else fail SkipError.missing_value(step.name, name)
  }

  values
}
