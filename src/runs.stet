// The rules of a run: what may happen next, and what's owed. A run changes only by events, so
// replaying a journal gives the state that its writer had. Steps go by their index in the plan.
import ./outcomes { Outcome }
import ./plans { Plan, StepName, ValueName }

pub type Job = setup(Size) | test | undo(Size)
pub type Values = Map<ValueName, Text>

// The steps that a run leaves out, each with the values that stand in for those it would print.
pub type Skips = Map<StepName, Values>

// A value that a setup may have printed, and that its undo can't be given.
pub data Loss { name: ValueName, cause: LossCause }

pub type LossCause =
  | wiped         // It's missing, and the setup's output was written over or removed.
  | contradicted  // It was printed with different values.

// `began` is an intention. It's recorded before the command starts, which it may never do.
// `lost` comes before its setup's `ended`, so that no crash can leave that setup ended without it.
pub type Event =
  | began(Job)
  | lost(Size, Loss)
  | ended(Job, Outcome, Values)
  | waived(Size)
  | kept(boot: Text)
  | released

pub type Stage = untouched | owed | undone | waived | skipped

// A kept run's fixtures stand between invocations. Once it's released, it's never kept again.
pub type Keeping = not_yet | kept(boot: Text) | released

// `undo` is the outcome of the latest attempt.
pub data Progress {
  stage: Stage = :untouched,
  setup: Outcome? = none,
  undo: Outcome? = none,
  values: Values = Map(),
  loss: Loss? = none,
}

pub type Run {
  pub readonly plan: Plan,
  pub readonly steps: List<Progress>,
  pub readonly test: Outcome? = none,  // The latest try's outcome.
  pub readonly tries: Size = 0,
  pub readonly failed_tries: Size = 0,
  pub readonly running: Job? = none,
  pub readonly keeping: Keeping = :not_yet,
  passed_setups: Size = 0,  // A skipped step counts once all those before it do.
  is_unwinding: Bool = false,
}
  claim @steps.size == @plan.steps.size

  // Nothing is taken down from under a step that still stands. It keeps all that it relies on,
  // through any chain of needs, even one with skipped steps in it.
  claim every later in 0..@steps.size {
    every index in 0..later {
      if @steps[later].stage is :owed and @plan.relies_on(later, index) {
        @steps[index].stage is :owed | :skipped
      }
    }
  }

  // Setups go in order, and stop for good when unwinding begins.
  claim every index in 0..@steps.size {
    if index > @passed_setups { @steps[index].stage is :untouched | :skipped }
  }
  claim every index in 0..@steps.size {
    if index < @passed_setups and not @is_unwinding { is_ready(@steps[index]) }
  }
  claim if @test is not none { @tries > 0 and @passed_setups == @steps.size }
  claim if @running is some(:test) {
    not @is_unwinding and @passed_setups == @steps.size and @tries > 0 and @test is none
  }
  claim if @running is some(:setup(index)) {
    index == @passed_setups and index < @steps.size and @steps[index].stage is :owed
  }
  claim if @running is some(:undo(index)) { @is_unwinding and is_due(@plan, @steps, index) }

  // All of a kept run's fixtures stand.
  claim if @keeping is :kept(_) { @passed_setups == @steps.size and not @is_unwinding }

  // An undo can pass without its value and leave the fixture, so it's never run or counted as done.
  claim every index in 0..@steps.size {
    if @steps[index].loss is not none {
      @running != :undo(index) and @steps[index].stage is not :undone
    }
  }

// A step's undo is due if it's owed, and no step that relies on it is.
spec fn is_due(plan: Plan, steps: [Progress], index: Size) -> Bool {
  index < steps.size and steps[index].stage is :owed and every later in index + 1..steps.size {
    not (steps[later].stage is :owed and plan.relies_on(later, index))
  }
}

spec fn is_ready(step: Progress) -> Bool {
  step.stage is :skipped or (step.stage is :owed and step.setup == :exited(0))
}

spec fn are_standing(steps: [Progress], count: Int) -> Bool {
  count <= steps.size and every index in 0..count { is_ready(steps[index]) }
}

// Whether just these steps are skipped, and each has the values that were given for it.
pub spec fn Run.has_skips(self, skips: Skips) -> Bool {
  opaque

  every index in 0..@steps.size {
    if skips.get(@plan.steps[index].name) is some(values) {
      @steps[index].stage is :skipped and @steps[index].values == values
    } else {
      @steps[index].stage is not :skipped
    }
  }
}

pub fn Run.new(take plan: Plan, skips: Skips = Map()) -> Run {
  claim result.has_skips(skips)
  claim every step in result.steps { step.stage is :untouched | :skipped }

  var steps = List.filled(plan.steps.size, Progress {})
  for index, step in plan.steps {
    if skips.get(step.name) is some(values) { steps[index] = Progress { stage: :skipped, values } }
  }

  Run { passed_setups: next_setup(steps, 0), steps, plan }
}

// The first step from `start` on that isn't skipped, or the end of the plan.
fn next_setup(steps: [Progress], start: Size) -> Size {
  var index = start
  while index < steps.size and steps[index].stage is :skipped { index += 1 }
  index
}

pub fn Run.is_skipped(self, index: Size) -> Bool {
  index < @steps.size and @steps[index].stage is :skipped
}

pub fn Run.is_owed(self, index: Size) -> Bool {
  index < @steps.size and @steps[index].stage is :owed
}

pub spec fn keeps_debts(before: Run, after: Run) -> Bool {
  every step in 0..before.steps.size {
    if before.is_owed(step) { after.is_owed(step) }
  }
}

pub fn Run.is_clean(self) -> Bool {
  claim result == every index in 0..@steps.size { not @is_owed(index) }

  @steps.all(step => step.stage is not :owed)
}

pub fn Run.is_kept(self) -> Bool { @keeping is :kept(_) }

pub fn Run.is_unfinished(self) -> Bool { @running is not none or @is_kept() or not @is_clean() }

// Whether every setup has passed or is skipped, and nothing has begun to take them down.
fn Run.is_standing(self) -> Bool {
  not @is_unwinding and @passed_setups == @steps.size and @keeping is not :released
}

// Returns a step that has to be undone before this one can be.
pub fn Run.held_back_by(self, index: Size) -> Size? {
  proved require index < @steps.size
  claim if result is some(later) {
    index < later and @is_owed(later) and @plan.relies_on(later, index)
  } else {
    every later in index + 1..@steps.size {
      not (@is_owed(later) and @plan.relies_on(later, index))
    }
  }

  // A skipped step is never owed, so the steps that need it hold back what it needs. `through` has
  // the skipped steps that lead to this one, and `is_reached` marks those and this one.
  var through = Set<Text>()
  spec var is_reached = List.filled(@steps.size, false)
  spec is_reached[index] = true
  for later in index + 1..@steps.size {
    invariant is_reached.size == @steps.size and is_reached[index]
    invariant every name: Text {
      through.has(name)
        == any at in index + 1..later { is_reached[at] and @plan.steps[at].name == name }
    }

    invariant every at in 0..@steps.size {
      if is_reached[at] { index <= at < later and @plan.relies_on(at, index) }
    }

    invariant @is_closed(is_reached, later)

    if @steps[later].stage is not :owed | :skipped { continue }
    relies = @plan.needs(later, index)
      or (not through.is_empty() and @plan.steps[later].needs.any(need => through.has(need)))
    if not relies { continue }
    prove every at in 0..later {
      if @plan.needs(later, at) and @plan.relies_on(at, index) { @plan.relies_on(later, index) }
    } by {
      relies_through(@plan, later, at, index)
    }

    if @is_owed(later) { return later }
    through.add(@plan.steps[later].name)
    spec is_reached[later] = true
  }

  prove every later in index + 1..@steps.size {
    not (@is_owed(later) and @plan.relies_on(later, index))
  } by {
    none_relies_on(self, is_reached, later, index)
  }

  none
}

// Whether, of the first `count` steps, none that needs a reached step is owed, and each skipped one
// that does is reached too.
spec fn Run.is_closed(self, is_reached: [Bool], count: Int) -> Bool {
  is_reached.size == @steps.size and every later in 0..min(count, @steps.size) {
    every index in 0..later {
      if is_reached[index] and @plan.needs(later, index) {
        not @is_owed(later) and if @is_skipped(later) { is_reached[later] }
      }
    }
  }
}

proof fn none_relies_on(run: Run, is_reached: [Bool], later: Int, index: Int) {
  require 0 <= index < later < run.steps.size
  require run.is_closed(is_reached, run.steps.size) and is_reached[index]
  claim not (run.is_owed(later) and run.plan.relies_on(later, index))
  decreases later - index

  prove every between in index + 1..later {
    if is_reached[between] {
      not (run.is_owed(later) and run.plan.relies_on(later, between))
    }
  } by {
    none_relies_on(run, is_reached, later, between)
  }
}

proof fn relies_through(plan: Plan, later: Int, need: Int, index: Int) {
  claim if plan.needs(later, need) and plan.relies_on(need, index) { plan.relies_on(later, index) }
  decreases max(need - index, 0)

  prove every between in index + 1..need + 1 {
    if plan.needs(later, need) and plan.relies_on(need, between) { plan.relies_on(later, between) }
  } by {
    relies_through(plan, later, need, between)
  }
}

// A step gets no value from one that it doesn't rely on, since nothing would keep that one
// standing.
pub spec fn Run.may_see(self, job: Job, step: Int) -> Bool {
  match job {
    :setup(index) | :undo(index) => @plan.relies_on(index, step)
    :test => true
  }
}

// Whether `given` has each name that's printed by a step which the job may see, and no other, and
// has the value that such a step printed for it.
pub spec fn Run.are_values_for(self, job: Job, given: Values) -> Bool {
  opaque

  (every step in 0..@steps.size {
    if @may_see(job, step) {
      every name, _ in @steps[step].values { given.has(name) }
    }
  })
    and every name, value in given {
      any step in 0..@steps.size {
        @may_see(job, step) and @steps[step].values.get(name) == value
      }
    }
}

pub fn Run.values_for(self, job: Job) -> Values {
  claim @are_values_for(job, result)

  is_visible = match job {
    :setup(index) | :undo(index) => @plan.support_of(index)
    :test => List.filled(@steps.size, true)
  }

  var values: Values = Map()
  for index, step in @steps {
    if not is_visible[index] { continue }
    for name, value in step.values { values[name] = value }
  }

  values
}

pub fn Run.allows(self, event: Event) -> Bool {
  claim if event is :began(:undo(index)) {
    result
      == (@running is none
        and not @is_kept()
        and is_due(@plan, @steps, index)
        and @steps[index].loss is none)
  }

  claim if event is :waived(index) {
    result == (@running is none and not @is_kept() and is_due(@plan, @steps, index))
  }

  claim if event is :ended(job, _, _) { result == (@running == job) }

  claim if result and event is :began(:setup(index) | :undo(index)) | :waived(index) {
    not @is_skipped(index)
  }

  // A setup or the test starts only while each step before it is skipped, or has passed and stands.
  claim if result and event is :began(:setup(index)) { are_standing(@steps, index) }
  claim if result and event is :began(:test) | :kept(_) {
    are_standing(@steps, @steps.size) and @keeping is not :released
  }

  // The test is run again only while the run is kept, and can then be run as often as one likes.
  claim if result and event is :began(:test) and @test is not none { @is_kept() }
  claim if event is :began(:test) and @is_kept() { result == (@running is none) }

  if event is :lost(index, _) { return @running == :setup(index) }
  if event is :released { return @is_kept() }
  if @running is some(running) { return event is :ended(job, _, _) and job == running }
  match event {
    :began(:setup(index)) => not @is_unwinding
      and index == @passed_setups
      and index < @steps.size
      and @steps[index].stage is :untouched
    :began(:test) => @is_standing() and (@tries == 0 or @is_kept())
    :kept(_) => @is_standing() and not @is_kept()
    :began(:undo(index)) => @may_settle(index) and @steps[index].loss is none
    :waived(index) => @may_settle(index)
    :lost(_, _) | :ended(_, _, _) | :released => false
  }
}

fn Run.may_settle(self, index: Size) -> Bool {
  not @is_kept() and @is_owed(index) and @held_back_by(index) is none
}

// The only events that end a step's debt.
spec fn settles(event: Event, index: Int) -> Bool {
  match event {
    :ended(:undo(step), :exited(0), _) | :ended(:setup(step), :not_started(_), _) => step == index
    :waived(step) => step == index
    else => false
  }
}

pub fn Run.apply(edit self, event: Event) {
  proved require @allows(event)
  claim @plan == old @plan
  claim match event {
    :began(job) => @running == job
    :lost(_, _) | :released => @running == old @running
    :ended(_, _, _) | :waived(_) | :kept(_) => @running is none
  }

  // Only a release ends the keeping, and that's for good.
  claim match event {
    :kept(boot) => @keeping == :kept(boot)
    :released => @keeping is :released
    else => @keeping == old @keeping
  }

  claim if old @keeping is :released { @keeping is :released }

  // An undo is owed from the moment that its setup may begin, until it's settled, and at no other
  // time.
  claim every index in 0..@steps.size {
    @is_owed(index)
      == (event == :began(:setup(index))
        or ((old self).is_owed(index) and not settles(event, index)))
  }

  // The steps that are skipped stay so, with their values, and no other becomes so.
  claim every skips: Skips {
    if (old self).has_skips(skips) { @has_skips(skips) }
  }

  // An undo that succeeds is finished, and stays finished.
  claim if event is :ended(:undo(index), :exited(0), _) { @steps[index].stage is :undone }
  claim every index in 0..@steps.size {
    if (old @steps)[index].stage is :undone { @steps[index].stage is :undone }
  }

  // A step's values are those that its setup ended with.
  claim every index in 0..@steps.size {
    if event is :ended(:setup(step), _, printed) and step == index {
      @steps[index].values == printed
    } else {
      @steps[index].values == (old @steps)[index].values
    }
  }

  // A loss is never forgotten, and once its setup has ended, only a waiver settles that step.
  claim every index in 0..@steps.size {
    if event is :lost(step, loss) and step == index {
      @steps[index].loss == loss
    } else {
      @steps[index].loss == (old @steps)[index].loss
    }
  }

  claim every index in 0..@steps.size {
    if (old self).is_owed(index) and @steps[index].loss is not none and not @is_owed(index) {
      event == :waived(index) or old @running == :setup(index)
    }
  }

  // The test's result stays, and nothing changes it but another try of a kept run.
  claim match event {
    :began(:test) => @test is none
    :ended(:test, outcome, _) => @test == outcome
    else => @test == old @test
  }

  claim if old @test is not none {
    @test == old @test or (event is :began(:test) and @is_kept())
  }

  // Each try is counted, and so is each that fails. Nothing takes one off either count.
  claim @tries == old @tries + if event is :began(:test) { 1 } else { 0 }
  claim @failed_tries
    == old @failed_tries + match event {
      :ended(:test, :exited(0), _) => 0
      :ended(:test, :exited(_) | :killed(_) | :timed_out, _) => 1
      else => 0
    }

  match event {
    :began(job) => {
      @running = job
      match job {
        :setup(index) => @steps[index].stage = :owed
        :test => {
          @test = none
          @tries += 1
        }
        :undo(_) => @is_unwinding = true
      }
    }
    :lost(index, loss) => @steps[index].loss = loss
    :ended(:setup(index), outcome, values) => {
      @running = none
      @steps[index].setup = outcome
      @steps[index].values = values
      if outcome is :not_started(_) { @steps[index].stage = :untouched }
      if outcome is :exited(0) {
        @passed_setups = next_setup(@steps, index + 1)
      } else {
        @is_unwinding = true
      }
    }
    :ended(:test, outcome, _) => {
      @running = none
      @test = outcome
      if outcome.is_failure() { @failed_tries += 1 }
    }
    :ended(:undo(index), outcome, _) => {
      @running = none
      @steps[index].undo = outcome
      if outcome is :exited(0) { @steps[index].stage = :undone }
    }
    :waived(index) => {
      @steps[index].stage = :waived
      @is_unwinding = true
    }
    :kept(boot) => @keeping = :kept(boot)
    :released => @keeping = :released
  }
}
