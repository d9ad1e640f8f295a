// Plans and runs that several modules' tests share.
import io
import ./journals
import ./outcomes { Outcome }
import ./plans { Plan, Step, StepName }
import ./records { Header }
import ./runs { Event, Job, Run, Skips, Values }

pub fn step(name: StepName, take needs: List<StepName> = []) -> Step {
  Step { name, setup: "up {name}", undo: "down {name}", needs }
}

// app relies on db, and through it on disk. Nothing relies on mail.
pub fn plan() -> Plan {
  Plan {
    steps: [step("disk"), step("mail"), step("db", ["disk"]), step("app", ["db"])],
    test: "test",
  }
}

pub fn printing_plan() -> Plan {
  var printing = plan()
  printing.steps[0].prints = ["DIR"]
  printing.steps[2].prints = ["DB", "PORT"]
  printing
}

pub fn skipping(names: [StepName]) -> Skips { Map.of(names, name => (name, Values())) }

// The program proves that each event is allowed, but a test has to look.
pub fn apply(edit run: Run, event: Event) {
  expect run.allows(event)
  run.apply(event)
}

pub fn finish(edit run: Run, job: Job, outcome: Outcome = :exited(0)) {
  apply(edit run, :began(job))
  apply(edit run, :ended(job, outcome, Map()))
}

// A run of `plan` whose test has just ended.
pub fn tested_run(outcome: Outcome, skips: Skips = Map()) -> Run {
  var run = Run.new(plan(), skips)
  for index in 0..4 {
    if not run.is_skipped(index) { finish(edit run, :setup(index)) }
  }

  finish(edit run, :test, outcome)
  run
}

pub fn header(id: Str = "one") -> Header { Header { id, folder: "/work", plan: plan() } }

// Leaves a journal in the folder "state", whose first setup has begun.
pub fn begin_run() {
  io.make_folders("state")
  var journal = journals.create("state", header())
  journal.record(:began(:setup(0)))
}
