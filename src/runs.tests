import ./samples { finish, skipping, tested_run }

fn Run.due(self) -> Text {
  var names = List<Text>()
  for index, step in @plan.steps {
    if @allows(:began(:undo(index))) { names.push(step.name) }
  }

  names.join(" ")
}

test "a setup that fails is undone, unless it never started" (outcome: Outcome) {
  var run = Run.new(samples.plan())
  expect run.is_clean() and not run.allows(:began(:setup(1)))
  finish(edit run, :setup(0))
  finish(edit run, :setup(1), outcome)
  expect run.due() == if outcome is :not_started(_) { "disk" } else { "disk mail" }
  expect run.allows(:began(:setup(2))) == (outcome is :exited(0))
  expect not run.allows(:began(:test))
}

test "nothing is undone while a command may be running" {
  var run = Run.new(samples.plan())
  samples.apply(edit run, :began(:setup(0)))
  expect run.is_owed(0) and run.due() == ""
}

test "a failed undo holds back a chain of needs until it succeeds" {
  var run = tested_run(:exited(3))
  finish(edit run, :undo(3), :exited(1))
  expect run.due() == "mail app"
  finish(edit run, :undo(1))
  finish(edit run, :undo(3))
  expect run.due() == "db"
  finish(edit run, :undo(2))
  finish(edit run, :undo(0))
  expect run.due() == "" and run.is_clean() and run.test == :exited(3)
}

test "a finished run allows nothing more" (event: Event) {
  var run = tested_run(:exited(0))
  for index in reverse 0..4 { finish(edit run, :undo(index)) }
  expect not run.allows(event)
}

test "a skipped step is never set up, undone or waived" {
  var run = Run.new(samples.plan(), skipping(["disk", "db"]))
  jobs: List<Job> = [:setup(1), :setup(3), :test, :undo(3), :undo(1)]
  for job in jobs {
    finish(edit run, job)
    for index in [0, 2] {
      expect not run.allows(:began(:setup(index))) and not run.allows(:began(:undo(index)))
      expect not run.allows(:waived(index))
    }
  }

  expect run.is_clean()
}

test "a failed undo holds back what it relies on through a skipped step, and no more" {
  var run = tested_run(:exited(0), skipping(["db"]))
  finish(edit run, :undo(3), :exited(1))
  expect run.due() == "mail app" and not run.allows(:waived(0))
  finish(edit run, :undo(3))
  expect run.due() == "disk mail"
}
