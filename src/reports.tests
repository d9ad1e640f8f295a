import ./samples { finish, skipping, tested_run }

test "a failed test and a failed undo are both reported" {
  var run = tested_run(:exited(3))
  finish(edit run, :undo(3), :exited(1))
  finish(edit run, :undo(1))
  expect exit_code(run) == 3 and cleanup_exit_code(run) == 122
  expect summary(run) == """
    test: failed with exit code 3
    cleanup: incomplete
      app: owed (undo: failed with exit code 1)
      db: held back by app
      mail: undone
      disk: held back by db
    """
}

test "a test that wasn't run is put down to the setup that failed" {
  var run = Run.new(samples.plan())
  finish(edit run, :setup(0), :timed_out)
  finish(edit run, :undo(0))
  expect exit_code(run) == 121
  expect summary(run) == "test: not run (setup disk: timed out)\ncleanup: complete\n  disk: undone"
}

test "cleanup decides the exit code only if the test passed" {
  expect exit_code(tested_run(:exited(0))) == 122
  expect exit_code(tested_run(:killed(9))) == 137
  expect exit_code(tested_run(:timed_out)) == 124
  expect exit_code(tested_run(:unknown("lost"))) == 121
}

test "a skipped step is reported in its place, even if the run never came to it" {
  expect summary(Run.new(samples.plan(), skipping(["db"])))
    == "test: not run\ncleanup: complete\n  db: skipped"
  expect summary(tested_run(:exited(0), skipping(["db"]))) == """
    test: passed
    cleanup: incomplete
      app: owed
      db: skipped
      mail: owed
      disk: held back by app
    """
}
