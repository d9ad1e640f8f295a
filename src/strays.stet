// Finds what's left of a setup that failed, or of a command whose tracker was killed, as by
// `kill -9 $(pidof unwind)`. Each command has a mark in its environment, which its descendants
// inherit and /proc shows.
import io
import tasks
import unix

pub data StillRunning {}

pub StillRunning is Shown {
  fn text(self) -> Text { "a command of an earlier run is still running" }
}

// How long a process may take to go after SIGKILL, as one that's stuck in a disk call can.
pub const time_to_die = 30s

// The start time tells a process from a later one with the same pid.
data Stray { pid: Int, start_time: Int } where pid > 1

// The run's id is in the variable's name, so that a run inside another keeps both marks.
pub fn mark_name(run_id: Str) -> Text { "UNWIND_JOB_{run_id}" }

// Returns once no process has the mark of the job with this title.
pub fn stop(run_id: Str, title: Str, grace: Duration) {
  claim if succeeds { last find returned found and found.is_empty() }

  mark = "{mark_name(run_id)}={title}"
  signal_and_wait(find(mark), :term, grace)

  // A process may start another between a search and its kill.
  deadline = Clock.monotonic() + time_to_die
  loop {
    left = find(mark)
    if left.is_empty() and is_still_clear(mark) { return }
    if Clock.monotonic() > deadline { fail StillRunning {} }
    signal_and_wait(left, :kill, 1s)
  }
}

// A process shows no variables while it's in the middle of an exec, so one search can miss it.
fn is_still_clear(mark: Str) -> Bool {
  _ = tasks.sleep(50ms)
  find(mark).is_empty()
}

// The results don't matter, since the next search finds any process that's still there.
fn signal_and_wait(strays: [Stray], signal: unix.SignalKind, time_limit: Duration) {
  for stray in strays {
    _ = ProcessControl.signal_exact(stray.pid, stray.start_time, signal)
  }

  tasks.limit_waits(time_limit, () => {
    for stray in strays {
      _ = ProcessControl.wait_for_exit(stray.pid, stray.start_time)
    }
  })
}

fn find(mark: Str) -> List<Stray> {
  io.list_names("/proc").filter_map(name => {
    pid = try name.to_int()
    if pid <= 1 or pid == Process.pid() { return none }

    // These fail for a process that has just exited, or that's another user's.
    :ok(process) = Machine.process(pid) else return none
    variables = io.read("/proc/{name}/environ") catch _ { return none }
    if not variables.split(0).any(variable => variable == mark.bytes) { return none }
    Stray { pid, start_time: try process.start_time }
  })
}
