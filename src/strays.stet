// Finds what's left of a setup that failed, or of a command whose tracker was killed, as by
// `kill -9 $(pidof unwind)`. Each command has a mark in its environment, which its descendants
// inherit and /proc shows.
import io
import tasks
import unix

pub data StillRunning {}

pub StillRunning is Shown {
  fn text(self) -> Text { "a command of an earlier run is still running" }
}

// How long a process may take to go after SIGKILL, as one that's stuck in a disk call can.
pub const time_to_die = 30s

// How long a search waits for one process to get through an exec.
const time_to_exec = 1s

// The start time tells a process from a later one with the same pid.
data Stray { pid: Int, start_time: Int } where pid > 1

// The run's id is in the variable's name, so that a run inside another keeps both marks.
pub fn mark_name(run_id: Str) -> Text { "UNWIND_JOB_{run_id}" }

// Returns once no process has the mark of the job with this title.
pub fn stop(run_id: Str, title: Str, grace: Duration) {
  claim if succeeds { last find returned found and found.is_empty() }

  mark = "{mark_name(run_id)}={title}"
  signal_and_wait(find(mark), :term, grace)

  // A process may start another between a search and its kill.
  deadline = Clock.monotonic() + time_to_die
  loop {
    left = find(mark)
    if left.is_empty() and is_still_clear(mark) { return }
    if Clock.monotonic() > deadline { fail StillRunning {} }
    signal_and_wait(left, :kill, 1s)
  }
}

// One search can miss a process that starts another and exits, as a daemon does.
fn is_still_clear(mark: Str) -> Bool {
  _ = tasks.sleep(50ms)
  find(mark).is_empty()
}

// The results don't matter, since the next search finds any process that's still there.
fn signal_and_wait(strays: [Stray], signal: unix.SignalKind, time_limit: Duration) {
  for stray in strays {
    _ = ProcessControl.signal_exact(stray.pid, stray.start_time, signal)
  }

  tasks.limit_waits(time_limit, () => {
    for stray in strays {
      _ = ProcessControl.wait_for_exit(stray.pid, stray.start_time)
    }
  })
}

fn find(mark: Str) -> List<Stray> {
  io.list_names("/proc").filter_map(name => {
    pid = try name.to_int()
    if pid <= 1 or pid == Process.pid() { return none }

    // These fail for a process that has just exited, or that's another user's.
    :ok(process) = Machine.process(pid) else return none
    variables = variables_of(pid) catch _ { return none }
    if not variables.split(0).any(variable => variable == mark.bytes) { return none }
    Stray { pid, start_time: try process.start_time }
  })
}

// A process shows no variables while it's in the middle of an exec.
fn variables_of(pid: Int) -> List<u8> {
  deadline = Clock.monotonic() + time_to_exec
  loop {
    variables = io.read("/proc/{pid}/environ")
    if not variables.is_empty() or has_no_variables(pid) or Clock.monotonic() > deadline {
      return variables
    }

    _ = tasks.sleep(1ms)
  }
}

// That's so of a process with no memory, such as a kernel thread, and of one whose code has been
// loaded with an empty environment.
fn has_no_variables(pid: Int) -> Bool {
  stat = io.read("/proc/{pid}/stat")
  (_, some(after_name)) = stat.cut_last(')') else return false

  // These are vsize, startcode, env_start and env_end, which proc(5) counts from the pid.
  fields = after_name.words().list()
  (memory_size, code_start) = (fields.get(23 - 3), fields.get(26 - 3))
  memory_size == "0".bytes or (code_start != "0".bytes and fields.get(50 - 3) == fields.get(51 - 3))
}
