// Runs one command of the plan, and says how it ended.
import exec
import io
import net
import system
import tasks
import unix
import ./outcomes { Outcome }
import ./plans { ValueName }
import ./runs { Job, Values }
import ./strays { StillRunning }

// How long a command has between SIGTERM and SIGKILL.
pub const grace = 5s

pub data Call {
  job: Job,
  title: Text,
  line: Text,
  timeout: Duration,
  folder: Text,
  run_id: Text,
  values: Values,
  unset: List<ValueName>,  // The wrapper's own variables that the command mustn't inherit.
  output: Path?,
}

// The right to run commands. It's a lock that the process which tracks a command holds too. So if
// the wrapper is killed, the lock lasts until the command and all that it started are gone.
pub type Turn { file: io.File, descriptor: net.Conn }

fn turn_path(state: Path) -> Path { "{state}/command.lock" }

pub fn wait_for_turn(state: Path) -> Turn {
  claim if succeeds { io.File.lock returned _ }

  file = io.open_to_write(turn_path(state))
  file.lock(wait: grace + strays.time_to_die) catch io.Error { reason: :busy, .. } {
    fail StillRunning {}
  }

  match Exec.from_file(file.handle, 0) {
    :ok(descriptor) => Turn { file, descriptor }
    :failed(cause) => fail file.error(cause)
  }
}

// Takes the lock again if its file has been removed or replaced.
pub fn Turn.renew(edit self, state: Path) {
  is_held = io.stat(turn_path(state)) is some(named) and named.is_same_file(@file.stat())
  if not is_held { self = wait_for_turn(state) }
}

pub fn execute(call: Call, turn: Turn) -> Outcome {
  // The command is tried once, and the result is how that try ended. A test that was cut off has
  // its shell's result only if that was seen to exit.
  claim exec.run.calls.size + exec.run_streaming.calls.size == 1
  claim (any exec.run returned ended { describes(result, ended.status) })
    or (any exec.run failed e { describes(result, e.result.status) })
    or (any run_relayed returned ended { describes(result, ended.status) })
    or (call.job is :test and sees_exit returned true and any exec.run failed e {
      e.result.stop_result is some(own) and is_own_end(result, own)
    })

  var env =
    call.values.map((name, value) => exec.Variable { name: system.any_setting(name), value })
  env.push(exec.Variable { name: "UNWIND_RUN", value: call.run_id })
  env.push(exec.Variable {
    name: system.any_setting(strays.mark_name(call.run_id)),
    value: call.title,
  })

  options = exec.Start {
    // The test is in the background of a terminal, where a read would stop it.
    input: if call.job is :test and not Terminal.is_terminal(:input) { :inherit } else { :discard },
    output: if call.output is some(path) { :file(path, :append) } else { :inherit },
    error: :inherit,
    folder: system.any_path(call.folder),
    env,
    // A setup that passes may leave a server running, and an undo may restart one. What the test
    // leaves is stopped, or it would go on using the fixtures as they're taken down.
    group: if call.job is :test { :tree(0s) } else { :tree_until_exit },
    parent_death_signal: :term,
    ends_group: :after(grace),
    extra_fds: [turn.descriptor.id()],
  }

  outcome_of(match call.job {
    :setup(_) => run(call, options).status
    :test => run_test(call, options)
    :undo(_) => run_relayed(call, options).status
  })
}

fn run(call: Call, options: exec.Start, sends_pid: Bool = false) -> exec.RunResult {
  stop = exec.StopOptions { grace }
  exec.run(command(call, sends_pid), options, call.timeout, stop: stop) catch e { e.result }
}

// To exec, a test runs until all that it started is gone. But once its shell has ended it has a
// result, and a timeout or a signal that comes as its leftovers are stopped mustn't replace that.
fn run_test(call: Call, take options: exec.Start) -> exec.ExitStatus {
  :ok(reader, writer) = Exec.pipe() else return run(call, options).status
  options.extra_fds.push(writer.id())
  deadline = Clock.monotonic() + call.timeout
  (ended, was_in_time) = tasks.race(
    () => run(call, options, sends_pid: true),
    () => {
      answer = sees_exit(reader) and not tasks.is_canceled() and Clock.monotonic() < deadline
      _ = tasks.sleep(forever)  // To return now would cancel the run.
      answer
    },
  )

  if not was_in_time or ended.status is not :timed_out | :canceled { return ended.status }
  match ended.stop_result {
    some(:exited(code)) => :exited(code)
    some(:killed(signal)) => :killed(signal)
    else => ended.status
  }
}

// Reads a pid, and waits for that process to exit. Returns false if it isn't seen to.
fn sees_exit(pid_pipe: net.Conn) -> Bool {
  var line = List<u8>()
  :ok(_) = Net.read(pid_pipe, edit line, 32) else return false
  pid = line.trim().to_int() else return false
  if pid <= 0 { return false }
  :ok(process) = Machine.process(pid) else return false
  ProcessControl.wait_for_exit(pid, process.start_time else return false) is :exited
}

// An undo's output is relayed, or a closed terminal or pipe would fail it at its first write.
fn run_relayed(call: Call, options: exec.Start) -> exec.RunResult {
  exec.run_streaming(
    command(call),
    exec.Start { ..options, output: :pipe, error: :same_as_output },
    call.timeout,
    stop: exec.StopOptions { grace, read_after: 200ms },
    on_output: piece => { _ = Stderr.write(piece) },
  ) catch e {
    e.result
  }
}

// An outer shell closes the turn's descriptor, which a server would otherwise hold for good, and
// unsets variables. It may send its pid to the next descriptor. It then becomes the shell that runs
// the line.
fn command(call: Call, sends_pid: Bool = false) -> Command {
  var launcher = call.unset.map(name => "unset {name}; ").join("")
  if sends_pid { launcher.add("echo $$ >&4; ") }
  launcher.add(`exec "$@" 3>&- 4>&-`)
  exec.any_program("/bin/sh", [
    "-c",
    launcher,
    "unwind",
    "/bin/sh",
    "-euc",
    "--",
    call.line,
    call.title,
  ])
}

// By exec's documentation, these refuse a start before the program runs. Any other status may come
// from a command that has done some of its work.
spec fn is_refused_start(status: exec.ExitStatus) -> Bool {
  status is :not_runnable | :failed(:missing | :not_folder | :denied | :too_large)
}

spec fn describes(outcome: Outcome, status: exec.ExitStatus) -> Bool {
  match outcome {
    :exited(code) => status is :exited(same) and same == code
    :killed(signal) => status is :killed(same) and same == signal
    :timed_out => status is :timed_out
    :needed_terminal => status is :needs_terminal
    :interrupted => status is :canceled | :failed(:canceled)
    :missing_value(_) => false
    :not_started(_) => is_refused_start(status)
    :unknown(_) =>
      status is :failed(cause) and cause is not :canceled and not is_refused_start(status)
  }
}

spec fn is_own_end(outcome: Outcome, own: exec.StopResult) -> Bool {
  match own {
    :exited(code) => describes(outcome, :exited(code))
    :killed(signal) => describes(outcome, :killed(signal))
    else => false
  }
}

fn outcome_of(status: exec.ExitStatus) -> Outcome {
  claim describes(result, status)

  // "Never started" cancels a setup's undo, so it's never said of a command that may have run.
  claim if status is :exited(_)
      | :killed(_)
      | :timed_out
      | :needs_terminal
      | :canceled
      | :failed(:busy | :canceled | :other) {
    result is not :not_started(_)
  }

  match status {
    :exited(code) => :exited(u8(code))
    :killed(signal) => :killed(u8(signal))
    :timed_out => :timed_out
    :needs_terminal => :needed_terminal
    :canceled | :failed(:canceled) => :interrupted
    :failed(:not_folder) => :not_started("the run's working folder is gone")
    :failed(cause) if cause is :missing | :denied | :too_large => :not_started("{cause}")
    :failed(cause) => :unknown("{cause}")  // The shell may have run, so its undo stays owed.
    :not_runnable => :not_started("/bin/sh isn't a program")
    :too_large => panic("no output is kept in memory")
  }
}
