// Runs one command of the plan, and says how it ended.
import exec
import io
import net
import system
import tasks
import unix
import ./outcomes { Outcome }
import ./plans { ValueName }
import ./runs { Job, Values }
import ./strays { StillRunning }

// How long a command has between SIGTERM and SIGKILL.
pub const grace = 5s

const terminal_stops = [21, 22]  // SIGTTIN and SIGTTOU

pub data Call {
  job: Job,
  title: Text,
  line: Text,
  arguments: List<Text>,  // The line's $1, $2 and so on.
  timeout: Duration,
  folder: Text,
  is_stranded: Bool,  // The run has moved away from that path, so the command mustn't start.
  run_id: Text,
  values: Values,
  unset: List<ValueName>,  // The wrapper's own variables that the command mustn't inherit.
  output: Path?,
}

// The right to run commands. It's a lock that the process which tracks a command holds too. So if
// the wrapper is killed, the lock lasts until the command and all that it started are gone.
pub type Turn { file: io.File, descriptor: net.Conn }

fn turn_path(state: Path) -> Path { "{state}/command.lock" }

pub fn wait_for_turn(state: Path) -> Turn {
  claim if succeeds { io.File.lock returned _ }

  turn = open_turn(state)
  turn.file.lock(wait: grace + strays.time_to_die) catch io.Error { reason: :busy, .. } {
    fail StillRunning {}
  }

  turn
}

// Doesn't take the lock, so no command may be run with the result.
pub fn open_turn(state: Path) -> Turn {
  file = io.open_to_write(turn_path(state))
  match Exec.from_file(file.handle, 0) {
    :ok(descriptor) => Turn { file, descriptor }
    :failed(cause) => fail file.error(cause)
  }
}

// Takes the lock again if its file has been removed or replaced.
pub fn Turn.renew(edit self, state: Path) {
  is_held = io.stat(turn_path(state)) is some(named) and named.is_same_file(@file.stat())
  if not is_held { self = wait_for_turn(state) }
}

pub fn execute(call: Call, turn: Turn) -> Outcome {
  // Nothing starts in a folder that the run has left. Any other command is tried, and ends as it
  // did.
  claim never uses Exec.spawn except [launch]
  claim launch.calls.size == if call.is_stranded { 0 } else { 1 }
  claim before launch(launched, _) { identical(launched, call) }
  claim if call.is_stranded {
    result is :not_started(_)
  } else {
    last launch returned ended and result == ended
  }

  if not call.is_stranded { return launch(call, turn) }
  is_there = io.exists(system.any_path(call.folder)) catch e { return :not_started("{e}") }
  if not is_there { return folder_is_gone(call.folder) }
  :not_started("the state folder has moved, and {call.folder} isn't the folder where the run began")
}

fn folder_is_gone(folder: Str) -> Outcome {
  :not_started("the run's working folder is gone: {folder}")
}

fn launch(call: Call, turn: Turn) -> Outcome {
  // The command is tried once, and the result is how that try ended.
  claim exec.run.calls.size + run_test.calls.size + exec.run_streaming.calls.size == 1
  claim (any exec.run returned ended { describes(result, ended.status) })
    or (any exec.run failed e { describes(result, e.result.status) })
    or (any run_test returned ended { describes(result, ended) })
    or (any run_relayed returned ended { describes(result, ended.status) })

  var env =
    call.values.map((name, value) => exec.Variable { name: system.any_setting(name), value })
  env.push(exec.Variable { name: "UNWIND_RUN", value: call.run_id })
  env.push(exec.Variable {
    name: system.any_setting(strays.mark_name(call.run_id)),
    value: call.title,
  })

  options = exec.Start {
    // The test is in the background of a terminal, where a read would stop it.
    input: if call.job is :test and not Terminal.is_terminal(:input) { :inherit } else { :discard },
    output: if call.output is some(path) { :file(path, :append) } else { :inherit },
    error: :inherit,
    folder: system.any_path(call.folder),
    env,
    // A setup that passes may leave a server running, and an undo may restart one. What the test
    // leaves is stopped, or it would go on using the fixtures as they're taken down.
    group: if call.job is :test { :tree(0s) } else { :tree_until_exit },
    parent_death_signal: :term,
    ends_group: :after(grace),
    extra_fds: [turn.descriptor.id()],
  }

  status = match call.job {
    :setup(_) => run(call, options).status
    :test => run_test(call, options)
    :undo(_) => run_relayed(call, options).status
  }

  outcome_of(status, call.folder)
}

fn run(call: Call, options: exec.Start) -> exec.RunResult {
  stop = exec.StopOptions { grace }
  exec.run(command(call), options, call.timeout, stop: stop) catch e { e.result }
}

// To exec, a test runs until all that it started is gone. But once its shell has ended it has a
// result, and a timeout or a signal that comes as its leftovers are stopped mustn't replace that.
// The shell is looked at just before the test would be stopped, however late that is.
fn run_test(call: Call, options: exec.Start) -> exec.ExitStatus {
  claim exec.start.calls.size == 1
  claim if is_refused_start(result) {
    any exec.start returned answer {
      if result is :failed(cause) {
        answer is :failed(same) and same == cause
      } else {
        answer is :not_runnable
      }
    }
  }

  // An exit code or a signal is the test's own, and never what came of stopping it.
  claim if result is :exited(code) { last Exec.wait returned :exited(own) and own == code }
  claim if result is :killed(signal) { last Exec.wait returned :killed(own) and own == signal }
  claim if result is :exited(_) | :killed(_) { exec.stop never called }

  // A test is reported as cut off only if its shell was then found not to have ended.
  claim if result is :timed_out | :canceled { last has_shell_ended returned false }
  claim if result is :failed(:canceled) { exec.start returned :failed(:canceled) }

  child = match exec.start(command(call), options) {
    :started(started) => started
    :not_runnable => return :not_runnable
    :failed(cause) => return :failed(cause)
  }

  var status = tasks.limit_waits(call.timeout, () => wait_for(child))
  if status is none and has_shell_ended(child) {
    // The tracker is stopping the leftovers, and has a time limit of its own.
    status = tasks.uncanceled(forever, () => wait_for(child)) else :failed(:other)
  }

  ended = status else if tasks.is_canceled() { :canceled } else { :timed_out }
  if ended is not :exited(_) | :killed(_) and exec.stop(child, :term, grace) is :timed_out {
    _ = tasks.uncanceled(strays.time_to_die, () => exec.wait_for_end(child))
  }

  ended
}

// Returns none if the wait is cut off.
fn wait_for(child: exec.Child) -> exec.ExitStatus? {
  loop {
    match Exec.wait(child) {
      :exited(code) => return :exited(code)
      :killed(signal) => return :killed(signal)
      :stopped(signal) => if terminal_stops.has(signal) { return :needs_terminal }
      :timed_out | :canceled => return none
      :closed | :malformed => return :failed(:other)
    }
  }
}

// The tracker doesn't reap the shell until the rest is gone, so its pid can't be another's by now.
fn has_shell_ended(child: exec.Child) -> Bool {
  pid = Exec.pid(child)
  pid > 0 and Machine.process(pid) is :failed(:missing)
}

// An undo's output is relayed, or a closed terminal or pipe would fail it at its first write.
fn run_relayed(call: Call, options: exec.Start) -> exec.RunResult {
  exec.run_streaming(
    command(call),
    exec.Start { ..options, output: :pipe, error: :same_as_output },
    call.timeout,
    stop: exec.StopOptions { grace, read_after: 200ms },
    on_output: piece => { _ = Stderr.write(piece) },
  ) catch e {
    e.result
  }
}

// An outer shell closes the turn's descriptor, which a server would otherwise hold for good, and
// unsets variables. It then becomes the shell that runs the line.
fn command(call: Call) -> Command {
  launcher = call.unset.map(name => "unset {name}; ").join("") + `exec "$@" 3>&-`
  words: List<Text> = ["-c", launcher, "unwind", "/bin/sh", "-euc", "--", call.line, call.title]
  exec.any_program("/bin/sh", words + call.arguments)
}

// By exec's documentation, these refuse a start before the program runs. Any other status may come
// from a command that has done some of its work.
spec fn is_refused_start(status: exec.ExitStatus) -> Bool {
  status is :not_runnable | :failed(:missing | :not_folder | :denied | :too_large)
}

spec fn describes(outcome: Outcome, status: exec.ExitStatus) -> Bool {
  match outcome {
    :exited(code) => status is :exited(same) and same == code
    :killed(signal) => status is :killed(same) and same == signal
    :timed_out => status is :timed_out
    :needed_terminal => status is :needs_terminal
    :interrupted => status is :canceled | :failed(:canceled)
    :missing_value(_) => false
    :not_started(_) => is_refused_start(status)
    :unknown(_) =>
      status is :failed(cause) and cause is not :canceled and not is_refused_start(status)
  }
}

fn outcome_of(status: exec.ExitStatus, folder: Str) -> Outcome {
  claim describes(result, status)

  // "Never started" cancels a setup's undo, so it's never said of a command that may have run.
  claim if status is :exited(_)
      | :killed(_)
      | :timed_out
      | :needs_terminal
      | :canceled
      | :failed(:busy | :canceled | :other) {
    result is not :not_started(_)
  }

  match status {
    :exited(code) => :exited(u8(code))
    :killed(signal) => :killed(u8(signal))
    :timed_out => :timed_out
    :needs_terminal => :needed_terminal
    :canceled | :failed(:canceled) => :interrupted
    :failed(:not_folder) => folder_is_gone(folder)
    :failed(cause) if cause is :missing | :denied | :too_large => :not_started("{cause}")
    :failed(cause) => :unknown("{cause}")  // The shell may have run, so its undo stays owed.
    :not_runnable => :not_started("/bin/sh isn't a program")
    :too_large => panic("no output is kept in memory")
  }
}
