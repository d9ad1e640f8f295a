// Runs one command of the plan, and says how it ended.
import exec
import system
import ./outcomes { Outcome }
import ./runs { Job }

pub data Call { job: Job, title: Text, line: Text, folder: Text, run_id: Text }

pub fn execute(call: Call) -> Outcome {
  options = exec.Start {
    // The test is in the background of a terminal, where a read would stop it.
    input: if call.job is :test and not Terminal.is_terminal(:input) { :inherit } else { :discard },
    output: :inherit,
    error: :inherit,
    folder: system.any_path(call.folder),
    env: [exec.Variable { name: "UNWIND_RUN", value: call.run_id }],
    // A setup may leave a server running, and an undo may restart one. What the test leaves is
    // stopped, or it would go on using the fixtures as they're taken down.
    group: if call.job is :test { :tree(0s) } else { :tree_until_exit },
  }

  ended = exec.run(command(call), options) catch e { e.result }
  outcome_of(ended.status)
}

fn command(call: Call) -> Command {
  exec.any_program("/bin/sh", ["-euc", "--", call.line, call.title])
}

fn outcome_of(status: exec.ExitStatus) -> Outcome {
  claim if status is :exited(code) {
    result is :exited(same) and same == code
  } else {
    result is not :exited(_)
  }

  match status {
    :exited(code) => :exited(u8(code))
    :killed(signal) => :killed(u8(signal))
    :timed_out => :timed_out
    :needs_terminal => :needed_terminal
    :canceled | :failed(:canceled) => :interrupted
    // After these, the shell may have run for a moment.
    :failed(:busy | :other) => :unknown("the system failed while starting it")
    :failed(:not_folder) => :not_started("the run's working folder is gone")
    :failed(cause) => :not_started("{cause}")
    :not_runnable => :not_started("/bin/sh isn't a program")
    :too_large => panic("no output is kept in memory")
  }
}
