// How a command of the plan ended.
import json { Json }

pub type SignalNumber = u8 where 1 <= it <= 127

pub type Outcome =
  | exited(code: u8)
  | killed(signal: SignalNumber)
  | timed_out
  | needed_terminal
  | interrupted                // The wrapper got a signal, and stopped the command.
  | missing_value(name: Text)  // A setup exited with 0, but didn't print all that it promised.
  | not_started(reason: Text)  // It's certain that the command did nothing.
  | unknown(reason: Text)      // It may have done none, some or all of its work.

pub Outcome is Json

// For a command that was running when its wrapper died.
pub fn Outcome.unseen() -> Outcome { :unknown("unwind didn't see it end") }

// Whether a try of the test that ended like this has failed. With any other outcome but a pass,
// it has no result.
pub fn Outcome.is_failure(self) -> Bool {
  self is :exited(_) | :killed(_) | :timed_out and self is not :exited(0)
}

pub Outcome is Shown {
  fn text(self) -> Text {
    match self {
      :exited(0) => "passed"
      :exited(code) => "failed with exit code {code}"
      :killed(signal) => "killed by signal {signal}"
      :timed_out => "timed out"
      :needed_terminal => "stopped for using the terminal"
      :interrupted => "interrupted"
      :missing_value(name) => "printed no usable {name}"
      :not_started(reason) => "couldn't start: {reason}"
      :unknown(reason) => "result unknown: {reason}"
    }
  }
}
