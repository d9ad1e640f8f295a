// The command line.
import cli
import io
import ./plans

// Runs a test between setup and undo steps, and finishes the cleanup that a killed run owed.
data Options { command: Subcommand }

type Subcommand =
  | check(plan: cli.File)  // check a plan, and run nothing

Options is cli.Cli { command as "COMMAND" }

// As with env and timeout, this code is for a failure of the wrapper itself.
const trouble_code: u8 = 125

fn dispatch(options: Options) -> u8 {
  match options.command {
    :check(file) => {
      plan = plans.parse(io.read(file.path()))
      Console.print("the plan is valid, and has {plan.steps.size.with_noun("step", "steps")}")
      0
    }
  }
}

fn main() -> u8 {
  options = cli.read<Options>("unwind") catch e {
    return if cli.report(e) == 0 { 0 } else { trouble_code }
  }

  dispatch(options) catch e {
    io.print_error("unwind: {e}")
    trouble_code
  }
}
