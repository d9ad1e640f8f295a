// The command line, and after it the claims about the whole program, which have to be in this file.
// What each command does is in commands.stet.
import cli
import exec
import io
import ./calls
import ./commands { Goal }
import ./interrupts
import ./journals { Journal }
import ./keeping
import ./plans
import ./reports { trouble_code }
import ./rules
import ./shell
import ./skips

// Runs a test between setup and undo steps, and finishes the cleanup that a killed run owed.
data Options {
  state: cli.File?,  // the folder for the journal (.unwind by default)
  command: Subcommand,
}

type Subcommand =
  // finish any earlier cleanup, then set up, test and undo
  | run(plan: cli.File, RunOptions, SkipOptions)
  | up(plan: cli.File, SkipOptions)  // begin as run does, and keep the fixtures in place of testing
  | test(arg: List<Text>)            // run the kept run's test, with these as its $1, $2 and so on
  | down                             // end the keeping, and then recover
  | recover                          // run the undos that are still owed, unless the run is kept
  | status                           // report on the latest run, and change nothing
  | values                           // print the values of the steps whose undos are owed, for eval
  | waive(step: Text)                // give up a step's undo, once you've cleaned up by hand
  | check(plan: cli.File)            // check a plan, and run nothing

data RunOptions {
  keep: Bool,  // keep the fixtures if the test fails
}

data SkipOptions {
  skip: List<cli.AnyText>,  // run neither this step's setup nor its undo
  set: List<cli.AnyText>,   // give a value that a skipped step would have printed
}

Options is cli.Cli { state as "--state FOLDER", command as "COMMAND" }
RunOptions is cli.Cli
SkipOptions is cli.Cli { skip as "--skip STEP", set as "--set NAME=VALUE" }

fn run_file(state: Path, file: Path, options: SkipOptions, goal: Goal) -> u8 {
  // The options are checked before anything is run or taken down.
  claim before commands.run_plan(_, _, used, _, _) {
    last skips.parse returned checked and used == checked
  }

  plan = plans.parse(io.read(file))
  skipped =
    skips.parse(plan, options.skip.map(word => word.text()), options.set.map(word => word.text()))
  interrupts.deferred((edit signal) => commands.run_plan(state, plan, skipped, goal, edit signal))
}

fn dispatch(options: Options) -> u8 {
  state: Path = options.state?.path() else ".unwind"
  match options.command {
    :run(file, run, skip) => {
      goal: Goal = if run.keep { :keep_on_failure(keeping.current_boot()) } else { :test }
      run_file(state, file.path(), skip, goal)
    }
    :up(file, skip) => run_file(state, file.path(), skip, :keep(keeping.current_boot()))
    :test(arguments) =>
      interrupts.deferred((edit signal) => commands.test_kept_run(state, arguments, edit signal))
    :down => interrupts.deferred(_ => commands.recover(state, ends_keeping: true))
    :recover => interrupts.deferred(_ => commands.recover(state, ends_keeping: false))
    :status => commands.status(state)
    :values => commands.print_values(state)
    :waive(step) => commands.waive(state, step)
    :check(file) => {
      plan = plans.parse(io.read(file.path()))
      Console.print("the plan is valid, and has {plan.steps.size.with_noun("step", "steps")}")
      0
    }
  }
}

fn main() -> u8 {
  // A failed test decides the exit code, whatever then happens to the journal or the cleanup.
  claim commands.passes_on_failure(result)

  options = cli.read<Options>("unwind") catch e {
    return if cli.report(e) == 0 { 0 } else { trouble_code }
  }

  dispatch(options) catch e {
    io.print_error("unwind: {e}")
    trouble_code
  }
}

// No command starts unless the latest record is the intention to run it.
claim before shell.execute(call, _) {
  last Journal.record(_, event) returned _ and event == :began(call.job)
}

// Each command is run just as `call_for` describes it, with its own line and values.
claim before shell.execute(call, _) { last calls.call_for returned made and identical(made, call) }

// Every record keeps three rules, which rules.stet explains.
claim before Journal.record(_, event) { rules.is_true_record(event) }
claim before Journal.record(_, event) { rules.follows_search(event) }
claim before Journal.record(_, _) { rules.is_all_saved() }

// A run is kept only by `up`, or after its test has failed. See `commands.pursue`.
claim never uses keeping.keep except [commands.pursue]

// A new journal replaces the old one only if that owes nothing, or has just been seen to.
claim before journals.create(_, _) {
  journals.reopen returned _ and every journals.reopen(_) returned found {
    if found is some(earlier) and (earlier.run.is_kept() or not earlier.run.is_clean()) {
      commands.finish_earlier_run returned 0
    }
  }
}

claim never uses Exec.spawn except [shell.execute]
claim never uses keeping.release except [commands.run_plan, commands.recover]
claim never uses shell.open_turn except [shell.wait_for_turn, keeping.release]
