// Steps that --skip leaves out, and the values that --set gives for them.
import exec { Script }
import server/scenarios { CommandResult, read_file, run_command }
import ../plans { Plan, Step }
import ../samples
import ./machine {
  all_setups, all_undos, boot_file, deny, history, next_time, restart, started, with_kept_run,
  with_plan,
}

with scenarios

const skip_db = "--skip db --set DB=mine --set PORT=7"

// The scene's plan has values, and its one other step that prints does so.
fn with_printing_plan(scene: fn()) {
  with_plan(samples.printing_plan(), () => {
    Exec.register("/bin/sh", Script { steps: [:stdout("DIR=/fixture\n")] }, ["up disk"])
    scene()
  })
}

test "a skipped step is left out of a run, whichever invocation cleans up" {
  with_printing_plan(() => {
    (command, code) = each(("run", 3), ("run --keep", 3), ("up", 0))
    next_time("test", Script { code: 3 })
    ran = run_command("{command} {skip_db} plan")
    expect ran.exit_code == code and ran.stderr.contains("\n  db: skipped\n  mail: ")
    if command == "up" { expect run_command("test").exit_code == 3 }
    expect run_command("down").exit_code == 0
    expect history() == "up disk, up mail, up app, test, down app, down mail, down disk"
  })
}

test "a skipped step can't be waived, nor can what's needed through it" {
  with_printing_plan(() => {
    next_time("down app", Script { code: 1 })
    expect run_command("run {skip_db} plan").exit_code == 122
    expect run_command("waive db")
      == CommandResult { exit_code: 125, stderr: "unwind: no undo is owed for a step named db\n" }
    expect run_command("waive disk").exit_code == 125
    expect run_command("waive app").exit_code == 0 and run_command("recover").exit_code == 0
    expect history() == "up disk, up mail, up app, test, down app, down mail, down disk"
  })
}

test "a bad --skip or --set is refused by name, and leaves a kept run as it was" {
  (options, message) = each(
    ("--skip -x", "--skip -x: the plan has no such step"),
    ("--skip db --set DB=mine", "--skip db: it prints PORT, so add --set PORT=VALUE"),
    ("{skip_db} --set DIR=x", "--set DIR: no skipped step prints that name"),
    ("{skip_db} --set PORT", "--set PORT: expected NAME=VALUE"),
    ("{skip_db} --set PORT=", "--set PORT: the value can't be empty or have a newline"),
    ("{skip_db} --set 'PORT=1\n'", "--set PORT: the value can't be empty or have a newline"),
  )
  with_printing_plan(() => {
    expect run_command("up {skip_db} plan").exit_code == 0
    expect run_command("PORT=1 {each("run", "run --keep", "up")} {options} plan")
      == CommandResult { exit_code: 125, stderr: "unwind: {message}\n" }
    expect run_command("status").exit_code == 123 and history() == "up disk, up mail, up app"
  })
}

test "skipping a step doesn't cancel an earlier run's undo of it" {
  with_kept_run(() => {
    expect run_command("up --skip db plan").exit_code == 0
    expect history() == "{all_setups}, {all_undos}, up disk, up mail, up app"
  })
}

test "whatever fails, a skipped step is never run, and the others are undone" {
  set_time_limit(120s)
  plan = Plan { steps: [samples.step("db"), samples.step("app", ["db"])], test: "test" }
  with_plan(plan, () => {
    simulate(() => {
      _ = run_command("{each("run", "up")} --skip db plan")
      _ = run_command("down")
    })

    expect run_command("down").exit_code == 0
    expect not started().has("up db") and not started().has("down db")
    if started().has("up app") { expect started().has("down app") }
  })
}

const db_exports = "export DB='mine'\nexport PORT='7'\n"

test "values prints a skipped step's until nothing is owed, even if the run never came to it" {
  with_printing_plan(() => {
    next_time(each("up mail", "test"), Script { code: 1 })
    next_time("down disk", Script { code: 1 })
    _ = run_command("run --skip db --set PORT=7 --set DB=mine plan")
    expect run_command("values") == CommandResult { stdout: "export DIR='/fixture'\n{db_exports}" }
    expect run_command("recover").exit_code == 0 and run_command("values") == CommandResult {}
  })
}

test "if every step is skipped, the values last until down or a restart" (restarts: Bool) {
  with_printing_plan(() => {
    options = "{skip_db} --skip app --skip mail --skip disk --set DIR=d"
    expect run_command("up {options} plan").exit_code == 0
    expect run_command("values") == CommandResult { stdout: "export DIR='d'\n{db_exports}" }
    expect run_command("test").exit_code == 0
    if restarts { restart() } else { expect run_command("down").exit_code == 0 }
    expect run_command("values") == CommandResult {} and history() == "test"
  })
}

test "values needs the boot id only if nothing but the keeping holds them" {
  (options, code) = each(("", 0), ("--skip db --set DB=mine", 125))
  step = Step { ..samples.step("db"), prints: ["DB"] }
  with_plan(Plan { steps: [step], test: "test" }, () => {
    next_time("up db", Script { steps: [:stdout("DB=fresh\n")] })
    expect run_command("up {options} plan").exit_code == 0
    deny([boot_file])
    expect run_command("values").exit_code == code
  })
}

test "a run that skips nothing has no skips in its journal" {
  with_kept_run(() => {
    expect read_file(".unwind/journal") is some(journal) and not journal.contains("skips")
  })
}
