// Values that setups print, and values that are lost.
import exec { Script }
import server/scenarios { CommandResult, power_loss, run_command, start_command, wait, write_file }
import ../plans { Plan, Step }
import ../samples
import ./machine { crash_during, deny, history, next_time, stall_in, with_plan }

with scenarios

test "a value that's printed early in a long setup survives a power cut" {
  var plan = samples.plan()
  plan.steps[0].prints = ["DIR"]
  with_plan(plan, () => {
    next_time("up disk", Script { steps: [:stdout("DIR=/fixture\n"), :sleep(1h)] })
    _ = start_command("run plan")
    wait(2s)
    power_loss()
    expect run_command("recover").exit_code == 0 and history() == "up disk, down disk"
    expect Exec.start_settings[1].env.any(
      given => given.name == "DIR" and given.value == "/fixture"
    )
  })
}

test "an undo isn't run without its values just because they can't be read for now" {
  var plan = samples.plan()
  plan.steps[0].prints = ["DIR"]
  with_plan(plan, () => {
    crash_during("up disk")
    deny([".unwind/setup.stdout"])
    expect run_command("recover").exit_code == 122 and history() == "up disk"
    expect run_command("status").stdout.ends_with("disk: owed\n")
    deny([])
    expect run_command("recover").exit_code == 0 and history() == "up disk, down disk"
  })
}

test "whatever fails, a step whose value was lost stays owed until it's waived" {
  var plan = Plan { steps: [samples.step("disk"), samples.step("db", ["disk"])], test: "test" }
  plan.steps[1].prints = ["DIR"]
  with_plan(plan, () => {
    next_time("up db", Script { steps: [:stdout("DIR=/fixture\n"), :sleep(3s)] })
    wrapper = start_command("run plan")
    wait(1s)
    write_file(".unwind/setup.stdout", "made\n")
    wait(1s)
    if each(false, true) { wrapper.signal(:kill) }
    simulate(() => {
      expect wrapper.wait_for_exit(1m) != 0
      expect run_command("recover").exit_code != 0
    })

    power_loss()
    for command in ["status", "recover"] {
      ran = run_command(command)
      expect ran.exit_code == 122
      expect (ran.stdout + ran.stderr).ends_with(
        "db: owed (DIR was lost)\n  disk: held back by db\n"
      )
    }

    expect run_command("waive db").exit_code == 0 and run_command("recover").exit_code == 0
    expect history() == "up disk, up db, down disk"
  })
}

test "a contradicted value is warned of as such, whichever invocation finds it" (is_killed: Bool) {
  step = Step { ..samples.step("db"), prints: ["DIR"] }
  with_plan(Plan { steps: [step], test: "test" }, () => {
    next_time("up db", Script { steps: [:stdout("DIR=/fixture\nDIR=/mine\n"), :sleep(3s)] })
    wrapper = start_command("run plan")
    wait(1s)
    if is_killed { wrapper.signal(:kill) }
    expect wrapper.wait_for_exit(1m) == if is_killed { 137 } else { 121 }
    expect run_command("status").stdout.ends_with("db: owed (DIR was lost)\n")
    for _ in 0..2 {
      ran = run_command("recover")
      expect ran.exit_code == 122 and ran.stderr.contains("DIR was printed with different values")
    }

    expect run_command("values") == CommandResult {} and history() == "up db"
  })
}

test "a run unwinds if there's nowhere to put a setup's output" {
  with_plan(samples.plan(), () => {
    wrapper = stall_in("up disk")
    deny([".unwind/setup.stdout"])
    expect wrapper.wait_for_exit(2h) == 121 and history() == "up disk, down disk"
  })
}

test "values prints what's owed in the plan's order, even while the folder is in use" {
  var plan = samples.plan()
  plan.steps[0].prints = ["Z", "A"]
  plan.steps[1].prints = ["MAIL"]
  plan.steps[2].prints = ["DB", "PORT"]
  with_plan(plan, () => {
    expect run_command("values") == CommandResult {}
    next_time("up disk", Script { steps: [:stdout("A=it's\nZ=z\n")] })
    next_time("up mail", Script { steps: [:stdout("MAIL=m\n")] })
    next_time("down db", Script { code: 1 })
    wrapper = stall_in("up db", script: Script { steps: [:stdout("PORT=1\n")] })
    disk = "export Z='z'\nexport A='it'\\''s'\n"
    expect run_command("values") == CommandResult { stdout: "{disk}export MAIL='m'\n" }

    expect wrapper.wait_for_exit(2h) == 121
    expect run_command("values") == CommandResult { stdout: "{disk}export PORT='1'\n" }
    expect run_command("recover").exit_code == 0 and run_command("values") == CommandResult {}
  })
}
