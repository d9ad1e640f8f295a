// Runs that no crash cuts short: their order, their failures, their timeouts and signals.
import exec { Script }
import json
import unix
import server/scenarios { CommandResult, run_command, set_disk_fault, wait, write_file }
import ../main
import ../plans { Plan, Step }
import ../samples
import ./machine {
  Crash, all_setups, all_undos, crash_during, history, next_time, stall_in, started, with_plan,
}

with scenarios

test "a run sets up in order, tests, and undoes in reverse" {
  with_plan(samples.plan(), () => {
    expect run_command("recover") == CommandResult { stderr: "unwind: no run is recorded\n" }
    expect run_command("run plan").exit_code == 0
    expect run_command("recover").exit_code == 0
    expect history() == "{all_setups}, test, {all_undos}"
  })
}

test "a failed setup is undone, and later steps aren't" {
  with_plan(samples.plan(), () => {
    next_time("up mail", Script { code: 1 })
    expect run_command("run plan").exit_code == 121
    expect history() == "up disk, up mail, down mail, down disk"
  })
}

test "a setup whose start fails is undone, unless it certainly never ran" {
  with_plan(samples.plan(), () => {
    (answer, expected): (Exec.spawn, Str) = each(
      (:failed(:other), "down disk"),
      (:failed(:busy), "down disk"),
      (:timed_out, "down disk"),
      (:failed(:missing), ""),
      (:failed(:not_folder), ""),
      (:failed(:denied), ""),
      (:failed(:too_large), ""),
      (:not_runnable, ""),
    )
    Exec.spawn.answer_next(answer)
    expect run_command("run plan").exit_code == 121
    expect history() == expected
  })
}

test "a failed undo holds back what it relies on, and doesn't hide the test's failure" {
  with_plan(samples.plan(), () => {
    next_time("test", Script { code: 3 })
    next_time("down app", Script { code: 1 })
    expect run_command("run plan").exit_code == 3
    expect history() == "{all_setups}, test, down app, down mail"

    recovery = run_command("recover")
    expect recovery.exit_code == 0
    expect recovery.stderr.contains("test: failed with exit code 3\ncleanup: complete\n")
    expect history() == "{all_setups}, test, down app, down mail, down app, down db, down disk"
  })
}

test "a journal that fails doesn't hide the test's failure, and is never taken for success" {
  (steps, test_code, exit_code): (List<Step>, Int, Int) =
    each(([samples.step("db")], 3, 3), ([samples.step("db")], 0, 122), ([], 3, 3), ([], 0, 125))
  with_plan(Plan { steps, test: "test" }, () => {
    wrapper = stall_in("test", script: Script { code: test_code })
    set_disk_fault(:error)
    expect wrapper.wait_for_exit(2h) == exit_code
    expect wrapper.stderr().contains("the journal can't be written")
    expect history().ends_with("test")

    set_disk_fault(:ok)
    expect run_command("recover").exit_code == 0
    expect started().has("down db") == not steps.is_empty()
  })
}

fn killed_program(_name: Str) -> u8 {
  Signals.exit_with_signal(:term)
  0
}

test "a killed test is reported as killed, even if its leftovers can't be looked for" {
  scenarios.run(main.main, autostart: false, other_programs: killed_program, () => {
    write_file("plan", json.encode(Plan { steps: [samples.step("db")], test: "test" }))
    for line in ["up db", "down db"] { next_time(line, Script {}) }
    ran = run_command("run plan")
    expect ran.exit_code == 143
    expect ran.stderr.contains("test: killed by signal 15\ncleanup: incomplete")

    // There's no /proc so far, and nothing is undone until they're known to be gone.
    expect run_command("recover").exit_code == 122 and history() == "up db, test"
    write_file("/proc/1/environ", "")
    expect run_command("recover").exit_code == 0 and history() == "up db, test, down db"
  })
}

test "a signal stops a setup or the test, and the run unwinds" {
  with_plan(samples.plan(), () => {
    moment = each(Crash.in_setup, Crash.in_test)
    signal: unix.SignalKind = each(:int, :term, :hup)
    wrapper = stall_in(moment.line, script: Script { ignores_signals: true })
    wrapper.signal(signal)
    expect wrapper.wait_for_exit(1m) == Int(signal.exit_code())
    expect wrapper.stderr().contains("interrupted") and history().ends_with(moment.history)
  })
}

test "signals don't cut the cleanup short" {
  with_plan(samples.plan(), () => {
    wrapper = stall_in("down db")
    for _ in 0..3 {
      wrapper.signal(:int)
      wait(1m)
    }

    expect wrapper.wait_for_exit(2h) == 130
    expect wrapper.stderr().contains("test: passed\ncleanup: complete\n")
  })
}

test "each kind of command can time out" {
  var plan = Plan { ..samples.plan(), test_timeout: 1m }
  plan.steps[2].timeout = 1m
  (line, code, message) = each(
    ("up db", 121, "test: not run (setup db: timed out)\ncleanup: complete"),
    ("test", 124, "test: timed out\ncleanup: complete"),
    ("down db", 122, "db: owed (undo: timed out)\n  mail: undone\n  disk: held back by db"),
  )
  with_plan(plan, () => {
    next_time(line, Script { steps: [:sleep(1h)] })
    ran = run_command("run plan")
    expect ran.exit_code == code and ran.stderr.contains(message)
  })
}

test "a run's commands share its id, even after a crash, and the next run has another" {
  with_plan(Plan { steps: [samples.step("db")], test: "test" }, () => {
    crash_during("test")
    expect run_command("run plan").exit_code == 0
    ids = Exec.start_settings.filter_map(
      start => copy start.env.first_where(given => given.name == "UNWIND_RUN")?.value
    )
    expect ids == [ids[0], ids[0], ids[0], ids[3], ids[3], ids[3]] and ids[0] != ids[3]
  })
}

test "only the test gets standard input, and not if that's a terminal" (has_terminal: Bool) {
  with_plan(Plan { steps: [samples.step("db")], test: "test" }, () => {
    expect run_command("run plan", has_terminal: has_terminal).exit_code == 0
    expect Exec.start_settings.map(start => start.input is :inherit)
      == [false, not has_terminal, false]
  })
}
