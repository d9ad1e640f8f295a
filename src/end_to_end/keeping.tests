// Kept runs: up, run --keep, test, down and restarts.
import exec { Script }
import sim
import tasks
import unix
import server/scenarios { CommandResult, run_command, set_disk_fault, write_file }
import ../plans { Plan }
import ../samples
import ./machine {
  all_setups, all_undos, boot_file, copy_journal, crash_during, deny, history, next_time, restart,
  stall_in, started, with_kept_run, with_plan,
}

with scenarios

const all_kept = "cleanup: kept\n  app: kept\n  db: kept\n  mail: kept\n  disk: kept\n"

test "up keeps the fixtures until down, and nothing else undoes them" {
  with_kept_run(() => {
    expect run_command("status")
      == CommandResult { exit_code: 123, stdout: "run: ended\ntest: not run\n{all_kept}" }
    recovery = run_command("recover")
    expect recovery.exit_code == 123 and recovery.stderr.contains("`unwind down` will")
    expect run_command("waive app").exit_code == 125
    write_file("plan", "")
    expect run_command("run plan").exit_code == 125 and run_command("up plan").exit_code == 125
    expect run_command("status").exit_code == 123 and history() == all_setups

    for _ in 0..2 { expect run_command("down").exit_code == 0 }
    expect history() == "{all_setups}, {all_undos}"
  })
}

test "up cleans up if a setup fails" {
  with_plan(samples.plan(), () => {
    next_time("up app", Script { code: 1 })
    expect run_command("up plan").exit_code == 121
    expect run_command("status").exit_code == 0 and history() == "{all_setups}, {all_undos}"
  })
}

test "a run with no steps is kept too, and a copy of it is refused" {
  with_plan(Plan { steps: [], test: "test" }, () => {
    expect run_command("down") == CommandResult { stderr: "unwind: no run is recorded\n" }
    expect run_command("up plan") == CommandResult { stderr: "test: not run\ncleanup: kept\n" }
    expect run_command("status").exit_code == 123 and run_command("recover").exit_code == 123
    copy_journal("copy")
    expect run_command("--state copy {each("test", "down")}").exit_code == 125
    expect run_command("down").exit_code == 0 and run_command("status").exit_code == 0
  })
}

test "a new run takes a kept one down first" {
  with_kept_run(() => {
    (command, rest) = each(("up plan", ""), ("run plan", ", test, {all_undos}"))
    expect run_command(command).exit_code == 0
    expect history() == "{all_setups}, {all_undos}, {all_setups}{rest}"
  })
}

test "what down leaves is ordinary cleanup" (is_killed: Bool) {
  with_kept_run(() => {
    wrapper = stall_in("down app", "down", Script { code: 1 })
    if is_killed { wrapper.signal(:kill) }
    expect wrapper.wait_for_exit(2h) == if is_killed { 137 } else { 122 }
    expect run_command("status").exit_code == 122 and run_command("test").exit_code == 125
    expect run_command("recover").exit_code == 0 and history().ends_with("down disk")
  })
}

test "a restart ends the keeping" {
  with_kept_run(() => {
    restart()
    status = run_command("status")
    expect status.exit_code == 122 and status.stdout.contains("cleanup: incomplete\n  app: owed\n")
    if each(false, true) { expect run_command("test").exit_code == 125 }
    if each(false, true) {
      expect run_command("waive app").exit_code == 0 and run_command("recover").exit_code == 0
      expect history() == "{all_setups}, down db, down mail, down disk"
    } else {
      expect run_command("recover").exit_code == 0 and history() == "{all_setups}, {all_undos}"
    }
  })
}

test "if a restart can't be told, nothing is kept, and only down undoes what was" {
  with_kept_run(() => {
    deny([boot_file])
    for command in ["up plan", "run --keep plan", "test", "status", "waive app"] {
      expect run_command(command).exit_code == 125
    }

    expect run_command("recover").exit_code == 123 and history() == all_setups
    expect run_command("down").exit_code == 0 and history() == "{all_setups}, {all_undos}"
  })
}

test "test is refused unless a run is kept" {
  with_plan(samples.plan(), () => {
    match each(0..3) {
      0 => {}
      1 => expect run_command("run plan").exit_code == 0
      else => crash_during(each("up app", "test"))
    }

    before = history()
    expect run_command("test")
      == CommandResult { exit_code: 125, stderr: "unwind: no run is kept\n" }
    expect history() == before
  })
}

test "every try is counted, also after down, and a pass hides no failure" {
  with_kept_run(() => {
    write_file("plan", "")
    next_time("test", Script { code: 3 })
    failed = run_command("test")
    expect failed.exit_code == 3
      and failed.stderr.ends_with("test: failed with exit code 3\n{all_kept}")

    wrapper = stall_in("test", "test")
    expect run_command("status") == CommandResult {
      exit_code: 123,
      stdout: "run: in progress\ntest: running\ntries: 2 (1 failed)\n{all_kept}",
    }

    (signal, code, report): (unix.SignalKind, Int, Str) =
      each((:int, 130, "interrupted"), (:kill, 137, "result unknown"))
    wrapper.signal(signal)
    expect wrapper.wait_for_exit(1m) == code
    expect run_command("status").stdout.starts_with("run: ended\ntest: {report}")

    passed = run_command("test")
    expect passed.exit_code == 0
      and passed.stderr.ends_with("test: passed\ntries: 3 (1 failed)\n{all_kept}")
    expect run_command("down").stderr
      .contains("test: passed\ntries: 3 (1 failed)\ncleanup: complete")
    expect history() == "{all_setups}, test, test, test, {all_undos}"
  })
}

test "a try that can't be journaled doesn't give an earlier try's exit code" {
  with_kept_run(() => {
    code = each(0, 3)
    next_time("test", Script { code })
    expect run_command("test").exit_code == code
    set_disk_fault(:full)
    expect run_command("test").exit_code == 121 and history() == "{all_setups}, test"
  })
}

test "a try that races with down runs before the first undo, or not at all" {
  with_kept_run(() => {
    Exec.register("/bin/sh", Script { steps: [:sleep(100ms)] })
    sim.set_max_delay(5ms)  // Or a try can be held up past the 2 seconds that down waits for it.
    commands = ["test", "down", "test", "recover"]
    codes = simulate(only: [], () => tasks.map_index(4, at => run_command(commands[at]).exit_code))
    expect codes[1] == 0
    tries = [codes[0], codes[2]].count(code => code == 0)
    expect history() == "{all_setups}, {"test, ".repeat(tries)}{all_undos}"
  })
}

test "--keep keeps a run whose test failed, and no other" {
  (line, script, code, is_kept) = each(
    ("test", Script { code: 3 }, 3, true),
    ("test", Script { steps: [:sleep(1h)] }, 124, true),
    ("test", Script {}, 0, false),
    ("test", Script { runnable: false }, 121, false),
    ("up app", Script { code: 3 }, 121, false),
  )
  with_plan(Plan { ..samples.plan(), test_timeout: 1m }, () => {
    next_time(line, script)
    ran = run_command("run --keep plan")
    expect ran.exit_code == code and ran.stderr.ends_with(all_kept) == is_kept
    expect history().ends_with(if is_kept { "test" } else { all_undos })
    expect run_command("test").exit_code == if is_kept { 0 } else { 125 }
  })
}

test "--keep keeps nothing after a signal or a kill in the test" {
  with_plan(samples.plan(), () => {
    wrapper = stall_in("test", "run --keep plan", Script { code: 3 })
    wrapper.signal(each(:int, :kill))
    _ = wrapper.wait_for_exit(1m)
    expect run_command("test").exit_code == 125 and run_command("recover").exit_code == 0
    expect history() == "{all_setups}, test, {all_undos}"
  })
}

test "whatever fails, a run that's shown as kept stands until down" {
  set_time_limit(120s)
  with_plan(Plan { steps: [samples.step("db")], test: "test" }, () => {
    next_time("test", Script { code: 3 })

    // A power cut is a restart, which may end the keeping.
    simulate(except: [:power_loss], () => {
      _ = run_command(each("up plan", "run --keep plan"))
      was_kept = run_command("status").exit_code == 123
      for command in ["test", "recover"] { _ = run_command(command) }
      if was_kept { expect not started().has("down db") }
    })
  })
}

test "whatever fails, a test runs only on fixtures that stand" {
  set_time_limit(120s)
  with_plan(Plan { steps: [samples.step("db")], test: "test" }, () => {
    next_time("test", Script { code: 3 })
    simulate(() => {
      _ = run_command(each("up plan", "run --keep plan"))
      for command in ["test", "recover", "down", "test"] { _ = run_command(command) }
    })

    expect run_command("down").exit_code == 0 and run_command("test").exit_code == 125
    order: List<Text> = ["up db", "test", "down db"]
    expect started().filter_map(line => order.find(line)).is_sorted()
    if started().has("test") { expect started().has("up db") }
    if started().has("up db") { expect started().has("down db") }
  })
}
