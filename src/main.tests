// These tests run the real main on a simulated machine. The scripts in test/ use real processes.
import exec { Script }
import json
import sim
import tasks
import unix
import server/scenarios {
  CommandResult, main_host, power_loss, read_file, read_file_bytes, run_command, set_disk_fault,
  start_command, wait, write_file,
}
import ./end_to_end/machine {
  Crash, all_setups, all_undos, boot_file, copy_journal, crash_during, deny, history, next_time,
  restart, stall_in, started, with_kept_run, with_plan,
}
import ./runs { Stage }
import ./samples

with scenarios

test "check says whether a plan is valid" {
  scenarios.run(main, autostart: false, () => {
    expect run_command("check plan")
      == CommandResult { exit_code: 125, stderr: "unwind: \"plan\": no such file or folder\n" }
    write_file("plan", `{"steps": [], "test": "make"}`)
    expect run_command("check plan")
      == CommandResult { stdout: "the plan is valid, and has 0 steps\n" }
    write_file("plan", `{"steps": []}`)
    expect run_command("check plan") == CommandResult {
      exit_code: 125,
      stderr: "unwind: the plan is invalid: \"test\": is needed\n",
    }

    expect run_command("check").exit_code == 125
    expect run_command("--help").exit_code == 0
  })
}

test "a run sets up in order, tests, and undoes in reverse" {
  with_plan(samples.plan(), () => {
    expect run_command("recover") == CommandResult { stderr: "unwind: no run is recorded\n" }
    expect run_command("run plan").exit_code == 0
    expect run_command("recover").exit_code == 0
    expect history() == "{all_setups}, test, {all_undos}"
  })
}

test "a failed setup is undone, and later steps aren't" {
  with_plan(samples.plan(), () => {
    next_time("up mail", Script { code: 1 })
    expect run_command("run plan").exit_code == 121
    expect history() == "up disk, up mail, down mail, down disk"
  })
}

test "a setup whose start fails is undone, unless it certainly never ran" {
  with_plan(samples.plan(), () => {
    (answer, expected): (Exec.spawn, Str) = each(
      (:failed(:other), "down disk"),
      (:failed(:busy), "down disk"),
      (:timed_out, "down disk"),
      (:failed(:missing), ""),
      (:failed(:not_folder), ""),
      (:failed(:denied), ""),
      (:failed(:too_large), ""),
      (:not_runnable, ""),
    )
    Exec.spawn.answer_next(answer)
    expect run_command("run plan").exit_code == 121
    expect history() == expected
  })
}

test "a failed undo holds back what it relies on, and doesn't hide the test's failure" {
  with_plan(samples.plan(), () => {
    next_time("test", Script { code: 3 })
    next_time("down app", Script { code: 1 })
    expect run_command("run plan").exit_code == 3
    expect history() == "{all_setups}, test, down app, down mail"

    recovery = run_command("recover")
    expect recovery.exit_code == 0
    expect recovery.stderr.contains("test: failed with exit code 3\ncleanup: complete\n")
    expect history() == "{all_setups}, test, down app, down mail, down app, down db, down disk"
  })
}

test "a journal that fails doesn't hide the test's failure, and is never taken for success" {
  (steps, test_code, exit_code): (List<plans.Step>, Int, Int) =
    each(([samples.step("db")], 3, 3), ([samples.step("db")], 0, 122), ([], 3, 3), ([], 0, 125))
  with_plan(Plan { steps, test: "test" }, () => {
    wrapper = stall_in("test", script: Script { code: test_code })
    set_disk_fault(:error)
    expect wrapper.wait_for_exit(2h) == exit_code
    expect wrapper.stderr().contains("the journal can't be written")
    expect history().ends_with("test")

    set_disk_fault(:ok)
    expect run_command("recover").exit_code == 0
    expect started().has("down db") == not steps.is_empty()
  })
}

fn killed_program(_name: Str) -> u8 {
  Signals.exit_with_signal(:term)
  0
}

test "a killed test is reported as killed, even if its leftovers can't be looked for" {
  scenarios.run(main, autostart: false, other_programs: killed_program, () => {
    write_file("plan", json.encode(Plan { steps: [samples.step("db")], test: "test" }))
    for line in ["up db", "down db"] { next_time(line, Script {}) }
    ran = run_command("run plan")
    expect ran.exit_code == 143
    expect ran.stderr.contains("test: killed by signal 15\ncleanup: incomplete")

    // There's no /proc so far, and nothing is undone until they're known to be gone.
    expect run_command("recover").exit_code == 122 and history() == "up db, test"
    write_file("/proc/1/environ", "")
    expect run_command("recover").exit_code == 0 and history() == "up db, test, down db"
  })
}

test "recovery finishes what a killed run owed, without the plan's file" (crash: Crash) {
  with_plan(samples.plan(), () => {
    crash_during(crash.line)
    write_file("plan", "")
    expect run_command("recover").exit_code == 0
    expect history().ends_with(crash.history)
  })
}

test "a new run starts only once the earlier one is cleaned up" {
  with_plan(samples.plan(), () => {
    crash_during("up disk")
    next_time("down disk", Script { code: 1 })
    expect run_command("run plan").exit_code == 121
    expect run_command("run plan").exit_code == 0
    expect history() == "up disk, down disk, down disk, {all_setups}, test, {all_undos}"
  })
}

test "a live run's fixtures are left alone" {
  with_plan(samples.plan(), () => {
    wrapper = stall_in("test")
    expect run_command(each("recover", "run plan", "waive app")) == CommandResult {
      exit_code: 125,
      stderr: "unwind: another unwind is using the state folder\n",
    }

    expect wrapper.wait_for_exit(2h) == 0
    expect history() == "{all_setups}, test, {all_undos}"
  })
}

type Original = live | crashed | recovered

test "a copy of the state folder runs nothing, whenever it was made" (
  moment: Crash,
  original: Original,
) {
  with_plan(samples.plan(), () => {
    wrapper = stall_in(moment.line)
    copy_journal("copy")
    if original is not :live { wrapper.signal(:kill) }
    if original is :recovered { expect run_command("recover").exit_code == 0 }

    before = history()
    ran = run_command("--state copy {each("recover", "run plan", "waive mail")}")
    expect ran.exit_code == 125 and ran.stderr.contains("is a copy of")
    expect history() == before
  })
}

test "a state folder that was moved is recovered, even if a new run has taken its place" (
  has_new_run: Bool,
) {
  with_plan(samples.plan(), () => {
    crash_during("up disk")
    copy_journal("moved")
    main_host().edit_disk((edit disk) => { _ = disk.files.swap_remove(".unwind/journal") })
    if has_new_run { crash_during("test") }
    expect run_command("--state moved recover").exit_code == 0
    expect history().ends_with("down disk")
  })
}

test "a copy that's ahead of the original is recovered" {
  with_plan(samples.plan(), () => {
    crash_during("up mail")
    copy_journal("copy")
    write_file(".unwind/journal", (read_file("copy/journal") else "").lines()[0] + "\n")
    expect run_command("--state copy recover").exit_code == 0
    expect history() == "up disk, up mail, down mail, down disk"
  })
}

test "a copy that owes nothing can start a run of its own" {
  with_plan(samples.plan(), () => {
    expect run_command("run plan").exit_code == 0
    copy_journal("copy")
    expect run_command("--state copy run plan").exit_code == 0
  })
}

test "recoveries that race run each undo once" {
  with_plan(samples.plan(), () => {
    crash_during("test")
    _ = simulate(only: [], () => tasks.map_index(3, _ => run_command("recover")))
    expect history() == "{all_setups}, test, {all_undos}"
  })
}

test "a damaged journal is kept, and nothing is run from it" {
  with_plan(samples.plan(), () => {
    crash_during("up mail")
    damaged = (read_file(".unwind/journal") else "").replace("down disk", "down desk")
    write_file(".unwind/journal", damaged)
    expect run_command(each("recover", "run plan")).exit_code == 125
    expect history() == "up disk, up mail" and read_file(".unwind/journal") == damaged
  })
}

test "a journal that can't be read isn't taken for none" {
  with_plan(samples.plan(), () => {
    crash_during("up mail")
    deny([".unwind/journal"])
    expect run_command(each("recover", "run plan", "status")).exit_code == 125
    deny([])
    expect run_command("recover").exit_code == 0
    expect history() == "up disk, up mail, down mail, down disk"
  })
}

test "a signal stops a setup or the test, and the run unwinds" {
  with_plan(samples.plan(), () => {
    moment = each(Crash.in_setup, Crash.in_test)
    signal: unix.SignalKind = each(:int, :term, :hup)
    wrapper = stall_in(moment.line, script: Script { ignores_signals: true })
    wrapper.signal(signal)
    expect wrapper.wait_for_exit(1m) == Int(signal.exit_code())
    expect wrapper.stderr().contains("interrupted") and history().ends_with(moment.history)
  })
}

test "signals don't cut the cleanup short" {
  with_plan(samples.plan(), () => {
    wrapper = stall_in("down db")
    for _ in 0..3 {
      wrapper.signal(:int)
      wait(1m)
    }

    expect wrapper.wait_for_exit(2h) == 130
    expect wrapper.stderr().contains("test: passed\ncleanup: complete\n")
  })
}

test "each kind of command can time out" {
  var plan = Plan { ..samples.plan(), test_timeout: 1m }
  plan.steps[2].timeout = 1m
  (line, code, message) = each(
    ("up db", 121, "test: not run (setup db: timed out)\ncleanup: complete"),
    ("test", 124, "test: timed out\ncleanup: complete"),
    ("down db", 122, "db: owed (undo: timed out)\n  mail: undone\n  disk: held back by db"),
  )
  with_plan(plan, () => {
    next_time(line, Script { steps: [:sleep(1h)] })
    ran = run_command("run plan")
    expect ran.exit_code == code and ran.stderr.contains(message)
  })
}

test "status tells a live run from a dead one, and runs nothing" {
  with_plan(Plan { steps: [samples.step("db")], test: "test" }, () => {
    expect run_command("status") == CommandResult { stderr: "unwind: no run is recorded\n" }
    wrapper = stall_in("test")
    expect run_command("status") == CommandResult {
      exit_code: 122,
      stdout: "run: in progress\ntest: running\ncleanup: incomplete\n  db: owed\n",
    }

    wrapper.signal(:kill)
    wait(1m)
    expect run_command("status").stdout.starts_with("run: ended\ntest: result unknown")
    expect history() == "up db, test"
    expect run_command("recover").exit_code == 0 and run_command("status").exit_code == 0
  })
}

test "waiving an undo that keeps failing frees what it held back" {
  with_plan(samples.plan(), () => {
    Exec.register("/bin/sh", Script { code: 1 }, ["down app"])
    expect run_command("waive app").exit_code == 125
    expect run_command("run plan").exit_code == 122
    expect run_command("waive db") == CommandResult {
      exit_code: 125,
      stderr: "unwind: app needs db, so undo or waive app first\n",
    }

    expect run_command("waive mail").exit_code == 125 and run_command("waive x").exit_code == 125
    expect run_command("waive app").exit_code == 0
    expect run_command("recover").stderr.contains("cleanup: complete\n  app: waived\n")
    expect history() == "{all_setups}, test, down app, down mail, down db, down disk"
  })
}

// The model is worked out from the spec's words. A step relies on what it needs, and on whatever
// those rely on.
data Drawn { needs: [Bool; 5], setup_luck: u8, undo_fails: Bool }

fn relies_on(steps: [Drawn], later: Int, index: Int) -> Bool {
  for need in 0..later {
    if steps[later].needs[need] and (need == index or relies_on(steps, need, index)) { return true }
  }

  false
}

fn Drawn.setup_fails(self) -> Bool { @setup_luck % 8 == 7 }

fn plan_of(steps: [Drawn]) -> Plan {
  var plan = Plan { steps: [], test: "test" }
  for index, step in steps {
    plan.steps.push(samples.step("s{index}"))
    for need in 0..index {
      if step.needs[need] { plan.steps[index].needs.push("s{need}") }
    }
  }

  plan
}

test "a run and its recovery match a simple model" (steps: [Drawn; 5], test_fails: Bool) {
  failed_setup = steps.find_where(step => step.setup_fails())
  begun = (failed_setup else 4) + 1
  var in_run = List<Text>(), in_recovery = List<Text>(), failed_undos = List<Int>()
  for index in 0..begun { in_run.push("up s{index}") }
  if failed_setup is none { in_run.push("test") }
  for index in reverse 0..begun {
    is_held = failed_undos.any(failed => relies_on(steps, failed, index))
    if not is_held { in_run.push("down s{index}") }
    if not is_held and steps[index].undo_fails { failed_undos.push(index) }
    if is_held or steps[index].undo_fails { in_recovery.push("down s{index}") }
  }

  cleanup_code = if failed_undos.is_empty() { 0 } else { 122 }
  code = if failed_setup is not none { 121 } else if test_fails { 3 } else { cleanup_code }
  with_plan(plan_of(steps), () => {
    if failed_setup is some(index) { next_time("up s{index}", Script { code: 1 }) }
    if test_fails { next_time("test", Script { code: 3 }) }
    for index in failed_undos { next_time("down s{index}", Script { code: 1 }) }
    expect run_command("run plan").exit_code == code
    expect started() == in_run
    expect run_command("recover").exit_code == 0
    expect started() == in_run + in_recovery
  })
}

// Each step's stage, as the journal on the disk has it.
fn recorded_stages(plan: Plan) -> List<Stage> {
  journal = read_file_bytes(".unwind/journal") else return plan.steps.map(_ => Stage.untouched)
  records.replay(journal).run.steps.map(step => step.stage)
}

test "whatever fails, all that was set up is undone, and no finished undo is repeated" {
  plan = Plan { steps: [samples.step("disk"), samples.step("db", ["disk"])], test: "test" }
  with_plan(plan, () => {
    Exec.register("/bin/sh", Script { code: 3 }, ["test"])
    simulate(() => {
      expect run_command("run plan").exit_code != 0
      _ = run_command("recover")
    })

    stages = recorded_stages(plan)
    earlier = started().size
    expect run_command("recover").exit_code == 0
    for index, step in plan.steps {
      expect started()[earlier..].has(step.undo) == (stages[index] is :owed)
      if started().has(step.setup) { expect started().has(step.undo) }
    }

    order: List<Text> = ["up disk", "up db", "test", "down db", "down disk"]
    expect started().filter_map(line => order.find(line)).is_sorted()
    if started().has("down db") { expect started().has("up disk") }

    settled = history()
    power_loss()
    expect run_command("recover").exit_code == 0 and history() == settled
  })
}

test "a value that's printed early in a long setup survives a power cut" {
  var plan = samples.plan()
  plan.steps[0].prints = ["DIR"]
  with_plan(plan, () => {
    next_time("up disk", Script { steps: [:stdout("DIR=/fixture\n"), :sleep(1h)] })
    _ = start_command("run plan")
    wait(2s)
    power_loss()
    expect run_command("recover").exit_code == 0 and history() == "up disk, down disk"
    expect Exec.start_settings[1].env.any(
      given => given.name == "DIR" and given.value == "/fixture"
    )
  })
}

test "an undo isn't run without its values just because they can't be read for now" {
  var plan = samples.plan()
  plan.steps[0].prints = ["DIR"]
  with_plan(plan, () => {
    crash_during("up disk")
    deny([".unwind/setup.stdout"])
    expect run_command("recover").exit_code == 122 and history() == "up disk"
    expect run_command("status").stdout.ends_with("disk: owed\n")
    deny([])
    expect run_command("recover").exit_code == 0 and history() == "up disk, down disk"
  })
}

test "whatever fails, a step whose value was lost stays owed until it's waived" {
  var plan = Plan { steps: [samples.step("disk"), samples.step("db", ["disk"])], test: "test" }
  plan.steps[1].prints = ["DIR"]
  with_plan(plan, () => {
    next_time("up db", Script { steps: [:stdout("DIR=/fixture\n"), :sleep(3s)] })
    wrapper = start_command("run plan")
    wait(1s)
    write_file(".unwind/setup.stdout", "made\n")
    wait(1s)
    if each(false, true) { wrapper.signal(:kill) }
    simulate(() => {
      expect wrapper.wait_for_exit(1m) != 0
      expect run_command("recover").exit_code != 0
    })

    power_loss()
    for command in ["status", "recover"] {
      ran = run_command(command)
      expect ran.exit_code == 122
      expect (ran.stdout + ran.stderr).ends_with(
        "db: owed (DIR was lost)\n  disk: held back by db\n"
      )
    }

    expect run_command("waive db").exit_code == 0 and run_command("recover").exit_code == 0
    expect history() == "up disk, up db, down disk"
  })
}

test "a contradicted value is warned of as such, whichever invocation finds it" (is_killed: Bool) {
  step = plans.Step { ..samples.step("db"), prints: ["DIR"] }
  with_plan(Plan { steps: [step], test: "test" }, () => {
    next_time("up db", Script { steps: [:stdout("DIR=/fixture\nDIR=/mine\n"), :sleep(3s)] })
    wrapper = start_command("run plan")
    wait(1s)
    if is_killed { wrapper.signal(:kill) }
    expect wrapper.wait_for_exit(1m) == if is_killed { 137 } else { 121 }
    expect run_command("status").stdout.ends_with("db: owed (DIR was lost)\n")
    for _ in 0..2 {
      ran = run_command("recover")
      expect ran.exit_code == 122 and ran.stderr.contains("DIR was printed with different values")
    }

    expect run_command("values") == CommandResult {} and history() == "up db"
  })
}

test "a run unwinds if there's nowhere to put a setup's output" {
  with_plan(samples.plan(), () => {
    wrapper = stall_in("up disk")
    deny([".unwind/setup.stdout"])
    expect wrapper.wait_for_exit(2h) == 121 and history() == "up disk, down disk"
  })
}

test "a run's commands share its id, even after a crash, and the next run has another" {
  with_plan(Plan { steps: [samples.step("db")], test: "test" }, () => {
    crash_during("test")
    expect run_command("run plan").exit_code == 0
    ids = Exec.start_settings.filter_map(
      start => copy start.env.first_where(given => given.name == "UNWIND_RUN")?.value
    )
    expect ids == [ids[0], ids[0], ids[0], ids[3], ids[3], ids[3]] and ids[0] != ids[3]
  })
}

test "only the test gets standard input, and not if that's a terminal" (has_terminal: Bool) {
  with_plan(Plan { steps: [samples.step("db")], test: "test" }, () => {
    expect run_command("run plan", has_terminal: has_terminal).exit_code == 0
    expect Exec.start_settings.map(start => start.input is :inherit)
      == [false, not has_terminal, false]
  })
}

const all_kept = "cleanup: kept\n  app: kept\n  db: kept\n  mail: kept\n  disk: kept\n"

test "up keeps the fixtures until down, and nothing else undoes them" {
  with_kept_run(() => {
    expect run_command("status")
      == CommandResult { exit_code: 123, stdout: "run: ended\ntest: not run\n{all_kept}" }
    recovery = run_command("recover")
    expect recovery.exit_code == 123 and recovery.stderr.contains("`unwind down` will")
    expect run_command("waive app").exit_code == 125
    write_file("plan", "")
    expect run_command("run plan").exit_code == 125 and run_command("up plan").exit_code == 125
    expect run_command("status").exit_code == 123 and history() == all_setups

    for _ in 0..2 { expect run_command("down").exit_code == 0 }
    expect history() == "{all_setups}, {all_undos}"
  })
}

test "up cleans up if a setup fails" {
  with_plan(samples.plan(), () => {
    next_time("up app", Script { code: 1 })
    expect run_command("up plan").exit_code == 121
    expect run_command("status").exit_code == 0 and history() == "{all_setups}, {all_undos}"
  })
}

test "a run with no steps is kept too, and a copy of it is refused" {
  with_plan(Plan { steps: [], test: "test" }, () => {
    expect run_command("down") == CommandResult { stderr: "unwind: no run is recorded\n" }
    expect run_command("up plan") == CommandResult { stderr: "test: not run\ncleanup: kept\n" }
    expect run_command("status").exit_code == 123 and run_command("recover").exit_code == 123
    copy_journal("copy")
    expect run_command("--state copy {each("test", "down")}").exit_code == 125
    expect run_command("down").exit_code == 0 and run_command("status").exit_code == 0
  })
}

test "a new run takes a kept one down first" {
  with_kept_run(() => {
    (command, rest) = each(("up plan", ""), ("run plan", ", test, {all_undos}"))
    expect run_command(command).exit_code == 0
    expect history() == "{all_setups}, {all_undos}, {all_setups}{rest}"
  })
}

test "what down leaves is ordinary cleanup" (is_killed: Bool) {
  with_kept_run(() => {
    wrapper = stall_in("down app", "down", Script { code: 1 })
    if is_killed { wrapper.signal(:kill) }
    expect wrapper.wait_for_exit(2h) == if is_killed { 137 } else { 122 }
    expect run_command("status").exit_code == 122 and run_command("test").exit_code == 125
    expect run_command("recover").exit_code == 0 and history().ends_with("down disk")
  })
}

test "a restart ends the keeping" {
  with_kept_run(() => {
    restart()
    status = run_command("status")
    expect status.exit_code == 122 and status.stdout.contains("cleanup: incomplete\n  app: owed\n")
    if each(false, true) { expect run_command("test").exit_code == 125 }
    if each(false, true) {
      expect run_command("waive app").exit_code == 0 and run_command("recover").exit_code == 0
      expect history() == "{all_setups}, down db, down mail, down disk"
    } else {
      expect run_command("recover").exit_code == 0 and history() == "{all_setups}, {all_undos}"
    }
  })
}

test "if a restart can't be told, nothing is kept, and only down undoes what was" {
  with_kept_run(() => {
    deny([boot_file])
    for command in ["up plan", "run --keep plan", "test", "status", "waive app"] {
      expect run_command(command).exit_code == 125
    }

    expect run_command("recover").exit_code == 123 and history() == all_setups
    expect run_command("down").exit_code == 0 and history() == "{all_setups}, {all_undos}"
  })
}

test "test is refused unless a run is kept" {
  with_plan(samples.plan(), () => {
    match each(0..3) {
      0 => {}
      1 => expect run_command("run plan").exit_code == 0
      else => crash_during(each("up app", "test"))
    }

    before = history()
    expect run_command("test")
      == CommandResult { exit_code: 125, stderr: "unwind: no run is kept\n" }
    expect history() == before
  })
}

test "every try is counted, also after down, and a pass hides no failure" {
  with_kept_run(() => {
    write_file("plan", "")
    next_time("test", Script { code: 3 })
    failed = run_command("test")
    expect failed.exit_code == 3
      and failed.stderr.ends_with("test: failed with exit code 3\n{all_kept}")

    wrapper = stall_in("test", "test")
    expect run_command("status") == CommandResult {
      exit_code: 123,
      stdout: "run: in progress\ntest: running\ntries: 2 (1 failed)\n{all_kept}",
    }

    (signal, code, report): (unix.SignalKind, Int, Str) =
      each((:int, 130, "interrupted"), (:kill, 137, "result unknown"))
    wrapper.signal(signal)
    expect wrapper.wait_for_exit(1m) == code
    expect run_command("status").stdout.starts_with("run: ended\ntest: {report}")

    passed = run_command("test")
    expect passed.exit_code == 0
      and passed.stderr.ends_with("test: passed\ntries: 3 (1 failed)\n{all_kept}")
    expect run_command("down").stderr
      .contains("test: passed\ntries: 3 (1 failed)\ncleanup: complete")
    expect history() == "{all_setups}, test, test, test, {all_undos}"
  })
}

test "a try that can't be journaled doesn't give an earlier try's exit code" {
  with_kept_run(() => {
    code = each(0, 3)
    next_time("test", Script { code })
    expect run_command("test").exit_code == code
    set_disk_fault(:full)
    expect run_command("test").exit_code == 121 and history() == "{all_setups}, test"
  })
}

test "a try that races with down runs before the first undo, or not at all" {
  with_kept_run(() => {
    Exec.register("/bin/sh", Script { steps: [:sleep(100ms)] })
    sim.set_max_delay(5ms)  // Or a try can be held up past the 2 seconds that down waits for it.
    commands = ["test", "down", "test", "recover"]
    codes = simulate(only: [], () => tasks.map_index(4, at => run_command(commands[at]).exit_code))
    expect codes[1] == 0
    tries = [codes[0], codes[2]].count(code => code == 0)
    expect history() == "{all_setups}, {"test, ".repeat(tries)}{all_undos}"
  })
}

test "--keep keeps a run whose test failed, and no other" {
  (line, script, code, is_kept) = each(
    ("test", Script { code: 3 }, 3, true),
    ("test", Script { steps: [:sleep(1h)] }, 124, true),
    ("test", Script {}, 0, false),
    ("test", Script { runnable: false }, 121, false),
    ("up app", Script { code: 3 }, 121, false),
  )
  with_plan(Plan { ..samples.plan(), test_timeout: 1m }, () => {
    next_time(line, script)
    ran = run_command("run --keep plan")
    expect ran.exit_code == code and ran.stderr.ends_with(all_kept) == is_kept
    expect history().ends_with(if is_kept { "test" } else { all_undos })
    expect run_command("test").exit_code == if is_kept { 0 } else { 125 }
  })
}

test "--keep keeps nothing after a signal or a kill in the test" {
  with_plan(samples.plan(), () => {
    wrapper = stall_in("test", "run --keep plan", Script { code: 3 })
    wrapper.signal(each(:int, :kill))
    _ = wrapper.wait_for_exit(1m)
    expect run_command("test").exit_code == 125 and run_command("recover").exit_code == 0
    expect history() == "{all_setups}, test, {all_undos}"
  })
}

test "whatever fails, a run that's shown as kept stands until down" {
  set_time_limit(120s)
  with_plan(Plan { steps: [samples.step("db")], test: "test" }, () => {
    next_time("test", Script { code: 3 })

    // A power cut is a restart, which may end the keeping.
    simulate(except: [:power_loss], () => {
      _ = run_command(each("up plan", "run --keep plan"))
      was_kept = run_command("status").exit_code == 123
      for command in ["test", "recover"] { _ = run_command(command) }
      if was_kept { expect not started().has("down db") }
    })
  })
}

test "whatever fails, a test runs only on fixtures that stand" {
  set_time_limit(120s)
  with_plan(Plan { steps: [samples.step("db")], test: "test" }, () => {
    next_time("test", Script { code: 3 })
    simulate(() => {
      _ = run_command(each("up plan", "run --keep plan"))
      for command in ["test", "recover", "down", "test"] { _ = run_command(command) }
    })

    expect run_command("down").exit_code == 0 and run_command("test").exit_code == 125
    order: List<Text> = ["up db", "test", "down db"]
    expect started().filter_map(line => order.find(line)).is_sorted()
    if started().has("test") { expect started().has("up db") }
    if started().has("up db") { expect started().has("down db") }
  })
}

test "values prints what's owed in the plan's order, even while the folder is in use" {
  var plan = samples.plan()
  plan.steps[0].prints = ["Z", "A"]
  plan.steps[1].prints = ["MAIL"]
  plan.steps[2].prints = ["DB", "PORT"]
  with_plan(plan, () => {
    expect run_command("values") == CommandResult {}
    next_time("up disk", Script { steps: [:stdout("A=it's\nZ=z\n")] })
    next_time("up mail", Script { steps: [:stdout("MAIL=m\n")] })
    next_time("down db", Script { code: 1 })
    wrapper = stall_in("up db", script: Script { steps: [:stdout("PORT=1\n")] })
    disk = "export Z='z'\nexport A='it'\\''s'\n"
    expect run_command("values") == CommandResult { stdout: "{disk}export MAIL='m'\n" }

    expect wrapper.wait_for_exit(2h) == 121
    expect run_command("values") == CommandResult { stdout: "{disk}export PORT='1'\n" }
    expect run_command("recover").exit_code == 0 and run_command("values") == CommandResult {}
  })
}

const skip_db = "--skip db --set DB=mine --set PORT=7"

// The scene's plan has values, and its one other step that prints does so.
fn with_printing_plan(scene: fn()) {
  with_plan(samples.printing_plan(), () => {
    Exec.register("/bin/sh", Script { steps: [:stdout("DIR=/fixture\n")] }, ["up disk"])
    scene()
  })
}

test "a skipped step is left out of a run, whichever invocation cleans up" {
  with_printing_plan(() => {
    (command, code) = each(("run", 3), ("run --keep", 3), ("up", 0))
    next_time("test", Script { code: 3 })
    ran = run_command("{command} {skip_db} plan")
    expect ran.exit_code == code and ran.stderr.contains("\n  db: skipped\n  mail: ")
    if command == "up" { expect run_command("test").exit_code == 3 }
    expect run_command("down").exit_code == 0
    expect history() == "up disk, up mail, up app, test, down app, down mail, down disk"
  })
}

test "a skipped step can't be waived, nor can what's needed through it" {
  with_printing_plan(() => {
    next_time("down app", Script { code: 1 })
    expect run_command("run {skip_db} plan").exit_code == 122
    expect run_command("waive db")
      == CommandResult { exit_code: 125, stderr: "unwind: no undo is owed for a step named db\n" }
    expect run_command("waive disk").exit_code == 125
    expect run_command("waive app").exit_code == 0 and run_command("recover").exit_code == 0
    expect history() == "up disk, up mail, up app, test, down app, down mail, down disk"
  })
}

test "a bad --skip or --set is refused by name, and leaves a kept run as it was" {
  (options, message) = each(
    ("--skip -x", "--skip -x: the plan has no such step"),
    ("--skip db --set DB=mine", "--skip db: it prints PORT, so add --set PORT=VALUE"),
    ("{skip_db} --set DIR=x", "--set DIR: no skipped step prints that name"),
    ("{skip_db} --set PORT", "--set PORT: expected NAME=VALUE"),
    ("{skip_db} --set PORT=", "--set PORT: the value can't be empty or have a newline"),
    ("{skip_db} --set 'PORT=1\n'", "--set PORT: the value can't be empty or have a newline"),
  )
  with_printing_plan(() => {
    expect run_command("up {skip_db} plan").exit_code == 0
    expect run_command("PORT=1 {each("run", "run --keep", "up")} {options} plan")
      == CommandResult { exit_code: 125, stderr: "unwind: {message}\n" }
    expect run_command("status").exit_code == 123 and history() == "up disk, up mail, up app"
  })
}

test "skipping a step doesn't cancel an earlier run's undo of it" {
  with_kept_run(() => {
    expect run_command("up --skip db plan").exit_code == 0
    expect history() == "{all_setups}, {all_undos}, up disk, up mail, up app"
  })
}

test "whatever fails, a skipped step is never run, and the others are undone" {
  set_time_limit(120s)
  plan = Plan { steps: [samples.step("db"), samples.step("app", ["db"])], test: "test" }
  with_plan(plan, () => {
    simulate(() => {
      _ = run_command("{each("run", "up")} --skip db plan")
      _ = run_command("down")
    })

    expect run_command("down").exit_code == 0
    expect not started().has("up db") and not started().has("down db")
    if started().has("up app") { expect started().has("down app") }
  })
}

const db_exports = "export DB='mine'\nexport PORT='7'\n"

test "values prints a skipped step's until nothing is owed, even if the run never came to it" {
  with_printing_plan(() => {
    next_time(each("up mail", "test"), Script { code: 1 })
    next_time("down disk", Script { code: 1 })
    _ = run_command("run --skip db --set PORT=7 --set DB=mine plan")
    expect run_command("values") == CommandResult { stdout: "export DIR='/fixture'\n{db_exports}" }
    expect run_command("recover").exit_code == 0 and run_command("values") == CommandResult {}
  })
}

test "if every step is skipped, the values last until down or a restart" (restarts: Bool) {
  with_printing_plan(() => {
    options = "{skip_db} --skip app --skip mail --skip disk --set DIR=d"
    expect run_command("up {options} plan").exit_code == 0
    expect run_command("values") == CommandResult { stdout: "export DIR='d'\n{db_exports}" }
    expect run_command("test").exit_code == 0
    if restarts { restart() } else { expect run_command("down").exit_code == 0 }
    expect run_command("values") == CommandResult {} and history() == "test"
  })
}

test "values needs the boot id only if nothing but the keeping holds them" {
  (options, code) = each(("", 0), ("--skip db --set DB=mine", 125))
  step = plans.Step { ..samples.step("db"), prints: ["DB"] }
  with_plan(Plan { steps: [step], test: "test" }, () => {
    next_time("up db", Script { steps: [:stdout("DB=fresh\n")] })
    expect run_command("up {options} plan").exit_code == 0
    deny([boot_file])
    expect run_command("values").exit_code == code
  })
}

test "a run that skips nothing has no skips in its journal" {
  with_kept_run(() => {
    expect read_file(".unwind/journal") is some(journal) and not journal.contains("skips")
  })
}
