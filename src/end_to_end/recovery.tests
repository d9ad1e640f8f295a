// What later invocations make of a run that still owes something.
import exec { Script }
import tasks
import server/scenarios {
  CommandResult, power_loss, read_file_bytes, run_command, wait, write_file,
}
import ../plans { Plan }
import ../records
import ../runs { Stage }
import ../samples
import ./machine {
  Crash, all_setups, all_undos, crash_during, history, next_time, stall_in, started, with_plan,
}

with scenarios

test "recovery finishes what a killed run owed, without the plan's file" (crash: Crash) {
  with_plan(samples.plan(), () => {
    crash_during(crash.line)
    write_file("plan", "")
    expect run_command("recover").exit_code == 0
    expect history().ends_with(crash.history)
  })
}

test "a new run starts only once the earlier one is cleaned up" {
  with_plan(samples.plan(), () => {
    crash_during("up disk")
    next_time("down disk", Script { code: 1 })
    expect run_command("run plan").exit_code == 121
    expect run_command("run plan").exit_code == 0
    expect history() == "up disk, down disk, down disk, {all_setups}, test, {all_undos}"
  })
}

test "recoveries that race run each undo once" {
  with_plan(samples.plan(), () => {
    crash_during("test")
    _ = simulate(only: [], () => tasks.map_index(3, _ => run_command("recover")))
    expect history() == "{all_setups}, test, {all_undos}"
  })
}

test "status tells a live run from a dead one, and runs nothing" {
  with_plan(Plan { steps: [samples.step("db")], test: "test" }, () => {
    expect run_command("status") == CommandResult { stderr: "unwind: no run is recorded\n" }
    wrapper = stall_in("test")
    expect run_command("status") == CommandResult {
      exit_code: 122,
      stdout: "run: in progress\ntest: running\ncleanup: incomplete\n  db: owed\n",
    }

    wrapper.signal(:kill)
    wait(1m)
    expect run_command("status").stdout.starts_with("run: ended\ntest: result unknown")
    expect history() == "up db, test"
    expect run_command("recover").exit_code == 0 and run_command("status").exit_code == 0
  })
}

test "waiving an undo that keeps failing frees what it held back" {
  with_plan(samples.plan(), () => {
    Exec.register("/bin/sh", Script { code: 1 }, ["down app"])
    expect run_command("waive app").exit_code == 125
    expect run_command("run plan").exit_code == 122
    expect run_command("waive db") == CommandResult {
      exit_code: 125,
      stderr: "unwind: app needs db, so undo or waive app first\n",
    }

    expect run_command("waive mail").exit_code == 125 and run_command("waive x").exit_code == 125
    expect run_command("waive app").exit_code == 0
    expect run_command("recover").stderr.contains("cleanup: complete\n  app: waived\n")
    expect history() == "{all_setups}, test, down app, down mail, down db, down disk"
  })
}

// The model is worked out from the spec's words. A step relies on what it needs, and on whatever
// those rely on.
data Drawn { needs: [Bool; 5], setup_luck: u8, undo_fails: Bool }

fn relies_on(steps: [Drawn], later: Int, index: Int) -> Bool {
  for need in 0..later {
    if steps[later].needs[need] and (need == index or relies_on(steps, need, index)) { return true }
  }

  false
}

fn Drawn.setup_fails(self) -> Bool { @setup_luck % 8 == 7 }

fn plan_of(steps: [Drawn]) -> Plan {
  var plan = Plan { steps: [], test: "test" }
  for index, step in steps {
    plan.steps.push(samples.step("s{index}"))
    for need in 0..index {
      if step.needs[need] { plan.steps[index].needs.push("s{need}") }
    }
  }

  plan
}

test "a run and its recovery match a simple model" (steps: [Drawn; 5], test_fails: Bool) {
  failed_setup = steps.find_where(step => step.setup_fails())
  begun = (failed_setup else 4) + 1
  var in_run = List<Text>(), in_recovery = List<Text>(), failed_undos = List<Int>()
  for index in 0..begun { in_run.push("up s{index}") }
  if failed_setup is none { in_run.push("test") }
  for index in reverse 0..begun {
    is_held = failed_undos.any(failed => relies_on(steps, failed, index))
    if not is_held { in_run.push("down s{index}") }
    if not is_held and steps[index].undo_fails { failed_undos.push(index) }
    if is_held or steps[index].undo_fails { in_recovery.push("down s{index}") }
  }

  cleanup_code = if failed_undos.is_empty() { 0 } else { 122 }
  code = if failed_setup is not none { 121 } else if test_fails { 3 } else { cleanup_code }
  with_plan(plan_of(steps), () => {
    if failed_setup is some(index) { next_time("up s{index}", Script { code: 1 }) }
    if test_fails { next_time("test", Script { code: 3 }) }
    for index in failed_undos { next_time("down s{index}", Script { code: 1 }) }
    expect run_command("run plan").exit_code == code
    expect started() == in_run
    expect run_command("recover").exit_code == 0
    expect started() == in_run + in_recovery
  })
}

// Each step's stage, as the journal on the disk has it.
fn recorded_stages(plan: Plan) -> List<Stage> {
  journal = read_file_bytes(".unwind/journal") else return plan.steps.map(_ => Stage.untouched)
  records.replay(journal).run.steps.map(step => step.stage)
}

test "whatever fails, all that was set up is undone, and no finished undo is repeated" {
  plan = Plan { steps: [samples.step("disk"), samples.step("db", ["disk"])], test: "test" }
  with_plan(plan, () => {
    Exec.register("/bin/sh", Script { code: 3 }, ["test"])
    simulate(() => {
      expect run_command("run plan").exit_code != 0
      _ = run_command("recover")
    })

    stages = recorded_stages(plan)
    earlier = started().size
    expect run_command("recover").exit_code == 0
    for index, step in plan.steps {
      expect started()[earlier..].has(step.undo) == (stages[index] is :owed)
      if started().has(step.setup) { expect started().has(step.undo) }
    }

    order: List<Text> = ["up disk", "up db", "test", "down db", "down disk"]
    expect started().filter_map(line => order.find(line)).is_sorted()
    if started().has("down db") { expect started().has("up disk") }

    settled = history()
    power_loss()
    expect run_command("recover").exit_code == 0 and history() == settled
  })
}
