// The simulated machine on which the tests in this folder run the real main. The scripts in test/
// use real processes.
import exec { Script }
import json
import server/scenarios {
  HostProcess, main_host, power_loss, read_file, run_command, start_command, wait, write_file,
}
import ../main
import ../plans { Plan }
import ../samples

with scenarios

pub const boot_file = "/proc/sys/kernel/random/boot_id"

// Where a plan's line is among the words that start its shell.
pub const line_position = 7

// The lines of `samples.plan`, in the order that they're run.
pub const all_setups = "up disk, up mail, up db, up app"
pub const all_undos = "down app, down db, down mail, down disk"

// The machine has what unwind reads of /proc, and nothing else.
pub fn with_machine(scene: fn()) {
  scenarios.run(
    main.main,
    autostart: false,
    files: [("/proc/1/environ", ""), (boot_file, "first\n")],
    scene,
  )
}

// Every command of the plan passes, unless the scene gives it another script.
pub fn with_plan(plan: Plan, scene: fn()) {
  with_machine(() => {
    write_file("plan", json.encode(plan))
    Exec.register("/bin/sh", Script {})
    scene()
  })
}

// The scene begins with a kept run of the sample plan.
pub fn with_kept_run(scene: fn()) {
  with_plan(samples.plan(), () => {
    expect run_command("up plan").exit_code == 0
    scene()
  })
}

pub fn next_time(line: Str, script: Script) { Exec.register_once("/bin/sh", script, [line]) }

// Starts unwind, and returns it a minute into this line. The line does the script's steps, and then
// takes an hour to end.
pub fn stall_in(line: Str, arguments: Str = "run plan", script: Script = Script {}) -> HostProcess {
  next_time(line, Script { ..script, steps: script.steps + [:sleep(1h)] })
  wrapper = start_command(arguments)
  wait(1m)
  wrapper
}

pub fn crash_during(line: Str) {
  wrapper = stall_in(line)
  wrapper.signal(:kill)
  expect wrapper.wait_for_exit(1s) == 137
}

// A moment in a run of the sample plan, and how its history ends once it has been cleaned up.
pub table Crash | line: Str | history: Str {
  in_setup      | "up mail" | "up disk, up mail, down mail, down disk"
  in_test       | "test"    | "test, down app, down db, down mail, down disk"
  in_undo       | "down db" | "test, down app, down db, down db, down mail, down disk"
}

// The boot id is another once any command has started since the last restart.
pub fn restart() {
  power_loss()
  write_file(boot_file, "after {Exec.calls.size} commands\n")
}

// The plan's lines that have been started, in order.
pub fn started() -> List<Text> { Exec.calls.map(words => words[line_position]) }

pub fn history() -> Text { started().join(", ") }

pub fn deny(paths: List<Text>) { main_host().edit_disk((edit disk) => disk.denied = paths) }

pub fn copy_journal(folder: Str) {
  write_file("{folder}/journal", read_file(".unwind/journal") else panic("there's a journal"))
}
