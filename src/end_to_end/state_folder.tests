// State folders that are in use, copied or moved, and journals that can't be read.
import server/scenarios { CommandResult, main_host, read_file, run_command, write_file }
import ../samples
import ./machine {
  Crash, all_setups, all_undos, copy_journal, crash_during, deny, history, stall_in, with_plan,
}

with scenarios

test "a live run's fixtures are left alone" {
  with_plan(samples.plan(), () => {
    wrapper = stall_in("test")
    expect run_command(each("recover", "run plan", "waive app")) == CommandResult {
      exit_code: 125,
      stderr: "unwind: another unwind is using the state folder\n",
    }

    expect wrapper.wait_for_exit(2h) == 0
    expect history() == "{all_setups}, test, {all_undos}"
  })
}

type Original = live | crashed | recovered

test "a copy of the state folder runs nothing, whenever it was made" (
  moment: Crash,
  original: Original,
) {
  with_plan(samples.plan(), () => {
    wrapper = stall_in(moment.line)
    copy_journal("copy")
    if original is not :live { wrapper.signal(:kill) }
    if original is :recovered { expect run_command("recover").exit_code == 0 }

    before = history()
    ran = run_command("--state copy {each("recover", "run plan", "waive mail")}")
    expect ran.exit_code == 125 and ran.stderr.contains("is a copy of")
    expect history() == before
  })
}

test "a state folder that was moved is recovered, even if a new run has taken its place" (
  has_new_run: Bool,
) {
  with_plan(samples.plan(), () => {
    crash_during("up disk")
    copy_journal("moved")
    main_host().edit_disk((edit disk) => { _ = disk.files.swap_remove(".unwind/journal") })
    if has_new_run { crash_during("test") }
    expect run_command("--state moved recover").exit_code == 0
    expect history().ends_with("down disk")
  })
}

test "a copy that's ahead of the original is recovered" {
  with_plan(samples.plan(), () => {
    crash_during("up mail")
    copy_journal("copy")
    write_file(".unwind/journal", (read_file("copy/journal") else "").lines()[0] + "\n")
    expect run_command("--state copy recover").exit_code == 0
    expect history() == "up disk, up mail, down mail, down disk"
  })
}

test "a copy that owes nothing can start a run of its own" {
  with_plan(samples.plan(), () => {
    expect run_command("run plan").exit_code == 0
    copy_journal("copy")
    expect run_command("--state copy run plan").exit_code == 0
  })
}

test "a damaged journal is kept, and nothing is run from it" {
  with_plan(samples.plan(), () => {
    crash_during("up mail")
    damaged = (read_file(".unwind/journal") else "").replace("down disk", "down desk")
    write_file(".unwind/journal", damaged)
    expect run_command(each("recover", "run plan")).exit_code == 125
    expect history() == "up disk, up mail" and read_file(".unwind/journal") == damaged
  })
}

test "a journal that can't be read isn't taken for none" {
  with_plan(samples.plan(), () => {
    crash_during("up mail")
    deny([".unwind/journal"])
    expect run_command(each("recover", "run plan", "status")).exit_code == 125
    deny([])
    expect run_command("recover").exit_code == 0
    expect history() == "up disk, up mail, down mail, down disk"
  })
}
