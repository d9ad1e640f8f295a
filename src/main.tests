// The command line. The tests in end_to_end/ run main too, and are grouped by subject.
import server/scenarios { CommandResult, run_command, write_file }

with scenarios

test "check says whether a plan is valid" {
  scenarios.run(main, autostart: false, () => {
    expect run_command("check plan")
      == CommandResult { exit_code: 125, stderr: "unwind: \"plan\": no such file or folder\n" }
    write_file("plan", `{"steps": [], "test": "make"}`)
    expect run_command("check plan")
      == CommandResult { stdout: "the plan is valid, and has 0 steps\n" }
    write_file("plan", `{"steps": []}`)
    expect run_command("check plan") == CommandResult {
      exit_code: 125,
      stderr: "unwind: the plan is invalid: \"test\": is needed\n",
    }

    expect run_command("check").exit_code == 125
    expect run_command("--help").exit_code == 0
  })
}
