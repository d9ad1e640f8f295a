// Random histories of one state folder, against a model. The model is worked out from README.md
// and NOTES.md, and shares no logic with the program.
import exec { Script, ScriptStep }
import json
import random
import server/scenarios {
  CommandResult, becomes_true, run_command, start_command, wait, write_file,
}
import ../plans { Plan, Step }
import ./machine { line_position, restart, with_machine }

with scenarios

const step_count = 4
const time_limit = 10s

// The name that each step may print. The caller has a variable by each.
const names: List<Text> = ["V0", "PATH", "V2", "V3"]
const caller_variables = "V0=caller PATH=caller V2=caller V3=caller"

// What becomes of a command. The last three happen to the wrapper while the command runs.
table Fate    | report: Str               | exit_code: Int {
  passes      | "passed"                  | 0
  exits_3     | "failed with exit code 3" | 3
  times_out   | "timed out"               | 124
  cant_start  | "couldn't start"          | 121
  terminated  | "interrupted"             | 121
  killed      | "result unknown"          | 121
  power_fails | "result unknown"          | 121
}

// With the last two, a setup prints its value and then writes over its output.
type Printing = whole_line | no_newline | nothing | twice | contradicted | wiped | wiped_and_printed

fn Fate.is_failure(self) -> Bool { self is :exits_3 | :times_out }

type Standing = absent | owed | undone | waived | skipped

data Fixture {
  needs: List<Int>,
  prints: Bool,
  standing: Standing = :absent,
  value: Text? = none,
  has_lost_value: Bool = false,
}

// The latest run. Its number is in each of its lines and values, and is 0 until there's been one.
data ModelRun {
  number: Int = 0,
  fixtures: List<Fixture> = [],
  tries: List<Fate> = [],
  is_kept: Bool = false,
  cut_off_setup: Int? = none,  // Its value isn't recorded until a recovery or a waiver.
}

fn ModelRun.relies_on(self, later: Int, index: Int) -> Bool {
  @fixtures[later].needs.any(need => need == index or @relies_on(need, index))
}

fn ModelRun.is_held_back(self, index: Int) -> Bool {
  for later, fixture in @fixtures {
    if fixture.standing is :owed and @relies_on(later, index) { return true }
  }

  false
}

fn ModelRun.can_settle(self, index: Int) -> Bool {
  not @is_kept and @fixtures.get(index)?.standing == :owed and not @is_held_back(index)
}

fn ModelRun.cleanup_code(self) -> Int {
  if @is_kept { return 123 }
  if @fixtures.any(fixture => fixture.standing is :owed) { 122 } else { 0 }
}

// A command's line and the variables that it sees. `step` is none for the test.
fn ModelRun.describe(self, line: Str, step: Int?) -> Text {
  var text = copy line
  for index, fixture in @fixtures {
    is_visible = if step is some(own) { own == index or @relies_on(own, index) } else { true }
    if fixture.prints and is_visible and fixture.value is some(value) {
      text.add(" {names[index]}={value}")
    } else if not fixture.prints or names[index] == "PATH" {
      text.add(" {names[index]}=caller")
    }
  }

  text
}

fn ModelRun.plan(self) -> Plan {
  var steps = List<Step>()
  for index, fixture in @fixtures {
    steps.push(Step {
      name: "s{index}",
      setup: "up {@number}.{index}",
      undo: "down {@number}.{index}",
      needs: fixture.needs.map(need => "s{need}"),
      prints: if fixture.prints { [names[index]] } else { [] },
      timeout: time_limit,
    })
  }

  Plan { steps, test: "test {@number}", test_timeout: time_limit }
}

fn ModelRun.options(self) -> Text {
  var options = ""
  for index, fixture in @fixtures {
    if fixture.standing is not :skipped { continue }
    options.add(" --skip s{index}")
    if fixture.value is some(value) { options.add(" --set {names[index]}={value}") }
  }

  options
}

// How each line of `status` begins.
fn ModelRun.status(self) -> List<Text> {
  if @number == 0 { return [] }
  var lines: List<Text> = ["run: ended", "test: {@tries.last()?.report else "not run"}"]
  if @tries.size > 1 {
    lines.push("tries: {@tries.size} ({@tries.count(fate => fate.is_failure())} failed)")
  }

  lines.push(match @cleanup_code() {
    0 => "cleanup: complete"
    123 => "cleanup: kept"
    else => "cleanup: incomplete"
  })

  for index, fixture in reverse @fixtures {
    if fixture.standing is :absent { continue }
    if fixture.standing is :skipped {
      lines.push("  s{index}: skipped")
      continue
    }

    var state = Text(if @is_held_back(index) { "held back" } else { fixture.standing.name })
    if fixture.standing is :owed and fixture.has_lost_value {
      state.add(" ({names[index]} was lost)")
    }

    lines.push("  s{index}: {if @is_kept { "kept" } else { state[..] }}")
  }

  lines
}

fn ModelRun.exports(self) -> Text {
  var lines = ""
  for index, fixture in @fixtures {
    is_shown = fixture.standing is :owed or (fixture.standing is :skipped and @cleanup_code() != 0)
    if not is_shown or not fixture.prints or @cut_off_setup == index { continue }
    if fixture.value is some(value) { lines.add("export {names[index]}='{value}'\n") }
  }

  lines
}

// Plays an invocation ahead of the program. It draws each command's fate and scripts it.
data Model {
  rng: random.Rng,
  may_keep: Bool,
  may_skip: Bool,
  run: ModelRun = ModelRun {},
  commands: List<Text> = [],  // Every command that should have started, in order.
  blows: List<(Int, Fate)> = [],  // What to do to this invocation, and after how many commands.
  overwrites: List<(Int, Text)> = [],  // What to put in place of a setup's output, and when.
}

fn Model.has_died(self) -> Bool { @blows.any(blow => blow.1 is :killed | :power_fails) }

// A run has to get past all of its setups to be kept.
fn Model.setup_luck(self) -> Int {
  if @may_keep { 4 } else { 1 }
}

fn Model.start(edit self, line: Str, step: Int?, output: Str = "", lasts: Duration = 0s) -> Fate {
  // Most setups have to pass, or few runs would reach the test.
  odds = if line.starts_with("up") { 8 * @setup_luck() } else { 3 }
  fate = if @rng.below(odds) == 0 { Fate.all[1 + @rng.below(Fate.all.size - 1)] } else { :passes }
  duration = match fate {
    :passes | :exits_3 | :cant_start => lasts
    :terminated => time_limit / 2
    :times_out | :killed | :power_fails => 1h
  }

  var steps: List<ScriptStep> = [:sleep(duration)]
  if not output.is_empty() { steps.insert(0, :stdout(output)) }
  code = if fate is :exits_3 { 3 } else { 0 }
  Exec.register_once("/bin/sh", Script { steps, code, runnable: fate is not :cant_start }, [line])
  @commands.push(@run.describe(line, step))
  if fate is :terminated | :killed | :power_fails { @blows.push((@commands.size, fate)) }
  fate
}

// Returns whether the run can go on.
fn Model.set_up(edit self, index: Int) -> Bool {
  if @run.fixtures[index].standing is :skipped { return true }
  value = "{@run.number}.{index}"
  printing = if @rng.below(3 * @setup_luck()) == 0 {
    Printing.all[1 + @rng.below(Printing.all.size - 1)]
  } else {
    :whole_line
  }

  line = "{names[index]}={value}\n"
  output = match printing {
    :whole_line | :wiped | :wiped_and_printed => line
    :twice => line + line
    :contradicted => match @rng.below(4) {
      0 => "{line}{names[index]}=stray\n{line}"
      1 => "{line}{names[index]}=stray"
      2 => "{line}{names[index]}=\n"
      else => "{names[index]}=\n{line}"
    }
    :no_newline => "{names[index]}={value}"
    :nothing => ""
  }

  wipes = printing is :wiped | :wiped_and_printed
  fate = @start("up {value}", index, output, lasts: if wipes { time_limit / 2 } else { 0s })
  if fate is :cant_start { return false }
  if wipes {
    @overwrites.push((@commands.size, if printing is :wiped { "made\n" } else { output }))
  }

  if fate is :killed | :power_fails { @run.cut_off_setup = index }
  edit fixture = @run.fixtures[index]
  fixture.standing = :owed
  fixture.has_lost_value = fixture.prints and printing is :wiped | :contradicted
  if printing is :whole_line | :twice | :wiped_and_printed
      or (printing is :no_newline and fate is :passes) {
    fixture.value = value
  }

  fate is :passes and (fixture.value is not none or not fixture.prints)
}

fn Model.unwind(edit self) -> Int {
  if not @has_died() { @run.cut_off_setup = none }
  for index in reverse 0..@run.fixtures.size {
    if @has_died() or not @run.can_settle(index) or @run.fixtures[index].has_lost_value { continue }

    // A signal doesn't stop an undo.
    if @start("down {@run.number}.{index}", index) is :passes | :terminated {
      @run.fixtures[index].standing = :undone
    }
  }

  @run.cleanup_code()
}

fn Model.take_down(edit self) -> Int {
  @run.is_kept = false
  @unwind()
}

fn Model.try_test(edit self) -> Fate {
  fate = @start("test {@run.number}", none)
  @run.tries.push(fate)
  if fate is :power_fails { @run.is_kept = false }
  fate
}

fn Model.draw_run(edit self) -> ModelRun {
  var run = ModelRun { number: @run.number + 1 }
  for index in 0..step_count {
    var needs = List<Int>()
    for earlier in 0..index {
      if @rng.below(5) < 2 { needs.push(earlier) }
    }

    var fixture = Fixture { needs, prints: @rng.below(4) > 0 }
    if @may_skip and @rng.below(5) < 2 {
      fixture.standing = :skipped
      if fixture.prints { fixture.value = "mine.{run.number}.{index}" }
    }

    run.fixtures.push(fixture)
  }

  run
}

fn Model.draw_new_run(edit self, command: Str) -> (Text, Int) {
  next = @draw_run()
  write_file("plan", json.encode(next.plan()))
  ("{command}{next.options()} plan", @run_plan(command, next))
}

fn Model.run_plan(edit self, command: Str, next: ModelRun) -> Int {
  if @take_down() != 0 or not @blows.is_empty() { return 121 }

  @run = next
  var passed = 0
  while passed < step_count and @set_up(passed) { passed += 1 }
  if passed == step_count and command == "up" {
    @run.is_kept = true
    return 0
  }

  if passed == step_count {
    @run.is_kept = @try_test().is_failure() and command == "run --keep"
  }

  cleanup_code = @unwind()
  if @run.tries == [Fate.passes] { cleanup_code } else { @run.tries.last()?.exit_code else 121 }
}

fn Model.waive(edit self, index: Int) -> Int {
  @run.cut_off_setup = none
  if not @run.can_settle(index) { return 125 }
  @run.fixtures[index].standing = :waived
  0
}

// Draws the next invocation, and returns its arguments and its exit code if nothing strikes it.
fn Model.draw_invocation(edit self) -> (Text, Int) {
  @blows.clear()
  @overwrites.clear()
  step = @rng.below(step_count)
  if @may_keep and @rng.below(4) > 0 { return @draw_keeping() }
  match @rng.below(if @run.cleanup_code() == 0 { 8 } else { 5 }) {
    0 => ("recover", @unwind())
    1 | 2 if @run.cleanup_code() != 0 or step == 0 => ("waive s{step}", @waive(step))
    else => @draw_new_run("run")
  }
}

fn Model.draw_keeping(edit self) -> (Text, Int) {
  match @rng.below(if @run.is_kept { 12 } else { 7 }) {
    0 => ("down", @take_down())
    1 | 2 | 3 => @draw_new_run("up")
    4 | 5 => @draw_new_run("run --keep")
    else => ("test", if @run.is_kept { @try_test().exit_code } else { 125 })
  }
}

// Each command that the program has started, with the variables that its line would see.
fn started() -> List<Text> {
  var commands = List<Text>()
  for at, words in Exec.calls {
    var text = copy words[line_position]
    for index in 0..step_count {
      if words[2].contains("unset {names[index]};") { continue }
      given = Exec.start_settings[at].env.first_where(variable => variable.name == names[index])
      text.add(" {names[index]}={given?.value else "caller"}")
    }

    commands.push(text)
  }

  commands
}

fn check_invocation(edit model: Model) {
  (arguments, code) = model.draw_invocation()
  wrapper = start_command("{caller_variables} {arguments}")
  for (count, contents) in model.overwrites {
    expect becomes_true(5m, () => Exec.calls.size >= count)
    wait(1s)
    write_file(".unwind/setup.stdout", contents)
  }

  for (count, fate) in model.blows {
    expect becomes_true(5m, () => Exec.calls.size >= count)
    wait(1s)
    match fate {
      :power_fails => restart()
      :killed => wrapper.signal(:kill)
      else => wrapper.signal(:term)
    }
  }

  exit_code = wrapper.wait_for_exit(5m)
  expect started() == model.commands
  if not model.has_died() {
    expect exit_code == if model.blows.is_empty() { code } else { 143 }
  }

  if model.run.is_kept and model.rng.below(8) == 0 {
    restart()
    model.run.is_kept = false
  }

  expect run_command("values") == CommandResult { stdout: model.run.exports() }
  status = run_command("status")
  lines = status.stdout.lines()
  expect status.exit_code == model.run.cleanup_code() and lines.size == model.run.status().size
  for at, start in model.run.status() { expect lines[at].first_bytes(start.size) == start }
}

fn check_history(seed: u64, may_keep: Bool, may_skip: Bool = false) {
  with_machine(() => {
    var model = Model { rng: random.new(seed), may_keep, may_skip }
    for _ in 0..10 { check_invocation(edit model) }
  })
}

test "runs, crashes, signals, recoveries and waivers match a simple model" (seed: u64) {
  check_history(seed, may_keep: false)
}

test "so they do among kept runs, their tries and restarts" (seed: u64) {
  check_history(seed, may_keep: true)
}

test "and when steps are skipped" (seed: u64) {
  check_history(seed, may_keep: each(false, true), may_skip: true)
}
