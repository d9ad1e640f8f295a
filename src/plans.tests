// Parses a plan whose steps have these fields, besides their commands.
fn parse_steps(fields: [Str]) -> Plan {
  steps = fields.map(more => `{"setup": "up", "undo": "down", ` + more + "}").join(",")
  parse(`{"test": "make", "steps": [` + steps + "]}")
}

test "a plan is read with its needs, values and timeouts" {
  plan =
    parse_steps([`"name": "a", "prints": ["DIR"]`, `"name": "b", "needs": ["a"], "timeout": 1.5`])
  expect plan == Plan {
    steps: [
      Step { name: "a", setup: "up", undo: "down", prints: ["DIR"] },
      Step { name: "b", setup: "up", undo: "down", needs: ["a"], timeout: 1500ms },
    ],
    test: "make",
  }
}

test "a step can need only an earlier one" {
  need = each("a", "b", "nobody")
  expect parse_steps([`"name": "a", "needs": ["` + need + `"]`, `"name": "b"`]) fails :unknown_need(
    "a",
    _,
  )
}

test "no step or value is named twice" {
  expect parse_steps([`"name": "a"`, `"name": "a"`]) fails :repeated_step("a")
  expect parse_steps([
    `"name": "a", "prints": ["X"]`,
    `"name": "b", "prints": ["X"]`,
  ]) fails :repeated_value("X")
}

test "a value can't have a name that the shell would overwrite" {
  name = each("IFS", "OPTIND", "PPID", "PWD", "BASH", "OLDPWD", "RANDOM", "SECONDS")
  expect parse_steps([`"name": "a", "prints": ["` + name + `"]`]) fails :shell_variable(_)
}

test "a bad name, timeout or field is refused" {
  fields = each(
    `"name": ""`,
    `"name": "a b"`,
    `"name": "a", "prints": ["1X"]`,
    `"name": "a", "prints": ["X;reboot"]`,
    `"name": "a", "prints": ["UNWIND_RUN"]`,
    `"name": "a", "timeout": 0`,
    `"name": "a", "timeout": -1`,
    `"name": "a", "need": []`,
  )
  expect parse_steps([fields]) fails :malformed(_)
}

test "a step needs an undo that can be started" {
  too_long = `, "undo": "` + "x".repeat(max_argument_bytes + 1) + `"`
  undo = each("", `, "undo": " "`, `, "undo": "a\u0000"`, too_long)
  expect parse(
    `{"test": "t", "steps": [{"name": "a", "setup": "up"` + undo + "}]}"
  ) fails :malformed(_)
}
