#!/bin/sh
# Skipped steps, with real arguments and variables.
set -eu
. "$(dirname "$0")/helpers.sh"

begin_case "a database of my own is used, kept and replaced"
cat > plan.json <<'PLAN'
{"steps": [
  {"name": "net", "prints": ["NET"], "setup": "echo up-net >> log; echo NET=n1",
   "undo": "echo down-net >> log"},
  {"name": "db", "needs": ["net"], "prints": ["DB", "PORT"],
   "setup": "echo up-db >> log; echo DB=fresh; echo PORT=5432", "undo": "echo down-db >> log"},
  {"name": "data", "needs": ["db"], "setup": "echo \"up-data $DB\" >> log",
   "undo": "echo \"down-data $DB\" >> log"}
], "test": "echo \"$NET|$DB|$PORT\"; cat log; rm log"}
PLAN
expect_exit 0 "$PROGRAM" run --skip db --set PORT=1 --set DB=a=b --set PORT=5433 plan.json
expect_lines out "n1|a=b|5433" up-net "up-data a=b"
expect_text err skipped
expect_exit 0 "$PROGRAM" status
expect_lines out "run: ended" "test: passed" "cleanup: complete" "  data: undone" "  db: skipped" \
  "  net: undone"
expect_no_output 0 kept up --skip db --set PORT=7 --set DB=mine plan.json
expect_no_output 125 PORT run --skip db --set DB=other plan.json
expect_no_output 125 NET up --set NET=n2 plan.json
expect_exit 0 "$PROGRAM" values
expect_lines out "export NET='n1'" "export DB='mine'" "export PORT='7'"
expect_exit 0 "$PROGRAM" test
expect_lines out "n1|mine|7" "down-data a=b" down-net up-net "up-data mine"
expect_exit 0 "$PROGRAM" run --skip data plan.json
expect_lines out "n1|fresh|5432" "down-data mine" down-net up-net up-db
expect_text err skipped

begin_case "a value with every byte that's allowed reaches just the commands that rely on it"
print_every_byte > value
cat > plan <<'PLAN'
{"test": "printf %s \"$A\" | cmp - value", "steps": [
  {"name": "-a", "prints": ["A"], "setup": "false", "undo": "false"},
  {"name": "b", "setup": "[ -z \"${A+set}\" ]", "undo": "[ -z \"${A+set}\" ]"},
  {"name": "c", "needs": ["-a"], "setup": "printf %s \"$A\" | cmp - value",
   "undo": "printf %s \"$A\" | cmp - value"}
]}
PLAN
export A=caller
expect_no_output 125 "--set A=" up --skip -a plan
[ ! -e .unwind ] || fail "a run that was refused made a state folder"
expect_exit 0 "$PROGRAM" up --skip -a --set "A=$(cat value)" plan
expect_exit 0 "$PROGRAM" test
(eval "$("$PROGRAM" values)" && printf %s "$A" | cmp - value)
expect_exit 0 "$PROGRAM" down
