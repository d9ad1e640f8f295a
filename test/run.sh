#!/bin/sh
# Whole runs, with real shells, streams and files.
set -eu
. "$(dirname "$0")/helpers.sh"

begin_case "standard input and output are the test's"
cat > plan <<'PLAN'
{"test": "cat; exit 3", "steps": [{"name": "a", "setup": "cat", "undo": "echo down; false; true"}]}
PLAN
echo hello | expect_exit 3 "$PROGRAM" run plan
expect_lines out hello
expect_lines err \
  "unwind: setup a: passed" \
  "unwind: test: failed with exit code 3" \
  "down" \
  "unwind: undo a: failed with exit code 1" \
  "test: failed with exit code 3" \
  "cleanup: incomplete" \
  "  a: owed (undo: failed with exit code 1)"

begin_case "cleanup goes on when nobody reads the wrapper's output"
cat > plan <<'PLAN'
{"test": "yes", "steps": [{"name": "a", "setup": "touch fixture", "undo": "echo; rm fixture"}]}
PLAN
"$PROGRAM" run plan 2>&1 | head -n 2 > out
expect_lines out "unwind: setup a: passed" y
[ ! -e fixture ] || fail "the fixture was left"

begin_case "SIGTERM reaches the test, and ends the wrapper once it has unwound"
cat > plan <<'PLAN'
{"test": "trap 'sleep 0.2; echo stopped >> log; exit 0' TERM; sleep 60 & touch ready; wait",
 "steps": [{"name": "a", "setup": "true", "undo": "echo undo >> log"}]}
PLAN
start_wrapper run plan
kill -TERM "$wrapper"
expect_exit 143 wait "$wrapper"
expect_lines log stopped undo
expect_text wrapper.log "test: interrupted"

begin_case "a setup that can't start isn't undone, and an undo that can't start stays owed"
mkdir work
cat > plan <<'PLAN'
{"test": "true", "steps": [
  {"name": "a", "setup": "rmdir ../work", "undo": "echo a >> ../log"},
  {"name": "b", "setup": "true", "undo": "echo b >> ../log"}
]}
PLAN
state=$PWD/state
expect_exit 121 env -C work "$PROGRAM" --state "$state" run ../plan
reason="couldn't start: the run's working folder is gone: $(pwd -P)/work"
expect_text err "test: not run (setup b: $reason)"
expect_text err "a: owed (undo: $reason)"
mkdir work
expect_exit 0 "$PROGRAM" --state "$state" recover
expect_lines log a

begin_case "a test times out, and an undo fails and holds back only what it needs"
cat > plan <<'PLAN'
{"test": "echo tested; sleep 30", "test_timeout": 2, "steps": [
  {"name": "net", "setup": "mkdir net", "undo": "rmdir net"},
  {"name": "db", "needs": ["net"], "setup": "mkdir db; touch db/stuck", "undo": "rmdir db"},
  {"name": "mail", "setup": "mkdir mail", "undo": "rmdir mail"},
  {"name": "data", "needs": ["db"], "setup": "touch db/rows", "undo": "rm db/rows"}
]}
PLAN
expect_exit 0 "$PROGRAM" check plan
expect_lines out "the plan is valid, and has 4 steps"
expect_exit 124 "$PROGRAM" run plan
expect_lines out tested
expect_text err incomplete
expect_exit 122 "$PROGRAM" status
expect_lines out "run: ended" "test: timed out" "cleanup: incomplete" "  data: undone" \
  "  mail: undone" "  db: owed (undo: failed with exit code 1)" "  net: held back by db"
expect_no_output 125 needs waive net
