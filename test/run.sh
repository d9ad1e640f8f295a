#!/bin/sh
# Whole runs, with real shells, streams and files.
set -eu
. "$(dirname "$0")/helpers.sh"

begin_case "standard input and output are the test's"
cat > plan <<'PLAN'
{"test": "cat; exit 3", "steps": [{"name": "a", "setup": "cat", "undo": "echo down; false; true"}]}
PLAN
echo hello | expect_exit 3 "$PROGRAM" run plan
expect_lines out hello
expect_lines err \
  "unwind: setup a: passed" \
  "unwind: test: failed with exit code 3" \
  "down" \
  "unwind: undo a: failed with exit code 1" \
  "test: failed with exit code 3" \
  "cleanup: incomplete" \
  "  a: owed (undo: failed with exit code 1)"

begin_case "what the test leaves running is stopped before the first undo"
cat > plan <<'PLAN'
{"test": "exec 9> lock; flock 9; setsid sleep 60 &",
 "steps": [{"name": "a", "setup": "true", "undo": "flock -n lock true"}]}
PLAN
expect_exit 0 "$PROGRAM" run plan

begin_case "cleanup goes on when nobody reads the wrapper's output"
cat > plan <<'PLAN'
{"test": "yes", "steps": [{"name": "a", "setup": "touch fixture", "undo": "echo; rm fixture"}]}
PLAN
"$PROGRAM" run plan 2>&1 | head -n 2 > out
expect_lines out "unwind: setup a: passed" y
[ ! -e fixture ] || fail "the fixture was left"

begin_case "a state folder that others can write is refused"
mkdir .unwind
for mode in 777 770 707; do
  chmod "$mode" .unwind
  expect_exit 125 "$PROGRAM" recover
  expect_text err "writable by nobody else"
done

begin_case "a new state folder and its journal are private, whatever the umask"
echo '{"test": "true", "steps": []}' > plan
(umask 0 && expect_exit 0 "$PROGRAM" run plan)
expect_exit 0 stat -c %a .unwind .unwind/journal
expect_lines out 700 600

begin_case "SIGTERM reaches the test, and ends the wrapper once it has unwound"
cat > plan <<'PLAN'
{"test": "trap 'sleep 0.2; echo stopped >> log; exit 0' TERM; sleep 60 & touch ready; wait",
 "steps": [{"name": "a", "setup": "true", "undo": "echo undo >> log"}]}
PLAN
start_wrapper run plan
kill -TERM "$wrapper"
expect_exit 143 wait "$wrapper"
expect_lines log stopped undo
expect_text wrapper.log "test: interrupted"

begin_case "a setup that times out is stopped with all that it started"
cat > plan <<'PLAN'
{"test": "true", "steps": [
  {"name": "a", "setup": "true", "undo": "flock -n lock true"},
  {"name": "b", "timeout": 2, "setup": "setsid flock lock sleep 60 & wait", "undo": "true"}
]}
PLAN
expect_exit 121 "$PROGRAM" run plan
expect_text err "test: not run (setup b: timed out)"
expect_text err "a: undone"

begin_case "a command whose tracker is killed is stopped before its undo"
cat > plan <<'PLAN'
{"test": "true", "steps": [{
  "name": "a",
  "setup": "exec 9> lock; flock 9; sleep 60 & kill -KILL $PPID; wait",
  "undo": "flock -n lock true"
}]}
PLAN
expect_exit 121 "$PROGRAM" run plan
expect_text err "cleanup: complete"

begin_case "an undo can leave a server running"
cat > plan <<'PLAN'
{"test": "true", "steps": [
  {"name": "a", "setup": "true", "undo": "exec 9> lock; flock 9; sleep 60 & echo $! > pid"}
]}
PLAN
expect_exit 0 "$PROGRAM" run plan
expect_exit 1 flock -n lock true
kill "$(cat pid)"

begin_case "a test that's stopped for using the terminal did start, and has no result"
cat > plan <<'PLAN'
{"test": "kill -TTIN $$; sleep 60", "steps": [{"name": "a", "setup": "true", "undo": "true"}]}
PLAN
expect_exit 121 "$PROGRAM" run plan
expect_text err "test: stopped for using the terminal"
expect_text err "a: undone"

begin_case "a setup that can't start isn't undone, and an undo that can't start stays owed"
mkdir work
cat > plan <<'PLAN'
{"test": "true", "steps": [
  {"name": "a", "setup": "rmdir ../work", "undo": "echo a >> ../log"},
  {"name": "b", "setup": "true", "undo": "echo b >> ../log"}
]}
PLAN
state=$PWD/state
expect_exit 121 env -C work "$PROGRAM" --state "$state" run ../plan
reason="couldn't start: the run's working folder is gone: $(pwd -P)/work"
expect_text err "test: not run (setup b: $reason)"
expect_text err "a: owed (undo: $reason)"
mkdir work
expect_exit 0 "$PROGRAM" --state "$state" recover
expect_lines log a

begin_case "cleanup goes on if the test replaces the working folder, state folder and all"
mkdir work
cat > plan <<'PLAN'
{"test": "cd ..; rm -r work; mkdir work",
 "steps": [{"name": "a", "setup": "true", "undo": "echo undo >> ../log"}]}
PLAN
expect_exit 0 env -C work "$PROGRAM" run ../plan
expect_exit 0 env -C work "$PROGRAM" recover
expect_text err "a: undone"
expect_lines log undo

begin_case "restoring a snapshot of the working folder doesn't take the journal back in time"
mkdir work
cat > plan <<'PLAN'
{"test": "cp -a ../snapshot/. .", "steps": [
  {"name": "a", "setup": "cp -a . ../snapshot", "undo": "echo a >> ../log"},
  {"name": "b", "setup": "true", "undo": "echo b >> ../log"}
]}
PLAN
expect_exit 0 env -C work "$PROGRAM" run ../plan
expect_exit 0 env -C work "$PROGRAM" recover
expect_lines log b a

# It's left behind by a test, and takes 3 seconds to obey SIGTERM.
write_lingering slow_leftover <<'SCRIPT'
trap 'trap "" TERM; sleep 0.5; touch ready; sleep 2.5; echo gone >> log; exit' TERM
touch started
SCRIPT

# Writes a plan with this timeout, whose test leaves that running and then runs this line.
write_lingering_plan() {
  cat > plan <<PLAN
{"test": "sh ../slow_leftover & sleep 0.3; until [ -e started ]; do sleep 0.1; done; $2",
 "test_timeout": $1,
 "steps": [{"name": "a", "setup": "true", "undo": "echo undo >> log"}]}
PLAN
}

# The arguments are how the test ends, and the exit code and the report that this has to give.
check_ending() {
  begin_case "a test that ends by '$1' keeps its result, if its time runs out as its leftovers stop"
  write_lingering_plan 3 "$1"
  expect_exit "$2" "$PROGRAM" run plan
  expect_text err "test: $3"
  expect_lines log gone undo

  begin_case "so it does if a signal comes then"
  write_lingering_plan null "$1"
  start_wrapper run plan
  kill -TERM "$wrapper"
  expect_exit 143 wait "$wrapper"
  expect_text wrapper.log "test: $3"
  expect_lines log gone undo
}

check_ending "exit 3" 3 "failed with exit code 3"
check_ending "exit 0" 0 "passed"
check_ending 'kill -KILL $$' 137 "killed by signal 9"

begin_case "a test that ends only because it's stopped has timed out, whatever it exits with"
for own_code in 0 3; do
  cat > plan <<PLAN
{"test": "trap 'exit $own_code' TERM; sleep 60 & wait", "test_timeout": 0.5, "steps": []}
PLAN
  expect_exit 124 "$PROGRAM" run plan
done

begin_case "a test times out, and an undo fails and holds back only what it needs"
cat > plan <<'PLAN'
{"test": "echo tested; sleep 30", "test_timeout": 2, "steps": [
  {"name": "net", "setup": "mkdir net", "undo": "rmdir net"},
  {"name": "db", "needs": ["net"], "setup": "mkdir db; touch db/stuck", "undo": "rmdir db"},
  {"name": "mail", "setup": "mkdir mail", "undo": "rmdir mail"},
  {"name": "data", "needs": ["db"], "setup": "touch db/rows", "undo": "rm db/rows"}
]}
PLAN
expect_exit 0 "$PROGRAM" check plan
expect_lines out "the plan is valid, and has 4 steps"
expect_exit 124 "$PROGRAM" run plan
expect_lines out tested
expect_text err incomplete
expect_exit 122 "$PROGRAM" status
expect_lines out "run: ended" "test: timed out" "cleanup: incomplete" "  data: undone" \
  "  mail: undone" "  db: owed (undo: failed with exit code 1)" "  net: held back by db"
expect_no_output 125 needs waive net
