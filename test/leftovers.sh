#!/bin/sh
# What commands leave running, and which of it is stopped before an undo.
set -eu
. "$(dirname "$0")/helpers.sh"

begin_case "what the test leaves running is stopped before the first undo"
cat > plan <<'PLAN'
{"test": "exec 9> lock; flock 9; setsid sleep 60 &",
 "steps": [{"name": "a", "setup": "true", "undo": "flock -n lock true"}]}
PLAN
expect_exit 0 "$PROGRAM" run plan

begin_case "a setup that times out is stopped with all that it started"
cat > plan <<'PLAN'
{"test": "true", "steps": [
  {"name": "a", "setup": "true", "undo": "flock -n lock true"},
  {"name": "b", "timeout": 2, "setup": "setsid flock lock sleep 60 & wait", "undo": "true"}
]}
PLAN
expect_exit 121 "$PROGRAM" run plan
expect_text err "test: not run (setup b: timed out)"
expect_text err "a: undone"

begin_case "a command whose tracker is killed is stopped before its undo"
cat > plan <<'PLAN'
{"test": "true", "steps": [{
  "name": "a",
  "setup": "exec 9> lock; flock 9; sleep 60 & kill -KILL $PPID; wait",
  "undo": "flock -n lock true"
}]}
PLAN
expect_exit 121 "$PROGRAM" run plan
expect_text err "cleanup: complete"

begin_case "an undo can leave a server running"
cat > plan <<'PLAN'
{"test": "true", "steps": [
  {"name": "a", "setup": "true", "undo": "exec 9> lock; flock 9; sleep 60 & echo $! > pid"}
]}
PLAN
expect_exit 0 "$PROGRAM" run plan
expect_exit 1 flock -n lock true
kill "$(cat pid)"

begin_case "a failed setup's job makes no fixture after its undo, and a passed one's job runs on"
cat > plan <<'PLAN'
{"test": "echo tested", "steps": [
  {"name": "server", "setup": "(sleep 1; touch served) > /dev/null 2>&1 &", "undo": "test -e served"},
  {"name": "box", "setup": "(sleep 1; mkdir box) & exit 1", "undo": "sleep 2; test ! -e box"}
]}
PLAN
expect_exit 121 "$PROGRAM" run plan
[ ! -s out ] || fail "the test ran"
expect_exit 0 "$PROGRAM" status
expect_lines out \
  "run: ended" \
  "test: not run (setup box: failed with exit code 1)" \
  "cleanup: complete" \
  "  box: undone" \
  "  server: undone"

# This holds a lock for as long as it runs. When it's stopped, it still names and makes a fixture.
write_lingering job <<'SCRIPT'
exec 9> lock
flock 9
trap 'trap "" TERM; touch ready; sleep 0.5; echo BOX=box; mkdir box; printf PORT=8; exit' TERM
touch started
SCRIPT

# Writes a plan whose second setup starts that job by the first line, and then runs the second.
write_failing_plan() {
  cat > plan <<PLAN
{"test": "true", "steps": [
  {"name": "server", "setup": "exec 9> server.lock; flock 9; sleep 60 & echo \$! > pid",
   "undo": "if flock -n server.lock true; then exit 1; fi; kill \$(cat pid)"},
  {"name": "box", "prints": ["BOX", "PORT"], "timeout": 3,
   "setup": "$1; until [ -e started ]; do sleep 0.05; done; $2",
   "undo": "flock -n lock true; rmdir \$BOX; [ -z \"\${PORT-}\" ]"}
]}
PLAN
}

# The arguments are how the setup ends, and how that has to be reported.
check_failure() {
  for start in 'sh ../job & true' '(setsid sh ../job &)'; do
    begin_case "after '$start; $1', the job is gone before the undo, which gets its whole lines"
    write_failing_plan "$start" "$1"
    expect_exit 121 "$PROGRAM" run plan
    expect_text err "test: not run (setup box: $2)"
    expect_text err "cleanup: complete"
  done

  begin_case "so it is if unwind is killed as it stops the job"
  write_failing_plan 'sh ../job & true' "$1"
  start_wrapper run plan
  kill_wrapper
  expect_exit 0 "$PROGRAM" recover
}

check_failure 'exit 1' "failed with exit code 1"
check_failure 'exit 0' "printed no usable BOX"
check_failure 'kill -KILL $PPID; sleep 60' "killed by signal 9"
check_failure 'sleep 60' "timed out"

begin_case "a job that ignores SIGTERM is killed, and a signal doesn't cut that short"
cat > plan <<'PLAN'
{"test": "true", "steps": [{
  "name": "a",
  "setup": "trap '' TERM; exec 9> lock; flock 9; (sleep 1; touch ready; sleep 60) & exit 1",
  "undo": "flock -n lock true"
}]}
PLAN
start_wrapper run plan
kill -TERM "$wrapper"
expect_exit 143 wait "$wrapper"
expect_text wrapper.log "test: not run (setup a: failed with exit code 1)"
expect_text wrapper.log "cleanup: complete"

begin_case "a setup that exits with 0 and lacks a value still passes on a last line with no newline"
cat > plan <<'PLAN'
{"test": "true", "steps": [
  {"name": "a", "prints": ["A", "B"], "setup": "sleep 60 & printf A=1", "undo": "echo $A > log"}
]}
PLAN
expect_exit 121 "$PROGRAM" run plan
expect_lines log 1

begin_case "strays get SIGTERM first, and other steps' and other runs' servers are left alone"
cat > other <<'PLAN'
{"test": "true", "steps": [
  {"name": "a", "setup": "exec 9> other.lock; flock 9; sleep 60 & echo $! >> pids", "undo": "true"}
]}
PLAN
cat > plan <<'PLAN'
{"test": "true", "steps": [
  {"name": "ab", "setup": "exec 9> ab.lock; flock 9; sleep 60 & echo $! >> pids", "undo": "true"},
  {"name": "a", "setup": "echo $PPID > tracker; setsid sh ../slow_to_stop & wait",
   "undo": "echo undo >> log"}
]}
PLAN
expect_exit 0 "$PROGRAM" --state other.state run other
start_wrapper run plan
kill -KILL "$(cat tracker)"
expect_exit 121 wait "$wrapper"
expect_lines log late undo
expect_exit 1 flock -n ab.lock true
expect_exit 1 flock -n other.lock true
while read -r pid; do kill "$pid"; done < pids

# This one takes a while to obey SIGTERM, and kills its tracker meanwhile.
write_lingering kills_tracker <<'SCRIPT'
trap 'trap "" TERM; kill -KILL "$1"; sleep 1; echo late >> log; exit' TERM
touch ready
SCRIPT

begin_case "an undo waits for a setup that timed out, if its tracker is killed as it's stopped"
cat > plan <<'PLAN'
{"test": "true", "steps": [
  {"name": "a", "timeout": 2, "setup": "sh ../kills_tracker $PPID & wait", "undo": "echo undo >> log"}
]}
PLAN
expect_exit 121 "$PROGRAM" run plan
expect_lines log late undo

begin_case "so it does for a test that's interrupted"
cat > plan <<'PLAN'
{"test": "sh ../kills_tracker $PPID & wait",
 "steps": [{"name": "a", "setup": "true", "undo": "echo undo >> log"}]}
PLAN
start_wrapper run plan
kill -TERM "$wrapper"
expect_exit 143 wait "$wrapper"
expect_lines log late undo
