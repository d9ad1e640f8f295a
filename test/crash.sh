#!/bin/sh
# Kills the real wrapper, and checks what the next invocation does.
set -eu
. "$(dirname "$0")/helpers.sh"

begin_case "an undo waits for the setup that was cut off, and runs in the run's folder"
cat > plan <<'PLAN'
{"test": "true", "steps": [{
  "name": "slow",
  "setup": "trap 'sleep 1; echo late >> log; exit' TERM; sleep 60 & touch ready; wait",
  "undo": "echo undo >> log"
}]}
PLAN
start_wrapper run plan
kill_wrapper
mkdir elsewhere
(cd elsewhere && expect_exit 0 "$PROGRAM" --state ../.unwind recover)
expect_exit 0 "$PROGRAM" recover
expect_lines log late undo

begin_case "a setup's server outlives the crash, and the test's processes don't"
cat > plan <<'PLAN'
{"test": "setsid flock test.lock sh -c 'trap \"\" TERM; touch ready; sleep 60' & wait", "steps": [{
  "name": "server",
  "setup": "exec 9> server.lock; flock 9; sleep 60 & echo $! > pid",
  "undo": "flock -n test.lock true; if flock -n server.lock true; then exit 1; fi; kill $(cat pid)"
}]}
PLAN
start_wrapper run plan
kill_wrapper
expect_exit 0 "$PROGRAM" recover
expect_text err "test: result unknown"
expect_text err "cleanup: complete"

begin_case "a command whose tracker was killed too is stopped, and an earlier server isn't"
cat > plan <<'PLAN'
{"test": "echo $PPID > tracker; setsid flock test.lock sh -c 'trap \"\" TERM; touch ready; sleep 60' & wait",
 "steps": [{
  "name": "server",
  "setup": "exec 9> server.lock; flock 9; sleep 60 & echo $! > pid",
  "undo": "flock -n test.lock true; if flock -n server.lock true; then exit 1; fi; kill $(cat pid)"
}]}
PLAN
start_wrapper run plan
kill -STOP "$wrapper"
kill -KILL "$(cat tracker)"
kill_wrapper
expect_exit 1 flock -n test.lock true
expect_exit 0 "$PROGRAM" recover

# With no mark in its environment, only the lock that its tracker holds shows that it's there.
begin_case "an undo waits for a command that has cleared its environment"
cat > plan <<'PLAN'
{"test": "exec env -i sh ../slow_to_stop",
 "steps": [{"name": "a", "setup": "true", "undo": "echo undo >> log"}]}
PLAN
start_wrapper run plan
kill_wrapper
expect_exit 0 "$PROGRAM" recover
expect_lines log late undo
