#!/bin/sh
# Kills the real wrapper, and checks what the next invocation does.
set -eu
. "$(dirname "$0")/helpers.sh"

begin_case "an undo waits for the setup that was cut off, and runs in the run's folder"
cat > plan <<'PLAN'
{"test": "true", "steps": [{
  "name": "slow",
  "setup": "trap 'sleep 1; echo late >> log; exit' TERM; sleep 60 & touch ready; wait",
  "undo": "echo undo >> log"
}]}
PLAN
start_wrapper
kill_wrapper
mkdir elsewhere
(cd elsewhere && expect_exit 0 "$PROGRAM" --state ../.unwind recover)
expect_exit 0 "$PROGRAM" recover
expect_lines log late undo

begin_case "a setup's server outlives the crash, and the test's processes don't"
cat > plan <<'PLAN'
{"test": "setsid flock test.lock sh -c 'trap \"\" TERM; touch ready; sleep 60' & wait", "steps": [{
  "name": "server",
  "setup": "exec 9> server.lock; flock 9; sleep 60 & echo $! > pid",
  "undo": "flock -n test.lock true; if flock -n server.lock true; then exit 1; fi; kill $(cat pid)"
}]}
PLAN
start_wrapper
kill_wrapper
expect_exit 0 "$PROGRAM" recover
expect_text err "test: result unknown"
expect_text err "cleanup: complete"

begin_case "a state folder that the test removes is made again, and locked"
cat > plan <<'PLAN'
{"test": "rm -r .unwind; exit 3", "steps": [
  {"name": "a", "setup": "true", "undo": "if [ ! -e ready ]; then touch ready; sleep 60; fi"}
]}
PLAN
start_wrapper
expect_exit 122 "$PROGRAM" status
expect_text out "run: in progress"
kill_wrapper
expect_exit 0 "$PROGRAM" recover
expect_text err "test: failed with exit code 3"

begin_case "a command whose tracker was killed too is stopped, and an earlier server isn't"
cat > plan <<'PLAN'
{"test": "echo $PPID > tracker; setsid flock test.lock sh -c 'trap \"\" TERM; touch ready; sleep 60' & wait",
 "steps": [{
  "name": "server",
  "setup": "exec 9> server.lock; flock 9; sleep 60 & echo $! > pid",
  "undo": "flock -n test.lock true; if flock -n server.lock true; then exit 1; fi; kill $(cat pid)"
}]}
PLAN
start_wrapper
kill -STOP "$wrapper"
kill -KILL "$(cat tracker)"
kill_wrapper
expect_exit 1 flock -n test.lock true
expect_exit 0 "$PROGRAM" recover
