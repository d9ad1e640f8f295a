#!/bin/sh
# Kills the real wrapper, and checks what the next invocation does.
set -eu
. "$(dirname "$0")/helpers.sh"

begin_case "an undo waits for the setup that was cut off, and runs in the run's folder"
cat > plan <<'PLAN'
{"test": "true", "steps": [{
  "name": "slow",
  "setup": "trap 'sleep 1; echo late >> log; exit' TERM; sleep 60 & touch ready; wait",
  "undo": "echo undo >> log"
}]}
PLAN
start_wrapper run plan
kill_wrapper
mkdir elsewhere
(cd elsewhere && expect_exit 0 "$PROGRAM" --state ../.unwind recover)
expect_exit 0 "$PROGRAM" recover
expect_lines log late undo

begin_case "a setup's server outlives the crash, and the test's processes don't"
cat > plan <<'PLAN'
{"test": "setsid flock test.lock sh -c 'trap \"\" TERM; touch ready; sleep 60' & wait", "steps": [{
  "name": "server",
  "setup": "exec 9> server.lock; flock 9; sleep 60 & echo $! > pid",
  "undo": "flock -n test.lock true; if flock -n server.lock true; then exit 1; fi; kill $(cat pid)"
}]}
PLAN
start_wrapper run plan
kill_wrapper
expect_exit 0 "$PROGRAM" recover
expect_text err "test: result unknown"
expect_text err "cleanup: complete"

begin_case "a state folder that the test removes is made again, and locked"
cat > plan <<'PLAN'
{"test": "rm -r .unwind; exit 3", "steps": [
  {"name": "a", "setup": "true", "undo": "if [ ! -e ready ]; then touch ready; sleep 60; fi"}
]}
PLAN
start_wrapper run plan
expect_exit 122 "$PROGRAM" status
expect_text out "run: in progress"
kill_wrapper
expect_exit 0 "$PROGRAM" recover
expect_text err "test: failed with exit code 3"

begin_case "a command whose tracker was killed too is stopped, and an earlier server isn't"
cat > plan <<'PLAN'
{"test": "echo $PPID > tracker; setsid flock test.lock sh -c 'trap \"\" TERM; touch ready; sleep 60' & wait",
 "steps": [{
  "name": "server",
  "setup": "exec 9> server.lock; flock 9; sleep 60 & echo $! > pid",
  "undo": "flock -n test.lock true; if flock -n server.lock true; then exit 1; fi; kill $(cat pid)"
}]}
PLAN
start_wrapper run plan
kill -STOP "$wrapper"
kill -KILL "$(cat tracker)"
kill_wrapper
expect_exit 1 flock -n test.lock true
expect_exit 0 "$PROGRAM" recover

# With no mark in its environment, only the lock that its tracker holds shows that it's there.
begin_case "an undo waits for a command that has cleared its environment"
cat > plan <<'PLAN'
{"test": "exec env -i sh ../slow_to_stop",
 "steps": [{"name": "a", "setup": "true", "undo": "echo undo >> log"}]}
PLAN
start_wrapper run plan
kill_wrapper
expect_exit 0 "$PROGRAM" recover
expect_lines log late undo

begin_case "it also waits once the state folder has been made again"
cat > plan <<'PLAN'
{"test": "exec env -i sh ../slow_to_stop",
 "steps": [{"name": "a", "setup": "rm -r .unwind", "undo": "echo undo >> log"}]}
PLAN
start_wrapper run plan
kill_wrapper
expect_exit 0 "$PROGRAM" recover
expect_lines log late undo

begin_case "strays get SIGTERM first, and other steps' and other runs' servers are left alone"
cat > other <<'PLAN'
{"test": "true", "steps": [
  {"name": "a", "setup": "exec 9> other.lock; flock 9; sleep 60 & echo $! >> pids", "undo": "true"}
]}
PLAN
cat > plan <<'PLAN'
{"test": "true", "steps": [
  {"name": "ab", "setup": "exec 9> ab.lock; flock 9; sleep 60 & echo $! >> pids", "undo": "true"},
  {"name": "a", "setup": "echo $PPID > tracker; setsid sh ../slow_to_stop & wait",
   "undo": "echo undo >> log"}
]}
PLAN
expect_exit 0 "$PROGRAM" --state other.state run other
start_wrapper run plan
kill -KILL "$(cat tracker)"
expect_exit 121 wait "$wrapper"
expect_lines log late undo
expect_exit 1 flock -n ab.lock true
expect_exit 1 flock -n other.lock true
while read -r pid; do kill "$pid"; done < pids

# This one takes a while to obey SIGTERM, and kills its tracker meanwhile.
write_lingering kills_tracker <<'SCRIPT'
trap 'trap "" TERM; kill -KILL "$1"; sleep 1; echo late >> log; exit' TERM
touch ready
SCRIPT

begin_case "an undo waits for a setup that timed out, if its tracker is killed as it's stopped"
cat > plan <<'PLAN'
{"test": "true", "steps": [
  {"name": "a", "timeout": 2, "setup": "sh ../kills_tracker $PPID & wait", "undo": "echo undo >> log"}
]}
PLAN
expect_exit 121 "$PROGRAM" run plan
expect_lines log late undo

begin_case "so it does for a test that's interrupted"
cat > plan <<'PLAN'
{"test": "sh ../kills_tracker $PPID & wait",
 "steps": [{"name": "a", "setup": "true", "undo": "echo undo >> log"}]}
PLAN
start_wrapper run plan
kill -TERM "$wrapper"
expect_exit 143 wait "$wrapper"
expect_lines log late undo

begin_case "a copy of the project doesn't take the original's live run for a crash"
mkdir project
cd project
cat > plan <<'PLAN'
{"test": "touch ready; timeout 20 sh -c 'until [ -e go ]; do sleep 0.1; done'",
 "steps": [{"name": "a", "setup": "true", "undo": "echo undo >> log"}]}
PLAN
start_wrapper run plan
cp -a . ../copy
expect_exit 125 env -C ../copy "$PROGRAM" run plan
touch go
expect_exit 0 wait "$wrapper"
expect_lines log undo
