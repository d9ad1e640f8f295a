#!/bin/sh
# A test's result, however the test ends and however late unwind is to see that.
set -eu
. "$(dirname "$0")/helpers.sh"

begin_case "a quick test keeps its result, with 60 of them at once"
cat > plan <<'PLAN'
{"steps": [], "test": "trap '' TERM; sleep 20 & echo tested; exit 3", "test_timeout": 4}
PLAN
for n in $(seq 60); do
  ("$PROGRAM" --state "state.$n" run plan >> out 2>> err || echo $? >> codes) &
done
wait
yes 3 | head -n 60 | diff - codes
yes tested | head -n 60 | diff - out

# SIGSTOP stands for a machine so busy that unwind sees nothing from the start of its test until
# after the cutoff. The arguments are the test's last line, and the exit code and the report for it.
check_stalled() {
  for cutoff in timeout signal; do
    begin_case "after '$1', a stalled unwind that wakes to a $cutoff reports '$3'"
    cat > test <<SCRIPT
until [ -s wrapper.pid ]; do sleep 0.05; done
kill -STOP \$(cat wrapper.pid)
trap '' TERM
(exec 9> lock; flock 9; touch ready; timeout 20 sh -c 'until [ -e go ]; do sleep 0.1; done') &
trap - TERM
$1
SCRIPT
    cat > plan <<PLAN
{"test": ". ./test", "test_timeout": $([ $cutoff = timeout ] && echo 2 || echo null),
 "steps": [{"name": "a", "setup": "true", "undo": "flock -n lock true"}]}
PLAN
    start_wrapper run plan
    case $cutoff in
      timeout) sleep 2.2; expected=$2 ;;
      signal) sleep 1; kill -TERM "$wrapper"; expected=143 ;;
    esac
    kill -CONT "$wrapper"
    sleep 0.5
    touch go
    expect_exit "$expected" wait "$wrapper"
    expect_text wrapper.log "test: $3"
    expect_text wrapper.log "cleanup: complete"
  done
}

check_stalled 'exit 3' 3 "failed with exit code 3"
check_stalled 'exit 0' 0 "passed"
check_stalled 'kill -KILL $$' 137 "killed by signal 9"

begin_case "a test that's paused hasn't ended"
cat > plan <<'PLAN'
{"test": "(sleep 1; kill -CONT $$) & kill -STOP $$; exit 3", "steps": []}
PLAN
expect_exit 3 "$PROGRAM" run plan
echo '{"test": "kill -STOP $$; exit 3", "test_timeout": 0.5, "steps": []}' > plan
expect_exit 124 "$PROGRAM" run plan

begin_case "a test that's stopped for using the terminal did start, and has no result"
cat > plan <<'PLAN'
{"test": "kill -TTIN $$; sleep 60", "steps": [{"name": "a", "setup": "true", "undo": "true"}]}
PLAN
expect_exit 121 "$PROGRAM" run plan
expect_text err "test: stopped for using the terminal"
expect_text err "a: undone"

# It's left behind by a test, and takes 3 seconds to obey SIGTERM.
write_lingering slow_leftover <<'SCRIPT'
trap 'trap "" TERM; sleep 0.5; touch ready; sleep 2.5; echo gone >> log; exit' TERM
touch started
SCRIPT

# Writes a plan with this timeout, whose test leaves that running and then runs this line.
write_lingering_plan() {
  cat > plan <<PLAN
{"test": "sh ../slow_leftover & sleep 0.3; until [ -e started ]; do sleep 0.1; done; $2",
 "test_timeout": $1,
 "steps": [{"name": "a", "setup": "true", "undo": "echo undo >> log"}]}
PLAN
}

# The arguments are how the test ends, and the exit code and the report that this has to give.
check_ending() {
  begin_case "a test that ends by '$1' keeps its result, if its time runs out as its leftovers stop"
  write_lingering_plan 3 "$1"
  expect_exit "$2" "$PROGRAM" run plan
  expect_text err "test: $3"
  expect_lines log gone undo

  begin_case "so it does if a signal comes then"
  write_lingering_plan null "$1"
  start_wrapper run plan
  kill -TERM "$wrapper"
  expect_exit 143 wait "$wrapper"
  expect_text wrapper.log "test: $3"
  expect_lines log gone undo
}

check_ending "exit 3" 3 "failed with exit code 3"
check_ending "exit 0" 0 "passed"
check_ending 'kill -KILL $$' 137 "killed by signal 9"

begin_case "a test that ends only because it's stopped has timed out, whatever it exits with"
for own_code in 0 3; do
  cat > plan <<PLAN
{"test": "trap 'exit $own_code' TERM; sleep 60 & wait", "test_timeout": 0.5, "steps": []}
PLAN
  expect_exit 124 "$PROGRAM" run plan
done
