#!/bin/sh
# Kept runs, with real servers, signals and arguments.
set -eu
. "$(dirname "$0")/helpers.sh"

# Keeps a run with this test. Its server holds a lock, and its undo fails unless the server is still
# there and the test's processes aren't.
keep_server() {
  cat > plan <<PLAN
{"test": "$1", "test_timeout": ${2-null}, "steps": [{
  "name": "server",
  "setup": "echo \$UNWIND_RUN > id; exec 9> server.lock; flock 9; sleep 60 & echo \$! > pid",
  "undo": "flock -n test.lock true; if flock -n server.lock true; then exit 1; fi; kill \$(cat pid)"
}]}
PLAN
  expect_exit 0 "$PROGRAM" up plan
  rm plan
}

begin_case "each try has the run's folder, id and server, and what it leaves is stopped"
keep_server 'cat; cat id | grep -qx $UNWIND_RUN; exec 9> test.lock; flock -n 9; setsid sleep 60 &'
expect_text .unwind/journal "$(cat /proc/sys/kernel/random/boot_id)"
for word in one two; do
  echo "$word" | expect_exit 0 env -C / "$PROGRAM" --state "$PWD/.unwind" test
  expect_lines out "$word"
done
expect_lines err "unwind: test: passed" "test: passed" "tries: 2 (0 failed)" "cleanup: kept" \
  "  server: kept"
expect_exit 0 "$PROGRAM" down

begin_case "arguments reach the test unchanged"
keep_server 'printf \"%s\\n\" \"$@\"'
set -- '' --help -- --state elsewhere --keep '$(touch x) *' "it's" "$(printf 'caf\351\na')"
expect_exit 0 "$PROGRAM" test -- "$@"
expect_lines out "$@"
expect_exit 0 "$PROGRAM" down

begin_case "a try that times out or is killed has failed, and one that's interrupted hasn't"
keep_server 'touch ready; eval \"$1\"' 3
expect_exit 124 "$PROGRAM" test -- 'sleep 60'
expect_exit 137 "$PROGRAM" test -- 'kill -KILL $$'
start_wrapper test -- 'sleep 60'
kill -TERM "$wrapper"
expect_exit 143 wait "$wrapper"
expect_exit 123 "$PROGRAM" status
expect_lines out "run: ended" "test: interrupted" "tries: 3 (2 failed)" "cleanup: kept" \
  "  server: kept"
expect_exit 0 "$PROGRAM" down

# A try with no arguments runs on, and takes 3 seconds to obey SIGTERM.
write_lingering slow_try <<'SCRIPT'
exec 9> test.lock
flock -n 9 || exit 1
[ $# = 0 ] || exit 0
trap 'trap "" TERM; sleep 3; exit' TERM
touch ready
SCRIPT

# The argument says whether the try's tracker is killed too.
kill_try() {
  keep_server 'echo $PPID > tracker; setsid sh ../slow_try \"$@\" & wait $!'
  start_wrapper test
  kill -STOP "$wrapper"
  if "$1"; then kill -KILL "$(cat tracker)"; fi
  kill_wrapper
}

for kills_tracker in false true; do
  begin_case "a killed try is gone before the next, with its tracker killed too: $kills_tracker"
  kill_try "$kills_tracker"
  expect_exit 123 "$PROGRAM" status
  expect_text out "test: result unknown"
  expect_exit 0 "$PROGRAM" test -- again
  expect_text err "tries: 2 (0 failed)"
  expect_exit 0 "$PROGRAM" down

  begin_case "so it is before the first undo"
  kill_try "$kills_tracker"
  expect_exit 0 "$PROGRAM" down

  begin_case "the keeping is over, even if down is killed as it waits for that"
  kill_try "$kills_tracker"
  launch_wrapper down
  wait_until grep -q released .unwind/journal
  kill_wrapper
  expect_exit 1 flock -n test.lock true
  expect_exit 125 "$PROGRAM" test
  expect_lines err "unwind: no run is kept"
  expect_exit 0 "$PROGRAM" recover
done

begin_case "--keep keeps a run whose test was killed by a signal"
cat > plan <<'PLAN'
{"test": "kill -KILL $$", "steps": [{"name": "a", "setup": "true", "undo": "true"}]}
PLAN
expect_exit 137 "$PROGRAM" run --keep plan
expect_text err "a: kept"

begin_case "and one whose test had failed by the time that a signal came"
cat > plan <<'PLAN'
{"test": "trap '' TERM; (sleep 1; touch ready; sleep 2) & exit 3", "steps": []}
PLAN
start_wrapper run --keep plan
kill -TERM "$wrapper"
expect_exit 143 wait "$wrapper"
expect_exit 123 "$PROGRAM" status
expect_lines out "run: ended" "test: failed with exit code 3" "cleanup: kept"

begin_case "a value with every byte that's allowed comes through eval"
print_every_byte > value
printf '%s' "\\''; touch ran; '\$(touch ran)" >> value
cat > plan <<'PLAN'
{"test": "true", "steps": [{"name": "a", "prints": ["A"], "setup": "printf A=; cat value", "undo": "true"}]}
PLAN
expect_exit 0 "$PROGRAM" up plan
eval "$("$PROGRAM" values)"
printf %s "$A" | cmp - value
[ ! -e ran ] || fail "a value was read as code"

echo "case: no values are printed from a state folder that others can write"
chmod 777 .unwind
expect_exit 125 "$PROGRAM" values
[ ! -s out ] || fail "they were printed: $(cat out)"

begin_case "a failed run is kept, tried again, replaced and taken down"
cat > plan.json <<'PLAN'
{"steps": [
  {"name": "db", "prints": ["DB", "PORT"],
   "setup": "echo up-db >> log; echo PORT=5432; echo \"DB=it's here\"", "undo": "echo down-db >> log"},
  {"name": "data", "needs": ["db"], "setup": "echo up-data >> log", "undo": "echo down-data >> log"}
], "test": "echo \"$DB|$#|${1-}|${2-}\"; cat log; [ $# -gt 0 ] || exit 3"}
PLAN

expect_exit 3 "$PROGRAM" run --keep plan.json
expect_lines out "it's here|0||" up-db up-data
expect_text err kept
expect_no_output 123 down recover
expect_exit 0 "$PROGRAM" test -- -k 'a $b'
expect_lines out "it's here|2|-k|a \$b" up-db up-data
expect_exit 123 "$PROGRAM" status
expect_lines out "run: ended" "test: passed" "tries: 2 (1 failed)" "cleanup: kept" "  data: kept" \
  "  db: kept"
expect_exit 0 "$PROGRAM" values
expect_lines out "export DB='it'\\''s here'" "export PORT='5432'"
expect_no_output 0 undone up plan.json
expect_no_output 0 complete down
expect_no_output 125 kept test
