#!/bin/sh
# A plan and a setup's output that are far larger than usual.
set -eu
. "$(dirname "$0")/helpers.sh"

begin_case "a chain of 300 steps"
{
  echo '{"test": "true", "steps": [{"name": "s0", "setup": "true", "undo": "true"}'
  for n in $(seq 300); do
    printf ',{"name": "s%d", "needs": ["s%d"], "setup": "true", "undo": "echo %d >> log"}' \
      "$n" $((n - 1)) "$n"
  done
  echo ']}'
} > plan
expect_exit 0 "$PROGRAM" run plan
seq 300 -1 1 | diff - log

begin_case "the longest value, after 50 MB of other output"
cat > plan <<'PLAN'
{"test": "true", "steps": [{
  "name": "a",
  "prints": ["A"],
  "setup": "head -c 50000000 /dev/zero; printf '\\nA=%0131069d\\n' 0",
  "undo": "echo ${#A} > log"
}]}
PLAN
expect_exit 0 "$PROGRAM" run plan
expect_lines log 131069

begin_case "a kept run's longest value, and a test with 20,000 arguments"
cat > plan <<'PLAN'
{"test": "echo $# ${#A}", "steps": [
  {"name": "a", "prints": ["A"], "setup": "printf 'A=%0131069d' 0 | tr 0 \"'\"", "undo": "true"}
]}
PLAN
expect_exit 0 "$PROGRAM" up plan
expect_exit 0 "$PROGRAM" test -- $(seq 20000)
expect_lines out "20000 131069"
expect_exit 0 "$PROGRAM" values
(. ./out && [ ${#A} = 131069 ]) || fail "the value came back changed"

begin_case "a chain of needs through 5,000 skipped steps, and the longest value that can be set"
{
  echo '{"test": "echo ${#V1} $V5000", "steps": [{"name": "s0", "setup": "true", "undo": "true"}'
  for n in $(seq 5000); do
    printf ',{"name": "s%d", "needs": ["s%d"], "prints": ["V%d"], ' "$n" $((n - 1)) "$n"
    echo '"setup": "false", "undo": "false"}'
  done
  echo ',{"name": "last", "needs": ["s5000"], "setup": "true", "undo": "false"}]}'
} > plan
expect_exit 122 "$PROGRAM" run $(seq 5000 | sed 's/.*/--skip s& --set V&=&/') \
  --set "$(printf V1=%0131068d 0)" plan
expect_lines out "131068 5000"
expect_text err "s0: held back by last"
