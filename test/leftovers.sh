#!/bin/sh
# What a command leaves running when its shell ends.
set -eu
. "$(dirname "$0")/helpers.sh"

begin_case "a failed setup's job makes no fixture after its undo, and a passed one's job runs on"
cat > plan <<'PLAN'
{"test": "echo tested", "steps": [
  {"name": "server", "setup": "(sleep 1; touch served) > /dev/null 2>&1 &", "undo": "test -e served"},
  {"name": "box", "setup": "(sleep 1; mkdir box) & exit 1", "undo": "sleep 2; test ! -e box"}
]}
PLAN
expect_exit 121 "$PROGRAM" run plan
[ ! -s out ] || fail "the test ran"
expect_exit 0 "$PROGRAM" status
expect_lines out \
  "run: ended" \
  "test: not run (setup box: failed with exit code 1)" \
  "cleanup: complete" \
  "  box: undone" \
  "  server: undone"
