#!/bin/sh
# Commands that remove, unlink or replace the state folder.
set -eu
. "$(dirname "$0")/helpers.sh"

for restore in 'git checkout -q .' 'cp -a ../saved/. .unwind'; do
  begin_case "a run whose test puts back a finished run's state folder by '$restore'"
  mkdir w
  cat > plan <<PLAN
{"test": "if [ -d ../saved ]; then $restore; fi",
 "steps": [{"name": "box", "setup": "mkdir ../box", "undo": "rmdir ../box; echo box >> ../log"}]}
PLAN
  expect_exit 0 env -C w "$PROGRAM" run ../plan
  (cd w && git init -q && git add -Af && cp -a .unwind ../saved)
  expect_exit 0 env -C w "$PROGRAM" run ../plan
  expect_exit 0 env -C w "$PROGRAM" status
  expect_lines out "run: ended" "test: passed" "cleanup: complete" "  box: undone"
  if cmp -s saved/journal w/.unwind/journal; then fail "the report is of the earlier run"; fi
  expect_exit 0 env -C w "$PROGRAM" recover
  expect_lines log box box
done
