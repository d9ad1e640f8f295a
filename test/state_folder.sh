#!/bin/sh
# Who may use a state folder, and which folders are refused.
set -eu
. "$(dirname "$0")/helpers.sh"

begin_case "a state folder that others can write is refused"
mkdir .unwind
for mode in 777 770 707; do
  chmod "$mode" .unwind
  expect_exit 125 "$PROGRAM" recover
  expect_text err "writable by nobody else"
done

begin_case "a new state folder and its journal are private, whatever the umask"
echo '{"test": "true", "steps": []}' > plan
(umask 0 && expect_exit 0 "$PROGRAM" run plan)
expect_exit 0 stat -c %a .unwind .unwind/journal
expect_lines out 700 600

begin_case "a copy of the project doesn't take the original's live run for a crash"
mkdir project
cd project
cat > plan <<'PLAN'
{"test": "touch ready; timeout 20 sh -c 'until [ -e go ]; do sleep 0.1; done'",
 "steps": [{"name": "a", "setup": "true", "undo": "echo undo >> log"}]}
PLAN
start_wrapper run plan
cp -a . ../copy
expect_exit 125 env -C ../copy "$PROGRAM" run plan
touch go
expect_exit 0 wait "$wrapper"
expect_lines log undo
