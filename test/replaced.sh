#!/bin/sh
# Commands that remove, unlink or replace the state folder.
set -eu
. "$(dirname "$0")/helpers.sh"

for restore in 'git checkout -q .' 'cp -a ../saved/. .unwind'; do
  begin_case "a run whose test puts back a finished run's state folder by '$restore'"
  mkdir w
  cat > plan <<PLAN
{"test": "if [ -d ../saved ]; then $restore; fi",
 "steps": [{"name": "box", "setup": "mkdir ../box", "undo": "rmdir ../box; echo box >> ../log"}]}
PLAN
  expect_exit 0 env -C w "$PROGRAM" run ../plan
  (cd w && git init -q && git add -Af && cp -a .unwind ../saved)
  expect_exit 0 env -C w "$PROGRAM" run ../plan
  expect_exit 0 env -C w "$PROGRAM" status
  expect_lines out "run: ended" "test: passed" "cleanup: complete" "  box: undone"
  if cmp -s saved/journal w/.unwind/journal; then fail "the report is of the earlier run"; fi
  expect_exit 0 env -C w "$PROGRAM" recover
  expect_lines log box box
done

# Runs a plan twice. The first run's state folder is saved, and in the second, the command that the
# second argument names runs the first argument. Each run has a box of its own.
check_restoring() {
  begin_case "'$1' $2 forgets nothing"
  mkdir w
  before=true after=true test=true undo=true
  eval "$2=\"if [ -d ../saved ]; then $1; fi\""
  cat > plan <<PLAN
{"test": "$test", "steps": [
  {"name": "a", "setup": "true", "undo": "echo a >> ../log"},
  {"name": "box", "prints": ["BOX"], "undo": "$undo; rmdir \$BOX; echo box >> ../log",
   "setup": "$before; echo BOX=../box.\$UNWIND_RUN; mkdir ../box.\$UNWIND_RUN; $after"}
]}
PLAN
  expect_exit 0 env -C w "$PROGRAM" run ../plan
  (cd w && git init -q && git add -Af && cp -a .unwind ../saved)
  expect_exit 0 env -C w "$PROGRAM" run ../plan
  expect_exit 0 env -C w "$PROGRAM" recover
  expect_lines log box a box a
}

for restore in 'git checkout -q .' 'cp -a ../saved/. .unwind' \
  'rm -r .unwind; cp -a ../saved .unwind' 'rm -r .unwind; umask 002; git checkout -q .' \
  'sed -i s/box/crate/ .unwind/journal'; do
  for moment in before after test undo; do check_restoring "$restore" "$moment"; done
done

begin_case "a value in another run's output is never taken, even if it's copied over a setup's"
mkdir saved mine
printf '%s\n' "# A setup's standard output follows." BOX=mine > saved/setup.stdout
cat > plan <<'PLAN'
{"test": "true", "steps": [{"name": "box", "prints": ["BOX"], "undo": "rmdir $BOX",
  "setup": "echo BOX=box; mkdir box; cp saved/setup.stdout .unwind"}]}
PLAN
expect_no_output 121 "box: owed (BOX was lost)" run plan
expect_exit 0 ls -d box mine

begin_case "a run whose link to its state folder is removed has one journal"
mkdir -m 700 w out.state
(cd w && git init -q && ln -s ../out.state .unwind)
cat > plan <<'PLAN'
{"test": "echo test >> ../log", "steps": [
  {"name": "a", "setup": "git clean -xfdq", "undo": "echo a >> ../log"},
  {"name": "b", "setup": "mkdir ../box", "undo": "rmdir ../box; echo b >> ../log"}
]}
PLAN
expect_exit 0 env -C w "$PROGRAM" up ../plan
for command in down test status "run ../plan"; do
  expect_exit 125 env -C w "$PROGRAM" --state ../out.state $command
  expect_text err "went on in $(pwd -P)/w/.unwind"
done
expect_exit 0 env -C w "$PROGRAM" test
expect_exit 0 env -C w "$PROGRAM" down
expect_exit 0 env -C w "$PROGRAM" --state ../out.state down
expect_lines log test b a
