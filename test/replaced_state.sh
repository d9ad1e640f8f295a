#!/bin/sh
# Commands that remove, unlink, move or replace the state folder of their own run. However that's
# done, the run has just one journal that's obeyed, and it's the one that the folder's name leads to.
set -eu
. "$(dirname "$0")/helpers.sh"

# --- The name comes to lead to another folder, or to none.

begin_case "a state folder that the test removes is made again, and locked"
cat > plan <<'PLAN'
{"test": "rm -r .unwind; exit 3", "steps": [
  {"name": "a", "setup": "true", "undo": "if [ ! -e ready ]; then touch ready; sleep 60; fi"}
]}
PLAN
start_wrapper run plan
expect_exit 122 "$PROGRAM" status
expect_text out "run: in progress"
kill_wrapper
expect_exit 0 "$PROGRAM" recover
expect_text err "test: failed with exit code 3"

begin_case "once it's made again, an undo still waits for a command that has cleared its environment"
cat > plan <<'PLAN'
{"test": "exec env -i sh ../slow_to_stop",
 "steps": [{"name": "a", "setup": "rm -r .unwind", "undo": "echo undo >> log"}]}
PLAN
start_wrapper run plan
kill_wrapper
expect_exit 0 "$PROGRAM" recover
expect_lines log late undo

begin_case "cleanup goes on if the test replaces the working folder, state folder and all"
mkdir work
cat > plan <<'PLAN'
{"test": "cd ..; rm -r work; mkdir work",
 "steps": [{"name": "a", "setup": "true", "undo": "echo undo >> ../log"}]}
PLAN
expect_exit 0 env -C work "$PROGRAM" run ../plan
expect_exit 0 env -C work "$PROGRAM" recover
expect_text err "a: undone"
expect_lines log undo

begin_case "a run whose link to its state folder is removed has one journal"
mkdir -m 700 w out.state
(cd w && git init -q && ln -s ../out.state .unwind)
cat > plan <<'PLAN'
{"test": "echo test >> ../log", "steps": [
  {"name": "a", "setup": "git clean -xfdq", "undo": "echo a >> ../log"},
  {"name": "b", "setup": "mkdir ../box", "undo": "rmdir ../box; echo b >> ../log"}
]}
PLAN
expect_exit 0 env -C w "$PROGRAM" up ../plan
for command in down test status "run ../plan"; do
  expect_exit 125 env -C w "$PROGRAM" --state ../out.state $command
  expect_text err "went on in $(pwd -P)/w/.unwind"
done
expect_exit 0 env -C w "$PROGRAM" test
expect_exit 0 env -C w "$PROGRAM" down
expect_exit 0 env -C w "$PROGRAM" --state ../out.state down
expect_lines log test b a

# Each of these names the state folder of the project w, and sets $state for that.
as_a_folder() { state=.unwind; }
as_a_link() { mkdir -m 700 outside; ln -s "$PWD/outside" w/.unwind; state=.unwind; }
by_a_full_path() { state=$PWD/w/.unwind; }
by_a_links_full_path() { as_a_link; by_a_full_path; }
below_a_link() { as_a_link; state=.unwind/state; }

unwind() { env -C w "$PROGRAM" --state "$state" "$@"; }

# Tries to test and take down the run from each journal that the name doesn't lead to.
try_other_journals() {
  for journal in $(find "$PWD" -name journal); do
    if [ "${journal%/journal}" -ef "$(cd w && realpath "$state")" ]; then continue; fi
    expect_exit 125 "$PROGRAM" --state "${journal%/journal}" test
    if "$PROGRAM" --state "${journal%/journal}" down 2> err && [ -e box ]; then
      fail "down from $journal forgot the box: $(cat err)"
    fi
  done
}

# The arguments are what the first setup does, and what the test and the first undo each do then.
check() {
  for naming in as_a_folder as_a_link by_a_full_path by_a_links_full_path below_a_link; do
    for command in run up; do
      begin_case "$command with its state folder named $naming: '$1', and then '$2'"
      mkdir w
      "$naming"
      cat > plan <<PLAN
{"test": "echo test >> ../log; $2", "steps": [
  {"name": "a", "setup": "$1", "undo": "echo a >> ../log"},
  {"name": "b", "setup": "mkdir ../box", "undo": "rmdir ../box; echo b >> ../log; $2"}
]}
PLAN
      expect_exit 0 unwind "$command" ../plan
      try_other_journals
      if [ "$command" = up ]; then expect_exit 0 unwind test; fi
      expect_exit 0 unwind down
      try_other_journals
      expect_lines log test b a
    done
  done
}

move_aside='mv .unwind ../aside'
check 'rm -r .unwind' 'rm -r .unwind'
check 'rm -r $(realpath .unwind)' true
check "$move_aside" true
check "$move_aside; cp -aL ../aside .unwind" true
check "$move_aside; mkdir -m 700 ../other; ln -s ../other .unwind" true
check "$move_aside" 'if [ -e ../aside ]; then rm -r .unwind; mv ../aside .unwind; fi'
check 'rm -r .unwind' 'cd ..; rm -r w; mkdir w'
check 'cd ..; rm -r w; mkdir w' true
check 'rm -r .unwind; umask 002; mkdir .unwind' true
check 'cd ..; mv w old; cp -a old w' true
check 'cd ..; mv w old; cp -al old w' true
check "$move_aside; cd ..; rm -r w; mkdir w; mv aside w/.unwind" true

begin_case "a folder that a finished run left behind can be used again, once the checkout is gone"
mkdir w
as_a_link
cat > plan <<'PLAN'
{"test": "true", "steps": [{"name": "a", "setup": "rm .unwind", "undo": "echo a >> ../log"}]}
PLAN
for _ in 1 2; do
  expect_exit 0 unwind run ../plan
  rm -r w/.unwind
  ln -s ../outside w/.unwind
  expect_exit 0 unwind status
done
expect_lines log a a

echo "case: but not one whose run may still owe something"
expect_exit 0 unwind up ../plan
rm -r w/.unwind
expect_exit 125 "$PROGRAM" --state outside down
expect_lines log a a

begin_case "a kept run whose setup moved its state folder aside is taken down from the new one"
cat > plan <<'PLAN'
{"test": "true", "steps": [
  {"name": "aside", "setup": "mv .unwind aside", "undo": "test ! -e box1"},
  {"name": "box", "prints": ["BOX"], "setup": "echo BOX=box1; mkdir box1", "undo": "rmdir \"$BOX\""}
]}
PLAN
expect_no_output 0 kept up plan
expect_no_output 125 "went on in" --state aside down
expect_no_output 0 undone down

begin_case "a plain file at the state folder's name is never deleted, and the run stops"
cat > plan <<'PLAN'
{"test": "true", "steps": [
  {"name": "a", "setup": "rm -r .unwind; echo mine > .unwind", "undo": "touch undone"}
]}
PLAN
expect_no_output 121 "the journal can't be written" run plan
expect_text err "a: owed"
expect_lines .unwind mine
[ ! -e undone ] || fail "an undo ran with no journal"

# --- The folder gets older contents back.

begin_case "restoring a snapshot of the working folder doesn't take the journal back in time"
mkdir work
cat > plan <<'PLAN'
{"test": "cp -a ../snapshot/. .", "steps": [
  {"name": "a", "setup": "cp -a . ../snapshot", "undo": "echo a >> ../log"},
  {"name": "b", "setup": "true", "undo": "echo b >> ../log"}
]}
PLAN
expect_exit 0 env -C work "$PROGRAM" run ../plan
expect_exit 0 env -C work "$PROGRAM" recover
expect_lines log b a

for restore in 'git checkout -q .' 'cp -a ../saved/. .unwind'; do
  begin_case "a run whose test puts back a finished run's state folder by '$restore'"
  mkdir w
  cat > plan <<PLAN
{"test": "if [ -d ../saved ]; then $restore; fi",
 "steps": [{"name": "box", "setup": "mkdir ../box", "undo": "rmdir ../box; echo box >> ../log"}]}
PLAN
  expect_exit 0 env -C w "$PROGRAM" run ../plan
  (cd w && git init -q && git add -Af && cp -a .unwind ../saved)
  expect_exit 0 env -C w "$PROGRAM" run ../plan
  expect_exit 0 env -C w "$PROGRAM" status
  expect_lines out "run: ended" "test: passed" "cleanup: complete" "  box: undone"
  if cmp -s saved/journal w/.unwind/journal; then fail "the report is of the earlier run"; fi
  expect_exit 0 env -C w "$PROGRAM" recover
  expect_lines log box box
done

# Runs a plan twice. The first run's state folder is saved, and in the second, the command that the
# second argument names runs the first argument. Each run has a box of its own.
check_restoring() {
  begin_case "'$1' $2 forgets nothing"
  mkdir w
  before=true after=true test=true undo=true
  eval "$2=\"if [ -d ../saved ]; then $1; fi\""
  cat > plan <<PLAN
{"test": "$test", "steps": [
  {"name": "a", "setup": "true", "undo": "echo a >> ../log"},
  {"name": "box", "prints": ["BOX"], "undo": "$undo; rmdir \$BOX; echo box >> ../log",
   "setup": "$before; echo BOX=../box.\$UNWIND_RUN; mkdir ../box.\$UNWIND_RUN; $after"}
]}
PLAN
  expect_exit 0 env -C w "$PROGRAM" run ../plan
  (cd w && git init -q && git add -Af && cp -a .unwind ../saved)
  expect_exit 0 env -C w "$PROGRAM" run ../plan
  expect_exit 0 env -C w "$PROGRAM" recover
  expect_lines log box a box a
}

for restore in 'git checkout -q .' 'cp -a ../saved/. .unwind' \
  'rm -r .unwind; cp -a ../saved .unwind' 'rm -r .unwind; umask 002; git checkout -q .' \
  'sed -i s/box/crate/ .unwind/journal'; do
  for moment in before after test undo; do check_restoring "$restore" "$moment"; done
done

begin_case "a value in another run's output is never taken, even if it's copied over a setup's"
mkdir saved mine
printf '%s\n' "# A setup's standard output follows." BOX=mine > saved/setup.stdout
cat > plan <<'PLAN'
{"test": "true", "steps": [{"name": "box", "prints": ["BOX"], "undo": "rmdir $BOX",
  "setup": "echo BOX=box; mkdir box; cp saved/setup.stdout .unwind"}]}
PLAN
expect_no_output 121 "box: owed (BOX was lost)" run plan
expect_exit 0 ls -d box mine
