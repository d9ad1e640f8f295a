#!/bin/sh
# Commands that leave the state folder's name leading somewhere else. However that's done, a run has
# just one journal that's obeyed, and it's the one that the name leads to.
set -eu
. "$(dirname "$0")/helpers.sh"

# Each of these names the state folder of the project w, and sets $state for that.
as_a_folder() { state=.unwind; }
as_a_link() { mkdir -m 700 outside; ln -s "$PWD/outside" w/.unwind; state=.unwind; }
by_a_full_path() { state=$PWD/w/.unwind; }
by_a_links_full_path() { as_a_link; by_a_full_path; }
below_a_link() { as_a_link; state=.unwind/state; }

unwind() { env -C w "$PROGRAM" --state "$state" "$@"; }

# Tries to test and take down the run from each journal that the name doesn't lead to.
try_other_journals() {
  for journal in $(find "$PWD" -name journal); do
    if [ "${journal%/journal}" -ef "$(cd w && realpath "$state")" ]; then continue; fi
    expect_exit 125 "$PROGRAM" --state "${journal%/journal}" test
    if "$PROGRAM" --state "${journal%/journal}" down 2> err && [ -e box ]; then
      fail "down from $journal forgot the box: $(cat err)"
    fi
  done
}

# The arguments are what the first setup does, and what the test and the first undo each do then.
check() {
  for naming in as_a_folder as_a_link by_a_full_path by_a_links_full_path below_a_link; do
    for command in run up; do
      begin_case "$command with its state folder named $naming: '$1', and then '$2'"
      mkdir w
      "$naming"
      cat > plan <<PLAN
{"test": "echo test >> ../log; $2", "steps": [
  {"name": "a", "setup": "$1", "undo": "echo a >> ../log"},
  {"name": "b", "setup": "mkdir ../box", "undo": "rmdir ../box; echo b >> ../log; $2"}
]}
PLAN
      expect_exit 0 unwind "$command" ../plan
      try_other_journals
      if [ "$command" = up ]; then expect_exit 0 unwind test; fi
      expect_exit 0 unwind down
      try_other_journals
      expect_lines log test b a
    done
  done
}

move_aside='mv .unwind ../aside'
check 'rm -r .unwind' 'rm -r .unwind'
check 'rm -r $(realpath .unwind)' true
check "$move_aside" true
check "$move_aside; cp -aL ../aside .unwind" true
check "$move_aside; mkdir -m 700 ../other; ln -s ../other .unwind" true
check "$move_aside" 'if [ -e ../aside ]; then rm -r .unwind; mv ../aside .unwind; fi'
check 'rm -r .unwind' 'cd ..; rm -r w; mkdir w'
check 'cd ..; rm -r w; mkdir w' true
check 'rm -r .unwind; umask 002; mkdir .unwind' true
check 'cd ..; mv w old; cp -a old w' true
check 'cd ..; mv w old; cp -al old w' true
check "$move_aside; cd ..; rm -r w; mkdir w; mv aside w/.unwind" true

begin_case "a folder that a finished run left behind can be used again, once the checkout is gone"
mkdir w
as_a_link
cat > plan <<'PLAN'
{"test": "true", "steps": [{"name": "a", "setup": "rm .unwind", "undo": "echo a >> ../log"}]}
PLAN
for _ in 1 2; do
  expect_exit 0 unwind run ../plan
  rm -r w/.unwind
  ln -s ../outside w/.unwind
  expect_exit 0 unwind status
done
expect_lines log a a

echo "case: but not one whose run may still owe something"
expect_exit 0 unwind up ../plan
rm -r w/.unwind
expect_exit 125 "$PROGRAM" --state outside down
expect_lines log a a

begin_case "a kept run whose setup moved its state folder aside is taken down from the new one"
cat > plan <<'PLAN'
{"test": "true", "steps": [
  {"name": "aside", "setup": "mv .unwind aside", "undo": "test ! -e box1"},
  {"name": "box", "prints": ["BOX"], "setup": "echo BOX=box1; mkdir box1", "undo": "rmdir \"$BOX\""}
]}
PLAN
expect_no_output 0 kept up plan
expect_no_output 125 "went on in" --state aside down
expect_no_output 0 undone down

begin_case "a plain file at the state folder's name is never deleted, and the run stops"
cat > plan <<'PLAN'
{"test": "true", "steps": [
  {"name": "a", "setup": "rm -r .unwind; echo mine > .unwind", "undo": "touch undone"}
]}
PLAN
expect_no_output 121 "the journal can't be written" run plan
expect_text err "a: owed"
expect_lines .unwind mine
[ ! -e undone ] || fail "an undo ran with no journal"
