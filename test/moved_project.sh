#!/bin/sh
# Projects and state folders that are moved, and what then takes their place.
set -eu
. "$(dirname "$0")/helpers.sh"

# Makes the project w, and a plan beside it. The argument is the plan's test.
make_project() {
  mkdir w
  cat > plan <<PLAN
{"test": "$1", "steps": [{"name": "data", "setup": "mkdir data", "undo": "rm -rf data"}]}
PLAN
}

begin_case "down removes nothing from a new checkout at a moved project's old path"
make_project true
expect_exit 0 env -C w "$PROGRAM" up ../plan
mv w w2
mkdir -p w/data
expect_exit 122 env -C w2 "$PROGRAM" down
expect_text err "has moved, and $(pwd -P)/w isn't the folder where the run began"
[ -e w/data ] || fail "the new checkout's data was removed"
mv w new
mv w2 w
expect_exit 0 env -C w "$PROGRAM" down
[ ! -e w/data ] || fail "the fixture was left"

# Each of these acts on the project w, and sets $state to where that leaves its state folder.
stays() { state=w/.unwind; }
only_state_moves() { mv w/.unwind elsewhere; state=elsewhere; }
is_remade() { mv w/.unwind kept; rm -r w; mkdir w; mv kept w/.unwind; state=w/.unwind; }
moves_behind_a_link() { mv w w2; ln -s w2 w; state=w2/.unwind; }
moves_and_is_replaced() { mv w w2; mkdir w; state=w2/.unwind; }
moves_and_is_linked_over() { mv w w2; mkdir other; ln -s other w; state=w2/.unwind; }
moves_and_is_copied_back() { mv w w2; cp -a w2 w; rm -r w/.unwind; state=w2/.unwind; }

# The new folder is likely to get the old one's inode.
is_remade_without_state() { only_state_moves; rm -r w; mkdir w; }

# The first argument is one of those, and the second says whether commands may then start in w.
check_move() {
  for command in down recover test "run plan"; do
    begin_case "a project that $1, and then $command"
    mkdir w
    cat > w/plan <<'PLAN'
{"test": "touch ran", "steps": [{"name": "a", "setup": "true", "undo": "touch ran; test -e ok"}]}
PLAN
    cp w/plan .
    expect_exit 0 env -C w "$PROGRAM" up plan
    if [ "$command" = recover ]; then expect_exit 122 env -C w "$PROGRAM" down; fi
    "$1"
    rm -f w/ran
    touch ok w/ok
    if "$2"; then
      expect_exit 0 "$PROGRAM" --state "$state" $command
      [ -e w/ran ] || fail "nothing ran in the working folder"
    else
      case $command in
        down | recover) expect_exit 122 "$PROGRAM" --state "$state" $command ;;
        *) expect_exit 121 "$PROGRAM" --state "$state" $command ;;
      esac
      expect_text err "couldn't start: the state folder has moved"
      [ ! -e w/ran ] || fail "a command ran in another folder"
    fi
  done
}

for move in stays only_state_moves is_remade moves_behind_a_link; do
  check_move "$move" true
done

for move in moves_and_is_replaced moves_and_is_linked_over moves_and_is_copied_back \
  is_remade_without_state; do
  check_move "$move" false
done

check_move_in_run() {
  begin_case "a project that's moved and replaced during its run, with --state $1"
  make_project "cd ..; mv w w2; mkdir -p w/data"
  expect_exit 122 env -C w "$PROGRAM" --state "$(eval echo "$1")" run ../plan
  [ -e w/data ] || fail "the new checkout's data was removed"
  rm -r w
  mv w2 w
  expect_exit 0 env -C w "$PROGRAM" down
  expect_text err "test: passed"
  [ ! -e w/data ] || fail "the fixture was left"
}

check_move_in_run .unwind
check_move_in_run '$PWD/w/.unwind'
