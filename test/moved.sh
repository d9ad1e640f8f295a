#!/bin/sh
# Projects and state folders that are moved, and what then takes their place.
set -eu
. "$(dirname "$0")/helpers.sh"

# Makes the project w, and a plan beside it. The argument is the plan's test.
make_project() {
  mkdir w
  cat > plan <<PLAN
{"test": "$1", "steps": [{"name": "data", "setup": "mkdir data", "undo": "rm -rf data"}]}
PLAN
}

begin_case "down removes nothing from a new checkout at a moved project's old path"
make_project true
expect_exit 0 env -C w "$PROGRAM" up ../plan
mv w w2
mkdir -p w/data
expect_exit 122 env -C w2 "$PROGRAM" down
expect_text err "another folder has taken the place of the run's working folder: $(pwd -P)/w"
[ -e w/data ] || fail "the new checkout's data was removed"
mv w new
mv w2 w
expect_exit 0 env -C w "$PROGRAM" down
[ ! -e w/data ] || fail "the fixture was left"
