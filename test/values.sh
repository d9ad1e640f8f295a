#!/bin/sh
# Values, on their way from a real setup to the commands after it.
set -eu
. "$(dirname "$0")/helpers.sh"

begin_case "a value reaches the steps that rely on its own, and is never read as code"
cat > plan <<'PLAN'
{"test": "echo \"test $A\" >> log", "steps": [
  {"name": "a", "prints": ["A"], "setup": "printf 'A=$(x);  *'", "undo": "echo \"a $A\" >> log"},
  {"name": "b", "needs": ["a"], "setup": "true", "undo": "true"},
  {"name": "c", "needs": ["b"], "setup": "echo \"c $A\" >> log", "undo": "true"},
  {"name": "d", "setup": "echo \"d ${A-unset}\" >> log", "undo": "true"}
]}
PLAN
expect_exit 0 env A=inherited "$PROGRAM" run plan
expect_lines log 'c $(x);  *' 'd unset' 'test $(x);  *' 'a $(x);  *'

begin_case "a setup that's cut off passes on its whole lines, even those after the crash"
cat > plan <<'PLAN'
{"test": "true", "steps": [{
  "name": "a",
  "prints": ["A", "B", "C"],
  "setup": "trap 'echo B=2; printf C=/tmp/; exit' TERM; echo A=1; sleep 60 & touch ready; wait",
  "undo": "echo $A $B ${C-unset} > log"
}]}
PLAN
start_wrapper run plan
kill_wrapper
expect_exit 0 env C=inherited "$PROGRAM" recover
expect_lines log "1 2 unset"

begin_case "a name that isn't UTF-8 survives the journal"
cat > plan <<'PLAN'
{"test": "touch ready; sleep 60", "steps": [{
  "name": "a",
  "prints": ["DIR"],
  "setup": "name=$(printf 'caf\\351'); mkdir $name; echo DIR=$name",
  "undo": "rmdir $DIR"
}]}
PLAN
start_wrapper run plan
kill_wrapper
expect_exit 0 "$PROGRAM" recover

begin_case "an undo stops short of using a value that was never printed"
cat > plan <<'PLAN'
{"test": "true",
 "steps": [{"name": "a", "prints": ["DIR"], "setup": "echo DIR=", "undo": "rm ./$DIR/plan"}]}
PLAN
expect_exit 121 "$PROGRAM" run plan
expect_text err "test: not run (setup a: printed no usable DIR)"
expect_text err "cleanup: incomplete"
[ -e plan ] || fail "the undo ran with an empty value"

begin_case "a value named PWD is refused, since its undo would get the run's own folder"
cat > plan <<'PLAN'
{"test": "true",
 "steps": [{"name": "a", "prints": ["PWD"], "setup": "echo PWD=fixture", "undo": "rm $PWD/plan"}]}
PLAN
expect_exit 125 "$PROGRAM" run plan
expect_lines err "unwind: the plan prints PWD, which the shell sets itself"
[ -e plan ] || fail "the undo ran with the shell's PWD"

begin_case "other users can't read a value, even in a state folder that's open to them"
mkdir -m 755 .unwind
cat > plan <<'PLAN'
{"test": "true",
 "steps": [{"name": "a", "prints": ["KEY"], "setup": "echo KEY=$((6 * 7))secret", "undo": "true"}]}
PLAN
(umask 022 && expect_exit 0 "$PROGRAM" run plan)
grep -l 42secret .unwind/* > holders
while read -r holder; do
  [ "$(stat -c %a "$holder")" = 600 ] || fail "others can read $holder"
done < holders

# /bin/sh may be either, so this asks each that's installed. It starts two, as unwind does.
begin_case "each name that dash or bash knows is refused, or keeps its value"
for shell in $(command -v dash || true) $(command -v bash || true); do
  ln -sf "$shell" sh
  known=$(env -i ./sh -c 'compgen -v 2> /dev/null || set' | sed 's/=.*//' | grep -E '^\w+$')
  for name in $known OLDPWD PS1 PS2; do
    cat > plan <<PLAN
{"test": "true", "steps": [{"name": "a", "prints": ["$name"], "setup": "true", "undo": "true"}]}
PLAN
    "$PROGRAM" check plan > out 2> err || continue
    seen=$(env "$name=mine" ./sh -c 'exec "$@"' unwind ./sh -euc "true; echo \"\$$name\"" || true)
    [ "$seen" = mine ] || fail "$name is accepted, but $shell makes it '$seen'"
  done
done

begin_case "a step whose setup wiped a value stays owed until it's waived"
cat > plan <<'PLAN'
{"test": "echo tested", "steps": [
  {"name": "other", "setup": "mkdir other", "undo": "rmdir other"},
  {"name": "net", "setup": "mkdir net", "undo": "rmdir net"},
  {"name": "box", "needs": ["net"], "prints": ["BOX"],
   "setup": "echo BOX=box1; mkdir box1; echo made > /dev/stdout",
   "undo": "if [ -n \"${BOX-}\" ]; then rmdir \"$BOX\"; fi"}
]}
PLAN
expect_exit 121 "$PROGRAM" run plan
[ ! -s out ] || fail "the test ran"
mv err warning
expect_exit 122 "$PROGRAM" recover
expect_text err "box: owed (BOX was lost)"
expect_text warning "Clean up by hand, and then waive box."
expect_exit 122 "$PROGRAM" status
expect_lines out \
  "run: ended" \
  "test: not run (setup box: printed no usable BOX)" \
  "cleanup: incomplete" \
  "  box: owed (BOX was lost)" \
  "  net: held back by box" \
  "  other: undone"
expect_exit 0 "$PROGRAM" waive box
expect_text err "box: waived"
expect_exit 0 "$PROGRAM" recover
expect_text err "net: undone"

# Runs a step that prints A and B, makes a fixture, and goes on by the first line and then the
# second. The third argument is the value that this loses, if any. Its undo needs both.
check_overwriting() {
  begin_case "'$1; $2' loses ${3:-nothing}"
  cat > plan <<PLAN
{"test": "true", "steps": [{
  "name": "a",
  "prints": ["A", "B"],
  "setup": "echo A=fix; echo B=ture; mkdir fixture; $1; $2",
  "undo": "touch undo_ran ready; rm -rf \"./\${A-no}\${B-no}\""
}]}
PLAN
  case $2 in
    touch*) start_wrapper run plan; kill_wrapper ;;
    *) "$PROGRAM" run plan 2> err || true ;;
  esac
  if [ -n "$3" ]; then
    for command in status recover status recover; do
      expect_exit 122 "$PROGRAM" "$command"
      cat out >> err
      expect_text err "  a: owed ($3 was lost)"
    done
    expect_exit 121 "$PROGRAM" run plan
    expect_text err "Clean up by hand, and then waive a."
    expect_exit 0 "$PROGRAM" waive a
    expect_exit 0 "$PROGRAM" recover
    [ ! -e undo_ran ] || fail "the undo ran without $3"
  else
    expect_exit 0 "$PROGRAM" recover
    [ ! -e fixture ] || fail "the cleanup is complete, and the fixture is still there"
  fi
}

for ending in true false 'touch ready; sleep 60'; do
  check_overwriting 'seq 100 > /dev/stdout' "$ending" A
  check_overwriting ': > /dev/stdout' "$ending" A
  check_overwriting 'seq 100 1<> /dev/stdout' "$ending" A
  check_overwriting 'seq 100 | tee /dev/fd/1 /dev/stdout' "$ending" A
  check_overwriting 'echo A=fix > /dev/stdout' "$ending" B
  check_overwriting 'echo B=ture > /dev/stdout; echo A=fix' "$ending" ''
  check_overwriting 'seq 100 >> /dev/stdout' "$ending" ''
done

# Until the setup has ended, that file is the only record of its values.
check_overwriting 'rm .unwind/setup.stdout' true ''
check_overwriting 'rm .unwind/setup.stdout' 'touch ready; sleep 60' A

begin_case "a value that was never printed isn't lost"
cat > plan <<'PLAN'
{"test": "true", "steps": [{"name": "a", "prints": ["DIR"], "setup": "seq 9", "undo": "true"}]}
PLAN
expect_exit 121 "$PROGRAM" run plan
if grep -q lost err; then fail "nothing was lost: $(cat err)"; fi
expect_text err "a: undone"

begin_case "a stray line that contradicts a value removes nothing of mine"
mkdir mine
echo "my notes" > mine/notes
echo BOX=mine > .env
cat > plan <<'PLAN'
{"test": "echo tested", "steps": [
  {"name": "other", "setup": "mkdir other", "undo": "rmdir other"},
  {"name": "net", "setup": "mkdir net", "undo": "rmdir net"},
  {"name": "box", "needs": ["net"], "prints": ["BOX"], "setup": "echo BOX=box1; mkdir box1; cat .env",
   "undo": "if [ -n \"${BOX-}\" ]; then rm -rf \"$BOX\"; fi"}
]}
PLAN
expect_no_output 121 "BOX was printed with different values" run plan
expect_no_output 122 "BOX was printed with different values" recover
expect_exit 122 "$PROGRAM" status
expect_lines out \
  "run: ended" \
  "test: not run (setup box: printed no usable BOX)" \
  "cleanup: incomplete" \
  "  box: owed (BOX was lost)" \
  "  net: held back by box" \
  "  other: undone"
expect_exit 0 ls -d box1 net mine/notes

begin_case "an empty value contradicts one too"
cat > plan <<'PLAN'
{"test": "echo tested", "steps": [
  {"name": "box", "prints": ["BOX"], "setup": "echo BOX=box1; mkdir box1; echo BOX=",
   "undo": "if [ -n \"${BOX-}\" ]; then rm -rf \"$BOX\"; fi"}
]}
PLAN
expect_no_output 121 "box: owed (BOX was lost)" run plan

begin_case "a cut-off line that could be the start of the same value doesn't"
cat > plan <<'PLAN'
{"test": "echo tested", "steps": [
  {"name": "box", "prints": ["BOX"], "setup": "echo BOX=box1; mkdir box1; printf BOX=bo; exit 1",
   "undo": "rmdir \"$BOX\""}
]}
PLAN
expect_no_output 121 "box: undone" run plan

begin_case "nor does a first value that was wiped"
cat > plan <<'PLAN'
{"test": "echo $BOX", "steps": [
  {"name": "box", "prints": ["BOX"], "setup": "echo BOX=a; echo BOX=b > /dev/stdout", "undo": "true"}
]}
PLAN
expect_exit 0 "$PROGRAM" run plan
expect_lines out b

begin_case "the same value twice is fine, and so are different ones for a name that isn't promised"
cat > plan <<'PLAN'
{"test": "echo \"$BOX\"", "steps": [
  {"name": "box", "prints": ["BOX"],
   "setup": "echo BOX=box1; mkdir box1; echo X=1; echo X=2; echo BOX=box1", "undo": "rmdir \"$BOX\""}
]}
PLAN
expect_exit 0 "$PROGRAM" run plan
expect_lines out box1

begin_case "a step that prints PATH extends the caller's, which the other steps keep"
cat > plan <<'PLAN'
{"test": "echo \"$PATH\"", "steps": [
  {"name": "first", "setup": "echo \"$PATH\" >> log", "undo": "echo \"$PATH\" >> log"},
  {"name": "tools", "prints": ["PATH"], "setup": "echo \"PATH=$PWD/bin:$PATH\"", "undo": "true"}
]}
PLAN
expect_exit 0 env PATH="/mine:$PATH" "$PROGRAM" run plan
expect_lines out "$PWD/bin:/mine:$PATH"
expect_lines log "/mine:$PATH" "/mine:$PATH"
expect_exit 0 env PATH="/mine:$PATH" "$PROGRAM" run --skip tools --set PATH=/old --set PATH=/set plan
expect_lines out /set
expect_lines log "/mine:$PATH" "/mine:$PATH" "/mine:$PATH" "/mine:$PATH"
