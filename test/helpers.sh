# Shared by the scripts here. Each runs the built program, $PROGRAM, in an empty folder.

fail() {
  echo "$*"
  exit 1
}

# Gives the case that follows a folder of its own.
top=$PWD
begin_case() {
  echo "case: $1"
  cd "$(mktemp -d "$top/case.XXXXXX")"
}

# Runs a command, saves what it prints in the files out and err, and checks its exit code.
expect_exit() {
  expected_code=$1
  shift
  code=0
  "$@" > out 2> err || code=$?
  [ "$code" = "$expected_code" ] || fail "$*: expected $expected_code, but got $code: $(cat err)"
}

expect_text() {
  grep -qF -- "$2" "$1" || fail "expected '$2' in $1, but got: $(cat "$1")"
}

# Checks that a file has exactly these lines.
expect_lines() {
  file=$1
  shift
  printf '%s\n' "$@" | diff - "$file"
}

# The arguments are the exit code, a word of the messages, and then the command.
expect_no_output() {
  exit_code=$1 word=$2
  shift 2
  expect_exit "$exit_code" "$PROGRAM" "$@"
  expect_text err "$word"
  [ ! -s out ] || fail "$*: printed $(cat out)"
}

# Waits up to 30 seconds for a command to succeed.
wait_until() {
  for _ in $(seq 600); do
    if "$@"; then return; fi
    sleep 0.05
  done
  fail "gave up waiting for: $*"
}

# Runs the program in the background, with these arguments. Its pid is $wrapper, and is in the file
# wrapper.pid too.
launch_wrapper() {
  "$PROGRAM" "$@" > wrapper.log 2>&1 &
  wrapper=$!
  echo "$wrapper" > wrapper.pid
}

# Does that, and waits until one of its commands makes the file ready.
start_wrapper() {
  rm -f ready
  launch_wrapper "$@"
  wait_until test -e ready
}

kill_wrapper() {
  kill -KILL "$wrapper"
  expect_exit 137 wait "$wrapper"
}

# Writes a script that any case can run as `sh ../NAME`. It runs the lines on standard input, and
# then lingers for a minute.
write_lingering() {
  { cat; echo 'for _ in $(seq 600); do sleep 0.1; done'; } > "$top/$1"
}

write_lingering slow_to_stop <<'SCRIPT'
trap 'sleep 1; echo late >> log; exit' TERM
touch ready
SCRIPT

# Prints each byte that a value may have.
print_every_byte() {
  for byte in $(seq 9) $(seq 11 255); do printf "\\$(printf %o "$byte")"; done
}
