# Reviews

## 2027-01-07, of 02b60a2

**Tried,** on the built program:
- `--skip` and `--set` with odd names, every Unicode character, each refusal, and holding back.
- 700 rounds of racing invocations, ended at random by signals and kills, with the order checked.
- A real terminal's Ctrl-C, Ctrl-Z, Ctrl-\\ and hangup. Signals to the process that tracks a
  command.
- Closed, full and slow standard streams, a plan from a pipe, and one unwind inside another.
- A state folder that's moved, copied, linked, removed or restored. A journal cut or changed at each
  byte. A restart, by changing the journal's boot id.
- Odd timeouts, folder names and process names, the longest values, 500 MB of a setup's output
  (2 s), and a chain of 3,000 steps that each print a value (46 s).

Not tried: a real power cut, a full disk or a second user. No bug was found in `--skip` or `--set`.

### Bugs, worst first

**1. If a command restores the state folder of an earlier run, this run's undos are never run, and
`recover` says that they were.** With this as p.json:

    {"steps": [{"name": "box", "setup": "mkdir box", "undo": "rmdir box"}],
     "test": "if [ -d saved ]; then cp -a saved/. .unwind; fi"}

    unwind run p.json; cp -a .unwind saved; unwind run p.json; unwind recover

- Right: the second run removes box. NOTES.md says that a folder "replaced by an older copy" is put
  back at the next record, and rule 1 that nothing is forgotten. Nothing was killed here, and no
  other run started in the meantime.
- Seen: the second run stops with "the journal can't be written", undoes nothing and exits with 122.
  `recover` then prints `cleanup: complete` and `box: undone`, and exits with 0. box is still there.
- It's the same if `git add -A` once committed `.unwind`, and the test runs `git checkout .`. A copy
  from earlier in the same run is handled rightly.

**2. An undo that passed in time is recorded as timed out, if unwind was suspended.** The step box
needs net, and has `"timeout": 1` and the undo `sleep .3; rmdir box; echo removed`. Suspend unwind
0.1 s into that undo, as Ctrl-Z does, and resume it 1.4 s later.

- Right: `box: undone`, `net: undone` and 0. The undo exited with 0 after 0.3 s, and README.md said
  that what's recorded is how a command ended. Standard error was a file, so nothing waited for it.
- Seen, 10 times of 10: `removed`, and then `box: owed (undo: timed out)`, `net: held back by box`
  and 122. `recover` runs the finished undo again.
- An undo that prints nothing during the pause keeps its result, as did a setup and a test.

**3. A job whose main thread has exited isn't stopped, and makes its fixture after the undo.** The
setup is `./job & sleep .3; exit 1`, and the undo is `rm -rf box`. job is this C program, with
pthread.h, sys/stat.h and unistd.h included:

    void *work(void *_) { sleep(2); mkdir("box", 0777); return 0; }
    int main() { pthread_t t; pthread_create(&t, 0, work, 0); pthread_exit(0); }

- Right: job is stopped before the undo (rule 8). It's the same user's, and does nothing to drop or
  hide its variables, so it's none of the processes that README.md says may be missed.
- Seen: `cleanup: complete` after 0.4 s, and then box appears.
- It's the same if the test starts job, unwind and its tracker are both killed, and `recover` is run
  (rule 4).

**4. A copy of a state folder that was moved isn't refused.** The plan has one step, whose undo is
`echo undo >> log`.

    unwind up p.json; mv .unwind B; cp -a B C
    unwind --state B down; unwind --state C test; unwind --state C down

- Right: the last two exit with 125, as they do without the move. README.md allows a move, and says
  that a copy "is refused while the original still has that run", which B does.
- Seen: the test runs and passes after `down` (rule 10), and log has `undo` twice (rule 3).

### For the owner to decide

Each of these was seen. They follow from README.md or NOTES.md, but could hurt a user.

- **Output that looks like a value replaces it.** The setup is `echo BOX=box1; mkdir box1; cat
  .env`, and .env has `BOX=mine`. The undo, `rm -rf "$BOX"`, removes mine and leaves box1, and the
  run exits with 0. Only NOTES.md says that the last line counts. Should two different values be an
  error?
- **A value that was printed but isn't usable leaves its fixture, under `cleanup: complete`.** That
  follows `printf BOX=box1; mkdir box1; exit 1`, or a later `echo BOX=`, if the undo allows for an
  unset BOX as README.md advises. Should such a value count as lost?
- **A failed setup's job that changes its title or environment outlives the cleanup,** with no
  warning. `env -i` does that, and so does Perl's `$0 = "worker"`.
- **`--skip` can't reuse a kept run's fixture.** After `up` and `eval "$(unwind values)"`,
  `run --skip db --set DB="$DB"` takes that database down, and then runs the test on it. Only
  NOTES.md says so outright. Should it be refused, or warned of?
- **A setup that edits the whole project damages the journal,** which holds the plan's text. After
  `find . -type f -exec sed -i s/@VERSION@/1.2/ {} +`, no undo runs, and `recover` exits with 125.
  After `chmod -R a+rwX .`, `down` is refused, and the values can be read by anyone.
- **`status` and `values` don't refuse a copy.** After the original's `down`, a copy's `status`
  still says `kept`, and its `values` names fixtures that are gone.
- **A slow reader of standard error can fail an undo.** With `rmdir box; seq 20000` and a timeout of
  1, a reader that waits 2 s leaves the step owed, though box is gone.
- **A test that only sets the terminal's modes is stopped,** as with `stty -echo <&1`, and has no
  result. NOTES.md speaks only of prompting.

## 2027-01-07, second review, of 64ded8d

This looked where the first didn't. The code hasn't changed, so that one's bugs are still open.

**Tried,** on the built program:
- 2,564 invocations of `run`, `run --keep`, `test` and `down` under strace, each with a SIGKILL, a
  SIGTERM or an error at one system call. The errors were of a full disk, a failing disk, and no
  descriptors or processes left. None forgot a fixture, repeated a recorded undo or hid a failure.
- A link to the state folder, or the folder above it, changed during a run. A copy by hard links.
  A project or a state folder that another user owns. `git stash` and `git clean` in a command.
- Which signals a stopped command's processes get, and when. Seven signals, and then a 75 s undo.
- What commands inherit (limits, signal masks, odd variables), values named `PATH`, `LD_PRELOAD` and
  the like, odd arguments for `test`, and servers that write to a setup's or an undo's output.
- 600 steps that each need all before them (6 s), 1,000 failing undos (7 s), and 5,000 values after
  500,000 other lines (2 s).

Not tried: a real power cut, a really full disk, or running as a second user.

### Bugs, worst first

Bugs 1 and 2 use this as p.json, beside a folder w, with FIRST as each gives it:

    {"steps": [{"name": "a", "setup": "FIRST", "undo": "echo a >> ../log"},
               {"name": "b", "setup": "mkdir ../box", "undo": "rmdir ../box"}], "test": "true"}

**1. If a command swaps the working folder for a copy, `down` forgets a fixture and says that the
cleanup is complete.** FIRST is `cd ..; mv w old; cp -a old w`, which sets the original aside.

    (cd w; unwind up ../p.json); (cd w; unwind down)

- Right: `down` undoes b and a. NOTES.md says that a state folder "replaced by an older copy" is put
  back at the next record, and rule 1 that nothing is forgotten. That's what happens if `up` is
  given `--state "$PWD/.unwind"`, which is the same folder.
- Seen: `up` reports both steps as kept. `down` undoes only a, prints `cleanup: complete` and exits
  with 0. box is still there. Nothing was killed, and there was no warning.
- With `run` and then `recover`, the run undoes both, and `recover` undoes a again (rule 3).

**2. If a command removes a link to the state folder, one run gets two journals, and both are
obeyed.** README.md advises keeping the folder outside the checkout, and here a link does that.
FIRST is `git clean -xfdq`.

    mkdir -m700 out; cd w; git init; ln -s ../out .unwind
    unwind up ../p.json; unwind --state ../out down; unwind test; unwind down

- Right: the first `down` undoes b and a, since out is the run's state folder and was never removed.
  Or else it's refused as a stale copy. Either way, no test follows an undo, and no undo repeats.
- Seen: the first `down` undoes a and not b, prints `cleanup: complete` and exits with 0, with box
  still there (rule 1). `test` then runs and passes (rule 10), and the second `down` undoes a again
  (rule 3).
- With `run`, and then `unwind --state ../out recover`, a is also undone twice.

**3. A copy made with hard links isn't refused, and its `down` erases a failed try.** The plan has
one step, and the test is `sleep 1; exit 3`.

    unwind up ../p.json; cp -al . ../copy
    unwind test & sleep .3; (cd ../copy; unwind down); wait; unwind status

- Right: `down` exits with 125, since README.md says that a copy "is refused while the original
  still has that run". `status` gives `test: failed with exit code 3` (rule 6).
- Seen: `test` records its failure and exits with 3. The copy's `down` then undoes the original's
  fixtures and exits with 0, and the original's `status` gives `test: result unknown`.

**4. What a failed setup's job starts as it shuts down is killed at once, and not after 5 seconds.**
The setup is `sh job & sleep .2; exit 1`, and job is:

    trap 'trap "" TERM; (sleep 1; echo cleaned > log) & exit' TERM; sleep 9 & wait

- Right: log is written before the undo. README.md says that all that the setup left is stopped "by
  SIGTERM and then SIGKILL 5 seconds later". It is written if the setup times out instead.
- Seen: the whole run is over in 0.3 s, and log is never written.

**5. `status` doesn't refuse a state folder that others can write, or that's another user's.**

    unwind up p.json; chmod 777 .unwind; unwind status

- Right: 125, as from `values` and `down`. NOTES.md says that such a folder is refused, and excepts
  `status` only for one that's in use.
- Seen: the journal's report, and 123, with no warning. It's the same after `chown -R 1000 .unwind`.

### For the owner to decide

Each of these was seen. They follow from README.md or NOTES.md, but could hurt a user.

- **An undo runs in whatever folder now has the old path.** After `up` in w, `mv w w2` and a new
  checkout at w, `down` in w2 runs `rm -rf data` in the new w. That removes data which the run never
  made, leaves w2/data, and exits with 0.
- **A value of several lines is cut to its first, with no warning.** After `echo "B=$(ls -d box*)"`,
  the undo `rmdir $B` removes box1 and leaves box2, and the run exits with 0.
- **A server's unfinished line hides the next value.** The setup is `(printf Starting...; sleep 9) &
  sleep .1; echo BOX=box1; mkdir box1`. It fails, its undo gets no BOX, and box1 stays under
  `cleanup: complete`. README.md tells you to redirect only a server's standard error.
- **A passed setup's server that its undo misses outlives `cleanup: complete`.** With `cd . &&
  server && true & echo PID=$!` and `kill $PID`, only the subshell dies. Should unwind warn of it?
- **Git takes `.unwind` for one of the project's files,** unless you ignore it, which README.md
  doesn't advise. If a setup is `git stash -u`, its undo `git stash pop` fails on the journal that
  unwind put back, in `recover` too. If the test does both under umask 002, the folder comes back
  writable by the group, so no undo runs, and `recover` exits with 125.
- **A plan that prints `PATH` loses the caller's.** `echo PATH=$PWD/bin:$PATH` extends the shell's
  default, so the test ran /usr/bin/perl in place of the caller's own, with no warning.
- **A test that restarts a kept run's server leaves it dead.** unwind stops the new server as the
  test's leftover, still reports `kept`, and runs the next try without it.
- **A command that removes `*.lock` files takes away the wait for a killed test.** If that test
  runs under `env -i`, `recover` then begins the undos while it's still running (rule 4).
