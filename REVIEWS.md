# Reviews

## 2027-01-07, of 02b60a2

**Tried,** on the built program:
- `--skip` and `--set` with odd names, every Unicode character, each refusal, and holding back.
- 700 rounds of racing invocations, ended at random by signals and kills, with the order checked.
- A real terminal's Ctrl-C, Ctrl-Z, Ctrl-\\ and hangup. Signals to the process that tracks a
  command.
- Closed, full and slow standard streams, a plan from a pipe, and one unwind inside another.
- A state folder that's moved, copied, linked, removed or restored. A journal cut or changed at each
  byte. A restart, by changing the journal's boot id.
- Odd timeouts, folder names and process names, the longest values, 500 MB of a setup's output
  (2 s), and a chain of 3,000 steps that each print a value (46 s).

Not tried: a real power cut, a full disk or a second user. No bug was found in `--skip` or `--set`.

### Bugs, worst first

**1. If a command restores the state folder of an earlier run, this run's undos are never run, and
`recover` says that they were.** With this as p.json:

    {"steps": [{"name": "box", "setup": "mkdir box", "undo": "rmdir box"}],
     "test": "if [ -d saved ]; then cp -a saved/. .unwind; fi"}

    unwind run p.json; cp -a .unwind saved; unwind run p.json; unwind recover

- Right: the second run removes box. NOTES.md says that a folder "replaced by an older copy" is put
  back at the next record, and rule 1 that nothing is forgotten. Nothing was killed here, and no
  other run started in the meantime.
- Seen: the second run stops with "the journal can't be written", undoes nothing and exits with 122.
  `recover` then prints `cleanup: complete` and `box: undone`, and exits with 0. box is still there.
- It's the same if `git add -A` once committed `.unwind`, and the test runs `git checkout .`. A copy
  from earlier in the same run is handled rightly.

**2. An undo that passed in time is recorded as timed out, if unwind was suspended.** The step box
needs net, and has `"timeout": 1` and the undo `sleep .3; rmdir box; echo removed`. Suspend unwind
0.1 s into that undo, as Ctrl-Z does, and resume it 1.4 s later.

- Right: `box: undone`, `net: undone` and 0. The undo exited with 0 after 0.3 s, and README.md said
  that what's recorded is how a command ended. Standard error was a file, so nothing waited for it.
- Seen, 10 times of 10: `removed`, and then `box: owed (undo: timed out)`, `net: held back by box`
  and 122. `recover` runs the finished undo again.
- An undo that prints nothing during the pause keeps its result, as did a setup and a test.

**3. A job whose main thread has exited isn't stopped, and makes its fixture after the undo.** The
setup is `./job & sleep .3; exit 1`, and the undo is `rm -rf box`. job is this C program, with
pthread.h, sys/stat.h and unistd.h included:

    void *work(void *_) { sleep(2); mkdir("box", 0777); return 0; }
    int main() { pthread_t t; pthread_create(&t, 0, work, 0); pthread_exit(0); }

- Right: job is stopped before the undo (rule 8). It's the same user's, and does nothing to drop or
  hide its variables, so it's none of the processes that README.md says may be missed.
- Seen: `cleanup: complete` after 0.4 s, and then box appears.
- It's the same if the test starts job, unwind and its tracker are both killed, and `recover` is run
  (rule 4).

**4. A copy of a state folder that was moved isn't refused.** The plan has one step, whose undo is
`echo undo >> log`.

    unwind up p.json; mv .unwind B; cp -a B C
    unwind --state B down; unwind --state C test; unwind --state C down

- Right: the last two exit with 125, as they do without the move. README.md allows a move, and says
  that a copy "is refused while the original still has that run", which B does.
- Seen: the test runs and passes after `down` (rule 10), and log has `undo` twice (rule 3).

### For the owner to decide

Each of these was seen. They follow from README.md or NOTES.md, but could hurt a user.

- **Output that looks like a value replaces it.** The setup is `echo BOX=box1; mkdir box1; cat
  .env`, and .env has `BOX=mine`. The undo, `rm -rf "$BOX"`, removes mine and leaves box1, and the
  run exits with 0. Only NOTES.md says that the last line counts. Should two different values be an
  error?
- **A value that was printed but isn't usable leaves its fixture, under `cleanup: complete`.** That
  follows `printf BOX=box1; mkdir box1; exit 1`, or a later `echo BOX=`, if the undo allows for an
  unset BOX as README.md advises. Should such a value count as lost?
- **A failed setup's job that changes its title or environment outlives the cleanup,** with no
  warning. `env -i` does that, and so does Perl's `$0 = "worker"`.
- **`--skip` can't reuse a kept run's fixture.** After `up` and `eval "$(unwind values)"`,
  `run --skip db --set DB="$DB"` takes that database down, and then runs the test on it. Only
  NOTES.md says so outright. Should it be refused, or warned of?
- **A setup that edits the whole project damages the journal,** which holds the plan's text. After
  `find . -type f -exec sed -i s/@VERSION@/1.2/ {} +`, no undo runs, and `recover` exits with 125.
  After `chmod -R a+rwX .`, `down` is refused, and the values can be read by anyone.
- **`status` and `values` don't refuse a copy.** After the original's `down`, a copy's `status`
  still says `kept`, and its `values` names fixtures that are gone.
- **A slow reader of standard error can fail an undo.** With `rmdir box; seq 20000` and a timeout of
  1, a reader that waits 2 s leaves the step owed, though box is gone.
- **A test that only sets the terminal's modes is stopped,** as with `stty -echo <&1`, and has no
  result. NOTES.md speaks only of prompting.
