# unwind

An integration test needs fixtures, such as folders, databases and servers, and they have to be
taken down however the test ends. unwind is a Linux command that sets them up, runs the test and
then undoes the setups in reverse order. It writes each command to a journal before it starts it.
So if unwind is killed or the power fails, the next invocation can finish the cleanup.

## A first run

A *plan* is a JSON file that pairs each setup with its undo, and gives the test. This is
example.json, which makes a folder, puts a file in it and tests that file:

```json
{
  "steps": [
    {
      "name": "scratch",
      "prints": ["DIR"],
      "setup": "DIR=/tmp/demo-$UNWIND_RUN; echo DIR=$DIR; mkdir $DIR",
      "undo": "if [ -n \"${DIR-}\" ]; then rm -rf \"$DIR\"; fi"
    },
    {
      "name": "data",
      "needs": ["scratch"],
      "setup": "echo hello > \"$DIR/data\"",
      "undo": "rm -f \"$DIR/data\"",
      "timeout": 30
    }
  ],
  "test": "grep hello \"$DIR/data\"",
  "test_timeout": 600
}
```

From the top of this project, build unwind, check the plan and run it:

    stet build -o tmp/unwind
    tmp/unwind check example.json
    tmp/unwind run example.json

The run prints this. Only `hello`, which is the test's, goes to standard output.

    unwind: setup scratch: passed
    unwind: setup data: passed
    hello
    unwind: test: passed
    unwind: undo data: passed
    unwind: undo scratch: passed
    test: passed
    cleanup: complete
      data: undone
      scratch: undone

The last four lines are the *report*, which gives the test's result and the cleanup's separately.
A step's undo is *owed* from when its setup may have begun until that undo succeeds. So a setup that
fails, times out or is cut off is undone too, but one that certainly never started isn't.

| `run` exits with | When |
|-|-|
| the test's own code, or 128 + its signal | The test failed, whatever became of the cleanup. |
| 0 | The test passed, and the cleanup is complete. |
| 121 | The test has no result, as when a setup or an earlier run's cleanup failed. |
| 122 | The test passed, but an undo is still owed. |
| 124 | The test timed out. |
| 125 | unwind itself failed, as with a bad plan, a busy state folder or a damaged journal. |

SIGINT, SIGTERM and SIGHUP stop a setup or the test. unwind then cleans up, unless the run is kept
(see below), and ends by that signal. To abandon an undo that hangs, press Ctrl-\\, and recover
later.

## Recovering from a crash

This plan's test kills the unwind that's running it, and so leaves the folder tmp/box behind:

    cat > tmp/crash.json <<'PLAN'
    {"steps": [{"name": "box", "setup": "mkdir tmp/box", "undo": "rm -rf tmp/box"}],
     "test": "kill -KILL $WRAPPER; sleep 60"}
    PLAN
    sh -c 'WRAPPER=$$ exec tmp/unwind run tmp/crash.json'
    tmp/unwind status
    tmp/unwind recover

`status` reports on the latest run, and changes nothing. Here it ends with `box: owed`. `recover`
stops what's left of the test, runs the undos that are owed and prints this:

    unwind: undo box: passed
    test: result unknown: unwind didn't see it end
    cleanup: complete
      box: undone

A recovery uses the plan in the journal, and never resumes the setups or the test. `run` begins with
one too, and starts nothing new while an earlier undo is owed, since the two runs' fixtures could
collide. If an undo can never succeed, clean up by hand, give it up with `unwind waive STEP`, and
recover.

`recover`, `status` and `down` exit with 0 if nothing is owed, with 122 if something is, with 123 if
the run is kept, or with 125 if unwind itself failed. That's about the cleanup alone, so `recover`
exits with 0 even after a failed test, which its report shows.

## Writing a plan

- **`setup`, `undo` and `test`** are lines for `/bin/sh -eu`. They run in the folder where the run
  began, and `$UNWIND_RUN` is an id for that run.
- **`needs`** lists the earlier steps that a step relies on. While its undo is owed, theirs are held
  back, and so are those of the steps that they need. All other undos go ahead.
- **`prints`** lists the values that the setup has to print, as lines of `NAME=value`. They become
  variables for its undo, for the steps that rely on it and for the test. A setup's standard output
  isn't shown, so write messages to standard error.
- **`timeout`** is in seconds, for the setup and again for the undo, and **`test_timeout`** is for
  the test. By default there's no time limit.

**Write each undo so that it can follow a setup that did only part of its work, or none, and can be
repeated.** A crash can come just before a setup starts, or just before an undo's success is
recorded. So print a name before you create the thing, and allow for its being unset, as `scratch`
does. An undo gets the environment of the invocation that runs it, so if it depends on a variable
such as `DOCKER_HOST`, have the setup print that too, under another name.

A step may print `PATH`, as in `echo "PATH=$PWD/bin:$PATH"`, and a command that isn't given that
value gets yours. No other name that a step prints is ever inherited.

**A value can be lost in two ways.** A setup's standard output is a file, so `> /dev/stdout` wipes
the values so far, and any that's then missing is lost. So is a name that's printed with different
values, even if one is empty, though the same value twice is fine. The setup then doesn't pass, and
the report says `box: owed (BOX was lost)`. That step's undo is never run, and it holds back what it
needs until you clean up by hand and waive it.

A setup that passes may leave a server running, for its undo to stop. If a setup doesn't pass, all
that it left running is stopped before any undo begins, by SIGTERM and then SIGKILL 5 seconds later.
What the test leaves running is stopped too.

## Keeping the fixtures

A *kept* run's fixtures stand after unwind exits, servers included, and their undos stay owed. So
you can look at them, and run the test again without paying for the setups.

    tmp/unwind run --keep example.json  # keep the run if its test fails
    tmp/unwind up example.json          # or set up and keep it, with no test
    eval "$(tmp/unwind values)"         # put its values in your shell
    ls "$DIR"
    tmp/unwind test                     # run the test on those fixtures
    tmp/unwind test -- -k login         # again, with -k as its $1 and login as its $2
    tmp/unwind down                     # end the keeping, and run the undos

- **`up`** exits with 0 once the run is kept. If a setup doesn't pass, it cleans up and exits as
  `run` would. **`run --keep`** keeps the run if its test exits nonzero, is killed by a signal or
  times out, and cleans up after any other ending, such as Ctrl-C. If either is killed before it
  records the keeping, the run isn't kept.
- **`test`** runs the test in the journal's plan, with the run's folder, id, values and timeout.
  Write it as `pytest "$@"`, say, to pass the arguments on. It exits as `run` does, but with 0 for a
  pass, and with 125 if no run is kept. The run stays kept however a try ends. If unwind is killed,
  that try's result is unknown, and what's left of it is stopped before anything else is run.
- **`values`** prints `export NAME='value'` for each recorded value of each step whose undo is owed,
  whether or not the run is kept, and for a skipped step's as below. It changes nothing, and works
  while the state folder is in use.
- **`down`** ends the keeping for good, and then does what `recover` does. `run` and `up` begin that
  way too, unless their plan is bad. Until then `recover` undoes nothing, and `waive` is refused.

A restart of the machine also ends the keeping, and `recover` then cleans up.

The report gives the latest try's result, and counts the tries once there's more than one:

    test: passed
    tries: 3 (2 failed)
    cleanup: kept
      data: kept
      scratch: kept

## Skipping a step

If you already have a step's fixture, leave that step out, and give the values that it would print:

    tmp/unwind run --skip scratch --set DIR="$PWD/tmp" example.json

`run`, `run --keep` and `up` take both options, any number of times.

- **`--skip STEP`** runs neither that step's setup nor its undo, whichever invocation finishes the
  run's cleanup. All other steps run as usual. The report always has `  STEP: skipped`, and `waive`
  refuses the step. An undo that's owed still holds back what it relies on through a skipped step.
- **`--set NAME=VALUE`** gives a value, which is used just as if the skipped setup had printed it.
  The name ends at the first `=`, and the last value for a name counts. `values` prints it for as
  long as the run is kept or any undo is owed.

Bad options are refused with 125, before anything is run or a kept run is taken down. Each skipped
step has to be in the plan, and each name that it prints needs a `--set`, even if that name is in
your environment. Each `--set` needs a name that a skipped step prints, an `=`, and a value that
isn't empty and has no newline.

## The state folder

The journal is in the *state folder*, which is `.unwind` unless `--state` names another. One run
uses it at a time. Have Git ignore it. **If your CI wipes its checkout, or a command may, keep the
folder outside it,** and name it with `--state` and not with a link.

If a command removes or replaces the folder, as `git clean` and `git checkout` can, unwind puts its
journal back at the next record. If a command removes a link to the folder, or moves the folder
aside, the journal goes on in a new folder at that name. A run has one journal, so the old folder is
refused with 125 until the run is seen to be finished.

You may move a state folder, but don't copy it. A copy with an unfinished run is refused while the
original still has that run.

**If you move a project, move it back to clean up.** If the state folder has moved, and another
folder has the run's old path, no command starts there. `down` and `recover` exit with 122, and
`test` with 121.

## Limits

**A state folder that's removed or damaged**

- If unwind is killed before it has put its journal back, what was owed is forgotten, or an older
  copy is obeyed.
- If a command puts another run's journal there that still owes something, or a plain file at the
  folder's name, unwind deletes neither. It stops, and what its own run owes is only in its report.
- A folder that a run has left stays refused if the run can't be seen to be finished, as when the
  new folder is gone. Clean up by hand, and remove the old journal.
- Bad lines at the journal's end are all dropped, since a power cut can leave any bytes there. If
  they were records, an undo is repeated or forgotten. After any other damage, nothing is run until
  you clean up and remove the journal.
- Unless Git ignores `.unwind`, a `git stash pop` can fail on the journal that unwind put back.
- After `chmod -R a+rwX .`, anyone can read the values, and `down` is refused.
- If a command removes `command.lock`, a recovery may not wait for a killed test under `env -i`.

**Moves and copies**

- An undo can't start without the folder where its run began. If that's gone, the report gives its
  full path, so that you can make it again and recover.
- If only the state folder moved, or only the working folder was remade, commands start at the run's
  old path as usual. So if the state folder is outside the project, **the undos run in whatever
  checkout now has the path.** So do those of a journal from before working folders were told apart,
  whatever has moved.
- Once the original has begun another run, a copy of a state folder passes for a move. It repeats
  its undos, or runs a kept run's test on fixtures that are gone.
- A copy isn't refused if it's of a folder that was moved, or was made with hard links. Its `down`
  can then repeat an undo, or erase the result of a try that's running.
- `status` and `values` don't refuse a copy, and `status` doesn't refuse a folder that others own or
  can write.

**Values**

- **A stray line can't be told from a real one if it's the only one,** as when `cat .env` shows a
  name before the setup has printed it and the setup then fails, or when the real one was wiped.
- A cut-off last line that could be the start of the same value isn't a contradiction.
- A loss goes unseen if the first line of the setup's output file is kept or put back, as when the
  setup puts back a copy of the state folder that it made itself.
- A value of several lines is cut to its first, and one that follows a server's unfinished line is
  missed. So send a server's standard output to a file.
- If a name's only value isn't usable, as after `printf BOX=box1; exit 1`, the undo runs without it.
  It can then pass and leave the fixture.
- `--skip` can't reuse a kept run's fixture, since the new run takes that down first.

**Processes**

- What a failed setup left running is found by its variable `UNWIND_JOB_<run id>`. **A process that
  has dropped it may be missed,** as after `env -i` or when a server writes its title over its
  environment. So may one that hides its environment, or is another user's. Have the undo stop such
  a process itself.
- A job whose main thread has exited is missed in a search, so it can outlive the undos.
- What a failed setup's job starts as it shuts down may be killed at once, and not after 5 seconds.
- There's no warning if a passed setup's server outlives its undo.
- A kept run's server goes on using unwind's standard error, and whatever reads that through a pipe
  waits for the server too. So send a server's standard error to a file.
- unwind doesn't notice that a kept run's server has died, or that a container was restarted on the
  same machine.
- A server that a test restarts is stopped as that test's leftover, though the run is still kept.
- An undo that passed in time can be recorded as timed out, and run again, if unwind was suspended
  or its standard error is read slowly.
- A test that sets the terminal's modes is stopped, and has no result.

## What's proved, and what's only tested

The proofs hold for every plan, however its commands end. But each is about one invocation. They
start from the journal as it was read, and stop where unwind calls the system. So they don't cover a
journal that was removed or replaced, or what really became of a process.

**These rules are proved:**

- No command starts until the intention to run it is synced to the journal. Once a record has
  failed, nothing more is recorded or started.
- A setup or the test starts only if every earlier step is skipped, or has passed and still stands.
- The line, timeout and folder that are chosen for a command are its own. Of the recorded values, a
  step gets just its own and those of the steps that it relies on. The test gets them all.
- An undo is owed from when its setup may begin, until it succeeds, it's waived or the setup is
  found never to have started. Only an owed undo is run, and a finished one stays finished.
- No undo starts while a step that relies on it is owed, a command is recorded as running or the run
  is kept, or if its step's value is recorded as lost. Unless unwind itself fails, a run that isn't
  kept tries every other owed undo, in reverse order. A recovery runs nothing but undos.
- If a command was cut off, or a setup ran and didn't pass, no undo starts until a search for its
  processes has found none.
- If the test fails, unwind exits with the code in the table, whatever happens to the cleanup or the
  journal, unless unwind itself ends by a signal or a panic. A test that started is reported as
  timed out or interrupted only if its shell was then found not to have ended.
- A `run` succeeds only if its test passed, and so did the undo of each setup that may have run. A
  recovery succeeds, and a new run replaces the journal, only if each owed undo ran and passed.
- A plain `run` is never kept, and `run --keep` only if its test failed. `test` tries a kept run
  only if the boot id is unchanged, and `recover` undoes one only if it has changed. Once the
  keeping is recorded as over, the test never starts again. No count of tries or failures goes down.
- If the journal gives a step as skipped, no invocation starts its setup or its undo.

**These are only tested:**

- A valid plan is accepted and gets run, a recovery begins its cleanup, and each invocation follows
  on from the last. These are compared with a model on random histories, which include kills, power
  cuts, signals, timeouts, lost values, waivers, kept runs, restarts and skipped steps.
- The command line is read and passed on rightly, including `--skip` and `--set`. `test` refuses a
  run that was never kept, and `down` ends the keeping before it does anything else.
- The journal reads back as it was written, and the state folder is locked, private and repaired. A
  run has one journal when a command displaces that folder, and copies and moves are recognized.
  These tests include kills, power cuts, failing disks and invocations that race.
- Values, losses and contradictions are found in a setup's output, also after a crash.
- A command's shell starts with what was chosen for it, and without the variables that it mustn't
  inherit. Its ending is seen, and all that it left running is found and stopped.
- A kept run's servers outlive unwind and each try. A restart is only simulated.
- Signals and timeouts take effect. The report, the lines of `values`, and the exit code when the
  test didn't fail are as described here.

To check all of this, run `stet prove --thorough` and `stet test --thorough --scripts`.
