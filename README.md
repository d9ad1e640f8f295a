# unwind

Runs setup steps, a test and the matching undo steps on Linux. It journals each command before it
starts it, so if it's killed or the power fails, the next invocation finishes the cleanup.

    stet build -o tmp/unwind
    tmp/unwind check example.json  # check a plan, and run nothing
    tmp/unwind run example.json    # finish any earlier cleanup, then set up, test and undo
    tmp/unwind status              # report on the latest run, and change nothing
    tmp/unwind recover             # run the undos that are still owed

No new run starts while an earlier one's undo is owed, since their fixtures could collide. If an
undo can never succeed, clean up by hand, give it up with `unwind waive STEP`, and recover.

## Keeping the fixtures

A *kept* run's fixtures stand after unwind exits, servers included, and their undos stay owed. So
you can look at them, and run the test again without paying for the setups.

    tmp/unwind run --keep example.json  # keep the run if its test fails
    tmp/unwind up example.json          # or set up and keep it, with no test
    eval "$(tmp/unwind values)"         # put its values in your shell
    ls "$DIR"
    tmp/unwind test                     # run the test on those fixtures
    tmp/unwind test -- -k login         # again, with -k as its $1 and login as its $2
    tmp/unwind down                     # end the keeping, and run the undos

- **`up`** exits with 0 once the run is kept. If a setup doesn't pass, it cleans up and exits as
  `run` would. **`run --keep`** keeps the run if its test exits nonzero, is killed by a signal or
  times out, and cleans up after any other ending, such as Ctrl-C. If either is killed before it
  records the keeping, the run isn't kept.
- **`test`** runs the test in the journal's plan, with the run's folder, id, values and timeout.
  Write it as `pytest "$@"`, say, to pass the arguments on. It exits as `run` does, but with 0 for a
  pass, and with 125 if no run is kept. The run stays kept however a try ends. If unwind is killed,
  that try's result is unknown, and what's left of it is stopped before anything else is run.
- **`values`** prints `export NAME='value'` for each recorded value of each step whose undo is owed,
  whether or not the run is kept, and for a skipped step's as below. It changes nothing, and works
  while the folder is in use.
- **`down`** ends the keeping for good, and then does what `recover` does. `run` and `up` begin that
  way too, unless their plan is bad. Until then `recover` undoes nothing, and `waive` is refused.
- **A restart of the machine ends the keeping,** and `recover` then cleans up. unwind doesn't notice
  a server that has died, or a container that was restarted on the same machine.
- **Send a server's standard error to a file.** Otherwise it goes on using unwind's, and whatever
  reads that through a pipe waits for the server too.

The report gives the latest try's result, and counts the tries once there's more than one:

    test: passed
    tries: 3 (2 failed)
    cleanup: kept
      data: kept
      scratch: kept

## Skipping a step

If you already have a step's fixture, leave that step out, and give the values that it would print:

    tmp/unwind run --skip scratch --set DIR="$PWD/tmp" example.json

`run`, `run --keep` and `up` take both options, any number of times.

- **`--skip STEP`** runs neither that step's setup nor its undo, whichever invocation finishes the
  run's cleanup. All other steps run as usual. The report always has `  STEP: skipped`, and `waive`
  refuses the step. An undo that's owed still holds back what it relies on through a skipped step.
- **`--set NAME=VALUE`** gives a value, which is used just as if the skipped setup had printed it.
  The name ends at the first `=`, and the last value for a name counts. `values` prints it for as
  long as the run is kept or any undo is owed.

These are refused with 125, before anything is run or a kept run is taken down:

- a step that isn't in the plan
- a name that a skipped step prints and that has no `--set`, even if it's in your environment
- a `--set` of a name that no skipped step prints
- a `--set` with no `=`, or whose value is empty or has a newline

## The journal

The journal is in `.unwind`, or in the folder that `--state` names. One run uses a folder at a time.

- **If your CI wipes its checkout, or a command may, keep the folder outside it.** If a command
  removes or replaces the folder, as `git clean` and `git checkout` can, unwind puts its journal
  back at the next record. But if it's killed before then, what was owed is forgotten, or an older
  copy is obeyed. **If what's there is another run's journal that still owes something, unwind
  stops,** and what its own run owes is only in the report that it prints. The same happens if a
  plain file has taken the folder's name.
- **A run has one journal.** If a command removes a link to the state folder, or moves the folder
  aside, the journal goes on in a new folder at that name. The old one is refused with 125 until the
  run is seen to be finished. If that can't be seen, as when the new folder is gone, clean up by
  hand and remove the old journal. So if your commands clean the checkout, name a folder outside it
  with `--state`, and not with a link.
- **An undo can't start without the folder where its run began.** If that's gone, the report gives
  its full path, so that you can make it again and recover.
- **If you move a project, move it back to clean up.** If the state folder has moved, and another
  folder has the run's old path, no command starts there. `down` and `recover` exit with 122, and
  `test` with 121. But if only the state folder moved, or only the working folder was remade,
  commands start at that path as usual. So if the state folder is outside the project, **the undos
  run in whatever checkout now has the path.**
- **A state folder may be moved, but don't copy it.** A copy with an unfinished run is refused while
  the original still has that run. Once the original has begun another, the copy passes for a move,
  and repeats its undos, or runs a kept run's test on fixtures that are gone.
- **Bad lines at the journal's end are all dropped,** since a power cut can leave any bytes there.
  If they were records, an undo is repeated or forgotten. After any other damage, nothing is run
  until you clean up and remove the journal.

## A plan

This is example.json:

```json
{
  "steps": [
    {
      "name": "scratch",
      "prints": ["DIR"],
      "setup": "DIR=/tmp/demo-$UNWIND_RUN; echo DIR=$DIR; mkdir $DIR",
      "undo": "if [ -n \"${DIR-}\" ]; then rm -rf \"$DIR\"; fi"
    },
    {
      "name": "data",
      "needs": ["scratch"],
      "setup": "echo hello > \"$DIR/data\"",
      "undo": "rm -f \"$DIR/data\"",
      "timeout": 30
    }
  ],
  "test": "grep hello \"$DIR/data\"",
  "test_timeout": 600
}
```

- **`setup`, `undo` and `test`** are lines for `/bin/sh -eu`. They run in the folder where the run
  began, and `$UNWIND_RUN` is an id for that run.
- **`needs`** lists the earlier steps that a step relies on. While its undo is owed, theirs are held
  back, and so are those of the steps that they need. All other undos go ahead.
- **`prints`** lists the values that the setup has to print, as lines of `NAME=value`. They become
  variables for its undo, for the steps that rely on it and for the test. A setup's standard output
  isn't shown, so write messages to standard error. It's a file, so `> /dev/stdout` wipes the values
  so far. If one is then missing, it's lost, and the report says `box: owed (BOX was lost)`. That
  step's undo is never run, and it holds back what it needs until you clean up by hand and waive it.
  unwind can't see a loss if the setup puts back a copy of the state folder that it made itself.
- **A name that's printed with different values is lost too,** even if one is empty, and the setup
  doesn't pass. The same value twice is fine. But **a stray line can't be told from a real one if
  it's the only one,** as when `cat .env` shows a name before the setup has printed it and the setup
  then fails, or when the real one was wiped.
- **A step may print `PATH`,** as in `echo "PATH=$PWD/bin:$PATH"`. A command that isn't given that
  value gets yours. No other name that a step prints is ever inherited.
- **`timeout`** is in seconds, for the setup and again for the undo. By default there's none.

A setup that passes may leave a server running, for its undo to stop. If a setup doesn't pass, all
that it left running is stopped before any undo begins, by SIGTERM and then SIGKILL 5 seconds later.
Those processes are found by their variable `UNWIND_JOB_<run id>`. **One that has dropped it may be
missed,** as after `env -i` or when a server writes its title over its environment. So may one that
hides its environment, or is another user's. Have the undo stop such a process itself.

**Write each undo so that it can follow a setup that did only part of its work, or none, and can be
repeated.** A crash can come just before a setup starts, or just before an undo's success is
recorded. So print a name before you create the thing, and allow for its being unset, as `scratch`
does. An undo gets the environment of the invocation that runs it, so if it depends on a variable
such as `DOCKER_HOST`, have the setup print that too, under another name.

## Results

Standard output is the test's. The report goes to standard error:

    test: passed
    cleanup: complete
      data: undone
      scratch: undone

| `run` exits with | When |
|-|-|
| the test's own code, or 128 + its signal | the test failed, whatever became of the cleanup |
| 0 | the test passed, and the cleanup is complete |
| 121 | the test has no result, as when a setup or an earlier run's cleanup failed |
| 122 | the test passed, but an undo is still owed |
| 124 | the test timed out |
| 125 | unwind itself failed: a bad plan, a busy folder or a damaged journal, say |

`recover`, `down` and `status` exit with 0 if nothing is owed, with 122 if something is, with 123 if
the run is kept, or with 125. That's about the cleanup alone, so `recover` exits with 0 even after a
failed test, which its report shows.

SIGINT, SIGTERM and SIGHUP stop a setup or the test. unwind then cleans up, unless the run is kept,
and ends by that signal. To abandon an undo that hangs, press Ctrl-\\, and recover later.

## Known limits

These are beside the ones above.

**The state folder**

- A copy isn't refused if it's of a folder that was moved, or was made with hard links. Its `down`
  can then repeat an undo, or erase the result of a try that's running.
- `status` and `values` don't refuse a copy, and `status` doesn't refuse a folder that others own or
  can write.
- Have Git ignore `.unwind`, or a `git stash pop` can fail on the journal that unwind put back.
- After `chmod -R a+rwX .`, anyone can read the values, and `down` is refused.
- If a command removes `command.lock`, a recovery may not wait for a killed test under `env -i`.

**Values**

- A value of several lines is cut to its first, and one that follows a server's unfinished line is
  missed. So send a server's standard output to a file too.
- If a name's only value isn't usable, as after `printf BOX=box1; exit 1`, the undo runs without it.
  It can then pass and leave the fixture.
- `--skip` can't reuse a kept run's fixture, since the new run takes that down first.

**Processes**

- A job whose main thread has exited is missed in a search, so it can outlive the undos.
- What a failed setup's job starts as it shuts down may be killed at once, and not after 5 seconds.
- There's no warning if a passed setup's server outlives its undo.
- A server that a test restarts is stopped as that test's leftover, though the run is still kept.
- An undo that passed in time can be recorded as timed out, and run again, if unwind was suspended
  or its standard error is read slowly.
- A test that sets the terminal's modes is stopped, and has no result.

## What's proved, and what's tested

The proofs hold for every plan, however its commands end. But each is about one invocation. They
start from the journal as it was read, and stop where unwind calls the system. So they don't cover a
journal that was removed or replaced, or what really became of a process.

### Proved

**The journal**

- No command starts until the intention to run it is in the journal, and synced. Once a record has
  failed, nothing more is recorded or started.
- A new run replaces a journal that owes something only after each owed undo has run and passed.
- Every record that's written obeys the rules below. Each that's read is checked against them, and
  against its checksum.

**Setups and the test**

- In a plan that's accepted, each need names an earlier step, and no two steps have the same name or
  print the same one.
- A setup or the test starts only if every earlier step is skipped, or has passed and still stands.
- The line, timeout and folder that are chosen for a command are its own. Of the recorded values, a
  step gets just its own and those of the steps that it relies on. The test gets them all.
- Before each command, unwind looks whether the run has moved away from its folder. If it finds so,
  the command isn't started. Telling that is only tested.
- A setup in which a loss was found doesn't pass.

**Undos**

- An undo is owed from when its setup may begin, and no sooner. It stays owed until it succeeds,
  it's waived or the setup is found never to have started. Once it's finished, it stays finished.
- A step can be undone or waived just when its undo is owed, no step that relies on it is owed, no
  command is recorded as running and the run isn't kept. But if it has lost a value, it can only be
  waived.
- A loss that's found is recorded before its setup's end, also in a recovery.
- A run cleans up however its setups and its test went, unless it's kept or unwind itself fails.
- A cleanup tries every undo that the rules allow, in reverse order, unless unwind itself fails. A
  recovery runs nothing but undos.
- A command that was cut off, or a setup that didn't pass, bars every undo until a search for its
  processes has found none. If a test's or an undo's shell exited, no search is promised.

**Results**

- What's recorded for a command that's tried is the ending that Stet's `exec` reported. There are
  three exceptions. A setup that exits with 0 fails if a value is missing. A command that an
  earlier invocation left running has an unknown result. So may any setup, whose undo then stays
  owed.
- A command is recorded as never started only if it wasn't tried, or for the errors that, by
  `exec`'s documentation, come before anything runs.
- A test that started is reported as timed out or interrupted only if its shell was then found not
  to have ended. Its exit code never comes from stopping it. This isn't proved of a setup or an
  undo, and an undo that ended in time can be recorded as timed out.
- If the test fails, unwind exits with the code in the table, whatever happens to the cleanup or the
  journal, unless unwind itself ends by a signal or a panic.
- Once the test's result is recorded, only another try of a kept run changes it.
- A `run` succeeds only if its test passed, and so did the undo of each setup that may have run. A
  recovery succeeds only if each owed undo ran and passed.

**Kept runs**

- A plain `run` is never kept, and `run --keep` only if its test failed.
- `up` succeeds only if it has recorded the keeping, and has run nothing of its plan but setups.
- `test` starts nothing but the test, and succeeds only if that try passed. It tries a kept run only
  if the machine's boot id is unchanged.
- `recover` undoes nothing of a kept run unless the boot id has changed.
- Once the keeping is recorded as over, the run is never kept again, and its test is never started.
- Each recorded try is counted, and so is each recorded failure. Neither count ever goes down.

**Skipped steps**

- If the journal gives a step as skipped, no invocation starts its setup or its undo, and it keeps
  the values that the journal gives it.
- `--skip` is accepted only if each step is in the plan, and has a value for all that it prints.

### Only tested

- That a valid plan is accepted and does get run, that a recovery does begin its cleanup, and how
  invocations follow one another. These are compared with a model on random histories, which include
  kills, power cuts, signals, timeouts, lost values, waivers, kept runs, restarts and skipped steps.
- Reading the command line, and passing on what it asks for. That includes getting the steps that
  you skip and the values that you set into the journal, and refusing a bad `--set`.
- That `test` refuses a run that was never kept, and that `down` ends the keeping before it does
  anything else.
- That the journal reads back as it was written, the state folder's locks, privacy and repair, and
  refusing a copy of it. Those tests simulate kills, power cuts, failing disks and invocations that
  race.
- That a run has one journal, and forgets nothing, when a command removes, unlinks or replaces its
  state folder. Telling whether a project has moved, and whether another folder has its path.
- Finding values, losses and contradictions in a setup's output, also after a crash, and printing
  values for `eval`.
- Starting a command's shell with what was chosen for it, and without the caller's variables of the
  names that steps print, but for `PATH`. For an undo, so is passing on the ending that `exec`
  reported.
- Finding whether a test's shell has ended, and finding and stopping all that a command left
  running.
- That a kept run's servers outlive unwind and each try. A restart is only simulated.
- Signals, timeouts, the report's text, and the exit code when the test didn't fail.
