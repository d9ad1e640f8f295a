# Notes

## Open questions
- If a command puts a plain file at the state folder's name, rule 16 could be kept only by deleting
  that file, or by running undos with no journal. unwind does neither. It stops, and its report
  lists what's owed. Should it delete the file?
- Rule 15 covers the contradictions that unwind can see. It can't see one whose first value was
  wiped by `> /dev/stdout`. Nor does it count a cut-off last line that could be the start of the
  same value. Should either be a loss? The first would fail every setup that prints its values by
  `> /dev/stdout`.

## Rules that must always hold
1. **Nothing that I set up is forgotten.** Once a setup may have begun, its undo is owed until it
   succeeds or I waive it, however the test or the wrapper ends.
2. **Nothing is undone that wasn't set up.** An undo runs only if its setup may have begun.
3. **An undo that's recorded as finished never runs again.**
4. **Undos run in reverse order,** and never while the test or a setup is still running.
5. **A failed undo holds back the steps that it relies on, and no others,** also where it relies on
   them through a skipped step.
6. **A failed test is reported as failed,** whatever happens to the cleanup.
7. **A step whose value was lost stays owed until I waive it,** across any crash.
8. **No undo begins while a failed setup's jobs are still running.**
9. **A test whose shell ended in time keeps its own result,** however quick it was and however busy
   the machine is.
10. **A test runs only on fixtures that all still stand:** never once `down` or any undo has begun,
    or after a restart, across any crash.
11. **Nothing of a kept run is undone** until `down`, a new run or a restart ends the keeping.
12. **Within a run, a later pass never hides that an earlier try failed.**
13. **A skipped step's setup and undo never run in that run,** whichever invocation finishes its
    cleanup.
14. **No command starts at a moved run's old path,** if its state folder has moved and the folder
    there isn't the one where it began.
15. **An undo never runs with a value that its setup contradicted.**
16. **If a command removes, unlinks or replaces the state folder, and unwind isn't killed, nothing
    owed is forgotten and no finished undo repeats.** The exception is if it puts another run's
    journal there, which still owes something.

## Other rules
- A setup that fails, times out or is cut off is undone. One that certainly never started isn't.
- Each invocation tries an owed undo once. It uses the plan in the journal, and not the plan's file.
- A run isn't resumed after a crash, but one that was kept stays kept. The result of a test that was
  running then is unknown.
- `up` cleans up if a signal comes before the keeping is recorded. `run --keep` goes by its test's
  result, so it keeps the run if a signal comes once the test has failed.
- `down` has begun once it has recorded that the keeping is over. That's the first thing it does
  when it has the state folder, before any wait for a killed try's processes.
- `recover` stops what's left of a kept run's killed try, though it undoes nothing.
- A try counts from when it's journaled, so one that couldn't start counts too, but not as failed.
  If `test` can't begin a try, it exits with 121 or 125, and never with an earlier try's code.
- A working folder is told by its inode and its time of creation, or its device if the disk gives no
  such time. A run whose journal is from before those were recorded starts commands at its old path
  whatever has moved. An unwind from before then can't read today's journals.
- A restart is told by the kernel's boot id. If that can't be read, `up` and `run --keep` are
  refused before they do anything, as are `test`, `status` and `waive` for a kept run. So is
  `values`, if that run has values and all its steps are skipped. `down` still works.
- `values` prints a setup's values once its end is recorded. For one that was killed, that's done by
  the next recovery. It prints their bytes as they were, even if they aren't UTF-8.
- A step can't be waived while a step that needs it is owed, also through skipped steps.
- `--skip` is for the new run alone. If an earlier run owes that step's undo, it's run first.
- A skipped step is reported, and `values` prints its values, even if the run stopped before it.
- A `--set` that's malformed is refused even if a later one gives the same name.
- An undo that exits by itself may leave a server running, which has to send its output elsewhere,
  since unwind stops reading it. What the test leaves running is stopped.
- A failed setup's undo gets the values that its jobs printed until they were stopped. One that
  comes after the setup's shell has ended doesn't make it pass.
- A test's result is settled when its shell ends, even if a timeout or a signal comes while what it
  left running is being stopped. If unwind is late to act on either, a test whose shell has ended by
  then keeps its result too.
- A command that's stopped gets SIGTERM, and SIGKILL 5 seconds later. If a killed run's command or a
  failed setup's job is still there 30 seconds after that, or can't be looked for, unwind gives up,
  and undoes nothing. The next invocation tries again.
- If a test was killed or stopped, and its processes can't be ended or looked for, that run reports
  its result, and undoes nothing. The result isn't saved, so later reports give it as unknown, and
  `--keep` doesn't keep the run.
- If the process that tracks a command is killed, the command's processes are found as a failed
  setup's are, and the same ones may be missed.
- A search for a command's processes waits up to a second for one that's in the middle of an exec.
  It can miss one that keeps starting another and exiting.
- Only the test gets standard input, and not if that's a terminal. No command can prompt at one.
- Commands don't inherit variables named `STET_*`, or descriptors beyond the standard three.
- An undo's timeout includes any wait for unwind's standard error to be read.
- A value that's empty, has a NUL or is 128 KiB or more wasn't printed, though it contradicts any
  other. A final line with no newline counts only if the setup exited with 0, and no job added to
  its output as it was stopped. Otherwise it still contradicts a value that it isn't the start of.
- What a setup's server prints after the setup has passed isn't read, so it contradicts nothing.
- A missing value is lost if the setup's output no longer begins with the line that unwind put
  there, or if that file is gone after a crash. The report names the first in `prints`. A loss goes
  unseen if that line is kept or put back. If another run's output is copied over a setup's, all of
  its values are lost.
- Each run or recovery that passes over a step for a lost value warns of it.
- A command can't start if its values together pass Linux's limit, which is usually 2 MiB.
- Only one step may print a name, and no command inherits a variable of that name from the caller,
  except `PATH`.
- A plan can't print a name that dash or bash overwrites, such as `PWD` or `RANDOM`, nor `BASH_*`.
- A value survives a kill as soon as it's printed, and a power cut about 0.2 seconds later. Values
  stay in the state folder until the next run, in files that only you can read.
- A state folder that's another user's, or that others can write, is refused, except by `status`. So
  is one that's still in use after 2 seconds, except by `status` and `values`.
- If a command swaps the project for a copy, the run goes on in the copy's state folder. If the
  project is only moved, the run stays with the folder that moved.
- A state folder that a run has left is refused by every command but `check`. If the invocation that
  left it finishes the run, it gets the finished journal. Otherwise it counts as holding no run for
  as long as the new folder has that run, finished.
- If the disk fills, a reserve is freed for the journal. If the state folder is removed during a
  run, or replaced, it's put back at the next record, with any folders above it. A damaged journal
  that a command left there is written over, and a folder of yours that it left writable by others
  is made private. If the journal still can't be written, unwind stops, and leaves the cleanup to
  the next invocation. It also stops if another invocation has added to a copy that was put there.
